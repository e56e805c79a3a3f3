// The questions that the program asks, and what each set of answers does to the plan.
part form_costs, log_forms

import zone { Zone }
import ./filters { Filter }
import ./gear { Gear }
import ./horizon { Height, Obstacle }
import ./nights { Darkness, Night, NightSky, Site }
import ./notation
import ./plan { MinutesLate, Plan }
import ./schedule { Booking, Cell, Outcome, Row, TargetId }
import ./sky { Coordinates, Place }
import ./spans { Delay, Exposure, Instant, Span }
import ./targets { Goal, Target, Wanted }

// A field that's left blank takes its default.
pub data Field { label: Text, hint: Text, default: Text = "", typed: Text = "" }

pub type Purpose =
  | site
  | gear
  | new_target
  | target(TargetId)
  | new_goals(TargetId)
  | goal(Row)
  | log(Cell, asked: Instant)
  | cloud(Night)
  | postponement(Night)
  // It holds the position of the one that's being changed.
  | obstacle(Size?)

// `field` is the position of the one that she should correct.
pub data Invalid { field: Size, message: Text }

pub data Form { purpose: Purpose, title: Text, fields: List<Field>, problem: Invalid? = none }

fn Form.answer(self, field: Size) -> Str {
  typed = @fields[field].typed.trim()
  if typed.is_empty() { @fields[field].default } else { typed }
}

fn invalid(field: Size, message: Str) -> Invalid { Invalid { field, message } }

// Changes the plan as the answers say, and returns what to tell her. After a failure the plan may
// be half changed, so pass a draft.
pub fn Form.apply(self, edit draft: Plan, now: Instant, local: Zone) -> Text {
  before = @at_stake(draft, now)
  notice = @make_change(edit draft, now, local)
  @with_cost(notice, before.minus(@at_stake(draft, now)))
}

fn Form.make_change(self, edit draft: Plan, now: Instant, local: Zone) -> Text {
  match @purpose {
    :site => @apply_site(edit draft, now)
    :gear => @apply_gear(edit draft, now)
    :new_target => {
      id = draft.add_target(@target_name(), @coordinates())
      @add_goals(edit draft, id, 3, now)
    }
    :target(id) => {
      draft.change_target(id, @target_name(), @coordinates(), now)
      "{@target_name()} is changed."
    }
    :obstacle(position) => @apply_obstacle(edit draft, position)
    :log(cell, asked) => @apply_log(edit draft, cell, asked, now)
    :cloud(night) => @apply_cloud(edit draft, night, now, local)
    :postponement(night) => @apply_postponement(edit draft, night, now)
    :new_goals(id) => @add_goals(edit draft, id, 0, now)
    :goal(row) => {
      draft.set_goal(row.target, @goal_at(0, row.filter), now)
      "The goal for {row.filter.label} is changed."
    }
  }
}

pub fn site(current: Site?) -> Form {
  place = current?.place
  Form {
    purpose: :site,
    title: "Where is your telescope?",
    fields: [
      Field {
        label: "Latitude",
        hint: "Such as 51.5 N, or -33:52",
        default: place.map(it => notation.sided(it.latitude, "N", "S")) else "",
      },
      Field {
        label: "Longitude",
        hint: "Such as 0.1 W, or 151:12. West is negative.",
        default: place.map(it => notation.sided(it.longitude, "E", "W")) else "",
      },
      Field {
        label: "Dark at",
        hint: "Degrees that the Sun is down. 18 is fully dark, and 12 will do in a northern summer.",
        default: notation.decimal(current?.darkness else 18.0, 2),
      },
    ],
  }
}

fn Form.apply_site(self, edit draft: Plan, now: Instant) -> Text {
  latitude =
    notation.parse_latitude(@answer(0)) else fail invalid(0, "A latitude is from 90 S to 90 N.")
  longitude =
    notation.parse_longitude(@answer(1)) else fail invalid(1, "A longitude is from 180 W to 180 E.")
  some(some(darkness)) = notation.parse_degrees(@answer(2)).map(degrees => Darkness.of(degrees))
    else fail invalid(2, "Darkness starts from 6 to 18 degrees down.")

  draft.set_site(Site { place: Place { latitude, longitude }, darkness }, now)
  "Your site is set. Press h to enter the roofs and trees around it."
}

pub fn gear_times(current: Gear) -> Form {
  Form {
    purpose: :gear,
    title: "How long does your gear take?",
    fields: [
      delay_field("Pause", "to download each exposure", current.pause),
      delay_field("Filter change", "to change to another filter", current.filter_change),
      delay_field("Slew", "to turn to another target and focus", current.slew),
      delay_field("Flip", "to flip the mount at the meridian", current.flip),
    ],
  }
}

fn delay_field(label: Str, reason: Str, default: Delay) -> Field {
  Field { label, hint: "The seconds that it needs {reason}", default: "{default}" }
}

fn Form.apply_gear(self, edit draft: Plan, now: Instant) -> Text {
  changed = Gear {
    pause: @delay_at(0),
    filter_change: @delay_at(1),
    slew: @delay_at(2),
    flip: @delay_at(3),
  }

  draft.set_gear(changed, now)
  "Your gear is set."
}

fn Form.delay_at(self, field: Size) -> Delay {
  some(some(delay)) = @answer(field).parse_digits(10).map(seconds => Delay.of(seconds))
    else fail invalid(field, "Give a whole number of seconds, from 0 to 3600.")
  delay
}

pub fn postponement(night: Night, title: Str) -> Form {
  Form {
    purpose: :postponement(night),
    title,
    fields: [
      Field {
        label: "Minutes",
        hint: "How much later all that's planned should start. If you've taken some of it, log that first.",
      },
    ],
  }
}

fn Form.apply_postponement(self, edit draft: Plan, night: Night, now: Instant) -> Text {
  minutes = @minutes_late()
  draft.postpone(night, minutes, now)
  "The night is put back {minutes.with_noun("minute", "minutes")}."
}

fn Form.minutes_late(self) -> MinutesLate {
  some(some(minutes)) = @answer(0).parse_digits(10).map(number => MinutesLate.of(number))
    else fail invalid(0, "Give a whole number of minutes, from 1 to 720.")
  minutes
}

pub fn obstacle(current: Plan, position: Size?) -> Form {
  was = position.map(at => copy current.obstacles[at])
  Form {
    purpose: :obstacle(position),
    title: "A roof or a tree",
    fields: [
      Field { label: "Name", hint: "Such as Oak, or Garage", default: was?.name else "Tree" },
      Field {
        label: "From",
        hint: "The bearing of its left edge from true north, such as 135 or SE",
        default: was.map(it => it.from.without_exponent()) else "",
      },
      Field {
        label: "To",
        hint: "The bearing of its right edge. From 0 to 360 is a fence all the way around.",
        default: was.map(it => it.to.without_exponent()) else "",
      },
      Field {
        label: "Height",
        hint: "In degrees, or else how far it rises above the telescope, in any unit",
        default: was.map(it => notation.decimal(it.height, 2)) else "",
      },
      Field {
        label: "Distance",
        hint: "How far away it is, in the same unit. Leave it blank if the height is in degrees.",
      },
    ],
  }
}

fn Form.apply_obstacle(self, edit draft: Plan, position: Size?) -> Text {
  unknown = "A bearing is from 0 to 360, or a compass point such as SW."
  from = notation.parse_azimuth(@answer(1)) else fail invalid(1, unknown)
  to = notation.parse_azimuth(@answer(2)) else fail invalid(2, unknown)
  if from == to or (from == 360.0 and to == 0.0) {
    fail invalid(2, "Its edges are the same. For all the way around, give 0 to 360.")
  }

  changed = Obstacle { name: @answer(0), from, to, height: @height() }
  var obstacles = copy draft.obstacles
  if position is some(at) { obstacles[at] = changed } else { obstacles.push(changed) }
  draft.set_obstacles(obstacles)
  "{changed.name} is {notation.decimal(changed.height, 1)}° high."
}

fn Form.height(self) -> Height {
  if @answer(4).is_empty() {
    some(some(height)) = notation.parse_degrees(@answer(3)).map(degrees => Height.of(degrees))
      else fail invalid(3, "A height is from 0 to 90 degrees, unless you give a distance.")
    return height
  }

  if @fields[3].typed.is_blank() and not @fields[3].default.is_empty() {
    fail invalid(
      3,
      "Type the height again, in the same unit as the distance. The gray one is in degrees.",
    )
  }

  rise = notation.parse_number(@answer(3)) else fail invalid(3, "Give just a number, with no unit.")
  distance =
    notation.parse_number(@answer(4)) else fail invalid(4, "Give just a number, with no unit.")
  horizon.angle_of(rise, distance)
}

pub fn new_target() -> Form {
  fields = target_fields(none) + [filters_field("L R G B")] + goal_fields(none)
  Form { purpose: :new_target, title: "A new target", fields }
}

pub fn target(current: Target) -> Form {
  Form { purpose: :target(current.id), title: current.name, fields: target_fields(current) }
}

pub fn new_goals(current: Target) -> Form {
  Form {
    purpose: :new_goals(current.id),
    title: "More filters for {current.name}",
    fields: [filters_field("")] + goal_fields(none),
  }
}

pub fn goal(owner: Target, current: Goal) -> Form {
  Form {
    purpose: :goal(owner.row(current)),
    title: "{owner.name} through {current.filter.label}",
    fields: goal_fields(current),
  }
}

fn target_fields(current: Target?) -> List<Field> {
  star = current?.coordinates
  [
    Field { label: "Name", hint: "Such as M42 Orion", default: current?.name else "" },
    Field {
      label: "RA",
      hint: "Right ascension for J2000, such as 5:35:17, 5h35m or 83.82°",
      default: star.map(it => notation.right_ascension(it.right_ascension)) else "",
    },
    Field {
      label: "Dec",
      hint: "Declination for J2000, such as -5:23:28 or -5.39",
      default: star.map(it => notation.sexagesimal(it.declination)) else "",
    },
  ]
}

fn filter_names() -> Text { Filter.all.map(filter => filter.label).join(" ") }

fn filters_field(default: Str) -> Field {
  Field { label: "Filters", hint: "One or more of {filter_names()}", default }
}

fn goal_fields(current: Goal?) -> List<Field> {
  [
    Field {
      label: "Hours",
      hint: "The time that you want through each filter, such as 4 or 2:30",
      default: current.map(it => notation.sexagesimal(F64(it.wanted) / 3600.0)) else "3",
    },
    exposure_field(current?.exposure else 300),
  ]
}

fn exposure_field(default: Exposure) -> Field {
  Field { label: "Exposure", hint: "The seconds that one exposure takes", default: "{default}" }
}

fn Form.target_name(self) -> Str {
  if @answer(0).is_empty() { fail invalid(0, "A target needs a name.") }
  @answer(0)
}

fn Form.coordinates(self) -> Coordinates {
  right_ascension = notation.parse_right_ascension(@answer(1))
    else fail invalid(1, "RA is below 24 hours. For degrees, end it with ° or d.")
  declination =
    notation.parse_latitude(@answer(2)) else fail invalid(2, "Dec is from -90 to +90 degrees.")
  Coordinates { right_ascension, declination }
}

// Reads the filters at `field`, and the hours and the exposure after it.
fn Form.add_goals(self, edit draft: Plan, id: TargetId, field: Size, now: Instant) -> Text {
  listed = @answer(field).replace(",", " ")
  if listed.is_blank() { fail invalid(field, "Choose from {filter_names()}.") }

  for word in listed.words() {
    filter = Filter.all.first_where(each => each.label.equals_no_case_ascii(word))
      else fail invalid(field, "There's no {word}. Choose from {filter_names()}.")
    if draft.target(id).goal(filter) is not none {
      fail invalid(field, "This target already has {filter.label}.")
    }

    draft.set_goal(id, @goal_at(field + 1, filter), now)
  }

  "Press Space to assign a cell, or p to have the night planned."
}

fn Form.goal_at(self, field: Size, filter: Filter) -> Goal {
  some(some(wanted)) = notation.parse_hours(@answer(field)).map(seconds => Wanted.of(seconds))
    else fail invalid(field, "Give more than 0 hours, and up to 10000.")
  Goal { filter, wanted, exposure: @exposure_at(field + 1) }
}

fn Form.exposure_at(self, field: Size) -> Exposure {
  some(some(exposure)) = @answer(field)
      .trim_suffix("s")
      .to_int()
      .map(seconds => Exposure.of(seconds))
    else fail invalid(field, "An exposure is a whole number of seconds, from 1 to 86400.")
  exposure
}
