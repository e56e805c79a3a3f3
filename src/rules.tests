// Makes changes to a plan in any order, and checks NOTES.md's rules after each.
import json
import ./almanac
import ./counting { exposures }
import ./garden { afternoon, oak, orion_red, pinwheel_blue, tonight, two_pictures }
import ./gear { Gear }
import ./horizon { Obstacle }
import ./nights { Night, NightSky, Site }
import ./plan { MinutesLate, Plan }
import ./planner
import ./schedule { Booking, Cell, Outcome, Row }
import ./sky { Coordinates, Place }
import ./spans { Span }
import ./targets { Goal }

type Offset = Int where -1 <= it <= 1
type Phase = Int where 0 <= it <= 29  // Nights after the 9th, which is just past a new Moon.
type Hour = Int where 0 <= it <= 23
type Twilight = Int where 0 <= it <= 12
type Count = Int where 0 <= it <= 70

table Subject | row: Row {
  orion       | orion_red
  pinwheel    | pinwheel_blue
}

table Home | latitude: F64 | longitude: F64 {
  london   | 51.5          | -0.1
  tucson   | 32.2          | -111.0
  auckland | -36.8         | 174.8
  svalbard | 78.2          | 15.6
}

type Step =
  | adjust(Subject, Offset, Count, is_less: Bool)
  | suggest(Offset)
  | unassign(Offset)
  | log(Subject, Offset, good: Count, spoiled: Count)
  | cloud(Offset, Hour, minutes: Count)
  | clear_up(Offset)
  | build(from: Hour, to: Hour, height: Count)
  | move(Home, Twilight)
  | correct(Subject, Hour)
  | reopen
  | expose(Subject, Count)
  | equip(Gear)
  | postpone(Offset, MinutesLate)
  | wait(Hour)

// Whether the almanac finds the exposure clear of its target's flips.
fn misses_flip(current: Plan, row: Row, exposure: Span) -> almanac.Verdict {
  var verdict = almanac.Verdict.usable
  if current.gear.flip == 0 { return verdict }

  first = (exposure.start - current.gear.flip) / 60 * 60 + 60
  for minute in first..exposure.end by 60 {
    match almanac.crosses(current.site.place, current.target(row.target).coordinates, minute) {
      :usable => return :unusable
      :borderline => verdict = :borderline
      :unusable => {}
    }
  }

  verdict
}

fn expect_spaced(current: Plan, now: Int) {
  var previous: (Row, Span)? = none
  for booking in current.schedule.select(each => not each.status.is_logged) {
    row = booking.cell.row
    for exposure in exposures([booking]) {
      if exposure.start >= now and previous is some((other, span)) {
        gap = exposure.start - span.end
        expect gap >= current.gear.pause
        expect other.filter == row.filter or gap >= current.gear.filter_change
        expect other.target == row.target or gap >= current.gear.slew
      }

      expect exposure.start < now or misses_flip(current, row, exposure) is not :unusable
      previous = (row, exposure)
    }
  }
}

fn expect_usable(current: Plan, booking: Booking, moment: Int) {
  expect almanac.verdict(current, booking.cell.row, moment) is not :unusable
  expect not current.clouds.any(cloud => cloud.start < moment < cloud.end)
}

fn expect_rules(current: Plan, now: Int) {
  var free_from = 0
  for booking in current.schedule.bookings.sorted_by(each => each.span.start) {
    Span { start, end } = booking.span
    expect start >= free_from and exposures([booking]).last()?.end == end
    free_from = end

    if booking.status is :suggested | :assigned {
      for moment in start..end by 97 { expect_usable(current, booking, moment) }
      expect_usable(current, booking, end)
    } else {
      expect end <= now
    }

    if booking.status is not :spoiled {
      expect current.clouds.all(cloud => cloud.end <= start or end <= cloud.start)
    }
  }
}

// A planned exposure stays just as it was, unless some minute of it is no longer usable, or the
// flip now falls on it.
fn expect_dropped_for_cause(earlier: Plan, current: Plan) {
  for booking in earlier.schedule.bookings.filter(each => not each.status.is_logged) {
    window = current.site.window(booking.cell.night)
    for exposure in exposures([booking]) {
      Span { start, end } = exposure
      minutes = List.filled_by(end.ceil_div(60) - start / 60 + 1, at => (start / 60 + at) * 60)
      fits = window.start <= start and end <= window.end and minutes.all(moment => {
        almanac.verdict(current, booking.cell.row, moment) is :usable
      })

      if fits and misses_flip(current, booking.cell.row, exposure) is :usable {
        expect current.schedule.bookings.any(each => {
          each.kind() == booking.kind() and each.span.start <= start and end <= each.span.end
        })
      }
    }
  }
}

// Only the night's planned exposures have changed, and each was there just these minutes sooner.
fn expect_postponed(earlier: Plan, current: Plan, night: Night, minutes: Int) {
  expect current.schedule.select(each => each.cell.night != night or each.status.is_logged)
    == earlier.schedule.select(each => each.cell.night != night or each.status.is_logged)
  expect current.clouds == earlier.clouds

  had = earlier.schedule.bookings.flat_map(
    run => exposures([run]).map(it => (run.kind(), it.start))
  )
  for run in current.schedule.select(
    each => each.cell.night == night and not each.status.is_logged
  ) {
    expect exposures([run]).all(it => had.has((run.kind(), it.start - minutes * 60)))
  }
}

// The seconds that the plan has for a cell, as (good, good or spoiled).
fn logged(current: Plan, cell: Cell) -> (Int, Int) {
  var good = 0, taken = 0
  for booking in current.schedule.bookings {
    if booking.cell != cell { continue }
    seconds = exposures([booking]).size * booking.exposure
    if booking.status is :good { good += seconds }
    if booking.status is :good | :spoiled { taken += seconds }
  }

  (good, taken)
}

fn sky_of(current: Plan, offset: Int) -> NightSky {
  NightSky(current.site, nights.after(tonight, offset))
}

fn cell_of(subject: Subject, offset: Int) -> Cell {
  Cell { row: subject.row, night: nights.after(tonight, offset) }
}

test "the rules hold after any changes" (phase: Phase, steps: List<Step>) {
  set_time_limit(120s)

  // `diary` has what she has said was good, and taken, for each cell.
  var current = two_pictures(), now = afternoon + phase * 86_400, diary = Map<Cell, (Int, Int)>()
  current.set_obstacles([oak])
  planner.suggest_target(edit current, sky_of(current, phase - 1), 1, now - 86_400)
  planner.suggest_target(edit current, sky_of(current, phase), 1, now)
  first_log = Outcome { good: 20, spoiled: 1, exposure: 600 }
  current.log(sky_of(current, phase - 1), pinwheel_blue, first_log, now)
  diary[cell_of(:pinwheel, phase - 1)] = (20 * 600, 21 * 600)

  for step in steps.first_items(12) {
    earlier = copy current
    match step {
      :adjust(subject, offset, count, is_less) => current.adjust(
        sky_of(current, phase + offset),
        subject.row,
        if is_less { -count } else { count },
        now,
      )
      :suggest(offset) =>
        planner.suggest(edit current, nights.after(tonight, phase + offset), 1, now)
      :unassign(offset) =>
        _ = current.unassign(cell => cell.night == nights.after(tonight, phase + offset))
      :log(subject, offset, good, spoiled) => {
        exposure = current.goal(subject.row).exposure
        current.log(
          sky_of(current, phase + offset),
          subject.row,
          Outcome { good, spoiled, exposure },
          now,
        ) catch _ {
          continue
        }

        diary[cell_of(subject, phase + offset)] = (good * exposure, (good + spoiled) * exposure)
      }
      :cloud(offset, hour, minutes) => {
        start = garden.at(hour, 0) + (phase + offset) * 86_400
        current.add_cloud(Span { start, end: start + 1 + minutes * 60 }, now)
        for cell, (good, taken) in copy diary {
          left = logged(current, cell).0
          expect left <= good
          diary[cell] = (left, taken)
        }
      }
      :clear_up(offset) => current.remove_clouds(sky_of(current, phase + offset).window)
      :build(from, to, height) => current.set_obstacles(
        current.obstacles
          + [Obstacle { name: "Wall", from: F64(from * 15), to: F64(to * 15), height: F64(height) }]
      )
      :move(home, twilight) => current.set_site(
        Site {
          place: Place { latitude: home.latitude, longitude: home.longitude },
          darkness: F64(18 - twilight),
        },
        now,
      )
      :correct(subject, hour) => current.change_target(
        subject.row.target,
        "Star",
        Coordinates {
          ..current.target(subject.row.target).coordinates,
          right_ascension: F64(hour),
        },
        now,
      )
      :reopen => {
        current = json.decode_saved<Plan>(json.encode(current))
        expect current.flaw() is none
        current.trim_planned()
        current.suit_gear(now)
      }
      :expose(subject, count) => {
        goal = Goal { ..current.goal(subject.row), exposure: 30 + count * 13 }
        current.set_goal(subject.row.target, goal, now)
      }
      :equip(rig) => current.set_gear(rig, now)
      :postpone(offset, minutes) => {
        night = nights.after(tonight, phase + offset)
        current.postpone(night, minutes, now)
        expect_postponed(earlier, current, night, minutes)
      }
      :wait(hours) => now += hours * 3600 + 7
    }

    if step is :build(..) | :move(..) | :correct(..) | :reopen | :clear_up(_) {
      expect_dropped_for_cause(earlier, current)
    }

    expect_rules(current, now)
    expect_spaced(current, now)
    for subject in Subject.all {
      var good = 0
      for offset in -1..=1 {
        cell = cell_of(subject, phase + offset)
        said = diary.get(cell) else (0, 0)
        expect logged(current, cell) == said
        good += said.0
      }

      expect current.remaining(subject.row) == max(current.goal(subject.row).wanted - good, 0)
    }
  }
}
