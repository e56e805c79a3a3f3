import ./counting { exposures, one_by_one }
import ./garden { afternoon, at, morning, oak, orion_red, sky_after, tonight, two_pictures }

type Minutes = Int where 0 <= it <= 120
type Length = Int where 30 <= it <= 900
type Power = Int where 0 <= it <= 9

// What she does while the telescope works through its plan.
type Step = wait(Minutes) | expose(Length) | accept_offer | spoil_one
type Steps = List<Step> where it.size <= 8

const cell = Cell { row: orion_red, night: tonight }

// Each of the cell's exposures that has ended and isn't spoiled, as its length.
fn unspoiled(current: Plan, now: Int) -> List<Int> {
  one_by_one(current.bookings_in(cell))
    .filter(each => each.status is not :spoiled and each.span.end <= now)
    .map(each => Int(each.exposure))
}

// Each of the cell's exposures that hasn't ended.
fn unfinished(current: Plan, now: Int) -> List<Span> {
  exposures(current.bookings_in(cell)).filter(span => span.end > now)
}

// `unlogged` has the same timetable and no log, so it says how much time has really been spent.
fn accept_and_check(edit current: Plan, unlogged: Plan, now: Int) {
  to_come = unfinished(current, now)
  (lengths, runs) = (unspoiled(current, now), current.bookings_in(cell).size)
  spoiled = schedule.seconds_of(current.schedule.select(booking => booking.status is :spoiled))
  rounded_off = unspoiled(unlogged, now).sum() - lengths.sum() - spoiled
  garden.accept_offer(edit current, orion_red, now)
  expect unfinished(current, now) == to_come

  // Only where lengths are mixed can part of an exposure be left over from each run, or what
  // was left over before be made up.
  lost = lengths.sum() - current.schedule.progress(orion_red)
  logged = current.bookings_in(cell).first_where(booking => booking.status.is_logged)
  length = logged?.exposure else 0
  is_mixed = lengths.any(each => each != length)
  expect if is_mixed { -rounded_off <= lost <= runs * (lengths.min() else 0) } else { lost == 0 }
}

test "what the log form offers is the time that the telescope has spent" (steps: Steps) {
  var current = two_pictures(), now = at(18, 30)
  current.set_obstacles([oak])
  current.adjust(sky_after(0), orion_red, 60, afternoon)

  var unlogged = copy current
  for step in steps {
    match step {
      :wait(minutes) => now += minutes * 60
      :expose(exposure) => {
        goal = Goal { ..current.goal(orion_red), exposure }
        current.set_goal(1, goal, now)
        unlogged.set_goal(1, goal, now)
      }
      :accept_offer => accept_and_check(edit current, unlogged, now)
      :spoil_one => {
        var form = log(current, cell, "", now)
        form.fields[1].typed = "1"
        expect form.apply(edit current, now, Zone.new_utc()) succeeds
      }
    }
  }

  accept_and_check(edit current, unlogged, max(now, morning))
}

// She waits, may accept the offer, and may then change the exposure length.
data Visit { minutes: Minutes, logs: Bool, exposure: Length? }
type Visits = List<Visit> where it.size <= 12

test "the night ends with the same count, however often she accepts the offer" (visits: Visits) {
  var once = two_pictures(), now = at(18, 30)
  once.set_obstacles([oak])
  once.adjust(sky_after(0), orion_red, 70, afternoon)
  once.adjust(sky_after(0), garden.pinwheel_blue, 60, afternoon)

  var often = copy once
  for visit in visits {
    now += visit.minutes * 60
    if visit.logs { accept_and_check(edit often, once, now) }
    if visit.exposure is some(exposure) {
      goal = Goal { ..once.goal(orion_red), exposure }
      once.set_goal(1, goal, now)
      often.set_goal(1, goal, now)
    }
  }

  unlogged = copy once
  accept_and_check(edit once, unlogged, max(now, morning))
  accept_and_check(edit often, unlogged, max(now, morning))
  expect often.schedule.progress(orion_red) == once.schedule.progress(orion_red)
  expect schedule.count_of(often.schedule.bookings) == schedule.count_of(once.schedule.bookings)
}

// It's for values at the ends of their ranges, which is where rounding can leave the range.
fn hair(power: Power) -> F64 { 0.1.powi(power) }

fn expect_accepted(form: Form, take current: Plan) {
  expect form.apply(edit current, afternoon, Zone.new_utc()) succeeds
}

test "each form for a change accepts the values that it starts from" (
  any_site: Site,
  star: Coordinates,
  any_goal: Goal,
  any_gear: Gear,
  power: Power,
) {
  var current = Plan(any_site)
  expect_accepted(site(any_site), current)
  expect_accepted(gear_times(any_gear), current)

  for coordinates in [star, Coordinates { ..star, right_ascension: 24.0 - hair(power) }] {
    id = current.add_target("Star", coordinates)
    current.set_goal(id, any_goal, afternoon)
    expect_accepted(target(current.target(id)), current)
    expect_accepted(goal(current.target(id), any_goal), current)
  }

  for (from, to) in [(0.0, hair(power)), (360.0 - hair(power), 0.0), (hair(power), 0.0)] {
    current.set_obstacles([Obstacle { name: "Mast", from, to, height: 90.0 - hair(power) }])
    expect_accepted(obstacle(current, 0), current)
  }
}

type Measure = Int where 1 <= it <= 90

test "a tree's height is what it was, or comes wholly from what she typed" (
  was: Height,
  typed_height: Measure?,
  typed_distance: Measure?,
) {
  var current = two_pictures()
  current.set_obstacles([Obstacle { ..oak, height: was }])
  var form = obstacle(current, 0)
  form.fields[3].typed = typed_height.map(it => "{it}") else " "
  form.fields[4].typed = typed_distance.map(it => "{it}") else " "

  expected = match (typed_height, typed_distance) {
    (none, none) => F64(was)
    (some(degrees), none) => F64(degrees)
    (some(rise), some(distance)) => (F64(rise) / F64(distance)).atan().to_degrees()
    (none, some(_)) => {
      expect form.apply(edit current, afternoon, Zone.new_utc()) fails Invalid { field: 3, .. }
      return
    }
  }

  expect form.apply(edit current, afternoon, Zone.new_utc()) succeeds
  expect (current.obstacles[0].height - expected).abs() < 0.01
}
