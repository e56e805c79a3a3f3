// Plays out nights at the telescope, and then enters what happened in any order. Since it did
// happen, it fits, and the plan has to end up saying just that.
import random { Rng }
import ./counting
import ./garden { accept_offer, afternoon, at, is_accepted, london, morning, sky_after }
import ./gear { Gear }
import ./horizon { Obstacle }
import ./nights { NightSky }
import ./plan { Plan }
import ./planner
import ./schedule { Booking, Cell, Outcome, Row, Status }
import ./sky { Coordinates }
import ./spans { Span }
import ./targets { Goal }
import ./filters

const nights_per_run = 10

// They set, rise or stay up at different times of the night.
const stars = [
  garden.orion,
  garden.pinwheel,
  Coordinates { right_ascension: 23.5, declination: 15.0 },
  Coordinates { right_ascension: 2.0, declination: 20.0 },
  Coordinates { right_ascension: 11.3, declination: 13.0 },
]

type Entry = log(Row, Outcome) | cloud(Span)

fn draw_garden(edit rng: Rng) -> Plan {
  var drawn = Plan(london)
  for star in stars {
    id = drawn.add_target("Star", star)
    for filter in [filters.Filter.red, :hydrogen] {
      exposure = [120, 180, 300, 600][rng.below(4)]
      drawn.set_goal(id, Goal { filter, wanted: 20 * 3600, exposure }, afternoon)
    }
  }

  drawn.set_obstacles(List.filled_by(rng.below(4), _ => {
    from = F64(rng.below(320))
    Obstacle { name: "Tree", from, to: from + F64(10 + rng.below(30)), height: F64(rng.below(70)) }
  }))

  drawn
}

fn draw_row(edit rng: Rng) -> Row {
  Row { target: 1 + rng.below(stars.size), filter: if rng.chance(0.8) { :red } else { :hydrogen } }
}

// What she meant to do, which has nothing to do with what she did.
fn draw_plans(edit current: Plan, night_sky: NightSky, edit rng: Rng) {
  for _ in 0..rng.below(4) {
    status: Status = if rng.chance(0.5) { :assigned } else { :suggested }
    _ = current.assign(night_sky, draw_row(edit rng), status, rng.below(100), afternoon)
  }
}

fn draw_clouds(edit rng: Rng) -> List<Span> {
  List.filled_by(rng.below(3), _ => {
    start = at(17, 0) + rng.below(12 * 60) * 60
    Span { start, end: start + (10 + rng.below(200)) * 60 }
  })
}

fn in_view(current: Plan, night_sky: NightSky, row: Row) -> List<Span> {
  night_sky.usable(current.obstacles, current.target(row.target).coordinates, none)
}

fn holds(periods: [Span], start: Int, end: Int) -> Bool {
  periods.any(period => period.start <= start and end <= period.end)
}

// She turns from one target to another all night. A tenth of each count is left out, because a very
// tight night may be refused.
fn observe(current: Plan, night_sky: NightSky, clouds: [Span], edit rng: Rng) -> Map<Row, Outcome> {
  var taken = Map<Row, Outcome>(), clock = at(18, 0)
  while clock < at(6, 0) {
    row = draw_row(edit rng)
    (exposure, periods) = (current.goal(row).exposure, in_view(current, night_sky, row))
    for _ in 0..rng.below(5 * 3600) / exposure {
      if not holds(periods, clock, clock + exposure) { break }

      edit outcome = taken.get_or_insert(row, Outcome { good: 0, spoiled: 0, exposure })
      if clouds.any(cloud => cloud.start < clock + exposure and clock < cloud.end) {
        if rng.chance(0.5) { outcome.spoiled += 1 }
      } else if rng.chance(0.1) {
        outcome.spoiled += 1
      } else {
        outcome.good += 1
      }

      clock += exposure
    }

    clock += 60
  }

  Map.of_pairs(taken.map((row, all) => {
    (row, Outcome { ..all, good: all.good * 9 / 10, spoiled: all.spoiled * 9 / 10 })
  }))
}

fn enter(edit current: Plan, night_sky: NightSky, entry: Entry) {
  match entry {
    :log(row, outcome) => {
      planned = exposures_where(current, each => not each.status.is_logged and each.cell.row != row)
      expect current.log(night_sky, row, outcome, morning) succeeds
      expect_displaced(current, night_sky, planned)
    }
    :cloud(cloud) => current.add_cloud(cloud, morning)
  }
}

// The time of each exposure in the runs that pass the test, earliest first.
fn exposures_where(current: Plan, test: fn(Booking) -> Bool) -> List<Span> {
  counting.exposures(current.schedule.select(test))
}

// A planned exposure is dropped just if a log has taken its time, for want of enough free time.
fn expect_displaced(current: Plan, night_sky: NightSky, planned: [Span]) {
  logged = current.schedule.select(each => each.status.is_logged)
  expect exposures_where(current, each => not each.status.is_logged)
    == planned.filter(span => not logged.any(each => each.span.overlaps(span)))

  for booking in logged.filter(each => planned.any(span => span.overlaps(each.span))) {
    free =
      current.schedule.free(spans.without(in_view(current, night_sky, booking.cell.row), planned))
    usable = if booking.status is :good { spans.without(free, current.clouds) } else { free }
    expect spans.exposures_in(usable, booking.exposure) == 0
  }
}

fn expect_logged(current: Plan, night_sky: NightSky, row: Row, outcome: Outcome) {
  good = exposures_where(current, each => each.cell.row == row and each.status is :good)
  spoiled = exposures_where(current, each => each.cell.row == row and each.status is :spoiled)
  expect (good.size, spoiled.size) == (outcome.good, outcome.spoiled)

  periods = in_view(current, night_sky, row)
  expect (good + spoiled).all(each => holds(periods, each.start, each.end))
  expect good.all(each => not current.clouds.any(cloud => cloud.overlaps(each)))
}

fn expect_spoiled_for_cause(current: Plan, night_sky: NightSky, row: Row, said: Outcome) {
  good = exposures_where(current, each => each.cell.row == row and each.status is :good).size
  expect good <= said.good
  expect_logged(current, night_sky, row, Outcome {
    ..said,
    good,
    spoiled: said.good + said.spoiled - good,
  })

  clear = spans.without(in_view(current, night_sky, row), current.clouds)
  unused = spans.without(clear, exposures_where(current, each => each.status.is_logged))
  if good < said.good { expect spans.exposures_in(unused, said.exposure) == 0 }
}

fn play_nights(seed: Int) {
  var rng = random.new(seed)
  night_sky = sky_after(0)
  for _ in 0..nights_per_run {
    var current = draw_garden(edit rng)
    draw_plans(edit current, night_sky, edit rng)
    clouds = draw_clouds(edit rng)
    taken = observe(current, night_sky, clouds, edit rng)

    var entries = taken.map((row, outcome) => Entry.log(row, outcome))
    entries += clouds.map(cloud => Entry.cloud(cloud))
    rng.shuffle(edit entries)
    for entry in entries { enter(edit current, night_sky, entry) }

    for row, outcome in taken { expect_logged(current, night_sky, row, outcome) }

    // Clouds that she did shoot through spoil nothing that still has somewhere to go.
    for cloud in draw_clouds(edit rng).first_items(1) {
      enter(edit current, night_sky, :cloud(cloud))
      for row, outcome in taken { expect_spoiled_for_cause(current, night_sky, row, outcome) }
    }
  }
}

test "a true night is logged as it was, in whatever order it's entered" (seed: Int) {
  set_time_limit(120s)
  play_nights(seed)
}

test "a log gets the gap that's left when a cloud moves another" { play_nights(300) }

// With one log there's nothing to pack, so the answer is exact.
test "clouds spoil just the good exposures that the clear time can't hold" (seed: Int) {
  set_time_limit(120s)
  var rng = random.new(seed)
  night_sky = sky_after(0)
  for _ in 0..nights_per_run {
    var current = draw_garden(edit rng)
    row = draw_row(edit rng)
    (exposure, periods) = (current.goal(row).exposure, in_view(current, night_sky, row))
    taken = rng.below(spans.exposures_in(periods, exposure) * 9 / 10 + 1)
    var good = rng.below(taken + 1)
    enter(edit current, night_sky, :log(row, Outcome { good, spoiled: taken - good, exposure }))

    draw_plans(edit current, night_sky, edit rng)
    for cloud in draw_clouds(edit rng) + draw_clouds(edit rng) {
      enter(edit current, night_sky, :cloud(cloud))
      good = min(good, spans.exposures_in(spans.without(periods, current.clouds), exposure))
      expect_logged(current, night_sky, row, Outcome { good, spoiled: taken - good, exposure })
    }
  }
}

// Goals of a few hours each, so that the planner divides the night among several cells.
fn draw_timetable(night_sky: NightSky, edit rng: Rng, has_gear: Bool) -> Plan {
  var drawn = draw_garden(edit rng), targets = copy drawn.targets
  if has_gear {
    (pause, filter_change) = (rng.below(200), rng.below(300))
    drawn.set_gear(
      Gear { pause, filter_change, slew: rng.below(900), flip: rng.below(900) },
      afternoon,
    )
  }

  rng.shuffle(edit targets)
  for target in targets {
    for goal in target.goals {
      drawn.set_goal(target.id, Goal { ..goal, wanted: (1 + rng.below(4)) * 3600 }, afternoon)
    }

    planner.suggest_target(edit drawn, night_sky, target.id, afternoon)
  }

  drawn
}

// What comes of the planned exposures that end by `now`. Under a cloud, the telescope either
// carries on or waits.
fn follow(planned: Plan, clouds: [Span], carries_on: Bool, now: Int) -> Map<Row, Outcome> {
  var taken = Map<Row, Outcome>()
  for booking in planned.schedule.bookings {
    for span in exposures_where(planned, each => each == booking).filter(span => span.end <= now) {
      none_yet = Outcome { good: 0, spoiled: 0, exposure: booking.exposure }
      edit outcome = taken.get_or_insert(booking.cell.row, none_yet)
      if clouds.any(cloud => cloud.overlaps(span)) {
        if carries_on { outcome.spoiled += 1 }
      } else if span.start % 17 == 0 {
        outcome.spoiled += 1  // A gust of wind, say.
      } else {
        outcome.good += 1
      }
    }
  }

  taken
}

// Nothing is left out of these counts, however full the night is.
fn follow_timetables(seed: Int, has_gear: Bool) {
  var rng = random.new(seed)
  night_sky = sky_after(0)
  for _ in 0..3 * nights_per_run {
    planned = draw_timetable(night_sky, edit rng, has_gear)
    (clouds, carries_on) = (draw_clouds(edit rng), rng.chance(0.5))

    // She may log some cells during the night too, and correct them in the morning.
    var current = copy planned
    now = at(18, 0) + rng.below(12 * 3600)
    for row, outcome in follow(planned, clouds, carries_on, now) {
      if rng.chance(0.2) { expect current.log(night_sky, row, outcome, now) succeeds }
    }

    taken = follow(planned, clouds, carries_on, morning)
    var entries = taken.map((row, outcome) => Entry.log(row, outcome))
    rng.shuffle(edit entries)
    for cloud in clouds {
      position = [0, entries.size, rng.below(entries.size + 1)][rng.below(3)]
      entries.insert(position, :cloud(cloud))
    }

    for entry in entries { enter(edit current, night_sky, entry) }

    for row, outcome in taken { expect_logged(current, night_sky, row, outcome) }
  }
}

test "a night that went by its timetable is logged in full, in any order" (seed: Int) {
  set_time_limit(120s)
  follow_timetables(seed, each(false, true))
}

test "accepting each offer logs all of a timetable, however often she does it" (seed: Int) {
  set_time_limit(120s)
  has_gear = each(false, true)
  var rng = random.new(seed)
  for _ in 0..nights_per_run {
    var planned = draw_timetable(sky_after(0), edit rng, has_gear)
    for forecast in draw_clouds(edit rng) { planned.add_cloud(forecast, afternoon) }
    var cells = Set.of(planned.schedule.bookings.map(booking => booking.cell)).keys()

    // Whole minutes often fall just between two exposures. A form can stay open for a while.
    var current = copy planned, now = at(18, 0)
    while now < at(6, 0) {
      opened = now
        + if rng.chance(0.5) { rng.below(5400) } else { rng.below(90) * 60 - now % 60 + 60 }
      now = opened + if rng.chance(0.3) { rng.below(900) } else { 0 }
      in_use = planned.schedule.bookings.first_where(booking => booking.span.has(opened))
      cell = if rng.chance(0.7) { in_use?.cell } else { rng.choice(cells) }
      accept_offer(edit current, cell?.row else continue, now, opened)
    }

    rng.shuffle(edit cells)
    for cell in cells { accept_offer(edit current, cell.row, morning) }
    for cell in cells {
      expect exposures_where(current, each => each.cell == cell and each.status is :good)
        == exposures_where(planned, each => each.cell == cell)
    }
  }
}

// The logs are drawn with no regard to the timetable, so many are refused and many displace it.
test "an exposure that isn't over gives way to a log just if the log takes its time" (seed: Int) {
  set_time_limit(120s)
  has_gear = each(false, true)
  var rng = random.new(seed)
  night_sky = sky_after(0)
  for _ in 0..nights_per_run {
    var current = draw_timetable(night_sky, edit rng, has_gear)
    now = at(18, 0) + rng.below(12 * 3600)
    in_use = current.schedule.bookings.first_where(booking => booking.span.has(now)) else continue
    for _ in 0..4 {
      unfinished =
        exposures_where(current, each => not each.status.is_logged).filter(span => span.end > now)
      var without = copy current
      _ = without.withdraw_suggestions(unfinished.first()?.start else now, _ => true)

      row = if rng.chance(0.5) { in_use.cell.row } else { draw_row(edit rng) }
      exposure = [30, 120, 300][rng.below(3)]
      room = spans.exposures_in(spans.before(in_view(current, night_sky, row), now), exposure)
      outcome = Outcome { good: room / (1 + rng.below(3)), spoiled: rng.below(2), exposure }
      expect is_accepted(edit current, night_sky, row, outcome, now)
        == is_accepted(edit without, night_sky, row, outcome, now)

      logged = exposures_where(current, each => each.status.is_logged)
      expect exposures_where(current, each => not each.status.is_logged)
          .filter(span => span.end > now)
        == unfinished.filter(span => not logged.any(each => each.overlaps(span)))
    }
  }
}
