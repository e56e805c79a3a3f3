// Has nights planned for drawn pictures, and checks who got the first pick. The seasons are found
// again here, by the almanac.
import random { Rng }
import time
import ./almanac { Verdict }
import ./counting
import ./filters { Filter }
import ./garden { tonight }
import ./horizon { Obstacle }
import ./nights { Night, NightSky, Site }
import ./plan { Plan }
import ./planner
import ./schedule { Booking, Outcome, Row, TargetId }
import ./seasons { Evenings }
import ./sky { Coordinates, Place }
import ./spans { Span }
import ./targets { Goal }

const most_nights = 4

fn draw_garden(edit rng: Rng, now: Int) -> Plan {
  place = Place { latitude: F64(rng.below(121) - 60), longitude: F64(rng.below(361) - 180) }
  var drawn = Plan(Site { place, darkness: F64(6 + rng.below(13)) })
  drawn.set_obstacles(List.filled_by(rng.below(3), _ => {
    from = F64(rng.below(320))
    Obstacle { name: "Tree", from, to: from + F64(10 + rng.below(30)), height: F64(rng.below(50)) }
  }))

  for _ in 0..5 {
    id = drawn.add_target("Star", Coordinates {
      right_ascension: F64(rng.below(240)) / 10.0,
      declination: F64(rng.below(161) - 80),
    })

    for _ in 0..=rng.below(3) {
      goal = Goal {
        filter: Filter.all[rng.below(Filter.all.size)],
        wanted: 1 + rng.below(12 * 3600),
        exposure: [60, 300, 1200][rng.below(3)],
      }

      drawn.set_goal(id, goal, now)
    }
  }

  drawn
}

fn rows(current: Plan) -> List<Row> {
  current.targets.flat_map(target => target.goals.map(goal => target.row(goal)))
}

// She has logged the night before, and has plans and clouds of her own.
fn draw_history(edit current: Plan, first: Night, now: Int, edit rng: Rng) {
  last_night = NightSky(current.site, nights.after(first, -1))
  for row in rows(current) {
    exposure = current.goal(row).exposure
    outcome = Outcome { good: rng.below(3 * 3600) / exposure, spoiled: rng.below(3), exposure }
    if rng.chance(0.3) {
      current.log(last_night, row, outcome, now) catch _ {}
    }

    if rng.chance(0.2) {
      night_sky = NightSky(current.site, nights.after(first, rng.below(most_nights)))
      current.adjust(night_sky, row, rng.below(7200) / exposure, now)
    }
  }

  start = now + rng.below(2 * 86_400)
  current.add_cloud(Span { start, end: start + 1 + rng.below(4 * 3600) }, now)
}

// She has had some of the `count` nights from `first` on planned, each for one picture.
fn draw_suggestions(edit current: Plan, first: Night, count: Size, now: Int, edit rng: Rng) {
  for _ in 0..rng.below(8) {
    night_sky = NightSky(current.site, nights.after(first, rng.below(count)))
    id = current.targets[rng.below(current.targets.size)].id
    planner.suggest_target(edit current, night_sky, id, now)
  }
}

// The position of the last sighting before 30 nights with none, or the list's size if it stays.
fn last_sighting(are_seen: [Bool], from: Size) -> Size {
  var absent = 0, last: Size? = none
  for night in from..are_seen.size {
    if are_seen[night] { (absent, last) = (0, night) } else { absent += 1 }
    if absent == 30 and last is some(found) { return found }
  }

  are_seen.size
}

// It's none if a borderline evening could change the answer.
fn deadline(evenings: [Verdict], from: Size) -> Size? {
  surely = last_sighting(evenings.map(each => each is :usable), from)
  maybe = last_sighting(evenings.map(each => each is not :unusable), from)
  for night in from..surely {
    is_outlasted = evenings[night..].first_items(31).has(:usable)
    if evenings[night] is :borderline and not is_outlasted { return none }
  }

  if surely == maybe { surely } else { none }
}

fn evenings_of(current: Plan, id: TargetId, first: Night, count: Size) -> List<Verdict> {
  noon = current.site.window(first).start
  List.filled_by(count + 366 + 30, offset => almanac.evening(current, id, noon + offset * 86_400))
}

// The seconds that a row lacks, if nothing were suggested after this night.
fn lacking(current: Plan, row: Row, night: Night) -> Int {
  current.goal(row).wanted - schedule.seconds_of(current.schedule.select(booking => {
    booking.cell.row == row and match booking.status {
      :good | :assigned => true
      :suggested => not booking.cell.night.is_after(night)
      :spoiled => false
    }
  }))
}

fn expect_first_pick(current: Plan, night: Night, deadlines: Map<TargetId, Size?>, now: Int) {
  night_sky = NightSky(current.site, night)
  for row in rows(current) {
    exposure = current.goal(row).exposure
    suggested =
      current.schedule.select(each => each.cell.night == night and each.status is :suggested)
    if suggested.any(each => each.cell.row == row) {
      expect lacking(current, row, night) > -exposure
    }

    if lacking(current, row, night) <= 0 { continue }

    // It couldn't have had another exposure, even if the pictures that can wait had been given
    // none.
    can_wait = suggested.filter(each => {
      deadlines[row.target] is some(own)
        and deadlines[each.cell.row.target] is some(other)
        and own < other
    })

    taken = schedule.spans_of(current.schedule.select(each => not can_wait.has(each)))
    gone = Span { start: 0, end: now }
    open = spans.without(current.usable(night_sky, row.target, row.filter), taken + [gone])
    expect spans.exposures_in(open, exposure) == 0
  }
}

test "no picture gets time that one which leaves sooner could have used" (seed: Int) {
  set_time_limit(120s)
  var rng = random.new(seed)
  var current = draw_garden(edit rng, garden.afternoon)
  (first, count) = (nights.after(tonight, rng.below(366)), 1 + rng.below(most_nights))
  now = current.site.window(first).start + rng.below(16 * 3600)
  draw_history(edit current, first, now, edit rng)

  own = current.schedule.select(_ => true)
  draw_suggestions(edit current, nights.after(first, count), 60, now, edit rng)
  planner.suggest(edit current, first, count, now)
  expect current.schedule.select(booking => booking.status is not :suggested) == own

  year = current.targets.map(target => (target.id, evenings_of(current, target.id, first, count)))
  for offset in 0..count {
    deadlines = Map.of(year, ((id, evenings)) => (id, deadline(evenings, offset)))
    expect_first_pick(current, nights.after(first, offset), deadlines, now)
  }
}

// A row's exposures among these, each as a booking of its own.
fn exposures_of(bookings: [Booking], row: Row) -> List<Booking> {
  counting.one_by_one(bookings.filter(each => each.cell.row == row))
}

// What's left of a row's `later` suggestions once it has given back, one at a time, all that it
// can. `rest` is the plan without them.
fn still_needed(later: [Booking], rest: Plan, row: Row, now: Int) -> List<Booking> {
  var kept = exposures_of(later, row)
  counted = (exposures_of(rest.schedule.bookings, row) + kept).filter(each => match each.status {
    :good => true
    :spoiled => false
    :assigned | :suggested => now < rest.site.window(each.cell.night).end
  })

  var spare = counted.sum(each => Int(each.exposure)) - rest.goal(row).wanted
  while kept.last() is some(latest) and latest.span.start >= now and latest.exposure <= spare {
    spare -= latest.exposure
    _ = kept.pop()
  }

  kept
}

fn is_suggested_from(booking: Booking, night: Night) -> Bool {
  booking.status is :suggested and not booking.cell.night.is_before(night)
}

test "later suggestions play no part in planning, and only the needed ones stay" (seed: Int) {
  set_time_limit(120s)
  var rng = random.new(seed)
  var alone = draw_garden(edit rng, garden.afternoon)
  (first, count) = (nights.after(tonight, rng.below(366)), 1 + rng.below(most_nights))
  eve = alone.site.window(first).start - 86_400
  draw_history(edit alone, first, eve + 86_400, edit rng)
  if rng.chance(0.5) {
    draw_suggestions(edit alone, nights.after(first, -1), 1, eve, edit rng)
  }

  if rng.chance(0.3) { draw_suggestions(edit alone, first, count, eve, edit rng) }

  var current = copy alone
  next = nights.after(first, count)
  draw_suggestions(edit current, next, [2, 60][rng.below(2)], eve, edit rng)

  // By now the nights may be over and a later one under way, and she may want something else.
  days = if rng.chance(0.7) { 2 } else { count + 3 }
  now = eve + rng.below(days * 86_400)
  for row in rows(current).filter(_ => rng.chance(0.3)) {
    goal = Goal { filter: row.filter, wanted: 1 + rng.below(6 * 3600), exposure: 420 }
    alone.set_goal(row.target, goal, now)
    current.set_goal(row.target, goal, now)
  }

  later = current.schedule.select(each => is_suggested_from(each, next))
  planner.suggest(edit alone, first, count, now)
  planner.suggest(edit current, first, count, now)
  expect current.schedule.select(each => not is_suggested_from(each, next))
    == alone.schedule.select(_ => true)

  kept = current.schedule.select(each => is_suggested_from(each, next))
  for row in rows(current) {
    expect exposures_of(kept, row) == still_needed(later, alone, row, now)
  }
}

test "a season ends on the last evening before a month with none" (seed: Int) {
  set_time_limit(120s)
  var rng = random.new(seed)
  current = draw_garden(edit rng, garden.afternoon)
  (first, offset) = (nights.after(tonight, rng.below(366)), rng.below(14))
  year = Evenings(current.site, first, offset + 1)
  for target in current.targets {
    evenings = evenings_of(current, target.id, first, offset + 1)
    expected = deadline(evenings, offset) else continue
    expect expected == match year.sightings(current.obstacles, target.coordinates).season(offset) {
      :ends(last) => time.days_between(first, last)
      :all_year | :unseen => evenings.size
    }
  }
}
