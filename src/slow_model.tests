// A slow model of one night, which places a single exposure at a time by the rules in README.md and
// NOTES.md. It covers assigning, gear, new exposure lengths, missed exposures and putting the night
// back with `l`. The tests play out drawn nights, and compare each change with it.
//
// Keep it apart from the code that it checks, however alike they look.
import json { Json }
import random { Rng }
import zone { Zone }
import ./counting { one_by_one }
import ./forms
import ./garden {
  accept_offer, afternoon, at, is_accepted, morning, oak, orion_red, pinwheel_blue, sky_after,
  tonight, two_pictures,
}
import ./gear { Gear }
import ./nights { NightSky }
import ./notation
import ./plan { Plan }
import ./planner
import ./schedule { Cell, Outcome, Row, Status }
import ./sky { Coordinates }
import ./spans { Span }
import ./targets { Goal }

const rows = [orion_red, Row { target: 1, filter: :blue }, pinwheel_blue]
const dawn = at(6, 1)

data Shot { row: Row, status: Status, start: Int, end: Int }

fn shots(current: Plan) -> List<Shot> {
  one_by_one(current.schedule.select(_ => true)).map(each => {
    Shot { row: each.cell.row, status: each.status, start: each.span.start, end: each.span.end }
  })
}

data Leftover { cell: Cell, span: Span }
data Saved is Json { leftovers: List<Leftover> }

// Time that an accepted offer rounded off. It was taken too, so it's owed the gaps that a log is.
fn rounded_off(current: Plan) -> List<Shot> {
  json.decode<Saved>(json.encode(current)).leftovers.map(each => {
    Shot { row: each.cell.row, status: :good, start: each.span.start, end: each.span.end }
  })
}

fn Shot.is_to_begin(self, now: Int) -> Bool { not @status.is_logged and @start >= now }

fn gap(rig: Gear, a: Row, b: Row) -> Int {
  var needed: Int = rig.pause
  if a.filter != b.filter { needed = max(needed, rig.filter_change) }
  if a.target != b.target { needed = max(needed, rig.slew) }
  needed
}

fn Shot.is_near(self, other: Shot, rig: Gear) -> Bool {
  needed = gap(rig, @row, other.row)
  @start < other.end + needed and other.start < @end + needed
}

// Where a row's exposures may be.
data Room { usable: List<Span>, flips: List<Span>, rig: Gear }

fn room(current: Plan, night_sky: NightSky, row: Row) -> Room {
  Room {
    usable: current.usable(night_sky, row.target, row.filter),
    flips: current.flips(Cell { row, night: tonight }),
    rig: current.gear,
  }
}

fn Room.allows(self, shot: Shot, others: [Shot]) -> Bool {
  @usable.any(period => period.start <= shot.start and shot.end <= period.end)
    and not @flips.any(flip => flip.start < shot.end and shot.start < flip.end)
    and not others.any(other => shot.is_near(other, @rig))
}

// The exposure at the first time from its own that's allowed.
fn Room.earliest(self, shot: Shot, others: [Shot]) -> Shot? {
  var starts = others.map(other => other.end + gap(@rig, other.row, shot.row))
  starts += @usable.map(period => Int(period.start)) + @flips.map(flip => Int(flip.end))
  starts.push(shot.start)
  for start in starts.filter(it => it >= shot.start).sorted() {
    moved = Shot { ..shot, start, end: start + shot.end - shot.start }
    if @allows(moved, others) { return moved }
  }

  none
}

// Adds up to `wanted` exposures like `first` that end by `end`, and returns how many.
fn Room.fill(self, edit booked: List<Shot>, first: Shot, wanted: Int, end: Int) -> Int {
  var next = first
  for count in 0..wanted {
    next = @earliest(next, booked) else return count
    if next.end > end { return count }
    booked.push(next)
  }

  wanted
}

fn model_adjust(before: Plan, night_sky: NightSky, row: Row, change: Int, now: Int) -> List<Shot> {
  all = rounded_off(before) + shots(before)
  var booked = all.filter(each => not (each.row == row and each.is_to_begin(now)))
  wanted = max(all.size - booked.size + change, 0)
  first = Shot { row, status: :assigned, start: now, end: now + before.goal(row).exposure }
  open = room(before, night_sky, row)
  lacking = wanted - open.fill(edit booked, first, wanted, morning)

  suggested = booked.filter(each => each.status is :suggested and each.is_to_begin(now))
  booked.retain(each => not suggested.has(each))
  had = booked.size
  _ = open.fill(edit booked, first, lacking, morning)
  kept = suggested.filter(each => not booked[had..].any(new => each.is_near(new, before.gear)))
  booked.split_off(rounded_off(before).size) + kept
}

fn model_gear(before: Plan, after: Plan, night_sky: NightSky, now: Int) -> List<Shot> {
  (all, lines) = (shots(before), before.stints(_ => true))
  taken_too = rounded_off(before)
  var booked = all.filter(each => not each.is_to_begin(now))
  for shot in all.filter(each => each.is_to_begin(now)) {
    others = (booked + taken_too).filter(each => {
      not each.status.is_logged
        or gap(after.gear, each.row, shot.row) > gap(before.gear, each.row, shot.row)
    })

    moved = room(after, night_sky, shot.row).earliest(shot, others) else continue
    if lines.any(line => line.span.has(shot.start) and moved.end <= line.span.end) {
      booked.push(moved)
    }
  }

  booked
}

fn model_length(before: Plan, night_sky: NightSky, row: Row, length: Int, now: Int) -> List<Shot> {
  all = shots(before)
  replaced = all.filter(each => {
    each.row == row and each.is_to_begin(now) and each.end - each.start != length
  })

  var booked = all.filter(each => not replaced.has(each))
  for line in before.stints(_ => true) {
    first = replaced.first_where(each => line.span.has(each.start)) else continue
    var divided = List<Shot>()
    resized = Shot { ..first, end: first.start + length }
    _ = room(before, night_sky, row).fill(edit divided, resized, 9999, line.span.end)
    booked += divided
  }

  booked
}

fn Shot.seconds(self) -> Int { @end - @start }

// The row's exposures that she misses by logging this many seconds.
fn model_missed(before: Plan, row: Row, logged: Int, now: Int) -> List<Shot> {
  offer = before.offer(Cell { row, night: tonight }, now)
  shortfall = (offer.good + offer.spoiled) * offer.exposure - logged
  var due = shots(before).filter(it => it.row == row and not it.status.is_logged and it.end <= now)
  while not due.is_empty() and (now >= dawn or due.sum(each => each.seconds()) > shortfall) {
    _ = due.remove(0)
  }

  due
}

// `planned` is what's to be put back, earliest first.
fn model_postpone(
  before: Plan,
  planned: [Shot],
  night_sky: NightSky,
  minutes: Int,
  now: Int,
) -> List<Shot> {
  (all, logs) = (shots(before), before.schedule.select(each => each.status.is_logged))
  var kept = List<Shot>()
  for shot in planned {
    moved = Shot { ..shot, start: shot.start + minutes * 60, end: shot.end + minutes * 60 }
    open = room(before, night_sky, shot.row)
    fits = if moved.is_to_begin(now) {
      open.allows(moved, kept)
    } else {
      Room { ..open, flips: [] }.allows(moved, [])
    }

    if fits and logs.all(each => each.span.end <= moved.start or moved.end <= each.span.start) {
      kept.push(moved)
    }
  }

  all.filter(each => each.status.is_logged) + kept
}

fn expect_shots(current: Plan, expected: [Shot]) {
  expect shots(current) == expected.sorted_by(each => each.start)
}

fn expect_spaced(current: Plan, night_sky: NightSky, now: Int) {
  planned = shots(current).filter(each => not each.status.is_logged)
  for row in rows {
    open = room(current, night_sky, row)
    for position, shot in planned {
      if shot.row == row and shot.start >= now { expect open.allows(shot, planned[..position]) }
    }
  }
}

fn draw_gear(edit rng: Rng) -> Gear {
  times = List.filled_by(4, _ => [0, 0, 20, 61, 300, 900, 3600][rng.below(7)])
  Gear { pause: times[0], filter_change: times[1], slew: times[2], flip: times[3] }
}

fn draw_length(edit rng: Rng) -> Int { [240, 300, 450, 601][rng.below(4)] }

fn draw_minutes(edit rng: Rng) -> Int { 1 + rng.below([5, 30, 120, 720][rng.below(4)]) }

fn draw_garden(edit rng: Rng) -> Plan {
  var drawn = two_pictures()
  for row in rows {
    wanted = (1 + rng.below(4)) * 3600
    goal = Goal { filter: row.filter, wanted, exposure: draw_length(edit rng) }
    drawn.set_goal(row.target, goal, afternoon)
  }

  if rng.chance(0.5) { drawn.set_obstacles([oak]) }
  drawn.set_gear(draw_gear(edit rng), afternoon)
  planner.suggest(edit drawn, tonight, 1, afternoon)
  drawn
}

// Each exposure that was planned, or was missed and wouldn't be over, is moved or said to be lost.
fn postpone(
  edit current: Plan,
  edit missed: List<Shot>,
  night_sky: NightSky,
  minutes: Int,
  now: Int,
) {
  before = copy current
  var form = forms.postponement(tonight, "")
  form.fields[0].typed = "{minutes}"
  notice = form.apply(edit current, now, Zone.new_utc())

  ahead = replace(edit missed, []).filter(each => each.end + minutes * 60 > now)
  planned =
    (shots(before).filter(each => not each.status.is_logged) + ahead).sorted_by(each => each.start)
  expect_shots(current, model_postpone(before, planned, night_sky, minutes, now))

  kept = shots(current).filter(each => not each.status.is_logged)
  lost = planned.sum(each => each.seconds()) - kept.sum(each => each.seconds())
  expect if lost == 0 {
    not notice.contains("lost")
  } else {
    notice.contains(" {notation.duration(lost)} was lost")
  }
}

// `missed` is what the model has in mind for when she puts the night back.
fn change(
  edit current: Plan,
  edit missed: List<Shot>,
  night_sky: NightSky,
  now: Int,
  edit rng: Rng,
) {
  (before, row) = (copy current, rows[rng.below(rows.size)])
  match rng.below(12) {
    0 | 1 => {
      count = rng.below(30) - 5
      current.adjust(night_sky, row, count, now)
      expect_shots(current, model_adjust(before, night_sky, row, count, now))
    }
    2 | 3 => {
      current.set_gear(draw_gear(edit rng), now)
      expect_shots(current, model_gear(before, current, night_sky, now))
    }
    4 => {
      exposure = draw_length(edit rng)
      current.set_goal(row.target, Goal { ..current.goal(row), exposure }, now)
      expect_shots(current, model_length(before, night_sky, row, exposure, now))
    }
    5 => {
      planner.suggest(edit current, tonight, 1, now)
      for each in rows.filter(it => current.unplanned(it, now) > 0) {
        end = now + current.goal(each).exposure
        another = Shot { row: each, status: :suggested, start: now, end }
        booked = shots(current) + rounded_off(current)
        expect room(current, night_sky, each).earliest(another, booked) is none
      }
    }
    6 => {
      start = now + rng.below(4 * 3600)
      cloud = Span { start, end: start + 1 + rng.below(1200) }
      current.add_cloud(cloud, now)
      expect_shots(current, shots(before).filter(it => it.end <= start or cloud.end <= it.start))
    }
    7 => log(edit current, edit missed, night_sky, row, now, edit rng)
    8 => {
      star = current.target(row.target).coordinates
      moved = Coordinates { ..star, right_ascension: star.right_ascension + rng.float() / 5.0 }
      current.change_target(row.target, "Star", moved, now)
      expect shots(current).all(each => shots(before).has(each))
    }
    9 | 10 => postpone(edit current, edit missed, night_sky, draw_minutes(edit rng), now)
    else => {
      current = json.decode_saved<Plan>(json.encode(current))
      current.trim_planned()
      current.suit_gear(now)
      missed.clear()
      expect_shots(current, shots(before))
    }
  }
}

// She logs any count. It's accepted or refused as it would be with no gear, and takes only the
// planned exposures that it overlaps.
fn log(
  edit current: Plan,
  edit missed: List<Shot>,
  night_sky: NightSky,
  row: Row,
  now: Int,
  edit rng: Rng,
) {
  exposure = current.goal(row).exposure
  good = rng.below(max(now - at(18, 0), 0) / exposure + 1)
  outcome = Outcome { good, spoiled: rng.below(2), exposure }
  others = shots(current).filter(each => not each.status.is_logged and each.row != row)

  var bare = copy current
  bare.set_gear(Gear {}, now)
  newly_missed = model_missed(current, row, (good + outcome.spoiled) * exposure, now)
  was_accepted = is_accepted(edit current, night_sky, row, outcome, now)
  expect was_accepted == is_accepted(edit bare, night_sky, row, outcome, now)
  if was_accepted {
    missed = missed.filter(each => each.row != row) + newly_missed
  }

  logged = shots(current).filter(each => each.status.is_logged)
  expect shots(current).filter(each => not each.status.is_logged and each.row != row)
    == others.filter(each => not logged.any(it => it.is_near(each, Gear {})))
}

test "each change does what the model does, and leaves her gear its time" (seed: Int) {
  set_time_limit(120s)
  var rng = random.new(seed)
  night_sky = sky_after(0)
  var current = draw_garden(edit rng), now = at(17, 0), missed = List<Shot>()
  for _ in 0..25 {
    change(edit current, edit missed, night_sky, now, edit rng)
    expect_spaced(current, night_sky, now)
    now += if rng.chance(0.5) { rng.below(3600) } else { 0 }
  }
}

// She logs no more than is offered, perhaps in shorter exposures, and is told what she missed.
fn log_short(edit current: Plan, edit missed: List<Shot>, row: Row, now: Int, edit rng: Rng) {
  cell = Cell { row, night: tonight }
  offer = current.offer(cell, now)
  taken = max(offer.good + offer.spoiled - rng.below(8), 0)
  exposure = offer.exposure - [0, 0, 0, 7][rng.below(4)]
  newly_missed = model_missed(current, row, taken * exposure, now)

  var form = forms.log(current, cell, "", now)
  for field, answer in [taken, min(rng.below(2), taken), exposure] {
    form.fields[field].typed = "{answer}"
  }

  notice = form.apply(edit current, now, Zone.new_utc()) catch _ { return }
  expect notice.contains(" {newly_missed.size} missed.") or newly_missed.is_empty()
  expect notice.contains("missed") == not newly_missed.is_empty()
  missed = missed.filter(each => each.row != row) + newly_missed

  // None of them is progress, or is offered again.
  again = current.offer(cell, now)
  expect again.good + again.spoiled == taken
  expect current.schedule.progress(row) == again.good * exposure
}

fn play_with_stops(seed: Int) {
  var rng = random.new(seed)
  night_sky = sky_after(0)
  var current = draw_garden(edit rng), now = at(18, 0), missed = List<Shot>()
  while now < dawn {
    now += rng.below(2 * 3600)
    for row in rows.filter(_ => rng.chance(0.7)) {
      log_short(edit current, edit missed, row, now, edit rng)
    }

    if rng.chance(0.4) { change(edit current, edit missed, night_sky, now, edit rng) }
    if rng.chance(0.6) {
      postpone(edit current, edit missed, night_sky, 1 + rng.below(60), now)
    }

    expect_spaced(current, night_sky, now)
  }
}

test "what she misses is put back with the rest, or she's told that it's lost" (seed: Int) {
  set_time_limit(120s)
  play_with_stops(seed)
}

test "slower gear keeps its gap after time that a log rounded off" { play_with_stops(119_999_999) }

test "a followed timetable ends with the same count, however often she logs" (seed: Int) {
  set_time_limit(120s)
  var rng = random.new(seed)
  night_sky = sky_after(0)
  var once = draw_garden(edit rng), now = at(18, 0)
  var often = copy once
  keeps_lengths = rng.chance(0.4)
  while now < at(6, 0) {
    // Just after an exposure is when a log could stand in for it.
    next = shots(once).first_where(each => each.end > now + 900)
    now = if rng.chance(0.5) and next is some(shot) { shot.end } else { now + rng.below(3600) }
    for row in rows.filter(_ => rng.chance(0.7)) { accept_offer(edit often, row, now) }

    (row, rig, exposure) = (rows[rng.below(rows.size)], draw_gear(edit rng), draw_length(edit rng))
    choice = rng.below(8)
    for current in [0, 1] {
      edit plan = if current == 0 { once } else { often }
      if choice == 0 { plan.set_gear(rig, now) }
      if choice == 1 { plan.adjust(night_sky, row, 3, now) }
      if choice >= 6 and not keeps_lengths {
        plan.set_goal(row.target, Goal { ..plan.goal(row), exposure }, now)
      }
    }
  }

  followed = shots(once).map(each => Shot { ..each, status: :good })
  for row in rows {
    accept_offer(edit once, row, morning)
    accept_offer(edit often, row, morning)
    expect often.schedule.progress(row) == once.schedule.progress(row)
    expect once.schedule.progress(row)
      <= followed.filter(each => each.row == row).sum(each => each.end - each.start)
  }

  expect shots(often).size == shots(once).size
  if keeps_lengths { expect shots(often) == followed and shots(once) == followed }
}

test "if she logs before she puts a night back, it doesn't matter how often else" (seed: Int) {
  set_time_limit(120s)
  var rng = random.new(seed)
  var seldom = draw_garden(edit rng), now = at(18, 0)
  var often = copy seldom
  keeps_lengths = rng.chance(0.5)
  while now < at(6, 0) {
    now += rng.below(3600)
    for row in rows.filter(_ => rng.chance(0.7)) { accept_offer(edit often, row, now) }

    (row, exposure, minutes) = (rows[rng.below(rows.size)], draw_length(edit rng), rng.below(40))
    choice = rng.below(5)
    for current in [0, 1] {
      edit plan = if current == 0 { seldom } else { often }
      if choice == 0 {
        for each in rows { accept_offer(edit plan, each, now) }
        plan.postpone(tonight, 1 + minutes, now)
      } else if choice == 1 and not keeps_lengths {
        plan.set_goal(row.target, Goal { ..plan.goal(row), exposure }, now)
      }
    }
  }

  followed = shots(seldom).map(each => Shot { ..each, status: :good })
  for row in rows {
    accept_offer(edit seldom, row, morning)
    accept_offer(edit often, row, morning)
    expect often.schedule.progress(row) == seldom.schedule.progress(row)
  }

  if keeps_lengths {
    expect shots(often) == followed and shots(seldom) == followed
  }
}
