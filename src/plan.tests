import ./garden {
  afternoon, at, morning, oak, orion_red, pinwheel_blue, sky_after, timetable, two_pictures,
}

test "a second target gets the time that the first leaves" {
  var plan = two_pictures()
  expect plan.assign(sky_after(0), orion_red, :assigned, 60, afternoon) == 60
  expect plan.assign(sky_after(0), pinwheel_blue, :assigned, 60, afternoon) == 40
  expect timetable(plan) == ["18:14-23:14 Orion R assigned", "23:14-05:54 Pinwheel B assigned"]
  expect plan.unplanned(orion_red, afternoon) == 0
    and plan.unplanned(pinwheel_blue, afternoon) == 20
  expect plan.remaining(orion_red) == 5 * 3600
}

test "time that has gone by can't be planned" {
  var plan = two_pictures()
  expect plan.assign(sky_after(-1), orion_red, :assigned, 60, afternoon) == 0
  expect plan.assign(sky_after(0), orion_red, :assigned, 60, at(3, 0)) == 10
}

test "nothing is expected of a past night that wasn't logged" {
  var plan = two_pictures()
  _ = plan.assign(sky_after(0), orion_red, :assigned, 60, afternoon)
  expect plan.unplanned(orion_red, afternoon + 24 * 3600) == 60
}

test "a cell grows and shrinks at its end, and keeps what has begun" {
  var plan = two_pictures()
  plan.adjust(sky_after(0), orion_red, 12, afternoon)
  plan.adjust(sky_after(0), orion_red, 3, afternoon)
  expect timetable(plan) == ["18:14-19:29 Orion R assigned"]
  plan.adjust(sky_after(0), orion_red, -99, at(18, 30))
  expect timetable(plan) == ["18:14-18:34 Orion R assigned"]
}

test "a new tree takes away the exposures that it touches" {
  var plan = two_pictures()
  _ = plan.assign(sky_after(0), orion_red, :assigned, 60, afternoon)
  plan.set_obstacles([oak])
  expect timetable(plan) == ["18:14-21:44 Orion R assigned", "22:54-23:14 Orion R assigned"]
}

test "corrected coordinates, or a move, take away what's no longer usable" {
  var plan = two_pictures()
  _ = plan.assign(sky_after(0), orion_red, :assigned, 60, afternoon)
  var moved = copy plan
  moved.set_site(Site { place: sky.Place { latitude: -34.0, longitude: 151.0 } }, afternoon)
  plan.change_target(
    1,
    "Far south",
    Coordinates { right_ascension: 5.588, declination: -69.0 },
    afternoon,
  )
  expect timetable(plan).is_empty() and timetable(moved).is_empty()
}

test "longer exposures are fitted into the time that was planned" {
  var plan = two_pictures()
  _ = plan.assign(sky_after(0), orion_red, :assigned, 5, afternoon)
  plan.set_goal(1, Goal { filter: :red, wanted: 3600, exposure: 600 }, afternoon)
  expect timetable(plan) == ["18:14-18:34 Orion R assigned"]
}

test "removing a target or a filter frees its time, and a new target starts afresh" {
  var plan = two_pictures()
  _ = plan.assign(sky_after(0), orion_red, :assigned, 5, afternoon)
  _ = plan.assign(sky_after(0), pinwheel_blue, :assigned, 5, afternoon)
  plan.remove_target(1)
  expect timetable(plan) == ["18:39-19:29 Pinwheel B assigned"]
  plan.remove_goal(pinwheel_blue)
  _ = plan.add_target("Helix", garden.helix)
  expect timetable(plan).is_empty() and plan.targets.all(target => target.goals.is_empty())
}

// Orion is assigned from 18:14 to 23:14.
fn assigned() -> Plan {
  var plan = two_pictures()
  _ = plan.assign(sky_after(0), orion_red, :assigned, 60, afternoon)
  plan
}

fn outcome(good: Size, spoiled: Size) -> Outcome { Outcome { good, spoiled, exposure: 300 } }

test "spoiled exposures remain to be taken, and a second log corrects the first" {
  var plan = assigned()
  plan.log(sky_after(0), orion_red, outcome(48, 12), morning)
  expect plan.remaining(orion_red) == 3600 and plan.unplanned(orion_red, morning) == 12
  plan.log(sky_after(0), orion_red, outcome(0, 6), morning)
  expect plan.remaining(orion_red) == 5 * 3600
  expect timetable(plan) == ["18:14-18:44 Orion R spoiled"]
}

test "a log in the middle of the night leaves the rest planned" {
  var plan = assigned()
  plan.log(sky_after(0), orion_red, outcome(10, 1), at(19, 30))
  expect timetable(plan)
    == ["18:14-19:04 Orion R good", "19:04-19:09 Orion R spoiled", "19:29-23:14 Orion R assigned"]
}

test "a night that wasn't planned can be logged, but not with more than fits" {
  var plan = two_pictures()
  expect plan.log(sky_after(0), orion_red, outcome(116, 0), morning) fails :too_many_good(115)
  expect plan.log(sky_after(0), orion_red, outcome(100, 16), morning) fails :too_many_taken(115)
  expect plan.log(sky_after(1), orion_red, outcome(1, 0), morning) fails :night_to_come
  expect plan == two_pictures()
  plan.log(sky_after(0), orion_red, outcome(115, 0), morning)
  expect plan.remaining(orion_red) == 0
}

test "what she took by moonlight can be logged, though it couldn't be planned" {
  var plan = two_pictures()
  expect plan.assign(sky_after(42), orion_red, :assigned, 12, afternoon) == 0
  plan.log(sky_after(42), orion_red, outcome(12, 1), morning + 42 * 86_400)
  expect plan.remaining(orion_red) == 4 * 3600
}

test "a cloud drops the planned exposures that it touches, until it's removed" {
  var plan = assigned()
  plan.add_cloud(Span { start: at(20, 0), end: at(21, 0) }, afternoon)
  expect timetable(plan) == ["18:14-19:59 Orion R assigned", "21:04-23:14 Orion R assigned"]
  expect plan.unplanned(orion_red, afternoon) == 13

  plan.remove_clouds(sky_after(0).window)
  plan.adjust(sky_after(0), orion_red, 13, afternoon)
  expect timetable(plan) == timetable(assigned())
}

test "a cloud spoils logged exposures that can't move, but not twice" {
  spoiled = each(0, 13, 20)
  var plan = assigned()

  // There's no time to move to when the last of them has just ended.
  now = each(at(23, 14), morning)
  plan.log(sky_after(0), orion_red, outcome(60 - spoiled, spoiled), now)
  plan.add_cloud(Span { start: at(20, 0), end: at(21, 0) }, now)
  expect plan.remaining(orion_red) == 300 * if now == morning { spoiled } else { max(spoiled, 13) }
  expect schedule.count_of(plan.schedule.bookings) == 60
}

// The forms give a cell one exposure length, but a file that she has edited can give it two.
test "a cloud doesn't trade short good exposures for long spoiled ones" {
  var plan = two_pictures()
  cell = Cell { row: orion_red, night: garden.tonight }
  cloud = Span { start: at(19, 0), end: at(19, 10) }
  _ = plan.schedule.book(cell, :good, 60, [cloud], 10)
  _ = plan.schedule.book(cell, :spoiled, 600, [Span { start: at(20, 0), end: at(21, 40) }], 10)
  expect plan.flaw() is none

  plan.add_cloud(cloud, morning)
  expect plan.schedule.progress(orion_red) == 10 * 60
  expect timetable(plan) == ["18:14-18:24 Orion R good", "20:00-21:40 Orion R spoiled"]
}

test "a cloud moves a log onto a plan, or moves another log, before it spoils anything" {
  is_logged = each(false, true)
  var plan = two_pictures()
  plan.log(sky_after(0), orion_red, outcome(24, 0), morning)
  if is_logged {
    plan.log(sky_after(0), pinwheel_blue, outcome(84, 0), morning)
  } else {
    _ = plan.assign(sky_after(0), pinwheel_blue, :assigned, 60, afternoon)
  }

  plan.add_cloud(Span { start: afternoon, end: at(21, 0) }, morning)
  rest = if is_logged { "23:00-06:00 Pinwheel B good" } else { "23:04-05:54 Pinwheel B assigned" }
  expect timetable(plan).size == 2 and timetable(plan)[1] == rest
  expect plan.remaining(orion_red) == 3 * 3600
}

test "under an overcast sky, exposures can only have been spoiled" {
  var plan = assigned()
  plan.add_cloud(sky_after(0).window, afternoon)
  expect plan.log(sky_after(0), orion_red, outcome(1, 0), morning) fails :too_many_good(0)
  plan.log(sky_after(0), orion_red, outcome(0, 5), morning)
  expect timetable(plan) == ["18:14-18:39 Orion R spoiled"]
}

test "a log outlasts a new tree, a new exposure length and unassigning" {
  var plan = assigned()
  plan.log(sky_after(0), orion_red, outcome(58, 2), morning)
  logged = timetable(plan)
  plan.set_obstacles([oak])
  plan.set_goal(1, Goal { filter: :red, wanted: 5 * 3600, exposure: 60 }, afternoon)
  expect plan.unassign(_ => true) == 0
  expect timetable(plan) == logged and plan.remaining(orion_red) == 600
}

// An earlier version could save such a log.
test "a saved log that reaches into the future keeps its counts" {
  var earlier = assigned()
  earlier.log(sky_after(0), orion_red, outcome(58, 2), morning)
  var plan = json.decode_saved<Plan>(json.encode(earlier))
  plan.trim_planned()

  now = at(19, 0)
  expect plan.log(sky_after(0), pinwheel_blue, outcome(1, 0), now) fails :too_many_good(0)
  plan.log(sky_after(0), pinwheel_blue, outcome(0, 0), now)
  plan.add_cloud(Span { start: at(2, 0), end: at(3, 0) }, now)
  expect timetable(plan) == timetable(earlier)
}

test "a hidden log keeps its time while others move around it, and a cloud on it spoils it" {
  var plan = two_pictures()
  plan.log(sky_after(0), orion_red, outcome(24, 0), morning)
  plan.log(sky_after(0), pinwheel_blue, outcome(90, 0), morning)
  plan.set_obstacles([Obstacle { name: "Wall", from: 90.0, to: 280.0, height: 40.0 }])
  plan.add_cloud(Span { start: at(21, 0), end: at(22, 0) }, morning)
  expect timetable(plan)[0] == "18:14-20:14 Orion R good"
  expect plan.remaining(pinwheel_blue) == 10 * 3600 - 90 * 300

  plan.add_cloud(Span { start: afternoon, end: at(19, 14) }, morning)
  expect timetable(plan)[..2] == ["18:14-19:14 Orion R spoiled", "19:14-20:14 Orion R good"]
}

test "a log takes free time before another cell's plan" {
  var plan = two_pictures()
  _ = plan.assign(sky_after(0), pinwheel_blue, :suggested, 52, afternoon)
  plan.log(sky_after(0), orion_red, outcome(14, 0), morning)
  expect timetable(plan)
    == ["18:14-18:29 Orion R good", "18:34-02:54 Pinwheel B suggested", "02:54-03:49 Orion R good"]
}

test "another log moves aside, if that spares a plan" {
  var plan = two_pictures()
  green = Row { target: 1, filter: :green }
  plan.set_goal(1, Goal { filter: :green, wanted: 3600, exposure: 300 }, afternoon)
  _ = plan.assign(sky_after(0), green, :assigned, 20, afternoon)
  plan.log(sky_after(0), pinwheel_blue, outcome(96, 0), morning)
  plan.log(sky_after(0), orion_red, outcome(20, 0), morning)
  expect timetable(plan)
    == ["18:14-19:54 Orion G assigned", "19:54-21:34 Orion R good", "21:34-05:34 Pinwheel B good"]
}

test "after a move, a log keeps out of time that the night before has logged" {
  var plan = two_pictures()
  plan.log(sky_after(0), pinwheel_blue, outcome(140, 0), morning)

  // This site's night of the 10th starts at 00:00 in London, and is dark all the way through.
  plan.set_site(Site { place: sky.Place { latitude: 89.0, longitude: 180.0 } }, morning)
  (next, later) = (NightSky(plan.site, nights.after(garden.tonight, 1)), morning + 86_400)
  expect plan.log(next, pinwheel_blue, outcome(288, 0), later) fails :too_many_good(217)
  plan.log(next, pinwheel_blue, outcome(217, 0), later)
  expect timetable(plan) == ["18:14-05:54 Pinwheel B good", "05:54-23:59 Pinwheel B good"]
}

test "a cell's former time outlasts a restart, but not its filter or its target" {
  var earlier = two_pictures()
  _ = earlier.assign(sky_after(0), orion_red, :assigned, 12, at(22, 0))
  earlier.add_cloud(sky_after(0).window, morning)

  var plan = json.decode_saved<Plan>(json.encode(earlier))
  plan.log(sky_after(0), orion_red, outcome(0, 12), morning)
  expect timetable(plan) == ["22:00-23:00 Orion R spoiled"]

  if each(false, true) { plan.remove_target(1) } else { plan.remove_goal(orion_red) }
  expect plan.former_plans.is_empty()
}

test "what a log rounds off outlasts a restart, but not a cloud, another count or its row" {
  var earlier = assigned()
  earlier.set_goal(1, Goal { ..earlier.goal(orion_red), exposure: 120 }, at(18, 19))
  (offer, now) = (Outcome { good: 3, spoiled: 0, exposure: 120 }, at(18, 21))
  earlier.log(sky_after(0), orion_red, offer, now)

  var plan = json.decode_saved<Plan>(json.encode(earlier))
  cell = Cell { row: orion_red, night: garden.tonight }
  odd_minute = Span { start: at(18, 20), end: now }
  expect plan.leftover_time(cell) == [odd_minute] and plan.schedule.progress(orion_red) == 3 * 120

  match each(0..4) {
    0 => plan.add_cloud(odd_minute, now)
    1 => plan.log(sky_after(0), orion_red, Outcome { ..offer, good: 2 }, now)
    2 => plan.remove_goal(orion_red)
    else => plan.remove_target(1)
  }

  expect plan.leftover_time(cell).is_empty()
}

test "a move or corrected coordinates drop the exposures that the flip now falls on" {
  var plan = two_pictures()
  plan.set_gear(Gear { pause: 20, flip: 600 }, afternoon)
  _ = plan.assign(sky_after(0), orion_red, :assigned, 40, afternoon)
  if each(false, true) {
    plan.change_target(
      1,
      "Orion",
      Coordinates { ..garden.orion, right_ascension: 4.588 },
      afternoon,
    )
  } else {
    plan.set_site(Site { place: sky.Place { latitude: 51.5, longitude: 14.9 } }, afternoon)
  }

  expect garden.runs(plan)
    == ["18:14:00-21:15:00 34 Orion R assigned", "21:31:20-21:47:00 3 Orion R assigned"]
}

test "in the polar night, what's put back leaves the next night its gap, even if it has begun" {
  now = each(at(11, 30), at(11, 59))
  var plan = Plan(Site { place: sky.Place { latitude: 89.0, longitude: 0.0 } })
  plan.set_gear(Gear { pause: 300 }, afternoon)
  id = plan.add_target("Pinwheel", garden.pinwheel)
  plan.set_goal(id, Goal { filter: :hydrogen, wanted: 3600, exposure: 300 }, afternoon)
  for offset in [0, 1] {
    night_sky = NightSky(plan.site, nights.after(garden.tonight, offset))
    plan.adjust(night_sky, Row { target: id, filter: :hydrogen }, 2, at(11, 35))
  }

  tomorrow = "12:00:00-12:15:00 2 Pinwheel Ha assigned"
  plan.postpone(garden.tonight, 5, now)
  expect garden.runs(plan).last() == tomorrow and schedule.count_of(plan.schedule.bookings) == 4
  plan.postpone(garden.tonight, 1, now)
  expect garden.runs(plan) == ["11:41:00-11:46:00 1 Pinwheel Ha assigned", tomorrow]
}
