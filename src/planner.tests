import ./filters { Filter }
import ./garden {
  afternoon, at, orion_red, pinwheel_blue, sky_after, timetable, tonight, two_pictures,
}
import ./gear { Gear }
import ./targets { Goal }
import ./sky

fn hours(filter: Filter, count: Int) -> Goal {
  Goal { filter, wanted: count * 3600, exposure: 300 }
}

test "the picture that leaves first gets the first pick, whichever was entered first" {
  var current = two_pictures()
  helix = current.add_target("Helix", garden.helix)
  current.set_goal(helix, hours(:hydrogen, 9), afternoon)
  suggest(edit current, tonight, 1, afternoon)
  expect timetable(current) == [
    "18:14-19:19 Helix Ha suggested",
    "19:19-00:19 Orion R suggested",
    "00:19-05:59 Pinwheel B suggested",
  ]
}

test "no more is planned than a picture needs, and planning twice changes nothing" {
  var current = two_pictures()
  suggest(edit current, tonight, 14, afternoon)
  expect current.planned(orion_red, afternoon) == 5 * 3600
  expect current.planned(pinwheel_blue, afternoon) == 10 * 3600

  first = timetable(current)
  suggest(edit current, tonight, 14, afternoon)
  expect timetable(current) == first
}

test "what she assigned herself stays, even in an urgent picture's way" {
  var current = two_pictures()
  current.adjust(sky_after(0), pinwheel_blue, 6, afternoon)
  suggest(edit current, tonight, 1, afternoon)
  expect timetable(current)[..2]
    == ["18:14-19:14 Pinwheel B assigned", "19:14-00:14 Orion R suggested"]
}

test "after clouds, the urgent picture takes the next night from one that can wait" {
  var current = two_pictures()
  suggest(edit current, tonight, 2, afternoon)
  current.add_cloud(sky_after(0).window, afternoon)
  suggest(edit current, tonight, 2, afternoon)
  expect timetable(current)[0] == "18:15-23:15 Orion R suggested"
}

test "colors take turns from night to night, and narrow bands get the moonlight" {
  var current = two_pictures()
  current.remove_target(2)
  for filter in [Filter.red, Filter.blue, Filter.hydrogen] {
    current.set_goal(1, hours(filter, 99), afternoon)
  }

  suggest(edit current, tonight, 14, afternoon)
  expect filters_on(current, 0).has(:red) and not filters_on(current, 0).has(:blue)
  expect filters_on(current, 1).has(:blue) and not filters_on(current, 1).has(:red)
  expect filters_on(current, 13) == [:hydrogen]
}

fn filters_on(current: Plan, offset: Int) -> List<Filter> {
  current.schedule
    .select(booking => booking.cell.night == nights.after(tonight, offset))
    .map(booking => booking.cell.row.filter)
}

test "of two that leave together the nearer to done is first, and finished ones are last" {
  leaving: Season = :ends(tonight)
  pictures = [
    Picture { id: 1, season: leaving, remaining: 0 },
    Picture { id: 2, season: :all_year, remaining: 1 },
    Picture { id: 3, season: leaving, remaining: 9 },
    Picture { id: 4, season: leaving, remaining: 5 },
  ]
  expect by_urgency(pictures).map(picture => picture.id) == [4, 3, 2, 1]
}

test "a forecast says when a picture can be finished, or how far short it falls" {
  var current = two_pictures()
  suggest(edit current, tonight, 3, afternoon)
  expect forecast(current, 1, tonight, afternoon) == :finishes(tonight)
  expect forecast(current, 1, tonight, at(3, 0)) == :falls_short(50 * 300)
  expect forecast(current, 1, nights.after(tonight, 9), at(3, 0))
    == :finishes(nights.after(tonight, 1))
}

test "a forecast allows for her gear" {
  (rig, lacking) = each(
    (Gear {}, 5),
    (Gear { pause: 20 }, 12),
    (Gear { filter_change: 600 }, 7),
    (Gear { flip: 1200 }, 9),
  )
  var current = two_pictures()
  current.set_goal(1, hours(:green, 5), afternoon)
  current.set_gear(rig, afternoon)
  expect forecast(current, 1, tonight, afternoon) == :falls_short(lacking * 300)
}

test "in the polar night, there's a gap across noon too" {
  var current = Plan(nights.Site { place: sky.Place { latitude: 89.0, longitude: 0.0 } })
  current.set_gear(Gear { pause: 300 }, afternoon)
  id = current.add_target("Pinwheel", garden.pinwheel)
  current.set_goal(id, hours(:hydrogen, 99), afternoon)
  suggest(edit current, tonight, 2, at(11, 55))
  expect garden.runs(current)
    == ["11:55:00-12:00:00 1 Pinwheel Ha suggested", "12:05:00-12:00:00 144 Pinwheel Ha suggested"]
}
