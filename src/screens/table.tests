// The table of targets against nights, and the panel below it.
import ../garden { afternoon, two_pictures }
import ../plan { Plan }
import ../targets
import ./scenes {
  four_zeros, m42, morning_after, my_gear, one_on_the_9th, two_messiers, with_a_flip,
}
import ./session { Screen, down, left, right, up }

test "each cell shows the time of the whole exposures that fit" {
  var screen = Screen(two_pictures())
  expect screen.cell("") == "9:38"
  expect screen.cell(down) == "9:35"
  expect screen.cell(down + down) == "11:40"
}

test "what's left over on each side of a tree doesn't add up to an exposure" {
  var garden_plan = two_pictures()
  garden_plan.set_obstacles([garden.oak])
  var screen = Screen(garden_plan)
  expect screen.cell("") == "8:30"
  expect screen.cell(down) == "8:25"
}

test "the table moves through the nights, and back to tonight" {
  var screen = Screen(two_pictures())
  expect screen.press(down + "]]]]]]").contains("February 2027")
  expect screen.cell("") == "·"  // The Moon is full.
  expect screen.press("." + left + left + right).contains("Fri 8")
  expect screen.cell(right + up) == "9:38"
}

test "the picture that leaves first is at the top" {
  var garden_plan = two_pictures()
  helix = garden_plan.add_target("Helix", garden.helix)
  garden_plan.set_goal(
    helix,
    targets.Goal { filter: :oxygen, wanted: 3600, exposure: 60 },
    afternoon,
  )
  var screen = Screen(garden_plan)
  names = screen.press("").lines().filter(line => line.contains(" by "))
  expect names[0].contains("Helix") and names[1].contains("Orion") and names[2].contains("Pinwheel")
  expect names[1].contains("by 18 Apr")
}

test "a long table scrolls to keep the selection in view" {
  var garden_plan = Plan(garden.london)
  for number in 1..=40 { _ = garden_plan.add_target("Star {number}", garden.orion) }
  var screen = Screen(garden_plan)
  expect screen.press("").contains("↓")
  expect screen.press(down.repeat(50)).contains("›Star 40") and not screen.press("").contains("↓")
}

test "a filter's cell allows for pauses and the flip, and a target's own line doesn't" {
  var screen = two_messiers(one_on_the_9th)
  expect screen.column() == ["9:38", "9:35", "11:47", "11:45"]
  expect screen.press_on(m42, my_gear).contains("108 × 300s fit in 18:14–03:52")
  expect screen.column() == ["9:38", "9:00", "11:47", "11:00"]
  _ = screen.press(with_a_flip)
  expect screen.column() == ["9:38", "8:50", "11:47", "10:45"]
  expect screen.press_on(m42, "e\r60\r").contains("425 × 60s fit")
  expect screen.press(four_zeros).contains("578 × 60s fit")
}

test "a finished picture moves to the bottom, and the selection goes with it" {
  var screen = morning_after()
  expect screen.press("\r\r\r\r").contains("finished")
  expect screen.state.selected == 3 and screen.cell("") == "✓5:00"
}

test "the panel explains a cell, and draws its night" {
  var garden_plan = two_pictures()
  garden_plan.set_obstacles([garden.oak])
  var screen = Screen(garden_plan)
  shown = screen.press(down + "p")
  expect shown.contains("Orion has 100 nights left. Clear skies could finish it by 9 Jan.")
  expect shown.contains("Sat 9 Jan: 60 suggested · 101 × 300s fit in 18:14–21:46, 22:54–03:52")
  expect shown.contains("▃######▃") and shown.contains("○R Orion━")
}

test "the panel says why a cell has no time" {
  (keys, reason) = each(
    ("]]]]]]", "the Moon is too bright"),
    ("]".repeat(17), "doesn't clear your horizon"),
    ("]".repeat(23), "doesn't get dark"),
    ("c\r\r", "clouded out"),
  )
  var screen = Screen(two_pictures())
  expect screen.press(down + keys).contains(reason)
}

test "the panel warns of a picture that can't be finished in time" {
  var screen = Screen(two_pictures())
  expect screen.press("nHelix\r22:29:39\r-20:50\rHa\r50\r\r").contains("At best it falls")
}
