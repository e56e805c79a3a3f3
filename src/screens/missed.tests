// The exposures that a short log leaves missed, and making them up with l.
import ../garden
import ./scenes { m42, m42_assigned, m81, my_gear, under_way }
import ./session { Screen, down, left, right, up }

// She took 5 of M42's 48, stopped to wipe off dew, and has logged them at 19:16.
fn after_dew() -> Screen {
  var screen = m42_assigned()
  screen.state.set_time(garden.at(19, 16))
  expect screen.press("\r5\r\r\r").contains("Logged 5 good and 0 spoiled. 3:35 to go. 6 missed.")
  screen
}

const the_five = "18:14:00–18:40:20 M42 R 5 × 300s ✓ good"

test "exposures that she missed are put back with the rest" {
  var screen = after_dew()
  expect not screen.press("l36\r").contains("lost")
  expect screen.sheet() == [the_five, "19:16:40–23:05:40 M42 R 43 × 300s ● assigned"]

  screen.state.set_time(garden.morning)
  expect screen.press("\r\r\r\r").contains("Logged 48 good and 0 spoiled. 0:00 to go.")
  expect screen.press("").contains("finished")
    and screen.state.plan.schedule.progress(m42) == 4 * 3600
}

test "undo brings missed exposures back, and those that would still be over are no loss" {
  var screen = after_dew()
  _ = screen.press("l36\ru")
  expect screen.sheet() == [the_five, "19:12:40–22:29:40 M42 R 37 × 300s ● assigned"]
  expect not screen.press("l10\r").contains("lost")
  expect screen.sheet() == [the_five, "19:12:00–22:39:40 M42 R 39 × 300s ● assigned"]
}

test "missed exposures aren't offered again, and count toward no goal" {
  var screen = after_dew()
  expect screen.state.plan.unplanned(m42, screen.state.now) == 6
  screen.state.set_time(garden.morning)
  expect screen.press("\r\r\r\r").contains("Logged 42 good and 0 spoiled. 0:30 to go.")
}

test "missed exposures are forgotten when she logs their cell again" {
  var screen = after_dew()
  expect not screen.press("\r11\r\r\r").contains("missed")
  _ = screen.press("l36\r")
  expect screen.sheet()[1..] == ["19:48:40–23:05:40 M42 R 37 × 300s ● assigned"]
}

test "missed exposures can be put back when nothing else is planned" {
  var screen = m42_assigned()
  screen.state.set_time(garden.at(23, 0))
  expect screen.press("\r40\r\r\r").contains("8 missed.")
  expect not screen.press("l73\r").contains("lost")
  expect screen.sheet()[1..] == ["23:00:20–23:42:40 M42 R 8 × 300s ● assigned"]
  expect screen.counts(m42) == "40 good, 0 spoiled, 8 planned, 0:40 to go"
}

test "planning a night afresh forgets what she missed on it, and undo brings that back" {
  keys = each(" ", "+", "-", "p", "P", "x", "l1\r", left + "P", "dy", up + "dy")
  on_m81 = each(false, true)
  var screen = after_dew()
  _ = screen.press_on(if on_m81 and not keys.ends_with("dy") { m81 } else { m42 }, keys)
  expect screen.state.plan.count_missed(_ => true) == 0

  expect not screen.press("u.l36\r").contains("lost")
  expect screen.sheet() == [the_five, "19:16:40–23:05:40 M42 R 43 × 300s ● assigned"]
}

test "other keys, other nights, and what's refused or canceled leave what she missed" {
  keys = each(
    right + " ",
    right + "Px",
    "c18:45\r19:10\r",
    "C",
    my_gear,
    "l\x1b",
    "l0\r\x1b",
    "\r99\r\r\r\x1b",
    down + down + "\r\r\r\r",
    left + "\r3\r\r\r",
  )
  var screen = after_dew()
  expect not screen.press(keys + ".l36\r").contains("lost")
  expect screen.sheet() == [the_five, "19:16:40–23:05:40 M42 R 43 × 300s ● assigned"]
}

test "a missed exposure that's put back under a cloud is counted as lost" {
  var screen = after_dew()
  expect screen.press("c19:10\r19:18\r").contains("1 planned exposure dropped")
  expect screen.press("l36\r").contains("0:05 was lost")
  expect screen.counts(m42) == "5 good, 0 spoiled, 41 planned, 3:35 to go"
}

test "only whole exposures that were due are missed, and none once the night is over" {
  (hour, minute, keys, missed) = each(
    (19, 16, "\r11\r6\r\r", 0),  // Spoiled ones were taken.
    (19, 16, "\r21\r\r150\r", 0),
    (19, 16, "\r19\r\r150\r", 1),
    (19, 16, "\r0\r\r\r", 11),
    (19, 16, "\r\r\r\r\r5\r\r\r", 0),  // She corrects a log, and nothing planned was due.
    (6, 0, "\r40\r\r\r", 8),
    (6, 1, "\r40\r\r\r", 0),
  )
  var screen = m42_assigned()
  screen.state.set_time(garden.at(hour, minute))
  shown = screen.press(keys)
  expect shown.contains("Logged") and screen.state.plan.count_missed(_ => true) == missed
  expect if missed == 0 {
    not shown.contains("missed")
  } else {
    shown.contains(" {missed} missed.")
  }
}

test "an exposure that ends while the log form is open isn't missed" {
  var screen = m42_assigned()
  screen.state.set_time(garden.at(19, 16))
  _ = screen.press("\r")
  screen.state.set_time(garden.at(19, 20))
  expect screen.press("5\r\r\r").contains("6 missed.")
  expect screen.counts(m42) == "5 good, 0 spoiled, 37 planned, 3:35 to go"
}

test "with no gear, what she missed and the rest of its line are one line again" {
  var screen = under_way()
  expect screen.press("\r5\r\r\r").contains("7 missed.")
  _ = screen.press("l37\r")
  expect screen.sheet()
    == ["18:14–18:39 M42 R 5 × 300s ✓ good", "19:16–22:51 M42 R 43 × 300s ● assigned"]
}

test "a line that's deleted and added again has nothing missed, until both are undone" {
  var screen = after_dew()
  _ = screen.press("dy")
  screen.state.select(
    screen.state.outlook.lines.find_where(line => line.target == m42.target) else panic("no M42")
  )
  _ = screen.press("fR\r4\r\rl")
  expect screen.state.plan.goal(m42).wanted == 4 * 3600
  expect screen.state.notice == "Nothing is planned for that night."

  _ = screen.press("uu")
  expect screen.state.notice == "Undone. That changed the log of M42 R on Sat 9 Jan."
  _ = screen.press("l36\r")
  expect screen.sheet() == [the_five, "19:16:40–23:05:40 M42 R 43 × 300s ● assigned"]
}
