// The timetable's lines, and what it names between them.
import ../garden { two_pictures }
import ./scenes { after_typing, m42, m42_green, m81, my_gear, under_way, with_a_flip }
import ./session { Screen }

test "the timetable lists a night in order, and the help fits on the screen" {
  var screen = Screen(two_pictures())
  lines = screen.press("pt").lines().filter(line => line.contains("○ suggested"))
  expect lines.size == 2
    and lines[0].contains("18:14–23:14  Orion")
    and lines[1].contains("40 × 600s")
  expect screen.press("t?").contains("too moonlit") and screen.press("").contains("arrows")
  expect not screen.press("\x1b").contains("arrows")
}

test "the timetable has a line for each run, and names what's needed between them" {
  var screen = after_typing(my_gear + "p")
  expect screen.sheet() == [
    "18:14:00–22:29:40 M42 R 48 × 300s ○ suggested",
    "slew 5 min · filter change 1 min",
    "22:34:40–05:57:00 M81 L 83 × 300s ○ suggested",
  ]

  screen = after_typing("g20\r90\r300\r600\r")
  _ = screen.press_on(m42, "fG\r0:10\r\r")
  _ = screen.press_on(m42, "+")
  _ = screen.press_on(m42_green, " ")
  expect screen.sheet()[1] == "filter change 1 min 30 s"

  _ = screen.press_on(m81, "x ")
  expect screen.sheet() == [
    "18:14:00–02:35:00 M81 L 94 × 300s ● assigned",
    "meridian flip 10 min",
    "02:50:00–05:56:20 M81 L 35 × 300s ● assigned",
  ]
}

test "a run that's changed while it's under way keeps its one line" {
  var screen = after_typing(my_gear)
  _ = screen.press_on(m42, " ")
  screen.state.set_time(garden.at(19, 16))
  _ = screen.press("+")
  expect screen.sheet() == ["18:14:00–22:45:40 M42 R 51 × 300s ● assigned"]
}

test "with no gear, a run that's changed under way is two lines, until gear makes them one" {
  var screen = under_way()
  _ = screen.press("+")
  expect screen.sheet()
    == ["18:14–19:19 M42 R 13 × 300s ● assigned", "19:19–22:29 M42 R 38 × 300s ● assigned"]

  _ = screen.press(my_gear)
  expect screen.state.notice == "Your gear is set. 0:15 was lost from what you had planned."
  expect screen.sheet() == ["18:14:00–22:25:40 M42 R 48 × 300s ● assigned"]
}

test "a flip is named if the next target waits for it, and not if nothing does" {
  (minute, chores) = each(
    (35, "slew 5 min · filter change 1 min · meridian flip 10 min"),
    (50, "slew 5 min · filter change 1 min"),
  )
  var screen = after_typing(with_a_flip)
  screen.state.set_time(garden.at(2, minute - 15))
  _ = screen.press_on(m42, "+")
  _ = screen.press_on(m81, "+")
  expect screen.sheet()[1] == chores
}

test "a timetable that's too long for the screen can be scrolled" {
  var screen = after_typing(my_gear + "nM1\r5:34\r22\rL R G B Ha OIII SII\r0:10\r\r")
  _ = screen.press("nM45\r3:47\r24\rL R G B Ha OIII SII\r0:10\r\rp")
  expect not screen.press("t").contains("escape back")
  expect screen.press("\x1b[6~\x1b[6~").contains("escape back")
}
