// Adding, changing and deleting targets and their filters.
import ../garden { two_pictures }
import ../plan { Plan }
import ./scenes { after_typing, m42, m42_assigned, my_gear, one_on_the_9th, two_messiers }
import ./session { Screen, down, up }

test "a new target gets a line for each filter, and its first is selected" {
  var screen = Screen(two_pictures())
  shown = screen.press("nM31\r0h42m44s\r+41 16\rha, L\r2:30\r120\r")
  expect shown.contains("› L      120s ·······    2:30") and shown.contains("  Ha     120s")
  expect screen.state.name_of(screen.state.line() else panic("no line")) == "M31 L"
}

test "a mistake in any field is pointed out, and nothing is added" {
  (keys, field) = each(
    ("\r5\r5\r\r\r\r", 0),
    ("A\r83.8\r5\r\r\r\r", 1),
    ("A\r5\r91\r\r\r\r", 2),
    ("A\r5\r5\rL X\r\r\r", 3),
    ("A\r5\r5\rL l\r\r\r", 3),
    ("A\r5\r5\r\r0\r\r", 4),
    ("A\r5\r5\r\r\r0\r", 5),
  )
  var screen = Screen(two_pictures())
  _ = screen.press("n" + keys)
  expect screen.state.form?.problem?.field == field and screen.session.focused_name() == "{field}"
  expect screen.state.plan.value == two_pictures()
}

test "targets and filters can be changed, added and deleted" {
  var screen = Screen(two_pictures())
  expect screen.press("eM42\r\r\r").contains("›M42")
  expect screen.press("foiii\r1\r\r").contains("  OIII   300s ·······    1:00")
  expect screen.press(down + "e7\r60\r").contains("› R       60s ·······    7:00")
  expect screen.press("d").contains("Delete M42 R?")
  expect screen.press("n").contains("› R ")
  expect screen.press("dy").contains("› OIII")
  expect screen.press(up + "dydy").contains("Press n to enter a target")
  expect screen.press("uuu").contains(" R       60s")
}

test "a target just short of 24 hours can be renamed" {
  var screen = Screen(Plan(garden.london))
  _ = screen.press("nEdge\r359.9999°\r60\rHa\r\r\r")
  expect screen.press(up + "eRim\r\r\r").contains("Rim is changed.")
}

test "a target's new position says what no longer fits" {
  var screen = two_messiers(one_on_the_9th)
  _ = screen.press_on(m42, " " + up + "e\r\r-30\r")
  expect screen.state.notice == "1:15 of what you had planned no longer fits, and is unassigned."
  expect screen.runs() == ["19:29:00-22:14:00 33 M42 R assigned"]
}

test "a new exposure length says what no longer fits, and = adds time as + does" {
  var screen = two_messiers(one_on_the_9th)
  _ = screen.press_on(m42, " e\r420\r")
  expect screen.state.notice == "0:02 of what you had planned no longer fits, and is unassigned."
  expect screen.runs() == ["18:14:00-22:12:00 34 M42 R assigned"]

  _ = screen.press("=")
  expect screen.state.notice == "M42 R has 4:12 on Sat 9 Jan."
  expect screen.runs() == ["18:14:00-22:26:00 36 M42 R assigned"]
}

test "longer exposures that gain time from the pauses cost nothing" {
  var screen = m42_assigned()
  _ = screen.press("e\r1500\r")
  expect screen.state.notice == "The goal for R is changed."
  expect screen.runs() == ["18:14:00-22:27:00 10 M42 R assigned"]
}

test "a cloud drops only what it touches, and a new length divides each run's time with pauses" {
  var screen = after_typing(my_gear)
  expect screen.press_on(m42, " c18:35\r19:02\r").contains("5 planned exposures dropped")
  expect screen.runs()
    == ["18:14:00-18:35:00 4 M42 R assigned", "19:02:00-22:29:40 39 M42 R assigned"]

  _ = screen.press("e\r120\r")
  expect screen.runs()
    == ["18:14:00-18:34:40 9 M42 R assigned", "19:02:00-22:29:20 89 M42 R assigned"]
}

test "a new length divides a whole line, but for a cloud in one of its pauses" {
  var screen = after_typing("g120\r0\r0\r0\r")
  expect screen.press_on(m42, "+c18:19\r18:20\r").contains("0 planned exposures dropped")
  expect screen.sheet() == ["18:14:00–18:33:00 M42 R 3 × 300s ● assigned"]
  _ = screen.press("e\r330\r")
  expect screen.sheet() == ["18:20:00–18:33:00 M42 R 2 × 330s ● assigned"]
}
