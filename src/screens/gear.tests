// Her gear's times: the gaps that new exposures leave, and what new gear moves.
import ../garden
import ./scenes {
  after_typing, four_zeros, m42, m42_green, m42_then_m81, m81, my_gear, one_on_the_9th,
  two_messiers, under_way, with_a_flip,
}

test "the gear form starts from zeros, and takes only whole seconds up to an hour" {
  (answer, field) = (each("-1", "3601", "2.5", "soon"), each(0..4))
  var screen = two_messiers(one_on_the_9th)
  expect screen.press("?").contains("g       your gear")
    and screen.press("").contains("escape back")
  expect screen.press("?g").contains("Filter change  0")
  expect screen.state.form.map(form => form.fields.map(it => it.default).join(" ")) == "0 0 0 0"

  shown = screen.press("\r".repeat(field) + answer + "\r".repeat(4 - field))
  expect shown.contains("from 0 to 3600") and screen.state.form?.problem?.field == field
  expect screen.press("\x153600" + "\r".repeat(4 - field)).contains("Your gear is set.")
}

test "suggestions leave gaps, and those that are too close to what she assigns give way" {
  var screen = after_typing(my_gear)
  expect screen.press_on(m42, "p").contains("Suggested 10:55") and screen.cell("") == "○4:00"
  expect screen.runs()
    == ["18:14:00-22:29:40 48 M42 R suggested", "22:34:40-05:57:00 83 M81 L suggested"]

  _ = screen.press("fG\r1\r\r")
  _ = screen.press_on(m42_green, " ")
  expect screen.runs() == [
    "18:14:00-19:17:40 12 M42 G assigned",
    "19:23:20-22:29:40 35 M42 R suggested",
    "22:34:40-05:57:00 83 M81 L suggested",
  ]
}

test "a target's exposures stop for its flip, and another target's don't" {
  var screen = after_typing(with_a_flip)
  _ = screen.press_on(m81, " ")
  expect screen.runs()
    == ["18:14:00-02:35:00 94 M81 L assigned", "02:50:00-05:56:20 35 M81 L assigned"]

  _ = screen.press("x")
  screen.state.set_time(garden.at(2, 38))
  _ = screen.press_on(m42, "+")
  expect screen.runs() == ["02:38:00-02:53:40 3 M42 R assigned"]
}

test "exposures are assigned with a gap before and after what's there" {
  var screen = after_typing(my_gear)
  _ = screen.press_on(m42, "++++")
  _ = screen.press_on(m81, "+")
  first = screen.runs()
  expect first == ["18:14:00-19:17:40 12 M42 R assigned", "19:22:40-19:38:20 3 M81 L assigned"]
  _ = screen.press_on(m42, "  ")
  expect screen.runs() == first + ["19:43:20-22:55:00 36 M42 R assigned"]
}

test "a new exposure waits for the slew from a log" {
  var screen = after_typing(my_gear)
  screen.state.set_time(garden.at(19, 15))
  _ = screen.press_on(m42, "\r12\r\r\r")
  _ = screen.press_on(m81, "+")
  expect screen.runs() == ["18:14:00-19:14:00 12 M42 R good", "19:19:00-19:34:40 3 M81 L assigned"]
}

test "pauses that her gear no longer needs can hold new exposures" {
  (key, status) = each(("+", "assigned"), ("p", "suggested"))
  var screen = after_typing("g420\r0\r0\r0\r")
  _ = screen.press_on(m42, "e0:15\r\r+g20\r0\r60\r0\r")
  _ = screen.press_on(m81, "e0:15\r\r" + key)
  expect screen.runs() == [
    "18:14:00-18:19:00 1 M42 R assigned",
    "18:20:00-18:25:00 1 M81 L {status}",
    "18:26:00-18:31:00 1 M42 R assigned",
    "18:32:00-18:37:00 1 M81 L {status}",
    "18:38:00-18:43:00 1 M42 R assigned",
    "18:44:00-18:49:00 1 M81 L {status}",
  ]
  expect screen.sheet().count(line => line.contains("1 × 300s")) == 6
}

test "new gear moves exposures later within their lines, and one undo brings both back" {
  var screen = after_typing("p")
  before = copy screen.state.plan.value
  expect screen.night(0) == m42_then_m81
  expect screen.press(my_gear).contains("0:50 was lost")
  spaced = screen.sheet().filter(line => line.contains("×"))
  expect spaced == [
    "18:14:00–22:13:40 M42 R 45 × 300s ○ suggested",
    "22:18:40–05:57:00 M81 L 86 × 300s ○ suggested",
  ]

  expect not screen.press(four_zeros).contains("lost") and screen.sheet() == spaced
  _ = screen.press("uu")
  expect screen.state.plan.value == before
}

test "new gear leaves logs and the exposure that's under way as they are" {
  var screen = under_way()
  _ = screen.press("\r\r\r\r" + with_a_flip)
  expect screen.runs() == [
    "18:14:00-19:14:00 12 M42 R good",
    "19:14:00-19:19:00 1 M42 R assigned",
    "19:19:20-22:09:40 32 M42 R assigned",
  ]
  expect screen.sheet().size == 2
}

test "exposures that a longer slew makes late catch up where the pause is shorter" {
  var screen = after_typing("g120\r0\r0\r0\r")
  _ = screen.press_on(m42, "+")
  _ = screen.press_on(m81, "++")
  expect not screen.press("g20\r0\r270\r0\r").contains("lost")
  expect screen.runs()[1..]
    == ["18:37:30-18:47:50 2 M81 L assigned", "18:49:00-19:15:00 4 M81 L assigned"]
  expect screen.sheet()[2] == "18:37:30–19:15:00 M81 L 6 × 300s ● assigned"
}

test "a longer slew is waited for after a log, and a shorter one moves nothing" {
  (keys, start) = each(("g\r\r900\r\r", "22:47:50"), ("g\r\r299\r1\r", "22:34:40"))
  var screen = after_typing(my_gear + "p")
  screen.state.set_time(garden.at(22, 33))
  _ = screen.press_on(m42, "\r1\r\r15530\r")
  expect screen.runs()[0] == "18:14:00-22:32:50 1 M42 R good"
  _ = screen.press(keys)
  expect screen.runs()[1].starts_with(start)
}
