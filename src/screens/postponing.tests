// Putting a night back with l.
import ../garden
import ./scenes { after_typing, m42, m42_assigned, m81, my_gear, with_a_flip }

test "l puts the night back, and adds to that when it's pressed again" {
  var screen = m42_assigned()
  expect screen.press("?").contains("l       late: put this night back")
  expect screen.press("?l").contains("Put back the night of Sat 9 Jan")
  expect screen.state.form.map(form => form.fields.map(it => it.label).join(" ")) == "Minutes"
  expect screen.press("").contains("log that first.")

  shown = screen.press("30\r")
  expect shown.contains("The night is put back 30 minutes.") and not shown.contains("lost")
  expect screen.sheet() == ["18:44:00–22:59:40 M42 R 48 × 300s ● assigned"]
  expect screen.press("l1\r").contains("put back 1 minute.")
  expect screen.runs() == ["18:45:00-23:00:40 48 M42 R assigned"]
}

test "what's put back past the dawn is lost, and one undo brings it all back" {
  var screen = after_typing(my_gear + "p")
  expect screen.press("l30\r").contains("put back 30 minutes. 0:25 was lost")
  expect screen.runs()
    == ["18:44:00-22:59:40 48 M42 R suggested", "23:04:40-06:00:20 78 M81 L suggested"]

  _ = screen.press("u")
  expect screen.runs()
    == ["18:14:00-22:29:40 48 M42 R suggested", "22:34:40-05:57:00 83 M81 L suggested"]
  expect screen.press("l720\r").contains("720 minutes. 10:55 was lost from what you had planned.")
  expect screen.runs().is_empty()
}

test "an exposure that's put back can end just as its usable time does" {
  var screen = after_typing("p")
  expect not screen.press("l2\r").contains("lost")
  expect screen.runs()
    == ["18:16:00-22:16:00 48 M42 R suggested", "22:16:00-06:01:00 93 M81 L suggested"]
  expect screen.press("l1\r").contains("0:05 was lost")
  expect screen.runs()
    == ["18:17:00-22:17:00 48 M42 R suggested", "22:17:00-05:57:00 92 M81 L suggested"]
}

test "exposures whose time has come are put back too, and are offered by their new times" {
  var screen = m42_assigned()
  screen.state.set_time(garden.at(18, 40))
  _ = screen.press("l26\r")
  expect screen.runs() == ["18:40:00-22:55:40 48 M42 R assigned"]
  screen.state.set_time(garden.at(19, 16))
  expect screen.press("\r\r\r\r").contains("Logged 6 good")
}

test "a line that's still under way when it has been put back stays one line" {
  (keys, times) = each(("", "18:24–22:24"), (my_gear, "18:24:00–22:39:40"))
  var screen = after_typing(keys)
  _ = screen.press_on(m42, " ")
  screen.state.set_time(garden.at(18, 40))
  _ = screen.press("l10\r")
  expect screen.sheet() == ["{times} M42 R 48 × 300s ● assigned"]
}

test "what she logged before putting the night back stays, and the rest adds to it" {
  var screen = m42_assigned()
  screen.state.set_time(garden.at(19, 16))
  _ = screen.press("\r\r\r\rl20\r")
  expect screen.runs() == ["18:14:00-19:12:20 11 M42 R good", "19:32:40-22:49:40 37 M42 R assigned"]
  expect screen.counts(m42) == "11 good, 0 spoiled, 37 planned, 3:05 to go"

  screen.state.set_time(garden.morning)
  expect screen.press("\r\r\r\r").contains("Logged 48 good and 0 spoiled. 0:00 to go.")
  expect screen.runs() == ["18:14:00-19:12:20 11 M42 R good", "19:32:40-22:49:40 37 M42 R good"]
  expect screen.state.plan.schedule.progress(m42) == 4 * 3600
}

test "what's put back under a cloud is lost, and the rest is logged at its new times" {
  var screen = m42_assigned()
  expect screen.press("c19:00\r19:30\rl10\r").contains("0:10 was lost")
  expect screen.runs()
    == ["18:24:00-18:55:40 6 M42 R assigned", "19:44:00-22:39:40 33 M42 R assigned"]

  screen.state.set_time(garden.morning)
  _ = screen.press("\r\r\r\r")
  expect screen.runs() == ["18:24:00-18:55:40 6 M42 R good", "19:44:00-22:39:40 33 M42 R good"]
}

test "only the selected night is put back" {
  var screen = after_typing(my_gear + "P")
  before = screen.runs()
  expect before.last() == "18:16:00-20:29:00 25 M81 L suggested"
  _ = screen.press_after(2, "l60\r")
  expect screen.runs() == before[..before.size - 1] + ["19:16:00-21:29:00 25 M81 L suggested"]
}

test "a night that's over, or has nothing planned, can't be put back" {
  var screen = after_typing(my_gear)
  expect screen.press("l").contains("Nothing is planned") and screen.state.form is none
  expect screen.press_after(-1, "l").contains("That night is over") and screen.state.form is none

  _ = screen.press_on(m42, ".+")
  expect screen.press_after(1, "l").contains("Nothing is planned") and screen.state.form is none
  screen.state.set_time(garden.at(6, 1))
  expect screen.press(".l").contains("That night is over") and screen.state.form is none
  screen.state.set_time(garden.at(6, 0))
  expect screen.press("l").contains("Minutes")
  expect screen.press("\x1b\r\r\r\rl").contains("Nothing is planned") and screen.state.form is none
}

test "a night is put back only by whole minutes from 1 to 720" {
  answer = each("0", "721", "-5", "2.5", "soon", "", "99999999999999999999")
  var screen = after_typing(my_gear + "p")
  before = copy screen.state.plan.value
  expect screen.press("l{answer}\r").contains("from 1 to 720")
  expect not screen.press("\x1b").contains("Minutes") and screen.state.plan.value == before
}

test "the delay isn't remembered, so new exposures still go as early as they fit" {
  var screen = after_typing(my_gear + "pl30\rp")
  expect screen.runs()[0] == "18:14:00-22:29:40 48 M42 R suggested"
  _ = screen.press_on(m42, "l30\r-")
  expect screen.runs()[0] == "18:14:00-22:13:40 45 M42 R assigned"
}

test "an exposure that's put back onto its target's flip is lost, unless its time has come" {
  var screen = after_typing(with_a_flip)
  _ = screen.press_on(m81, " ")
  expect screen.press("l10\r").contains("0:10 was lost")
  expect screen.runs()
    == ["18:24:00-02:39:40 93 M81 L assigned", "03:00:00-06:01:00 34 M81 L assigned"]

  screen.state.set_time(garden.at(3, 0))
  expect screen.press("ul10\r").contains("0:05 was lost")
  expect screen.runs()[0] == "18:24:00-02:45:00 94 M81 L assigned"
}

test "an exposure that's put back onto a log is lost, and one that's merely near it isn't" {
  var screen = after_typing(my_gear)
  _ = screen.press_on(m42, "+")
  _ = screen.press_on(m81, "+")
  screen.state.set_time(garden.at(18, 40))
  expect screen.press("\r\r\r\rl10\r").contains("0:05 was lost")
  expect screen.runs() == [
    "18:24:00-18:34:20 2 M42 R assigned",
    "18:34:40-18:39:40 1 M81 L good",
    "18:50:00-19:00:20 2 M81 L assigned",
  ]
}

test "exposures that were due before her gear got slower are lost if they're put back too close" {
  var screen = after_typing("")
  _ = screen.press_on(m42, "+")
  _ = screen.press_on(m81, "+")
  screen.state.set_time(garden.at(18, 45))
  expect screen.press(my_gear + "l60\r").contains("0:15 was lost")
  expect screen.runs() == [
    "19:14:00-19:19:00 1 M42 R assigned",
    "19:24:00-19:29:00 1 M42 R assigned",
    "19:34:00-19:39:00 1 M81 L assigned",
  ]
}
