import json
import ./garden { two_pictures }
import ./plan { Plan }
import ./screens/scenes {
  after_typing, m42, m42_assigned, m81, my_gear, one_on_the_9th, two_messiers, under_way,
  with_a_flip,
}
import ./screens/session { Screen, down, left, right, up }

// Whole answers are among the keys, or few forms would ever be accepted.
const any_keys = [
  up,
  down,
  left,
  right,
  "[",
  "]",
  ".",
  " ",
  "+",
  "-",
  "p",
  "x",
  "u",
  "C",
  "t",
  "?",
  "h",
  "e",
  "d",
  "y",
  "\r",
  "\x1b",
  "3",
  "\r\r2\r\r",
  "c22\r1\r",
  "nM1\r5:34\r22\rHa\r\r\r",
  "fG\r\r\r",
  "hn\rE\rW\r50\r\r",
  "s-89\r180\r\r",
  "g20\r60\r300\r600\r",
  "g3600\r0\r0\r0\r",
  "l45\r",
]

test "any keys, on a screen of any size, leave a plan that can be saved and read" (
  choices: List<u8>,
  columns: u8,
  rows: u8,
) {
  set_time_limit(120s)
  var screen = Screen(two_pictures())
  screen.session.resize((columns, rows % 50))
  for choice in choices.first_items(20) {
    if choice >= 240 { screen.state.set_time(screen.state.now + 7 * 3600) }
    _ = screen.press(any_keys[choice % any_keys.size])
  }

  var kept = copy screen.state.plan.value
  saved = json.decode_saved<Plan>(json.encode(kept))
  kept.forget_missed(_ => true)
  expect saved == kept and saved.flaw() is none
}

test "l puts the night back, and adds to that when it's pressed again" {
  var screen = m42_assigned()
  expect screen.press("?").contains("l       late: put this night back")
  expect screen.press("?l").contains("Put back the night of Sat 9 Jan")
  expect screen.state.form.map(form => form.fields.map(it => it.label).join(" ")) == "Minutes"
  expect screen.press("").contains("log that first.")

  shown = screen.press("30\r")
  expect shown.contains("The night is put back 30 minutes.") and not shown.contains("lost")
  expect screen.sheet() == ["18:44:00–22:59:40 M42 R 48 × 300s ● assigned"]
  expect screen.press("l1\r").contains("put back 1 minute.")
  expect screen.runs() == ["18:45:00-23:00:40 48 M42 R assigned"]
}

test "what's put back past the dawn is lost, and one undo brings it all back" {
  var screen = after_typing(my_gear + "p")
  expect screen.press("l30\r").contains("put back 30 minutes. 0:25 was lost")
  expect screen.runs()
    == ["18:44:00-22:59:40 48 M42 R suggested", "23:04:40-06:00:20 78 M81 L suggested"]

  _ = screen.press("u")
  expect screen.runs()
    == ["18:14:00-22:29:40 48 M42 R suggested", "22:34:40-05:57:00 83 M81 L suggested"]
  expect screen.press("l720\r").contains("720 minutes. 10:55 was lost from what you had planned.")
  expect screen.runs().is_empty()
}

test "an exposure that's put back can end just as its usable time does" {
  var screen = after_typing("p")
  expect not screen.press("l2\r").contains("lost")
  expect screen.runs()
    == ["18:16:00-22:16:00 48 M42 R suggested", "22:16:00-06:01:00 93 M81 L suggested"]
  expect screen.press("l1\r").contains("0:05 was lost")
  expect screen.runs()
    == ["18:17:00-22:17:00 48 M42 R suggested", "22:17:00-05:57:00 92 M81 L suggested"]
}

test "exposures whose time has come are put back too, and are offered by their new times" {
  var screen = m42_assigned()
  screen.state.set_time(garden.at(18, 40))
  _ = screen.press("l26\r")
  expect screen.runs() == ["18:40:00-22:55:40 48 M42 R assigned"]
  screen.state.set_time(garden.at(19, 16))
  expect screen.press("\r\r\r\r").contains("Logged 6 good")
}

test "a line that's still under way when it has been put back stays one line" {
  (keys, times) = each(("", "18:24–22:24"), (my_gear, "18:24:00–22:39:40"))
  var screen = after_typing(keys)
  _ = screen.press_on(m42, " ")
  screen.state.set_time(garden.at(18, 40))
  _ = screen.press("l10\r")
  expect screen.sheet() == ["{times} M42 R 48 × 300s ● assigned"]
}

test "what she logged before putting the night back stays, and the rest adds to it" {
  var screen = m42_assigned()
  screen.state.set_time(garden.at(19, 16))
  _ = screen.press("\r\r\r\rl20\r")
  expect screen.runs() == ["18:14:00-19:12:20 11 M42 R good", "19:32:40-22:49:40 37 M42 R assigned"]
  expect screen.counts(m42) == "11 good, 0 spoiled, 37 planned, 3:05 to go"

  screen.state.set_time(garden.morning)
  expect screen.press("\r\r\r\r").contains("Logged 48 good and 0 spoiled. 0:00 to go.")
  expect screen.runs() == ["18:14:00-19:12:20 11 M42 R good", "19:32:40-22:49:40 37 M42 R good"]
  expect screen.state.plan.schedule.progress(m42) == 4 * 3600
}

test "what's put back under a cloud is lost, and the rest is logged at its new times" {
  var screen = m42_assigned()
  expect screen.press("c19:00\r19:30\rl10\r").contains("0:10 was lost")
  expect screen.runs()
    == ["18:24:00-18:55:40 6 M42 R assigned", "19:44:00-22:39:40 33 M42 R assigned"]

  screen.state.set_time(garden.morning)
  _ = screen.press("\r\r\r\r")
  expect screen.runs() == ["18:24:00-18:55:40 6 M42 R good", "19:44:00-22:39:40 33 M42 R good"]
}

test "only the selected night is put back" {
  var screen = after_typing(my_gear + "P")
  before = screen.runs()
  expect before.last() == "18:16:00-20:29:00 25 M81 L suggested"
  _ = screen.press_after(2, "l60\r")
  expect screen.runs() == before[..before.size - 1] + ["19:16:00-21:29:00 25 M81 L suggested"]
}

test "a night that's over, or has nothing planned, can't be put back" {
  var screen = after_typing(my_gear)
  expect screen.press("l").contains("Nothing is planned") and screen.state.form is none
  expect screen.press_after(-1, "l").contains("That night is over") and screen.state.form is none

  _ = screen.press_on(m42, ".+")
  expect screen.press_after(1, "l").contains("Nothing is planned") and screen.state.form is none
  screen.state.set_time(garden.at(6, 1))
  expect screen.press(".l").contains("That night is over") and screen.state.form is none
  screen.state.set_time(garden.at(6, 0))
  expect screen.press("l").contains("Minutes")
  expect screen.press("\x1b\r\r\r\rl").contains("Nothing is planned") and screen.state.form is none
}

test "a night is put back only by whole minutes from 1 to 720" {
  answer = each("0", "721", "-5", "2.5", "soon", "", "99999999999999999999")
  var screen = after_typing(my_gear + "p")
  before = copy screen.state.plan.value
  expect screen.press("l{answer}\r").contains("from 1 to 720")
  expect not screen.press("\x1b").contains("Minutes") and screen.state.plan.value == before
}

test "the delay isn't remembered, so new exposures still go as early as they fit" {
  var screen = after_typing(my_gear + "pl30\rp")
  expect screen.runs()[0] == "18:14:00-22:29:40 48 M42 R suggested"
  _ = screen.press_on(m42, "l30\r-")
  expect screen.runs()[0] == "18:14:00-22:13:40 45 M42 R assigned"
}

test "an exposure that's put back onto its target's flip is lost, unless its time has come" {
  var screen = after_typing(with_a_flip)
  _ = screen.press_on(m81, " ")
  expect screen.press("l10\r").contains("0:10 was lost")
  expect screen.runs()
    == ["18:24:00-02:39:40 93 M81 L assigned", "03:00:00-06:01:00 34 M81 L assigned"]

  screen.state.set_time(garden.at(3, 0))
  expect screen.press("ul10\r").contains("0:05 was lost")
  expect screen.runs()[0] == "18:24:00-02:45:00 94 M81 L assigned"
}

test "an exposure that's put back onto a log is lost, and one that's merely near it isn't" {
  var screen = after_typing(my_gear)
  _ = screen.press_on(m42, "+")
  _ = screen.press_on(m81, "+")
  screen.state.set_time(garden.at(18, 40))
  expect screen.press("\r\r\r\rl10\r").contains("0:05 was lost")
  expect screen.runs() == [
    "18:24:00-18:34:20 2 M42 R assigned",
    "18:34:40-18:39:40 1 M81 L good",
    "18:50:00-19:00:20 2 M81 L assigned",
  ]
}

test "exposures that were due before her gear got slower are lost if they're put back too close" {
  var screen = after_typing("")
  _ = screen.press_on(m42, "+")
  _ = screen.press_on(m81, "+")
  screen.state.set_time(garden.at(18, 45))
  expect screen.press(my_gear + "l60\r").contains("0:15 was lost")
  expect screen.runs() == [
    "19:14:00-19:19:00 1 M42 R assigned",
    "19:24:00-19:29:00 1 M42 R assigned",
    "19:34:00-19:39:00 1 M81 L assigned",
  ]
}

test "undoing a key that changed nothing leaves the log before it" {
  keys = each("p", "g\r\r\r\r", "C", right + "x")
  var screen = after_typing("p" + left)
  _ = screen.press_on(m81, "\r30\r\r\r" + right + keys)
  expect not screen.press("u").contains("M81 L on")
  expect screen.counts(m81) == "30 good, 0 spoiled, 93 planned, 17:30 to go"

  expect screen.press("u").contains("Undone. That removed the log of M81 L on Fri 8 Jan.")
  expect screen.counts(m81) == "0 good, 0 spoiled, 93 planned, 20:00 to go"
}

test "undo says which log it changed, or how many" {
  (keys, said) = each(
    ("\r20\r\r\r", "Undone. That changed the log of M42 R on Fri 8 Jan."),
    ("\r\r\r150\r", "Undone. That changed the log of M42 R on Fri 8 Jan."),
    ("c\r\r", "Undone. That changed the log of M42 R on Fri 8 Jan."),
    ("dy", "Undone. That changed 2 logs."),
    ("c\r21:00\r", "Undone."),  // The log moved, and kept its counts.
    ("\r\r\r\r", "Undone."),
  )
  var screen = after_typing(left + left)
  _ = screen.press_on(m42, "\r10\r\r\r" + right + "\r24\r\r\r" + keys + "u")
  expect screen.state.notice == said
  expect screen.counts(m42) == "34 good, 0 spoiled, 0 planned, 1:10 to go"
}

// She took 5 of M42's 48, stopped to wipe off dew, and has logged them at 19:16.
fn after_dew() -> Screen {
  var screen = m42_assigned()
  screen.state.set_time(garden.at(19, 16))
  expect screen.press("\r5\r\r\r").contains("Logged 5 good and 0 spoiled. 3:35 to go. 6 missed.")
  screen
}

const the_five = "18:14:00–18:40:20 M42 R 5 × 300s ✓ good"

test "exposures that she missed are put back with the rest" {
  var screen = after_dew()
  expect not screen.press("l36\r").contains("lost")
  expect screen.sheet() == [the_five, "19:16:40–23:05:40 M42 R 43 × 300s ● assigned"]

  screen.state.set_time(garden.morning)
  expect screen.press("\r\r\r\r").contains("Logged 48 good and 0 spoiled. 0:00 to go.")
  expect screen.press("").contains("finished")
    and screen.state.plan.schedule.progress(m42) == 4 * 3600
}

test "undo brings missed exposures back, and those that would still be over are no loss" {
  var screen = after_dew()
  _ = screen.press("l36\ru")
  expect screen.sheet() == [the_five, "19:12:40–22:29:40 M42 R 37 × 300s ● assigned"]
  expect not screen.press("l10\r").contains("lost")
  expect screen.sheet() == [the_five, "19:12:00–22:39:40 M42 R 39 × 300s ● assigned"]
}

test "missed exposures aren't offered again, and count toward no goal" {
  var screen = after_dew()
  expect screen.state.plan.unplanned(m42, screen.state.now) == 6
  screen.state.set_time(garden.morning)
  expect screen.press("\r\r\r\r").contains("Logged 42 good and 0 spoiled. 0:30 to go.")
}

test "missed exposures are forgotten when she logs their cell again" {
  var screen = after_dew()
  expect not screen.press("\r11\r\r\r").contains("missed")
  _ = screen.press("l36\r")
  expect screen.sheet()[1..] == ["19:48:40–23:05:40 M42 R 37 × 300s ● assigned"]
}

test "missed exposures can be put back when nothing else is planned" {
  var screen = m42_assigned()
  screen.state.set_time(garden.at(23, 0))
  expect screen.press("\r40\r\r\r").contains("8 missed.")
  expect not screen.press("l73\r").contains("lost")
  expect screen.sheet()[1..] == ["23:00:20–23:42:40 M42 R 8 × 300s ● assigned"]
  expect screen.counts(m42) == "40 good, 0 spoiled, 8 planned, 0:40 to go"
}

test "planning a night afresh forgets what she missed on it, and undo brings that back" {
  keys = each(" ", "+", "-", "p", "P", "x", "l1\r", left + "P", "dy", up + "dy")
  on_m81 = each(false, true)
  var screen = after_dew()
  _ = screen.press_on(if on_m81 and not keys.ends_with("dy") { m81 } else { m42 }, keys)
  expect screen.state.plan.count_missed(_ => true) == 0

  expect not screen.press("u.l36\r").contains("lost")
  expect screen.sheet() == [the_five, "19:16:40–23:05:40 M42 R 43 × 300s ● assigned"]
}

test "other keys, other nights, and what's refused or canceled leave what she missed" {
  keys = each(
    right + " ",
    right + "Px",
    "c18:45\r19:10\r",
    "C",
    my_gear,
    "l\x1b",
    "l0\r\x1b",
    "\r99\r\r\r\x1b",
    down + down + "\r\r\r\r",
    left + "\r3\r\r\r",
  )
  var screen = after_dew()
  expect not screen.press(keys + ".l36\r").contains("lost")
  expect screen.sheet() == [the_five, "19:16:40–23:05:40 M42 R 43 × 300s ● assigned"]
}

test "a missed exposure that's put back under a cloud is counted as lost" {
  var screen = after_dew()
  expect screen.press("c19:10\r19:18\r").contains("1 planned exposure dropped")
  expect screen.press("l36\r").contains("0:05 was lost")
  expect screen.counts(m42) == "5 good, 0 spoiled, 41 planned, 3:35 to go"
}

test "only whole exposures that were due are missed, and none once the night is over" {
  (hour, minute, keys, missed) = each(
    (19, 16, "\r11\r6\r\r", 0),  // Spoiled ones were taken.
    (19, 16, "\r21\r\r150\r", 0),
    (19, 16, "\r19\r\r150\r", 1),
    (19, 16, "\r0\r\r\r", 11),
    (19, 16, "\r\r\r\r\r5\r\r\r", 0),  // She corrects a log, and nothing planned was due.
    (6, 0, "\r40\r\r\r", 8),
    (6, 1, "\r40\r\r\r", 0),
  )
  var screen = m42_assigned()
  screen.state.set_time(garden.at(hour, minute))
  shown = screen.press(keys)
  expect shown.contains("Logged") and screen.state.plan.count_missed(_ => true) == missed
  expect if missed == 0 {
    not shown.contains("missed")
  } else {
    shown.contains(" {missed} missed.")
  }
}

test "an exposure that ends while the log form is open isn't missed" {
  var screen = m42_assigned()
  screen.state.set_time(garden.at(19, 16))
  _ = screen.press("\r")
  screen.state.set_time(garden.at(19, 20))
  expect screen.press("5\r\r\r").contains("6 missed.")
  expect screen.counts(m42) == "5 good, 0 spoiled, 37 planned, 3:35 to go"
}

test "with no gear, what she missed and the rest of its line are one line again" {
  var screen = under_way()
  expect screen.press("\r5\r\r\r").contains("7 missed.")
  _ = screen.press("l37\r")
  expect screen.sheet()
    == ["18:14–18:39 M42 R 5 × 300s ✓ good", "19:16–22:51 M42 R 43 × 300s ● assigned"]
}

test "a line that's deleted and added again has nothing missed, until both are undone" {
  var screen = after_dew()
  _ = screen.press("dy")
  screen.state.select(
    screen.state.outlook.lines.find_where(line => line.target == m42.target) else panic("no M42")
  )
  _ = screen.press("fR\r4\r\rl")
  expect screen.state.plan.goal(m42).wanted == 4 * 3600
  expect screen.state.notice == "Nothing is planned for that night."

  _ = screen.press("uu")
  expect screen.state.notice == "Undone. That changed the log of M42 R on Sat 9 Jan."
  _ = screen.press("l36\r")
  expect screen.sheet() == [the_five, "19:16:40–23:05:40 M42 R 43 × 300s ● assigned"]
}

// She has logged 24 of M42 on the night of the 8th, which is still selected.
fn logged_last_night() -> Screen {
  var screen = two_messiers(one_on_the_9th)
  expect screen.press_on(m42, left + "\r24\r\r\r").contains("Logged 24 good")
  screen
}

test "Space that finds no room is a step for undo" {
  var screen = logged_last_night()
  _ = screen.press_after(42, " ")  // The Moon is full on 20 February.
  expect screen.state.notice == "M42 R has no usable time on this night."

  _ = screen.press("u")
  expect screen.state.notice == "Undone."
  expect screen.counts(m42) == "24 good, 0 spoiled, 0 planned, 2:00 to go"
  _ = screen.press("u")
  expect screen.state.notice == "Undone. That removed the log of M42 R on Fri 8 Jan."
}

test "undo goes back 100 steps, and no further" {
  var screen = logged_last_night()
  _ = screen.press("C".repeat(100) + "u".repeat(100))
  expect screen.state.notice == "Undone."

  _ = screen.press("u")
  expect screen.state.notice == "There's nothing to undo."
  expect screen.counts(m42) == "24 good, 0 spoiled, 0 planned, 2:00 to go"
}
