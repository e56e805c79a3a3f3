import json
import ./garden { two_pictures }
import ./plan { Plan }
import ./screens/scenes {
  after_typing, four_zeros, m42, m42_assigned, m42_green, m42_then_m81, m81, morning_after,
  morning_of_the_9th, my_gear, on_the_8th, one_on_the_9th, two_messiers, under_way, with_a_flip,
}
import ./screens/session { Screen, down, left, right, up }

test "she's reminded to log a night, and spoiled exposures are left to go" {
  var screen = morning_after()
  expect screen.cell("") == "?5:00" and screen.press("").contains("Not logged yet: Sat 9 Jan.")
  expect screen.press("\r\r12\r\r").contains("48 good and 12 spoiled. 1:00 to go.")
  expect screen.cell(left + right) == "✓4:00" and not screen.press("").contains("Not logged")
  expect screen.cell("\r\r\r\r") == "✓4:00"
  expect screen.cell("\r\r60\r\r") == "✗0:00"
}

test "a log that can't be true is refused" {
  (keys, reason) = each(
    ("\r5\r6\r\r", "from 0 to the number taken"),
    ("\r-1\r\r\r", "whole number"),
    ("\r999\r\r\r", "Only 115 good"),
    ("\r9223372036854775807\r\r\r", "whole number"),
    ("\r200\r100\r\r", "Only 115 exposures"),
    (right + "\r", "hasn't come yet"),
  )
  var screen = morning_after()
  expect screen.press(keys).contains(reason)
    and screen.state.plan.remaining(garden.orion_red) == 18_000
}

test "clouds take their time out of the night, until they're removed" {
  var screen = morning_after()
  expect screen.press("c20:00\r19:00\r").contains("end after they start")
  shown = screen.press("\x1521:00\r")
  expect shown.contains("≈10:47") and shown.contains("13 planned exposures dropped")
  expect screen.cell("\r\r\r\r") == "✓3:55"
  expect screen.press("c\r\r").contains("47 logged as good now spoiled")
  expect screen.cell("") == "✗0:00" and not screen.press("C").contains("≈")
}

test "the timetable lists a night in order, and the help fits on the screen" {
  var screen = Screen(two_pictures())
  lines = screen.press("pt").lines().filter(line => line.contains("○ suggested"))
  expect lines.size == 2
    and lines[0].contains("18:14–23:14  Orion")
    and lines[1].contains("40 × 600s")
  expect screen.press("t?").contains("too moonlit") and screen.press("").contains("arrows")
  expect not screen.press("\x1b").contains("arrows")
}

// Whole answers are among the keys, or few forms would ever be accepted.
const any_keys = [
  up,
  down,
  left,
  right,
  "[",
  "]",
  ".",
  " ",
  "+",
  "-",
  "p",
  "x",
  "u",
  "C",
  "t",
  "?",
  "h",
  "e",
  "d",
  "y",
  "\r",
  "\x1b",
  "3",
  "\r\r2\r\r",
  "c22\r1\r",
  "nM1\r5:34\r22\rHa\r\r\r",
  "fG\r\r\r",
  "hn\rE\rW\r50\r\r",
  "s-89\r180\r\r",
  "g20\r60\r300\r600\r",
  "g3600\r0\r0\r0\r",
  "l45\r",
]

test "any keys, on a screen of any size, leave a plan that can be saved and read" (
  choices: List<u8>,
  columns: u8,
  rows: u8,
) {
  set_time_limit(120s)
  var screen = Screen(two_pictures())
  screen.session.resize((columns, rows % 50))
  for choice in choices.first_items(20) {
    if choice >= 240 { screen.state.set_time(screen.state.now + 7 * 3600) }
    _ = screen.press(any_keys[choice % any_keys.size])
  }

  var kept = copy screen.state.plan.value
  saved = json.decode_saved<Plan>(json.encode(kept))
  kept.forget_missed(_ => true)
  expect saved == kept and saved.flaw() is none
}

test "the form offers nothing before dusk" {
  var screen = two_messiers(on_the_8th(10, 5))  // 15:35 on the 9th in Delhi
  _ = screen.press("s28.6 N\r77.2 E\r\r.")
  expect not screen.press_on(m42, " \r\r\r\r").contains("done")
  expect screen.counts(m42) == "0 good, 0 spoiled, 48 planned, 4:00 to go"
}

test "a log holds only exposures that could have ended by now" {
  var screen = two_messiers(on_the_8th(15, 0))
  _ = screen.press_on(m42, " ")
  for count in [48, 1] {
    expect screen.press("\r{count}\r\r\r").contains("Only 0 good")
    _ = screen.press("\x1b")
    expect garden.timetable(screen.state.plan.value) == ["18:13-22:13 M42 R assigned"]
  }

  screen.state.set_time(on_the_8th(19, 15))
  expect screen.press("\r13\r\r\r").contains("Only 12 good")
  expect screen.press("\x1b\r13\r1\r\r").contains("Only 12 exposures")
  expect screen.press("\x1b\r\r\r\r").contains("Logged 12 good and 0 spoiled. 3:00 to go.")
  expect screen.counts(m42) == "12 good, 0 spoiled, 36 planned, 3:00 to go"
}

test "two logs that fit together are accepted in either order" {
  entries = [(m81, "\r48\r\r\r"), (m42, "\r72\r\r\r")]
  var screen = two_messiers(morning_of_the_9th)
  for (row, keys) in each(copy entries[..], entries.reversed()) {
    expect screen.press_on(row, keys).contains("Logged")
  }

  expect screen.counts(m81) == "48 good, 0 spoiled, 0 planned, 16:00 to go"
  expect screen.counts(m42) == "72 good, 0 spoiled, 0 planned, 0:00 to go"
  expect garden.timetable(screen.state.plan.value)
    == ["18:13-00:13 M42 R good", "00:13-04:13 M81 L good"]
}

test "a log that the night can't hold is refused, and moves nothing" {
  var screen = two_messiers(morning_of_the_9th)
  _ = screen.press_on(m81, "\r48\r\r\r")
  before = copy screen.state.plan.value
  expect screen.press_on(m42, "\r100\r\r\r").contains("Only 93 good")
  expect screen.state.plan.value == before
  expect screen.press("\x1b\r93\r\r\r").contains("Logged 93 good")
}

test "a log that a new wall hides outlasts other logs and clouds" {
  var screen = two_messiers(morning_of_the_9th)
  _ = screen.press_on(m42, "\r24\r\r\r")
  _ = screen.press("hnWall\r0\r360\r60\r\r\x1b")
  _ = screen.press_on(m81, "\r12\r\r\r")
  expect screen.press("c05:00\r\r").contains("Clouds logged")
  expect screen.counts(m42) == "24 good, 0 spoiled, 0 planned, 2:00 to go"
  expect screen.counts(m81) == "12 good, 0 spoiled, 0 planned, 19:00 to go"
}

test "a log displaces a plan that she didn't follow, and one undo brings it back" {
  var screen = two_messiers(on_the_8th(15, 0))
  _ = screen.press_on(m81, " ")
  screen.state.set_time(morning_of_the_9th)
  before = copy screen.state.plan.value
  expect screen.counts(m81) == "0 good, 0 spoiled, 141 planned, 20:00 to go"

  expect screen.press_on(m42, "\r20\r2\r\r")
    .contains("Logged 18 good and 2 spoiled. 2:30 to go. 20 planned exposures dropped.")
  expect screen.counts(m42) == "18 good, 2 spoiled, 0 planned, 2:30 to go"
  expect screen.counts(m81) == "0 good, 0 spoiled, 121 planned, 20:00 to go"

  _ = screen.press("u")
  expect screen.state.plan.value == before
}

test "exposures taken after the clouds cleared are good, whichever is entered first" {
  entries = ["\r24\r\r\r", "c\r21:00\r"]
  var screen = two_messiers(morning_of_the_9th)
  for keys in each(copy entries[..], entries.reversed()) { _ = screen.press_on(m42, keys) }
  expect screen.counts(m42) == "24 good, 0 spoiled, 0 planned, 2:00 to go"
  expect garden.timetable(screen.state.plan.value) == ["21:00-23:00 M42 R good"]
}

test "a cloud spoils only the exposures that find no room, and says how many" {
  var screen = two_messiers(morning_of_the_9th)
  _ = screen.press_on(m42, "\r24\r\r\r")
  expect screen.press("c\r02:52\r").contains("and 12 logged as good now spoiled")
  expect screen.counts(m42) == "12 good, 12 spoiled, 0 planned, 3:00 to go"
}

test "the form doesn't offer short exposures as long ones" {
  var screen = two_messiers(on_the_8th(15, 0))
  _ = screen.press_on(m42, " ")

  // After two exposures she halves their length, and wants six hours in all.
  screen.state.set_time(on_the_8th(18, 23))
  _ = screen.press("e6\r150\r")
  screen.state.set_time(morning_of_the_9th)
  _ = screen.press("\r\r\r\r")
  expect screen.counts(m42) == "96 good, 0 spoiled, 0 planned, 2:00 to go"
}

test "a night that went by its timetable can be logged after its clouds" {
  var screen = Screen(two_pictures())
  _ = screen.press("p")
  screen.state.set_time(garden.morning)
  _ = screen.press("c\r19:00\rc04:00\r\r")
  expect screen.press_on(garden.pinwheel_blue, "\r40\r12\r\r").contains("28 good and 12 spoiled")
  expect screen.press_on(garden.orion_red, "\r60\r10\r\r").contains("50 good and 10 spoiled")
  expect garden.timetable(screen.state.plan.value) == [
    "18:14-19:04 Orion R spoiled",
    "19:04-23:14 Orion R good",
    "23:14-03:54 Pinwheel B good",
    "03:54-05:54 Pinwheel B spoiled",
  ]
}

test "logging during the night loses no exposure" {
  var screen = under_way()
  expect screen.press("\r13\r\r\r").contains("Only 12 good")
  expect screen.press("\x1b\r\r\r\r").contains("Logged 12 good")
  expect screen.night(0) == ["18:14-19:14 M42 R good", "19:14-22:14 M42 R assigned"]
  expect screen.press("\r13\r\r\r").contains("Only 12 good")

  screen.state.set_time(garden.at(20, 17))
  expect screen.press("\x1b\r\r\r\r").contains("Logged 24 good")
  expect screen.night(0) == ["18:14-20:14 M42 R good", "20:14-22:14 M42 R assigned"]

  screen.state.set_time(garden.morning)
  expect screen.press("\r\r\r\r").contains("Logged 48 good")
  expect screen.counts(m42) == "48 good, 0 spoiled, 0 planned, 0:00 to go"
}

test "a log can take time from the exposure that's under way, which is then dropped" {
  var screen = under_way()
  expect screen.press("\r31\r\r120\r").contains("Logged 31 good")
  expect screen.night(0) == ["18:14-19:16 M42 R good", "19:19-22:14 M42 R assigned"]
}

test "an exposure that ends while the log form is open can be logged, or stays planned" {
  (taken, boundary) = each(("", "19:14"), ("13", "19:19"))
  var screen = under_way()
  _ = screen.press("\r")
  screen.state.set_time(garden.at(19, 20))
  _ = screen.press("{taken}\r\r\r")
  expect screen.night(0) == ["18:14-{boundary} M42 R good", "{boundary}-22:14 M42 R assigned"]
}

test "logging during the night costs nothing when the exposure length changes" {
  (length, count) = each((120, 120), (450, 48))
  var screen = two_messiers(one_on_the_9th)
  _ = screen.press_on(m42, " ")
  screen.state.set_time(garden.at(19, 11))
  _ = screen.press("\r\r\r\re\r{length}\r")
  for (hour, minute) in [(19, 25), (20, 5), (20, 45), (8, 0)] {
    screen.state.set_time(garden.at(hour, minute))
    _ = screen.press("\r\r\r\r")
  }

  expect screen.counts(m42) == "{count} good, 0 spoiled, 0 planned, 0:00 to go"
}

test "the gear form starts from zeros, and takes only whole seconds up to an hour" {
  (answer, field) = (each("-1", "3601", "2.5", "soon"), each(0..4))
  var screen = two_messiers(one_on_the_9th)
  expect screen.press("?").contains("g       your gear")
    and screen.press("").contains("escape back")
  expect screen.press("?g").contains("Filter change  0")
  expect screen.state.form.map(form => form.fields.map(it => it.default).join(" ")) == "0 0 0 0"

  shown = screen.press("\r".repeat(field) + answer + "\r".repeat(4 - field))
  expect shown.contains("from 0 to 3600") and screen.state.form?.problem?.field == field
  expect screen.press("\x153600" + "\r".repeat(4 - field)).contains("Your gear is set.")
}

test "suggestions leave gaps, and those that are too close to what she assigns give way" {
  var screen = after_typing(my_gear)
  expect screen.press_on(m42, "p").contains("Suggested 10:55") and screen.cell("") == "○4:00"
  expect screen.runs()
    == ["18:14:00-22:29:40 48 M42 R suggested", "22:34:40-05:57:00 83 M81 L suggested"]

  _ = screen.press("fG\r1\r\r")
  _ = screen.press_on(m42_green, " ")
  expect screen.runs() == [
    "18:14:00-19:17:40 12 M42 G assigned",
    "19:23:20-22:29:40 35 M42 R suggested",
    "22:34:40-05:57:00 83 M81 L suggested",
  ]
}

test "a target's exposures stop for its flip, and another target's don't" {
  var screen = after_typing(with_a_flip)
  _ = screen.press_on(m81, " ")
  expect screen.runs()
    == ["18:14:00-02:35:00 94 M81 L assigned", "02:50:00-05:56:20 35 M81 L assigned"]

  _ = screen.press("x")
  screen.state.set_time(garden.at(2, 38))
  _ = screen.press_on(m42, "+")
  expect screen.runs() == ["02:38:00-02:53:40 3 M42 R assigned"]
}

test "exposures are assigned with a gap before and after what's there" {
  var screen = after_typing(my_gear)
  _ = screen.press_on(m42, "++++")
  _ = screen.press_on(m81, "+")
  first = screen.runs()
  expect first == ["18:14:00-19:17:40 12 M42 R assigned", "19:22:40-19:38:20 3 M81 L assigned"]
  _ = screen.press_on(m42, "  ")
  expect screen.runs() == first + ["19:43:20-22:55:00 36 M42 R assigned"]
}

test "a new exposure waits for the slew from a log" {
  var screen = after_typing(my_gear)
  screen.state.set_time(garden.at(19, 15))
  _ = screen.press_on(m42, "\r12\r\r\r")
  _ = screen.press_on(m81, "+")
  expect screen.runs() == ["18:14:00-19:14:00 12 M42 R good", "19:19:00-19:34:40 3 M81 L assigned"]
}

test "the timetable has a line for each run, and names what's needed between them" {
  var screen = after_typing(my_gear + "p")
  expect screen.sheet() == [
    "18:14:00–22:29:40 M42 R 48 × 300s ○ suggested",
    "slew 5 min · filter change 1 min",
    "22:34:40–05:57:00 M81 L 83 × 300s ○ suggested",
  ]

  screen = after_typing("g20\r90\r300\r600\r")
  _ = screen.press_on(m42, "fG\r0:10\r\r")
  _ = screen.press_on(m42, "+")
  _ = screen.press_on(m42_green, " ")
  expect screen.sheet()[1] == "filter change 1 min 30 s"

  _ = screen.press_on(m81, "x ")
  expect screen.sheet() == [
    "18:14:00–02:35:00 M81 L 94 × 300s ● assigned",
    "meridian flip 10 min",
    "02:50:00–05:56:20 M81 L 35 × 300s ● assigned",
  ]
}

test "a run that's changed while it's under way keeps its one line" {
  var screen = after_typing(my_gear)
  _ = screen.press_on(m42, " ")
  screen.state.set_time(garden.at(19, 16))
  _ = screen.press("+")
  expect screen.sheet() == ["18:14:00–22:45:40 M42 R 51 × 300s ● assigned"]
}

test "a flip is named if the next target waits for it, and not if nothing does" {
  (minute, chores) = each(
    (35, "slew 5 min · filter change 1 min · meridian flip 10 min"),
    (50, "slew 5 min · filter change 1 min"),
  )
  var screen = after_typing(with_a_flip)
  screen.state.set_time(garden.at(2, minute - 15))
  _ = screen.press_on(m42, "+")
  _ = screen.press_on(m81, "+")
  expect screen.sheet()[1] == chores
}

test "a timetable that's too long for the screen can be scrolled" {
  var screen = after_typing(my_gear + "nM1\r5:34\r22\rL R G B Ha OIII SII\r0:10\r\r")
  _ = screen.press("nM45\r3:47\r24\rL R G B Ha OIII SII\r0:10\r\rp")
  expect not screen.press("t").contains("escape back")
  expect screen.press("\x1b[6~\x1b[6~").contains("escape back")
}

test "new gear moves exposures later within their lines, and one undo brings both back" {
  var screen = after_typing("p")
  before = copy screen.state.plan.value
  expect screen.night(0) == m42_then_m81
  expect screen.press(my_gear).contains("0:50 was lost")
  spaced = screen.sheet().filter(line => line.contains("×"))
  expect spaced == [
    "18:14:00–22:13:40 M42 R 45 × 300s ○ suggested",
    "22:18:40–05:57:00 M81 L 86 × 300s ○ suggested",
  ]

  expect not screen.press(four_zeros).contains("lost") and screen.sheet() == spaced
  _ = screen.press("uu")
  expect screen.state.plan.value == before
}

test "new gear leaves logs and the exposure that's under way as they are" {
  var screen = under_way()
  _ = screen.press("\r\r\r\r" + with_a_flip)
  expect screen.runs() == [
    "18:14:00-19:14:00 12 M42 R good",
    "19:14:00-19:19:00 1 M42 R assigned",
    "19:19:20-22:09:40 32 M42 R assigned",
  ]
  expect screen.sheet().size == 2
}

test "exposures that a longer slew makes late catch up where the pause is shorter" {
  var screen = after_typing("g120\r0\r0\r0\r")
  _ = screen.press_on(m42, "+")
  _ = screen.press_on(m81, "++")
  expect not screen.press("g20\r0\r270\r0\r").contains("lost")
  expect screen.runs()[1..]
    == ["18:37:30-18:47:50 2 M81 L assigned", "18:49:00-19:15:00 4 M81 L assigned"]
  expect screen.sheet()[2] == "18:37:30–19:15:00 M81 L 6 × 300s ● assigned"
}

test "a longer slew is waited for after a log, and a shorter one moves nothing" {
  (keys, start) = each(("g\r\r900\r\r", "22:47:50"), ("g\r\r299\r1\r", "22:34:40"))
  var screen = after_typing(my_gear + "p")
  screen.state.set_time(garden.at(22, 33))
  _ = screen.press_on(m42, "\r1\r\r15530\r")
  expect screen.runs()[0] == "18:14:00-22:32:50 1 M42 R good"
  _ = screen.press(keys)
  expect screen.runs()[1].starts_with(start)
}

test "a timetable that she followed is logged at its planned times, with no gap as progress" {
  var screen = after_typing(my_gear)
  _ = screen.press_on(m42, " ")
  screen.state.set_time(garden.at(19, 16))
  expect screen.press("\r\r\r\r").contains("Logged 11 good and 0 spoiled. 3:05 to go.")
  expect screen.sheet()
    == ["18:14:00–19:12:20 M42 R 11 × 300s ✓ good", "19:12:40–22:29:40 M42 R 37 × 300s ● assigned"]

  screen.state.set_time(garden.morning)
  expect screen.press("\r\r\r\r").contains("Logged 48 good") and screen.cell("") == "✓4:00"
  expect screen.sheet() == ["18:14:00–22:29:40 M42 R 48 × 300s ✓ good"]
  expect screen.state.plan.schedule.progress(m42) == 4 * 3600
}

test "a log needs no gaps and ignores the flip" {
  var screen = after_typing(with_a_flip)
  _ = screen.press_on(m42, " ")
  screen.state.set_time(garden.morning)
  expect screen.press("\r116\r\r\r").contains("Only 115 good")
  expect screen.press("\x1b\r115\r\r\r").contains("Logged 115 good")
}

test "a quicker log stays in its own time, and drops no plan that's merely near it" {
  var screen = after_typing(my_gear + "p")
  screen.state.set_time(garden.at(22, 34))
  expect not screen.press_on(m42, "\r52\r\r\r").contains("dropped")
  expect screen.runs()
    == ["18:14:00-22:34:00 52 M42 R good", "22:34:40-05:57:00 83 M81 L suggested"]
}

test "one log's pauses never block another" {
  var screen = after_typing(my_gear + "p")
  screen.state.set_time(garden.morning)
  _ = screen.press_on(m42, "\r\r\r\r")
  expect screen.press_on(m81, "\r94\r\r\r").contains("Only 93 good")
  expect screen.press("\x1b\r93\r\r\r").contains("Logged 93 good")
}

test "a log of several lengths is offered the time of its exposures, and none of its pauses" {
  times = each([(8, 0); 3], [(19, 16), (20, 5), (8, 0)])
  var screen = after_typing(my_gear)
  _ = screen.press_on(m42, " ")
  screen.state.set_time(garden.at(19, 11))
  _ = screen.press("e\r120\r")
  expect screen.sheet()[1] == "19:12:40–22:28:20 M42 R 84 × 120s ● assigned"
  for (hour, minute) in times {
    screen.state.set_time(garden.at(hour, minute))
    _ = screen.press("\r\r\r\r")
  }

  // The 11 long ones are worth 27 short ones.
  expect screen.counts(m42) == "111 good, 0 spoiled, 0 planned, 0:18 to go"
}

test "pauses that her gear no longer needs can hold new exposures" {
  (key, status) = each(("+", "assigned"), ("p", "suggested"))
  var screen = after_typing("g420\r0\r0\r0\r")
  _ = screen.press_on(m42, "e0:15\r\r+g20\r0\r60\r0\r")
  _ = screen.press_on(m81, "e0:15\r\r" + key)
  expect screen.runs() == [
    "18:14:00-18:19:00 1 M42 R assigned",
    "18:20:00-18:25:00 1 M81 L {status}",
    "18:26:00-18:31:00 1 M42 R assigned",
    "18:32:00-18:37:00 1 M81 L {status}",
    "18:38:00-18:43:00 1 M42 R assigned",
    "18:44:00-18:49:00 1 M81 L {status}",
  ]
  expect screen.sheet().count(line => line.contains("1 × 300s")) == 6
}

test "she isn't reminded to log a line that goes on after a pause" {
  var screen = under_way()
  _ = screen.press(my_gear)
  screen.state.set_time(garden.at(19, 19) + 10)
  expect not screen.press(".").contains("Not logged")
  screen.state.set_time(garden.at(22, 14))
  expect screen.press(".").contains("Not logged")
}

test "a followed timetable with gaps is logged at its planned times, before or after its clouds" {
  entries = ["\r48\r5\r\r", "c18:35\r19:02\r"]
  var screen = after_typing(my_gear + "p")
  screen.state.set_time(garden.morning)
  for keys in each(copy entries[..], entries.reversed()) { _ = screen.press_on(m42, keys) }
  expect screen.sheet()[..3] == [
    "18:14:00–18:35:00 M42 R 4 × 300s ✓ good",
    "18:35:20–19:01:40 M42 R 5 × 300s ✗ spoiled",
    "19:02:00–22:29:40 M42 R 39 × 300s ✓ good",
  ]
}

test "l puts the night back, and adds to that when it's pressed again" {
  var screen = m42_assigned()
  expect screen.press("?").contains("l       late: put this night back")
  expect screen.press("?l").contains("Put back the night of Sat 9 Jan")
  expect screen.state.form.map(form => form.fields.map(it => it.label).join(" ")) == "Minutes"
  expect screen.press("").contains("log that first.")

  shown = screen.press("30\r")
  expect shown.contains("The night is put back 30 minutes.") and not shown.contains("lost")
  expect screen.sheet() == ["18:44:00–22:59:40 M42 R 48 × 300s ● assigned"]
  expect screen.press("l1\r").contains("put back 1 minute.")
  expect screen.runs() == ["18:45:00-23:00:40 48 M42 R assigned"]
}

test "what's put back past the dawn is lost, and one undo brings it all back" {
  var screen = after_typing(my_gear + "p")
  expect screen.press("l30\r").contains("put back 30 minutes. 0:25 was lost")
  expect screen.runs()
    == ["18:44:00-22:59:40 48 M42 R suggested", "23:04:40-06:00:20 78 M81 L suggested"]

  _ = screen.press("u")
  expect screen.runs()
    == ["18:14:00-22:29:40 48 M42 R suggested", "22:34:40-05:57:00 83 M81 L suggested"]
  expect screen.press("l720\r").contains("720 minutes. 10:55 was lost from what you had planned.")
  expect screen.runs().is_empty()
}

test "an exposure that's put back can end just as its usable time does" {
  var screen = after_typing("p")
  expect not screen.press("l2\r").contains("lost")
  expect screen.runs()
    == ["18:16:00-22:16:00 48 M42 R suggested", "22:16:00-06:01:00 93 M81 L suggested"]
  expect screen.press("l1\r").contains("0:05 was lost")
  expect screen.runs()
    == ["18:17:00-22:17:00 48 M42 R suggested", "22:17:00-05:57:00 92 M81 L suggested"]
}

test "exposures whose time has come are put back too, and are offered by their new times" {
  var screen = m42_assigned()
  screen.state.set_time(garden.at(18, 40))
  _ = screen.press("l26\r")
  expect screen.runs() == ["18:40:00-22:55:40 48 M42 R assigned"]
  screen.state.set_time(garden.at(19, 16))
  expect screen.press("\r\r\r\r").contains("Logged 6 good")
}

test "a line that's still under way when it has been put back stays one line" {
  (keys, times) = each(("", "18:24–22:24"), (my_gear, "18:24:00–22:39:40"))
  var screen = after_typing(keys)
  _ = screen.press_on(m42, " ")
  screen.state.set_time(garden.at(18, 40))
  _ = screen.press("l10\r")
  expect screen.sheet() == ["{times} M42 R 48 × 300s ● assigned"]
}

test "what she logged before putting the night back stays, and the rest adds to it" {
  var screen = m42_assigned()
  screen.state.set_time(garden.at(19, 16))
  _ = screen.press("\r\r\r\rl20\r")
  expect screen.runs() == ["18:14:00-19:12:20 11 M42 R good", "19:32:40-22:49:40 37 M42 R assigned"]
  expect screen.counts(m42) == "11 good, 0 spoiled, 37 planned, 3:05 to go"

  screen.state.set_time(garden.morning)
  expect screen.press("\r\r\r\r").contains("Logged 48 good and 0 spoiled. 0:00 to go.")
  expect screen.runs() == ["18:14:00-19:12:20 11 M42 R good", "19:32:40-22:49:40 37 M42 R good"]
  expect screen.state.plan.schedule.progress(m42) == 4 * 3600
}

test "what's put back under a cloud is lost, and the rest is logged at its new times" {
  var screen = m42_assigned()
  expect screen.press("c19:00\r19:30\rl10\r").contains("0:10 was lost")
  expect screen.runs()
    == ["18:24:00-18:55:40 6 M42 R assigned", "19:44:00-22:39:40 33 M42 R assigned"]

  screen.state.set_time(garden.morning)
  _ = screen.press("\r\r\r\r")
  expect screen.runs() == ["18:24:00-18:55:40 6 M42 R good", "19:44:00-22:39:40 33 M42 R good"]
}

test "only the selected night is put back" {
  var screen = after_typing(my_gear + "P")
  before = screen.runs()
  expect before.last() == "18:16:00-20:29:00 25 M81 L suggested"
  _ = screen.press_after(2, "l60\r")
  expect screen.runs() == before[..before.size - 1] + ["19:16:00-21:29:00 25 M81 L suggested"]
}

test "a night that's over, or has nothing planned, can't be put back" {
  var screen = after_typing(my_gear)
  expect screen.press("l").contains("Nothing is planned") and screen.state.form is none
  expect screen.press_after(-1, "l").contains("That night is over") and screen.state.form is none

  _ = screen.press_on(m42, ".+")
  expect screen.press_after(1, "l").contains("Nothing is planned") and screen.state.form is none
  screen.state.set_time(garden.at(6, 1))
  expect screen.press(".l").contains("That night is over") and screen.state.form is none
  screen.state.set_time(garden.at(6, 0))
  expect screen.press("l").contains("Minutes")
  expect screen.press("\x1b\r\r\r\rl").contains("Nothing is planned") and screen.state.form is none
}

test "a night is put back only by whole minutes from 1 to 720" {
  answer = each("0", "721", "-5", "2.5", "soon", "", "99999999999999999999")
  var screen = after_typing(my_gear + "p")
  before = copy screen.state.plan.value
  expect screen.press("l{answer}\r").contains("from 1 to 720")
  expect not screen.press("\x1b").contains("Minutes") and screen.state.plan.value == before
}

test "the delay isn't remembered, so new exposures still go as early as they fit" {
  var screen = after_typing(my_gear + "pl30\rp")
  expect screen.runs()[0] == "18:14:00-22:29:40 48 M42 R suggested"
  _ = screen.press_on(m42, "l30\r-")
  expect screen.runs()[0] == "18:14:00-22:13:40 45 M42 R assigned"
}

test "an exposure that's put back onto its target's flip is lost, unless its time has come" {
  var screen = after_typing(with_a_flip)
  _ = screen.press_on(m81, " ")
  expect screen.press("l10\r").contains("0:10 was lost")
  expect screen.runs()
    == ["18:24:00-02:39:40 93 M81 L assigned", "03:00:00-06:01:00 34 M81 L assigned"]

  screen.state.set_time(garden.at(3, 0))
  expect screen.press("ul10\r").contains("0:05 was lost")
  expect screen.runs()[0] == "18:24:00-02:45:00 94 M81 L assigned"
}

test "an exposure that's put back onto a log is lost, and one that's merely near it isn't" {
  var screen = after_typing(my_gear)
  _ = screen.press_on(m42, "+")
  _ = screen.press_on(m81, "+")
  screen.state.set_time(garden.at(18, 40))
  expect screen.press("\r\r\r\rl10\r").contains("0:05 was lost")
  expect screen.runs() == [
    "18:24:00-18:34:20 2 M42 R assigned",
    "18:34:40-18:39:40 1 M81 L good",
    "18:50:00-19:00:20 2 M81 L assigned",
  ]
}

test "exposures that were due before her gear got slower are lost if they're put back too close" {
  var screen = after_typing("")
  _ = screen.press_on(m42, "+")
  _ = screen.press_on(m81, "+")
  screen.state.set_time(garden.at(18, 45))
  expect screen.press(my_gear + "l60\r").contains("0:15 was lost")
  expect screen.runs() == [
    "19:14:00-19:19:00 1 M42 R assigned",
    "19:24:00-19:29:00 1 M42 R assigned",
    "19:34:00-19:39:00 1 M81 L assigned",
  ]
}

test "undoing a key that changed nothing leaves the log before it" {
  keys = each("p", "g\r\r\r\r", "C", right + "x")
  var screen = after_typing("p" + left)
  _ = screen.press_on(m81, "\r30\r\r\r" + right + keys)
  expect not screen.press("u").contains("M81 L on")
  expect screen.counts(m81) == "30 good, 0 spoiled, 93 planned, 17:30 to go"

  expect screen.press("u").contains("Undone. That removed the log of M81 L on Fri 8 Jan.")
  expect screen.counts(m81) == "0 good, 0 spoiled, 93 planned, 20:00 to go"
}

test "undo says which log it changed, or how many" {
  (keys, said) = each(
    ("\r20\r\r\r", "Undone. That changed the log of M42 R on Fri 8 Jan."),
    ("\r\r\r150\r", "Undone. That changed the log of M42 R on Fri 8 Jan."),
    ("c\r\r", "Undone. That changed the log of M42 R on Fri 8 Jan."),
    ("dy", "Undone. That changed 2 logs."),
    ("c\r21:00\r", "Undone."),  // The log moved, and kept its counts.
    ("\r\r\r\r", "Undone."),
  )
  var screen = after_typing(left + left)
  _ = screen.press_on(m42, "\r10\r\r\r" + right + "\r24\r\r\r" + keys + "u")
  expect screen.state.notice == said
  expect screen.counts(m42) == "34 good, 0 spoiled, 0 planned, 1:10 to go"
}

// She took 5 of M42's 48, stopped to wipe off dew, and has logged them at 19:16.
fn after_dew() -> Screen {
  var screen = m42_assigned()
  screen.state.set_time(garden.at(19, 16))
  expect screen.press("\r5\r\r\r").contains("Logged 5 good and 0 spoiled. 3:35 to go. 6 missed.")
  screen
}

const the_five = "18:14:00–18:40:20 M42 R 5 × 300s ✓ good"

test "exposures that she missed are put back with the rest" {
  var screen = after_dew()
  expect not screen.press("l36\r").contains("lost")
  expect screen.sheet() == [the_five, "19:16:40–23:05:40 M42 R 43 × 300s ● assigned"]

  screen.state.set_time(garden.morning)
  expect screen.press("\r\r\r\r").contains("Logged 48 good and 0 spoiled. 0:00 to go.")
  expect screen.press("").contains("finished")
    and screen.state.plan.schedule.progress(m42) == 4 * 3600
}

test "undo brings missed exposures back, and those that would still be over are no loss" {
  var screen = after_dew()
  _ = screen.press("l36\ru")
  expect screen.sheet() == [the_five, "19:12:40–22:29:40 M42 R 37 × 300s ● assigned"]
  expect not screen.press("l10\r").contains("lost")
  expect screen.sheet() == [the_five, "19:12:00–22:39:40 M42 R 39 × 300s ● assigned"]
}

test "missed exposures aren't offered again, and count toward no goal" {
  var screen = after_dew()
  expect screen.state.plan.unplanned(m42, screen.state.now) == 6
  screen.state.set_time(garden.morning)
  expect screen.press("\r\r\r\r").contains("Logged 42 good and 0 spoiled. 0:30 to go.")
}

test "missed exposures are forgotten when she logs their cell again" {
  var screen = after_dew()
  expect not screen.press("\r11\r\r\r").contains("missed")
  _ = screen.press("l36\r")
  expect screen.sheet()[1..] == ["19:48:40–23:05:40 M42 R 37 × 300s ● assigned"]
}

test "missed exposures can be put back when nothing else is planned" {
  var screen = m42_assigned()
  screen.state.set_time(garden.at(23, 0))
  expect screen.press("\r40\r\r\r").contains("8 missed.")
  expect not screen.press("l73\r").contains("lost")
  expect screen.sheet()[1..] == ["23:00:20–23:42:40 M42 R 8 × 300s ● assigned"]
  expect screen.counts(m42) == "40 good, 0 spoiled, 8 planned, 0:40 to go"
}

test "planning a night afresh forgets what she missed on it, and undo brings that back" {
  keys = each(" ", "+", "-", "p", "P", "x", "l1\r", left + "P", "dy", up + "dy")
  on_m81 = each(false, true)
  var screen = after_dew()
  _ = screen.press_on(if on_m81 and not keys.ends_with("dy") { m81 } else { m42 }, keys)
  expect screen.state.plan.count_missed(_ => true) == 0

  expect not screen.press("u.l36\r").contains("lost")
  expect screen.sheet() == [the_five, "19:16:40–23:05:40 M42 R 43 × 300s ● assigned"]
}

test "other keys, other nights, and what's refused or canceled leave what she missed" {
  keys = each(
    right + " ",
    right + "Px",
    "c18:45\r19:10\r",
    "C",
    my_gear,
    "l\x1b",
    "l0\r\x1b",
    "\r99\r\r\r\x1b",
    down + down + "\r\r\r\r",
    left + "\r3\r\r\r",
  )
  var screen = after_dew()
  expect not screen.press(keys + ".l36\r").contains("lost")
  expect screen.sheet() == [the_five, "19:16:40–23:05:40 M42 R 43 × 300s ● assigned"]
}

test "a missed exposure that's put back under a cloud is counted as lost" {
  var screen = after_dew()
  expect screen.press("c19:10\r19:18\r").contains("1 planned exposure dropped")
  expect screen.press("l36\r").contains("0:05 was lost")
  expect screen.counts(m42) == "5 good, 0 spoiled, 41 planned, 3:35 to go"
}

test "only whole exposures that were due are missed, and none once the night is over" {
  (hour, minute, keys, missed) = each(
    (19, 16, "\r11\r6\r\r", 0),  // Spoiled ones were taken.
    (19, 16, "\r21\r\r150\r", 0),
    (19, 16, "\r19\r\r150\r", 1),
    (19, 16, "\r0\r\r\r", 11),
    (19, 16, "\r\r\r\r\r5\r\r\r", 0),  // She corrects a log, and nothing planned was due.
    (6, 0, "\r40\r\r\r", 8),
    (6, 1, "\r40\r\r\r", 0),
  )
  var screen = m42_assigned()
  screen.state.set_time(garden.at(hour, minute))
  shown = screen.press(keys)
  expect shown.contains("Logged") and screen.state.plan.count_missed(_ => true) == missed
  expect if missed == 0 {
    not shown.contains("missed")
  } else {
    shown.contains(" {missed} missed.")
  }
}

test "an exposure that ends while the log form is open isn't missed" {
  var screen = m42_assigned()
  screen.state.set_time(garden.at(19, 16))
  _ = screen.press("\r")
  screen.state.set_time(garden.at(19, 20))
  expect screen.press("5\r\r\r").contains("6 missed.")
  expect screen.counts(m42) == "5 good, 0 spoiled, 37 planned, 3:35 to go"
}

test "with no gear, what she missed and the rest of its line are one line again" {
  var screen = under_way()
  expect screen.press("\r5\r\r\r").contains("7 missed.")
  _ = screen.press("l37\r")
  expect screen.sheet()
    == ["18:14–18:39 M42 R 5 × 300s ✓ good", "19:16–22:51 M42 R 43 × 300s ● assigned"]
}

test "with no gear, a run that's changed under way is two lines, until gear makes them one" {
  var screen = under_way()
  _ = screen.press("+")
  expect screen.sheet()
    == ["18:14–19:19 M42 R 13 × 300s ● assigned", "19:19–22:29 M42 R 38 × 300s ● assigned"]

  _ = screen.press(my_gear)
  expect screen.state.notice == "Your gear is set. 0:15 was lost from what you had planned."
  expect screen.sheet() == ["18:14:00–22:25:40 M42 R 48 × 300s ● assigned"]
}

test "a line that's deleted and added again has nothing missed, until both are undone" {
  var screen = after_dew()
  _ = screen.press("dy")
  screen.state.select(
    screen.state.outlook.lines.find_where(line => line.target == m42.target) else panic("no M42")
  )
  _ = screen.press("fR\r4\r\rl")
  expect screen.state.plan.goal(m42).wanted == 4 * 3600
  expect screen.state.notice == "Nothing is planned for that night."

  _ = screen.press("uu")
  expect screen.state.notice == "Undone. That changed the log of M42 R on Sat 9 Jan."
  _ = screen.press("l36\r")
  expect screen.sheet() == [the_five, "19:16:40–23:05:40 M42 R 43 × 300s ● assigned"]
}

// She has logged 24 of M42 on the night of the 8th, which is still selected.
fn logged_last_night() -> Screen {
  var screen = two_messiers(one_on_the_9th)
  expect screen.press_on(m42, left + "\r24\r\r\r").contains("Logged 24 good")
  screen
}

test "Space that finds no room is a step for undo" {
  var screen = logged_last_night()
  _ = screen.press_after(42, " ")  // The Moon is full on 20 February.
  expect screen.state.notice == "M42 R has no usable time on this night."

  _ = screen.press("u")
  expect screen.state.notice == "Undone."
  expect screen.counts(m42) == "24 good, 0 spoiled, 0 planned, 2:00 to go"
  _ = screen.press("u")
  expect screen.state.notice == "Undone. That removed the log of M42 R on Fri 8 Jan."
}

test "undo goes back 100 steps, and no further" {
  var screen = logged_last_night()
  _ = screen.press("C".repeat(100) + "u".repeat(100))
  expect screen.state.notice == "Undone."

  _ = screen.press("u")
  expect screen.state.notice == "There's nothing to undo."
  expect screen.counts(m42) == "24 good, 0 spoiled, 0 planned, 2:00 to go"
}

test "a planned night is logged the next morning, with its clouds first" {
  var screen = two_messiers(one_on_the_9th)
  _ = screen.press("p")
  screen.state.set_time(garden.at(7, 0))
  _ = screen.press("c19:00\r20:00\r")
  expect screen.state.notice == "Clouds logged: 13 planned exposures dropped."
  _ = screen.press_on(m42, "\r\r\r\r")
  expect screen.state.notice == "Logged 35 good and 0 spoiled. 1:05 to go."
  _ = screen.press_on(m81, "\r\r\r\r")
  expect screen.state.notice == "Logged 93 good and 0 spoiled. 12:15 to go."
}
