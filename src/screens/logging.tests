// The log form, during the night and after it.
import ../garden
import ./scenes {
  after_typing, m42, m81, morning_after, morning_of_the_9th, my_gear, on_the_8th, one_on_the_9th,
  two_messiers, under_way, with_a_flip,
}
import ./session { left, right }

test "she's reminded to log a night, and spoiled exposures are left to go" {
  var screen = morning_after()
  expect screen.cell("") == "?5:00" and screen.press("").contains("Not logged yet: Sat 9 Jan.")
  expect screen.press("\r\r12\r\r").contains("48 good and 12 spoiled. 1:00 to go.")
  expect screen.cell(left + right) == "✓4:00" and not screen.press("").contains("Not logged")
  expect screen.cell("\r\r\r\r") == "✓4:00"
  expect screen.cell("\r\r60\r\r") == "✗0:00"
}

test "she isn't reminded to log a line that goes on after a pause" {
  var screen = under_way()
  _ = screen.press(my_gear)
  screen.state.set_time(garden.at(19, 19) + 10)
  expect not screen.press(".").contains("Not logged")
  screen.state.set_time(garden.at(22, 14))
  expect screen.press(".").contains("Not logged")
}

test "a log that can't be true is refused" {
  (keys, reason) = each(
    ("\r5\r6\r\r", "from 0 to the number taken"),
    ("\r-1\r\r\r", "whole number"),
    ("\r999\r\r\r", "Only 115 good"),
    ("\r9223372036854775807\r\r\r", "whole number"),
    ("\r200\r100\r\r", "Only 115 exposures"),
    (right + "\r", "hasn't come yet"),
  )
  var screen = morning_after()
  expect screen.press(keys).contains(reason)
    and screen.state.plan.remaining(garden.orion_red) == 18_000
}

test "the form offers nothing before dusk" {
  var screen = two_messiers(on_the_8th(10, 5))  // 15:35 on the 9th in Delhi
  _ = screen.press("s28.6 N\r77.2 E\r\r.")
  expect not screen.press_on(m42, " \r\r\r\r").contains("done")
  expect screen.counts(m42) == "0 good, 0 spoiled, 48 planned, 4:00 to go"
}

test "a log holds only exposures that could have ended by now" {
  var screen = two_messiers(on_the_8th(15, 0))
  _ = screen.press_on(m42, " ")
  for count in [48, 1] {
    expect screen.press("\r{count}\r\r\r").contains("Only 0 good")
    _ = screen.press("\x1b")
    expect garden.timetable(screen.state.plan.value) == ["18:13-22:13 M42 R assigned"]
  }

  screen.state.set_time(on_the_8th(19, 15))
  expect screen.press("\r13\r\r\r").contains("Only 12 good")
  expect screen.press("\x1b\r13\r1\r\r").contains("Only 12 exposures")
  expect screen.press("\x1b\r\r\r\r").contains("Logged 12 good and 0 spoiled. 3:00 to go.")
  expect screen.counts(m42) == "12 good, 0 spoiled, 36 planned, 3:00 to go"
}

test "two logs that fit together are accepted in either order" {
  entries = [(m81, "\r48\r\r\r"), (m42, "\r72\r\r\r")]
  var screen = two_messiers(morning_of_the_9th)
  for (row, keys) in each(copy entries[..], entries.reversed()) {
    expect screen.press_on(row, keys).contains("Logged")
  }

  expect screen.counts(m81) == "48 good, 0 spoiled, 0 planned, 16:00 to go"
  expect screen.counts(m42) == "72 good, 0 spoiled, 0 planned, 0:00 to go"
  expect garden.timetable(screen.state.plan.value)
    == ["18:13-00:13 M42 R good", "00:13-04:13 M81 L good"]
}

test "a log that the night can't hold is refused, and moves nothing" {
  var screen = two_messiers(morning_of_the_9th)
  _ = screen.press_on(m81, "\r48\r\r\r")
  before = copy screen.state.plan.value
  expect screen.press_on(m42, "\r100\r\r\r").contains("Only 93 good")
  expect screen.state.plan.value == before
  expect screen.press("\x1b\r93\r\r\r").contains("Logged 93 good")
}

test "a log that a new wall hides outlasts other logs and clouds" {
  var screen = two_messiers(morning_of_the_9th)
  _ = screen.press_on(m42, "\r24\r\r\r")
  _ = screen.press("hnWall\r0\r360\r60\r\r\x1b")
  _ = screen.press_on(m81, "\r12\r\r\r")
  expect screen.press("c05:00\r\r").contains("Clouds logged")
  expect screen.counts(m42) == "24 good, 0 spoiled, 0 planned, 2:00 to go"
  expect screen.counts(m81) == "12 good, 0 spoiled, 0 planned, 19:00 to go"
}

test "a log displaces a plan that she didn't follow, and one undo brings it back" {
  var screen = two_messiers(on_the_8th(15, 0))
  _ = screen.press_on(m81, " ")
  screen.state.set_time(morning_of_the_9th)
  before = copy screen.state.plan.value
  expect screen.counts(m81) == "0 good, 0 spoiled, 141 planned, 20:00 to go"

  expect screen.press_on(m42, "\r20\r2\r\r")
    .contains("Logged 18 good and 2 spoiled. 2:30 to go. 20 planned exposures dropped.")
  expect screen.counts(m42) == "18 good, 2 spoiled, 0 planned, 2:30 to go"
  expect screen.counts(m81) == "0 good, 0 spoiled, 121 planned, 20:00 to go"

  _ = screen.press("u")
  expect screen.state.plan.value == before
}

test "the form doesn't offer short exposures as long ones" {
  var screen = two_messiers(on_the_8th(15, 0))
  _ = screen.press_on(m42, " ")

  // After two exposures she halves their length, and wants six hours in all.
  screen.state.set_time(on_the_8th(18, 23))
  _ = screen.press("e6\r150\r")
  screen.state.set_time(morning_of_the_9th)
  _ = screen.press("\r\r\r\r")
  expect screen.counts(m42) == "96 good, 0 spoiled, 0 planned, 2:00 to go"
}

test "logging during the night loses no exposure" {
  var screen = under_way()
  expect screen.press("\r13\r\r\r").contains("Only 12 good")
  expect screen.press("\x1b\r\r\r\r").contains("Logged 12 good")
  expect screen.night(0) == ["18:14-19:14 M42 R good", "19:14-22:14 M42 R assigned"]
  expect screen.press("\r13\r\r\r").contains("Only 12 good")

  screen.state.set_time(garden.at(20, 17))
  expect screen.press("\x1b\r\r\r\r").contains("Logged 24 good")
  expect screen.night(0) == ["18:14-20:14 M42 R good", "20:14-22:14 M42 R assigned"]

  screen.state.set_time(garden.morning)
  expect screen.press("\r\r\r\r").contains("Logged 48 good")
  expect screen.counts(m42) == "48 good, 0 spoiled, 0 planned, 0:00 to go"
}

test "a log can take time from the exposure that's under way, which is then dropped" {
  var screen = under_way()
  expect screen.press("\r31\r\r120\r").contains("Logged 31 good")
  expect screen.night(0) == ["18:14-19:16 M42 R good", "19:19-22:14 M42 R assigned"]
}

test "an exposure that ends while the log form is open can be logged, or stays planned" {
  (taken, boundary) = each(("", "19:14"), ("13", "19:19"))
  var screen = under_way()
  _ = screen.press("\r")
  screen.state.set_time(garden.at(19, 20))
  _ = screen.press("{taken}\r\r\r")
  expect screen.night(0) == ["18:14-{boundary} M42 R good", "{boundary}-22:14 M42 R assigned"]
}

test "logging during the night costs nothing when the exposure length changes" {
  (length, count) = each((120, 120), (450, 48))
  var screen = two_messiers(one_on_the_9th)
  _ = screen.press_on(m42, " ")
  screen.state.set_time(garden.at(19, 11))
  _ = screen.press("\r\r\r\re\r{length}\r")
  for (hour, minute) in [(19, 25), (20, 5), (20, 45), (8, 0)] {
    screen.state.set_time(garden.at(hour, minute))
    _ = screen.press("\r\r\r\r")
  }

  expect screen.counts(m42) == "{count} good, 0 spoiled, 0 planned, 0:00 to go"
}

test "a timetable that she followed is logged at its planned times, with no gap as progress" {
  var screen = after_typing(my_gear)
  _ = screen.press_on(m42, " ")
  screen.state.set_time(garden.at(19, 16))
  expect screen.press("\r\r\r\r").contains("Logged 11 good and 0 spoiled. 3:05 to go.")
  expect screen.sheet()
    == ["18:14:00–19:12:20 M42 R 11 × 300s ✓ good", "19:12:40–22:29:40 M42 R 37 × 300s ● assigned"]

  screen.state.set_time(garden.morning)
  expect screen.press("\r\r\r\r").contains("Logged 48 good") and screen.cell("") == "✓4:00"
  expect screen.sheet() == ["18:14:00–22:29:40 M42 R 48 × 300s ✓ good"]
  expect screen.state.plan.schedule.progress(m42) == 4 * 3600
}

test "a log needs no gaps and ignores the flip" {
  var screen = after_typing(with_a_flip)
  _ = screen.press_on(m42, " ")
  screen.state.set_time(garden.morning)
  expect screen.press("\r116\r\r\r").contains("Only 115 good")
  expect screen.press("\x1b\r115\r\r\r").contains("Logged 115 good")
}

test "a quicker log stays in its own time, and drops no plan that's merely near it" {
  var screen = after_typing(my_gear + "p")
  screen.state.set_time(garden.at(22, 34))
  expect not screen.press_on(m42, "\r52\r\r\r").contains("dropped")
  expect screen.runs()
    == ["18:14:00-22:34:00 52 M42 R good", "22:34:40-05:57:00 83 M81 L suggested"]
}

test "one log's pauses never block another" {
  var screen = after_typing(my_gear + "p")
  screen.state.set_time(garden.morning)
  _ = screen.press_on(m42, "\r\r\r\r")
  expect screen.press_on(m81, "\r94\r\r\r").contains("Only 93 good")
  expect screen.press("\x1b\r93\r\r\r").contains("Logged 93 good")
}

test "a log of several lengths is offered the time of its exposures, and none of its pauses" {
  times = each([(8, 0); 3], [(19, 16), (20, 5), (8, 0)])
  var screen = after_typing(my_gear)
  _ = screen.press_on(m42, " ")
  screen.state.set_time(garden.at(19, 11))
  _ = screen.press("e\r120\r")
  expect screen.sheet()[1] == "19:12:40–22:28:20 M42 R 84 × 120s ● assigned"
  for (hour, minute) in times {
    screen.state.set_time(garden.at(hour, minute))
    _ = screen.press("\r\r\r\r")
  }

  // The 11 long ones are worth 27 short ones.
  expect screen.counts(m42) == "111 good, 0 spoiled, 0 planned, 0:18 to go"
}
