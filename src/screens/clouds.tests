// Logging clouds, before or after the exposures.
import ../garden { two_pictures }
import ./scenes {
  after_typing, m42, m81, morning_after, morning_of_the_9th, my_gear, one_on_the_9th, two_messiers,
}
import ./session { Screen }

test "clouds take their time out of the night, until they're removed" {
  var screen = morning_after()
  expect screen.press("c20:00\r19:00\r").contains("end after they start")
  shown = screen.press("\x1521:00\r")
  expect shown.contains("≈10:47") and shown.contains("13 planned exposures dropped")
  expect screen.cell("\r\r\r\r") == "✓3:55"
  expect screen.press("c\r\r").contains("47 logged as good now spoiled")
  expect screen.cell("") == "✗0:00" and not screen.press("C").contains("≈")
}

test "a planned night is logged the next morning, with its clouds first" {
  var screen = two_messiers(one_on_the_9th)
  _ = screen.press("p")
  screen.state.set_time(garden.at(7, 0))
  _ = screen.press("c19:00\r20:00\r")
  expect screen.state.notice == "Clouds logged: 13 planned exposures dropped."
  _ = screen.press_on(m42, "\r\r\r\r")
  expect screen.state.notice == "Logged 35 good and 0 spoiled. 1:05 to go."
  _ = screen.press_on(m81, "\r\r\r\r")
  expect screen.state.notice == "Logged 93 good and 0 spoiled. 12:15 to go."
}

test "exposures taken after the clouds cleared are good, whichever is entered first" {
  entries = ["\r24\r\r\r", "c\r21:00\r"]
  var screen = two_messiers(morning_of_the_9th)
  for keys in each(copy entries[..], entries.reversed()) { _ = screen.press_on(m42, keys) }
  expect screen.counts(m42) == "24 good, 0 spoiled, 0 planned, 2:00 to go"
  expect garden.timetable(screen.state.plan.value) == ["21:00-23:00 M42 R good"]
}

test "a cloud spoils only the exposures that find no room, and says how many" {
  var screen = two_messiers(morning_of_the_9th)
  _ = screen.press_on(m42, "\r24\r\r\r")
  expect screen.press("c\r02:52\r").contains("and 12 logged as good now spoiled")
  expect screen.counts(m42) == "12 good, 12 spoiled, 0 planned, 3:00 to go"
}

test "a night that went by its timetable can be logged after its clouds" {
  var screen = Screen(two_pictures())
  _ = screen.press("p")
  screen.state.set_time(garden.morning)
  _ = screen.press("c\r19:00\rc04:00\r\r")
  expect screen.press_on(garden.pinwheel_blue, "\r40\r12\r\r").contains("28 good and 12 spoiled")
  expect screen.press_on(garden.orion_red, "\r60\r10\r\r").contains("50 good and 10 spoiled")
  expect garden.timetable(screen.state.plan.value) == [
    "18:14-19:04 Orion R spoiled",
    "19:04-23:14 Orion R good",
    "23:14-03:54 Pinwheel B good",
    "03:54-05:54 Pinwheel B spoiled",
  ]
}

test "a followed timetable with gaps is logged at its planned times, before or after its clouds" {
  entries = ["\r48\r5\r\r", "c18:35\r19:02\r"]
  var screen = after_typing(my_gear + "p")
  screen.state.set_time(garden.morning)
  for keys in each(copy entries[..], entries.reversed()) { _ = screen.press_on(m42, keys) }
  expect screen.sheet()[..3] == [
    "18:14:00–18:35:00 M42 R 4 × 300s ✓ good",
    "18:35:20–19:01:40 M42 R 5 × 300s ✗ spoiled",
    "19:02:00–22:29:40 M42 R 39 × 300s ✓ good",
  ]
}
