// Assigning by hand with Space, +, - and x, and planning with p and P.
import ../garden { two_pictures }
import ./scenes { m42, m42_then_m81, m81, one_on_the_9th, two_messiers }
import ./session { Screen, down, left, right, up }

const tenth_of_march = 60  // Nights after 9 January.

test "Space assigns what a cell needs and can get, and takes it back" {
  var screen = Screen(two_pictures())
  expect screen.cell(down + " ") == "●5:00"
  expect screen.cell(down + down + " ") == "●6:40"
  expect screen.press("+").contains("No more whole exposures fit")
  expect screen.cell("-") == "●6:30" and screen.cell("+") == "●6:40"
  expect screen.cell(" ") == "11:40"
}

test "Space on a heading assigns each of the target's filters" {
  var screen = Screen(two_pictures())
  expect screen.press("fG\r1\r\r ").contains("Orion has 6:00 on Sat 9 Jan.")
  expect screen.press(" ").contains("Orion is unassigned.")
    and screen.state.plan.schedule.bookings.is_empty()
}

test "it says why a cell gets no time" {
  (keys, reason) = each(
    (left + " ", "That night is over"),
    (left + "p", "That night is over"),
    ("]]]]]] ", "no usable time"),
    (" " + right + " ", "All that it needs"),
    (up + "+", "Move down"),
  )
  var screen = Screen(two_pictures())
  expect screen.press(down + keys).contains(reason)
}

test "suggestions give way to what she assigns, and x clears the night" {
  var screen = Screen(two_pictures())
  expect screen.press("p").contains("Suggested 11:40 in 1 night")
  expect screen.cell(down) == "○5:00"
  _ = screen.press(down + down + "+")
  expect garden.timetable(screen.state.plan.value) == [
    "18:14-18:24 Pinwheel B assigned",
    "18:24-23:14 Orion R suggested",
    "23:14-05:54 Pinwheel B assigned",
  ]
  expect screen.press("x").contains("Removed 99 planned exposures")
  expect screen.press("P").contains("Suggested 15:00 in 14 nights")
}

test "tonight isn't given away for a night in March, and one undo reverses the step" {
  var screen = two_messiers(one_on_the_9th)
  expect not screen.press_after(tenth_of_march, "p").contains("given back")
  expect screen.night(tenth_of_march)
    == ["19:48-23:48 M42 R suggested", "23:48-04:28 M81 L suggested"]
  before = copy screen.state.plan.value

  shown = screen.press_after(0, "p")
  expect screen.night(0) == m42_then_m81
  expect screen.night(tenth_of_march) == ["23:48-04:28 M81 L suggested"]
  expect shown.contains("Suggested 11:45 in 1 night, the most urgent first. 4:00 was given back.")

  _ = screen.press("u")
  expect screen.state.plan.value == before
}

test "a later night keeps the exposures that a goal still needs" {
  var screen = two_messiers(one_on_the_9th)
  _ = screen.press_on(m42, "e12\r\r")
  _ = screen.press_after(tenth_of_march, "p")
  expect screen.night(tenth_of_march)
    == ["19:48-23:53 M42 R suggested", "23:53-04:28 M81 L suggested"]

  shown = screen.press_after(0, "p")
  expect screen.night(0) == ["18:14-03:49 M42 R suggested", "03:49-05:59 M81 L suggested"]
  expect screen.night(tenth_of_march)
    == ["19:48-22:13 M42 R suggested", "23:53-04:28 M81 L suggested"]
  expect shown.contains("1:40 was given back.")
}

test "a night whose forecast clears is planned, and the latest suggestions are given back" {
  var screen = two_messiers(one_on_the_9th)
  _ = screen.press("c\r\rP")
  expect screen.night(1) == ["18:15-22:15 M42 R suggested", "22:15-06:00 M81 L suggested"]
  expect screen.night(2) == ["18:16-05:56 M81 L suggested"]
  expect screen.night(3) == ["18:18-18:53 M81 L suggested"]

  shown = screen.press("Cp")
  expect screen.night(0) == m42_then_m81
  expect screen.night(1) == ["22:15-06:00 M81 L suggested"]
  expect screen.night(2) == ["18:16-22:46 M81 L suggested"] and screen.night(3).is_empty()
  expect shown.contains("11:45 was given back.")

  revision = screen.state.revision
  expect not screen.press("p").contains("given back") and screen.state.revision == revision
}

test "what she assigned for a later night counts toward its goal, and stays" {
  var screen = two_messiers(one_on_the_9th)
  _ = screen.press_after(tenth_of_march, "")
  _ = screen.press_on(m42, " ")
  expect not screen.press_after(0, "p").contains("given back")
  expect screen.night(0) == ["18:14-05:59 M81 L suggested"]
  expect screen.night(tenth_of_march) == ["19:48-23:48 M42 R assigned"]
}

test "a suggestion for an earlier night counts toward its goal, and stays" {
  var screen = two_messiers(one_on_the_9th)
  _ = screen.press("p" + right + "p")
  expect screen.night(0) == m42_then_m81
  expect screen.night(1) == ["18:15-06:00 M81 L suggested"]
}

test "Space still counts later suggestions, and + takes none of them back" {
  var screen = two_messiers(one_on_the_9th)
  _ = screen.press_after(tenth_of_march, "p.")
  march = screen.night(tenth_of_march)
  expect screen.press_on(m42, " ").contains("All that it needs is taken or planned.")
  _ = screen.press("+")
  expect screen.night(0) == ["18:14-18:29 M42 R assigned"] and screen.night(tenth_of_march) == march
}

test "planning a night that has no usable time leaves nothing to save" {
  var screen = two_messiers(one_on_the_9th)
  _ = screen.press_after(tenth_of_march, "p.c\r\r" + right)
  _ = screen.press_on(m81, "+.")
  revision = screen.state.revision
  expect screen.press("p").contains("No unfinished picture") and screen.state.revision == revision
}

test "an exposure that has begun isn't given back, even when the goal no longer needs it" {
  var screen = two_messiers(one_on_the_9th)
  _ = screen.press("p")
  screen.state.set_time(garden.at(19, 16))
  _ = screen.press_on(m42, "e0:30\r\r")
  expect screen.press_after(-14, "P").contains("the free time. 2:55 was given back.")
  expect screen.night(0) == ["18:14-19:19 M42 R suggested", "22:14-05:59 M81 L suggested"]
}
