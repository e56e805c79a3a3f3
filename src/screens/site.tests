// Her site and her horizon.
import ../garden { two_pictures }
import ../plan { Plan }
import ./scenes { after_typing, m42 }
import ./session { Screen, down }

test "the first run asks where she is, until it gets an answer that makes sense" {
  var screen = Screen(none)
  expect screen.press("").contains("Where is your telescope?")
  expect screen.press("51.5\r200 W\r\r").contains("A longitude is from")
  expect not screen.state.has_site
  expect screen.press("\x150.1 W\r\r").contains("51.5°N 0.1°W")
  expect screen.state.plan.site == garden.london
}

test "Esc quits the first form, and only closes a later one" {
  var first = Screen(none), later = Screen(Plan(garden.london))
  _ = first.press("\x1b")
  expect first.session.has_quit()
  expect not later.press("s10\x1b").contains("Where") and not later.session.has_quit()
  expect later.state.revision == 0
}

test "a blank field keeps its value, and a change can be undone" {
  var screen = Screen(Plan(garden.london))
  expect screen.press("s40\r\r\r").contains("40°N 0.1°W")
  expect screen.press("u").contains("51.5°N 0.1°W")
  expect screen.press("u").contains("nothing to undo")
}

test "a tree is entered by its height and distance, and takes its time out of the plan" {
  var screen = Screen(two_pictures())
  expect screen.press(down + " h").contains("Nothing stands in the way")
  shown = screen.press("nOak\r170\r190\r12\r12\r")
  expect shown.contains("170° to 190°") and shown.contains("45° high") and shown.contains("*xx")
  expect shown.contains("1:10 of what you had planned no longer fits")
  expect screen.cell("\x1b") == "●3:50"
}

test "obstacles can be changed and deleted" {
  var screen = Screen(two_pictures())
  _ = screen.press("hn\rNW\rNE\r20\r\rnRoof\rS\rW\r30\r\r")
  expect screen.press(down + "e\r\r\r35\r\r").contains("Roof is 35° high.")
  expect screen.press("d").contains("315° to 45°") and screen.state.plan.obstacles.size == 1
  expect screen.press("du").contains("315° to 45°")
}

test "an obstacle that makes no sense is refused" {
  keys = each("\rup\r9\r9\r\r", "\r9\r9\r9\r\r", "\r1\r9\r91\r\r", "\r1\r9\r9\r-1\r")
  var screen = Screen(two_pictures())
  _ = screen.press("hn" + keys)
  expect screen.state.form?.problem is not none and screen.state.plan.obstacles.is_empty()
}

test "a tree's new distance is refused until its height is typed again" {
  var screen = after_typing("")
  expect screen.press_on(m42, "hnOak\rSE\rSW\r30\r60\r").contains("Oak is 26.6° high.")
  expect screen.press("\x1b").contains("101 × 300s fit")
  before = copy screen.state.plan.value

  expect screen.press("he\r\r\r\r45\r").contains("Type the height again")
  expect screen.session.focused_name() == "3" and screen.state.plan.value == before
  expect screen.press("30\r\r").contains("Oak is 33.7° high.")
  expect screen.press("\x1b").contains("49 × 300s fit")

  expect screen.press("heElm\r\r\r\r\r").contains("Elm is 33.7° high.")
  expect screen.press("e\r\r\r40\r\r").contains("Elm is 40° high.")
}
