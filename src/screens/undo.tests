// What u takes back, and what it says. The cases come first, and then a test with drawn keys.
import ../counting { one_by_one }
import ../garden { orion_red, pinwheel_blue, tonight }
import ../nights
import ../plan { Plan }
import ../schedule { Cell }
import ./scenes { after_typing, m42, m81, one_on_the_9th, two_messiers }
import ./session { Screen, left, right }

// She has logged 24 of M42 on the night of the 8th, which is still selected.
fn logged_last_night() -> Screen {
  var screen = two_messiers(one_on_the_9th)
  expect screen.press_on(m42, left + "\r24\r\r\r").contains("Logged 24 good")
  screen
}

test "undoing a key that changed nothing leaves the log before it" {
  keys = each("p", "g\r\r\r\r", "C", right + "x")
  var screen = after_typing("p" + left)
  _ = screen.press_on(m81, "\r30\r\r\r" + right + keys)
  expect not screen.press("u").contains("M81 L on")
  expect screen.counts(m81) == "30 good, 0 spoiled, 93 planned, 17:30 to go"

  expect screen.press("u").contains("Undone. That removed the log of M81 L on Fri 8 Jan.")
  expect screen.counts(m81) == "0 good, 0 spoiled, 93 planned, 20:00 to go"
}

test "undo says which log it changed, or how many" {
  (keys, said) = each(
    ("\r20\r\r\r", "Undone. That changed the log of M42 R on Fri 8 Jan."),
    ("\r\r\r150\r", "Undone. That changed the log of M42 R on Fri 8 Jan."),
    ("c\r\r", "Undone. That changed the log of M42 R on Fri 8 Jan."),
    ("dy", "Undone. That changed 2 logs."),
    ("c\r21:00\r", "Undone."),  // The log moved, and kept its counts.
    ("\r\r\r\r", "Undone."),
  )
  var screen = after_typing(left + left)
  _ = screen.press_on(m42, "\r10\r\r\r" + right + "\r24\r\r\r" + keys + "u")
  expect screen.state.notice == said
  expect screen.counts(m42) == "34 good, 0 spoiled, 0 planned, 1:10 to go"
}

test "Space that finds no room is a step for undo" {
  var screen = logged_last_night()
  _ = screen.press_after(42, " ")  // The Moon is full on 20 February.
  expect screen.state.notice == "M42 R has no usable time on this night."

  _ = screen.press("u")
  expect screen.state.notice == "Undone."
  expect screen.counts(m42) == "24 good, 0 spoiled, 0 planned, 2:00 to go"
  _ = screen.press("u")
  expect screen.state.notice == "Undone. That removed the log of M42 R on Fri 8 Jan."
}

test "undo goes back 100 steps, and no further" {
  var screen = logged_last_night()
  _ = screen.press("C".repeat(100) + "u".repeat(100))
  expect screen.state.notice == "Undone."

  _ = screen.press("u")
  expect screen.state.notice == "There's nothing to undo."
  expect screen.counts(m42) == "24 good, 0 spoiled, 0 planned, 2:00 to go"
}

// Keys that are carried out on any night and whatever the plan, often with nothing to show for it.
const always_steps = [
  "x",
  "C",
  "P",
  "g\r\r\r\r",
  "s\r\r\r",
  "e\r\r",
  "c\r\r",
  "c19\r20\r",
  "hn\rN\rNE\r20\r\r\x1b",
]

// These are refused on a night that's over.
const steps_until_dawn = ["p", "+", "-"]

// Canceled or refused forms, and keys that only look.
const never_steps = [
  "g\x1b", "dn", "\r9999\r\r\r\x1b", "l0\r\x1b", "e0\r\r\x1b", "tt", "h\x1b", "]",
]

type Few = Int where 0 <= it <= 3

type Action =
  | always_step(u8)
  | step_until_dawn(u8)
  | never_step(u8)
  | log(taken: Few, has_spoiled: Bool, is_short: Bool)
  | space
  | undo

data Turn { action: Action, is_orion: Bool, is_tonight: Bool }
type Turns = List<Turn> where it.size <= 8

// Does what the turn says, and returns whether it was carried out, which makes it a step.
fn play(edit screen: Screen, action: Action, cell: Cell) -> Bool {
  is_over = cell.night != tonight
  match action {
    :always_step(choice) => _ = screen.press(always_steps[choice % always_steps.size])
    :step_until_dawn(choice) => {
      _ = screen.press(steps_until_dawn[choice % steps_until_dawn.size])
      return not is_over
    }
    :never_step(choice) => {
      _ = screen.press(never_steps[choice % never_steps.size])
      return false
    }
    :log(taken, has_spoiled, is_short) => {
      _ = screen.press(
        "\r{taken}\r{if has_spoiled { 1 } else { 0 }}\r{if is_short { 60 } else { 300 }}\r"
      )
      is_accepted = screen.state.form is none
      _ = screen.press("\x1b")
      return is_accepted
    }
    :space => {
      _ = screen.press(" ")
      return not is_over and not screen.state.notice.contains("All that it needs")
    }
    :undo => panic("it's played apart")
  }

  true
}

// The cell's good and spoiled exposures, each as its length.
fn tally(current: Plan, cell: Cell) -> List<(Bool, Int)> {
  logged = current.bookings_in(cell).filter(each => each.status.is_logged)
  one_by_one(logged).map(each => (each.status is :good, Int(each.exposure))).sorted()
}

fn cell_at(is_orion: Bool, is_tonight: Bool) -> Cell {
  Cell {
    row: if is_orion { orion_red } else { pinwheel_blue },
    night: nights.after(tonight, if is_tonight { 0 } else { -1 }),
  }
}

fn expect_undone(edit screen: Screen, earlier: Plan) {
  cells = [true, false].flat_map(is_orion => [cell_at(is_orion, true), cell_at(is_orion, false)])
  changed = cells.filter(cell => tally(screen.state.plan.value, cell) != tally(earlier, cell))
  _ = screen.press("u")
  expect screen.state.plan.value == earlier

  match changed {
    [] => expect screen.state.notice == "Undone."
    [cell] => {
      line = if cell.row == orion_red { "Orion R" } else { "Pinwheel B" }
      night = if cell.night == tonight { "Sat 9 Jan" } else { "Fri 8 Jan" }
      expect screen.state.notice.contains("the log of {line} on {night}")
    }
    else => expect screen.state.notice.contains("{changed.size} logs")
  }
}

// The model keeps a copy of the plan for each key or form that's carried out.
test "u takes back just the last thing that was carried out, and owns up to any log" (
  turns: Turns,
) {
  set_time_limit(120s)
  var screen = Screen(garden.two_pictures(), garden.at(21, 0)), steps = List<Plan>()

  // There are logs to lose from the start.
  opening = [true, false].map(is_orion => Turn {
    action: :log(3, false, false),
    is_orion,
    is_tonight: false,
  })

  for turn in opening + turns {
    cell = cell_at(turn.is_orion, turn.is_tonight)
    before = copy screen.state.plan.value
    screen.state.go_to(cell.night)
    screen.select(cell.row)
    if turn.action is :undo {
      if steps.pop() is some(earlier) { expect_undone(edit screen, earlier) }
    } else if play(edit screen, turn.action, cell) {
      steps.push(before)
    } else {
      expect screen.state.plan.value == before
    }
  }

  while steps.pop() is some(earlier) { expect_undone(edit screen, earlier) }
  _ = screen.press("u")
  expect screen.state.notice == "There's nothing to undo."
}
