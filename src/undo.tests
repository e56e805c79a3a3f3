// Presses drawn keys, beside a model that keeps a copy of the plan for each that's carried out.
import zone { Zone }
import extra/term_ui as ui
import ./app { App }
import ./counting { one_by_one }
import ./garden { orion_red, pinwheel_blue, tonight }
import ./nights
import ./plan { Plan }
import ./schedule { Cell }
import ./view

// Keys that are carried out on any night and whatever the plan, often with nothing to show for it.
const always_steps = [
  "x",
  "C",
  "P",
  "g\r\r\r\r",
  "s\r\r\r",
  "e\r\r",
  "c\r\r",
  "c19\r20\r",
  "hn\rN\rNE\r20\r\r\x1b",
]

// These are refused on a night that's over.
const steps_until_dawn = ["p", "+", "-"]

// Canceled or refused forms, and keys that only look.
const never_steps = [
  "g\x1b", "dn", "\r9999\r\r\r\x1b", "l0\r\x1b", "e0\r\r\x1b", "tt", "h\x1b", "]",
]

type Few = Int where 0 <= it <= 3

type Action =
  | always_step(u8)
  | step_until_dawn(u8)
  | never_step(u8)
  | log(taken: Few, has_spoiled: Bool, is_short: Bool)
  | space
  | undo

data Turn { action: Action, is_orion: Bool, is_tonight: Bool }
type Turns = List<Turn> where it.size <= 8

type Desk { state: App, session: ui.Session }

fn Desk.press(edit self, keys: Str) {
  @session.send_keys(keys, uses_alt: false)
  _ = @session.render((edit provider) => with ui.View = edit provider { view.show(edit @state) })
}

fn Desk.point_at(edit self, cell: Cell) {
  @state.go_to(cell.night)
  @state.select(
    @state.outlook.lines.find_where(line => line.row() == cell.row) else panic("no row")
  )
}

// Does what the turn says, and returns whether the ticket makes that a step.
fn Desk.play(edit self, action: Action, cell: Cell) -> Bool {
  is_over = cell.night != tonight
  match action {
    :always_step(choice) => @press(always_steps[choice % always_steps.size])
    :step_until_dawn(choice) => {
      @press(steps_until_dawn[choice % steps_until_dawn.size])
      return not is_over
    }
    :never_step(choice) => {
      @press(never_steps[choice % never_steps.size])
      return false
    }
    :log(taken, has_spoiled, is_short) => {
      @press("\r{taken}\r{if has_spoiled { 1 } else { 0 }}\r{if is_short { 60 } else { 300 }}\r")
      is_accepted = @state.form is none
      @press("\x1b")
      return is_accepted
    }
    :space => {
      @press(" ")
      return not is_over and not @state.notice.contains("All that it needs")
    }
    :undo => panic("it's played apart")
  }

  true
}

// The cell's good and spoiled exposures, each as its length.
fn tally(current: Plan, cell: Cell) -> List<(Bool, Int)> {
  logged = current.bookings_in(cell).filter(each => each.status.is_logged)
  one_by_one(logged).map(each => (each.status is :good, Int(each.exposure))).sorted()
}

fn cell_at(is_orion: Bool, is_tonight: Bool) -> Cell {
  Cell {
    row: if is_orion { orion_red } else { pinwheel_blue },
    night: nights.after(tonight, if is_tonight { 0 } else { -1 }),
  }
}

fn Desk.expect_undone(edit self, earlier: Plan) {
  cells = [true, false].flat_map(is_orion => [cell_at(is_orion, true), cell_at(is_orion, false)])
  changed = cells.filter(cell => tally(@state.plan.value, cell) != tally(earlier, cell))
  @press("u")
  expect @state.plan.value == earlier

  match changed {
    [] => expect @state.notice == "Undone."
    [cell] => {
      line = if cell.row == orion_red { "Orion R" } else { "Pinwheel B" }
      night = if cell.night == tonight { "Sat 9 Jan" } else { "Fri 8 Jan" }
      expect @state.notice.contains("the log of {line} on {night}")
    }
    else => expect @state.notice.contains("{changed.size} logs")
  }
}

test "u takes back just the last thing that was carried out, and owns up to any log" (
  turns: Turns,
) {
  set_time_limit(120s)
  state = App(garden.two_pictures(), Zone.new_utc(), garden.at(21, 0))
  var desk = Desk { state, session: ui.Session.new((80, 24)) }, steps = List<Plan>()

  // There are logs to lose from the start.
  opening = [true, false].map(is_orion => Turn {
    action: :log(3, false, false),
    is_orion,
    is_tonight: false,
  })

  for turn in opening + turns {
    cell = cell_at(turn.is_orion, turn.is_tonight)
    before = copy desk.state.plan.value
    desk.point_at(cell)
    if turn.action is :undo {
      if steps.pop() is some(earlier) { desk.expect_undone(earlier) }
    } else if desk.play(turn.action, cell) {
      steps.push(before)
    } else {
      expect desk.state.plan.value == before
    }
  }

  while steps.pop() is some(earlier) { desk.expect_undone(earlier) }
  desk.press("u")
  expect desk.state.notice == "There's nothing to undo."
}
