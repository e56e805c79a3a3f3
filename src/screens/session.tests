// Runs the view with no terminal, so that a test can type keys and read the screen.
import zone { Zone }
import extra/term_ui as ui
import extra/tui
import ../app { App }
import ../counting
import ../garden
import ../nights
import ../notation
import ../plan { Plan }
import ../schedule { Row }
import ../view

pub const up = "\x1b[A"
pub const down = "\x1b[B"
pub const right = "\x1b[C"
pub const left = "\x1b[D"

pub data Screen { state: App, session: ui.Session }

pub fn Screen.new(take saved: Plan?, now: Int = garden.afternoon) -> Screen {
  Screen { state: App(saved, Zone.new_utc(), now), session: ui.Session.new((80, 24)) }
}

// Returns the text on the screen after these keys are typed.
pub fn Screen.press(edit self, keys: Str) -> Text { @frame_after(keys).text() }

// Returns the text of the selected cell after these keys are typed.
pub fn Screen.cell(edit self, keys: Str) -> Text {
  ui.highlighted_text(@frame_after(keys)).lines()[1..].join("|").trim()
}

fn Screen.frame_after(edit self, keys: Str) -> tui.Frame {
  @session.send_keys(keys, uses_alt: false)
  @session.render((edit provider) => with ui.View = edit provider { view.show(edit @state) })
}

// Selects a row's line, wherever the ranking has put it.
pub fn Screen.select(edit self, row: Row) {
  position = @state.outlook.lines.find_where(line => line.row() == row) else panic("no such row")
  @state.select(position)
}

pub fn Screen.press_on(edit self, row: Row, keys: Str) -> Text {
  @select(row)
  @press(keys)
}

// Types the keys on the night that's this many after 9 January.
pub fn Screen.press_after(edit self, offset: Int, keys: Str) -> Text {
  @state.go_to(nights.after(garden.tonight, offset))
  @press(keys)
}

// As in "18 good, 2 spoiled, 0 planned, 2:30 to go".
pub fn Screen.counts(self, row: Row) -> Text {
  all = counting.one_by_one(@state.plan.schedule.select(booking => booking.cell.row == row))
  good = all.count(each => each.status is :good)
  spoiled = all.count(each => each.status is :spoiled)
  planned = all.size - good - spoiled
  to_go = notation.duration(@state.plan.remaining(row))
  "{good} good, {spoiled} spoiled, {planned} planned, {to_go} to go"
}

// The timetable of the night that's this many after 9 January.
pub fn Screen.night(self, offset: Int) -> List<Text> {
  var alone = copy @state.plan.value
  _ = alone.unassign(cell => cell.night != nights.after(garden.tonight, offset))
  garden.timetable(alone)
}

pub fn Screen.runs(self) -> List<Text> { garden.runs(@state.plan.value) }

// The table's cells for tonight, from the top down.
pub fn Screen.column(edit self) -> List<Text> {
  List.filled_by(@state.outlook.lines.size, at => {
    @state.select(at)
    @cell("")
  })
}

// The lines of the timetable, without its frame and its keys.
pub fn Screen.sheet_as_shown(edit self) -> List<Text> {
  inside = @press("t").lines().filter_map(line => line.split_text("│").get(1).map(it => copy it))
  _ = @press("t")
  inside[..inside.size - 2].map(line => copy line.trim_prefix(" ").trim_end())
}

// The same, with single spaces between their words.
pub fn Screen.sheet(edit self) -> List<Text> {
  @sheet_as_shown().map(line => line.words().list().join(" "))
}
