// What the screen shows, and what each key does.
import extra/term_ui as ui
import extra/tui { Style }
import ./app { App }
import ./conflicts { Conflict, Resolution, Stakes }
import ./details
import ./forms
import ./grid
import ./nights
import ./notation
import ./outlook { Line }
import ./sheets
import ./skyline
import ./styles { alarming, muted }

const page_lines = 10
const fortnight = 14

const main_keys = [
  ("Space", "assign"),
  ("p", "plan"),
  ("Enter", "log"),
  ("c", "clouds"),
  ("n", "target"),
  ("h", "horizon"),
  ("?", "help"),
  ("q", "quit"),
]

// This runs several times for each key, so the plan changes only inside a handler.
pub fn show(edit state: App) {
  // A notice stays until the next key.
  ui.intercept_keys(_ => {
    state.notice.clear()
    false
  })

  title_bar(state)
  if state.has_site { grid.show(state) } else { ui.spacer() }
  if state.line() is some(line) { details.show(state, line) }
  ui.label(" {status(state)}", style: styles.caution)
  if state.has_site {
    key_bar()
    shortcuts(edit state)
  }

  popup(edit state)
  form_dialog(edit state)
}

fn status(state: App) -> Text {
  if not state.notice.is_empty() { return state.notice }

  unlogged = state.unlogged_nights()
  first = unlogged.first() else return ""
  others = if unlogged.size > 1 { " and {unlogged.size - 1} more" } else { "" }
  "Not logged yet: {state.date("%a %-d %b", first)}{others}. Press Enter on each cell with a ?"
}

fn title_bar(state: App) {
  ui.row(style: Style { reverse: true }, () => {
    ui.label(" Clear Nights, Few Hours", style: styles.heading, width: :fill)
    if not state.has_site { return }

    place = state.plan.site.place
    ui.label(
      "{notation.sided(place.latitude, "N", "S")} {notation.sided(place.longitude, "E", "W")}"
    )
    ui.label(state.local.format("  %a %-d %b %H:%M %Z ", Moment.from_seconds(state.now)))
  })
}

fn key_bar() {
  var runs = List<tui.Run>()
  for (key, meaning) in main_keys {
    runs.push(tui.Run { text: " {key} ", style: styles.heading })
    runs.push(tui.Run { text: "{meaning} ", style: muted })
  }

  ui.styled_text(runs, wraps: false)
}

fn shortcuts(edit state: App) {
  if ui.is_pressed(:up) { state.select(state.selected - 1) }
  if ui.is_pressed(:down) { state.select(state.selected + 1) }
  if ui.is_pressed(:page_up) { state.select(state.selected - page_lines) }
  if ui.is_pressed(:page_down) { state.select(state.selected + page_lines) }
  if ui.is_pressed(:left) { state.go_to(nights.after(state.night, -1)) }
  if ui.is_pressed(:right) { state.go_to(nights.after(state.night, 1)) }
  if ui.is_pressed(:char('[')) { state.go_to(nights.after(state.night, -7)) }
  if ui.is_pressed(:char(']')) { state.go_to(nights.after(state.night, 7)) }
  if ui.is_pressed(:char('.')) { state.go_to(state.tonight()) }
  if ui.is_pressed(:char('s')) { state.form = forms.site(state.plan.site) }
  if ui.is_pressed(:char('g')) { state.form = forms.gear_times(state.plan.gear) }
  if ui.is_pressed(:char('h')) { state.popup = :horizon(0) }
  if ui.is_pressed(:char('t')) { state.popup = :timetable }
  if ui.is_pressed(:char('?')) { state.popup = :help }
  if ui.is_pressed(:char('u')) { state.undo() }
  if ui.is_pressed(:char('p')) { state.suggest(1) }
  if ui.is_pressed(:char('P')) { state.suggest(fortnight) }
  if ui.is_pressed(:char('c')) {
    state.form = forms.cloud(state.night, "Clouds on {state.date("%a %-d %b", state.night)}")
  }

  if ui.is_pressed(:char('C')) { state.remove_clouds() }
  if ui.is_pressed(:char('l')) { state.open_postponement() }
  if ui.is_pressed(:char('x')) { state.clear_night() }
  if ui.is_pressed(:char('n')) { state.form = forms.new_target() }
  if ui.is_pressed(:char('q')) { ui.quit() }
  if state.line() is some(line) { line_shortcuts(edit state, line) }
}

fn line_shortcuts(edit state: App, line: Line) {
  if ui.is_pressed(:char(' ')) { state.toggle(line) }
  if ui.is_pressed(:char('+')) or ui.is_pressed(:char('=')) { state.nudge(line, 1) }
  if ui.is_pressed(:char('-')) { state.nudge(line, -1) }
  if ui.is_pressed(:enter) { state.open_log(line) }
  if ui.is_pressed(:char('e')) { state.edit_line(line) }
  if ui.is_pressed(:char('f')) { state.form = forms.new_goals(state.plan.target(line.target)) }
  if ui.is_pressed(:char('d')) { state.popup = :removal(line) }
}

fn popup(edit state: App) {
  shown = state.popup else return
  match shown {
    :horizon(selected) => skyline.show(edit state, selected)
    :timetable => sheets.timetable(edit state)
    :help => sheets.help(edit state)
    :removal(line) => removal_dialog(edit state, line)
  }
}

fn removal_dialog(edit state: App, line: Line) {
  ui.dialog("removal", "Delete {state.name_of(line)}?", () => {
    ui.text("What you've planned and logged for it goes too.\n")
    if ui.is_pressed(:char('y'), help: "delete") {
      state.popup = none
      state.remove_line(line)
    }

    if ui.is_pressed(:char('n'), help: "keep") or ui.is_pressed(:escape) { state.popup = none }
    ui.key_help()
  })
}

fn form_dialog(edit state: App) {
  edit form = state.form else return
  var is_submitted = false, is_canceled = false
  ui.dialog("form", copy form.title, width: :fixed(64), () => {
    var hint = ""
    last = form.fields.size - 1
    longest = form.fields.map(field => field.label.size).max() else 0
    for at in 0..=last {
      ui.row(() => {
        edit field = form.fields[at]
        ui.label(field.label, width: :fixed(max(longest + 2, 12)))
        if ui.text_input("{at}", edit field.typed, placeholder: field.default) {
          if at < last { ui.focus("{at + 1}") } else { is_submitted = true }
        }

        if ui.has_focus("{at}") { hint = field.hint }
      })
    }

    ui.separator()
    ui.column(height: :fixed(2), () => ui.text(hint))
    if form.problem is some(problem) { ui.text(problem.message, style: alarming) }
    ui.label("Enter next or save · Esc cancel · gray stays unless you type", style: muted)
    is_canceled = ui.is_pressed(:escape)
  })

  if is_submitted {
    state.submit()
    if state.form?.problem is some(problem) { ui.focus("{problem.field}") }
  }

  if is_canceled {
    if state.has_site { state.form = none } else { ui.quit() }
  }
}

pub fn warning(message: Str) { ui.label(" {message}", style: alarming) }

// It appears by itself, perhaps while she's typing something else, so it takes only a whole word.
pub fn conflict_dialog(edit conflict: Conflict) -> Resolution? {
  var chosen: Resolution? = none
  ui.dialog("conflict", "The plan's file was changed elsewhere", width: :fixed(64), () => {
    ui.text(
      "To read the file again gives up all that isn't saved here. To overwrite it gives up all that was changed there."
    )
    ui.separator()
    if conflict.has_changed_again {
      ui.text("It has changed again, so choose again.", style: alarming)
    }

    ui.text(stakes_text(conflict.told), style: styles.caution)
    ui.separator()
    ui.row(() => {
      ui.label("Type read or overwrite, and Enter: ")
      if ui.text_input("choice", edit conflict.typed) {
        if conflict.typed == "read" { chosen = :reload }
        if conflict.typed == "overwrite" { chosen = :overwrite }
        conflict.typed.clear()
      }
    })
  })

  chosen
}

fn stakes_text(stakes: Stakes) -> Text {
  match stakes {
    :logs(by_reading, by_overwriting) =>
      "Reading it again loses {logs(by_reading)}.\nOverwriting it loses {logs(by_overwriting)}."
    :unreadable(reason) =>
      "The file can't be read: {reason}\nOverwriting it loses whatever it holds."
  }
}

fn logs(count: Size) -> Text {
  if count == 0 { "no log" } else { count.with_noun("log", "logs") }
}
