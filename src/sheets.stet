// The two pages that are only for reading: the night's timetable, and the help.
import extra/term_ui as ui
import extra/tui { Run }
import ./app { App }
import ./gear { Gear }
import ./notation
import ./plan { Stint }
import ./schedule
import ./styles { left, right }

const keys = [
  ("arrows", "move", "[ ] .", "a week back or on, tonight"),
  ("n  f", "new target, more filters", "e  d", "edit or delete this line"),
  ("Space", "assign or unassign", "+  -", "about 15 minutes more or less"),
  ("p  P", "plan this night, or 14", "x", "unassign this whole night"),
  ("Enter", "log what you took", "c  C", "log clouds, or remove them"),
  ("h  s", "your horizon, your site", "t", "this night's timetable"),
  ("g", "your gear's times", "l", "late: put this night back"),
  ("u", "undo", "q", "quit (changes are saved)"),
]

const legend = """
  A cell has the hours and minutes of the whole exposures that fit. A target's
  own line has its dark time in view, whatever the Moon does. The target that
  leaves the evening sky first is at the top, and is planned first.

  Cells   ● assigned  ○ suggested  ? not logged  ✓ good  ✗ spoiled
  Sky     ░ twilight  · dark  o Moon up  ≈ cloud
  Target  ▁▄█ usable, by altitude  # behind something  o too moonlit
  """

pub fn help(edit state: App) {
  ui.dialog("help", "Keys", width: :fixed(80), () => {
    for (key, meaning, other_key, other_meaning) in keys {
      ui.styled_text(
        [
          left(key, 8, styles.heading),
          left(meaning, 28),
          left(other_key, 8, styles.heading),
          Run { text: other_meaning },
        ],
        wraps: false,
      )
    }

    ui.separator()
    ui.text(legend)
    closing_keys(edit state, '?')
  })
}

pub fn timetable(edit state: App) {
  stints = state.plan.stints(booking => booking.cell.night == state.night)

  // Gaps put exposures between the minutes.
  has_seconds =
    state.plan.gear != Gear {} or stints.any(stint => stint.runs.any(run => run.pause > 0))
  time_width = if has_seconds { 19 } else { 13 }
  title = state.date("The night of %A %-d %B", state.night)
  ui.dialog("timetable", title, width: :fixed(59 + time_width), () => {
    if stints.is_empty() { ui.label("Nothing is assigned.") }
    for at, stint in stints {
      if at > 0 { chores_line(state, stints[at - 1], stint) }

      times = if has_seconds {
        notation.exact_span(stint.span, state.local.value)
      } else {
        notation.clock_span(stint.span, state.local.value)
      }

      ui.styled_text([left(times, time_width)] + stint_runs(state, stint), wraps: false)
    }

    closing_keys(edit state, 't')
  })
}

fn stint_runs(state: App, stint: Stint) -> List<Run> {
  schedule.Kind { cell, status, exposure } = stint.kind
  (mark, style) = styles.booking_look(status)
  [
    left(state.plan.target(cell.row.target).name, 22, styles.heading),
    left(" {cell.row.filter.label}", 7),
    right("{schedule.count_of(stint.runs)} × {exposure}s", 12),
    Run { text: "  {mark} {status.name}", style },
  ]
}

// They share a line, since they're done at the same time.
fn chores_line(state: App, earlier: Stint, later: Stint) {
  chores = state.plan.chores(earlier, later)
  if chores.is_empty() { return }

  names = chores.map(((chore, seconds)) => "{chore.label} {notation.delay(seconds)}")
  ui.label("  {names.join(" · ")}", style: styles.muted)
}

// The key that opened a page closes it too.
fn closing_keys(edit state: App, opener: Char) {
  if ui.is_pressed(:escape, help: "back")
      or ui.is_pressed(:char(opener))
      or ui.is_pressed(:char('q')) {
    state.popup = none
  }

  ui.separator()
  ui.key_help()
}
