// The two pages that are only for reading: the night's timetable, and the help.
import extra/term_ui as ui
import extra/tui { Run }
import ./app { App }
import ./notation
import ./styles { left, right }

const keys = [
  ("arrows", "move", "[ ] .", "a week back or on, tonight"),
  ("n  f", "new target, more filters", "e  d", "edit or delete this line"),
  ("Space", "assign or unassign", "+  -", "about 15 minutes more or less"),
  ("p  P", "plan this night, or 14", "x", "unassign this whole night"),
  ("Enter", "log what you took", "c  C", "log clouds, or remove them"),
  ("h  s", "your horizon, your site", "t", "this night's timetable"),
  ("g", "your gear's times", "", ""),
  ("u", "undo", "q", "quit (changes are saved)"),
]

const legend = """
  A cell has the hours and minutes of the whole exposures that fit. A target's
  own line has its dark time in view, whatever the Moon does. The target that
  leaves the evening sky first is at the top, and is planned first.

  Cells   ● assigned  ○ suggested  ? not logged  ✓ good  ✗ spoiled
  Sky     ░ twilight  · dark  o Moon up  ≈ cloud
  Target  ▁▄█ usable, by altitude  # behind something  o too moonlit
  """

pub fn help(edit state: App) {
  ui.dialog("help", "Keys", width: :fixed(80), () => {
    for (key, meaning, other_key, other_meaning) in keys {
      ui.styled_text(
        [
          left(key, 8, styles.heading),
          left(meaning, 28),
          left(other_key, 8, styles.heading),
          Run { text: other_meaning },
        ],
        wraps: false,
      )
    }

    ui.separator()
    ui.text(legend)
    closing_keys(edit state, '?')
  })
}

pub fn timetable(edit state: App) {
  ui.dialog(
    "timetable",
    state.date("The night of %A %-d %B", state.night),
    width: :fixed(72),
    () => {
      bookings = state.plan.schedule.select(booking => booking.cell.night == state.night)
      if bookings.is_empty() { ui.label("Nothing is assigned.") }
      for booking in bookings {
        (mark, style) = styles.booking_look(booking.status)
        ui.styled_text(
          [
            left(notation.clock_span(booking.span, state.local.value), 13),
            left(state.plan.target(booking.cell.row.target).name, 22, styles.heading),
            left(" {booking.cell.row.filter.label}", 7),
            right("{booking.count()} × {booking.exposure}s", 12),
            Run { text: "  {mark} {booking.status.name}", style },
          ],
          wraps: false,
        )
      }

      closing_keys(edit state, 't')
    },
  )
}

// The key that opened a page closes it too.
fn closing_keys(edit state: App, opener: Char) {
  if ui.is_pressed(:escape, help: "back")
      or ui.is_pressed(:char(opener))
      or ui.is_pressed(:char('q')) {
    state.popup = none
  }

  ui.separator()
  ui.key_help()
}
