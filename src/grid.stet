// The table of targets against nights.
import time
import extra/term_ui as ui
import extra/tui { Run, Style }
import ./app { App }
import ./nights { Night }
import ./notation { duration }
import ./outlook { Line }
import ./schedule { Booking, Cell, Row, Status }
import ./spans
import ./styles { left, right }

const name_width = 21
const amount_width = 8
const cell_width = 7
const bar_width = 7

// A deadline that's this many nights away, or fewer, is colored.
const urgent_nights = 14
const pressing_nights = 45

pub fn show(state: App) {
  ui.canvas((edit frame) => {
    shown = page(state, frame.columns)
    top = headings(state, shown)
    for row, runs in top { frame.put_row(0, row, runs) }

    count = state.outlook.lines.size
    if count == 0 {
      advice = "Press n to enter a target, and h to enter your roofs and trees."
      frame.put(1, top.size + 1, advice, styles.plain)
    }

    // The selected line stays in the middle, except near either end.
    room = frame.rows - top.size
    first = max(min(state.selected - room / 2, count - room), 0)
    for at in first..min(first + room, count) {
      frame.put_row(0, top.size + at - first, line_runs(state, at, shown))
    }

    if first > 0 { frame.put(frame.columns - 1, top.size, "↑", styles.plain) }
    if first + room < count {
      frame.put(frame.columns - 1, frame.rows - 1, "↓", styles.plain)
    }
  })
}

// The nights on the selected one's page. The first page starts with last night, to log it.
fn page(state: App, columns: Size) -> List<Night> {
  count = ((columns - name_width - amount_width - 1) / cell_width).clamp(1, outlook.max_columns)
  place = (time.days_between(state.tonight(), state.night) + 1).floor_mod(count)
  List.filled_by(count, column => nights.after(state.night, column - place))
}

fn headings(state: App, shown: [Night]) -> List<List<Run>> {
  var days: List<Run> = [
    left(" {state.date("%B %Y", state.night)}", name_width + amount_width, styles.heading),
  ]
  var moons: List<Run> = [left(" Moon", name_width + amount_width, styles.muted)]
  var darks: List<Run> = [
    left(" Dark sky", name_width, styles.muted),
    right("To go", amount_width, styles.heading),
  ]
  for night in shown {
    is_tonight = night == state.tonight()
    day = state.date(if is_tonight { "•%a %-d" } else { "%a %-d" }, night)
    style = Style {
      bold: true,
      underline: night == state.night,
      color: if is_tonight { :cyan } else { :usual },
    }

    days.push(right("", max(cell_width - day.char_count(), 0)))
    days.push(Run { text: day, style })

    night_sky = state.outlook.sky(night)
    lit = night_sky.sample_at(night_sky.midnight()).moon.lit
    moons.push(right("{(lit * 100.0).to_fixed(0)}%", cell_width, styles.muted))

    dark = night_sky.dark_periods()
    clear = spans.without(dark, state.plan.clouds)
    hours = duration(clear.sum(period => period.seconds()))
    darks.push(
      if clear == dark {
        right(hours, cell_width, styles.muted)
      } else {
        right("≈{hours}", cell_width, styles.caution)
      }
    )
  }

  [days, moons, darks]
}

fn line_runs(state: App, at: Size, shown: [Night]) -> List<Run> {
  line = state.outlook.lines[at]
  var runs = if line.row() is some(row) {
    goal_label(state, row)
  } else {
    target_label(state, line)
  }

  if at == state.selected { runs[0].text = "›" }

  for night in shown {
    (text, style) = if line.row() is some(row) {
      goal_cell(state, Cell { row, night })
    } else {
      target_cell(state, line, night)
    }

    is_selected = at == state.selected and night == state.night
    runs.push(right(text, cell_width, Style { ..style, reverse: is_selected }))
  }

  runs
}

fn target_label(state: App, line: Line) -> List<Run> {
  target = state.plan.target(line.target)
  picture = state.outlook.picture(line.target)
  (deadline, style) = match picture.season {
    _ if picture.remaining == 0 and not target.goals.is_empty() => ("finished", styles.done)
    :ends(last) =>
      (state.date("by %-d %b", last), urgency(time.days_between(state.tonight(), last)))
    :all_year => ("all year", styles.muted)
    :unseen => ("not seen", styles.caution)
  }

  [
    left("", 1),
    left(target.name, name_width + amount_width - 11, styles.heading),
    right(deadline, 10, style),
  ]
}

fn urgency(nights_left: Int) -> Style {
  if nights_left <= urgent_nights { return styles.alarming }
  if nights_left <= pressing_nights { styles.caution } else { styles.plain }
}

fn goal_label(state: App, row: Row) -> List<Run> {
  goal = state.plan.goal(row)
  remaining = state.plan.remaining(row)
  taken_cells = (goal.wanted - remaining) * bar_width / goal.wanted
  unplanned = max(remaining - state.plan.planned(row, state.now), 0)
  planned_cells = (goal.wanted - unplanned) * bar_width / goal.wanted - taken_cells
  [
    left("", 1),
    left(" {goal.filter.label}", 6),
    right("{goal.exposure}s ", name_width - 7 - bar_width, styles.muted),
    Run { text: "█".repeat(taken_cells), style: styles.done },
    Run { text: "▒".repeat(planned_cells), style: styles.planned },
    Run { text: "·".repeat(bar_width - taken_cells - planned_cells), style: styles.muted },
    if remaining == 0 {
      right("done", amount_width, styles.done)
    } else {
      right(duration(remaining), amount_width)
    },
  ]
}

// A heading has no exposures or filter, so it shows the dark time in which the target is in view.
fn target_cell(state: App, line: Line, night: Night) -> (Text, Style) {
  periods = state.plan.usable(state.outlook.sky(night), line.target, none)
  seconds = periods.sum(period => period.seconds())
  (if seconds == 0 { "·" } else { duration(seconds) }, styles.muted)
}

fn goal_cell(state: App, cell: Cell) -> (Text, Style) {
  bookings = state.plan.bookings_in(cell)
  if not bookings.is_empty() { return booked_cell(bookings, state.now) }

  exposure = state.plan.goal(cell.row).exposure
  workable = state.plan.workable(state.outlook.sky(cell.night), cell.row)
  count = state.plan.count_that_fit(workable, cell.row)
  if count == 0 { return ("·", styles.muted) }

  can_assign = state.plan.can_assign(workable, cell.row, state.now)
  (duration(count * exposure), if can_assign { styles.plain } else { styles.muted })
}

// Shows what's planned if anything is, and otherwise the time that was good.
fn booked_cell(bookings: [Booking], now: Int) -> (Text, Style) {
  planned = bookings.filter(booking => not booking.status.is_logged)
  if planned.last() is some(last) {
    (mark, style) = if last.span.end <= now {
      ("?", styles.caution)
    } else {
      styles.booking_look(last.status)
    }

    return ("{mark}{duration(schedule.seconds_of(planned))}", style)
  }

  good = schedule.seconds_of(bookings.filter(booking => booking.status is :good))
  (mark, style) = styles.booking_look(if good > 0 { Status.good } else { Status.spoiled })
  ("{mark}{duration(good)}", style)
}
