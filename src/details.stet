// The panel below the table, which explains the selected cell and draws its night from dusk to
// dawn.
import time
import extra/term_ui as ui
import extra/tui { Frame, Run, Style }
import ./app { App }
import ./nights { NightSky }
import ./notation { duration }
import ./outlook { Line }
import ./schedule { Cell, Row }
import ./spans { Instant, Span }
import ./styles

const label_width = 8
const bars = ["▁", "▂", "▃", "▄", "▅", "▆", "▇", "█"]

// How much twilight is drawn on either side of the dark.
const margin_seconds = 45 * 60

// Divides a stretch of the night among the screen's columns.
type Scale { span: Span, columns: Int }

fn Scale.moment(self, column: Int) -> Instant {
  @span.start + @span.seconds() * (2 * column + 1) / (2 * @columns)
}

fn Scale.column(self, moment: Int) -> Int { (moment - @span.start) * @columns / @span.seconds() }

pub fn show(state: App, line: Line) {
  ui.separator()
  ui.styled_text(picture_summary(state, line), wraps: false)
  ui.label(" {cell_summary(state, line)}")
  ui.canvas(height: :fixed(4), (edit frame) => {
    night_sky = state.outlook.sky(state.night)
    scale = Scale { span: shown_span(night_sky), columns: frame.columns - label_width - 1 }
    for row, label in ["Sky", "Target", "Scope"] { frame.put(1, row + 1, label, styles.muted) }

    draw_hours(edit frame, state, scale)
    for column in 0..scale.columns {
      moment = scale.moment(column)
      marks = [sky_mark(state, moment), target_mark(state, line, moment)]
      for row, (mark, style) in marks { frame.put(label_width + column, row + 1, mark, style) }
    }

    draw_bookings(edit frame, state, line, scale)
  })
}

fn picture_summary(state: App, line: Line) -> List<Run> {
  season = match state.outlook.picture(line.target).season {
    :ends(last) => {
      count = time.days_between(state.tonight(), last) + 1
      "has {count.with_noun("night", "nights")} left."
    }
    :all_year => "stays all year."
    :unseen => "is never in your evening sky."
  }

  (prospect, style) = match state.outlook.forecast(line.target) {
    none => ("", styles.plain)
    some(:finishes(night)) =>
      ("Clear skies could finish it by {state.date("%-d %b", night)}.", styles.plain)
    some(:falls_short(seconds)) => ("At best it falls {duration(seconds)} short.", styles.alarming)
  }

  [
    Run { text: " {state.plan.target(line.target).name}", style: styles.heading },
    Run { text: " {season} " },
    Run { text: prospect, style },
  ]
}

fn cell_summary(state: App, line: Line) -> Text {
  usable = state.plan.usable(state.outlook.sky(state.night), line.target, line.filter)
  times = usable.map(period => notation.clock_span(period, state.local.value)).join(", ")
  day = state.date("%a %-d %b", state.night)
  row = line.row() else {
    if usable.is_empty() { return "{day}: {obstruction(state, line)}" }
    return "{day}: dark and in view {times}"
  }

  if usable.is_empty() {
    return "{day}: {tally(state, row)}{obstruction(state, line)}"
  }

  exposure = state.plan.goal(row).exposure
  workable = state.plan.workable(state.outlook.sky(state.night), row)
  count = state.plan.count_that_fit(workable, row)
  "{day}: {tally(state, row)}{count} × {exposure}s fit in {times}"
}

// As in "48 good · 12 spoiled · ".
fn tally(state: App, row: Row) -> Text {
  bookings = state.plan.bookings_in(Cell { row, night: state.night })
  var text = ""
  for status in schedule.Status.all {
    count = schedule.count_of(bookings.filter(booking => booking.status == status))
    if count > 0 { text.add("{count} {status.name} · ") }
  }

  text
}

// Why a line has no usable time.
fn obstruction(state: App, line: Line) -> Str {
  night_sky = state.outlook.sky(state.night)
  star = state.plan.target(line.target).coordinates
  if night_sky.dark_periods().is_empty() {
    return "it doesn't get dark (s sets how dark is enough)"
  }

  if night_sky.usable(state.plan.obstacles, star, none).is_empty() {
    return "it doesn't clear your horizon while it's dark"
  }

  if night_sky.usable(state.plan.obstacles, star, line.filter).is_empty() {
    return "the Moon is too bright or too near"
  }

  "clouded out"
}

fn shown_span(night_sky: NightSky) -> Span {
  dark = night_sky.dark_periods()
  dusk = dark.first()?.start else night_sky.midnight()
  dawn = dark.last()?.end else night_sky.midnight()
  Span {
    start: max(dusk - margin_seconds, night_sky.window.start),
    end: min(dawn + margin_seconds, night_sky.window.end),
  }
}

fn draw_hours(edit frame: Frame, state: App, scale: Scale) {
  var free_from = 0
  for moment in scale.span.start..scale.span.end by 60 {
    shown = state.local.to_local(Moment.from_seconds(moment)).time
    column = scale.column(moment)
    if shown.minute == 0 and free_from <= column <= scale.columns - 2 {
      frame.put(label_width + column, 0, "╷{shown.hour.zero_pad(2)}", styles.muted)
      free_from = column + 4
    }
  }
}

fn sky_mark(state: App, moment: Instant) -> (Str, Style) {
  sample = state.outlook.sky(state.night).sample_at(moment)
  if not sample.is_dark { return ("░", Style { color: :blue }) }
  if state.plan.clouds.any(cloud => cloud.has(moment)) { return ("≈", styles.plain) }
  if sample.moon.bearing.up > 0.0 { ("o", styles.caution) } else { ("·", styles.muted) }
}

fn target_mark(state: App, line: Line, moment: Instant) -> (Str, Style) {
  sample = state.outlook.sky(state.night).sample_at(moment)
  direction = state.plan.target(line.target).coordinates.direction(moment)
  bearing = sample.orientation.locate(direction)
  if bearing.up <= 0.0 { return (" ", styles.plain) }

  match sample.hindrance(state.plan.obstacles, direction, line.filter) {
    some(:daylight) => (" ", styles.plain)
    some(:horizon) => ("#", styles.muted)
    some(:moonlight) => ("o", styles.caution)
    none if state.plan.clouds.any(cloud => cloud.has(moment)) => ("≈", styles.muted)
    none => (bars[(bearing.altitude() / 90.0 * 8.0).to_int_clamped(0, 7)], styles.done)
  }
}

// Each line of the timetable is a rule with its name on it. Those of other lines are dimmed.
fn draw_bookings(edit frame: Frame, state: App, line: Line, scale: Scale) {
  for stint in state.plan.stints(each => each.span.overlaps(scale.span)) {
    start = max(scale.column(stint.span.start), 0)
    width = max(min(scale.column(stint.span.end), scale.columns) - start, 1)
    (mark, style) = styles.booking_look(stint.kind.status)
    row = stint.kind.cell.row
    name = "{mark}{row.filter.label} {state.plan.target(row.target).name}"
    label = if width < 3 { "{mark}" } else { tui.truncate(name, width) }
    frame.put(
      label_width + start,
      3,
      label + "━".repeat(width - tui.display_width(label)),
      if line.includes(row) { style } else { styles.muted },
    )
  }
}
