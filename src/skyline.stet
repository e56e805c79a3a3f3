// The screen for her horizon: a panorama of the roofs and trees, with the selected target's path.
import extra/term_ui as ui
import extra/tui { Frame, Style }
import ./app { App }
import ./forms
import ./horizon { Obstacle }
import ./notation { decimal }
import ./styles { left, right }

const margin = 4
const sky_rows = 9
const degrees_per_row = 10.0
const blocks = [" ", "▁", "▂", "▃", "▄", "▅", "▆", "▇", "█"]
const path_step_seconds = 300

pub fn show(edit state: App, selected: Size) {
  ui.dialog("horizon", "Your horizon", width: :fixed(80), () => {
    ui.canvas(height: :fixed(sky_rows + 2), (edit frame) => draw(edit frame, state, selected))
    ui.separator()

    count = state.plan.obstacles.size
    if count == 0 { ui.label("Nothing stands in the way yet.") }
    chosen = ui.list("obstacles", count, selected, height: :fixed(min(count, 6)), at => {
      obstacle = state.plan.obstacles[at]
      ui.styled_text(
        [
          left(obstacle.name, 24),
          right("{decimal(obstacle.from, 1)}° to {decimal(obstacle.to, 1)}°", 18),
          right("{decimal(obstacle.height, 1)}° high", 14),
        ],
        wraps: false,
      )
    })

    state.popup = :horizon(chosen)

    ui.label(state.notice, style: styles.caution)
    shortcuts(edit state, chosen)
    ui.key_help()
  })
}

fn shortcuts(edit state: App, selected: Size) {
  if ui.is_pressed(:char('n'), help: "new") { state.form = forms.obstacle(state.plan.value, none) }
  if selected < state.plan.obstacles.size {
    if ui.is_pressed(:char('e'), help: "edit") or ui.is_pressed(:enter) {
      state.form = forms.obstacle(state.plan.value, selected)
    }

    if ui.is_pressed(:char('d'), help: "delete") { state.remove_obstacle(selected) }
  }

  if ui.is_pressed(:char('u'), help: "undo") { state.undo() }
  if ui.is_pressed(:escape, help: "back")
      or ui.is_pressed(:char('h'))
      or ui.is_pressed(:char('q')) {
    state.popup = none
  }
}

// It faces the equator, where most targets cross. `left_edge` is the azimuth of its first column.
type Panorama { left_edge: F64, columns: Int }

fn Panorama.column(self, azimuth: F64) -> Int {
  share = (azimuth - @left_edge).floor_mod(360.0) / 360.0
  (share * F64(@columns)).to_int_clamped(0, @columns - 1)
}

// One that's narrower than a column still gets one.
fn Panorama.shows(self, obstacle: Obstacle, column: Int) -> Bool {
  middle = (@left_edge + 360.0 * (F64(column) + 0.5) / F64(@columns)).floor_mod(360.0)
  obstacle.covers(middle) or @column(obstacle.from) == column
}

fn draw(edit frame: Frame, state: App, selected: Size) {
  if frame.columns <= margin { return }

  view = Panorama {
    left_edge: if state.plan.site.place.latitude < 0.0 { 180.0 } else { 0.0 },
    columns: frame.columns - margin,
  }

  for row in 0..sky_rows by 3 { frame.put(0, row, "{90 - row * 10}°", styles.muted) }
  for point, name in ["N", "NE", "E", "SE", "S", "SW", "W", "NW"] {
    frame.put(margin + view.column(F64(point) * 45.0), sky_rows, name, styles.heading)
  }

  for column in 0..view.columns {
    var height = 0.0, style = styles.plain
    for at, obstacle in state.plan.obstacles {
      if view.shows(obstacle, column) and obstacle.height > height {
        height = obstacle.height
        style = Style { color: :green, dim: at != selected }
      }
    }

    for level in 0..sky_rows {
      eighths = ((height / degrees_per_row - F64(level)) * 8.0).round().to_int_clamped(0, 8)
      frame.put(margin + column, sky_rows - 1 - level, blocks[eighths], style)
    }
  }

  draw_path(edit frame, state, view)
}

// Where the selected target goes while the selected night is dark.
fn draw_path(edit frame: Frame, state: App, view: Panorama) {
  line = state.line() else return
  target = state.plan.target(line.target)
  night_sky = state.outlook.sky(state.night)
  direction = target.coordinates.direction(night_sky.window.start)
  legend = "{target.name} on {state.date("%-d %b", state.night)}: * in view, x hidden"
  frame.put(margin, sky_rows + 1, legend, styles.muted)

  for period in night_sky.dark_periods() {
    for moment in period.start..period.end by path_step_seconds {
      bearing = night_sky.sample_at(moment).orientation.locate(direction)
      if bearing.up <= 0.0 { continue }

      level = (bearing.altitude() / degrees_per_row).to_int_clamped(0, sky_rows - 1)
      is_clear = horizon.is_clear(state.plan.obstacles, bearing)
      (mark, style) = if is_clear { ("*", styles.caution) } else { ("x", styles.alarming) }
      frame.put(margin + view.column(bearing.azimuth()), sky_rows - 1 - level, mark, style)
    }
  }
}
