// What each color on the screen stands for.
import extra/tui { Run, Style }
import ./schedule { Status }

pub const plain = Style {}
pub const heading = Style { bold: true }
pub const muted = Style { dim: true }
pub const caution = Style { color: :yellow }
pub const alarming = Style { color: :red, bold: true }
pub const done = Style { color: :green }
pub const planned = Style { color: :cyan, bold: true }

// Each has a mark as well as a color, for terminals that have no colors.
pub table booking_look(status: Status) -> (Str, Style) {
  :suggested => ("○", planned)
  :assigned  => ("●", planned)
  :good      => ("✓", done)
  :spoiled   => ("✗", alarming)
}

// Fills exactly `width` columns, whatever the widths of the characters.
pub fn left(text: Str, width: Size, style: Style = plain) -> Run {
  shown = tui.truncate(text, width)
  Run { text: shown + " ".repeat(width - tui.display_width(shown)), style }
}

pub fn right(text: Str, width: Size, style: Style = plain) -> Run {
  shown = tui.truncate(text, width)
  Run { text: " ".repeat(width - tui.display_width(shown)) + shown, style }
}
