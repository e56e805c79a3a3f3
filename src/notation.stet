// Reading and writing angles and times as astronomers do.
import zone { Zone }
import ./horizon { Azimuth }
import ./sky { Hours, Latitude, Longitude }
import ./spans { Instant, Span }

const compass_points = [
  "N", "NNE", "NE", "ENE", "E", "ESE", "SE", "SSE", "S", "SSW", "SW", "WSW", "W", "WNW", "NW",
  "NNW",
]

// What can follow whole hours or degrees, and what can follow minutes or seconds.
const whole_marks = [":", "h", "d", "°"]
const part_marks = ["m", "'", "′", "s", `"`, "\u{2033}"]

// Only digits and a point, so that "nan", "1e9" and "-5" aren't numbers.
pub fn parse_number(text: Str) -> F64? {
  if not text.bytes.all(byte => byte.is_digit() or byte == '.') { return none }
  number = try text.to_float()
  if number.is_finite() { number } else { none }
}

// Reads "5.5", "5:30", "5 30 00", "5h30m" or "5°30′". Only the last part can have a fraction.
pub fn parse_sexagesimal(text: Str) -> F64? {
  var spaced = text.lower_ascii()
  for mark in whole_marks { spaced = spaced.replace(mark, " ") }
  for mark in part_marks { spaced = spaced.replace(mark, " ") }

  parts = spaced.words().list()
  if not 1 <= parts.size <= 3 { return none }

  // In "30m" the first part isn't whole hours or degrees, and reading it as such would be far off.
  unit = text.lower_ascii().trim().trim_prefix(parts[0]).trim()
  if part_marks.any(mark => unit.starts_with(mark)) { return none }

  var total = 0.0
  for at, part in parts {
    number = try parse_number(part)
    if (at > 0 and number >= 60.0) or (at < parts.size - 1 and part.contains(".")) { return none }
    total += number / 60.0.powi(at)
  }

  total
}

// The sign belongs to the whole angle, so "-0 30" is below zero.
fn parse_signed(text: Str) -> F64? {
  if (text.strip_prefix("-") else text.strip_prefix("−")) is some(rest) {
    return -(try parse_sexagesimal(rest))
  }

  parse_sexagesimal(text.trim_prefix("+"))
}

// An angle with a sign, or with one of two letters after it.
fn parse_sided(text: Str, positive: Str, negative: Str) -> F64? {
  lower = text.lower_ascii()
  if lower.strip_suffix(positive) is some(rest) { return parse_sexagesimal(rest) }

  // In "51d30m10s", the s stands for seconds.
  ends_in_seconds = lower.contains("m") and lower.count("s") == 1 and text.ends_with("s")
  if not ends_in_seconds and lower.strip_suffix(negative) is some(rest) {
    return -(try parse_sexagesimal(rest))
  }

  parse_signed(text)
}

// This reads declinations too.
pub fn parse_latitude(text: Str) -> Latitude? { Latitude.of(try parse_sided(text, "n", "s")) }

pub fn parse_longitude(text: Str) -> Longitude? { Longitude.of(try parse_sided(text, "e", "w")) }

// It's in hours, unless it's marked as degrees.
pub fn parse_right_ascension(text: Str) -> Hours? {
  number = try parse_sexagesimal(text)
  is_in_degrees = text.contains("°") or text.lower_ascii().contains("d")
  Hours.of(if is_in_degrees { number / 15.0 } else { number })
}

pub fn parse_azimuth(text: Str) -> Azimuth? {
  point = compass_points.find_where(name => name.equals_no_case_ascii(text))
  Azimuth.of(if point is some(index) { F64(index) * 22.5 } else { try parse_degrees(text) })
}

pub fn parse_degrees(text: Str) -> F64? { parse_number(text.trim_suffix("°")) }

// Reads hours, and returns seconds.
pub fn parse_hours(text: Str) -> Int? {
  if text.contains("°") or text.lower_ascii().contains("d") { return none }
  (try parse_sexagesimal(text) * 3600.0).round().to_int()
}

// Returns each moment of the window at which the clocks show a time such as "22:30" or "3". There
// are two if the clocks go back over it, and none if they skip it.
pub fn parse_clock(text: Str, window: Span, local: Zone) -> List<Instant> {
  seconds = parse_hours(text) else return []
  if text.contains(".") or seconds > 86_400 { return [] }

  var moments = List<Instant>()
  for moment in window.start..window.end by 60 {
    shown = local.to_local(Moment.from_seconds(moment)).time
    if shown.hour * 3600 + shown.minute * 60 == seconds % 86_400 { moments.push(moment) }
  }

  moments
}

pub fn clock(moment: Instant, local: Zone) -> Text {
  local.format("%H:%M", Moment.from_seconds(moment))
}

pub fn clock_span(span: Span, local: Zone) -> Text {
  "{clock(span.start, local)}–{clock(span.end, local)}"
}

// As hours and whole minutes. Less than a minute is in seconds, so that it doesn't look like none.
pub fn duration(seconds: Int) -> Text {
  if 0 < seconds < 60 { "{seconds}s" } else { "{seconds / 3600}:{(seconds / 60 % 60).zero_pad(2)}" }
}

pub fn decimal(number: F64, places: Int) -> Text {
  require 0 <= places <= 15

  number.round_to(places).without_exponent()
}

// As in "5:35:17.3", with no more parts than it needs.
pub fn sexagesimal(number: F64) -> Text {
  tenths = (number.abs() * 36_000.0).round().to_int() else panic("angles and hours are in range")
  sign = if number < 0.0 { "-" } else { "" }
  minutes = "{sign}{tenths / 36_000}:{(tenths / 600 % 60).zero_pad(2)}"
  if tenths % 600 == 0 { return minutes }

  seconds = "{minutes}:{(tenths / 10 % 60).zero_pad(2)}"
  if tenths % 10 == 0 { seconds } else { "{seconds}.{tenths % 10}" }
}

// As in "51.5°N".
pub fn sided(degrees: F64, positive: Str, negative: Str) -> Text {
  "{decimal(degrees.abs(), 4)}°{if degrees < 0.0 { negative } else { positive }}"
}
