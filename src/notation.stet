// Reading and writing angles and times as astronomers do.
import zone { Zone }
import ./horizon { Azimuth }
import ./sky { Hours, Latitude, Longitude }
import ./spans { Delay, Instant, Span }

const compass_points = [
  "N", "NNE", "NE", "ENE", "E", "ESE", "SE", "SSE", "S", "SSW", "SW", "WSW", "W", "WNW", "NW",
  "NNW",
]

// These marks can follow any part, as in "22:30h". The others say which part they follow.
const general_marks = [":", "h", "d", "°"]
const minute_marks = ["m", "'", "′"]
const second_marks = ["s", `"`, "\u{2033}", "''", "′′"]

// Only digits and a point, so that "nan", "1e9" and "-5" aren't numbers.
pub fn parse_number(text: Str) -> F64? {
  if not text.bytes.all(byte => byte.is_digit() or byte == '.') { return none }
  number = try text.to_float()
  if number.is_finite() { number } else { none }
}

// Reads "5.5", "5:30", "5 30 00", "5h30m" or "5°30′". Only the last part can have a fraction.
pub fn parse_sexagesimal(text: Str) -> F64? {
  lower = text.lower_ascii()
  var spaced = copy lower
  for mark in general_marks { spaced = spaced.replace(mark, " ") }
  for mark in minute_marks { spaced = spaced.replace(mark, " ") }
  for mark in second_marks { spaced = spaced.replace(mark, " ") }

  parts = spaced.words().list()
  if not 1 <= parts.size <= 3 { return none }

  // A part is known by its place, so in ":30", "30m" or "2h 30s" it would be read far off.
  if not lower.trim().starts_with(parts[0]) { return none }

  var total = 0.0, rest: Str = lower
  for at, part in parts {
    rest = rest.cut_text(part).1 else panic("the parts come from this text")
    if at < marked_place(rest.trim()) { return none }

    number = try parse_number(part)
    if (at > 0 and number >= 60.0) or (at < parts.size - 1 and part.contains(".")) { return none }
    total += number / 60.0.powi(at)
  }

  total
}

// How many parts have to come before the one that this text follows.
fn marked_place(after: Str) -> Size {
  if second_marks.any(mark => after.starts_with(mark)) { return 2 }
  if minute_marks.any(mark => after.starts_with(mark)) { 1 } else { 0 }
}

// The sign belongs to the whole angle, so "-0 30" is below zero.
fn parse_signed(text: Str) -> F64? {
  if (text.strip_prefix("-") else text.strip_prefix("−")) is some(rest) {
    return -(try parse_sexagesimal(rest))
  }

  parse_sexagesimal(text.trim_prefix("+"))
}

// Degrees with a sign, or with one of two letters after them.
fn parse_sided(text: Str, positive: Str, negative: Str) -> F64? {
  lower = text.lower_ascii()
  if lower.contains("h") { return none }
  if lower.strip_suffix(positive) is some(rest) { return parse_sexagesimal(rest) }

  if not ends_in_seconds(text) and lower.strip_suffix(negative) is some(rest) {
    return -(try parse_sexagesimal(rest))
  }

  parse_signed(text)
}

// An s stands for seconds if it's written like the m before it, as in "51d30m10s" and "51D30M10S".
// It's south in "51d30m s", "51d30m10S", "51D30M10 S" and "51d30m10s s".
fn ends_in_seconds(text: Str) -> Bool {
  [("m", "s"), ("M", "S")].any(((minutes, seconds)) => {
    (before, some(after)) = text.cut_text(minutes) else return false
    number = after.strip_suffix(seconds) else return false
    parse_number(number.trim_prefix(":").trim()) is not none
      and number.ends_with(" ") == before.ends_with(" ")
  })
}

// This reads declinations too.
pub fn parse_latitude(text: Str) -> Latitude? { Latitude.of(try parse_sided(text, "n", "s")) }

pub fn parse_longitude(text: Str) -> Longitude? { Longitude.of(try parse_sided(text, "e", "w")) }

// It's in hours, unless it's marked as degrees.
pub fn parse_right_ascension(text: Str) -> Hours? {
  number = try parse_sexagesimal(text)
  is_in_degrees = text.contains("°") or text.lower_ascii().contains("d")
  Hours.of(if is_in_degrees { number / 15.0 } else { number })
}

pub fn parse_azimuth(text: Str) -> Azimuth? {
  point = compass_points.find_where(name => name.equals_no_case_ascii(text))
  Azimuth.of(if point is some(index) { F64(index) * 22.5 } else { try parse_degrees(text) })
}

pub fn parse_degrees(text: Str) -> F64? { parse_number(text.trim_suffix("°")) }

// Reads hours, and returns seconds.
pub fn parse_hours(text: Str) -> Int? {
  if text.contains("°") or text.lower_ascii().contains("d") { return none }
  (try parse_sexagesimal(text) * 3600.0).round().to_int()
}

// Returns each moment of the window at which the clocks show a time such as "22:30" or "3". There
// are two if the clocks go back over it, and none if they skip it.
pub fn parse_clock(text: Str, window: Span, local: Zone) -> List<Instant> {
  seconds = parse_hours(text) else return []
  if text.contains(".") or seconds > 86_400 { return [] }

  // "0015" doesn't mean 15 hours.
  if text.bytes.split_where(byte => not byte.is_digit()).any(digits => digits.size > 2) {
    return []
  }

  var moments = List<Instant>()
  for moment in window.start..window.end by 60 {
    shown = local.to_local(Moment.from_seconds(moment)).time
    if shown.hour * 3600 + shown.minute * 60 == seconds % 86_400 { moments.push(moment) }
  }

  moments
}

pub fn clock(moment: Instant, local: Zone) -> Text {
  local.format("%H:%M", Moment.from_seconds(moment))
}

pub fn clock_span(span: Span, local: Zone) -> Text {
  "{clock(span.start, local)}–{clock(span.end, local)}"
}

pub fn exact_span(span: Span, local: Zone) -> Text {
  [span.start, span.end].map(at => local.format("%H:%M:%S", Moment.from_seconds(at))).join("–")
}

// As in "5 min", "20 s" or "1 min 30 s".
pub fn delay(seconds: Delay) -> Text {
  if seconds < 60 { return "{seconds} s" }
  if seconds % 60 == 0 { "{seconds / 60} min" } else { "{seconds / 60} min {seconds % 60} s" }
}

// As hours and whole minutes. Less than a minute is in seconds, so that it doesn't look like none.
pub fn duration(seconds: Int) -> Text {
  if 0 < seconds < 60 { "{seconds}s" } else { "{seconds / 3600}:{(seconds / 60 % 60).zero_pad(2)}" }
}

pub fn decimal(number: F64, places: Int) -> Text {
  require 0 <= places <= 15

  number.round_to(places).without_exponent()
}

// As in "5:35:17.3", with no more parts than it needs.
pub fn sexagesimal(number: F64) -> Text {
  tenths = (number.abs() * 36_000.0).round().to_int() else panic("angles and hours are in range")
  sign = if number < 0.0 { "-" } else { "" }
  minutes = "{sign}{tenths / 36_000}:{(tenths / 600 % 60).zero_pad(2)}"
  if tenths % 600 == 0 { return minutes }

  seconds = "{minutes}:{(tenths / 10 % 60).zero_pad(2)}"
  if tenths % 10 == 0 { seconds } else { "{seconds}.{tenths % 10}" }
}

// One that rounds up to 24 hours starts again from 0.
pub fn right_ascension(hours: Hours) -> Text {
  written = sexagesimal(hours)
  if written == "24:00" { "0:00" } else { written }
}

// As in "51.5°N".
pub fn sided(degrees: F64, positive: Str, negative: Str) -> Text {
  "{decimal(degrees.abs(), 4)}°{if degrees < 0.0 { negative } else { positive }}"
}
