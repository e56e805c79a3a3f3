import time

fn is_about(number: F64?, expected: F64) -> Bool {
  number is some(found) and (found - expected).abs() < 0.001
}

test "a right ascension can be written in several ways" {
  text = each("5:35:17", "05 35 17", "05h 35m 17.0s", "5.588", "83.82°", "83.82d")
  expect is_about(parse_right_ascension(text), 5.588)
}

test "a declination keeps its sign when its degrees are zero" {
  expect is_about(
    parse_latitude(each("-0 30", "−00° 30′ 00\u{2033}", "-0.5", "0.5 S", "0:30s")),
    -0.5,
  )
  expect is_about(parse_latitude(each("+0 30", "0.5N", "0d30m00s")), 0.5)
}

test "west is negative" {
  expect is_about(parse_longitude(each("111 W", "-111", "111°w")), -111.0)
  expect is_about(parse_longitude("111 E"), 111.0)
}

test "what's out of range or unclear is refused" {
  expect parse_right_ascension(each("", "24", "83.82", "-1", "5:60", "5.5:30", "nan", "35m"))
    is none
  expect parse_latitude(each("90.1", "-5 S", "--5", "5 E", "1e1", "1 2 3 4")) is none
  expect parse_longitude(each("181", "5 N", "5 S")) is none
  expect parse_azimuth(each("361", "-1", "up", "")) is none
  expect parse_hours(each("90m", "2d", "-1", "99999999999999999999")) is none
}

expect parse_azimuth("sw") == 225.0 and parse_azimuth("360°") == 360.0
expect parse_hours("2:30") == 9000 and parse_hours("2.5") == 9000 and parse_hours("2h") == 7200
expect duration(0) == "0:00" and duration(30) == "30s" and duration(36_359) == "10:05"
expect sexagesimal(-5.391) == "-5:23:27.6" and sexagesimal(2.5) == "2:30"

test "what's written reads back" (latitude: Latitude, longitude: Longitude) {
  expect is_about(parse_latitude(sexagesimal(latitude)), latitude)
  expect is_about(parse_longitude(sided(longitude, "E", "W")), longitude)
}

// The times in UTC at which London's clocks show `text`, on the night that starts on this date.
fn in_london(text: Str, date: Str) -> List<Text> {
  london = zone.parse_posix("GMT0BST,M3.5.0/1,M10.5.0") else panic("it's a valid rule")
  start = (time.parse("{date}T12:00:00Z") else panic("not a date")).seconds()
  parse_clock(text, Span { start, end: start + 86_400 }, london)
    .map(moment => zone.format("%d %H:%M", Moment.from_seconds(moment)))
}

test "a time after midnight is on the next day, and the clocks may repeat it or skip it" {
  expect in_london("22:30", "2027-01-09") == ["09 22:30"]
  expect in_london("3", "2027-01-09") == ["10 03:00"]
  expect in_london(each("0:00", "24:00"), "2027-01-09") == ["10 00:00"]
  expect in_london("1:30", "2027-10-30") == ["31 00:30", "31 01:30"]
  expect in_london("1:30", "2027-03-27").is_empty()
  expect in_london(each("25:00", "22.30", "late"), "2027-01-09").is_empty()
}

test "a small s after the minutes is south" {
  expect is_about(parse_latitude(each("33d52m s", "33d52ms")), -33.867)
}

test "a capital S after capital minutes is seconds" {
  expect is_about(parse_latitude("41D16M09S"), 41.269)
}

test "an s that's set apart, unlike the m, is south" {
  expect is_about(parse_latitude(each("41D16M09 S", "41d16m09 s", "41d16m09S")), -41.269)
  expect is_about(parse_latitude("41 d 16 m 09 s"), 41.269)
}

test "a part isn't read in another part's unit" {
  (text, is_angle) = each((":30", false), ("2h 30s", false), ("5°30\u{2033}", true), ("7h", true))
  expect if is_angle { parse_longitude(text) is none } else { parse_hours(text) is none }
}

expect in_london("0015", "2027-01-09").is_empty()

type Whole = Int where 0 <= it <= 23
type Sixtieths = Int where 0 <= it <= 59

const degree_marks = [
  ["d", "m", "s"],
  ["D", "M", "S"],
  ["° ", "′ ", "\u{2033}"],
  ["°", "'", "''"],
  ["d:", "m:", "s"],
]

// Writes the parts that are `shown`, each with its mark, and returns what they add up to.
fn spell(parts: [Int], marks: [Str], shown: [Int]) -> (Text, F64) {
  text = shown.map(at => "{parts[at]}{marks[at]}").join("")
  (text, shown.sum(at => F64(parts[at]) / 60.0.powi(at)))
}

test "an angle is read as she meant it, and only one with a part missing is refused" (
  whole: Whole,
  minutes: Sixtieths,
  seconds: Sixtieths,
) {
  for marks in degree_marks {
    for shown in [[0][..], [0, 1], [0, 1, 2], [1], [2], [0, 2], [1, 2]] {
      (text, size) = spell([whole, minutes, seconds], marks, shown)
      is_complete = shown.last() == shown.size - 1

      // "17s" and "5d30s" are ways to write south.
      if not shown.has(1) and text.lower_ascii().ends_with("s") { continue }

      for (before, after, sign) in [
        ("", "", 1.0),
        ("+", "", 1.0),
        ("-", "", -1.0),
        ("", " n", 1.0),
        ("", " s", -1.0),
        ("", " S", -1.0),
        ("", "S", -1.0),
      ] {
        found = parse_latitude("{before}{text}{after}")
        expect is_about(found, sign * size) or (found is none and not is_complete)
      }
    }
  }
}

test "a time is read as she meant it, or refused" (hour: Whole, minute: Sixtieths) {
  (hh, mm) = (hour.zero_pad(2), minute.zero_pad(2))
  meant = in_london("{hh}:{mm}", "2027-01-09")
  expect meant.size == 1 and meant[0].ends_with("{hh}:{mm}")
  for text in ["{hour}:{mm}", "{hour}h{mm}", "{hh}:{mm}h", "{hour}h {minute}m", "{hh} {mm}"] {
    expect in_london(text, "2027-01-09") == meant
  }

  for text in ["{hh}{mm}", "{hour}{mm}", "{hh}.{mm}"] {
    found = in_london(text, "2027-01-09")
    expect found == meant or found.is_empty()
  }

  for (text, seconds) in [(":{mm}", minute * 60), ("{hour}h {minute}s", hour * 3600 + minute)] {
    expect parse_hours(text) is none or parse_hours(text) == seconds
  }
}

test "no text causes a panic" (text: Text) {
  _ = (parse_latitude(text), parse_right_ascension(text), parse_azimuth(text), parse_hours(text))
}
