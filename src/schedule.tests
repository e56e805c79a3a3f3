import ./counting { exposures }
import ./garden { orion_red, pinwheel_blue, tonight }

const red = Cell { row: orion_red, night: tonight }
const blue = Cell { row: pinwheel_blue, night: tonight }

fn span(start: Instant, end: Instant) -> Span { Span { start, end } }

test "a second target gets only the whole exposures that fit around the first" {
  var schedule = Schedule()
  expect schedule.book(red, :assigned, 100, [span(250, 1000)], 3) == 3
  expect schedule.book(blue, :assigned, 200, [span(0, 1000)], 9) == 3
  expect schedule.select(_ => true).map(booking => booking.span)
    == [span(0, 200), span(250, 550), span(550, 950)]
}

test "only good exposures are progress" {
  var schedule = Schedule()
  for status in Status.all { _ = schedule.book(red, status, 100, [span(0, 1000)], 2) }
  expect schedule.progress(red.row) == 200 and schedule.progress(blue.row) == 0
}

test "released time is free again" {
  var schedule = Schedule()
  _ = schedule.book(red, :assigned, 100, [span(0, 1000)], 10)
  expect count_of(schedule.release(booking => booking.cell == red)) == 10
  expect schedule.free([span(0, 1000)]) == [span(0, 1000)]
}

test "an exposure that's under way isn't released as upcoming" {
  var schedule = Schedule()
  _ = schedule.book(red, :assigned, 100, [span(0, 1000)], 10)
  expect count_of(schedule.release_upcoming(250, _ => true)) == 7
  expect schedule.bookings.map(booking => booking.span) == [span(0, 300)]
}

test "an exposure that's cut at either end doesn't survive" {
  booking = Booking { cell: red, status: :assigned, exposure: 100, span: span(50, 1050) }
  expect spans_of(booking.runs_inside([span(0, 349), span(351, 500), span(650, 2000)]))
    == [span(50, 250), span(650, 1050)]
}

test "a file with two targets at once, or part of an exposure, isn't read" {
  first = Booking { cell: red, status: :good, exposure: 100, span: span(0, 300) }
  second = Booking { ..first, cell: blue, span: span(300, 400) }
  text = json.encode(Schedule { bookings: [first, second] })
  expect json.try_decode<Schedule>(text) is not none
  expect json.try_decode<Schedule>(text.replace(`"end":300`, `"end":400`)) is none
  expect json.try_decode<Schedule>(text.replace(`"end":400`, `"end":450`)) is none
}

type Small = Int where 1 <= it <= 30

test "booking takes as many as fit" (requests: List<(Small, Small, Small, Small)>) {
  var schedule = Schedule(), is_busy = List.filled(60, false)
  for (start, length, exposure, wanted) in requests.first_items(10) {
    // Walk through the seconds, and take an exposure whenever enough free ones have gone by.
    var expected = 0, streak = 0
    for second in start..start + length {
      streak = if is_busy[second] { 0 } else { streak + 1 }
      if streak == exposure and expected < wanted {
        for used in second + 1 - exposure..=second { is_busy[used] = true }
        (expected, streak) = (expected + 1, 0)
      }
    }

    expect schedule.book(red, :assigned, exposure, [span(start, start + length)], wanted)
      == expected
  }
}

test "a run with pauses is counted and cut as its exposures would be, one by one" (
  exposure: Small,
  pause: Small,
  count: Small,
  from: u8,
  length: Small,
) {
  run = Kind { cell: red, status: :assigned, exposure }.run(10, count, pause - 1)
  all = exposures([run])
  expect all.size == count and run.count() == count and run.seconds() == count * exposure

  cloud = span(from, Int(from) + length)
  expect exposures(run.runs_outside([cloud])) == all.filter(each => not each.overlaps(cloud))
  expect exposures([run.split(from).0].filter_map(part => part))
    == all.filter(each => each.start < from)
  expect exposures([run.unfinished(from)].filter_map(part => part))
    == all.filter(each => each.end > from)
}

test "a cloud in a pause spoils nothing, and one on an exposure spoils just that" {
  (cloud, spoiled) = each((span(100, 120), 0), (span(100, 121), 1))
  good = Kind { cell: red, status: :good, exposure: 100 }
  run = good.run(0, 5, 20)
  var schedule = Schedule { bookings: [run] }
  schedule.spoil(good, [cloud])
  expect exposures(schedule.select(_ => true)) == exposures([run])
  expect schedule.progress(red.row) == 500 - spoiled * 100
}
