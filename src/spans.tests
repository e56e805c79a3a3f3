type Tick = Int where 0 <= it <= 40
type Length = Int where 1 <= it <= 20

fn span(start: Instant, end: Instant) -> Span { Span { start, end } }

fn spans_of(drawn: [(Tick, Length)]) -> List<Span> {
  drawn.first_items(6).map(((start, length)) => span(start, start + length))
}

fn has_second(periods: [Span], time: Int) -> Bool {
  periods.any(period => period.start <= time and time < period.end)
}

test "two periods that are each too short don't add up to an exposure" {
  periods = [span(0, 299), span(400, 699)]
  expect exposures_in(periods, 300) == 0 and fit(periods, 300, 5).is_empty()
}

test "an exposure may end exactly when its period does" {
  periods = [span(0, 600), span(1000, 1950)]
  expect exposures_in(periods, 300) == 5
  expect fit(periods, 300, 99) == [span(0, 600), span(1000, 1900)]
  expect fit(periods, 300, 3) == [span(0, 600), span(1000, 1300)]
  expect fit(periods, 300, 0).is_empty()
}

test "a gap splits a period, and one that only touches it doesn't" {
  expect without([span(0, 10)], [span(3, 5)]) == [span(0, 3), span(5, 10)]
  expect without([span(0, 10)], [span(10, 12)]) == [span(0, 10)]
}

test "cutting agrees with looking at each second" (
  drawn_periods: List<(Tick, Length)>,
  drawn_gaps: List<(Tick, Length)>,
) {
  periods = spans_of(drawn_periods)
  gaps = spans_of(drawn_gaps)
  left = without(periods, gaps)
  expect around(periods, gaps) == left
  inside = within(periods, span(10, 30))
  whole = joined(periods)
  for at in 1..whole.size { expect whole[at - 1].end < whole[at].start }
  for time in 0..=60 {
    expect has_second(whole, time) == has_second(periods, time)
    expect has_second(left, time) == (has_second(periods, time) and not has_second(gaps, time))
    expect has_second(inside, time) == (has_second(periods, time) and 10 <= time < 30)
    expect has_second(before(periods, 30), time) == (has_second(periods, time) and time < 30)
  }
}

test "a pause runs on between periods, and none is needed after the last exposure" (
  drawn: List<(Tick, Length)>,
  exposure: Length,
  pause: Tick,
) {
  periods = joined(spans_of(drawn))
  var count = 0, time = 0
  while time < 60 {
    if periods.any(period => period.start <= time and time + exposure <= period.end) {
      (count, time) = (count + 1, time + exposure + pause)
    } else {
      time += 1
    }
  }

  expect paced_exposures_in(periods, exposure, pause) == count
}
