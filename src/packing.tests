import ./garden { tonight }
import ./schedule { Cell, Row }
import ./spans { Exposure, Instant }

fn span(start: Instant, end: Instant) -> Span { Span { start, end } }

fn batch(target: Size, count: Size, exposure: Exposure, room: [Span]) -> Batch {
  cell = Cell { row: Row { target, filter: :red }, night: tonight }
  Batch { kind: Kind { cell, status: :good, exposure }, count, room, likely: [] }
}

fn times(layout: Schedule, kind: Kind) -> List<Span> {
  spans.joined(schedule.spans_of(layout.select(booking => booking.kind() == kind)))
}

test "a log leaves alone the time that another can't spare" {
  first = batch(1, 15, 1, [span(20, 60)])
  needy = batch(2, 40, 1, [span(0, 45)])
  easy = batch(3, 10, 1, [span(40, 120)])
  layout = afresh([easy, needy, first]) else panic("they fit")
  expect times(layout, first.kind) == [span(45, 60)] and times(layout, needy.kind) == [span(0, 40)]
}

test "the gap that one log leaves takes another out of planned time" {
  short = batch(1, 1, 3, [span(0, 3), span(10, 16)])
  long = batch(2, 1, 6, [span(10, 26)])
  var crowded = Schedule()
  _ = add(edit crowded, short.kind, short.room, 1) + add(edit crowded, long.kind, long.room, 1)
  layout = off_plans(crowded, [short, long], [span(0, 3), span(14, 16)])
  expect times(layout, short.kind) == [span(10, 13)] and times(layout, long.kind) == [span(16, 22)]
}

test "the search finds the highest count that fits" {
  limit = each(3..=9)
  expect most(3, 8, count => count <= limit) == min(limit, 8)
}
