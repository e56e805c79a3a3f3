// The arithmetic of one run of exposures: counting, cutting, shifting and joining it.
part of schedule

// From the start of one exposure to the start of the next.
fn Booking.stride(self) -> Int { @exposure + @pause }

pub fn Booking.count(self) -> Int {
  claim result >= 1 and result * (@exposure + @pause) == @span.end - @span.start + @pause

  (@span.seconds() + @pause) / @stride()
}

// The time that its exposures take, without the pauses.
pub fn Booking.seconds(self) -> Int {
  claim result == @exposed()

  @count() * @exposure
}

pub fn Kind.run(self, start: Instant, count: Size, pause: Delay) -> Booking {
  require count > 0

  claim result.kind() == self and result.pause == pause and result.exposed() == count * @exposure
  claim result.span.start == start
    and result.span.end == start + count * (@exposure + pause) - pause

  span = Span { start, end: start + count * (@exposure + pause) - pause }
  Booking { cell: @cell, status: @status, exposure: @exposure, span, pause }
}

// As many of `wanted` exposures as fit from the start of `room`.
fn Kind.run_in(self, room: Span, wanted: Size, pause: Delay) -> Booking {
  proved require wanted > 0 and room.seconds() >= @exposure

  claim result.kind() == self and result.pause == pause and is_inside(result.span, room)
  claim result.count() <= wanted and result.exposed() == result.count() * @exposure

  @run(room.start, min(wanted, (room.seconds() + pause) / (@exposure + pause)), pause)
}

pub fn count_of(bookings: [Booking]) -> Int {
  claim every kind: Kind {
    if bookings.all(each => each.kind() == kind) {
      result * kind.exposure == seconds_in(bookings, kind)
    }
  }

  bookings.sum(booking => booking.count())
}

pub fn seconds_of(bookings: [Booking]) -> Int { bookings.sum(booking => booking.seconds()) }

pub fn spans_of(bookings: [Booking]) -> List<Span> { bookings.map(booking => booking.span) }

// Returns its first `count` exposures, and then the others.
pub fn Booking.cut(self, count: Int) -> (Booking?, Booking?) {
  claim (result.0 is none) == (count <= 0) and (result.1 is none) == (count >= @count())
  claim if result.0 is some(part) {
    part.is_part_of(self)
      and part.span.start == @span.start
      and part.count() == min(count, @count())
      and part.exposed() == part.count() * @exposure
  }

  claim if result.1 is some(part) { part.is_part_of(self) and part.span.end == @span.end }
  claim if result is (some(first), some(rest)) { first.span.end + @pause == rest.span.start }
  claim (result.0?.exposed() else 0) + (result.1?.exposed() else 0) == @exposed()

  if count <= 0 { return (none, self) }
  if count >= @count() { return (self, none) }

  boundary = @span.start + count * @stride()
  proof strides_keep_phase(@span.start, count, @stride())
  (
    Booking { ..self, span: Span { start: @span.start, end: boundary - @pause } },
    Booking { ..self, span: Span { start: boundary, end: @span.end } },
  )
}

// Like `cut`, where the second part has as many whole exposures as these seconds cover.
pub fn Booking.cut_last(self, seconds: Int) -> (Booking?, Booking?) {
  claim if result.1 is some(part) { part.is_part_of(self) and part.exposed() <= seconds }
  claim if result.0 is not none { (result.1?.exposed() else 0) + @exposure > seconds }

  prove @seconds() == @count() * @exposure
  @cut(@count() - seconds / @exposure)
}

// Returns the exposures that began before `now`, and then those that are still to come.
pub fn Booking.split(self, now: Instant) -> (Booking?, Booking?) {
  claim if result.0 is some(part) {
    part.is_part_of(self) and part.span.start == @span.start and part.has_all_begun(now)
  }

  claim if result.1 is some(part) {
    part.is_part_of(self) and part.span.end == @span.end and part.span.start >= now
  }

  claim if result.1 is some(part) { not part.has_all_begun(now) }

  @cut((now - @span.start).ceil_div(@stride()))
}

// Returns the exposures that aren't over at `now`, including one that's under way.
pub fn Booking.unfinished(self, now: Instant) -> Booking? { @split(now - @exposure + 1).1 }

// All of a logged booking, or the planned exposures that are over.
pub fn Booking.taken(self, now: Instant) -> Booking? {
  if @status.is_logged { self } else { @split(now - @exposure + 1).0 }
}

// Whether the span has some of an exposure's time, and not just a pause's.
pub fn Booking.is_exposing_in(self, span: Span) -> Bool {
  @unfinished(span.start) is some(rest) and rest.span.start < span.end
}

// Returns the runs of this booking's exposures that lie wholly inside one of `periods`.
pub fn Booking.runs_inside(self, periods: [Span]) -> List<Booking> {
  claim every run in result { run.is_part_of(self) and spans.holds(periods, run.span) }
  claim if spans.are_in_order(periods) {
    every later in 0..result.size {
      every earlier in 0..later { result[earlier].span.end <= result[later].span.start }
    }
  }

  var runs = List<Booking>()
  for period in periods {
    if @run_inside(period) is some(run) { runs.push(run) }
  }

  runs
}

fn Booking.run_inside(self, period: Span) -> Booking? {
  claim if result is some(run) { run.is_part_of(self) and is_inside(run.span, period) }

  if not period.overlaps(@span) { return none }
  ended = try @split(period.end - @exposure + 1).0
  ended.split(period.start).1
}

// The runs of its exposures that nothing `barred` touches. A run is also cut at a barred pause.
pub fn Booking.runs_outside(self, barred: [Span]) -> List<Booking> {
  claim every run in result { run.is_part_of(self) and spans.avoids(run.span, barred) }

  @runs_inside(spans.without([@span], barred))
}

pub fn Booking.later_by(self, seconds: Size) -> Booking {
  claim result.follows(self, seconds) by { shift_follows(result, self, seconds) }

  Booking { ..self, span: Span { start: @span.start + seconds, end: @span.end + seconds } }
}

// The two as one run, if they have no pauses and `rest` goes straight on from this one.
pub fn Booking.joined_to(self, rest: Booking) -> Booking? {
  claim if result is some(whole) {
    whole.kind() == @kind() and rest.kind() == @kind() and every time: Int {
      if whole.starts_one_at(time) { @starts_one_at(time) or rest.starts_one_at(time) }
    }
  }

  claim if result is some(whole) {
    whole.span == Span { start: @span.start, end: rest.span.end }
      and @span.end == rest.span.start
      and whole.exposed() == @exposed() + rest.exposed()
  }

  if @span.end != rest.span.start or @pause > 0 or rest.pause > 0 or @kind() != rest.kind() {
    return none
  }

  Booking { ..self, span: Span { start: @span.start, end: rest.span.end } }
}

// The same exposures, in runs whose pause is at least this long. If its own is shorter, each is a
// run by itself.
pub fn Booking.with_pause(self, least: Delay) -> List<Booking> {
  claim every run in result {
    run.kind() == @kind()
      and run.pause >= least
      and run.follows(self, 0)
      and is_inside(run.span, @span)
  }

  if @pause >= least { return [self] }

  var runs = List<Booking>()
  for at in 0..@count() {
    alone = @kind().run(@span.start + at * @stride(), 1, least)
    proof one_follows(alone, self, at)
    runs.push(alone)
  }

  runs
}

// Whether it's planned, and one of its pauses could hold an exposure of this row with its gaps.
pub fn Booking.has_room_for(self, row: Row, exposure: Exposure, rig: Gear) -> Bool {
  @pause >= exposure + 2 * rig.gap(@cell.row, row) and not @status.is_logged and @count() > 1
}

// A log needs no gaps, so it only has to be kept off.
pub fn Booking.margin(self, row: Row, rig: Gear) -> Delay {
  if @status.is_logged { 0 } else { rig.gap(@cell.row, row) }
}
