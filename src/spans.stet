// Stretches of time, and the arithmetic that decides how many exposures fit in them.
import json { Json }

// Seconds since 1970, in the years 0 to 9999.
pub type Instant = Int where -62_167_219_200 <= it <= 253_402_300_799

// The seconds that one exposure takes. It can't outlast a night.
pub type Exposure = Int where 1 <= it <= 86_400

pub const longest_delay = 3600

// The seconds that her gear needs for something, such as between two exposures.
pub type Delay = Int where 0 <= it <= longest_delay

// It includes its start and leaves out its end.
pub data Span { start: Instant, end: Instant } where start < end, "has to end after it starts"

pub Span is Json

pub fn Span.seconds(self) -> Int { @end - @start }

pub fn Span.has(self, time: Int) -> Bool { @start <= time < @end }

pub fn Span.overlaps(self, other: Span) -> Bool { @start < other.end and other.start < @end }

pub fn Span.widened(self, margin: Delay) -> Span {
  Span { start: @start - margin, end: @end + margin }
}

pub spec fn is_inside(inner: Span, outer: Span) -> Bool {
  outer.start <= inner.start and inner.end <= outer.end
}

pub spec fn are_apart(a: Span, b: Span) -> Bool { a.end <= b.start or b.end <= a.start }

// One of the periods has all of the span.
pub spec fn holds(periods: [Span], span: Span) -> Bool {
  any period in periods { is_inside(span, period) }
}

pub spec fn covers(periods: [Span], time: Int) -> Bool {
  any period in periods { period.has(time) }
}

pub spec fn avoids(span: Span, gaps: [Span]) -> Bool {
  every gap in gaps { are_apart(span, gap) }
}

// The earliest is first, and no two share a second or could be made one.
pub spec fn are_in_order(periods: [Span]) -> Bool {
  every later in 0..periods.size {
    every earlier in 0..later { periods[earlier].end < periods[later].start }
  }
}

// Returns the parts of `periods` that are inside `window`.
pub fn within(periods: [Span], window: Span) -> List<Span> {
  claim every piece in result {
    is_inside(piece, window) and any period in periods { is_inside(piece, period) }
  }

  claim every span: Span {
    if holds(periods, span) and is_inside(span, window) { holds(result, span) }
  }

  var pieces = List<Span>()
  for period in periods {
    if period.overlaps(window) {
      pieces.push(Span { start: max(period.start, window.start), end: min(period.end, window.end) })
    }
  }

  pieces
}

// Returns the parts of `periods` that have gone by.
pub fn before(periods: [Span], now: Instant) -> List<Span> {
  claim every piece in result { piece.end <= now }

  periods.filter_map(period => {
    if period.start < now { Span { start: period.start, end: min(period.end, now) } } else { none }
  })
}

// Returns the parts of `periods` that none of `gaps` touches.
pub fn without(periods: [Span], gaps: [Span]) -> List<Span> {
  claim every piece in result {
    any period in periods { is_inside(piece, period) }
  }

  claim every piece in result {
    every gap in gaps { are_apart(piece, gap) }
  }

  // Nothing else is lost, and a period is cut only where a gap is.
  claim every span: Span {
    if holds(periods, span) and avoids(span, gaps) { holds(result, span) }
  }

  claim every time: Int {
    covers(result, time) == (covers(periods, time) and not covers(gaps, time))
  }

  claim if are_in_order(periods) { are_in_order(result) }

  var pieces = copy periods
  for gap in gaps {
    // Most gaps are on other nights.
    if pieces.any(piece => piece.overlaps(gap)) { pieces = without_one(pieces, gap) }
  }

  pieces
}

fn without_one(periods: [Span], gap: Span) -> List<Span> {
  claim every piece in result {
    are_apart(piece, gap) and any period in periods { is_inside(piece, period) }
  }

  claim every span: Span {
    if holds(periods, span) and are_apart(span, gap) { holds(result, span) }
  }

  claim every time: Int {
    covers(result, time) == (covers(periods, time) and not gap.has(time))
  }

  claim if are_in_order(periods) { are_in_order(result) }

  var pieces = List<Span>()
  for period in periods {
    if period.start < gap.start {
      pieces.push(Span { start: period.start, end: min(period.end, gap.start) })
    }

    if gap.end < period.end {
      pieces.push(Span { start: max(period.start, gap.end), end: period.end })
    }
  }

  pieces
}

// Like `without`, but quick even if the gaps cut a period into thousands of pieces.
pub fn around(periods: [Span], gaps: [Span]) -> List<Span> {
  claim every piece in result { holds(periods, piece) and avoids(piece, gaps) }
  claim every span: Span {
    if holds(periods, span) and avoids(span, gaps) { holds(result, span) }
  }

  sorted = gaps.sorted_by(gap => gap.start)
  var pieces = List<Span>()
  for period in periods { pieces.extend(between(period, sorted)) }

  pieces
}

fn between(period: Span, gaps: [Span]) -> List<Span> {
  proved require every later in 0..gaps.size {
    every earlier in 0..later { gaps[earlier].start <= gaps[later].start }
  }

  claim every piece in result { is_inside(piece, period) and avoids(piece, gaps) }
  claim every span: Span {
    if is_inside(span, period) and avoids(span, gaps) { holds(result, span) }
  }

  var pieces = List<Span>(), from = period.start
  for at, gap in gaps {
    invariant from >= period.start and every earlier in gaps[..at] { earlier.end <= from }

    end = min(gap.start, period.end)
    if from < end { pieces.push(Span { start: from, end }) }
    from = max(from, gap.end)
  }

  if from < period.end { pieces.push(Span { start: from, end: period.end }) }
  pieces
}

// Returns the time that any of `periods` has, earliest first, with those that touch made one.
pub fn joined(periods: [Span]) -> List<Span> {
  claim every time: Int { covers(result, time) == covers(periods, time) }

  sorted = periods.sorted_by(each => each.start)
  var whole = List<Span>()
  for at, period in sorted {
    invariant every time: Int { covers(whole, time) == covers(sorted[..at], time) }
    invariant every each in whole {
      every later in sorted[at..] { each.start <= later.start }
    }

    if whole.last() is some(last) and period.start <= last.end {
      whole[whole.size - 1] = Span { start: last.start, end: max(last.end, period.end) }
    } else {
      whole.push(period)
    }
  }

  whole
}

// An exposure can't pause, so what's left over in one period is no use to the next.
pub fn exposures_in(periods: [Span], exposure: Exposure) -> Int {
  claim result == periods.sum(period => (period.end - period.start) / exposure)

  periods.sum(period => period.seconds() / exposure)
}

// How many exposures fit if each is followed by a pause, which can run on outside the periods.
pub fn paced_exposures_in(periods: [Span], exposure: Exposure, pause: Delay) -> Int {
  claim if pause == 0 and are_in_order(periods) {
    result == periods.sum(period => (period.end - period.start) / exposure)
  }

  var total = 0, ready = Int.min_value()
  for at, period in periods {
    invariant if pause == 0 and are_in_order(periods) {
      total == periods[..at].sum(each => (each.end - each.start) / exposure)
        and every later in periods[at..] { ready <= later.start }
    }

    start = max(period.start, ready)
    count = (period.end + pause - start) / (exposure + pause)
    if count > 0 {
      (total, ready) = (total + count, start + count * (exposure + pause))
    }
  }

  total
}

// Places up to `wanted` exposures as early as they'll go, and returns each unbroken run of them.
pub fn fit(periods: [Span], exposure: Exposure, wanted: Size) -> List<Span> {
  claim every run in result {
    run.seconds() % exposure == 0 and any period in periods { is_inside(run, period) }
  }

  claim result.sum(run => (run.end - run.start) / exposure)
    == min(wanted, periods.sum(period => (period.end - period.start) / exposure))

  claim if wanted > 0 and periods.any(period => period.seconds() >= exposure) { result.size > 0 }

  var runs = List<Span>(), left = wanted
  for at, period in periods {
    invariant runs.sum(run => (run.end - run.start) / exposure) == wanted - left
    invariant wanted - left
      == min(wanted, periods[..at].sum(each => (each.end - each.start) / exposure))

    count = min(left, period.seconds() / exposure)
    if count > 0 {
      runs.push(Span { start: period.start, end: period.start + count * exposure })
      left -= count
    }
  }

  runs
}
