// What the telescope does and when: the exposures that are planned, and those that were taken.
part schedule/logs, schedule/rebooking, schedule/runs, schedule/terms, proofs/schedule

import json { Json }
import ./filters { Filter }
import ./gear { Gear }
import ./nights { Night }
import ./spans { Delay, Exposure, Instant, Span, are_apart, is_inside }

pub type TargetId = Int where 0 <= it < 1 << 53  // Any JSON reader keeps these exact.

// One target through one filter, which is a row of the table.
pub data Row { target: TargetId, filter: Filter }

pub data Cell { row: Row, night: Night }

// The planner may replace what it suggested, but not what she assigned herself.
pub table Status | is_logged: Bool {
  suggested      | false
  assigned       | false
  good           | true
  spoiled        | true
}

// A run of exposures, with the same pause between each and the next. Its span includes those
// pauses.
pub data Booking { cell: Cell, status: Status, exposure: Exposure, span: Span, pause: Delay = 0 }
  where (span.end - span.start + pause) % (exposure + pause) == 0, "has to hold whole exposures"

pub Booking is Json { omits_defaults = true }

// What exposures have in common if they differ only in when they are.
pub data Kind { cell: Cell, status: Status, exposure: Exposure }

// What came of one cell.
pub data Outcome { good: Size, spoiled: Size, exposure: Exposure }

pub fn Outcome.taken_seconds(self) -> Int { (@good + @spoiled) * @exposure }

pub type Schedule { pub readonly bookings: List<Booking> = [] }
  // The telescope never does two things at once.
  // allow(slow-guard): a file is tested once, and years of observing make a few thousand bookings.
  claim every later in 0..@bookings.size {
    every earlier in 0..later { are_apart(@bookings[earlier].span, @bookings[later].span) }
  }

pub Schedule is Json

pub fn Schedule.new() -> Schedule { Schedule {} }

pub fn Booking.kind(self) -> Kind { Kind { cell: @cell, status: @status, exposure: @exposure } }

pub fn Kind.spoiled(self) -> Kind { Kind { ..self, status: :spoiled } }

// Returns the bookings that pass the test, earliest first.
pub fn Schedule.select(self, test: fn(Booking) -> Bool) -> List<Booking> {
  @bookings.filter(test).sorted_by(booking => booking.span.start)
}

// Returns the parts of `periods` in which the telescope has nothing to do.
pub fn Schedule.free(self, periods: [Span]) -> List<Span> {
  claim every piece in result {
    any period in periods { is_inside(piece, period) }
  }

  claim every piece in result {
    every booking in @bookings { are_apart(piece, booking.span) }
  }

  claim every span: Span {
    if spans.holds(periods, span) and not is_busy(@bookings, span) { spans.holds(result, span) }
  }

  spans.without(periods, @bookings.map(booking => booking.span))
}

// The parts of `periods` that are free, and far enough from what's planned for this row to use.
pub fn Schedule.open_to(self, row: Row, periods: [Span], rig: Gear) -> List<Span> {
  claim every piece in result { spans.holds(periods, piece) }
  claim every piece in result {
    every each in @bookings { each.leaves_room(row, piece, rig) }
  }

  claim every slot: Span {
    if spans.holds(periods, slot) and not is_crowded(@bookings, row, slot, rig) {
      spans.holds(result, slot)
    }
  }

  from = periods.map(period => period.start).min() else return []
  to = periods.map(period => period.end).max() else return []

  // Most bookings are on other nights.
  near = @bookings.filter(each => {
    from < each.span.end + spans.longest_delay and each.span.start - spans.longest_delay < to
  })

  spans.around(periods, near.map(booking => booking.span.widened(booking.margin(row, rig))))
}

// The seconds of good exposures for this row.
pub fn Schedule.progress(self, row: Row) -> Int {
  claim result == good_seconds(@bookings, row)

  @bookings.sum(booking => {
    if booking.cell.row == row and booking.status is :good { booking.seconds() } else { 0 }
  })
}

pub fn Schedule.count(self, kind: Kind) -> Int {
  claim result * kind.exposure == seconds_in(@bookings, kind)

  count_of(@bookings.filter(booking => booking.kind() == kind))
}

// Adds a run that's in time which `open_to` found for it.
fn Schedule.insert(edit self, run: Booking, rig: Gear) {
  proved require every each in @bookings { each.leaves_room(run.cell.row, run.span, rig) }

  claim @bookings == old @bookings + [run]
  claim every now: Instant {
    if are_spaced(old @bookings, rig, now) and run.pause >= rig.pause {
      are_spaced(@bookings, rig, now)
    }
  }

  @bookings.push(run)
}

// Books up to `wanted` exposures in the earliest parts of `periods` that are free and leave `rig`
// its gaps, and returns how many.
pub fn Schedule.book(
  edit self,
  cell: Cell,
  status: Status,
  exposure: Exposure,
  periods: [Span],
  wanted: Size,
  rig: Gear = Gear {},
) -> Size {
  claim result <= wanted
  claim @bookings.size >= old @bookings.size and @bookings[..old @bookings.size] == old @bookings
  claim every added in @bookings[old @bookings.size..] {
    added.cell == cell
      and added.status == status
      and added.exposure == exposure
      and any period in periods { is_inside(added.span, period) }
  }

  claim if not status.is_logged { logs(@bookings) == logs(old @bookings) }

  // Only good exposures add to progress, and only to their own row's.
  claim every row: Row {
    good_seconds(@bookings, row)
      == good_seconds(old @bookings, row)
        + if status == :good and row == cell.row { result * exposure } else { 0 }
  }

  claim every kind: Kind {
    seconds_in(@bookings, kind)
      == seconds_in(old @bookings, kind)
        + if kind == Kind { cell, status, exposure } { result * exposure } else { 0 }
  }

  // It stops short only when there's no room for another.
  claim if result < wanted {
    every slot: Span {
      if slot.seconds() == exposure and spans.holds(periods, slot) {
        is_crowded(@bookings, cell.row, slot, rig)
      }
    }
  }

  claim seconds_booked(@bookings[old @bookings.size..]) == result * exposure
  claim every now: Instant {
    if are_spaced(old @bookings, rig, now) { are_spaced(@bookings, rig, now) }
  }

  var booked = 0, open = @open_to(cell.row, periods, rig)
  while booked < wanted {
    invariant every piece in open { spans.holds(periods, piece) }
    invariant every piece in open {
      every each in @bookings { each.leaves_room(cell.row, piece, rig) }
    }

    invariant every slot: Span {
      if spans.holds(periods, slot) and not is_crowded(@bookings, cell.row, slot, rig) {
        spans.holds(open, slot)
      }
    }

    room = open.first_where(period => period.seconds() >= exposure) else break
    run = Kind { cell, status, exposure }.run_in(room, wanted - booked, rig.pause)
    @insert(run, rig)
    booked += run.count()
    open = spans.without(open, [run.span.widened(run.margin(cell.row, rig))])
  }

  booked
}

// Removes the bookings that pass the test, and returns them, earliest first.
pub fn Schedule.release(edit self, test: fn(Booking) -> Bool) -> List<Booking> {
  claim @bookings == (old @bookings).filter(each => not test(each))
  claim is_permutation(result, (old @bookings).filter(test))
  claim if result.all(each => not each.status.is_logged) { logs(@bookings) == logs(old @bookings) }

  proof if @bookings.all(each => not (each.status.is_logged and test(each))) {
    logs_outlast(@bookings, test)
  }

  released = @select(test)
  @bookings.retain(booking => not test(booking))
  released
}

// Releases all that a cell has, whether planned or logged.
pub fn Schedule.clear(edit self, cell: Cell) -> List<Booking> {
  claim @bookings == (old @bookings).filter(each => each.cell != cell)
  claim every each in result { (old @bookings).has(each) }

  @release(booking => booking.cell == cell)
}

// Like `release`, but only for planned exposures that haven't begun.
pub fn Schedule.release_upcoming(
  edit self,
  now: Instant,
  test: fn(Booking) -> Bool,
) -> List<Booking> {
  claim logs(@bookings) == logs(old @bookings)
  claim every each in result { each.is_to_begin(now) }
  claim plans_nothing_new(@bookings, old @bookings) and plans_nothing_new(result, old @bookings)
  claim every each in old @bookings { test(each) or @bookings.has(each) }
  claim every each in @bookings {
    each.status.is_logged or not test(each) or each.has_all_begun(now)
  }

  claim every each in @bookings { (old @bookings).has(each) or each.has_all_begun(now) }

  var released = List<Booking>()
  for booking in @release(
    each => not each.status.is_logged and each.span.end > now and test(each)
  ) {
    invariant logs(@bookings) == logs(old @bookings)

    prove not booking.status.is_logged
    (begun, upcoming) = booking.split(now)
    if begun is some(part) { @rebook_ignoring_gaps(part) }
    if upcoming is some(part) { released.push(part) }
  }

  released
}
