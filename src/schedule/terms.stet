// The words in which claims speak of bookings. None of this is built into the program.
part of schedule

// The seconds that an outcome has of one of its cell's logged kinds.
pub spec fn Outcome.seconds(self, kind: Kind) -> Int {
  if kind.exposure != @exposure { return 0 }
  @exposure * if kind.status == :good { @good } else { @spoiled }
}

pub spec fn Booking.exposed(self) -> Int {
  opaque

  claim @exposure <= result <= @span.end - @span.start
  claim if @pause == 0 { result == @span.end - @span.start }

  (@span.end - @span.start + @pause) / (@exposure + @pause) * @exposure
}

// Runs with the same stride and phase have their exposures at the same times.
pub spec fn Booking.phase(self) -> Int {
  opaque

  @span.start.floor_mod(@exposure + @pause)
}

// Each of its exposures is one of `whole`'s.
pub spec fn Booking.is_part_of(self, whole: Booking) -> Bool {
  @cell == whole.cell
    and @status == whole.status
    and @exposure == whole.exposure
    and @pause == whole.pause
    and @phase() == whole.phase()
    and is_inside(@span, whole.span)
}

pub spec fn Booking.starts_one_at(self, time: Int) -> Bool {
  @span.start <= time < @span.end
    and time.floor_mod(@exposure + @pause) == @span.start.floor_mod(@exposure + @pause)
}

// Each of its exposures is one of `earlier`'s, but starts just this many seconds later.
pub spec fn Booking.follows(self, earlier: Booking, seconds: Int) -> Bool {
  opaque

  @kind() == earlier.kind() and every time: Int {
    if @starts_one_at(time) { earlier.starts_one_at(time - seconds) }
  }
}

pub spec fn Booking.has_all_begun(self, now: Instant) -> Bool { @span.end - @exposure < now }

// It's planned, and its last exposure hasn't begun.
pub spec fn Booking.is_to_begin(self, now: Instant) -> Bool {
  not @status.is_logged and not @has_all_begun(now)
}

// The bookings have all of this run's exposures. If it has pauses, it may be in several parts.
pub spec fn Booking.is_kept_in(self, bookings: [Booking]) -> Bool {
  bookings.has(self)
    or (@pause > 0 and every time in @span.start..@span.end { @has_part_at(bookings, time) })
}

// The second is in one of its parts, or in the pause after one.
pub spec fn Booking.has_part_at(self, bookings: [Booking], time: Int) -> Bool {
  any part in bookings {
    part.is_part_of(self) and part.span.start <= time < part.span.end + @pause
  }
}

pub spec fn seconds_booked(bookings: [Booking]) -> Int { bookings.sum(each => each.exposed()) }

pub spec fn good_seconds(bookings: [Booking], row: Row) -> Int {
  bookings.sum(each => {
    if each.cell.row == row and each.status == :good { each.exposed() } else { 0 }
  })
}

// What the cell's row has from its other nights.
pub spec fn good_seconds_elsewhere(bookings: [Booking], cell: Cell) -> Int {
  good_seconds(bookings.filter(each => each.cell != cell), cell.row)
}

// A kind has one exposure length, so this also says how many exposures it has.
pub spec fn seconds_in(bookings: [Booking], kind: Kind) -> Int {
  bookings.sum(each => {
    if each.cell == kind.cell and each.status == kind.status and each.exposure == kind.exposure {
      each.exposed()
    } else {
      0
    }
  })
}

pub spec fn is_busy(bookings: [Booking], span: Span) -> Bool {
  any each in bookings { each.span.overlaps(span) }
}

// A run of this kind has this second, in one of its exposures or in a pause between two.
pub spec fn has_run_at(bookings: [Booking], kind: Kind, time: Int) -> Bool {
  any each in bookings { each.kind() == kind and each.span.has(time) }
}

// An exposure of this kind starts in this second.
pub spec fn starts_one(bookings: [Booking], kind: Kind, time: Int) -> Bool {
  any each in bookings { each.kind() == kind and each.starts_one_at(time) }
}

// A log of this night may take the second, since no other night has booked it.
pub spec fn is_left_to(bookings: [Booking], night: Night, time: Int) -> Bool {
  every each in bookings { each.cell.night == night or not each.span.has(time) }
}

// Each planned exposure is one that `before` had.
pub spec fn plans_nothing_new(after: [Booking], before: [Booking]) -> Bool {
  every each in after {
    each.status.is_logged or any earlier in before { each.is_part_of(earlier) }
  }
}

pub spec fn logs(bookings: [Booking]) -> [Booking] {
  bookings.filter(each => each.status.is_logged)
}

// All that's logged for the cell has ended by `now`.
pub spec fn is_over(bookings: [Booking], cell: Cell, now: Instant) -> Bool {
  every each in bookings {
    if each.cell == cell and each.status.is_logged { each.span.end <= now }
  }
}

pub spec fn logs_end_by(bookings: [Booking], now: Instant) -> Bool {
  every each in bookings { not each.status.is_logged or each.span.end <= now }
}

pub spec fn has_same_logs(after: [Booking], before: [Booking]) -> Bool {
  (every row: Row { good_seconds(after, row) == good_seconds(before, row) })
    and (every kind: Kind {
      if kind.status.is_logged { seconds_in(after, kind) == seconds_in(before, kind) }
    })
    and every each in after {
      if each.status.is_logged { before.has(each) }
    }
}

// Only the log that has this good kind may have changed, and it has as many exposures as before.
pub spec fn regrades(after: [Booking], before: [Booking], good: Kind) -> Bool {
  seconds_in(after, good) + seconds_in(after, good.spoiled())
      == seconds_in(before, good) + seconds_in(before, good.spoiled())
    and every kind: Kind {
      if kind.status.is_logged and kind != good and kind != good.spoiled() {
        seconds_in(after, kind) == seconds_in(before, kind)
      }
    }
}

// Each log has as many exposures as before, and no more of them are good.
pub spec fn only_spoils(after: [Booking], before: [Booking]) -> Bool {
  every good: Kind {
    if good.status == :good {
      seconds_in(after, good) <= seconds_in(before, good)
        and seconds_in(after, good) + seconds_in(after, good.spoiled())
          == seconds_in(before, good) + seconds_in(before, good.spoiled())
    }
  }
}

pub spec fn has_nothing_good_in(bookings: [Booking], cloud: Span) -> Bool {
  every each in bookings { each.status != :good or are_apart(each.span, cloud) }
}

spec fn Booking.leaves_room(self, row: Row, span: Span, rig: Gear) -> Bool {
  @span.end + @margin(row, rig) <= span.start or span.end + @margin(row, rig) <= @span.start
}

// No planned exposure that's still to begin follows another sooner than `rig` allows.
pub spec fn are_spaced(bookings: [Booking], rig: Gear, now: Instant) -> Bool {
  every later in bookings {
    if later.is_to_begin(now) {
      later.pause >= rig.pause and every earlier in bookings {
        if not earlier.status.is_logged and earlier.span.end <= later.span.start {
          earlier.span.end + rig.gap(earlier.cell.row, later.cell.row) <= later.span.start
        }
      }
    }
  }
}

// An exposure of this row in `slot` would overlap the booking, or leave too short a gap.
pub spec fn Booking.crowds(self, row: Row, slot: Span, rig: Gear) -> Bool {
  gap = rig.gap(@cell.row, row)
  @span.start < slot.end + gap and slot.start < @span.end + gap
}

pub spec fn is_crowded(bookings: [Booking], row: Row, slot: Span, rig: Gear) -> Bool {
  any each in bookings { each.crowds(row, slot, rig) }
}
