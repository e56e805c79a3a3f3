// The words in which claims speak of a plan. None of this is built into the program.
part of plan

// Each logged exposure is just as it was, and there are no others.
pub spec fn Plan.keeps_logs(self, before: Plan) -> Bool {
  schedule.logs(@schedule.bookings) == schedule.logs(before.schedule.bookings)
}

// The booking's time is dark, in view, far enough from the Moon and clear of clouds.
pub spec fn Plan.can_take(self, booking: Booking) -> Bool {
  Cell { row, night } = booking.cell
  spans.avoids(booking.span, @clouds) and any target in @targets {
    target.id == row.target
      and @site.can_photograph(night, @obstacles, target.coordinates, row.filter, booking.span)
  }
}

pub spec fn Plan.can_take_all_planned(self) -> Bool {
  every booking in @schedule.bookings { booking.status.is_logged or @can_take(booking) }
}

// Its pauses are long enough, and it's clear of its target's flips.
pub spec fn Plan.lets_run(self, booking: Booking) -> Bool {
  Cell { row, night } = booking.cell
  booking.pause >= @gear.pause
    and (@gear.flip == 0 or any target in @targets {
      target.id == row.target
        and @site.misses_flips(night, target.coordinates, @gear.flip, booking.span)
    })
}

// No planned exposure that's still to begin follows another planned one sooner than her gear
// allows, or overlaps its target's flip.
pub spec fn Plan.suits_gear(self, now: Instant) -> Bool {
  schedule.are_spaced(@schedule.bookings, @gear, now) and every booking in @schedule.bookings {
    if booking.is_to_begin(now) { @lets_run(booking) }
  }
}

// Whatever the time, it suits her gear if `before` did.
pub spec fn Plan.stays_spaced(self, before: Plan) -> Bool {
  every now: Instant {
    if before.suits_gear(now) { @suits_gear(now) }
  }
}

// The row's seconds that are good, or planned for a night that isn't over.
pub spec fn Plan.expected(self, row: Row, now: Instant) -> Int {
  schedule.good_seconds(@schedule.bookings, row)
    + seconds_planned(@schedule.bookings, @site, row, now)
}

spec fn seconds_planned(bookings: [Booking], site: Site, row: Row, now: Instant) -> Int {
  bookings.sum(each => {
    if each.cell.row == row
        and not each.status.is_logged
        and now < site.noon(each.cell.night) + 86_400 {
      each.exposed()
    } else {
      0
    }
  })
}

// The cell's row needs another exposure, and could take it in `slot` if the telescope were free.
pub spec fn Plan.could_use(self, cell: Cell, slot: Span, now: Instant) -> Bool {
  target = @targets.first_where(each => each.id == cell.row.target) else return false
  goal = target.goals.first_where(each => each.filter == cell.row.filter) else return false
  @expected(cell.row, now) < goal.wanted
    and slot.start >= now
    and slot.seconds() == goal.exposure
    and spans.avoids(slot, @clouds)
    and not @is_near_leftover(cell.row, slot)
    and @site.misses_flips(cell.night, target.coordinates, @gear.flip, slot)
    and @site.can_photograph(cell.night, @obstacles, target.coordinates, cell.row.filter, slot)
}

// An exposure of this row in `slot` would be too near to time that a log rounded off.
pub spec fn Plan.is_near_leftover(self, row: Row, slot: Span) -> Bool {
  any each in @leftovers {
    gap = @gear.gap(each.cell.row, row)
    gap > 0 and each.span.start < slot.end + gap and slot.start < each.span.end + gap
  }
}

// Bookings may have been added, and nothing else has changed.
pub spec fn Plan.adds_to(self, before: Plan) -> Bool {
  identical(self, Plan { ..before, schedule: @schedule })
    and before.schedule.bookings.is_prefix_of(@schedule.bookings)
}
