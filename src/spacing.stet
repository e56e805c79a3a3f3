// Keeps planned exposures as far apart as her gear needs, and out of their targets' flips.
part of plan

// Where a row's new exposures can go in what's left of the night, if nothing were planned.
fn Plan.to_come(self, workable: [Span], row: Row, now: Instant) -> List<Span> {
  last = workable.last() else return []
  if now >= last.end { return [] }

  ahead = spans.within(workable, Span { start: now, end: last.end })
  spans.without(ahead, @near_logs(row, Gear {}, now))
}

// The time that's too near to what's logged for an exposure of this row, where her gear needs a
// longer gap than `former` did. What a log rounded off was taken too.
fn Plan.near_logs(self, row: Row, former: Gear, now: Instant) -> List<Span> {
  recent = @schedule.bookings
    .filter(each => each.span.end + spans.longest_delay > now and each.status.is_logged)
    .map(each => (each.cell.row, each.span))
  (recent + @leftovers.map(each => (each.cell.row, each.span))).filter_map(((other, span)) => {
    gap = @gear.gap(other, row)
    if gap > former.gap(other, row) { span.widened(gap) } else { none }
  })
}

// Whether another of the row's exposures could be planned in these periods.
pub fn Plan.can_assign(self, workable: [Span], row: Row, now: Instant) -> Bool {
  open = @schedule.open_to(row, @to_come(workable, row, now), @gear)
  spans.exposures_in(open, @goal(row).exposure) > 0
}

// Puts back a released run's exposures, but for those that are now in another's way or too close.
fn Plan.put_back(edit self, booking: Booking) {
  _ = @schedule.restore_some(booking, booking.count(), @gear)
}
