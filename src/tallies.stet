// Compares the logs of two plans, so that she can be told what going from one to the other costs.
import ./schedule { Booking, Cell, Kind, seconds_in }

// The cell's good or spoiled exposures differ. When those were doesn't matter, since that's only an
// estimate.
pub spec fn counts_differ(before: [Booking], after: [Booking], cell: Cell) -> Bool {
  any kind: Kind {
    kind.cell == cell
      and kind.status.is_logged
      and seconds_in(before, kind) != seconds_in(after, kind)
  }
}

pub fn changed_logs(before: [Booking], after: [Booking]) -> Set<Cell> {
  claim every cell: Cell { result.has(cell) == counts_differ(before, after, cell) }

  (had, has) = (tally(before), tally(after))
  kinds = had.keys() + has.keys()
  Set.of(kinds.filter(kind => had.get(kind) != has.get(kind)).map(kind => kind.cell))
}

// The seconds of each kind of exposure that's logged.
fn tally(bookings: [Booking]) -> Map<Kind, Int> {
  claim every kind: Kind {
    seconds = if kind.status.is_logged { seconds_in(bookings, kind) } else { 0 }
    if result.get(kind) is some(found) { found == seconds and found > 0 } else { seconds == 0 }
  }

  var seconds = Map<Kind, Int>()
  for booking in bookings {
    if booking.status.is_logged {
      seconds.get_or_insert(booking.kind(), 0) += booking.seconds()
    }
  }

  seconds
}
