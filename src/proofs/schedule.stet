// Lemmas about lists of bookings.
part of schedule

proof fn logs_outlast(bookings: [Booking], test: fn(Booking) -> Bool) {
  require every each in bookings { not (each.status.is_logged and test(each)) }

  claim logs(bookings.filter(each => not test(each))) == logs(bookings)
}

// A row's progress is made up of its kinds' seconds, so it can't rise unless one of those does.
pub proof fn progress_follows_kinds(after: [Booking], before: [Booking], row: Row) {
  require every kind: Kind {
    if kind.status == :good { seconds_in(after, kind) <= seconds_in(before, kind) }
  }

  claim good_seconds(after, row) <= good_seconds(before, row)
  decreases after.size

  if after.first() is some(first) {
    set_aside(after, first.kind(), row)
    set_aside(before, first.kind(), row)
    progress_follows_kinds(other_kinds(after, first.kind()), other_kinds(before, first.kind()), row)
  }
}

pub proof fn progress_gains(after: [Booking], before: [Booking], gainer: Kind) {
  require gainer.status == :good
  require every kind: Kind {
    if kind.status == :good and kind != gainer {
      seconds_in(after, kind) == seconds_in(before, kind)
    }
  }

  claim good_seconds(after, gainer.cell.row) - good_seconds(before, gainer.cell.row)
    == seconds_in(after, gainer) - seconds_in(before, gainer)

  set_aside(after, gainer, gainer.cell.row)
  progress_follows_kinds(other_kinds(after, gainer), other_kinds(before, gainer), gainer.cell.row)
  progress_follows_kinds(other_kinds(before, gainer), other_kinds(after, gainer), gainer.cell.row)
}

spec fn other_kinds(bookings: [Booking], kind: Kind) -> [Booking] {
  bookings.filter(each => each.kind() != kind)
}

proof fn set_aside(bookings: [Booking], kind: Kind, row: Row) {
  claim good_seconds(bookings, row)
    == good_seconds(other_kinds(bookings, kind), row)
      + if kind.status == :good and kind.cell.row == row { seconds_in(bookings, kind) } else { 0 }
  claim every each: Kind {
    seconds_in(other_kinds(bookings, kind), each)
      == if each == kind { 0 } else { seconds_in(bookings, each) }
  }

  claim if bookings.any(each => each.kind() == kind) {
    other_kinds(bookings, kind).size < bookings.size
  }
}

pub proof fn same_logs(after: [Booking], before: [Booking]) {
  require logs(after) == logs(before)

  claim every kind: Kind {
    if kind.status.is_logged { seconds_in(after, kind) == seconds_in(before, kind) }
  }

  claim every each in after {
    if each.status.is_logged { before.has(each) }
  }

  prove every kind: Kind {
    if kind.status.is_logged { seconds_in(logs(after), kind) == seconds_in(after, kind) }
  }
}
