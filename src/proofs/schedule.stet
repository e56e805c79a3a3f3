// Lemmas about lists of bookings.
part of schedule

proof fn logs_outlast(bookings: [Booking], test: fn(Booking) -> Bool) {
  require every each in bookings { not (each.status.is_logged and test(each)) }

  claim logs(bookings.filter(each => not test(each))) == logs(bookings)
}

// A row's progress is made up of its kinds' seconds, so it can't rise unless one of those does.
pub proof fn progress_follows_kinds(after: [Booking], before: [Booking], row: Row) {
  require every kind: Kind {
    if kind.status == :good { seconds_in(after, kind) <= seconds_in(before, kind) }
  }

  claim good_seconds(after, row) <= good_seconds(before, row)
  decreases after.size

  if after.first() is some(first) {
    set_aside(after, first.kind(), row)
    progress_follows_kinds(other_kinds(after, first.kind()), other_kinds(before, first.kind()), row)
  }
}

pub proof fn progress_gains(after: [Booking], before: [Booking], gainer: Kind) {
  require gainer.status == :good
  require every kind: Kind {
    if kind.status == :good and kind != gainer {
      seconds_in(after, kind) == seconds_in(before, kind)
    }
  }

  claim good_seconds(after, gainer.cell.row) - good_seconds(before, gainer.cell.row)
    == seconds_in(after, gainer) - seconds_in(before, gainer)

  set_aside(after, gainer, gainer.cell.row)
  progress_follows_kinds(other_kinds(after, gainer), other_kinds(before, gainer), gainer.cell.row)
  progress_follows_kinds(other_kinds(before, gainer), other_kinds(after, gainer), gainer.cell.row)
}

spec fn other_kinds(bookings: [Booking], kind: Kind) -> [Booking] {
  bookings.filter(each => each.kind() != kind)
}

proof fn set_aside(bookings: [Booking], kind: Kind, row: Row) {
  claim good_seconds(bookings, row)
    == good_seconds(other_kinds(bookings, kind), row)
      + if kind.status == :good and kind.cell.row == row { seconds_in(bookings, kind) } else { 0 }
  claim every each: Kind {
    seconds_in(other_kinds(bookings, kind), each)
      == if each == kind { 0 } else { seconds_in(bookings, each) }
  }

  claim if bookings.any(each => each.kind() == kind) {
    other_kinds(bookings, kind).size < bookings.size
  }
}

pub proof fn same_logs(after: [Booking], before: [Booking]) {
  require logs(after) == logs(before)

  claim every kind: Kind {
    if kind.status.is_logged { seconds_in(after, kind) == seconds_in(before, kind) }
  }

  claim every each in after {
    if each.status.is_logged { before.has(each) }
  }

  prove every kind: Kind {
    if kind.status.is_logged { seconds_in(logs(after), kind) == seconds_in(after, kind) }
  }
}

proof fn strides_keep_phase(start: Int, count: Int, stride: Int) {
  require stride > 0

  claim (start + count * stride).floor_mod(stride) == start.floor_mod(stride)
}

pub proof fn adding_keeps(after: [Booking], before: [Booking]) {
  require before.is_prefix_of(after)

  claim every each: Booking {
    if each.is_kept_in(before) { each.is_kept_in(after) }
  }
}

proof fn parts_are_a_pause_apart(earlier: Booking, later: Booking) {
  require earlier.exposure == later.exposure and earlier.pause == later.pause
  require earlier.phase() == later.phase() and earlier.span.end <= later.span.start

  claim earlier.span.end + earlier.pause <= later.span.start

  spec stride = earlier.stride()
  same_phase(later.span.start, earlier.span.end + earlier.pause, stride)
}

proof fn same_phase(a: Int, b: Int, stride: Int) {
  require stride > 0 and a.floor_mod(stride) == b.floor_mod(stride)

  claim b <= a or b >= a + stride
}

// Dropping exposures can't bring two closer together.
pub proof fn dropping_keeps_gaps(after: Schedule, before: Schedule, rig: Gear, now: Instant) {
  require plans_nothing_new(after.bookings, before.bookings)
    and are_spaced(before.bookings, rig, now)

  claim are_spaced(after.bookings, rig, now)

  prove every later in after.bookings {
    every earlier in after.bookings {
      if later.is_to_begin(now)
          and not earlier.status.is_logged
          and earlier.span.end <= later.span.start {
        earlier.span.end + rig.gap(earlier.cell.row, later.cell.row) <= later.span.start
      }
    }
  } by {
    if earlier.exposure == later.exposure
        and earlier.pause == later.pause
        and earlier.phase() == later.phase()
        and earlier.span.end <= later.span.start {
      parts_are_a_pause_apart(earlier, later)
    }
  }
}

proof fn shift_follows(later: Booking, earlier: Booking, seconds: Int) {
  require later.kind() == earlier.kind() and later.pause == earlier.pause
  require later.span.start == earlier.span.start + seconds
    and later.span.end == earlier.span.end + seconds

  claim later.follows(earlier, seconds)
}

proof fn one_follows(alone: Booking, run: Booking, at: Int) {
  require alone.kind() == run.kind() and 0 <= at < run.count()
  require alone.span.start == run.span.start + at * run.stride()
    and alone.span.seconds() == run.exposure

  claim alone.follows(run, 0) and is_inside(alone.span, run.span)

  strides_keep_phase(run.span.start, at, run.stride())
  prove every time: Int {
    if alone.starts_one_at(time) { time == alone.span.start }
  }
}

pub proof fn parts_follow(part: Booking, whole: Booking) {
  about part.follows(whole, 0)

  claim if part.is_part_of(whole) { part.follows(whole, 0) }
}

pub proof fn shifts_add_up(last: Booking, middle: Booking, first: Booking, seconds: Int) {
  about last.follows(middle, 0), middle.follows(first, seconds)

  claim if last.follows(middle, 0) and middle.follows(first, seconds) {
    last.follows(first, seconds)
  }
}

pub proof fn parts_start_alike(part: Booking, whole: Booking) {
  require part.is_part_of(whole)

  claim every time: Int {
    if part.starts_one_at(time) { whole.starts_one_at(time) }
  }
}
