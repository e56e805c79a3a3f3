// The ways of booking a planned run again, once it has been released. To *rebook* never moves an
// exposure: each has the time that it's given, or is dropped. Only two things move one. New gear
// makes it *slide* later, and `l` *postpones* it, which is what the screen calls putting it back.
part of schedule

// Books those of a released booking's exposures whose time is still free, however near to others.
pub fn Schedule.rebook_ignoring_gaps(edit self, booking: Booking) {
  claim every each in @bookings { (old @bookings).has(each) or each.is_part_of(booking) }
  claim (old @bookings).is_prefix_of(@bookings)
  claim if not booking.status.is_logged { logs(@bookings) == logs(old @bookings) }
  claim if not booking.status.is_logged { has_same_logs(@bookings, old @bookings) }

  @bookings.extend(booking.runs_inside(@free([booking.span])))
}

// For a run that has all begun. It needs no gap before it, but leaves `rig` its gap before what's
// still to come.
pub fn Schedule.rebook_with_gap_after(edit self, run: Booking, rig: Gear, now: Instant) {
  proved require not run.status.is_logged and run.has_all_begun(now)

  claim (old @bookings).is_prefix_of(@bookings) and logs(@bookings) == logs(old @bookings)
  claim every added in @bookings[old @bookings.size..] { added.is_part_of(run) }
  claim if are_spaced(old @bookings, rig, now) { are_spaced(@bookings, rig, now) }

  ahead = @bookings.filter(each => each.span.end > now)
  near = ahead.map(each => each.span.widened(each.margin(run.cell.row, rig)))
  for part in run.runs_outside(near) { @rebook_ignoring_gaps(part) }
}

// Books up to `wanted` of a released booking's exposures, from those that are free and leave `rig`
// its gaps on both sides.
pub fn Schedule.rebook_with_gaps(edit self, booking: Booking, wanted: Size, rig: Gear) {
  proved require not booking.status.is_logged

  claim (old @bookings).is_prefix_of(@bookings) and logs(@bookings) == logs(old @bookings)
  claim every each in @bookings { (old @bookings).has(each) or each.is_part_of(booking) }
  claim every added in @bookings[old @bookings.size..] { added.is_part_of(booking) }
  claim every now: Instant {
    if are_spaced(old @bookings, rig, now) and booking.pause >= rig.pause {
      are_spaced(@bookings, rig, now)
    }
  }

  var booked = 0
  while booked < wanted {
    run = booking.runs_inside(@open_to(booking.cell.row, [booking.span], rig)).first() else break
    part = run.cut(wanted - booked).0 else panic("some are wanted")
    @insert(part, rig)
    booked += part.count()
  }
}

// Moves each of a released run's exposures, in order, to the first time from its own that's in
// `periods` and leaves `rig` its gaps. Those that can't end by `end` are dropped.
pub fn Schedule.slide_later(edit self, run: Booking, periods: [Span], end: Instant, rig: Gear) {
  proved require not run.status.is_logged

  claim logs(@bookings) == logs(old @bookings)
  claim every each in @bookings {
    (old @bookings).has(each) or (each.kind() == run.kind() and spans.holds(periods, each.span))
  }

  claim every now: Instant {
    if are_spaced(old @bookings, rig, now) { are_spaced(@bookings, rig, now) }
  }

  var left: Booking? = run
  while left is some(rest) {
    invariant logs(@bookings) == logs(old @bookings)
    invariant every each in @bookings {
      (old @bookings).has(each) or (each.kind() == run.kind() and spans.holds(periods, each.span))
    }

    ahead = spans.within(periods, Span { start: rest.span.start, end })
    open = @open_to(run.cell.row, ahead, rig)
    room = open.first_where(period => period.seconds() >= run.exposure) else return

    // Those that are late close up, until they're back at their own times.
    late = room.start - rest.span.start
    pause = if late == 0 { max(run.pause, rig.pause) } else { rig.pause }
    var count = rest.count()
    if late > 0 and pause < run.pause { count = min(count, late.ceil_div(run.pause - pause)) }

    moved = run.kind().run_in(room, count, pause)
    prove spans.holds(periods, room)
    @insert(moved, rig)
    left = rest.cut(moved.count()).1
  }
}

// Makes each exposure of the planned runs that pass the test a booking of its own, so that the
// pauses between them are free.
pub fn Schedule.loosen(edit self, test: fn(Booking) -> Bool) {
  claim logs(@bookings) == logs(old @bookings) and plans_nothing_new(@bookings, old @bookings)
  claim every each in old @bookings { each.is_kept_in(@bookings) }

  runs = @release(each => not each.status.is_logged and each.pause > 0 and test(each))
  prove every each in runs {
    (old @bookings).has(each) and not each.status.is_logged and each.pause > 0
  }

  prove every later in 0..runs.size {
    every earlier in 0..later { are_apart(runs[earlier].span, runs[later].span) }
  }

  spec others = @bookings
  for at, run in runs {
    invariant logs(@bookings) == logs(old @bookings) and plans_nothing_new(@bookings, old @bookings)
    invariant others.is_prefix_of(@bookings)
    invariant every each in runs[..at] { each.is_kept_in(@bookings) }
    invariant every each in runs[at..] {
      every other in @bookings { are_apart(each.span, other.span) }
    }

    spec before = @bookings
    @scatter(run)
    proof adding_keeps(@bookings, before)
  }
}

fn Schedule.scatter(edit self, run: Booking) {
  proved require not run.status.is_logged and run.pause > 0
  proved require every each in @bookings { are_apart(each.span, run.span) }

  claim (old @bookings).is_prefix_of(@bookings) and logs(@bookings) == logs(old @bookings)
  claim every each in @bookings { (old @bookings).has(each) or each.is_part_of(run) }
  claim run.is_kept_in(@bookings)

  var left: Booking? = run
  while left is some(rest) {
    invariant if left is some(each) { each.is_part_of(run) and each.span.end == run.span.end }
    invariant every each in @bookings {
      (old @bookings).has(each)
        or (each.is_part_of(run) and each.span.end <= (left?.span.start else run.span.end))
    }

    invariant every time in run.span.start..(left?.span.start else run.span.end) {
      run.has_part_at(@bookings, time)
    }

    (some(first), later) = rest.cut(1) else panic("a run has an exposure")
    @bookings.push(first)
    left = later
  }
}
