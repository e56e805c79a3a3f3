// Changes to logged exposures: spoiling some, or giving a night's new times.
part of schedule

// Releases the exposures of a good kind, and the spoiled ones of the same log.
pub fn Schedule.release_log(edit self, good: Kind) -> List<Booking> {
  proved require good.status == :good

  claim every each in @bookings { (old @bookings).has(each) and each.kind() != good }
  claim every each in result { (old @bookings).has(each) }
  claim every each in result { each.kind() == good or each.kind() == good.spoiled() }
  claim every kind: Kind {
    seconds_in(@bookings, kind)
      == if kind == good or kind == good.spoiled() { 0 } else { seconds_in(old @bookings, kind) }
  }

  claim seconds_in(result, good) == seconds_in(old @bookings, good)
  claim seconds_in(result, good.spoiled()) == seconds_in(old @bookings, good.spoiled())
  claim every later in 0..result.size {
    every earlier in 0..later { are_apart(result[earlier].span, result[later].span) }
  }

  claim every each in result {
    every other in @bookings { are_apart(each.span, other.span) }
  }

  @release(booking => booking.kind() == good or booking.kind() == good.spoiled())
}

// Leaves a log's exposures where they are, with none that's good under a cloud. A log doesn't say
// which were spoiled, so those that it has are taken to be the clouded ones. Otherwise a cloud that
// she had already allowed for would cost her twice.
pub fn Schedule.spoil(edit self, good: Kind, clouds: [Span]) {
  proved require good.status == :good

  claim regrades(@bookings, old @bookings, good)
  claim seconds_in(@bookings, good) <= seconds_in(old @bookings, good)
  claim every each in @bookings {
    if each.kind() == good {
      spans.avoids(each.span, clouds)
    } else {
      each.status == :spoiled or (old @bookings).has(each)
    }
  }

  claim every now: Instant {
    if logs_end_by(old @bookings, now) { logs_end_by(@bookings, now) }
  }

  var left = @count(good)
  logged = @release_log(good)
  for at, booking in logged {
    invariant left >= 0
      and seconds_in(@bookings, good) + left * good.exposure == seconds_in(old @bookings, good)
    invariant seconds_in(@bookings, good) + seconds_in(@bookings, good.spoiled())
      == seconds_in(logged[..at], good) + seconds_in(logged[..at], good.spoiled())

    invariant every each in logged[at..] {
      every other in @bookings { are_apart(each.span, other.span) }
    }

    left -= @grade(good, booking, clouds, left)
  }
}

// Books a released run again, with up to `wanted` of its exposures that avoid the clouds good, and
// the others spoiled. Returns how many are good.
fn Schedule.grade(edit self, good: Kind, run: Booking, clouds: [Span], wanted: Size) -> Size {
  proved require good.status == :good
  proved require run.kind() == good or run.kind() == good.spoiled()
  proved require every each in @bookings { are_apart(each.span, run.span) }

  claim result <= wanted
  claim every kind: Kind {
    seconds_in(@bookings, kind)
      == seconds_in(old @bookings, kind)
        + if kind == good {
          result * good.exposure
        } else if kind == good.spoiled() {
          run.exposed() - result * good.exposure
        } else {
          0
        }
  }

  claim every each in @bookings {
    (old @bookings).has(each)
      or (is_inside(each.span, run.span)
        and (each.kind() == good.spoiled()
          or (each.kind() == good and spans.avoids(each.span, clouds))))
  }

  var left: Booking? = run, kept = 0
  while left is some(rest) {
    invariant if left is some(each) { each.is_part_of(run) and each.span.end == run.span.end }
    invariant every kind: Kind {
      seconds_in(@bookings, kind)
        == seconds_in(old @bookings, kind)
          + if kind == good {
            kept * good.exposure
          } else if kind == good.spoiled() {
            run.exposed() - (left?.exposed() else 0) - kept * good.exposure
          } else {
            0
          }
    }

    invariant every each in @bookings {
      (old @bookings).has(each)
        or (is_inside(each.span, run.span)
          and each.span.end <= (left?.span.start else run.span.end)
          and (each.kind() == good.spoiled()
            or (each.kind() == good and spans.avoids(each.span, clouds))))
    }

    clear = if kept < wanted { rest.runs_outside(clouds).first() } else { none }
    is_good = clear?.span.start == rest.span.start
    count = match clear {
      some(first) if is_good => min(first.count(), wanted - kept)
      some(first) => (first.span.start - rest.span.start) / rest.stride()
      none => rest.count()
    }

    (some(part), later) = rest.cut(count) else panic("each turn takes an exposure")
    prove if is_good and clear is some(first) { part.span.end <= first.span.end }

    graded = Booking { ..part, status: if is_good { :good } else { :spoiled } }
    prove graded.exposed() == part.exposed()
    prove if is_good { spans.avoids(graded.span, clouds) }
    if is_good { kept += part.count() }
    @bookings.push(graded)
    left = later
  }

  kept
}

// Replaces a night's logs with those of `layout`. Planned exposures whose time they take are
// dropped.
pub fn Schedule.adopt(edit self, night: Night, layout: Schedule) {
  proved require every kind: Kind {
    every time: Int {
      if has_run_at(layout.bookings, kind, time) {
        kind.status.is_logged and kind.cell.night == night and is_left_to(@bookings, night, time)
      }
    }
  }

  claim every kind: Kind {
    if kind.status.is_logged {
      seconds_in(@bookings, kind)
        == seconds_in(if kind.cell.night == night { layout.bookings } else { old @bookings }, kind)
    }
  }

  claim every kind: Kind {
    every time: Int {
      if kind.status.is_logged and has_run_at(@bookings, kind, time) {
        has_run_at(
          if kind.cell.night == night { layout.bookings } else { old @bookings },
          kind,
          time,
        )
      }
    }
  }

  claim plans_nothing_new(@bookings, old @bookings)

  replaced = @release(booking => booking.cell.night == night)
  runs = layout.joined().bookings
  prove every run in runs { has_run_at(runs, run.kind(), run.span.start) }
  prove every run in runs {
    every other in @bookings { are_apart(run.span, other.span) }
  } by {
    prove are_apart(run.span, other.span)
      or has_run_at(runs, run.kind(), max(run.span.start, other.span.start))
  }

  spec elsewhere = @bookings
  prove every kind: Kind {
    seconds_in(elsewhere, kind)
      == if kind.cell.night == night { 0 } else { seconds_in(old @bookings, kind) }
  }

  prove every kind: Kind {
    if kind.cell.night != night { seconds_in(runs, kind) == 0 }
  }

  @bookings.extend(runs)

  spec entered = @bookings

  prove every kind: Kind {
    every time: Int {
      if has_run_at(entered, kind, time) {
        if kind.cell.night == night {
          has_run_at(runs, kind, time)
        } else {
          has_run_at(old @bookings, kind, time)
        }
      }
    }
  }

  for booking in replaced {
    invariant has_same_logs(@bookings, entered) and plans_nothing_new(@bookings, old @bookings)

    if not booking.status.is_logged { @rebook_ignoring_gaps(booking) }
  }
}

// The same exposures, earliest first, with runs of one kind that touch made one.
fn Schedule.joined(self) -> Schedule {
  claim every kind: Kind {
    seconds_in(result.bookings, kind) == seconds_in(@bookings, kind)
  }

  claim every kind: Kind {
    every time: Int {
      if has_run_at(result.bookings, kind, time) { has_run_at(@bookings, kind, time) }
    }
  }

  sorted = @bookings.sorted_by(booking => booking.span.start)

  var whole = List<Booking>()
  for at, booking in sorted {
    invariant every kind: Kind { seconds_in(whole, kind) == seconds_in(sorted[..at], kind) }
    invariant every kind: Kind {
      every time: Int {
        if has_run_at(whole, kind, time) { has_run_at(@bookings, kind, time) }
      }
    }

    invariant every each in whole {
      every later in sorted[at..] { each.span.end <= later.span.start }
    }

    if whole.last() is some(last) and last.joined_to(booking) is some(both) {
      whole[whole.size - 1] = both
    } else {
      whole.push(booking)
    }
  }

  Schedule { bookings: whole }
}
