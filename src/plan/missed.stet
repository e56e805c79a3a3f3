// The planned exposures that were due, and that a log left out. They hold no time, and are only
// kept in case she puts their night back.
part of plan

type Missed = Booking where not it.status.is_logged

// Keeps in mind what this outcome leaves out, in place of what the cell's earlier log did. A night
// that's over can't be put back, so nothing of it is missed.
fn Plan.carry_missed(edit self, cell: Cell, outcome: Outcome, now: Instant, is_night_over: Bool) {
  @forget_missed(each => each == cell)
  if not is_night_over { @missed += @left_out(cell, outcome, now) }
}

// The cell's latest planned exposures that are over, as many whole ones as the outcome falls short
// of the offer.
fn Plan.left_out(self, cell: Cell, outcome: Outcome, now: Instant) -> List<Missed> {
  claim every run in result {
    run.cell == cell
      and run.span.end <= now
      and any each in @schedule.bookings { run.is_part_of(each) }
  }

  // With what she logged, they never come to more than was offered.
  claim result.is_empty()
    or schedule.seconds_booked(result) + outcome.taken_seconds()
      <= @offer(cell, now).taken_seconds()

  offer = @offer(cell, now)
  var shortfall = offer.taken_seconds() - outcome.taken_seconds(), missed = List<Missed>()
  for booking in reverse @bookings_in(cell) {
    invariant every run in missed {
      run.cell == cell
        and run.span.end <= now
        and any each in @schedule.bookings { run.is_part_of(each) }
    }

    invariant shortfall
      == offer.taken_seconds() - outcome.taken_seconds() - schedule.seconds_booked(missed)
    invariant missed.is_empty() or shortfall >= 0

    prove @schedule.bookings.has(booking) and booking.cell == cell
    if booking.status.is_logged { continue }

    due = booking.taken(now) else continue
    (earlier, latest) = due.cut_last(shortfall)
    if latest is some(run) {
      prove run.is_part_of(booking) and run.span.end <= now
      prove run.exposed() <= shortfall
      missed.push(run)
      shortfall -= run.seconds()
    }

    if earlier is not none { break }
  }

  missed
}

pub fn Plan.count_missed(self, test: fn(Cell) -> Bool) -> Int {
  @missed.sum(run => if test(run.cell) { run.count() } else { 0 })
}

// The night's missed exposures that wouldn't be over if they were put back, at their old times.
pub fn Plan.to_make_up(self, night: Night, minutes: MinutesLate, now: Instant) -> List<Booking> {
  claim every run in result { run.cell.night == night and not run.status.is_logged }

  claim every kind: Kind {
    every time: Int {
      if starts_one(result, kind, time) { starts_one(@missed, kind, time) }
    }
  }

  var runs = List<Booking>()
  for each in @missed {
    if each.cell.night == night and each.unfinished(now - minutes * 60) is some(run) {
      proof schedule.parts_start_alike(run, each)
      runs.push(run)
    }
  }

  runs
}

pub fn Plan.forget_missed(edit self, test: fn(Cell) -> Bool) {
  claim identical(self, Plan { ..old self, missed: @missed })
  claim @missed == (old @missed).filter(each => not test(each.cell))

  @missed.retain(each => not test(each.cell))
}
