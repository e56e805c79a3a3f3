// The planned exposures that were due, and that a log left out. They hold no time, and are only
// kept in case she puts their night back.
part of plan

type Missed = Booking where not it.status.is_logged

// The cell's latest planned exposures that are over, as many whole ones as the outcome falls short
// of the offer.
fn Plan.left_out(self, cell: Cell, outcome: Outcome, now: Instant) -> List<Missed> {
  offer = @offer(cell, now)
  var shortfall = offer.taken_seconds() - outcome.taken_seconds(), missed = List<Missed>()
  for booking in reverse @bookings_in(cell) {
    if booking.status.is_logged { continue }

    due = booking.taken(now) else continue
    (earlier, latest) = due.cut(due.count() - shortfall / due.exposure)
    if latest is some(run) {
      missed.push(run)
      shortfall -= run.seconds()
    }

    if earlier is not none { break }
  }

  missed
}

pub fn Plan.count_missed(self, test: fn(Cell) -> Bool) -> Int {
  @missed.sum(run => if test(run.cell) { run.count() } else { 0 })
}

// The night's missed exposures that wouldn't be over if they were put back, at their old times.
pub fn Plan.to_make_up(self, night: Night, minutes: MinutesLate, now: Instant) -> List<Booking> {
  claim every run in result {
    run.cell.night == night and any each in @missed { run.is_part_of(each) }
  }

  var runs = List<Booking>()
  for each in @missed {
    if each.cell.night == night and each.unfinished(now - minutes * 60) is some(run) {
      runs.push(run)
    }
  }

  runs
}

// Both lists, earliest first. A run with no pauses that a log cut in two is made whole, or it would
// be two lines of the timetable.
fn rejoined(missed: [Booking], planned: [Booking]) -> List<Booking> {
  var runs = copy planned
  for run in missed {
    if run.pause == 0
        and runs.find_where(
          rest => rest.kind() == run.kind() and rest.pause == 0 and rest.span.start == run.span.end
        ) is some(at) {
      runs[at] = Booking { ..run, span: Span { start: run.span.start, end: runs[at].span.end } }
    } else {
      runs.push(run)
    }
  }

  runs.sorted_by(run => run.span.start)
}

pub fn Plan.forget_missed(edit self, test: fn(Cell) -> Bool) {
  claim identical(self, Plan { ..old self, missed: @missed })
  claim @missed == (old @missed).filter(each => not test(each.cell))

  @missed.retain(each => not test(each.cell))
}
