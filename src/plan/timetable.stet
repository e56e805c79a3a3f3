// The lines of a night's timetable, and what her gear has to do between them.
part of plan

// A line of the timetable: runs of one kind, with only pauses between them.
pub data Stint { kind: Kind, span: Span, runs: List<Booking> }

// Its exposures that haven't begun.
fn Stint.upcoming(self, now: Instant) -> List<Booking> { @runs.filter_map(run => run.split(now).1) }

pub table Chore | label: Str {
  slew          | "slew"
  filter_change | "filter change"
  flip          | "meridian flip"
}

// The lines of the bookings that pass the test, earliest first. Only those can break a line.
pub fn Plan.stints(self, test: fn(Booking) -> Bool) -> List<Stint> {
  var stints = List<Stint>()
  for run in @schedule.select(test) {
    if edit stints.last() is some(stint) and @are_one_line(stint.runs[stint.runs.size - 1], run) {
      stint.span = Span { start: stint.span.start, end: run.span.end }
      stint.runs.push(run)
    } else {
      stints.push(Stint { kind: run.kind(), span: run.span, runs: [run] })
    }
  }

  stints
}

// The one rule for where a line ends. Runs of one kind are one line if there's no more than a pause
// between them, and no flip. It decides more than what's shown, since slower gear drops the
// exposures that would end after their line did.
fn Plan.are_one_line(self, earlier: Booking, later: Booking) -> Bool {
  pause = max(earlier.pause, later.pause)
  earlier.kind() == later.kind()
    and later.span.start - earlier.span.end <= pause
    and (pause > 0 or not @has_line_per_booking())
    and (later.status.is_logged or not @flips_between(later.cell, earlier.span, later.span))
}

// The rule's exception. With no gear, each booking that has no pauses is a line, even if it touches
// the next, so that a plan that doesn't use gear has the lines that it had before there was any.
//
// Cutting a run then makes a line too. Putting a night back mustn't do that, so it books each run
// whole when this is true, and it mends the cut that a log made with `rejoined`.
fn Plan.has_line_per_booking(self) -> Bool { @gear == Gear {} }

// Both lists, earliest first. Where a log cut a run in two, what she missed is joined to the rest
// again, so that it's one line whatever her gear.
fn rejoined(missed: [Booking], planned: [Booking]) -> List<Booking> {
  claim every run in result {
    any each in missed + planned { each.kind() == run.kind() }
  }

  claim every kind: Kind {
    every time: Int {
      if starts_one(result, kind, time) {
        starts_one(missed, kind, time) or starts_one(planned, kind, time)
      }
    }
  }

  var runs = copy planned
  for run in missed {
    invariant every kind: Kind {
      every time: Int {
        if starts_one(runs, kind, time) {
          starts_one(missed, kind, time) or starts_one(planned, kind, time)
        }
      }
    }

    if run.pause == 0
        and runs.find_where(rest => rest.span.start == run.span.end) is some(at)
        and run.joined_to(runs[at]) is some(whole) {
      runs[at] = whole
    } else {
      runs.push(run)
    }
  }

  runs.sorted_by(run => run.span.start)
}

fn Plan.flips_between(self, cell: Cell, earlier: Span, later: Span) -> Bool {
  @flips(cell).any(flip => earlier.end <= flip.start and flip.end <= later.start)
}

// What has to be done between two lines, and the seconds that each takes. A log needs nothing, and
// nor does a line that was left no time for it, by a log or by beginning before her gear changed.
pub fn Plan.chores(self, earlier: Stint, later: Stint) -> List<(Chore, Delay)> {
  if later.kind.status.is_logged { return [] }

  (from, to) = (earlier.kind.cell.row, later.kind.cell)
  gap = later.span.start - earlier.span.end
  var chores = List<(Chore, Delay)>()
  if from.target != to.row.target and 0 < @gear.slew <= gap { chores.push((:slew, @gear.slew)) }
  if from.filter != to.row.filter and 0 < @gear.filter_change <= gap {
    chores.push((:filter_change, @gear.filter_change))
  }

  stays = from.target == to.row.target and @flips_between(to, earlier.span, later.span)
  if stays or @flips(to).any(flip => flip.end == later.span.start) {
    chores.push((:flip, @gear.flip))
  }

  chores
}
