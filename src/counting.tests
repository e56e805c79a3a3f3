// Spreads runs into single exposures for the other tests. It steps through each run's time, and
// uses none of the program's own counting, so that a slip there can't be in both.
import ./schedule { Booking }
import ./spans { Span }

// Each exposure as a booking of its own.
pub fn one_by_one(runs: [Booking]) -> List<Booking> {
  var found = List<Booking>()
  for run in runs {
    for start in run.span.start..run.span.end by run.exposure + run.pause {
      found.push(Booking { ..run, span: Span { start, end: start + run.exposure } })
    }
  }

  found
}

// The time of each exposure.
pub fn exposures(runs: [Booking]) -> List<Span> { one_by_one(runs).map(each => each.span) }
