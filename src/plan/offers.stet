// The time that has gone into a cell, which is what the log form offers and where a log is shown.
part of plan

// What the log form starts from: what's logged, and the planned exposures that are over.
pub fn Plan.offer(self, cell: Cell, now: Instant) -> Outcome {
  ended = @bookings_in(cell).filter_map(booking => booking.taken(now))
  spoiled = ended.filter(booking => booking.status is :spoiled)

  // A log has one exposure length. If the cell has several, the shortest leaves the least time out.
  exposure = ended.map(booking => booking.exposure).min() else @goal(cell.row).exposure
  Outcome {
    good: spans.exposures_in(@time_taken(cell, now), exposure),
    spoiled: spoiled.sum(booking => booking.seconds() / exposure),
    exposure,
  }
}

// The time that has gone into the cell's unspoiled exposures, whether or not they're logged yet.
fn Plan.time_taken(self, cell: Cell, now: Instant) -> List<Span> {
  @stretches(cell, @bookings_in(cell), now).map(runs => closed_up(runs))
}

// The unspoiled exposures among `own` that are over, and what the cell's log rounded off, in
// stretches that have nothing but pauses in them.
fn Plan.stretches(self, cell: Cell, own: [Booking], now: Instant) -> List<List<Booking>> {
  unspoiled = own.filter(each => each.status is not :spoiled).filter_map(each => each.taken(now))
  rounded_off = @leftover_time(cell).map(span => Booking { cell, status: :good, exposure: 1, span })

  var stretches = List<List<Booking>>()
  for run in (unspoiled + rounded_off).sorted_by(each => each.span.start) {
    if edit stretches.last() is some(runs) and @leads_into(runs[runs.size - 1], run) {
      runs.push(run)
    } else {
      stretches.push([run])
    }
  }

  stretches
}

// It goes by the later run's pause, since logging the earlier one can take its pauses out.
fn Plan.leads_into(self, earlier: Booking, later: Booking) -> Bool {
  if earlier.span.end >= later.span.start { return true }

  gap = Span { start: earlier.span.end, end: later.span.start }
  gap.seconds() <= later.pause and @schedule.free(spans.without([gap], @clouds)) == [gap]
}

// A stretch's time without its pauses. It ends where it did, so that it still leads into the next
// run.
fn closed_up(runs: [Booking]) -> Span {
  end = runs[runs.size - 1].span.end
  Span { start: end - schedule.seconds_of(runs), end }
}

// A cloud or another booking may have taken some of it since.
fn Plan.leftover_time(self, cell: Cell) -> List<Span> {
  kept = @leftovers.filter(each => each.cell == cell).map(each => each.span)
  @schedule.free(spans.without(kept, @clouds))
}

// When the cell's `own` bookings have exposures of this length, earliest first. Time that went into
// other lengths by `now` is closed up and divided, as it is for the offer.
fn Plan.slots(self, cell: Cell, own: [Booking], exposure: Exposure, now: Instant) -> List<Booking> {
  if not own.any(each => each.exposure == exposure) { return [] }

  spoiled = own.filter(each => each.status is :spoiled).map(each => List.filled(1, each))
  var slots = own
    .filter(each => not each.status.is_logged and each.exposure == exposure)
    .filter_map(each => each.unfinished(now))
  for runs in @stretches(cell, own, now) + spoiled {
    if runs.all(each => each.exposure == exposure) {
      slots.extend(runs)
    } else if schedule.seconds_of(runs) >= exposure {
      time = closed_up(runs)
      slots.push(
        Kind { cell, status: :good, exposure }.run(time.start, time.seconds() / exposure, 0)
      )
    }
  }

  slots.sorted_by(each => each.span.start)
}

// Keeps in mind what an accepted offer rounded off, or logging more often would cost her exposures.
fn Plan.carry_leftovers(edit self, cell: Cell, outcome: Outcome, now: Instant) {
  (offer, taken) = (@offer(cell, now), @time_taken(cell, now))
  @leftovers.retain(each => each.cell != cell)
  if outcome != offer { return }

  rest = spans.without(taken, spans.fit(taken, outcome.exposure, outcome.good))
  @leftovers += rest.map(span => Leftover { cell, span })
}
