// Records what came of a cell, and gathers what decides where its night's logs can go.
part of plan

// Why an outcome can't be logged. The numbers are how many exposures did fit.
pub type LogError = night_to_come | too_many_good(Size) | too_many_taken(Size)

// Records what came of a cell, in place of what was planned or logged there before. Exposures that
// aren't over, or weren't when she was `asked`, stay planned unless a log takes some of their time.
// Other cells' logs may move, and their plans give way. Until the night is over, planned exposures
// that it leaves out are missed.
pub fn Plan.log(
  edit self,
  night_sky: NightSky,
  row: Row,
  outcome: Outcome,
  now: Instant,
  asked: Instant? = none,
) {
  claim schedule.plans_nothing_new(@schedule.bookings, old @schedule.bookings)
  claim @stays_spaced(old self) by { dropping_stays_spaced(self, old self) }

  claim if fails { identical(self, old self) }

  // The cell adds its good exposures to the row's other nights, however many were spoiled.
  claim if succeeds {
    schedule.good_seconds(@schedule.bookings, row)
      == schedule.good_seconds_elsewhere(old @schedule.bookings, Cell {
        row,
        night: night_sky.night,
      }) + outcome.good * outcome.exposure
  }

  // The cell has just the good and the spoiled exposures that she gave.
  claim if succeeds {
    every kind: Kind {
      if kind.status.is_logged and kind.cell == Cell { row, night: night_sky.night } {
        seconds_in(@schedule.bookings, kind) == outcome.seconds(kind)
      }
    }
  }

  // No other cell gains or loses a good or a spoiled exposure.
  claim every kind: Kind {
    if kind.status.is_logged and kind.cell != Cell { row, night: night_sky.night } {
      schedule.seconds_in(@schedule.bookings, kind)
        == schedule.seconds_in(old @schedule.bookings, kind)
    }
  }

  // An exposure that can't have ended yet is never logged.
  claim if succeeds {
    schedule.is_over(@schedule.bookings, Cell { row, night: night_sky.night }, now)
  }

  claim if logs_end_by(old @schedule.bookings, now) { logs_end_by(@schedule.bookings, now) }
  claim if (old self).can_take_all_planned() { @can_take_all_planned() }

  // Nothing that was due is still planned for the cell, so it can't be offered again.
  claim if succeeds {
    every each in @schedule.bookings {
      if each.cell == Cell { row, night: night_sky.night } and not each.status.is_logged {
        each.span.start + each.exposure > min(asked else now, now)
      }
    }
  }

  // What she misses was planned for this cell and was due.
  claim if succeeds {
    every each in @missed {
      if each.cell == Cell { row, night: night_sky.night } {
        each.span.end <= now and any earlier in old @schedule.bookings { each.is_part_of(earlier) }
      } else {
        (old @missed).has(each)
      }
    }
  }

  if now < night_sky.window.start { fail LogError.night_to_come }

  cell = Cell { row, night: night_sky.night }
  counted = min(asked else now, now)
  replaced = @bookings_in(cell)
  logged = @schedule_with_log(night_sky, cell, outcome, counted, now)

  // These two go by what was offered, so they need the schedule as it was.
  @carry_missed(cell, outcome, counted, is_night_over: night_sky.is_over(now))
  @carry_leftovers(cell, outcome, counted)
  @schedule = logged
  @keep_former_plans(replaced)
}

// The schedule with this outcome in place of all that the cell had, except for planned exposures
// that weren't over when hers were `counted`. It fails if the night has no room for the outcome.
fn Plan.schedule_with_log(
  self,
  night_sky: NightSky,
  cell: Cell,
  outcome: Outcome,
  counted: Instant,
  now: Instant,
) -> Schedule {
  proved require cell.night == night_sky.night

  claim if succeeds {
    schedule.plans_nothing_new(result.bookings, @schedule.bookings)
  }

  claim if succeeds {
    every kind: Kind {
      if kind.status.is_logged {
        seconds_in(result.bookings, kind)
          == if kind.cell == cell {
            outcome.seconds(kind)
          } else {
            seconds_in(@schedule.bookings, kind)
          }
      }
    }
  }

  claim if succeeds {
    schedule.good_seconds(result.bookings, cell.row)
      == schedule.good_seconds_elsewhere(@schedule.bookings, cell) + outcome.good * outcome.exposure
  }

  claim if succeeds { schedule.is_over(result.bookings, cell, now) }
  claim if succeeds and logs_end_by(@schedule.bookings, now) { logs_end_by(result.bookings, now) }
  claim if succeeds {
    every each in result.bookings {
      if each.cell == cell and not each.status.is_logged {
        each.span.start + each.exposure > counted
      }
    }
  }

  var draft = copy @schedule
  earlier = draft.clear(cell)
  slots = @slots(cell, earlier, outcome.exposure, counted)
  night_packing = @packing(night_sky, cell, outcome.exposure, earlier, slots, draft, now)
  layout =
    night_packing.layout(outcome.good, outcome.spoiled) else fail refusal(night_packing, outcome)
  spec cleared = draft.bookings
  draft.adopt(cell.night, layout)
  prove every kind: Kind {
    if kind.status.is_logged {
      seconds_in(draft.bookings, kind)
        == if kind.cell == cell { outcome.seconds(kind) } else { seconds_in(cleared, kind) }
    }
  }

  proof schedule.progress_gains(draft.bookings, cleared, Kind {
    cell,
    status: :good,
    exposure: outcome.exposure,
  })

  prove every each in draft.bookings { has_run_at(draft.bookings, each.kind(), each.span.end - 1) }
  prove schedule.is_over(draft.bookings, cell, now)
  prove if logs_end_by(@schedule.bookings, now) { logs_end_by(draft.bookings, now) }

  for booking in earlier {
    if not booking.status.is_logged and booking.unfinished(counted) is some(rest) {
      draft.rebook_ignoring_gaps(rest)
    }
  }

  draft
}

fn refusal(night_packing: Packing, outcome: Outcome) -> LogError {
  good = packing.most(0, outcome.good, count => night_packing.layout(count, 0) is not none)
  if good < outcome.good { return :too_many_good(good) }

  spoiled = packing.most(0, outcome.spoiled, count => night_packing.layout(good, count) is not none)
  :too_many_taken(good + spoiled)
}

// Keeps in mind the planned ones among these bookings, if some of their time has been freed.
fn Plan.keep_former_plans(edit self, bookings: [Booking]) {
  freed = bookings.filter(each => {
    not each.status.is_logged and @schedule.free([each.span]).any(span => each.is_exposing_in(span))
  })

  @former_plans = freed + @former_plans
}

// Gathers what decides where a night's logs can go, if this cell's takes the place of `earlier`.
// `rest` is the schedule without those, and `slots` is when they had exposures of this length.
fn Plan.packing(
  self,
  night_sky: NightSky,
  cell: Cell,
  exposure: Exposure,
  earlier: [Booking],
  slots: [Booking],
  rest: Schedule,
  now: Instant,
) -> Packing {
  proved require cell.night == night_sky.night

  claim result.good.kind == Kind { cell, status: :good, exposure }
  claim result.spoiled.kind == Kind { cell, status: :spoiled, exposure }
  claim every time: Int {
    if result.good.allows(time) { time < now and @has_room(rest, result.good.kind, time) }
  }

  claim every time: Int {
    if result.spoiled.allows(time) { time < now and @has_room(rest, result.spoiled.kind, time) }
  }

  claim counts_logs(result.others, rest, cell.night)
  claim every batch in result.others { @can_move(batch, rest, cell.night, now) }

  // Exposures go in the cell's own time first, and then in any other that was free and usable. She
  // is the judge of whether the Moon spoiled them, so moonlit time will do as a last resort.
  leftovers = @leftover_time(cell)
  held = spans.before(spans.joined(schedule.spans_of(earlier + slots) + leftovers), now)
  former = @former_plans.filter(booking => booking.cell == cell)
  clear = spans.joined(@clear_time(earlier) + leftovers)
    + @clear_time(former)
    + @usable(night_sky, cell.row.target, cell.row.filter)
  good = Kind { cell, status: :good, exposure }
  spoiled = Kind { cell, status: :spoiled, exposure }
  has_pauses = (earlier + former).any(booking => booking.pause > 0)
  paced = (slots + former).filter(booking => has_pauses and booking.exposure == exposure)
  Packing {
    good: Batch.open(good, @room(night_sky, rest, good, held, now), clear, paced),
    spoiled: Batch.open(
      spoiled,
      @room(night_sky, rest, spoiled, held, now),
      held + schedule.spans_of(former),
      paced,
    ),
    others: @batches(night_sky, rest, now),
    planned: rest.select(
      booking => booking.cell.night == cell.night and not booking.status.is_logged
    ),
  }
}

fn Plan.clear_time(self, bookings: [Booking]) -> List<Span> {
  schedule.spans_of(bookings.flat_map(booking => booking.runs_outside(@clouds)))
}

// A batch for each kind of exposure that `rest` has logged on this night.
fn Plan.batches(self, night_sky: NightSky, rest: Schedule, now: Instant) -> List<Batch> {
  claim counts_logs(result, rest, night_sky.night)
  claim every batch in result { @can_move(batch, rest, night_sky.night, now) }

  logged =
    rest.select(booking => booking.cell.night == night_sky.night and booking.status.is_logged)
  groups = logged.group_by(booking => booking.kind())
  var batches = List<Batch>()
  for kind, runs in groups {
    invariant every each: Kind {
      seconds_wanted(batches, each) == if _rest.has(each) { 0 } else { seconds_in(logged, each) }
    }

    invariant every batch in batches { @can_move(batch, rest, night_sky.night, now) }

    prove runs == logged.filter(each => each.kind() == kind)
    prove every each in runs {
      rest.bookings.has(each)
        and each.kind() == kind
        and each.status.is_logged
        and each.cell.night == night_sky.night
    }

    prove runs[0].kind() == kind
    held = schedule.spans_of(logged.filter(booking => booking.cell == kind.cell))
    prove if logs_end_by(rest.bookings, now) {
      every span in held { span.end <= now }
    }

    room = @room(night_sky, rest, kind, held, now)
    batches.push(Batch {
      kind,
      count: schedule.count_of(runs),
      room,
      likely: schedule.spans_of(runs),
      paced: if runs.any(run => run.pause > 0) { runs } else { [] },
    })
  }

  batches
}

// All the time in which logged exposures could have been taken. It includes what their cell has
// `held`, since a tree that she entered later doesn't undo a log.
fn Plan.room(
  self,
  night_sky: NightSky,
  rest: Schedule,
  kind: Kind,
  held: [Span],
  now: Instant,
) -> List<Span> {
  proved require kind.cell.night == night_sky.night

  claim every time: Int {
    if spans.covers(result, time) {
      @has_room(rest, kind, time) and (time < now or spans.covers(held, time))
    }
  }

  in_view = night_sky.usable(@obstacles, @target(kind.cell.row.target).coordinates, none)

  // After a change of site, another night's log can reach into this one.
  elsewhere = rest.bookings.filter(booking => booking.cell.night != night_sky.night)
  periods = spans.without(
    spans.joined(spans.before(in_view, now) + copy held),
    schedule.spans_of(elsewhere),
  )
  if kind.status is :good { spans.without(periods, @clouds) } else { periods }
}
