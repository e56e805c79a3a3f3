// Finds times for a night's logged exposures. A log says how many she took and never when, so these
// are estimates. README.md gives the rule and its limit.
import ./gear { Gear }
import ./schedule { Booking, Kind, Schedule, has_run_at, seconds_in }
import ./spans { Delay, Span, covers }

// Logged exposures that are alike. `room` is all the time in which they could have been taken, and
// `likely` is where to try them before anything is moved, best first. If they were taken with
// pauses, `paced` has the runs whose times they'd keep.
pub data Batch {
  kind: Kind,
  count: Size,
  room: List<Span>,
  likely: List<Span>,
  paced: List<Booking> = [],
}

// A batch that's being entered, and has no count yet. It tries `best` before the rest of its room.
pub fn Batch.open(kind: Kind, room: [Span], best: [Span], paced: [Booking]) -> Batch {
  claim result.kind == kind
  claim every time: Int { result.allows(time) == covers(room, time) }

  likely = best.flat_map(period => spans.within(room, period)) + copy room
  Batch { kind, count: 0, room, likely, paced }
}

pub spec fn seconds_wanted(batches: [Batch], kind: Kind) -> Int {
  batches.sum(batch => if batch.kind == kind { batch.count * kind.exposure } else { 0 })
}

pub spec fn Batch.allows(self, time: Int) -> Bool { covers(@room, time) or covers(@likely, time) }

pub spec fn allows(batches: [Batch], kind: Kind, time: Int) -> Bool {
  any batch in batches { batch.kind == kind and batch.allows(time) }
}

pub spec fn keeps_to(layout: Schedule, batches: [Batch]) -> Bool {
  every kind: Kind {
    every time: Int {
      if has_run_at(layout.bookings, kind, time) { allows(batches, kind, time) }
    }
  }
}

// The layout has all of the batches' exposures and no others, each in time that its batch can use.
pub spec fn lays_out(layout: Schedule, batches: [Batch]) -> Bool {
  keeps_to(layout, batches) and every kind: Kind {
    seconds_in(layout.bookings, kind) == seconds_wanted(batches, kind)
  }
}

// One cell's log, whose counts are still open, and the rest of its night.
pub data Packing { good: Batch, spoiled: Batch, others: List<Batch>, planned: List<Booking> }

pub spec fn Packing.batches(self, good: Size, spoiled: Size) -> [Batch] {
  @others + [Batch { ..@good, count: good }, Batch { ..@spoiled, count: spoiled }]
}

// Returns all the night's logs, with these counts for the open one, or none if they don't fit.
pub fn Packing.layout(self, good: Size, spoiled: Size) -> Schedule? {
  claim if result is some(layout) { lays_out(layout, @batches(good, spoiled)) }

  entered = [Batch { ..@good, count: good }, Batch { ..@spoiled, count: spoiled }]
  if entered.any(batch => batch.count > spans.exposures_in(batch.room, batch.kind.exposure)) {
    return none
  }

  batches = @others + entered.filter(batch => batch.count > 0)
  prove every kind: Kind {
    seconds_wanted(batches, kind) == seconds_wanted(@batches(good, spoiled), kind)
  }

  prove every kind: Kind {
    every time: Int {
      if allows(batches, kind, time) { allows(@batches(good, spoiled), kind, time) }
    }
  }

  plans = schedule.spans_of(@planned)

  // If this log has more than its timetable did, she was quicker, so it's shown with no pauses.
  unmoved = in_place(batches, plans, batches.size) else in_place(batches, plans, @others.size)
  if unmoved is some(layout) and @displaced(layout) == 0 { return unmoved }

  if plans.is_empty() { return afresh(batches) else in_place(batches, plans, 0) }

  around_plans = batches.map(batch => Batch { ..batch, room: spans.without(batch.room, plans) })
  prove every kind: Kind {
    seconds_wanted(around_plans, kind) == seconds_wanted(batches, kind)
  }

  prove every kind: Kind {
    every time: Int {
      if allows(around_plans, kind, time) { allows(batches, kind, time) }
    }
  }

  if afresh(around_plans) is some(layout) { return layout }

  // This one is laid out as if nothing were planned, so a plan can never be why a log is refused.
  moved = afresh(batches).map(layout => off_plans(layout, batches, plans))
  [unmoved, moved].filter_map(layout => layout).min_by(layout => @displaced(layout))
    else in_place(batches, plans, 0)
}

// How many planned exposures lose their time to a layout.
fn Packing.displaced(self, layout: Schedule) -> Int {
  @planned.sum(booking => {
    booking.count() - schedule.count_of(booking.runs_inside(layout.free([booking.span])))
  })
}

// Returns the highest count from `low` to `high` that fits, supposing that `low` does.
pub fn most(low: Size, high: Size, fits: fn(Size) -> Bool) -> Size {
  claim if low <= high { low <= result <= high }

  if fits(high) { return high }

  var enough = low, too_many = high
  while too_many - enough > 1 {
    middle = enough + (too_many - enough) / 2
    if fits(middle) { enough = middle } else { too_many = middle }
  }

  enough
}

// The first `paced` batches keep their pauses. The others close up, so that pauses never block a
// log.
fn in_place(batches: [Batch], plans: [Span], paced: Size) -> Schedule? {
  claim if result is some(layout) { lays_out(layout, batches) }

  var layout = Schedule()
  for at, batch in batches {
    invariant keeps_to(layout, batches)

    added = if at < paced and not batch.paced.is_empty() {
      add_paced(edit layout, batch, plans)
    } else {
      add(edit layout, batch.kind, spans.without(batch.likely, plans) + batch.likely, batch.count)
    }

    if added < batch.count { return none }
  }

  layout
}

// Adds as many of a batch as can have the very times of its `paced` runs, and returns how many.
fn add_paced(edit layout: Schedule, batch: Batch, plans: [Span]) -> Size {
  claim result <= batch.count
  claim every each: Kind {
    seconds_in(layout.bookings, each)
      == seconds_in(old layout.bookings, each)
        + if each == batch.kind { result * each.exposure } else { 0 }
  }

  claim every each: Kind {
    every time: Int {
      if has_run_at(layout.bookings, each, time) {
        has_run_at(old layout.bookings, each, time)
          or (each == batch.kind and covers(batch.room, time))
      }
    }
  }

  room = spans.without(batch.room, plans)
  var added = 0
  for slot in batch.paced {
    for run in slot.runs_inside(layout.free(room)) {
      added += add(edit layout, batch.kind, [run.span], batch.count - added, run.pause)
    }
  }

  added
}

// The batch with the least room goes first, into the time that the rest need least. Ties are broken
// by row, so that the order in which she entered the logs plays no part.
fn afresh(batches: [Batch]) -> Schedule? {
  claim if result is some(layout) { lays_out(layout, batches) }

  queue = batches.sorted_by(batch => {
    row = batch.kind.cell.row
    (batch.room_seconds(), row.target, Int(row.filter), Int(batch.kind.status))
  })

  var layout = Schedule()
  for at, batch in queue {
    invariant keeps_to(layout, batches)

    var left = batch.count
    pieces = by_demand(layout.free(batch.room), queue[at + 1..])
    for count in 1..pieces.size + 1 {
      invariant keeps_to(layout, batches)
      invariant every kind: Kind {
        seconds_in(layout.bookings, kind)
          == seconds_wanted(queue[..at], kind)
            + if kind == batch.kind { (batch.count - left) * kind.exposure } else { 0 }
      }

      // What's left over of one piece can share an exposure with the next.
      left -= add(edit layout, batch.kind, spans.joined(pieces[..count]), left)
      if left == 0 { break }
    }

    if left > 0 { return none }
  }

  layout
}

// Moves exposures out of planned time, for as long as there's free time for one of them.
fn off_plans(crowded: Schedule, batches: [Batch], plans: [Span]) -> Schedule {
  claim if lays_out(crowded, batches) { lays_out(result, batches) }

  var layout = copy crowded, has_moved = true
  while has_moved {
    has_moved = false
    for batch in batches {
      if step_off_plans(layout, batch, plans) is some(moved) { (layout, has_moved) = (moved, true) }
    }
  }

  layout
}

// Returns the layout with more of this batch in free time, or none if that can't be done.
fn step_off_plans(layout: Schedule, batch: Batch, plans: [Span]) -> Schedule? {
  claim if result is some(moved) {
    every kind: Kind {
      seconds_in(moved.bookings, kind) == seconds_in(layout.bookings, kind)
    }
  }

  claim if result is some(moved) {
    every kind: Kind {
      every time: Int {
        if has_run_at(moved.bookings, kind, time) {
          has_run_at(layout.bookings, kind, time)
            or (kind == batch.kind and covers(batch.room, time))
        }
      }
    }
  }

  runs = layout.select(booking => booking.kind() == batch.kind)
  harmless = schedule.spans_of(runs.flat_map(run => run.runs_outside(plans)))
  in_the_way = spans.without(schedule.spans_of(runs), harmless)
  free = layout.free(spans.without(batch.room, plans))
  if in_the_way.is_empty() or spans.exposures_in(free, batch.kind.exposure) == 0 { return none }

  prove every each in harmless {
    any run in runs { spans.is_inside(each, run.span) }
  }

  prove every each in in_the_way {
    any run in runs { spans.is_inside(each, run.span) }
  }

  prove every each in free { spans.holds(batch.room, each) }
  var moved = copy layout
  count = schedule.count_of(moved.release(booking => booking.kind() == batch.kind))
  prove count * batch.kind.exposure == seconds_in(layout.bookings, batch.kind)
  prove every run in runs { layout.bookings.has(run) and run.kind() == batch.kind }
  prove every time: Int {
    if covers(harmless, time) or covers(in_the_way, time) {
      has_run_at(layout.bookings, batch.kind, time)
    }
  }

  prove every time: Int {
    if covers(free, time) { covers(batch.room, time) }
  }

  if add(edit moved, batch.kind, harmless + free + in_the_way, count) < count { return none }
  moved
}

// Cuts `periods` wherever a rival's room starts or ends, and puts the least needed piece first.
fn by_demand(periods: [Span], rivals: [Batch]) -> List<Span> {
  claim every piece in result { spans.holds(periods, piece) }

  all = rivals.flat_map(rival => rival.room) + copy periods
  var edges = all.flat_map(span => [span.start, span.end])
  edges.sort()
  edges.dedup()

  var pieces = List<(F64, Span)>()
  for at in 1..edges.size {
    (start, end) = (edges[at - 1], edges[at])
    if periods.any(period => period.start <= start and end <= period.end) {
      pieces.push((rivals.sum(rival => rival.demand(start)), Span { start, end }))
    }
  }

  pieces.sorted_by(piece => piece.0).map(piece => piece.1)
}

fn Batch.room_seconds(self) -> Int { @room.sum(period => period.seconds()) }

// How much of a moment this batch would use, if it were spread evenly over its room.
fn Batch.demand(self, moment: Int) -> F64 {
  if not @room.any(period => period.has(moment)) { return 0.0 }
  F64(@count * @kind.exposure) / F64(@room_seconds())
}

fn add(edit layout: Schedule, kind: Kind, periods: [Span], wanted: Size, pause: Delay = 0) -> Size {
  claim result <= wanted
  claim every each: Kind {
    seconds_in(layout.bookings, each)
      == seconds_in(old layout.bookings, each)
        + if each == kind { result * kind.exposure } else { 0 }
  }

  claim every each: Kind {
    every time: Int {
      if has_run_at(layout.bookings, each, time) {
        has_run_at(old layout.bookings, each, time) or (each == kind and covers(periods, time))
      }
    }
  }

  layout.book(kind.cell, kind.status, kind.exposure, periods, wanted, Gear { pause })
}
