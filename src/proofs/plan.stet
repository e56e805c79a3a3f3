// Lemmas about a plan, and terms that only its private helpers' claims use.
part of plan

// What's been added can only take slots, and fill goals.
pub proof fn adding_opens_nothing(after: Plan, before: Plan, now: Instant) {
  require after.adds_to(before)

  claim every cell: Cell {
    every slot: Span {
      if after.could_use(cell, slot, now) { before.could_use(cell, slot, now) }
    }
  }

  prove every row: Row { after.expected(row, now) >= before.expected(row, now) } by {
    spec added = after.schedule.bookings[before.schedule.bookings.size..]
    prove after.schedule.bookings == before.schedule.bookings + added
  }
}

// No other night has booked the second, and if the exposure is good, there's no cloud in it.
spec fn Plan.has_room(self, rest: Schedule, kind: Kind, time: Int) -> Bool {
  schedule.is_left_to(rest.bookings, kind.cell.night, time)
    and not (kind.status == :good and spans.covers(@clouds, time))
}

// The batch is for one of the night's logs, which can stay put or move to where there's room.
spec fn Plan.can_move(self, batch: Batch, rest: Schedule, night: Night, now: Instant) -> Bool {
  kind = batch.kind
  kind.status.is_logged
    and kind.cell.night == night
    and (any each in rest.bookings { each.kind() == kind })
    and every time: Int {
      if batch.allows(time) {
        (has_run_at(rest.bookings, kind, time) or @has_room(rest, kind, time))
          and (time < now or not logs_end_by(rest.bookings, now))
      }
    }
}

spec fn counts_logs(batches: [Batch], rest: Schedule, night: Night) -> Bool {
  every kind: Kind {
    seconds_wanted(batches, kind)
      == if kind.status.is_logged and kind.cell.night == night {
        seconds_in(rest.bookings, kind)
      } else {
        0
      }
  }
}

// Some exposures of these kinds may have been spoiled, and no log has changed in any other way.
spec fn spoils_among(after: Schedule, before: Schedule, kinds: [Kind]) -> Bool {
  schedule.only_spoils(after.bookings, before.bookings) and every kind: Kind {
    if kind.status == :good and not kinds.has(kind) {
      seconds_in(after.bookings, kind) == seconds_in(before.bookings, kind)
    }
  }
}

pub proof fn waiting_keeps_it_spaced(current: Plan, now: Instant, later: Instant) {
  claim if now <= later and current.suits_gear(now) { current.suits_gear(later) }
}

proof fn dropping_stays_spaced(after: Plan, before: Plan) {
  require schedule.plans_nothing_new(after.schedule.bookings, before.schedule.bookings)
  require after.gear == before.gear
    and identical(after.site, before.site)
    and identical(after.targets, before.targets)

  claim after.stays_spaced(before)

  prove every now: Instant {
    if before.suits_gear(now) { after.suits_gear(now) }
  } by {
    if before.suits_gear(now) {
      schedule.dropping_keeps_gaps(after.schedule, before.schedule, before.gear, now)
    }
  }
}

// Nothing has changed, except that some of the run's exposures may have been added.
spec fn Plan.adds_only(self, before: Plan, run: Booking) -> Bool {
  @adds_to(before)
    and every added in @schedule.bookings[before.schedule.bookings.size..] { added.follows(run, 0) }
}

// The same for the exposures of several runs, each this many seconds later.
spec fn Plan.adds_postponed(self, before: Plan, runs: [Booking], seconds: Int) -> Bool {
  @adds_to(before) and every added in @schedule.bookings[before.schedule.bookings.size..] {
    any run in runs { added.follows(run, seconds) }
  }
}

proof fn adding_parts(after: Plan, before: Plan, first: Plan, part: Booking, run: Booking) {
  require before.adds_only(first, run) and after.adds_to(before) and part.follows(run, 0)
  require every added in after.schedule.bookings[before.schedule.bookings.size..] {
    added.is_part_of(part)
  }

  claim after.adds_only(first, run)

  prove after.adds_only(before, part)
}

proof fn only_one_night_changes(
  after: Plan,
  cleared: Plan,
  before: Plan,
  planned: [Booking],
  night: Night,
  seconds: Int,
) {
  require after.adds_postponed(cleared, planned, seconds)
  require cleared.schedule.bookings == before.schedule.bookings.filter(
    each => not (each.cell.night == night and not each.status.is_logged)
  )
  require every each in planned { each.cell.night == night and not each.status.is_logged }

  claim after.schedule.bookings.filter(each => each.cell.night != night)
    == before.schedule.bookings.filter(each => each.cell.night != night)
  claim every row: Row {
    schedule.good_seconds(after.schedule.bookings, row)
      == schedule.good_seconds(before.schedule.bookings, row)
  }

  claim every kind: Kind {
    every time: Int {
      if kind.cell.night == night
          and not kind.status.is_logged
          and starts_one(after.schedule.bookings, kind, time) {
        starts_one(planned, kind, time - seconds)
      }
    }
  }

  spec added = after.schedule.bookings[cleared.schedule.bookings.size..]
  prove after.schedule.bookings == cleared.schedule.bookings + added
  prove every each in added { each.cell.night == night and not each.status.is_logged }
  prove added.filter(each => each.cell.night != night).is_empty()
  other_nights_outlast(before.schedule.bookings, night)
}

proof fn other_nights_outlast(bookings: [Booking], night: Night) {
  claim bookings
      .filter(each => not (each.cell.night == night and not each.status.is_logged))
      .filter(each => each.cell.night != night)
    == bookings.filter(each => each.cell.night != night)
}
