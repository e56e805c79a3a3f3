// Keeps planned exposures as far apart as her gear needs, and out of their targets' flips.
part of plan

// Where a row's new exposures can go in what's left of the night, if nothing were planned.
fn Plan.to_come(self, workable: [Span], row: Row, now: Instant) -> List<Span> {
  claim every piece in result { piece.start >= now and spans.holds(workable, piece) }
  claim if spans.are_in_order(workable) {
    every slot: Span {
      if spans.holds(workable, slot)
          and slot.start >= now
          and not schedule.is_crowded(@schedule.bookings, row, slot, @gear)
          and not @is_near_leftover(row, slot) {
        spans.holds(result, slot)
      }
    }
  }

  last = workable.last() else return []
  if now >= last.end { return [] }

  ahead = spans.within(workable, Span { start: now, end: last.end })
  spans.without(ahead, @near_logs(row, Gear {}, now))
}

// The time that's too near to what's logged for an exposure of this row, where her gear needs a
// longer gap than `former` did. What a log rounded off was taken too.
fn Plan.near_logs(self, row: Row, former: Gear, now: Instant) -> List<Span> {
  claim every slot: Span {
    if not schedule.is_crowded(@schedule.bookings, row, slot, @gear)
        and not @is_near_leftover(row, slot) {
      spans.avoids(slot, result)
    }
  }

  if @gear.is_as_quick_as(former) { return [] }

  var near = List<Span>()
  for each in @schedule.bookings {
    if each.span.end + spans.longest_delay <= now or not each.status.is_logged { continue }
    gap = @gear.gap(each.cell.row, row)
    if gap > former.gap(each.cell.row, row) { near.push(each.span.widened(gap)) }
  }

  for each in @leftovers {
    gap = @gear.gap(each.cell.row, row)
    if gap > former.gap(each.cell.row, row) { near.push(each.span.widened(gap)) }
  }

  near
}

// Whether another of the row's exposures could be planned in these periods.
pub fn Plan.can_assign(self, workable: [Span], row: Row, now: Instant) -> Bool {
  (periods, exposure) = (@to_come(workable, row, now), @goal(row).exposure)
  spans.exposures_in(@schedule.open_to(row, periods, @gear), exposure) > 0
    or @schedule.bookings.any(each => {
      each.has_room_for(row, exposure, @gear)
        and each.runs_inside(periods).any(it => it.count() > 1)
    })
}

// Frees the pauses of these nights' planned runs, where another exposure would fit in them. A run
// keeps its pauses when her gear gets quicker, so they can be longer than it needs.
pub fn Plan.open_pauses(edit self, first: Night, count: Size, now: Instant) {
  claim identical(self, Plan { ..old self, schedule: @schedule }) and @keeps_logs(old self)
  claim if (old self).can_take_all_planned() { @can_take_all_planned() }
  claim @stays_spaced(old self) by { dropping_stays_spaced(self, old self) }
  claim schedule.plans_nothing_new(@schedule.bookings, old @schedule.bookings)
  claim every each in old @schedule.bookings { each.is_kept_in(@schedule.bookings) }

  @schedule.loosen(each => {
    each.pause > 2 * @gear.pause
      and each.span.end > now
      and nights.is_among(each.cell.night, first, count)
      and @targets.any(target => {
        target.goals.any(goal => each.has_room_for(target.row(goal), goal.exposure, @gear))
      })
  })
}

// Books up to `wanted` of a withdrawn run's exposures at their own times, but none that's now in
// another's way or too close to it.
fn Plan.rebook_with_gaps(edit self, booking: Booking, wanted: Size) {
  proved require not booking.status.is_logged

  claim @adds_to(old self) and @keeps_logs(old self)
  claim every added in @schedule.bookings[old @schedule.bookings.size..] {
    added.is_part_of(booking)
  }

  claim if (old self).can_take_all_planned() and @can_take(booking) { @can_take_all_planned() }
  claim if @lets_run(booking) { @stays_spaced(old self) }

  @schedule.rebook_with_gaps(booking, wanted, @gear)
}

pub fn Plan.set_gear(edit self, changed: Gear, now: Instant) {
  claim if (old self).suits_gear(now) { @suits_gear(now) }
  claim @gear == changed
  claim if changed.is_as_quick_as(old @gear) { @schedule.bookings == old @schedule.bookings }
  claim if (old self).can_take_all_planned() { @can_take_all_planned() }
  claim @keeps_logs(old self)

  if changed.is_as_quick_as(@gear) { @gear = changed } else { @respace(changed, now) }
}

// For a plan from a file, whose gear she may have changed in an editor.
pub fn Plan.suit_gear(edit self, now: Instant) {
  claim @suits_gear(now)
  claim if (old self).can_take_all_planned() { @can_take_all_planned() }
  claim @keeps_logs(old self)

  if @gear != Gear {} { @respace(@gear, now) }
}

// Takes up this gear. Each planned exposure that hasn't begun moves later as far as it has to, and
// is dropped if it would then end after its line of the timetable did.
fn Plan.respace(edit self, changed: Gear, now: Instant) {
  claim if (old self).can_take_all_planned() { @can_take_all_planned() }
  claim @keeps_logs(old self) and @gear == changed and @suits_gear(now)

  runs = @stints(each => each.span.end > now)
    .flat_map(stint => stint.upcoming(now).map(run => (run, stint.span.end)))
    .filter(((run, _)) => not run.status.is_logged)
  _ = @withdraw(now, _ => true)
  former = replace(edit @gear, changed)
  for night, moves in runs.group_by(((run, _)) => run.cell.night) {
    prove every each in moves { runs.has(each) and each.0.cell.night == night }
    night_sky = NightSky(@site, night)
    for (run, end) in moves {
      invariant if (old self).can_take_all_planned() { @can_take_all_planned() }
      invariant @keeps_logs(old self) and @suits_gear(now)

      row = run.cell.row
      periods = spans.without(@workable(night_sky, row), @near_logs(row, former, now))
      @schedule.slide_later(run, periods, end, @gear)
    }
  }
}

// Drops each planned exposure that hasn't begun, and that its target's flip now falls on.
fn Plan.clear_flips(edit self, now: Instant) {
  claim if schedule.are_spaced(old @schedule.bookings, @gear, now) { @suits_gear(now) }
  claim if (old self).can_take_all_planned() { @can_take_all_planned() }
  claim @keeps_logs(old self)

  var met = List<Booking>()
  for at, booking in @schedule.bookings {
    invariant every each in @schedule.bookings[..at] {
      each.status.is_logged or met.has(each) or each.pause < @gear.pause or @lets_run(each)
    }

    if not booking.status.is_logged and @meets_flip(booking) { met.push(booking) }
  }

  flipped = @withdraw(now, each => met.has(each))
  spec was_spaced = schedule.are_spaced(old @schedule.bookings, @gear, now)
  proof if was_spaced {
    schedule.dropping_keeps_gaps(@schedule, old @schedule, @gear, now)
  }

  prove if was_spaced {
    every each in flipped { each.pause >= @gear.pause }
  }

  for booking in flipped {
    invariant @keeps_logs(old self) and if was_spaced { @suits_gear(now) }

    for run in booking.runs_outside(@flips(booking.cell)) {
      invariant if (old self).can_take_all_planned() { @can_take_all_planned() }
      invariant @keeps_logs(old self) and if was_spaced { @suits_gear(now) }

      prove if was_spaced { @lets_run(run) }
      @rebook_with_gaps(run, run.count())
    }
  }
}

fn Plan.meets_flip(self, booking: Booking) -> Bool {
  claim result or booking.pause < @gear.pause or @lets_run(booking)

  flips = @flips(booking.cell)
  flips.any(flip => flip.overlaps(booking.span))
}
