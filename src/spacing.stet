// Keeps planned exposures as far apart as her gear needs, and out of their targets' flips.
part of plan

// Where a row's new exposures can go in what's left of the night, if nothing were planned.
fn Plan.to_come(self, workable: [Span], row: Row, now: Instant) -> List<Span> {
  last = workable.last() else return []
  if now >= last.end { return [] }

  ahead = spans.within(workable, Span { start: now, end: last.end })
  spans.without(ahead, @near_logs(row, Gear {}, now))
}

// The time that's too near to what's logged for an exposure of this row, where her gear needs a
// longer gap than `former` did. What a log rounded off was taken too.
fn Plan.near_logs(self, row: Row, former: Gear, now: Instant) -> List<Span> {
  if @gear.is_as_quick_as(former) { return [] }

  recent = @schedule.bookings
    .filter(each => each.span.end + spans.longest_delay > now and each.status.is_logged)
    .map(each => (each.cell.row, each.span))
  (recent + @leftovers.map(each => (each.cell.row, each.span))).filter_map(((other, span)) => {
    gap = @gear.gap(other, row)
    if gap > former.gap(other, row) { span.widened(gap) } else { none }
  })
}

// Whether another of the row's exposures could be planned in these periods.
pub fn Plan.can_assign(self, workable: [Span], row: Row, now: Instant) -> Bool {
  (periods, exposure) = (@to_come(workable, row, now), @goal(row).exposure)
  spans.exposures_in(@schedule.open_to(row, periods, @gear), exposure) > 0
    or @schedule.bookings.any(each => {
      each.has_room_for(row, exposure, @gear)
        and each.runs_inside(periods).any(it => it.count() > 1)
    })
}

// Frees the pauses of these nights' planned runs, where another exposure would fit in them. A run
// keeps its pauses when her gear gets quicker, so they can be longer than it needs.
pub fn Plan.open_pauses(edit self, first: Night, count: Size, now: Instant) {
  @schedule.loosen(each => {
    each.pause > 2 * @gear.pause
      and each.span.end > now
      and 0 <= time.days_between(first, each.cell.night) < count
      and @targets.any(target => {
        target.goals.any(goal => each.has_room_for(target.row(goal), goal.exposure, @gear))
      })
  })
}

// Puts back a released run's exposures, but for those that are now in another's way or too close.
fn Plan.put_back(edit self, booking: Booking) {
  _ = @schedule.restore_some(booking, booking.count(), @gear)
}

pub fn Plan.set_gear(edit self, changed: Gear, now: Instant) {
  claim if (old self).can_take_all_planned() { @can_take_all_planned() }
  claim @keeps_logs(old self)

  if changed.is_as_quick_as(@gear) { @gear = changed } else { @respace(changed, now) }
}

// For a plan from a file, whose gear she may have changed in an editor.
pub fn Plan.suit_gear(edit self, now: Instant) {
  claim if (old self).can_take_all_planned() { @can_take_all_planned() }
  claim @keeps_logs(old self)

  if @gear != Gear {} { @respace(@gear, now) }
}

// Takes up this gear. Each planned exposure that hasn't begun moves later as far as it has to, and
// is dropped if it would then end after its line of the timetable did.
fn Plan.respace(edit self, changed: Gear, now: Instant) {
  stints = @stints(each => each.span.end > now)
  _ = @schedule.release_upcoming(now, _ => true)
  former = replace(edit @gear, changed)
  for night, lines in stints.group_by(stint => stint.kind.cell.night) {
    night_sky = NightSky(@site, night)
    for stint in lines {
      row = stint.kind.cell.row
      periods = spans.without(@workable(night_sky, row), @near_logs(row, former, now))
      for run in stint.upcoming(now) { @schedule.delay(run, periods, stint.span.end, @gear) }
    }
  }
}

// Drops each planned exposure that hasn't begun, and that its target's flip now falls on.
fn Plan.clear_flips(edit self, now: Instant) {
  claim if (old self).can_take_all_planned() { @can_take_all_planned() }
  claim @keeps_logs(old self)

  before = copy self
  for booking in @schedule.release_upcoming(now, each => before.meets_flip(each)) {
    for run in booking.clear_runs(@flips(booking.cell)) { @put_back(run) }
  }
}

fn Plan.meets_flip(self, booking: Booking) -> Bool {
  @flips(booking.cell).any(flip => flip.overlaps(booking.span))
}
