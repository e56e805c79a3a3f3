// Changes to her targets, goals, site and horizon, and the planned exposures that they rule out.
part of plan

pub fn Plan.add_target(edit self, name: Str, coordinates: Coordinates) -> TargetId {
  claim @stays_spaced(old self)
  claim if (old self).can_take_all_planned() { @can_take_all_planned() }
  claim @keeps_logs(old self)

  var id = 1
  while @targets.any(target => target.id == id) { id += 1 }
  @targets.push(Target { id, name, coordinates })
  id
}

pub fn Plan.change_target(
  edit self,
  id: TargetId,
  name: Str,
  coordinates: Coordinates,
  now: Instant,
) {
  claim if (old self).suits_gear(now) { @suits_gear(now) }
  claim @can_take_all_planned()
  claim @keeps_logs(old self)

  edit target = @targets[@position(id)]
  (target.name, target.coordinates) = (name, coordinates)
  @trim_planned()
  @clear_flips(now)
}

pub fn Plan.remove_target(edit self, id: TargetId) {
  claim @stays_spaced(old self)
  claim if (old self).can_take_all_planned() { @can_take_all_planned() }
  claim @schedule.bookings == (old @schedule.bookings).filter(each => each.cell.row.target != id)

  @targets.retain(target => target.id != id)
  @remove_cells(cell => cell.row.target == id)
}

// Adds the goal, or replaces the target's goal for that filter. Time that's planned and hasn't
// begun is divided into exposures of the new length, with pauses.
pub fn Plan.set_goal(edit self, id: TargetId, goal: Goal, now: Instant) {
  claim if (old self).suits_gear(now) { @suits_gear(now) }
  claim if (old self).can_take_all_planned() { @can_take_all_planned() }
  claim @keeps_logs(old self)

  edit goals = @targets[@position(id)].goals
  goals.retain(other => other.filter != goal.filter)
  goals.push(goal)
  goals.sort_by(each => Int(each.filter))

  row = Row { target: id, filter: goal.filter }
  stints = @stints(each => each.span.end > now)
  for booking in @withdraw(now, each => each.cell.row == row) {
    if booking.exposure == goal.exposure { @rebook_with_gaps(booking, booking.count()) }
  }

  for stint in stints {
    if stint.kind.cell.row == row and stint.kind.exposure != goal.exposure {
      @divide(stint, goal.exposure, now)
    }
  }
}

// Fills the released time of a line's exposures that haven't begun with exposures of a new length.
fn Plan.divide(edit self, stint: Stint, exposure: Exposure, now: Instant) {
  claim if (old self).can_take_all_planned() { @can_take_all_planned() }
  claim @keeps_logs(old self) and @stays_spaced(old self)

  Kind { cell, status, .. } = stint.kind
  if status.is_logged { return }

  first = stint.upcoming(now).first() else return
  time = Span { start: first.span.start, end: stint.span.end }
  periods = spans.within(@workable(NightSky(@site, cell.night), cell.row), time)
  _ = @schedule.book(cell, status, exposure, periods, time.seconds(), @gear)
}

pub fn Plan.remove_goal(edit self, row: Row) {
  claim @stays_spaced(old self)
  claim if (old self).can_take_all_planned() { @can_take_all_planned() }
  claim @schedule.bookings == (old @schedule.bookings).filter(each => each.cell.row != row)

  @targets[@position(row.target)].goals.retain(goal => goal.filter != row.filter)
  @remove_cells(cell => cell.row == row)
}

// Removes all that these cells have booked, and all that's kept in mind about them.
fn Plan.remove_cells(edit self, test: fn(Cell) -> Bool) {
  @former_plans.retain(booking => not test(booking.cell))
  @leftovers.retain(each => not test(each.cell))
  @forget_missed(test)
  _ = @schedule.release(booking => test(booking.cell))
}

pub fn Plan.set_site(edit self, site: Site, now: Instant) {
  claim if (old self).suits_gear(now) { @suits_gear(now) }
  claim @can_take_all_planned()
  claim @keeps_logs(old self)

  @site = site
  @trim_planned()
  @clear_flips(now)
}

pub fn Plan.set_obstacles(edit self, take obstacles: List<Obstacle>) {
  claim @stays_spaced(old self)
  claim @can_take_all_planned()
  claim @keeps_logs(old self)

  @obstacles = obstacles
  @trim_planned()
}

// Drops each planned exposure that's no longer in usable time. Logged ones are history, and stay.
pub fn Plan.trim_planned(edit self) {
  claim every now: Instant {
    if schedule.are_spaced(old @schedule.bookings, @gear, now) {
      schedule.are_spaced(@schedule.bookings, @gear, now)
    }
  } by {
    if schedule.are_spaced(old @schedule.bookings, @gear, now) {
      schedule.dropping_keeps_gaps(@schedule, old @schedule, @gear, now)
    }
  }

  claim schedule.plans_nothing_new(@schedule.bookings, old @schedule.bookings)
  claim @stays_spaced(old self) by { dropping_stays_spaced(self, old self) }
  claim @can_take_all_planned()
  claim @keeps_logs(old self)

  planned = @schedule.release(booking => not booking.status.is_logged)
  for night, bookings in planned.group_by(booking => booking.cell.night) {
    invariant @keeps_logs(old self) and @can_take_all_planned()
    invariant schedule.plans_nothing_new(@schedule.bookings, old @schedule.bookings)

    prove every each in bookings { planned.has(each) and each.cell.night == night }
    prove every each in bookings { (old @schedule.bookings).has(each) }
    night_sky = NightSky(@site, night)
    for booking in bookings {
      usable = @usable(night_sky, booking.cell.row.target, booking.cell.row.filter)
      for run in booking.runs_inside(usable) { @schedule.rebook_ignoring_gaps(run) }
    }
  }
}
