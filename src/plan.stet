// All that she has entered, and the changes that she can make to it.
import json { Json }
import ./filters { Filter }
import ./horizon { Obstacle }
import ./nights { Night, NightSky, Site }
import ./schedule { Booking, Cell, Row, Schedule, Status, TargetId }
import ./sky { Coordinates }
import ./spans { Instant, Span }
import ./targets { Goal, Target }

pub type Plan {
  pub readonly site: Site,
  pub readonly obstacles: List<Obstacle> = [],
  pub readonly targets: List<Target> = [],
  pub readonly schedule: Schedule = Schedule.new(),
}

pub Plan is Json { is_saved = true }

pub fn Plan.new(site: Site) -> Plan { Plan { site } }

fn Plan.position(self, id: TargetId) -> Size {
  @targets.find_where(target => target.id == id) else panic("an id comes from this plan")
}

pub fn Plan.target(self, id: TargetId) -> read Target { @targets[@position(id)] }

pub fn Plan.goal(self, row: Row) -> Goal {
  @target(row.target).goal(row.filter) else panic("a row comes from this plan")
}

pub fn Plan.bookings_in(self, cell: Cell) -> List<Booking> {
  @schedule.select(booking => booking.cell == cell)
}

// The periods in which this target can be photographed. With no filter, the Moon is ignored.
pub fn Plan.usable(self, night_sky: NightSky, id: TargetId, filter: Filter?) -> List<Span> {
  require night_sky.site == @site

  night_sky.usable(@obstacles, @target(id).coordinates, filter)
}

// The seconds of good exposures that this row still lacks.
pub fn Plan.remaining(self, row: Row) -> Int { max(@goal(row).wanted - @schedule.progress(row), 0) }

// The seconds that are planned from tonight on. A past night that wasn't logged may have been
// cloudy, so nothing is expected of it.
pub fn Plan.planned(self, row: Row, now: Instant) -> Int {
  tonight = @site.night_at(now)
  schedule.seconds_of(@schedule.select(booking => {
    booking.cell.row == row
      and not booking.status.is_logged
      and not booking.cell.night.is_before(tonight)
  }))
}

// How many more exposures have to be planned for this row to be finished.
pub fn Plan.unplanned(self, row: Row, now: Instant) -> Size {
  max(@remaining(row) - @planned(row, now), 0).ceil_div(@goal(row).exposure)
}

// Plans up to `wanted` more exposures in what's left of the night, and returns how many.
pub fn Plan.assign(
  edit self,
  night_sky: NightSky,
  row: Row,
  status: Status,
  wanted: Size,
  now: Instant,
) -> Size {
  require not status.is_logged

  // Planning is never progress, and it uses only this row's usable time that's still to come.
  claim every each: Row {
    schedule.good_seconds(@schedule.bookings, each)
      == schedule.good_seconds(old @schedule.bookings, each)
  }

  claim every added in @schedule.bookings[old @schedule.bookings.size..] {
    added.span.start >= now and any period in (old self).usable(night_sky, row.target, row.filter) {
      spans.is_inside(added.span, period)
    }
  }

  if now >= night_sky.window.end { return 0 }

  usable = @usable(night_sky, row.target, row.filter)
  to_come = spans.within(usable, Span { start: now, end: night_sky.window.end })
  @schedule.book(Cell { row, night: night_sky.night }, status, @goal(row).exposure, to_come, wanted)
}

// Plans this many more exposures in a cell, or fewer if it's negative, and makes the cell her own.
pub fn Plan.adjust(edit self, night_sky: NightSky, row: Row, change: Int, now: Instant) {
  cell = Cell { row, night: night_sky.night }
  had = schedule.count_of(@schedule.release_upcoming(now, booking => booking.cell == cell))
  _ = @assign(night_sky, row, :assigned, max(had + change, 0), now)
}

// Removes the planned exposures of these cells, and returns how many. Logged ones stay.
pub fn Plan.unassign(edit self, test: fn(Cell) -> Bool) -> Int {
  schedule.count_of(
    @schedule.release(booking => not booking.status.is_logged and test(booking.cell))
  )
}

pub fn Plan.add_target(edit self, name: Str, coordinates: Coordinates) -> TargetId {
  var id = 1
  while @targets.any(target => target.id == id) { id += 1 }
  @targets.push(Target { id, name, coordinates })
  id
}

pub fn Plan.change_target(edit self, id: TargetId, name: Str, coordinates: Coordinates) {
  edit target = @targets[@position(id)]
  (target.name, target.coordinates) = (name, coordinates)
  @trim_planned()
}

pub fn Plan.remove_target(edit self, id: TargetId) {
  @targets.retain(target => target.id != id)
  _ = @schedule.release(booking => booking.cell.row.target == id)
}

// Adds the goal, or replaces the target's goal for that filter. Time that's planned and hasn't
// begun is divided into exposures of the new length.
pub fn Plan.set_goal(edit self, id: TargetId, goal: Goal, now: Instant) {
  edit goals = @targets[@position(id)].goals
  goals.retain(other => other.filter != goal.filter)
  goals.push(goal)
  goals.sort_by(each => Int(each.filter))

  row = Row { target: id, filter: goal.filter }
  for booking in @schedule.release_upcoming(now, each => each.cell.row == row) {
    periods = [booking.span]
    count = spans.exposures_in(periods, goal.exposure)
    _ = @schedule.book(booking.cell, booking.status, goal.exposure, periods, count)
  }
}

pub fn Plan.remove_goal(edit self, row: Row) {
  @targets[@position(row.target)].goals.retain(goal => goal.filter != row.filter)
  _ = @schedule.release(booking => booking.cell.row == row)
}

pub fn Plan.set_site(edit self, site: Site) {
  @site = site
  @trim_planned()
}

pub fn Plan.set_obstacles(edit self, take obstacles: List<Obstacle>) {
  @obstacles = obstacles
  @trim_planned()
}

// Drops each planned exposure that's no longer in usable time. Logged ones are history, and stay.
fn Plan.trim_planned(edit self) {
  planned = @schedule.release(booking => not booking.status.is_logged)
  for night, bookings in planned.group_by(booking => booking.cell.night) {
    night_sky = NightSky(@site, night)
    for booking in bookings {
      usable = @usable(night_sky, booking.cell.row.target, booking.cell.row.filter)
      @schedule.fill(booking, booking.runs_inside(usable))
    }
  }
}
