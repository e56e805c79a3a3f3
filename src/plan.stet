// All that she has entered, and what follows from it. The changes that she can make are in plan/.
part plan/clouds, plan/editing, plan/logs, plan/missed, plan/offers, plan/planning
part plan/postponing, plan/spacing, plan/terms, plan/timetable, proofs/plan

import json { Json }
import ./filters { Filter }
import ./gear { Gear }
import ./horizon { Obstacle }
import ./nights { Night, NightSky, Site }
import ./packing { Batch, Packing, seconds_wanted }
import ./schedule {
  Booking, Cell, Kind, Outcome, Row, Schedule, Status, TargetId, has_run_at, logs_end_by,
  seconds_in, starts_one,
}
import ./sky { Coordinates }
import ./spans { Delay, Exposure, Instant, Span }
import ./targets { Goal, Target }

pub type Plan {
  pub readonly site: Site,
  pub readonly gear: Gear = Gear {},
  pub readonly obstacles: List<Obstacle> = [],
  pub readonly targets: List<Target> = [],
  pub readonly clouds: List<Span> = [],
  pub readonly schedule: Schedule = Schedule.new(),
  // What was planned before a cloud or a log freed some of its time, newest first. These hold no
  // time, but she may have followed them, so they're where their cells' logs most likely belong.
  former_plans: List<Booking> = [],
  leftovers: List<Leftover> = [],
  missed: List<Missed> = [],
}

// Time that a cell's exposures took, and that its log rounded off, since a log has only one length.
// It holds no time and isn't progress, but it counts toward the next offer.
data Leftover { cell: Cell, span: Span }

pub Plan is Json {
  is_saved = true
  skip missed
}

pub fn Plan.new(site: Site) -> Plan { Plan { site } }

// Says what's wrong with a plan from a file, beyond what its types rule out.
pub fn Plan.flaw(self) -> LogLine? {
  if Set.of(@targets.map(target => target.id)).size < @targets.size {
    return "two targets have the same id"
  }

  rows = @targets.flat_map(target => target.goals.map(goal => target.row(goal)))
  known = Set.of(rows)
  if known.size < rows.size { return "a target has two goals for one filter" }

  for booking in @schedule.bookings {
    if not known.has(booking.cell.row) { return "a booking is for a missing target or filter" }

    // The night's start depends on the longitude, which she may have changed since.
    offset = booking.span.start - booking.cell.night.start_of_day().seconds()
    if not 0 <= offset <= 2 * 86_400 or not 1 <= booking.cell.night.year <= 9998 {
      return "a booking isn't on its night"
    }
  }

  none
}

fn Plan.position(self, id: TargetId) -> Size {
  @targets.find_where(target => target.id == id) else panic("an id comes from this plan")
}

pub fn Plan.target(self, id: TargetId) -> read Target { @targets[@position(id)] }

pub fn Plan.goal(self, row: Row) -> Goal {
  @target(row.target).goal(row.filter) else panic("a row comes from this plan")
}

pub fn Plan.bookings_in(self, cell: Cell) -> List<Booking> {
  @schedule.select(booking => booking.cell == cell)
}

// The periods in which this target can be photographed. With no filter, the Moon is ignored.
pub fn Plan.usable(self, night_sky: NightSky, id: TargetId, filter: Filter?) -> List<Span> {
  require night_sky.site == @site

  claim every piece in result {
    any period in night_sky.usable(@obstacles, @target(id).coordinates, filter) {
      spans.is_inside(piece, period)
    }
  }

  claim every piece in result {
    every cloud in @clouds { spans.are_apart(piece, cloud) }
  }

  // Only clouds take anything away, and no second is counted twice.
  claim every span: Span {
    if spans.holds(night_sky.usable(@obstacles, @target(id).coordinates, filter), span) {
      if spans.avoids(span, @clouds) { spans.holds(result, span) }
    }
  }

  claim every span: Span {
    if night_sky.site.can_photograph(
      night_sky.night,
      @obstacles,
      @target(id).coordinates,
      filter,
      span,
    ) and spans.avoids(span, @clouds) {
      spans.holds(result, span)
    }
  }

  claim spans.are_in_order(result)

  spans.without(night_sky.usable(@obstacles, @target(id).coordinates, filter), @clouds)
}

pub fn Plan.flips(self, cell: Cell) -> List<Span> {
  @site.flips(cell.night, @target(cell.row.target).coordinates, @gear.flip)
}

// The usable periods in which the mount isn't flipping.
pub fn Plan.workable(self, night_sky: NightSky, row: Row) -> List<Span> {
  require night_sky.site == @site

  claim every piece in result {
    spans.holds(@usable(night_sky, row.target, row.filter), piece)
      and @site.misses_flips(night_sky.night, @target(row.target).coordinates, @gear.flip, piece)
  }

  claim every span: Span {
    if spans.holds(@usable(night_sky, row.target, row.filter), span)
        and @site.misses_flips(night_sky.night, @target(row.target).coordinates, @gear.flip, span) {
      spans.holds(result, span)
    }
  }

  claim spans.are_in_order(result)

  usable = @usable(night_sky, row.target, row.filter)
  spans.without(usable, @flips(Cell { row, night: night_sky.night }))
}

// How many of the row's exposures fit in these periods with her pauses, whatever else is booked.
pub fn Plan.count_that_fit(self, workable: [Span], row: Row) -> Int {
  spans.paced_exposures_in(workable, @goal(row).exposure, @gear.pause)
}

// The seconds of good exposures that this row still lacks.
pub fn Plan.remaining(self, row: Row) -> Int {
  claim result == max(@goal(row).wanted - schedule.good_seconds(@schedule.bookings, row), 0)

  max(@goal(row).wanted - @schedule.progress(row), 0)
}

// The seconds that are planned from tonight on. A past night that wasn't logged may have been
// cloudy, so nothing is expected of it.
pub fn Plan.planned(self, row: Row, now: Instant) -> Int {
  claim result == seconds_planned(@schedule.bookings, @site, row, now)

  tonight = @site.night_at(now)
  schedule.seconds_of(@schedule.select(booking => {
    booking.cell.row == row
      and not booking.status.is_logged
      and not booking.cell.night.is_before(tonight)
  }))
}

// How many more exposures have to be planned for this row to be finished.
pub fn Plan.unplanned(self, row: Row, now: Instant) -> Size {
  claim @expected(row, now) + result * @goal(row).exposure >= @goal(row).wanted

  @seconds_unplanned(row, now).ceil_div(@goal(row).exposure)
}

fn Plan.seconds_unplanned(self, row: Row, now: Instant) -> Size {
  max(@remaining(row) - @planned(row, now), 0)
}
