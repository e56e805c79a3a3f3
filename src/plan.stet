// All that she has entered, and the changes that she can make to it.
part missed, offers, postponing, spacing, timetable, proofs/plan

import json { Json }
import time
import ./filters { Filter }
import ./gear { Gear }
import ./horizon { Obstacle }
import ./nights { Night, NightSky, Site }
import ./packing { Batch, Packing, seconds_wanted }
import ./schedule {
  Booking, Cell, Kind, Outcome, Row, Schedule, Status, TargetId, is_taking, logs_end_by, seconds_in,
  starts_one,
}
import ./sky { Coordinates }
import ./spans { Delay, Exposure, Instant, Span }
import ./targets { Goal, Target }

pub type Plan {
  pub readonly site: Site,
  pub readonly gear: Gear = Gear {},
  pub readonly obstacles: List<Obstacle> = [],
  pub readonly targets: List<Target> = [],
  pub readonly clouds: List<Span> = [],
  pub readonly schedule: Schedule = Schedule.new(),
  // What was planned before a cloud or a log freed some of its time, newest first. These hold no
  // time, but she may have followed them, so they're where their cells' logs most likely belong.
  former_plans: List<Booking> = [],
  leftovers: List<Leftover> = [],
  missed: List<Missed> = [],
}

// Time that a cell's exposures took, and that its log rounded off, since a log has only one length.
// It holds no time and isn't progress, but it counts toward the next offer.
data Leftover { cell: Cell, span: Span }

pub Plan is Json {
  is_saved = true
  skip missed
}

// Why an outcome can't be logged. The numbers are how many exposures did fit.
pub type LogError = night_to_come | too_many_good(Size) | too_many_taken(Size)

// Each logged exposure is just as it was, and there are no others.
pub spec fn Plan.keeps_logs(self, before: Plan) -> Bool {
  schedule.logs(@schedule.bookings) == schedule.logs(before.schedule.bookings)
}

// The booking's time is dark, in view, far enough from the Moon and clear of clouds.
pub spec fn Plan.can_take(self, booking: Booking) -> Bool {
  Cell { row, night } = booking.cell
  spans.avoids(booking.span, @clouds) and any target in @targets {
    target.id == row.target
      and @site.can_photograph(night, @obstacles, target.coordinates, row.filter, booking.span)
  }
}

pub spec fn Plan.can_take_all_planned(self) -> Bool {
  every booking in @schedule.bookings { booking.status.is_logged or @can_take(booking) }
}

// Its pauses are long enough, and it's clear of its target's flips.
pub spec fn Plan.lets_run(self, booking: Booking) -> Bool {
  Cell { row, night } = booking.cell
  booking.pause >= @gear.pause
    and (@gear.flip == 0 or any target in @targets {
      target.id == row.target
        and @site.misses_flips(night, target.coordinates, @gear.flip, booking.span)
    })
}

// No planned exposure that's still to begin follows another planned one sooner than her gear
// allows, or overlaps its target's flip.
pub spec fn Plan.suits_gear(self, now: Instant) -> Bool {
  schedule.are_spaced(@schedule.bookings, @gear, now) and every booking in @schedule.bookings {
    if booking.is_to_begin(now) { @lets_run(booking) }
  }
}

// Whatever the time, it suits her gear if `before` did.
pub spec fn Plan.stays_spaced(self, before: Plan) -> Bool {
  every now: Instant {
    if before.suits_gear(now) { @suits_gear(now) }
  }
}

// The row's seconds that are good, or planned for a night that isn't over.
pub spec fn Plan.expected(self, row: Row, now: Instant) -> Int {
  schedule.good_seconds(@schedule.bookings, row)
    + seconds_planned(@schedule.bookings, @site, row, now)
}

spec fn seconds_planned(bookings: [Booking], site: Site, row: Row, now: Instant) -> Int {
  bookings.sum(each => {
    if each.cell.row == row
        and not each.status.is_logged
        and now < site.noon(each.cell.night) + 86_400 {
      each.exposed()
    } else {
      0
    }
  })
}

// The cell's row needs another exposure, and could take it in `slot` if the telescope were free.
pub spec fn Plan.could_use(self, cell: Cell, slot: Span, now: Instant) -> Bool {
  target = @targets.first_where(each => each.id == cell.row.target) else return false
  goal = target.goals.first_where(each => each.filter == cell.row.filter) else return false
  @expected(cell.row, now) < goal.wanted
    and slot.start >= now
    and slot.seconds() == goal.exposure
    and spans.avoids(slot, @clouds)
    and not @is_near_leftover(cell.row, slot)
    and @site.misses_flips(cell.night, target.coordinates, @gear.flip, slot)
    and @site.can_photograph(cell.night, @obstacles, target.coordinates, cell.row.filter, slot)
}

// An exposure of this row in `slot` would be too near to time that a log rounded off.
pub spec fn Plan.is_near_leftover(self, row: Row, slot: Span) -> Bool {
  any each in @leftovers {
    gap = @gear.gap(each.cell.row, row)
    gap > 0 and each.span.start < slot.end + gap and slot.start < each.span.end + gap
  }
}

// Bookings may have been added, and nothing else has changed.
pub spec fn Plan.adds_to(self, before: Plan) -> Bool {
  identical(self, Plan { ..before, schedule: @schedule })
    and before.schedule.bookings.is_prefix_of(@schedule.bookings)
}

pub fn Plan.new(site: Site) -> Plan { Plan { site } }

// Says what's wrong with a plan from a file, beyond what its types rule out.
pub fn Plan.flaw(self) -> LogLine? {
  if Set.of(@targets.map(target => target.id)).size < @targets.size {
    return "two targets have the same id"
  }

  rows = @targets.flat_map(target => target.goals.map(goal => target.row(goal)))
  known = Set.of(rows)
  if known.size < rows.size { return "a target has two goals for one filter" }

  for booking in @schedule.bookings {
    if not known.has(booking.cell.row) { return "a booking is for a missing target or filter" }

    // The night's start depends on the longitude, which she may have changed since.
    offset = booking.span.start - booking.cell.night.start_of_day().seconds()
    if not 0 <= offset <= 2 * 86_400 or not 1 <= booking.cell.night.year <= 9998 {
      return "a booking isn't on its night"
    }
  }

  none
}

fn Plan.position(self, id: TargetId) -> Size {
  @targets.find_where(target => target.id == id) else panic("an id comes from this plan")
}

pub fn Plan.target(self, id: TargetId) -> read Target { @targets[@position(id)] }

pub fn Plan.goal(self, row: Row) -> Goal {
  @target(row.target).goal(row.filter) else panic("a row comes from this plan")
}

pub fn Plan.bookings_in(self, cell: Cell) -> List<Booking> {
  @schedule.select(booking => booking.cell == cell)
}

// The periods in which this target can be photographed. With no filter, the Moon is ignored.
pub fn Plan.usable(self, night_sky: NightSky, id: TargetId, filter: Filter?) -> List<Span> {
  require night_sky.site == @site

  claim every piece in result {
    any period in night_sky.usable(@obstacles, @target(id).coordinates, filter) {
      spans.is_inside(piece, period)
    }
  }

  claim every piece in result {
    every cloud in @clouds { spans.are_apart(piece, cloud) }
  }

  // Only clouds take anything away, and no second is counted twice.
  claim every span: Span {
    if spans.holds(night_sky.usable(@obstacles, @target(id).coordinates, filter), span) {
      if spans.avoids(span, @clouds) { spans.holds(result, span) }
    }
  }

  claim every span: Span {
    if night_sky.site.can_photograph(
      night_sky.night,
      @obstacles,
      @target(id).coordinates,
      filter,
      span,
    ) and spans.avoids(span, @clouds) {
      spans.holds(result, span)
    }
  }

  claim spans.are_in_order(result)

  spans.without(night_sky.usable(@obstacles, @target(id).coordinates, filter), @clouds)
}

pub fn Plan.flips(self, cell: Cell) -> List<Span> {
  @site.flips(cell.night, @target(cell.row.target).coordinates, @gear.flip)
}

// The usable periods in which the mount isn't flipping.
pub fn Plan.workable(self, night_sky: NightSky, row: Row) -> List<Span> {
  require night_sky.site == @site

  claim every piece in result {
    spans.holds(@usable(night_sky, row.target, row.filter), piece)
      and @site.misses_flips(night_sky.night, @target(row.target).coordinates, @gear.flip, piece)
  }

  claim every span: Span {
    if spans.holds(@usable(night_sky, row.target, row.filter), span)
        and @site.misses_flips(night_sky.night, @target(row.target).coordinates, @gear.flip, span) {
      spans.holds(result, span)
    }
  }

  claim spans.are_in_order(result)

  usable = @usable(night_sky, row.target, row.filter)
  spans.without(usable, @flips(Cell { row, night: night_sky.night }))
}

// The seconds of good exposures that this row still lacks.
pub fn Plan.remaining(self, row: Row) -> Int {
  claim result == max(@goal(row).wanted - schedule.good_seconds(@schedule.bookings, row), 0)

  max(@goal(row).wanted - @schedule.progress(row), 0)
}

// The seconds that are planned from tonight on. A past night that wasn't logged may have been
// cloudy, so nothing is expected of it.
pub fn Plan.planned(self, row: Row, now: Instant) -> Int {
  claim result == seconds_planned(@schedule.bookings, @site, row, now)

  tonight = @site.night_at(now)
  schedule.seconds_of(@schedule.select(booking => {
    booking.cell.row == row
      and not booking.status.is_logged
      and not booking.cell.night.is_before(tonight)
  }))
}

// How many more exposures have to be planned for this row to be finished.
pub fn Plan.unplanned(self, row: Row, now: Instant) -> Size {
  claim @expected(row, now) + result * @goal(row).exposure >= @goal(row).wanted

  @seconds_unplanned(row, now).ceil_div(@goal(row).exposure)
}

fn Plan.seconds_unplanned(self, row: Row, now: Instant) -> Size {
  max(@remaining(row) - @planned(row, now), 0)
}

// Plans up to `wanted` more exposures in what's left of the night, and returns how many.
pub fn Plan.assign(
  edit self,
  night_sky: NightSky,
  row: Row,
  status: Status,
  wanted: Size,
  now: Instant,
) -> Size {
  require not status.is_logged

  claim @stays_spaced(old self)
  claim if (old self).can_take_all_planned() and identical(night_sky.site, @site) {
    @can_take_all_planned()
  }

  claim @keeps_logs(old self)

  // Planning is never progress, and it uses only this row's usable time that's still to come.
  claim every each: Row {
    schedule.good_seconds(@schedule.bookings, each)
      == schedule.good_seconds(old @schedule.bookings, each)
  }

  claim every added in @schedule.bookings[old @schedule.bookings.size..] {
    added.span.start >= now and any period in (old self).usable(night_sky, row.target, row.filter) {
      spans.is_inside(added.span, period)
    }
  }

  claim @adds_to(old self)
  claim every added in @schedule.bookings[old @schedule.bookings.size..] {
    added.cell == Cell { row, night: night_sky.night }
  }

  claim if identical(night_sky.site, @site) and result > 0 {
    @expected(row, now) == (old self).expected(row, now) + result * (old self).goal(row).exposure
  }

  // It stops short only when each slot that the row could use is taken, or too near to one that is.
  claim result <= wanted
  claim if result < wanted and identical(night_sky.site, @site) {
    every slot: Span {
      if @could_use(Cell { row, night: night_sky.night }, slot, now) {
        schedule.is_crowded(@schedule.bookings, row, slot, @gear)
      }
    }
  }

  if now >= night_sky.window.end { return 0 }

  cell = Cell { row, night: night_sky.night }
  workable = @workable(night_sky, row)
  periods = @to_come(workable, row, now)
  prove if identical(night_sky.site, @site) {
    every slot: Span {
      if @could_use(cell, slot, now) { spans.holds(workable, slot) }
    }
  }

  @schedule.book(cell, status, @goal(row).exposure, periods, wanted, @gear)
}

// Plans this many more exposures in a cell, or fewer if it's negative, and makes the cell her own.
// If there isn't enough free time, the planner's suggestions give way.
pub fn Plan.adjust(edit self, night_sky: NightSky, row: Row, change: Int, now: Instant) {
  claim if (old self).suits_gear(now) { @suits_gear(now) }
  claim if (old self).can_take_all_planned() and identical(night_sky.site, @site) {
    @can_take_all_planned()
  }

  claim @keeps_logs(old self)

  cell = Cell { row, night: night_sky.night }
  had = schedule.count_of(@withdraw(now, booking => booking.cell == cell))
  @open_pauses(cell.night, 1, now)
  wanted = max(had + change, 0)
  lacking = wanted - @assign(night_sky, row, :assigned, wanted, now)
  if lacking == 0 { return }

  suggested = @withdraw_suggestions(now, night => night == night_sky.night)
  _ = @assign(night_sky, row, :assigned, lacking, now)

  for booking in suggested { @put_back(booking, booking.count()) }
}

// Removes the planned exposures of these cells, and returns how many. Logged ones stay.
pub fn Plan.unassign(edit self, test: fn(Cell) -> Bool) -> Int {
  claim @stays_spaced(old self) by { dropping_stays_spaced(self, old self) }
  claim if (old self).can_take_all_planned() { @can_take_all_planned() }
  claim @keeps_logs(old self)

  schedule.count_of(
    @schedule.release(booking => not booking.status.is_logged and test(booking.cell))
  )
}

// Removes and returns what was suggested for these nights, apart from exposures that have begun.
pub fn Plan.withdraw_suggestions(
  edit self,
  now: Instant,
  test: fn(Night) -> Bool,
) -> List<Booking> {
  claim if (old self).suits_gear(now) {
    every each in result { @lets_run(each) }
  }

  claim @stays_spaced(old self)
  claim every each in result { not each.status.is_logged }
  claim if (old self).can_take_all_planned() {
    every each in result { @can_take(each) }
  }

  claim if (old self).can_take_all_planned() { @can_take_all_planned() }
  claim @keeps_logs(old self)
  claim every each in old @schedule.bookings {
    (each.status == :suggested and test(each.cell.night)) or @schedule.bookings.has(each)
  }

  claim every each in @schedule.bookings {
    if each.status == :suggested and test(each.cell.night) { each.has_all_begun(now) }
  }

  @withdraw(now, each => each.status is :suggested and test(each.cell.night))
}

// Removes and returns the planned exposures that pass the test and haven't begun.
fn Plan.withdraw(edit self, now: Instant, test: fn(Booking) -> Bool) -> List<Booking> {
  claim identical(self, Plan { ..old self, schedule: @schedule }) and @keeps_logs(old self)
  claim every each in result { each.is_to_begin(now) }
  claim if (old self).can_take_all_planned() {
    @can_take_all_planned() and every each in result { @can_take(each) }
  }

  claim schedule.plans_nothing_new(@schedule.bookings, old @schedule.bookings)
  claim schedule.plans_nothing_new(result, old @schedule.bookings)
  claim @stays_spaced(old self) by { dropping_stays_spaced(self, old self) }
  claim if (old self).suits_gear(now) {
    every each in result { @lets_run(each) }
  }

  claim every each in old @schedule.bookings { test(each) or @schedule.bookings.has(each) }
  claim every each in @schedule.bookings {
    if each.is_to_begin(now) { not test(each) and (old @schedule.bookings).has(each) }
  }

  @schedule.release_upcoming(now, test)
}

// Puts withdrawn exposures back where they were, in the order given, until each row's goal is
// covered.
pub fn Plan.restore_needed(edit self, withdrawn: [Booking], now: Instant) {
  proved require every each in withdrawn { not each.status.is_logged }

  claim if (old self).suits_gear(now) and every each in withdrawn { (old self).lets_run(each) } {
    @suits_gear(now)
  }

  claim if (old self).can_take_all_planned()
      and every each in withdrawn { (old self).can_take(each) } {
    @can_take_all_planned()
  }

  claim @adds_to(old self) and @keeps_logs(old self)

  for booking in withdrawn {
    needed = @seconds_unplanned(booking.cell.row, now).ceil_div(booking.exposure)
    @put_back(booking, needed)
  }
}

// Records what came of a cell, in place of what was planned or logged there before. Exposures that
// aren't over, or weren't when she was `asked`, stay planned unless a log takes some of their time.
// Other cells' logs may move, and their plans give way. Until the night is over, planned exposures
// that it leaves out are missed.
pub fn Plan.log(
  edit self,
  night_sky: NightSky,
  row: Row,
  outcome: Outcome,
  now: Instant,
  asked: Instant? = none,
) {
  claim schedule.plans_nothing_new(@schedule.bookings, old @schedule.bookings)
  claim @stays_spaced(old self) by { dropping_stays_spaced(self, old self) }

  claim if fails { identical(self, old self) }

  // The cell adds its good exposures to the row's other nights, however many were spoiled.
  claim if succeeds {
    schedule.good_seconds(@schedule.bookings, row)
      == schedule.good_seconds_elsewhere(old @schedule.bookings, Cell {
        row,
        night: night_sky.night,
      }) + outcome.good * outcome.exposure
  }

  // The cell has just the good and the spoiled exposures that she gave.
  claim if succeeds {
    every kind: Kind {
      if kind.status.is_logged and kind.cell == Cell { row, night: night_sky.night } {
        seconds_in(@schedule.bookings, kind) == outcome.seconds(kind)
      }
    }
  }

  // No other cell gains or loses a good or a spoiled exposure.
  claim every kind: Kind {
    if kind.status.is_logged and kind.cell != Cell { row, night: night_sky.night } {
      schedule.seconds_in(@schedule.bookings, kind)
        == schedule.seconds_in(old @schedule.bookings, kind)
    }
  }

  // An exposure that can't have ended yet is never logged.
  claim if succeeds {
    schedule.is_over(@schedule.bookings, Cell { row, night: night_sky.night }, now)
  }

  claim if logs_end_by(old @schedule.bookings, now) { logs_end_by(@schedule.bookings, now) }
  claim if (old self).can_take_all_planned() { @can_take_all_planned() }

  // Nothing that was due is still planned for the cell, so it can't be offered again.
  claim if succeeds {
    every each in @schedule.bookings {
      if each.cell == Cell { row, night: night_sky.night } and not each.status.is_logged {
        each.span.start + each.exposure > min(asked else now, now)
      }
    }
  }

  // What she misses was planned for this cell and was due.
  claim if succeeds {
    every each in @missed {
      if each.cell == Cell { row, night: night_sky.night } {
        each.span.end <= now and any earlier in old @schedule.bookings { each.is_part_of(earlier) }
      } else {
        (old @missed).has(each)
      }
    }
  }

  if now < night_sky.window.start { fail LogError.night_to_come }

  cell = Cell { row, night: night_sky.night }
  var draft = copy @schedule
  earlier = draft.clear(cell)

  counted = min(asked else now, now)
  slots = @slots(cell, earlier, outcome.exposure, counted)
  night = @packing(night_sky, cell, outcome.exposure, earlier, slots, draft, now)
  layout = night.layout(outcome.good, outcome.spoiled) else fail refusal(night, outcome)
  spec cleared = draft.bookings
  draft.adopt(cell.night, layout)
  prove every kind: Kind {
    if kind.status.is_logged {
      seconds_in(draft.bookings, kind)
        == if kind.cell == cell { outcome.seconds(kind) } else { seconds_in(cleared, kind) }
    }
  }

  proof schedule.progress_gains(draft.bookings, cleared, Kind {
    cell,
    status: :good,
    exposure: outcome.exposure,
  })

  prove every each in draft.bookings { is_taking(draft.bookings, each.kind(), each.span.end - 1) }
  prove schedule.is_over(draft.bookings, cell, now)
  prove if logs_end_by(@schedule.bookings, now) { logs_end_by(draft.bookings, now) }

  spec entered = draft.bookings
  for booking in earlier {
    invariant schedule.has_same_logs(draft.bookings, entered)

    if not booking.status.is_logged and booking.unfinished(counted) is some(rest) {
      draft.restore(rest)
    }
  }

  @forget_missed(each => each == cell)
  if not night_sky.is_over(now) { @missed += @left_out(cell, outcome, counted) }
  @carry_leftovers(cell, outcome, counted)
  @schedule = draft
  @remember(earlier)
}

// Keeps in mind the planned ones among these bookings, if some of their time has been freed.
fn Plan.remember(edit self, bookings: [Booking]) {
  freed = bookings.filter(each => {
    not each.status.is_logged and @schedule.free([each.span]).any(span => each.is_exposing_in(span))
  })

  @former_plans = freed + @former_plans
}

fn refusal(night: Packing, outcome: Outcome) -> LogError {
  good = packing.most(0, outcome.good, count => night.layout(count, 0) is not none)
  if good < outcome.good { return :too_many_good(good) }

  spoiled = packing.most(0, outcome.spoiled, count => night.layout(good, count) is not none)
  :too_many_taken(good + spoiled)
}

// Gathers what decides where a night's logs can go, if this cell's takes the place of `earlier`.
// `rest` is the schedule without those, and `slots` is when they had exposures of this length.
fn Plan.packing(
  self,
  night_sky: NightSky,
  cell: Cell,
  exposure: Exposure,
  earlier: [Booking],
  slots: [Booking],
  rest: Schedule,
  now: Instant,
) -> Packing {
  proved require cell.night == night_sky.night

  claim result.good.kind == Kind { cell, status: :good, exposure }
  claim result.spoiled.kind == Kind { cell, status: :spoiled, exposure }
  claim every time: Int {
    if result.good.allows(time) { time < now and @has_room(rest, result.good.kind, time) }
  }

  claim every time: Int {
    if result.spoiled.allows(time) { time < now and @has_room(rest, result.spoiled.kind, time) }
  }

  claim counts_logs(result.others, rest, cell.night)
  claim every batch in result.others { @can_move(batch, rest, cell.night, now) }

  // Exposures go in the cell's own time first, and then in any other that was free and usable. She
  // is the judge of whether the Moon spoiled them, so moonlit time will do as a last resort.
  leftovers = @leftover_time(cell)
  held = spans.before(spans.joined(schedule.spans_of(earlier + slots) + leftovers), now)
  former = @former_plans.filter(booking => booking.cell == cell)
  clear = spans.joined(@clear_time(earlier) + leftovers)
    + @clear_time(former)
    + @usable(night_sky, cell.row.target, cell.row.filter)
  good = Kind { cell, status: :good, exposure }
  spoiled = Kind { cell, status: :spoiled, exposure }
  has_pauses = (earlier + former).any(booking => booking.pause > 0)
  paced = (slots + former).filter(booking => has_pauses and booking.exposure == exposure)
  Packing {
    good: Batch.open(good, @room(night_sky, rest, good, held, now), clear, paced),
    spoiled: Batch.open(
      spoiled,
      @room(night_sky, rest, spoiled, held, now),
      held + schedule.spans_of(former),
      paced,
    ),
    others: @batches(night_sky, rest, now),
    planned: rest.select(
      booking => booking.cell.night == cell.night and not booking.status.is_logged
    ),
  }
}

fn Plan.clear_time(self, bookings: [Booking]) -> List<Span> {
  schedule.spans_of(bookings.flat_map(booking => booking.clear_runs(@clouds)))
}

// A batch for each kind of exposure that `rest` has logged on this night.
fn Plan.batches(self, night_sky: NightSky, rest: Schedule, now: Instant) -> List<Batch> {
  claim counts_logs(result, rest, night_sky.night)
  claim every batch in result { @can_move(batch, rest, night_sky.night, now) }

  logged =
    rest.select(booking => booking.cell.night == night_sky.night and booking.status.is_logged)
  groups = logged.group_by(booking => booking.kind())
  var batches = List<Batch>()
  for kind, runs in groups {
    invariant every each: Kind {
      seconds_wanted(batches, each) == if _rest.has(each) { 0 } else { seconds_in(logged, each) }
    }

    invariant every batch in batches { @can_move(batch, rest, night_sky.night, now) }

    prove runs == logged.filter(each => each.kind() == kind)
    prove every each in runs {
      rest.bookings.has(each)
        and each.kind() == kind
        and each.status.is_logged
        and each.cell.night == night_sky.night
    }

    prove runs[0].kind() == kind
    held = schedule.spans_of(logged.filter(booking => booking.cell == kind.cell))
    prove if logs_end_by(rest.bookings, now) {
      every span in held { span.end <= now }
    }

    room = @room(night_sky, rest, kind, held, now)
    batches.push(Batch {
      kind,
      count: schedule.count_of(runs),
      room,
      likely: schedule.spans_of(runs),
      paced: if runs.any(run => run.pause > 0) { runs } else { [] },
    })
  }

  batches
}

// All the time in which logged exposures could have been taken. It includes what their cell has
// `held`, since a tree that she entered later doesn't undo a log.
fn Plan.room(
  self,
  night_sky: NightSky,
  rest: Schedule,
  kind: Kind,
  held: [Span],
  now: Instant,
) -> List<Span> {
  proved require kind.cell.night == night_sky.night

  claim every time: Int {
    if spans.covers(result, time) {
      @has_room(rest, kind, time) and (time < now or spans.covers(held, time))
    }
  }

  in_view = night_sky.usable(@obstacles, @target(kind.cell.row.target).coordinates, none)

  // After a change of site, another night's log can reach into this one.
  elsewhere = rest.bookings.filter(booking => booking.cell.night != night_sky.night)
  periods = spans.without(
    spans.joined(spans.before(in_view, now) + copy held),
    schedule.spans_of(elsewhere),
  )
  if kind.status is :good { spans.without(periods, @clouds) } else { periods }
}

// Planned exposures that the cloud touches are dropped. Good ones move out of its way, and those
// that find no room become spoiled.
pub fn Plan.add_cloud(edit self, cloud: Span, now: Instant) {
  claim schedule.plans_nothing_new(@schedule.bookings, old @schedule.bookings)
  claim @stays_spaced(old self) by { dropping_stays_spaced(self, old self) }

  claim every time: Int {
    spans.covers(@clouds, time) == (cloud.has(time) or spans.covers(old @clouds, time))
  }

  claim @can_take_all_planned()
  claim if logs_end_by(old @schedule.bookings, now) { logs_end_by(@schedule.bookings, now) }

  // It never raises progress, and it loses no logged exposure.
  claim every row: Row {
    schedule.good_seconds(@schedule.bookings, row)
      <= schedule.good_seconds(old @schedule.bookings, row)
  }

  claim schedule.only_spoils(@schedule.bookings, old @schedule.bookings)

  // It leaves no good exposure under it, and spoils none of a log that it doesn't touch.
  claim schedule.has_nothing_good_in(@schedule.bookings, cloud)
  claim every kind: Kind {
    if kind.status == :good and every each in old @schedule.bookings {
      each.kind() != kind or spans.are_apart(each.span, cloud)
    } {
      seconds_in(@schedule.bookings, kind) == seconds_in(old @schedule.bookings, kind)
    }
  }

  clouded = @schedule.select(booking => booking.span.overlaps(cloud))
  @clouds = spans.without(@clouds, [cloud]) + [cloud]
  @trim_planned()
  @remember(clouded)
  proof schedule.same_logs(@schedule.bookings, old @schedule.bookings)

  // Spoiling them in place always works, so no exposure is lost if the night can't be rearranged.
  before = copy @schedule
  touched = before.select(booking => booking.status is :good and booking.span.overlaps(cloud))
  kinds = Set.of(touched.map(booking => booking.kind())).keys()
  prove every kind in kinds {
    kind.status == :good
      and any each in old @schedule.bookings { each.kind() == kind and each.span.overlaps(cloud) }
  }

  for at, kind in kinds {
    invariant spoils_among(@schedule, before, kinds)
    invariant if logs_end_by(before.bookings, now) { logs_end_by(@schedule.bookings, now) }
    invariant schedule.plans_nothing_new(@schedule.bookings, before.bookings)
    invariant every each in @schedule.bookings {
      if each.status == :good and each.span.overlaps(cloud) { kinds[at..].has(each.kind()) }
    }

    @schedule.spoil(kind, @clouds)
  }

  // Moving one log can leave a gap for another that was tried before it.
  var has_gained = true
  while has_gained {
    invariant spoils_among(@schedule, before, kinds) and @can_take_all_planned()
    invariant if logs_end_by(before.bookings, now) { logs_end_by(@schedule.bookings, now) }
    invariant schedule.has_nothing_good_in(@schedule.bookings, cloud)

    has_gained = false
    for kind in kinds {
      invariant spoils_among(@schedule, before, kinds) and @can_take_all_planned()
      invariant if logs_end_by(before.bookings, now) { logs_end_by(@schedule.bookings, now) }
      invariant schedule.has_nothing_good_in(@schedule.bookings, cloud)

      if @rescue(kind, before.count(kind), now) { has_gained = true }
    }
  }

  prove every row: Row {
    schedule.good_seconds(@schedule.bookings, row)
      <= schedule.good_seconds(old @schedule.bookings, row)
  } by {
    schedule.progress_follows_kinds(@schedule.bookings, old @schedule.bookings, row)
  }
}

// Brings a log back up to `wanted` good exposures, or to as many as there's room for. Returns
// whether it gained any.
fn Plan.rescue(edit self, kind: Kind, wanted: Size, now: Instant) -> Bool {
  proved require kind.status == :good

  claim schedule.plans_nothing_new(@schedule.bookings, old @schedule.bookings)
  claim schedule.regrades(@schedule.bookings, old @schedule.bookings, kind)
  claim seconds_in(@schedule.bookings, kind)
    <= max(seconds_in(old @schedule.bookings, kind), wanted * kind.exposure)
  claim if (old self).can_take_all_planned() { @can_take_all_planned() }
  claim if logs_end_by(old @schedule.bookings, now) { logs_end_by(@schedule.bookings, now) }
  claim every cloud in @clouds {
    if schedule.has_nothing_good_in(old @schedule.bookings, cloud) {
      schedule.has_nothing_good_in(@schedule.bookings, cloud)
    }
  }

  kept = @schedule.count(kind)
  if kept >= wanted { return false }

  taken = kept + @schedule.count(kind.spoiled())
  var draft = copy @schedule
  earlier = draft.release_log(kind)
  night_sky = NightSky(@site, kind.cell.night)
  slots = @slots(kind.cell, earlier, kind.exposure, now)
  night = @packing(night_sky, kind.cell, kind.exposure, earlier, slots, draft, now)
  good = packing.most(kept, wanted, count => night.layout(count, taken - count) is not none)
  if good == kept { return false }

  layout = night.layout(good, taken - good) else panic("the search found that it fits")
  prove if logs_end_by(@schedule.bookings, now) {
    every each: Kind {
      every time: Int {
        if is_taking(layout.bookings, each, time) { time < now }
      }
    }
  }

  spec rest = draft.bookings
  draft.adopt(kind.cell.night, layout)
  prove every each: Kind {
    if each.status.is_logged {
      seconds_in(draft.bookings, each)
        == if each == kind {
          good * kind.exposure
        } else if each == kind.spoiled() {
          (taken - good) * kind.exposure
        } else {
          seconds_in(rest, each)
        }
    }
  }

  prove every each: Kind {
    every time: Int {
      if each.status == :good
          and is_taking(draft.bookings, each, time)
          and spans.covers(@clouds, time) {
        is_taking(@schedule.bookings, each, time)
      }
    }
  }

  prove every cloud in @clouds {
    every each in draft.bookings {
      spans.are_apart(each.span, cloud)
        or is_taking(draft.bookings, each.kind(), max(each.span.start, cloud.start))
    }
  }

  prove every each in draft.bookings { is_taking(draft.bookings, each.kind(), each.span.end - 1) }
  @schedule = draft
  true
}

// This makes the time usable again, but doesn't bring back exposures.
pub fn Plan.remove_clouds(edit self, window: Span) {
  claim @stays_spaced(old self)
  claim if (old self).can_take_all_planned() { @can_take_all_planned() }
  claim @keeps_logs(old self)

  @clouds = spans.without(@clouds, [window])
}

pub fn Plan.add_target(edit self, name: Str, coordinates: Coordinates) -> TargetId {
  claim @stays_spaced(old self)
  claim if (old self).can_take_all_planned() { @can_take_all_planned() }
  claim @keeps_logs(old self)

  var id = 1
  while @targets.any(target => target.id == id) { id += 1 }
  @targets.push(Target { id, name, coordinates })
  id
}

pub fn Plan.change_target(
  edit self,
  id: TargetId,
  name: Str,
  coordinates: Coordinates,
  now: Instant,
) {
  claim if (old self).suits_gear(now) { @suits_gear(now) }
  claim @can_take_all_planned()
  claim @keeps_logs(old self)

  edit target = @targets[@position(id)]
  (target.name, target.coordinates) = (name, coordinates)
  @trim_planned()
  @clear_flips(now)
}

pub fn Plan.remove_target(edit self, id: TargetId) {
  claim @stays_spaced(old self)
  claim if (old self).can_take_all_planned() { @can_take_all_planned() }
  claim @schedule.bookings == (old @schedule.bookings).filter(each => each.cell.row.target != id)

  @targets.retain(target => target.id != id)
  @former_plans.retain(booking => booking.cell.row.target != id)
  @leftovers.retain(each => each.cell.row.target != id)
  @forget_missed(cell => cell.row.target == id)
  _ = @schedule.release(booking => booking.cell.row.target == id)
}

// Adds the goal, or replaces the target's goal for that filter. Time that's planned and hasn't
// begun is divided into exposures of the new length, with pauses.
pub fn Plan.set_goal(edit self, id: TargetId, goal: Goal, now: Instant) {
  claim if (old self).suits_gear(now) { @suits_gear(now) }
  claim if (old self).can_take_all_planned() { @can_take_all_planned() }
  claim @keeps_logs(old self)

  edit goals = @targets[@position(id)].goals
  goals.retain(other => other.filter != goal.filter)
  goals.push(goal)
  goals.sort_by(each => Int(each.filter))

  row = Row { target: id, filter: goal.filter }
  stints = @stints(each => each.span.end > now)
  for booking in @withdraw(now, each => each.cell.row == row) {
    if booking.exposure == goal.exposure { @put_back(booking, booking.count()) }
  }

  for stint in stints {
    if stint.kind.cell.row == row and stint.kind.exposure != goal.exposure {
      @divide(stint, goal.exposure, now)
    }
  }
}

// Fills the released time of a line's exposures that haven't begun with exposures of a new length.
fn Plan.divide(edit self, stint: Stint, exposure: Exposure, now: Instant) {
  claim if (old self).can_take_all_planned() { @can_take_all_planned() }
  claim @keeps_logs(old self) and @stays_spaced(old self)

  Kind { cell, status, .. } = stint.kind
  if status.is_logged { return }

  first = stint.upcoming(now).first() else return
  time = Span { start: first.span.start, end: stint.span.end }
  periods = spans.within(@workable(NightSky(@site, cell.night), cell.row), time)
  _ = @schedule.book(cell, status, exposure, periods, time.seconds(), @gear)
}

pub fn Plan.remove_goal(edit self, row: Row) {
  claim @stays_spaced(old self)
  claim if (old self).can_take_all_planned() { @can_take_all_planned() }
  claim @schedule.bookings == (old @schedule.bookings).filter(each => each.cell.row != row)

  @targets[@position(row.target)].goals.retain(goal => goal.filter != row.filter)
  @former_plans.retain(booking => booking.cell.row != row)
  @leftovers.retain(each => each.cell.row != row)
  @forget_missed(cell => cell.row == row)
  _ = @schedule.release(booking => booking.cell.row == row)
}

pub fn Plan.set_site(edit self, site: Site, now: Instant) {
  claim if (old self).suits_gear(now) { @suits_gear(now) }
  claim @can_take_all_planned()
  claim @keeps_logs(old self)

  @site = site
  @trim_planned()
  @clear_flips(now)
}

pub fn Plan.set_obstacles(edit self, take obstacles: List<Obstacle>) {
  claim @stays_spaced(old self)
  claim @can_take_all_planned()
  claim @keeps_logs(old self)

  @obstacles = obstacles
  @trim_planned()
}

// Drops each planned exposure that's no longer in usable time. Logged ones are history, and stay.
pub fn Plan.trim_planned(edit self) {
  claim every now: Instant {
    if schedule.are_spaced(old @schedule.bookings, @gear, now) {
      schedule.are_spaced(@schedule.bookings, @gear, now)
    }
  } by {
    if schedule.are_spaced(old @schedule.bookings, @gear, now) {
      schedule.dropping_keeps_gaps(@schedule, old @schedule, @gear, now)
    }
  }

  claim schedule.plans_nothing_new(@schedule.bookings, old @schedule.bookings)
  claim @stays_spaced(old self) by { dropping_stays_spaced(self, old self) }
  claim @can_take_all_planned()
  claim @keeps_logs(old self)

  planned = @schedule.release(booking => not booking.status.is_logged)
  for night, bookings in planned.group_by(booking => booking.cell.night) {
    invariant @keeps_logs(old self) and @can_take_all_planned()
    invariant schedule.plans_nothing_new(@schedule.bookings, old @schedule.bookings)

    prove every each in bookings { planned.has(each) and each.cell.night == night }
    prove every each in bookings { (old @schedule.bookings).has(each) }
    night_sky = NightSky(@site, night)
    for booking in bookings {
      usable = @usable(night_sky, booking.cell.row.target, booking.cell.row.filter)
      for run in booking.runs_inside(usable) { @schedule.restore(run) }
    }
  }
}
