// What the telescope does and when: the exposures that are planned, and those that were taken.
part proofs/schedule

import json { Json }
import ./filters { Filter }
import ./gear { Gear }
import ./nights { Night }
import ./spans { Delay, Exposure, Instant, Span, are_apart, is_inside }

pub type TargetId = Int where 0 <= it < 1 << 53  // Any JSON reader keeps these exact.

// One target through one filter, which is a row of the table.
pub data Row { target: TargetId, filter: Filter }

pub data Cell { row: Row, night: Night }

// The planner may replace what it suggested, but not what she assigned herself.
pub table Status | is_logged: Bool {
  suggested      | false
  assigned       | false
  good           | true
  spoiled        | true
}

// A run of exposures, with the same pause between each and the next. Its span includes those
// pauses.
pub data Booking { cell: Cell, status: Status, exposure: Exposure, span: Span, pause: Delay = 0 }
  where (span.end - span.start + pause) % (exposure + pause) == 0, "has to hold whole exposures"

pub Booking is Json { omits_defaults = true }

// What exposures have in common if they differ only in when they are.
pub data Kind { cell: Cell, status: Status, exposure: Exposure }

// What came of one cell.
pub data Outcome { good: Size, spoiled: Size, exposure: Exposure }

pub fn Outcome.taken_seconds(self) -> Int { (@good + @spoiled) * @exposure }

// The seconds that an outcome has of one of its cell's logged kinds.
pub spec fn Outcome.seconds(self, kind: Kind) -> Int {
  if kind.exposure != @exposure { return 0 }
  @exposure * if kind.status == :good { @good } else { @spoiled }
}

pub type Schedule { pub readonly bookings: List<Booking> = [] }
  // The telescope never does two things at once.
  // allow(slow-guard): a file is tested once, and years of observing make a few thousand bookings.
  claim every later in 0..@bookings.size {
    every earlier in 0..later { are_apart(@bookings[earlier].span, @bookings[later].span) }
  }

pub Schedule is Json

pub fn Schedule.new() -> Schedule { Schedule {} }

// From the start of one exposure to the start of the next.
fn Booking.stride(self) -> Int { @exposure + @pause }

pub fn Booking.count(self) -> Int {
  claim result >= 1 and result * (@exposure + @pause) == @span.end - @span.start + @pause

  (@span.seconds() + @pause) / @stride()
}

// The time that its exposures take, without the pauses.
pub fn Booking.seconds(self) -> Int {
  claim result == @exposed()

  @count() * @exposure
}

pub spec fn Booking.exposed(self) -> Int {
  opaque

  claim @exposure <= result <= @span.end - @span.start
  claim if @pause == 0 { result == @span.end - @span.start }

  (@span.end - @span.start + @pause) / (@exposure + @pause) * @exposure
}

// Runs with the same stride and phase have their exposures at the same times.
pub spec fn Booking.phase(self) -> Int {
  opaque

  @span.start.floor_mod(@exposure + @pause)
}

// Each of its exposures is one of `whole`'s.
pub spec fn Booking.is_part_of(self, whole: Booking) -> Bool {
  @cell == whole.cell
    and @status == whole.status
    and @exposure == whole.exposure
    and @pause == whole.pause
    and @phase() == whole.phase()
    and is_inside(@span, whole.span)
}

pub spec fn Booking.starts_one_at(self, time: Int) -> Bool {
  @span.start <= time < @span.end
    and time.floor_mod(@exposure + @pause) == @span.start.floor_mod(@exposure + @pause)
}

// Each of its exposures is one of `earlier`'s, but starts just this many seconds later.
pub spec fn Booking.follows(self, earlier: Booking, seconds: Int) -> Bool {
  opaque

  @kind() == earlier.kind() and every time: Int {
    if @starts_one_at(time) { earlier.starts_one_at(time - seconds) }
  }
}

pub fn Booking.kind(self) -> Kind { Kind { cell: @cell, status: @status, exposure: @exposure } }

pub fn Kind.spoiled(self) -> Kind { Kind { ..self, status: :spoiled } }

pub fn Kind.run(self, start: Instant, count: Size, pause: Delay) -> Booking {
  require count > 0

  claim result.kind() == self and result.pause == pause and result.exposed() == count * @exposure
  claim result.span.start == start
    and result.span.end == start + count * (@exposure + pause) - pause

  span = Span { start, end: start + count * (@exposure + pause) - pause }
  Booking { cell: @cell, status: @status, exposure: @exposure, span, pause }
}

// As many of `wanted` exposures as fit from the start of `room`.
fn Kind.run_in(self, room: Span, wanted: Size, pause: Delay) -> Booking {
  proved require wanted > 0 and room.seconds() >= @exposure

  claim result.kind() == self and result.pause == pause and is_inside(result.span, room)
  claim result.count() <= wanted and result.exposed() == result.count() * @exposure

  @run(room.start, min(wanted, (room.seconds() + pause) / (@exposure + pause)), pause)
}

pub fn count_of(bookings: [Booking]) -> Int {
  claim every kind: Kind {
    if bookings.all(each => each.kind() == kind) {
      result * kind.exposure == seconds_in(bookings, kind)
    }
  }

  bookings.sum(booking => booking.count())
}

pub fn seconds_of(bookings: [Booking]) -> Int { bookings.sum(booking => booking.seconds()) }

pub fn spans_of(bookings: [Booking]) -> List<Span> { bookings.map(booking => booking.span) }

// Returns its first `count` exposures, and then the others.
pub fn Booking.cut(self, count: Int) -> (Booking?, Booking?) {
  claim (result.0 is none) == (count <= 0) and (result.1 is none) == (count >= @count())
  claim if result.0 is some(part) {
    part.is_part_of(self)
      and part.span.start == @span.start
      and part.count() == min(count, @count())
      and part.exposed() == part.count() * @exposure
  }

  claim if result.1 is some(part) { part.is_part_of(self) and part.span.end == @span.end }
  claim if result is (some(first), some(rest)) { first.span.end + @pause == rest.span.start }
  claim (result.0?.exposed() else 0) + (result.1?.exposed() else 0) == @exposed()

  if count <= 0 { return (none, self) }
  if count >= @count() { return (self, none) }

  boundary = @span.start + count * @stride()
  proof strides_keep_phase(@span.start, count, @stride())
  (
    Booking { ..self, span: Span { start: @span.start, end: boundary - @pause } },
    Booking { ..self, span: Span { start: boundary, end: @span.end } },
  )
}

// Like `cut`, where the second part has as many whole exposures as these seconds cover.
pub fn Booking.cut_last(self, seconds: Int) -> (Booking?, Booking?) {
  claim if result.1 is some(part) { part.is_part_of(self) and part.exposed() <= seconds }
  claim if result.0 is not none { (result.1?.exposed() else 0) + @exposure > seconds }

  prove @seconds() == @count() * @exposure
  @cut(@count() - seconds / @exposure)
}

pub fn Booking.later_by(self, seconds: Size) -> Booking {
  claim result.follows(self, seconds) by { shift_follows(result, self, seconds) }

  Booking { ..self, span: Span { start: @span.start + seconds, end: @span.end + seconds } }
}

// The two as one run, if they have no pauses and `rest` goes straight on from this one.
pub fn Booking.joined_to(self, rest: Booking) -> Booking? {
  claim if result is some(whole) {
    whole.kind() == @kind() and rest.kind() == @kind() and every time: Int {
      if whole.starts_one_at(time) { @starts_one_at(time) or rest.starts_one_at(time) }
    }
  }

  if @span.end != rest.span.start or @pause > 0 or rest.pause > 0 or @kind() != rest.kind() {
    return none
  }

  Booking { ..self, span: Span { start: @span.start, end: rest.span.end } }
}

// The same exposures, in runs whose pause is at least this long. If its own is shorter, each is a
// run by itself.
pub fn Booking.with_pause(self, least: Delay) -> List<Booking> {
  claim every run in result {
    run.kind() == @kind()
      and run.pause >= least
      and run.follows(self, 0)
      and is_inside(run.span, @span)
  }

  if @pause >= least { return [self] }

  var runs = List<Booking>()
  for at in 0..@count() {
    alone = @kind().run(@span.start + at * @stride(), 1, least)
    proof one_follows(alone, self, at)
    runs.push(alone)
  }

  runs
}

// Returns the runs of this booking's exposures that lie wholly inside one of `periods`.
pub fn Booking.runs_inside(self, periods: [Span]) -> List<Booking> {
  claim every run in result { run.is_part_of(self) and spans.holds(periods, run.span) }
  claim if spans.are_in_order(periods) {
    every later in 0..result.size {
      every earlier in 0..later { result[earlier].span.end <= result[later].span.start }
    }
  }

  var runs = List<Booking>()
  for period in periods {
    if @run_inside(period) is some(run) { runs.push(run) }
  }

  runs
}

fn Booking.run_inside(self, period: Span) -> Booking? {
  claim if result is some(run) { run.is_part_of(self) and is_inside(run.span, period) }

  if not period.overlaps(@span) { return none }
  ended = try @split(period.end - @exposure + 1).0
  ended.split(period.start).1
}

// The runs of its exposures that no cloud touches.
pub fn Booking.clear_runs(self, clouds: [Span]) -> List<Booking> {
  claim every run in result { run.is_part_of(self) and spans.avoids(run.span, clouds) }

  @runs_inside(spans.without([@span], clouds))
}

pub spec fn Booking.has_all_begun(self, now: Instant) -> Bool { @span.end - @exposure < now }

// Returns the exposures that began before `now`, and then those that are still to come.
pub fn Booking.split(self, now: Instant) -> (Booking?, Booking?) {
  claim if result.0 is some(part) {
    part.is_part_of(self) and part.span.start == @span.start and part.has_all_begun(now)
  }

  claim if result.1 is some(part) {
    part.is_part_of(self) and part.span.end == @span.end and part.span.start >= now
  }

  claim if result.1 is some(part) { not part.has_all_begun(now) }

  @cut((now - @span.start).ceil_div(@stride()))
}

// Returns the exposures that aren't over at `now`, including one that's under way.
pub fn Booking.unfinished(self, now: Instant) -> Booking? { @split(now - @exposure + 1).1 }

// All of a logged booking, or the planned exposures that are over.
pub fn Booking.taken(self, now: Instant) -> Booking? {
  if @status.is_logged { self } else { @split(now - @exposure + 1).0 }
}

// Whether the span has some of an exposure's time, and not just a pause's.
pub fn Booking.is_exposing_in(self, span: Span) -> Bool {
  @unfinished(span.start) is some(rest) and rest.span.start < span.end
}

// Returns the bookings that pass the test, earliest first.
pub fn Schedule.select(self, test: fn(Booking) -> Bool) -> List<Booking> {
  @bookings.filter(test).sorted_by(booking => booking.span.start)
}

pub spec fn seconds_booked(bookings: [Booking]) -> Int { bookings.sum(each => each.exposed()) }

pub spec fn is_busy(bookings: [Booking], span: Span) -> Bool {
  any each in bookings { each.span.overlaps(span) }
}

// Returns the parts of `periods` in which the telescope has nothing to do.
pub fn Schedule.free(self, periods: [Span]) -> List<Span> {
  claim every piece in result {
    any period in periods { is_inside(piece, period) }
  }

  claim every piece in result {
    every booking in @bookings { are_apart(piece, booking.span) }
  }

  claim every span: Span {
    if spans.holds(periods, span) and not is_busy(@bookings, span) { spans.holds(result, span) }
  }

  spans.without(periods, @bookings.map(booking => booking.span))
}

// The parts of `periods` that are free, and far enough from what's planned for this row to use.
pub fn Schedule.open_to(self, row: Row, periods: [Span], rig: Gear) -> List<Span> {
  claim every piece in result { spans.holds(periods, piece) }
  claim every piece in result {
    every each in @bookings { each.leaves_room(row, piece, rig) }
  }

  claim every slot: Span {
    if spans.holds(periods, slot) and not is_crowded(@bookings, row, slot, rig) {
      spans.holds(result, slot)
    }
  }

  from = periods.map(period => period.start).min() else return []
  to = periods.map(period => period.end).max() else return []

  // Most bookings are on other nights.
  near = @bookings.filter(each => {
    from < each.span.end + spans.longest_delay and each.span.start - spans.longest_delay < to
  })

  spans.around(periods, near.map(booking => booking.span.widened(booking.margin(row, rig))))
}

// Whether it's planned, and one of its pauses could hold an exposure of this row with its gaps.
pub fn Booking.has_room_for(self, row: Row, exposure: Exposure, rig: Gear) -> Bool {
  @pause >= exposure + 2 * rig.gap(@cell.row, row) and not @status.is_logged and @count() > 1
}

// A log needs no gaps, so it only has to be kept off.
pub fn Booking.margin(self, row: Row, rig: Gear) -> Delay {
  if @status.is_logged { 0 } else { rig.gap(@cell.row, row) }
}

spec fn Booking.leaves_room(self, row: Row, span: Span, rig: Gear) -> Bool {
  @span.end + @margin(row, rig) <= span.start or span.end + @margin(row, rig) <= @span.start
}

// The seconds of good exposures for this row.
pub fn Schedule.progress(self, row: Row) -> Int {
  claim result == good_seconds(@bookings, row)

  @bookings.sum(booking => {
    if booking.cell.row == row and booking.status is :good { booking.seconds() } else { 0 }
  })
}

pub spec fn good_seconds(bookings: [Booking], row: Row) -> Int {
  bookings.sum(each => {
    if each.cell.row == row and each.status == :good { each.exposed() } else { 0 }
  })
}

// What the cell's row has from its other nights.
pub spec fn good_seconds_elsewhere(bookings: [Booking], cell: Cell) -> Int {
  good_seconds(bookings.filter(each => each.cell != cell), cell.row)
}

// A kind has one exposure length, so this also says how many exposures it has.
pub spec fn seconds_in(bookings: [Booking], kind: Kind) -> Int {
  bookings.sum(each => {
    if each.cell == kind.cell and each.status == kind.status and each.exposure == kind.exposure {
      each.exposed()
    } else {
      0
    }
  })
}

// An exposure of this kind is under way in this second.
pub spec fn is_taking(bookings: [Booking], kind: Kind, time: Int) -> Bool {
  any each in bookings { each.kind() == kind and each.span.has(time) }
}

// An exposure of this kind starts in this second.
pub spec fn starts_one(bookings: [Booking], kind: Kind, time: Int) -> Bool {
  any each in bookings { each.kind() == kind and each.starts_one_at(time) }
}

// All that's logged for the cell has ended by `now`.
pub spec fn is_over(bookings: [Booking], cell: Cell, now: Instant) -> Bool {
  every each in bookings {
    if each.cell == cell and each.status.is_logged { each.span.end <= now }
  }
}

pub spec fn logs_end_by(bookings: [Booking], now: Instant) -> Bool {
  every each in bookings { not each.status.is_logged or each.span.end <= now }
}

pub spec fn logs(bookings: [Booking]) -> [Booking] {
  bookings.filter(each => each.status.is_logged)
}

// Only the log that has this good kind may have changed, and it has as many exposures as before.
pub spec fn regrades(after: [Booking], before: [Booking], good: Kind) -> Bool {
  seconds_in(after, good) + seconds_in(after, good.spoiled())
      == seconds_in(before, good) + seconds_in(before, good.spoiled())
    and every kind: Kind {
      if kind.status.is_logged and kind != good and kind != good.spoiled() {
        seconds_in(after, kind) == seconds_in(before, kind)
      }
    }
}

// Each log has as many exposures as before, and no more of them are good.
pub spec fn only_spoils(after: [Booking], before: [Booking]) -> Bool {
  every good: Kind {
    if good.status == :good {
      seconds_in(after, good) <= seconds_in(before, good)
        and seconds_in(after, good) + seconds_in(after, good.spoiled())
          == seconds_in(before, good) + seconds_in(before, good.spoiled())
    }
  }
}

pub spec fn has_nothing_good_in(bookings: [Booking], cloud: Span) -> Bool {
  every each in bookings { each.status != :good or are_apart(each.span, cloud) }
}

// Each planned exposure is one that `before` had.
pub spec fn plans_nothing_new(after: [Booking], before: [Booking]) -> Bool {
  every each in after {
    each.status.is_logged or any earlier in before { each.is_part_of(earlier) }
  }
}

// The bookings have all of this run's exposures. If it has pauses, it may be in several parts.
pub spec fn Booking.is_kept_in(self, bookings: [Booking]) -> Bool {
  bookings.has(self)
    or (@pause > 0 and every time in @span.start..@span.end { @has_part_at(bookings, time) })
}

// The second is in one of its parts, or in the pause after one.
pub spec fn Booking.has_part_at(self, bookings: [Booking], time: Int) -> Bool {
  any part in bookings {
    part.is_part_of(self) and part.span.start <= time < part.span.end + @pause
  }
}

// It's planned, and its last exposure hasn't begun.
pub spec fn Booking.is_to_begin(self, now: Instant) -> Bool {
  not @status.is_logged and not @has_all_begun(now)
}

// No planned exposure that's still to begin follows another sooner than `rig` allows.
pub spec fn are_spaced(bookings: [Booking], rig: Gear, now: Instant) -> Bool {
  every later in bookings {
    if later.is_to_begin(now) {
      later.pause >= rig.pause and every earlier in bookings {
        if not earlier.status.is_logged and earlier.span.end <= later.span.start {
          earlier.span.end + rig.gap(earlier.cell.row, later.cell.row) <= later.span.start
        }
      }
    }
  }
}

// An exposure of this row in `slot` would overlap the booking, or leave too short a gap.
pub spec fn Booking.crowds(self, row: Row, slot: Span, rig: Gear) -> Bool {
  gap = rig.gap(@cell.row, row)
  @span.start < slot.end + gap and slot.start < @span.end + gap
}

pub spec fn is_crowded(bookings: [Booking], row: Row, slot: Span, rig: Gear) -> Bool {
  any each in bookings { each.crowds(row, slot, rig) }
}

pub spec fn has_same_logs(after: [Booking], before: [Booking]) -> Bool {
  (every row: Row { good_seconds(after, row) == good_seconds(before, row) })
    and (every kind: Kind {
      if kind.status.is_logged { seconds_in(after, kind) == seconds_in(before, kind) }
    })
    and every each in after {
      if each.status.is_logged { before.has(each) }
    }
}

// Adds a run that's in time which `open_to` found for it.
fn Schedule.insert(edit self, run: Booking, rig: Gear) {
  proved require every each in @bookings { each.leaves_room(run.cell.row, run.span, rig) }

  claim @bookings == old @bookings + [run]
  claim every now: Instant {
    if are_spaced(old @bookings, rig, now) and run.pause >= rig.pause {
      are_spaced(@bookings, rig, now)
    }
  }

  @bookings.push(run)
}

// Books up to `wanted` exposures in the earliest parts of `periods` that are free and leave `rig`
// its gaps, and returns how many.
pub fn Schedule.book(
  edit self,
  cell: Cell,
  status: Status,
  exposure: Exposure,
  periods: [Span],
  wanted: Size,
  rig: Gear = Gear {},
) -> Size {
  claim result <= wanted
  claim @bookings.size >= old @bookings.size and @bookings[..old @bookings.size] == old @bookings
  claim every added in @bookings[old @bookings.size..] {
    added.cell == cell
      and added.status == status
      and added.exposure == exposure
      and any period in periods { is_inside(added.span, period) }
  }

  claim if not status.is_logged { logs(@bookings) == logs(old @bookings) }

  // Only good exposures add to progress, and only to their own row's.
  claim every row: Row {
    good_seconds(@bookings, row)
      == good_seconds(old @bookings, row)
        + if status == :good and row == cell.row { result * exposure } else { 0 }
  }

  claim every kind: Kind {
    seconds_in(@bookings, kind)
      == seconds_in(old @bookings, kind)
        + if kind == Kind { cell, status, exposure } { result * exposure } else { 0 }
  }

  // It stops short only when there's no room for another.
  claim if result < wanted {
    every slot: Span {
      if slot.seconds() == exposure and spans.holds(periods, slot) {
        is_crowded(@bookings, cell.row, slot, rig)
      }
    }
  }

  claim seconds_booked(@bookings[old @bookings.size..]) == result * exposure
  claim every now: Instant {
    if are_spaced(old @bookings, rig, now) { are_spaced(@bookings, rig, now) }
  }

  var booked = 0, open = @open_to(cell.row, periods, rig)
  while booked < wanted {
    invariant every piece in open { spans.holds(periods, piece) }
    invariant every piece in open {
      every each in @bookings { each.leaves_room(cell.row, piece, rig) }
    }

    invariant every slot: Span {
      if spans.holds(periods, slot) and not is_crowded(@bookings, cell.row, slot, rig) {
        spans.holds(open, slot)
      }
    }

    room = open.first_where(period => period.seconds() >= exposure) else break
    run = Kind { cell, status, exposure }.run_in(room, wanted - booked, rig.pause)
    @insert(run, rig)
    booked += run.count()
    open = spans.without(open, [run.span.widened(run.margin(cell.row, rig))])
  }

  booked
}

// Removes the bookings that pass the test, and returns them, earliest first.
pub fn Schedule.release(edit self, test: fn(Booking) -> Bool) -> List<Booking> {
  claim @bookings == (old @bookings).filter(each => not test(each))
  claim is_permutation(result, (old @bookings).filter(test))
  claim if result.all(each => not each.status.is_logged) { logs(@bookings) == logs(old @bookings) }

  proof if @bookings.all(each => not (each.status.is_logged and test(each))) {
    logs_outlast(@bookings, test)
  }

  released = @select(test)
  @bookings.retain(booking => not test(booking))
  released
}

// Releases all that a cell has, whether planned or logged.
pub fn Schedule.clear(edit self, cell: Cell) -> List<Booking> {
  claim @bookings == (old @bookings).filter(each => each.cell != cell)
  claim every each in result { (old @bookings).has(each) }

  @release(booking => booking.cell == cell)
}

// Releases the exposures of a good kind, and the spoiled ones of the same log.
pub fn Schedule.release_log(edit self, good: Kind) -> List<Booking> {
  proved require good.status == :good

  claim every each in @bookings { (old @bookings).has(each) and each.kind() != good }
  claim every each in result { (old @bookings).has(each) }
  claim every each in result { each.kind() == good or each.kind() == good.spoiled() }
  claim every kind: Kind {
    seconds_in(@bookings, kind)
      == if kind == good or kind == good.spoiled() { 0 } else { seconds_in(old @bookings, kind) }
  }

  claim seconds_in(result, good) == seconds_in(old @bookings, good)
  claim seconds_in(result, good.spoiled()) == seconds_in(old @bookings, good.spoiled())
  claim every later in 0..result.size {
    every earlier in 0..later { are_apart(result[earlier].span, result[later].span) }
  }

  claim every each in result {
    every other in @bookings { are_apart(each.span, other.span) }
  }

  @release(booking => booking.kind() == good or booking.kind() == good.spoiled())
}

// Leaves a log's exposures where they are, with none that's good under a cloud. A log doesn't say
// which were spoiled, so those that it has are taken to be the clouded ones. Otherwise a cloud that
// she had already allowed for would cost her twice.
pub fn Schedule.spoil(edit self, good: Kind, clouds: [Span]) {
  proved require good.status == :good

  claim regrades(@bookings, old @bookings, good)
  claim seconds_in(@bookings, good) <= seconds_in(old @bookings, good)
  claim every each in @bookings {
    if each.kind() == good {
      spans.avoids(each.span, clouds)
    } else {
      each.status == :spoiled or (old @bookings).has(each)
    }
  }

  claim every now: Instant {
    if logs_end_by(old @bookings, now) { logs_end_by(@bookings, now) }
  }

  var left = @count(good)
  logged = @release_log(good)
  for at, booking in logged {
    invariant left >= 0
      and seconds_in(@bookings, good) + left * good.exposure == seconds_in(old @bookings, good)
    invariant seconds_in(@bookings, good) + seconds_in(@bookings, good.spoiled())
      == seconds_in(logged[..at], good) + seconds_in(logged[..at], good.spoiled())

    invariant every each in logged[at..] {
      every other in @bookings { are_apart(each.span, other.span) }
    }

    left -= @grade(good, booking, clouds, left)
  }
}

// Puts back a released run, with up to `wanted` of its exposures that avoid the clouds good, and
// the others spoiled. Returns how many are good.
fn Schedule.grade(edit self, good: Kind, run: Booking, clouds: [Span], wanted: Size) -> Size {
  proved require good.status == :good
  proved require run.kind() == good or run.kind() == good.spoiled()
  proved require every each in @bookings { are_apart(each.span, run.span) }

  claim result <= wanted
  claim every kind: Kind {
    seconds_in(@bookings, kind)
      == seconds_in(old @bookings, kind)
        + if kind == good {
          result * good.exposure
        } else if kind == good.spoiled() {
          run.exposed() - result * good.exposure
        } else {
          0
        }
  }

  claim every each in @bookings {
    (old @bookings).has(each)
      or (is_inside(each.span, run.span)
        and (each.kind() == good.spoiled()
          or (each.kind() == good and spans.avoids(each.span, clouds))))
  }

  var left: Booking? = run, kept = 0
  while left is some(rest) {
    invariant if left is some(each) { each.is_part_of(run) and each.span.end == run.span.end }
    invariant every kind: Kind {
      seconds_in(@bookings, kind)
        == seconds_in(old @bookings, kind)
          + if kind == good {
            kept * good.exposure
          } else if kind == good.spoiled() {
            run.exposed() - (left?.exposed() else 0) - kept * good.exposure
          } else {
            0
          }
    }

    invariant every each in @bookings {
      (old @bookings).has(each)
        or (is_inside(each.span, run.span)
          and each.span.end <= (left?.span.start else run.span.end)
          and (each.kind() == good.spoiled()
            or (each.kind() == good and spans.avoids(each.span, clouds))))
    }

    clear = if kept < wanted { rest.clear_runs(clouds).first() } else { none }
    is_good = clear?.span.start == rest.span.start
    count = match clear {
      some(first) if is_good => min(first.count(), wanted - kept)
      some(first) => (first.span.start - rest.span.start) / rest.stride()
      none => rest.count()
    }

    (some(part), later) = rest.cut(count) else panic("each turn takes an exposure")
    prove if is_good and clear is some(first) { part.span.end <= first.span.end }

    graded = Booking { ..part, status: if is_good { :good } else { :spoiled } }
    prove graded.exposed() == part.exposed()
    prove if is_good { spans.avoids(graded.span, clouds) }
    if is_good { kept += part.count() }
    @bookings.push(graded)
    left = later
  }

  kept
}

// Puts back those of a released booking's exposures whose time is still free.
pub fn Schedule.restore(edit self, booking: Booking) {
  claim every each in @bookings { (old @bookings).has(each) or each.is_part_of(booking) }
  claim (old @bookings).is_prefix_of(@bookings)
  claim if not booking.status.is_logged { logs(@bookings) == logs(old @bookings) }
  claim if not booking.status.is_logged { has_same_logs(@bookings, old @bookings) }

  @bookings.extend(booking.runs_inside(@free([booking.span])))
}

// Like `restore`, for a run that has all begun. It needs no gaps itself, but leaves `rig` its gap
// before what's still to come.
pub fn Schedule.restore_begun(edit self, run: Booking, rig: Gear, now: Instant) {
  proved require not run.status.is_logged and run.has_all_begun(now)

  claim (old @bookings).is_prefix_of(@bookings) and logs(@bookings) == logs(old @bookings)
  claim every added in @bookings[old @bookings.size..] { added.is_part_of(run) }
  claim if are_spaced(old @bookings, rig, now) { are_spaced(@bookings, rig, now) }

  ahead = @bookings.filter(each => each.span.end > now)
  near = ahead.map(each => each.span.widened(each.margin(run.cell.row, rig)))
  for part in run.clear_runs(near) { @restore(part) }
}

// Puts back up to `wanted` of a released booking's exposures, from those that are free and leave
// `rig` its gaps.
pub fn Schedule.restore_some(edit self, booking: Booking, wanted: Size, rig: Gear) {
  proved require not booking.status.is_logged

  claim (old @bookings).is_prefix_of(@bookings) and logs(@bookings) == logs(old @bookings)
  claim every each in @bookings { (old @bookings).has(each) or each.is_part_of(booking) }
  claim every added in @bookings[old @bookings.size..] { added.is_part_of(booking) }
  claim every now: Instant {
    if are_spaced(old @bookings, rig, now) and booking.pause >= rig.pause {
      are_spaced(@bookings, rig, now)
    }
  }

  var restored = 0
  while restored < wanted {
    run = booking.runs_inside(@open_to(booking.cell.row, [booking.span], rig)).first() else break
    part = run.cut(wanted - restored).0 else panic("some are wanted")
    @insert(part, rig)
    restored += part.count()
  }
}

// Puts back each of a released run's exposures, in order, at the first time from its own that's in
// `periods` and leaves `rig` its gaps. Those that can't end by `end` are dropped.
pub fn Schedule.delay(edit self, run: Booking, periods: [Span], end: Instant, rig: Gear) {
  proved require not run.status.is_logged

  claim logs(@bookings) == logs(old @bookings)
  claim every each in @bookings {
    (old @bookings).has(each) or (each.kind() == run.kind() and spans.holds(periods, each.span))
  }

  claim every now: Instant {
    if are_spaced(old @bookings, rig, now) { are_spaced(@bookings, rig, now) }
  }

  var left: Booking? = run
  while left is some(rest) {
    invariant logs(@bookings) == logs(old @bookings)
    invariant every each in @bookings {
      (old @bookings).has(each) or (each.kind() == run.kind() and spans.holds(periods, each.span))
    }

    ahead = spans.within(periods, Span { start: rest.span.start, end })
    open = @open_to(run.cell.row, ahead, rig)
    room = open.first_where(period => period.seconds() >= run.exposure) else return

    // Those that are late close up, until they're back at their own times.
    late = room.start - rest.span.start
    pause = if late == 0 { max(run.pause, rig.pause) } else { rig.pause }
    var count = rest.count()
    if late > 0 and pause < run.pause { count = min(count, late.ceil_div(run.pause - pause)) }

    moved = run.kind().run_in(room, count, pause)
    prove spans.holds(periods, room)
    @insert(moved, rig)
    left = rest.cut(moved.count()).1
  }
}

// Makes each exposure of the planned runs that pass the test a booking of its own, so that the
// pauses between them are free.
pub fn Schedule.loosen(edit self, test: fn(Booking) -> Bool) {
  claim logs(@bookings) == logs(old @bookings) and plans_nothing_new(@bookings, old @bookings)
  claim every each in old @bookings { each.is_kept_in(@bookings) }

  runs = @release(each => not each.status.is_logged and each.pause > 0 and test(each))
  prove every each in runs {
    (old @bookings).has(each) and not each.status.is_logged and each.pause > 0
  }

  prove every later in 0..runs.size {
    every earlier in 0..later { are_apart(runs[earlier].span, runs[later].span) }
  }

  spec others = @bookings
  for at, run in runs {
    invariant logs(@bookings) == logs(old @bookings) and plans_nothing_new(@bookings, old @bookings)
    invariant others.is_prefix_of(@bookings)
    invariant every each in runs[..at] { each.is_kept_in(@bookings) }
    invariant every each in runs[at..] {
      every other in @bookings { are_apart(each.span, other.span) }
    }

    spec before = @bookings
    @scatter(run)
    proof adding_keeps(@bookings, before)
  }
}

fn Schedule.scatter(edit self, run: Booking) {
  proved require not run.status.is_logged and run.pause > 0
  proved require every each in @bookings { are_apart(each.span, run.span) }

  claim (old @bookings).is_prefix_of(@bookings) and logs(@bookings) == logs(old @bookings)
  claim every each in @bookings { (old @bookings).has(each) or each.is_part_of(run) }
  claim run.is_kept_in(@bookings)

  var left: Booking? = run
  while left is some(rest) {
    invariant if left is some(each) { each.is_part_of(run) and each.span.end == run.span.end }
    invariant every each in @bookings {
      (old @bookings).has(each)
        or (each.is_part_of(run) and each.span.end <= (left?.span.start else run.span.end))
    }

    invariant every time in run.span.start..(left?.span.start else run.span.end) {
      run.has_part_at(@bookings, time)
    }

    (some(first), later) = rest.cut(1) else panic("a run has an exposure")
    @bookings.push(first)
    left = later
  }
}

pub fn Schedule.count(self, kind: Kind) -> Int {
  claim result * kind.exposure == seconds_in(@bookings, kind)

  count_of(@bookings.filter(booking => booking.kind() == kind))
}

// Like `release`, but only for planned exposures that haven't begun.
pub fn Schedule.release_upcoming(
  edit self,
  now: Instant,
  test: fn(Booking) -> Bool,
) -> List<Booking> {
  claim logs(@bookings) == logs(old @bookings)
  claim every each in result { each.is_to_begin(now) }
  claim plans_nothing_new(@bookings, old @bookings) and plans_nothing_new(result, old @bookings)
  claim every each in old @bookings { test(each) or @bookings.has(each) }
  claim every each in @bookings {
    each.status.is_logged or not test(each) or each.has_all_begun(now)
  }

  claim every each in @bookings { (old @bookings).has(each) or each.has_all_begun(now) }

  var released = List<Booking>()
  for booking in @release(
    each => not each.status.is_logged and each.span.end > now and test(each)
  ) {
    invariant logs(@bookings) == logs(old @bookings)

    prove not booking.status.is_logged
    (begun, upcoming) = booking.split(now)
    if begun is some(part) { @restore(part) }
    if upcoming is some(part) { released.push(part) }
  }

  released
}

// A log of this night may take the second, since no other night has booked it.
pub spec fn is_left_to(bookings: [Booking], night: Night, time: Int) -> Bool {
  every each in bookings { each.cell.night == night or not each.span.has(time) }
}

// Replaces a night's logs with those of `layout`. Planned exposures whose time they take are
// dropped.
pub fn Schedule.adopt(edit self, night: Night, layout: Schedule) {
  proved require every kind: Kind {
    every time: Int {
      if is_taking(layout.bookings, kind, time) {
        kind.status.is_logged and kind.cell.night == night and is_left_to(@bookings, night, time)
      }
    }
  }

  claim every kind: Kind {
    if kind.status.is_logged {
      seconds_in(@bookings, kind)
        == seconds_in(if kind.cell.night == night { layout.bookings } else { old @bookings }, kind)
    }
  }

  claim every kind: Kind {
    every time: Int {
      if kind.status.is_logged and is_taking(@bookings, kind, time) {
        is_taking(
          if kind.cell.night == night { layout.bookings } else { old @bookings },
          kind,
          time,
        )
      }
    }
  }

  claim plans_nothing_new(@bookings, old @bookings)

  replaced = @release(booking => booking.cell.night == night)
  runs = layout.joined().bookings
  prove every run in runs { is_taking(runs, run.kind(), run.span.start) }
  prove every run in runs {
    every other in @bookings { are_apart(run.span, other.span) }
  } by {
    prove are_apart(run.span, other.span)
      or is_taking(runs, run.kind(), max(run.span.start, other.span.start))
  }

  spec elsewhere = @bookings
  prove every kind: Kind {
    seconds_in(elsewhere, kind)
      == if kind.cell.night == night { 0 } else { seconds_in(old @bookings, kind) }
  }

  prove every kind: Kind {
    if kind.cell.night != night { seconds_in(runs, kind) == 0 }
  }

  @bookings.extend(runs)

  spec entered = @bookings

  prove every kind: Kind {
    every time: Int {
      if is_taking(entered, kind, time) {
        if kind.cell.night == night {
          is_taking(runs, kind, time)
        } else {
          is_taking(old @bookings, kind, time)
        }
      }
    }
  }

  for booking in replaced {
    invariant has_same_logs(@bookings, entered) and plans_nothing_new(@bookings, old @bookings)

    if not booking.status.is_logged { @restore(booking) }
  }
}

// The same exposures, earliest first, with runs of one kind that touch made one.
fn Schedule.joined(self) -> Schedule {
  claim every kind: Kind {
    seconds_in(result.bookings, kind) == seconds_in(@bookings, kind)
  }

  claim every kind: Kind {
    every time: Int {
      if is_taking(result.bookings, kind, time) { is_taking(@bookings, kind, time) }
    }
  }

  sorted = @bookings.sorted_by(booking => booking.span.start)

  var whole = List<Booking>()
  for at, booking in sorted {
    invariant every kind: Kind { seconds_in(whole, kind) == seconds_in(sorted[..at], kind) }
    invariant every kind: Kind {
      every time: Int {
        if is_taking(whole, kind, time) { is_taking(@bookings, kind, time) }
      }
    }

    invariant every each in whole {
      every later in sorted[at..] { each.span.end <= later.span.start }
    }

    if whole.last() is some(last)
        and last.kind() == booking.kind()
        and last.pause == 0
        and booking.pause == 0
        and last.span.end == booking.span.start {
      whole[whole.size - 1] = Booking { ..last, span: Span { ..last.span, end: booking.span.end } }
    } else {
      whole.push(booking)
    }
  }

  Schedule { bookings: whole }
}
