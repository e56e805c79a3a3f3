// Plans exposures for a cell, and takes them back.
part of plan

// Plans up to `wanted` more exposures in what's left of the night, and returns how many.
pub fn Plan.assign(
  edit self,
  night_sky: NightSky,
  row: Row,
  status: Status,
  wanted: Size,
  now: Instant,
) -> Size {
  require not status.is_logged

  claim @stays_spaced(old self)
  claim if (old self).can_take_all_planned() and identical(night_sky.site, @site) {
    @can_take_all_planned()
  }

  claim @keeps_logs(old self)

  // Planning is never progress, and it uses only this row's usable time that's still to come.
  claim every each: Row {
    schedule.good_seconds(@schedule.bookings, each)
      == schedule.good_seconds(old @schedule.bookings, each)
  }

  claim every added in @schedule.bookings[old @schedule.bookings.size..] {
    added.span.start >= now and any period in (old self).usable(night_sky, row.target, row.filter) {
      spans.is_inside(added.span, period)
    }
  }

  claim @adds_to(old self)
  claim every added in @schedule.bookings[old @schedule.bookings.size..] {
    added.cell == Cell { row, night: night_sky.night }
  }

  claim if identical(night_sky.site, @site) and result > 0 {
    @expected(row, now) == (old self).expected(row, now) + result * (old self).goal(row).exposure
  }

  // It stops short only when each slot that the row could use is taken, or too near to one that is.
  claim result <= wanted
  claim if result < wanted and identical(night_sky.site, @site) {
    every slot: Span {
      if @could_use(Cell { row, night: night_sky.night }, slot, now) {
        schedule.is_crowded(@schedule.bookings, row, slot, @gear)
      }
    }
  }

  if now >= night_sky.window.end { return 0 }

  cell = Cell { row, night: night_sky.night }
  workable = @workable(night_sky, row)
  periods = @to_come(workable, row, now)
  prove if identical(night_sky.site, @site) {
    every slot: Span {
      if @could_use(cell, slot, now) { spans.holds(workable, slot) }
    }
  }

  @schedule.book(cell, status, @goal(row).exposure, periods, wanted, @gear)
}

// Plans this many more exposures in a cell, or fewer if it's negative, and makes the cell her own.
// If there isn't enough free time, the planner's suggestions give way.
pub fn Plan.adjust(edit self, night_sky: NightSky, row: Row, change: Int, now: Instant) {
  claim if (old self).suits_gear(now) { @suits_gear(now) }
  claim if (old self).can_take_all_planned() and identical(night_sky.site, @site) {
    @can_take_all_planned()
  }

  claim @keeps_logs(old self)

  cell = Cell { row, night: night_sky.night }
  had = schedule.count_of(@withdraw(now, booking => booking.cell == cell))
  @open_pauses(cell.night, 1, now)
  wanted = max(had + change, 0)
  lacking = wanted - @assign(night_sky, row, :assigned, wanted, now)
  if lacking == 0 { return }

  suggested = @withdraw_suggestions(now, night => night == night_sky.night)
  _ = @assign(night_sky, row, :assigned, lacking, now)

  for booking in suggested { @rebook_with_gaps(booking, booking.count()) }
}

// Removes the planned exposures of these cells, and returns how many. Logged ones stay.
pub fn Plan.unassign(edit self, test: fn(Cell) -> Bool) -> Int {
  claim @stays_spaced(old self) by { dropping_stays_spaced(self, old self) }
  claim if (old self).can_take_all_planned() { @can_take_all_planned() }
  claim @keeps_logs(old self)

  schedule.count_of(
    @schedule.release(booking => not booking.status.is_logged and test(booking.cell))
  )
}

// Removes and returns what was suggested for these nights, apart from exposures that have begun.
pub fn Plan.withdraw_suggestions(
  edit self,
  now: Instant,
  test: fn(Night) -> Bool,
) -> List<Booking> {
  claim if (old self).suits_gear(now) {
    every each in result { @lets_run(each) }
  }

  claim @stays_spaced(old self)
  claim every each in result { not each.status.is_logged }
  claim if (old self).can_take_all_planned() {
    every each in result { @can_take(each) }
  }

  claim if (old self).can_take_all_planned() { @can_take_all_planned() }
  claim @keeps_logs(old self)
  claim every each in old @schedule.bookings {
    (each.status == :suggested and test(each.cell.night)) or @schedule.bookings.has(each)
  }

  claim every each in @schedule.bookings {
    if each.status == :suggested and test(each.cell.night) { each.has_all_begun(now) }
  }

  @withdraw(now, each => each.status is :suggested and test(each.cell.night))
}

// Removes and returns the planned exposures that pass the test and haven't begun.
fn Plan.withdraw(edit self, now: Instant, test: fn(Booking) -> Bool) -> List<Booking> {
  claim identical(self, Plan { ..old self, schedule: @schedule }) and @keeps_logs(old self)
  claim every each in result { each.is_to_begin(now) }
  claim if (old self).can_take_all_planned() {
    @can_take_all_planned() and every each in result { @can_take(each) }
  }

  claim schedule.plans_nothing_new(@schedule.bookings, old @schedule.bookings)
  claim schedule.plans_nothing_new(result, old @schedule.bookings)
  claim @stays_spaced(old self) by { dropping_stays_spaced(self, old self) }
  claim if (old self).suits_gear(now) {
    every each in result { @lets_run(each) }
  }

  claim every each in old @schedule.bookings { test(each) or @schedule.bookings.has(each) }
  claim every each in @schedule.bookings {
    if each.is_to_begin(now) { not test(each) and (old @schedule.bookings).has(each) }
  }

  @schedule.release_upcoming(now, test)
}

// Rebooks withdrawn exposures in the order given, until each row's goal is covered.
pub fn Plan.rebook_needed_with_gaps(edit self, withdrawn: [Booking], now: Instant) {
  proved require every each in withdrawn { not each.status.is_logged }

  claim if (old self).suits_gear(now) and every each in withdrawn { (old self).lets_run(each) } {
    @suits_gear(now)
  }

  claim if (old self).can_take_all_planned()
      and every each in withdrawn { (old self).can_take(each) } {
    @can_take_all_planned()
  }

  claim @adds_to(old self) and @keeps_logs(old self)

  for booking in withdrawn {
    needed = @seconds_unplanned(booking.cell.row, now).ceil_div(booking.exposure)
    @rebook_with_gaps(booking, needed)
  }
}
