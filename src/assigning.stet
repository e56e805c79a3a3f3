// The keys that give the telescope's time to targets, and take it back.
part of app

// About how much time one press of + or - is worth.
const step_seconds = 15 * 60

const night_is_over = "That night is over. Press Enter to log what you took."

fn App.is_night_over(self) -> Bool { @outlook.sky(@night).is_over(@now) }

// Commits a change to what's planned for `count` nights from the selected one. That gives up what
// she missed on them.
fn App.commit_and_forget_missed(edit self, take draft: Plan, count: Size = 1) {
  draft.forget_missed(cell => nights.is_among(cell.night, @night, count))
  @commit(draft)
}

// The seconds that are planned on the selected night for a line's rows.
fn App.planned_for(self, line: Line) -> Int {
  schedule.seconds_of(@plan.schedule.select(booking => {
    booking.cell.night == @night
      and line.includes(booking.cell.row)
      and not booking.status.is_logged
  }))
}

// Gives a line all that it needs and can get of the selected night, or takes back what it has.
pub fn App.toggle(edit self, line: Line) {
  var draft = copy @plan.value
  if draft.unassign(cell => cell.night == @night and line.includes(cell.row)) > 0 {
    @notice = "{@name_of(line)} is unassigned."
    return @commit_and_forget_missed(draft)
  }

  rows = planner.rows_in_order(draft, line.target, @now).filter(row => line.includes(row))
  if rows.is_empty() { return @notice.add("Press f to give this target a filter.") }
  if @is_night_over() { return @notice.add(night_is_over) }
  if rows.all(row => draft.unplanned(row, @now) == 0) {
    return @notice.add("All that it needs is taken or planned. Press + on a filter for more.")
  }

  for row in rows {
    wanted = draft.unplanned(row, @now)
    if wanted > 0 { draft.adjust(@outlook.sky(@night), row, wanted, @now) }
  }

  @commit_and_forget_missed(draft)
  @notice = if @planned_for(line) > 0 { @planned_notice(line) } else { @why_no_time(line) }
}

// `steps` is 1 for more time, and -1 for less.
pub fn App.nudge(edit self, line: Line, steps: Int) {
  row = line.row() else return @notice.add("Move down to one of this target's filters.")
  if @is_night_over() { return @notice.add(night_is_over) }

  before = @planned_for(line)
  var draft = copy @plan.value
  draft.adjust(
    @outlook.sky(@night),
    row,
    steps * max(step_seconds / draft.goal(row).exposure, 1),
    @now,
  )
  @commit_and_forget_missed(draft)

  is_stuck = steps > 0 and @planned_for(line) == before
  @notice = if is_stuck { @why_no_time(line) } else { @planned_notice(line) }
}

fn App.planned_notice(self, line: Line) -> Text {
  "{@name_of(line)} has {duration(@planned_for(line))} on {@date("%a %-d %b", @night)}."
}

fn App.why_no_time(self, line: Line) -> Text {
  if @plan.usable(@outlook.sky(@night), line.target, line.filter).is_empty() {
    return "{@name_of(line)} has no usable time on this night."
  }

  "No more whole exposures fit in the free time that it can use."
}

// Has `count` nights planned, from the selected one on.
pub fn App.suggest(edit self, count: Size) {
  if count == 1 and @is_night_over() { return @notice.add(night_is_over) }

  var draft = copy @plan.value
  planner.suggest(edit draft, @night, count, @now)
  suggested = draft.schedule.select(booking => {
    booking.status is :suggested and nights.is_among(booking.cell.night, @night, count)
  })

  last = nights.after(@night, count - 1)
  given_back = booked_after(@plan.value, last) - booked_after(draft, last)

  // Planning can put the same bookings in another order, which is nothing to save.
  if draft.schedule.select(_ => true) == @plan.schedule.select(_ => true) { draft = @plan.value }
  @commit_and_forget_missed(draft, count)
  @notice = if suggested.is_empty() {
    "No unfinished picture can use the free time."
  } else {
    "Suggested {duration(schedule.seconds_of(suggested))} in {count.with_noun("night", "nights")}, the most urgent first."
  }

  if given_back > 0 { @notice.add(" {duration(given_back)} was given back.") }
}

fn booked_after(current: Plan, night: Night) -> Int {
  schedule.seconds_of(current.schedule.select(booking => booking.cell.night.is_after(night)))
}

pub fn App.clear_night(edit self) {
  var draft = copy @plan.value
  count = draft.unassign(cell => cell.night == @night)
  @commit_and_forget_missed(draft)
  @notice = "Removed {count.with_noun("planned exposure", "planned exposures")}."
}

pub fn App.open_postponement(edit self) {
  if @is_night_over() { return @notice.add(night_is_over) }
  has_plans =
    @plan.schedule.bookings.any(each => each.cell.night == @night and not each.status.is_logged)
  if not has_plans and @plan.count_missed(cell => cell.night == @night) == 0 {
    return @notice.add("Nothing is planned for that night.")
  }

  @form = forms.postponement(@night, "Put back the night of {@date("%a %-d %b", @night)}")
}
