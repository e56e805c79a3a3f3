// The state of the interface, and what she can do to it. It uses no ports, so it's told the time.
part assigning

import zone { Zone }
import ./forms { Form }
import ./nights { Night, Site }
import ./notation { duration }
import ./outlook { Line, Outlook }
import ./plan { Plan }
import ./planner
import ./schedule { Cell }
import ./sky { Place }
import ./spans { Instant }
import ./tallies

const undo_depth = 100

// A forecast goes out of date as the night passes.
const refresh_seconds = 600

// `horizon` holds the position of the selected obstacle.
pub type Popup = removal(Line) | horizon(Size) | timetable | help

// The event loop copies this for each key, so whatever is large is Frozen.
pub type App {
  pub readonly plan: Frozen<Plan>,
  // Until she has said where she is, the plan is a stand-in that's neither shown nor saved.
  pub readonly has_site: Bool,
  // It goes up whenever the plan changes.
  pub readonly revision: Int = 0,
  pub readonly local: Frozen<Zone>,
  pub readonly now: Instant,
  pub readonly outlook: Frozen<Outlook> = Frozen.of(Outlook.new()),
  // The selected cell, as a position among the outlook's lines and a night.
  pub readonly selected: Size = 0,
  pub readonly night: Night,
  pub form: Form? = none,
  pub popup: Popup? = none,
  pub notice: Text = "",
  earlier_plans: List<Frozen<Plan>> = [],
}

pub fn App.new(take saved: Plan?, take local: Zone, now: Instant) -> App {
  has_site = saved is not none
  first = saved else Plan(Site { place: Place { latitude: 0.0, longitude: 0.0 } })
  var state = App {
    night: first.site.night_at(now),
    plan: Frozen.of(first),
    has_site,
    local: Frozen.of(local),
    now,
    form: if has_site { none } else { forms.site(none) },
  }

  if has_site { state.refresh() }
  state
}

pub fn App.tonight(self) -> Night { @plan.site.night_at(@now) }

// Names a night by the date that her clock shows on its afternoon. Near the date line, that can be
// a day away from the date by the Sun.
pub fn App.date(self, pattern: Str, night: Night) -> Text {
  @local.format(pattern, Moment.from_seconds(@plan.site.window(night).start))
}

pub fn App.line(self) -> Line? { @outlook.lines.get(@selected) }

pub fn App.set_time(edit self, now: Instant) {
  (was_tonight, was_now) = (@tonight(), @now)
  @now = now
  is_stale = @tonight() != was_tonight or now / refresh_seconds != was_now / refresh_seconds
  if @has_site and is_stale { @refresh() }
}

// Stops at the first or the last line.
pub fn App.select(edit self, position: Int) {
  @selected = max(min(position, @outlook.lines.size - 1), 0)
  line = @line() else return
  (current, now) = (copy @plan, @now)
  @outlook.edit_value(view => view.look_ahead(current.value, line.target, now))
}

pub fn App.go_to(edit self, night: Night) {
  @night = night
  site = @plan.site
  @outlook.edit_value(view => view.look_around(site, night))
}

// Brings the outlook up to date. The selection follows its line if the order changes.
fn App.refresh(edit self) {
  line = @line()
  (current, tonight) = (copy @plan, @tonight())
  @outlook.edit_value(view => view.rank(current.value, tonight))

  @select(@outlook.lines.find_where(each => each == line) else @selected)
  @go_to(@night)
}

// Each key or form that's carried out comes through here once, so it's saved and is one step for
// undo, even if the plan is the same after it. One that's refused mustn't come here.
fn App.commit(edit self, take draft: Plan) {
  // The next undo goes back to just before this, and no further.
  claim if old @has_site {
    @earlier_plans.last() is some(last) and identical(last.value, old @plan.value)
  }

  if @has_site {
    if @earlier_plans.size == undo_depth { _ = @earlier_plans.remove(0) }
    @earlier_plans.push(@plan)
    if draft == @plan.value { return }
  } else {
    @night = draft.site.night_at(@now)
  }

  @has_site = true
  @show_plan(Frozen.of(draft))
}

fn App.show_plan(edit self, take shown: Frozen<Plan>) {
  @plan = shown
  @revision += 1
  @refresh()
}

// Takes up a plan that was changed elsewhere.
pub fn App.reload(edit self, take loaded: Plan) {
  (@has_site, @form, @popup, @earlier_plans) = (true, none, none, [])
  @show_plan(Frozen.of(loaded))
  @notice = "The plan was read again from its file."
}

pub fn App.undo(edit self) {
  earlier = @earlier_plans.pop() else {
    @notice = "There's nothing to undo."
    return
  }

  changed = tallies.changed_logs(@plan.schedule.bookings, earlier.schedule.bookings).keys()
  if earlier.value != @plan.value { @show_plan(earlier) }
  @notice = match changed {
    [] => "Undone."
    [cell] => {
      verb = if @plan.bookings_in(cell).any(it => it.status.is_logged) {
        "changed"
      } else {
        "removed"
      }

      line = Line { target: cell.row.target, filter: cell.row.filter }
      "Undone. That {verb} the log of {@name_of(line)} on {@date("%a %-d %b", cell.night)}."
    }
    else => "Undone. That changed {changed.size} logs."
  }
}

// Closes the form if its answers are accepted. Otherwise it stays open, with its problem.
pub fn App.submit(edit self) {
  edit form = @form else return
  var draft = copy @plan.value
  @notice = form.apply(edit draft, @now, @local.value) catch problem {
    form.problem = problem
    return
  }

  is_new_target = form.purpose is :new_target
  @form = none
  @commit(draft)
  if is_new_target and @plan.targets.last() is some(added) {
    @select(@outlook.lines.find_where(line => line.target == added.id) else panic("it has lines"))
    @select(@selected + 1)
  }
}

// As in "Orion R".
pub fn App.name_of(self, line: Line) -> Text {
  name = @plan.target(line.target).name
  if line.filter is some(filter) { "{name} {filter.label}" } else { name }
}

pub fn App.edit_line(edit self, line: Line) {
  target = @plan.target(line.target)
  @form = if line.row() is some(row) {
    forms.goal(target, @plan.goal(row))
  } else {
    forms.target(target)
  }
}

pub fn App.remove_line(edit self, line: Line) {
  var draft = copy @plan.value
  if line.row() is some(row) { draft.remove_goal(row) } else { draft.remove_target(line.target) }
  @notice = "{@name_of(line)} is deleted. Press u to undo."
  @commit(draft)
}

pub fn App.remove_obstacle(edit self, position: Size) {
  var draft = copy @plan.value, obstacles = copy @plan.obstacles
  @notice = "{obstacles.remove(position).name} is deleted. Press u to undo."
  draft.set_obstacles(obstacles)
  @commit(draft)
}

pub fn App.open_log(edit self, line: Line) {
  row = line.row() else return @notice.add("Move down to one of this target's filters.")
  if @night.is_after(@tonight()) {
    return @notice.add("That night hasn't come yet. Press Space to assign it.")
  }

  title = "Log {@name_of(line)} on {@date("%a %-d %b", @night)}"
  @form = forms.log(@plan.value, Cell { row, night: @night }, title, @now)
}

pub fn App.remove_clouds(edit self) {
  var draft = copy @plan.value
  draft.remove_clouds(draft.site.window(@night))
  @commit(draft)
  @notice = "This night has no clouds now."
}

// The nights with planned lines that are over and haven't been logged, earliest first.
pub fn App.unlogged_nights(self) -> List<Night> {
  // A line isn't over if it goes on after a pause.
  begun = @plan.stints(
    each => not each.status.is_logged and each.span.start <= @now + spans.longest_delay
  )
  Set.of(begun.filter(stint => stint.span.end <= @now).map(stint => stint.kind.cell.night)).keys()
}
