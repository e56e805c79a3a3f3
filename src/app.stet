// The state of the interface, and what she can do to it. It uses no ports, so it's told the time.
import zone { Zone }
import ./forms { Form }
import ./nights { Site }
import ./plan { Plan }
import ./sky { Place }
import ./spans { Instant }

const undo_depth = 100

// The event loop copies this for each key, so whatever is large is Frozen.
pub type App {
  pub readonly plan: Frozen<Plan>,
  // Until she has said where she is, the plan is a stand-in that's neither shown nor saved.
  pub readonly has_site: Bool,
  // It goes up whenever the plan changes.
  pub readonly revision: Int = 0,
  pub readonly local: Frozen<Zone>,
  pub readonly now: Instant,
  pub form: Form? = none,
  pub notice: Text = "",
  earlier_plans: List<Frozen<Plan>> = [],
}

pub fn App.new(take saved: Plan?, take local: Zone, now: Instant) -> App {
  has_site = saved is not none
  App {
    plan: Frozen.of(saved else Plan(Site { place: Place { latitude: 0.0, longitude: 0.0 } })),
    has_site,
    local: Frozen.of(local),
    now,
    form: if has_site { none } else { forms.site(none) },
  }
}

pub fn App.set_time(edit self, now: Instant) { @now = now }

// Every change to the plan comes through here, so each can be undone and is saved.
fn App.commit(edit self, take draft: Plan) {
  if @has_site {
    if draft == @plan.value { return }
    if @earlier_plans.size == undo_depth { _ = @earlier_plans.remove(0) }
    @earlier_plans.push(@plan)
  }

  @has_site = true
  @show_plan(Frozen.of(draft))
}

fn App.show_plan(edit self, take shown: Frozen<Plan>) {
  @plan = shown
  @revision += 1
}

// Takes up a plan that was changed elsewhere.
pub fn App.reload(edit self, take loaded: Plan) {
  (@has_site, @form, @earlier_plans) = (true, none, [])
  @show_plan(Frozen.of(loaded))
  @notice = "The plan was read again from its file."
}

pub fn App.undo(edit self) {
  earlier = @earlier_plans.pop() else {
    @notice = "There's nothing to undo."
    return
  }

  @show_plan(earlier)
  @notice = "Undone."
}

// Closes the form if its answers are accepted. Otherwise it stays open, with its problem.
pub fn App.submit(edit self) {
  edit form = @form else return
  var draft = copy @plan.value
  @notice = form.apply(edit draft) catch problem {
    form.problem = problem
    return
  }

  @form = none
  @commit(draft)
}
