// The table is drawn from the outlook's cache, so that has to hold what a fresh start would find.
import ./garden { afternoon, orion_red, two_pictures }
import ./horizon { Obstacle }
import ./nights { NightSky }
import ./sky { Coordinates }
import ./targets { Goal }

type Small = Int where 0 <= it <= 12

type Change =
  | relax(Small)
  | move(Small)
  | build(Small)
  | correct(Small)
  | want(Small)
  | replace(Small)
  | undo
  | wait(hours: Small)
  | stay_away(months: Small)

type Changes = List<Change> where it.size <= 4

fn star(hour: Small) -> Coordinates { Coordinates { right_ascension: F64(hour), declination: 5.0 } }

fn App.make(edit self, change: Change) {
  var draft = copy @plan.value
  match change {
    :relax(degrees) => draft.set_site(Site { ..draft.site, darkness: F64(6 + degrees) }, @now)
    :move(step) => draft.set_site(
      Site { ..draft.site, place: Place { latitude: F64(step * 4), longitude: F64(step * 10) } },
      @now,
    )
    :build(step) => draft.set_obstacles([
      Obstacle { name: "Roof", from: 200.0, to: 330.0, height: F64(30 + step) },
    ])
    :correct(hour) => draft.change_target(1, "Star", star(hour), @now)
    :want(step) => {
      goal = Goal { ..draft.goal(orion_red), wanted: (20 + step * 10) * 3600 }
      draft.set_goal(1, goal, @now)
    }
    :replace(hour) => {
      draft.remove_target(2)
      _ = draft.add_target("Star", star(hour))
    }
    :undo => return @undo()
    :wait(hours) => return @set_time(@now + hours * 3600)
    :stay_away(months) => return @set_time(@now + months * 30 * 86_400)
  }

  @commit(draft)
}

test "the ranking, the forecast and the skies are never out of date" (changes: Changes) {
  set_time_limit(120s)
  var state = App(two_pictures(), Zone.new_utc(), afternoon)
  for change in changes { state.make(change) }

  var fresh = App(state.plan.value, Zone.new_utc(), state.now)
  fresh.select(state.selected)
  expect state.outlook.lines == fresh.outlook.lines
  for target in state.plan.targets {
    expect state.outlook.picture(target.id) == fresh.outlook.picture(target.id)
  }

  line = state.line() else panic("it has targets")
  expect state.outlook.forecast(line.target) == fresh.outlook.forecast(line.target)

  night = nights.after(state.night, 3)
  expect state.outlook.sky(night).dark_periods() == NightSky(state.plan.site, night).dark_periods()
}
