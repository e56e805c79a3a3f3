// Suggests what to photograph on each night, favoring the pictures whose seasons end first.
import ./nights { Night, NightSky }
import ./plan { Plan }
import ./schedule { Row, TargetId }
import ./seasons { Evenings, Season }
import ./spans { Instant }

// `remaining` is the seconds that the whole picture lacks.
pub data Picture { id: TargetId, season: Season, remaining: Int }

pub fn Picture.new(current: Plan, id: TargetId, season: Season) -> Picture {
  target = current.target(id)
  Picture { id, season, remaining: target.goals.sum(goal => current.remaining(target.row(goal))) }
}

fn Picture.deadline(self) -> Int {
  match @season {
    :ends(last) => last.day_number()
    :all_year | :unseen => Int.max_value()
  }
}

// Puts the most urgent first. Of two that leave together, that's the one that's nearer to done.
pub fn by_urgency(pictures: [Picture]) -> List<Picture> {
  claim is_permutation(result, pictures)
  claim every later in 0..result.size {
    every earlier in 0..later { not must_go_before(result[later], result[earlier]) }
  }

  pictures.sorted_by(picture => (picture.remaining <= 0, picture.deadline(), picture.remaining))
}

// An unfinished picture that's leaving never waits for one that stays longer or is finished.
spec fn must_go_before(a: Picture, b: Picture) -> Bool {
  a.remaining > 0 and a.season is :ends(a_last) and match b.season {
    :ends(b_last) => b.remaining <= 0 or a_last.day_number() < b_last.day_number()
    :all_year | :unseen => true
  }
}

// Fills the free time of `count` nights, in place of what was suggested for them before.
pub fn suggest(edit current: Plan, first: Night, count: Size, now: Instant) {
  claim if (old current).can_take_all_planned() { current.can_take_all_planned() }
  claim current.keeps_logs(old current)

  _ = current.withdraw_suggestions(first, count, now)

  evenings = Evenings(current.site, first, count)
  year = current.targets.map(
    target => (target.id, evenings.sightings(current.obstacles, target.coordinates))
  )
  for offset in 0..count {
    night_sky = NightSky(current.site, nights.after(first, offset))
    pictures = year.map(((id, sightings)) => Picture(current, id, sightings.season(offset)))
    for picture in by_urgency(pictures) { suggest_target(edit current, night_sky, picture.id, now) }
  }
}

// Filters that need the darkest sky choose first, since the others can use moonlit time. Among
// equals, the one that's furthest behind does, so that a picture isn't left with a color missing.
pub fn rows_in_order(current: Plan, id: TargetId, now: Instant) -> List<Row> {
  target = current.target(id)
  goals = target.goals.sorted_by(goal => {
    lacking = F64(current.unplanned(target.row(goal), now) * goal.exposure) / F64(goal.wanted)
    (-goal.filter.moon_distance, -lacking)
  })

  goals.map(goal => target.row(goal))
}

pub fn suggest_target(edit current: Plan, night_sky: NightSky, id: TargetId, now: Instant) {
  claim if (old current).can_take_all_planned() and identical(night_sky.site, current.site) {
    current.can_take_all_planned()
  }

  claim current.keeps_logs(old current)

  for row in rows_in_order(current, id, now) {
    wanted = current.unplanned(row, now)
    if wanted > 0 { _ = current.assign(night_sky, row, :suggested, wanted, now) }
  }
}

// The night on which a picture would be finished, or the seconds that it would still lack.
pub type Forecast = finishes(Night) | falls_short(Int)

// What would come of giving one picture the first pick of each night up to `last`, if all are
// clear.
pub fn forecast(current: Plan, id: TargetId, last: Night, now: Instant) -> Forecast {
  var trial = copy current
  _ = trial.unassign(_ => true)
  for night in current.site.night_at(now).through(last) {
    suggest_target(edit trial, NightSky(current.site, night), id, now)
    if shortfall(trial, id, now) == 0 { return :finishes(night) }
  }

  :falls_short(shortfall(trial, id, now))
}

fn shortfall(current: Plan, id: TargetId, now: Instant) -> Int {
  target = current.target(id)
  target.goals.sum(goal => current.unplanned(target.row(goal), now) * goal.exposure)
}
