// Suggests what to photograph on each night, favoring the pictures whose seasons end first.
import time
import ./nights { Night, NightSky }
import ./plan { Plan }
import ./schedule { Cell, Row, TargetId }
import ./seasons { Evenings, Season }
import ./spans { Instant, Span }

// `remaining` is the seconds that the whole picture lacks.
pub data Picture { id: TargetId, season: Season, remaining: Int }

pub fn Picture.new(current: Plan, id: TargetId, season: Season) -> Picture {
  target = current.target(id)
  Picture { id, season, remaining: target.goals.sum(goal => current.remaining(target.row(goal))) }
}

fn Picture.deadline(self) -> Int {
  match @season {
    :ends(last) => last.day_number()
    :all_year | :unseen => Int.max_value()
  }
}

// Puts the most urgent first. Of two that leave together, that's the one that's nearer to done.
pub fn by_urgency(pictures: [Picture]) -> List<Picture> {
  claim is_permutation(result, pictures)
  claim every later in 0..result.size {
    every earlier in 0..later { not must_go_before(result[later], result[earlier]) }
  }

  pictures.sorted_by(picture => (picture.remaining <= 0, picture.deadline(), picture.remaining))
}

// An unfinished picture that's leaving never waits for one that stays longer or is finished.
spec fn must_go_before(a: Picture, b: Picture) -> Bool {
  a.remaining > 0 and a.season is :ends(a_last) and match b.season {
    :ends(b_last) => b.remaining <= 0 or a_last.day_number() < b_last.day_number()
    :all_year | :unseen => true
  }
}

// Fills the free time of `count` nights, in place of what was suggested for them before, and as if
// nothing were suggested for later ones. Those then keep only what's still needed.
pub fn suggest(edit current: Plan, first: Night, count: Size, now: Instant) {
  claim if (old current).suits_gear(now) { current.suits_gear(now) }
  claim if (old current).can_take_all_planned() { current.can_take_all_planned() }
  claim current.keeps_logs(old current)

  // It never removes or moves what she assigned or logged, or a suggestion for an earlier night.
  claim every each in (old current).schedule.bookings {
    if each.status != :suggested or each.cell.night.day_number() < first.day_number() {
      each.is_kept_in(current.schedule.bookings)
    }
  }

  withdrawn = current.withdraw_suggestions(now, night => not night.is_before(first))
  current.open_pauses(first, count, now)
  spec opened = current.schedule.bookings

  evenings = Evenings(current.site, first, count)
  year = current.targets.map(
    target => (target.id, evenings.sightings(current.obstacles, target.coordinates))
  )
  for offset in 0..count {
    invariant has_no_suggestions_after(current, first.day_number() + offset, now)
    invariant if (old current).suits_gear(now) { current.suits_gear(now) }

    night_sky = NightSky(current.site, nights.after(first, offset))
    pictures = year.map(((id, sightings)) => Picture(current, id, sightings.season(offset)))
    suggest_night(edit current, night_sky, pictures, now)
  }

  later = withdrawn.filter(booking => time.days_between(first, booking.cell.night) >= count)
  prove if (old current).suits_gear(now) {
    every each in later { current.lets_run(each) }
  }

  current.rebook_needed_with_gaps(later, now)
  proof schedule.adding_keeps(current.schedule.bookings, opened)
}

fn suggest_night(edit current: Plan, night_sky: NightSky, pictures: [Picture], now: Instant) {
  proved require identical(night_sky.site, current.site)

  // They would count toward its goal, and so cost a picture its pick of this night.
  proved require has_no_suggestions_after(current, night_sky.night.day_number(), now)

  claim current.stays_spaced(old current)
  claim current.adds_to(old current) and current.keeps_logs(old current)
  claim if (old current).can_take_all_planned() { current.can_take_all_planned() }
  claim every added in current.schedule.bookings[(old current).schedule.bookings.size..] {
    added.cell.night == night_sky.night
  }

  claim every picture in pictures {
    has_had_its_pick(current, old current, night_sky.night, picture, pictures, now)
  }

  queue = by_urgency(pictures)
  for at, picture in queue {
    invariant every added in current.schedule.bookings[(old current).schedule.bookings.size..] {
      added.cell.night == night_sky.night
        and any earlier in queue[..at] { earlier.id == added.cell.row.target }
    }

    invariant every earlier in queue[..at] {
      has_had_its_pick(current, old current, night_sky.night, earlier, pictures, now)
    }

    suggest_target(edit current, night_sky, picture.id, now)
    prove every earlier in queue[..at] {
      has_had_its_pick(current, old current, night_sky.night, earlier, pictures, now)
    }

    prove every each in current.schedule.bookings {
      (old current).schedule.bookings.has(each) or any rival in pictures {
        rival.id == each.cell.row.target and not must_go_before(picture, rival)
      }
    }
  }
}

// Nothing that's still to begin is suggested for a night after the one with this day number.
spec fn has_no_suggestions_after(current: Plan, day: Int, now: Instant) -> Bool {
  every each in current.schedule.bookings {
    if each.status == :suggested and each.cell.night.day_number() > day { each.has_all_begun(now) }
  }
}

// Any slot that the picture could still use is taken by, or too near to, something that was booked
// before or a picture that doesn't have to wait for it.
spec fn has_had_its_pick(
  after: Plan,
  before: Plan,
  night: Night,
  picture: Picture,
  pictures: [Picture],
  now: Instant,
) -> Bool {
  every cell: Cell {
    every slot: Span {
      if cell.row.target == picture.id
          and cell.night == night
          and after.could_use(cell, slot, now) {
        any each in after.schedule.bookings {
          each.crowds(cell.row, slot, after.gear)
            and (before.schedule.bookings.has(each) or any rival in pictures {
              rival.id == each.cell.row.target and not must_go_before(picture, rival)
            })
        }
      }
    }
  }
}

// Filters that need the darkest sky choose first, since the others can use moonlit time. Among
// equals, the one that's furthest behind does, so that a picture isn't left with a color missing.
pub fn rows_in_order(current: Plan, id: TargetId, now: Instant) -> List<Row> {
  claim every row in result { row.target == id }
  claim every goal in current.target(id).goals {
    result.has(Row { target: id, filter: goal.filter })
  }

  target = current.target(id)
  goals = target.goals.sorted_by(goal => {
    lacking = F64(current.unplanned(target.row(goal), now) * goal.exposure) / F64(goal.wanted)
    (-goal.filter.moon_distance, -lacking)
  })

  goals.map(goal => target.row(goal))
}

pub fn suggest_target(edit current: Plan, night_sky: NightSky, id: TargetId, now: Instant) {
  claim current.stays_spaced(old current)
  claim if (old current).can_take_all_planned() and identical(night_sky.site, current.site) {
    current.can_take_all_planned()
  }

  claim current.keeps_logs(old current)

  claim current.adds_to(old current)
  claim every added in current.schedule.bookings[(old current).schedule.bookings.size..] {
    added.cell.row.target == id and added.cell.night == night_sky.night
  }

  // Each of its rows gets all that it needs, or all that's free.
  claim if identical(night_sky.site, current.site) {
    every cell: Cell {
      every slot: Span {
        if cell.row.target == id
            and cell.night == night_sky.night
            and current.could_use(cell, slot, now) {
          schedule.is_crowded(current.schedule.bookings, cell.row, slot, current.gear)
        }
      }
    }
  }

  rows = rows_in_order(current, id, now)
  for at, row in rows {
    invariant current.adds_to(old current) and current.keeps_logs(old current)
    invariant current.stays_spaced(old current)
    invariant if (old current).can_take_all_planned() and identical(night_sky.site, current.site) {
      current.can_take_all_planned()
    }

    invariant every added in current.schedule.bookings[(old current).schedule.bookings.size..] {
      added.cell.row.target == id and added.cell.night == night_sky.night
    }

    invariant if identical(night_sky.site, current.site) {
      every cell: Cell {
        every slot: Span {
          if rows[..at].has(cell.row)
              and cell.night == night_sky.night
              and current.could_use(cell, slot, now) {
            schedule.is_crowded(current.schedule.bookings, cell.row, slot, current.gear)
          }
        }
      }
    }

    spec before = current
    wanted = current.unplanned(row, now)
    if wanted > 0 { _ = current.assign(night_sky, row, :suggested, wanted, now) }
    proof plan.adding_opens_nothing(current, before, now)
    prove if identical(night_sky.site, current.site) {
      every slot: Span {
        if current.could_use(Cell { row, night: night_sky.night }, slot, now) {
          schedule.is_crowded(current.schedule.bookings, row, slot, current.gear)
        }
      }
    }
  }
}

// The night on which a picture would be finished, or the seconds that it would still lack.
pub type Forecast = finishes(Night) | falls_short(Int)

// What would come of giving one picture the first pick of each night up to `last`, if all are
// clear.
pub fn forecast(current: Plan, id: TargetId, last: Night, now: Instant) -> Forecast {
  var trial = copy current
  _ = trial.unassign(_ => true)
  for night in current.site.night_at(now).through(last) {
    suggest_target(edit trial, NightSky(current.site, night), id, now)
    if shortfall(trial, id, now) == 0 { return :finishes(night) }
  }

  :falls_short(shortfall(trial, id, now))
}

fn shortfall(current: Plan, id: TargetId, now: Instant) -> Int {
  target = current.target(id)
  target.goals.sum(goal => current.unplanned(target.row(goal), now) * goal.exposure)
}
