// Draws sites, horizons, nights and targets, and compares each minute with the almanac.
import random { Rng }
import ./almanac { Verdict }
import ./filters { Filter }
import ./garden { afternoon, tonight }
import ./horizon { Obstacle }
import ./nights { NightSky, Site }
import ./plan { Plan }
import ./schedule { Row }
import ./sky { Coordinates, Place }
import ./spans { Span }
import ./targets { Goal }

fn between(edit rng: Rng, low: F64, high: F64) -> F64 { low + rng.float() * (high - low) }

fn draw_garden(edit rng: Rng) -> Plan {
  place = Place {
    latitude: between(edit rng, -89.0, 89.0),
    longitude: between(edit rng, -180.0, 180.0),
  }

  var drawn = Plan(Site { place, darkness: F64(6 + rng.below(13)) })
  drawn.set_obstacles(List.filled_by(rng.below(4), _ => {
    from = rng.below(360)
    to = (from + rng.below(120)) % 360
    Obstacle { name: "Tree", from: F64(from), to: F64(to), height: F64(rng.below(70)) }
  }))

  drawn
}

// The almanac's precession is too rough for a star that's near a pole.
fn draw_row(edit current: Plan, edit rng: Rng) -> Row {
  target = current.add_target("Star", Coordinates {
    right_ascension: between(edit rng, 0.0, 23.99),
    declination: between(edit rng, -80.0, 80.0),
  })

  filter = Filter.all[rng.below(Filter.all.size)]
  current.set_goal(target, Goal { filter, wanted: 3600, exposure: 60 }, afternoon)
  Row { target, filter }
}

// Returns each minute's verdict, so that a caller can see what was tried.
fn expect_each_minute(current: Plan, night_sky: NightSky, row: Row) -> List<Verdict> {
  periods = current.usable(night_sky, row.target, row.filter)
  start = night_sky.window.start
  verdicts = List.filled_by(1441, minute => almanac.verdict(current, row, start + minute * 60))
  for minute in 0..1440 {
    (from, to) = (start + minute * 60, start + minute * 60 + 60)
    ends = verdicts[minute..minute + 2]
    counted = periods.sum(period => max(min(period.end, to) - max(period.start, from), 0))
    if ends.has(:unusable) or current.clouds.any(cloud => cloud.start < to and from < cloud.end) {
      expect counted == 0
    } else if not ends.has(:borderline) {
      expect counted == 60
    }
  }

  verdicts
}

fn compare_night(edit rng: Rng) -> List<Verdict> {
  var current = draw_garden(edit rng)
  night_sky = NightSky(current.site, nights.after(tonight, rng.below(3650)))
  for _ in 0..rng.below(3) {
    start = night_sky.window.start + rng.below(1440) * 60
    current.add_cloud(Span { start, end: start + 60 + rng.below(120) * 60 }, afternoon)
  }

  rows = List.filled_by(4, _ => draw_row(edit current, edit rng))
  rows.flat_map(row => expect_each_minute(current, night_sky, row))
}

test "a minute counts just if it's dark, in view, far enough from the Moon and clear" (seed: Int) {
  set_time_limit(120s)
  var rng = random.new(seed)
  _ = compare_night(edit rng)
}

test "the almanac decides nearly every minute" {
  var rng = random.new(1)
  verdicts = List.filled_by(20, _ => compare_night(edit rng)).flat_map(night => copy night)
  expect verdicts.count(each => each is :usable) > verdicts.size / 20
  expect verdicts.count(each => each is :borderline) < verdicts.size / 100
}

// Few drawn stars are near enough to the Moon to meet its smaller distances. It passes these when
// it's nearly full in January, and as a crescent in April.
test "each filter keeps its distance as the Moon goes through Taurus" {
  set_time_limit(120s)
  var current = Plan(Site { place: Place { latitude: 20.0, longitude: 0.0 }, darkness: 6.0 })
  right_ascension = each(3.8, 4.2, 5.6)
  target = current.add_target("Star", Coordinates { right_ascension, declination: 23.0 })
  first = each(6, 87)
  for offset in first..first + 12 {
    night_sky = NightSky(current.site, nights.after(tonight, offset))
    for filter in Filter.all {
      _ = expect_each_minute(current, night_sky, Row { target, filter })
    }
  }
}

test "a flip begins with each minute in which its target is at its highest" (seed: Int) {
  var rng = random.new(seed)
  var current = draw_garden(edit rng)
  (site, night) = (current.site, nights.after(tonight, rng.below(3650)))
  row = draw_row(edit current, edit rng)
  star = current.target(row.target).coordinates
  (flips, window) = (site.flips(night, star, 3600), site.window(night))
  expect flips.any(flip => window.has(flip.start)) and site.flips(night, star, 0).is_empty()
  for moment in window.start - 3600..window.end by 60 {
    verdict = almanac.crosses(site.place, star, moment)
    is_flip = flips.has(Span { start: moment, end: moment + 3600 })
    expect verdict is :borderline or is_flip == (verdict is :usable)
  }
}
