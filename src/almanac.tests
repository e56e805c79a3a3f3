// The sky worked out again by spherical trigonometry, with none of the program's own astronomy, and
// README.md's rules for what's usable. The formulas are from Meeus, Astronomical Algorithms.
import ./filters { Filter }
import ./horizon { Obstacle }
import ./plan { Plan }
import ./schedule { Row, TargetId }
import ./sky { Coordinates, Place }

// The two ways of working out the sky differ by up to this many degrees.
const tolerance = 0.02

// The program looks a year ahead for a season without allowing for that year's precession.
const season_tolerance = 0.05

// The sky turns this far in 7 seconds.
const crossing_tolerance = 0.03

// The program's Moon is good to about 0.3°. The distance that it asks for can be off by half as
// much again, since that depends on the phase.
const moon_tolerance = 0.4
const moonlight_tolerance = 1.0

// A moment is `borderline` if the two ways may disagree about it. The worst verdict is first.
pub type Verdict = unusable | borderline | usable

data Position { altitude: F64, azimuth: F64 }

fn sin(degrees: F64) -> F64 { degrees.to_radians().sin() }

fn cos(degrees: F64) -> F64 { degrees.to_radians().cos() }

fn tan(degrees: F64) -> F64 { degrees.to_radians().tan() }

fn centuries(moment: Int) -> F64 { F64(moment - 946_728_000) / 86_400.0 / 36_525.0 }

fn look(place: Place, ascension: F64, declination: F64, moment: Int) -> Position {
  sidereal = 15.0 * (18.697_374_558 + 24.065_709_824_419 * centuries(moment) * 36_525.0)
  hour_angle = sidereal + place.longitude - ascension
  height = sin(place.latitude) * sin(declination)
    + cos(place.latitude) * cos(declination) * cos(hour_angle)
  south = cos(hour_angle) * sin(place.latitude) - tan(declination) * cos(place.latitude)
  Position {
    altitude: height.asin().to_degrees(),
    azimuth: sin(hour_angle).atan2(south).to_degrees() + 180.0,
  }
}

fn look_from_ecliptic(place: Place, longitude: F64, latitude: F64, moment: Int) -> Position {
  ascension = (cos(23.436) * sin(longitude) - sin(23.436) * tan(latitude)).atan2(cos(longitude))
  declination = (cos(23.436) * sin(latitude) + sin(23.436) * cos(latitude) * sin(longitude)).asin()
  look(place, ascension.to_degrees(), declination.to_degrees(), moment)
}

fn sun(place: Place, moment: Int) -> Position {
  anomaly = 357.529_11 + 35_999.050_29 * centuries(moment)
  longitude = 280.460_77
    + 36_000.769_83 * centuries(moment)
    + 1.9133 * sin(anomaly)
    + 0.02 * sin(2.0 * anomaly)
  look_from_ecliptic(place, longitude, 0.0, moment)
}

// As it would be seen from the center of the Earth.
fn moon(place: Place, moment: Int) -> Position {
  elongation = 297.8502 + 445_267.1114 * centuries(moment)
  solar = 357.5291 + 35_999.0503 * centuries(moment)
  anomaly = 134.9634 + 477_198.8675 * centuries(moment)
  node = 93.2721 + 483_202.0175 * centuries(moment)
  longitude = 218.3164
    + 481_267.8812 * centuries(moment)
    + 6.2888 * sin(anomaly)
    + 1.2740 * sin(2.0 * elongation - anomaly)
    + 0.6583 * sin(2.0 * elongation)
    + 0.2136 * sin(2.0 * anomaly)
    - 0.1851 * sin(solar)
    - 0.1143 * sin(2.0 * node)
    + 0.0588 * sin(2.0 * elongation - 2.0 * anomaly)
    + 0.0571 * sin(2.0 * elongation - solar - anomaly)
    + 0.0533 * sin(2.0 * elongation + anomaly)
    + 0.0458 * sin(2.0 * elongation - solar)
  latitude = 5.1281 * sin(node)
    + 0.2806 * sin(anomaly + node)
    + 0.2777 * sin(anomaly - node)
    + 0.1732 * sin(2.0 * elongation - node)
    + 0.0554 * sin(2.0 * elongation - anomaly + node)
    + 0.0463 * sin(2.0 * elongation - anomaly - node)
  look_from_ecliptic(place, longitude, latitude, moment)
}

fn star(place: Place, catalog: Coordinates, moment: Int) -> Position {
  (ascension, declination) = (catalog.right_ascension * 15.0, catalog.declination)
  look(
    place,
    ascension + centuries(moment) * (1.2812 + 0.5568 * sin(ascension) * tan(declination)),
    declination + centuries(moment) * 0.5568 * cos(ascension),
    moment,
  )
}

fn separation(a: Position, b: Position) -> F64 {
  cosine = sin(a.altitude) * sin(b.altitude)
    + cos(a.altitude) * cos(b.altitude) * cos(a.azimuth - b.azimuth)
  cosine.clamp(-1.0, 1.0).acos().to_degrees()
}

table distance_from_full_moon(filter: Filter) -> F64 {
  :luminance or :red or :green or :blue or :color => 180.0
  :oxygen or :dual_band                           => 90.0
  :hydrogen or :sulfur                            => 45.0
}

// `margin` is how many degrees there are to spare.
fn judge(margin: F64, doubt: F64) -> Verdict {
  if margin > doubt { :usable } else if margin > -doubt { :borderline } else { :unusable }
}

fn both(a: Verdict, b: Verdict) -> Verdict {
  if Int(a) < Int(b) { a } else { b }
}

fn either(a: Verdict, b: Verdict) -> Verdict {
  if Int(a) > Int(b) { a } else { b }
}

fn clears(target: Position, obstacle: Obstacle, doubt: F64) -> Verdict {
  width = obstacle.to - obstacle.from + if obstacle.to < obstacle.from { 360.0 } else { 0.0 }
  past_edge = (target.azimuth - obstacle.from).floor_mod(360.0)
  beside = if past_edge > width {
    min(past_edge - width, 360.0 - past_edge)
  } else {
    -min(past_edge, width - past_edge)
  }

  judge(max(beside, target.altitude - obstacle.height), doubt)
}

fn escapes_moon(place: Place, target: Position, filter: Filter, moment: Int) -> Verdict {
  central = moon(place, moment)
  lit = (1.0 - cos(separation(central, sun(place, moment)))) / 2.0
  seen = Position { ..central, altitude: central.altitude - 0.951 * cos(central.altitude) }
  needed = max(distance_from_full_moon(filter) * lit, 10.0)
  either(
    judge(-seen.altitude, moon_tolerance),
    judge(separation(seen, target) - needed, moonlight_tolerance),
  )
}

// Whether the sky is dark and the target clears her horizon, give or take `doubt` degrees.
fn in_view(current: Plan, target: Position, moment: Int, doubt: F64) -> Verdict {
  var worst = both(
    judge(-current.site.darkness - sun(current.site.place, moment).altitude, doubt),
    judge(target.altitude, doubt),
  )
  for obstacle in current.obstacles { worst = both(worst, clears(target, obstacle, doubt)) }
  worst
}

// Whether a row could be photographed at this moment, if there were no clouds.
pub fn verdict(current: Plan, row: Row, moment: Int) -> Verdict {
  target = star(current.site.place, current.target(row.target).coordinates, moment)
  seen = in_view(current, target, moment, tolerance)
  if seen is :unusable { return seen }

  both(seen, escapes_moon(current.site.place, target, row.filter, moment))
}

// Whether a target crosses the meridian at its highest in the minute from `moment`.
pub fn crosses(place: Place, target: Coordinates, moment: Int) -> Verdict {
  (before, after) = (star(place, target, moment), star(place, target, moment + 60))
  (east, west) = (eastward(before, target), -eastward(after, target))
  both(judge(east, crossing_tolerance), judge(west, crossing_tolerance))
}

// The degrees that the sky has to turn for a star to reach the meridian, when that's near.
fn eastward(seen: Position, target: Coordinates) -> F64 {
  (sin(seen.azimuth) * cos(seen.altitude) / cos(target.declination)).to_degrees()
}

// Whether a target is in view at any fifth minute from `noon` to midnight.
pub fn evening(current: Plan, id: TargetId, noon: Int) -> Verdict {
  var best = Verdict.unusable
  for moment in noon..=noon + 12 * 3600 by 300 {
    target = star(current.site.place, current.target(id).coordinates, moment)
    best = either(best, in_view(current, target, moment, season_tolerance))
    if best is :usable { break }
  }

  best
}
