// Where the Sun, the Moon and the stars are. These are the Astronomical Almanac's low-precision
// formulas, which put the Sun within about 0.01° and the Moon within about 0.3°. Refraction is left
// out, so a low target is taken to be slightly lower than it looks. All angles are in degrees.
import json { Json }
import ./spans { Instant }

pub type Latitude = F64 where -90.0 <= it <= 90.0
pub type Longitude = F64 where -180.0 <= it <= 180.0  // East is positive.
pub type Hours = F64 where 0.0 <= it < 24.0

pub data Place { latitude: Latitude, longitude: Longitude }

// As catalogs give them, for the year 2000.
pub data Coordinates { right_ascension: Hours, declination: Latitude }

pub Place is Json
pub Coordinates is Json

// A unit vector that turns with the stars: x points to the equinox, and z to the north pole.
pub data Direction { x: F64, y: F64, z: F64 }

// A unit vector as it's seen from the ground.
pub data Bearing { east: F64, north: F64, up: F64 }

// How the sky is turned over one place at one time. With this, locating a star takes no
// trigonometry, which matters because a table does that for every minute of every cell.
pub type Orientation { latitude: Angle, sidereal: Angle }

// `lit` is the share of the disk that's sunlit, from 0 to 1.
pub data Moon { bearing: Bearing, lit: F64 }

type Angle { sin: F64, cos: F64 }

const obliquity = 23.436
const precession_per_century = 1.397
const days_per_century = 36_525.0
const degrees_per_day = 360.985_647_366_29  // How far the stars turn.

fn Angle.new(degrees: F64) -> Angle { Angle { sin: sin(degrees), cos: cos(degrees) } }

fn sin(degrees: F64) -> F64 { degrees.to_radians().sin() }

fn cos(degrees: F64) -> F64 { degrees.to_radians().cos() }

// Days since noon on 1 January 2000.
fn days(time: Instant) -> F64 { F64(time - 946_728_000) / 86_400.0 }

fn Direction.new(longitude: F64, latitude: F64) -> Direction {
  radius = cos(latitude)
  Direction { x: radius * cos(longitude), y: radius * sin(longitude), z: sin(latitude) }
}

// Turns it about the x axis, which the equator and the ecliptic share.
fn Direction.tilted(self, degrees: F64) -> Direction {
  tilt = Angle(degrees)
  Direction { x: @x, y: @y * tilt.cos - @z * tilt.sin, z: @y * tilt.sin + @z * tilt.cos }
}

fn Direction.turned(self, turn: Angle) -> Direction {
  Direction { x: @x * turn.cos - @y * turn.sin, y: @x * turn.sin + @y * turn.cos, z: @z }
}

// Allows for the precession since 2000.
pub fn Coordinates.direction(self, time: Instant) -> Direction {
  Direction(@right_ascension * 15.0, @declination)
    .tilted(-obliquity)
    .turned(Angle(precession_per_century * days(time) / days_per_century))
    .tilted(obliquity)
}

pub fn sun_direction(time: Instant) -> Direction {
  day = days(time)
  anomaly = 357.528 + 0.985_600_3 * day
  longitude = 280.460 + 0.985_647_4 * day + 1.915 * sin(anomaly) + 0.020 * sin(2.0 * anomaly)
  Direction(longitude, 0.0).tilted(obliquity)
}

// As it would be seen from the center of the Earth.
fn moon_direction(time: Instant) -> Direction {
  centuries = days(time) / days_per_century
  longitude = 218.32
    + 481_267.881 * centuries
    + 6.29 * sin(135.0 + 477_198.87 * centuries)
    - 1.27 * sin(259.3 - 413_335.36 * centuries)
    + 0.66 * sin(235.7 + 890_534.22 * centuries)
    + 0.21 * sin(269.9 + 954_397.74 * centuries)
    - 0.19 * sin(357.5 + 35_999.05 * centuries)
    - 0.11 * sin(186.5 + 966_404.03 * centuries)
  latitude = 5.13 * sin(93.3 + 483_202.02 * centuries)
    + 0.28 * sin(228.2 + 960_400.89 * centuries)
    - 0.28 * sin(318.3 + 6_003.15 * centuries)
    - 0.17 * sin(217.6 - 407_332.21 * centuries)
  Direction(longitude, latitude).tilted(obliquity)
}

// The right ascension that's on the meridian.
fn sidereal_angle(place: Place, time: Instant) -> F64 {
  280.460_618_37 + degrees_per_day * days(time) + place.longitude
}

// The seconds from `time` until a star is at its highest, if `skipped` such crossings go by first.
pub fn seconds_to_meridian(place: Place, star: Coordinates, time: Instant, skipped: Size) -> F64 {
  direction = star.direction(time)
  ahead = direction.y.atan2(direction.x).to_degrees() - sidereal_angle(place, time)
  (ahead.floor_mod(360.0) + F64(skipped) * 360.0) / degrees_per_day * 86_400.0
}

pub fn Orientation.new(place: Place, time: Instant) -> Orientation {
  Orientation { latitude: Angle(place.latitude), sidereal: Angle(sidereal_angle(place, time)) }
}

pub fn Orientation.locate(self, direction: Direction) -> Bearing {
  to_meridian = direction.x * @sidereal.cos + direction.y * @sidereal.sin
  Bearing {
    east: direction.y * @sidereal.cos - direction.x * @sidereal.sin,
    north: direction.z * @latitude.cos - to_meridian * @latitude.sin,
    up: direction.z * @latitude.sin + to_meridian * @latitude.cos,
  }
}

pub fn Orientation.moon(self, time: Instant) -> Moon {
  moon = moon_direction(time)
  sun = sun_direction(time)
  lit = (1.0 - (moon.x * sun.x + moon.y * sun.y + moon.z * sun.z)) / 2.0

  // We stand one Earth radius above the center, and the Moon is only about 60 of those away.
  central = @locate(moon)
  up = central.up - 1.0 / 60.27
  length = (central.east * central.east + central.north * central.north + up * up).sqrt()
  Moon {
    bearing: Bearing {
      east: central.east / length,
      north: central.north / length,
      up: up / length,
    },
    lit,
  }
}

// Rounding can leave a unit vector's part just beyond 1, which has no angle.
pub fn Bearing.altitude(self) -> F64 { @up.clamp(-1.0, 1.0).asin().to_degrees() }

// From north, through east.
pub fn Bearing.azimuth(self) -> F64 { @east.atan2(@north).to_degrees().floor_mod(360.0) }

pub fn Bearing.separation(self, other: Bearing) -> F64 {
  cosine = @east * other.east + @north * other.north + @up * other.up
  cosine.clamp(-1.0, 1.0).acos().to_degrees()
}
