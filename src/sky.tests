// The worked examples are from Jean Meeus, Astronomical Algorithms, second edition.
import time

fn at(text: Str) -> Instant { (time.parse(text) else panic("not a time")).seconds() }

fn is_at(direction: Direction, right_ascension: F64, declination: F64, tolerance: F64) -> Bool {
  (direction.y.atan2(direction.x).to_degrees().floor_mod(360.0) - right_ascension).abs() < tolerance
    and (direction.z.asin().to_degrees() - declination).abs() < tolerance
}

test "the Sun is where example 25.a puts it" {
  expect is_at(sun_direction(at("1992-10-13T00:00:00Z")), 198.381, -7.785, 0.02)
}

test "the Moon is where example 47.a puts it, and as lit as in 48.a" {
  moment = at("1992-04-12T00:00:00Z")
  expect is_at(moon_direction(moment), 134.688, 13.768, 0.3)
  moon = Orientation(Place { latitude: 0.0, longitude: 0.0 }, moment).moon(moment)
  expect (moon.lit - 0.679).abs() < 0.01
}

test "Venus is seen from Washington as in example 13.b" {
  washington = Place { latitude: 38.9214, longitude: -77.0656 }
  venus = Orientation(washington, at("1987-04-10T19:21:00Z")).locate(Direction(347.3193, -6.7199))
  expect (venus.altitude() - 15.125).abs() < 0.01 and (venus.azimuth() - 248.034).abs() < 0.01
}

test "Theta Persei precesses as in example 21.b" {
  star = Coordinates { right_ascension: 2.736663, declination: 49.228467 }
  expect is_at(star.direction(at("2028-11-13T04:34:00Z")), 41.5472, 49.3485, 0.01)
}

test "the Moon covers the Sun from Dallas in the eclipse of 2024" {
  moment = at("2024-04-08T18:42:30Z")
  dallas = Orientation(Place { latitude: 32.78, longitude: -96.80 }, moment)
  moon = dallas.moon(moment)
  expect moon.bearing.separation(dallas.locate(sun_direction(moment))) < 0.3 and moon.lit < 0.001
}

test "any star has an altitude and an azimuth, even over a pole" (
  place: Place,
  star: Coordinates,
  moment: Instant,
) {
  bearing = Orientation(place, moment).locate(star.direction(moment))
  expect -90.0 <= bearing.altitude() <= 90.0 and 0.0 <= bearing.azimuth() <= 360.0
}
