fn toward(azimuth: F64, altitude: F64) -> Bearing {
  radius = altitude.to_radians().cos()
  Bearing {
    east: radius * azimuth.to_radians().sin(),
    north: radius * azimuth.to_radians().cos(),
    up: altitude.to_radians().sin(),
  }
}

test "with no obstacles, only the ground hides the sky" {
  expect is_clear([], toward(90.0, 0.1)) and not is_clear([], toward(90.0, -0.1))
}

test "an obstacle can straddle north" {
  horizon = [Obstacle { name: "Oak", from: 350.0, to: 20.0, height: 40.0 }]
  expect not is_clear(horizon, toward(each(351.0, 0.0, 19.0), 39.0))
  expect is_clear(horizon, toward(each(349.0, 21.0, 180.0), 39.0))
  expect is_clear(horizon, toward(0.0, 41.0))
}

test "where two overlap, the taller one counts" {
  horizon = [
    Obstacle { name: "Fence", from: 0.0, to: 360.0, height: 10.0 },
    Obstacle { name: "Roof", from: 90.0, to: 180.0, height: 30.0 },
  ]
  expect not is_clear(horizon, toward(100.0, 20.0)) and is_clear(horizon, toward(200.0, 20.0))
  expect not is_clear(horizon, toward(200.0, 9.0))
}

expect angle_of(10.0, 10.0).is_near(45.0, 1e-9)
