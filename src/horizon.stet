// The roofs and trees that hide part of the sky.
import json { Json }
import ./sky { Bearing }

pub type Azimuth = F64 where 0.0 <= it <= 360.0
pub type Height = F64 where 0.0 <= it <= 90.0

// It stretches clockwise from `from` to `to`, so 350 to 10 is a narrow one in the north, and 0 to
// 360 goes all the way around. All three are in degrees.
pub data Obstacle { name: Text, from: Azimuth, to: Azimuth, height: Height }

pub Obstacle is Json

pub fn Obstacle.covers(self, azimuth: F64) -> Bool {
  if @from <= @to { @from <= azimuth <= @to } else { azimuth >= @from or azimuth <= @to }
}

// Whether a point of the sky is above the ground, and above everything that stands in front of it.
pub fn is_clear(horizon: [Obstacle], bearing: Bearing) -> Bool {
  if bearing.up <= 0.0 { return false }
  if horizon.is_empty() { return true }

  azimuth = bearing.azimuth()
  altitude = bearing.altitude()
  horizon.all(obstacle => altitude > obstacle.height or not obstacle.covers(azimuth))
}

// The angle to the top of something that rises this far above the telescope, at this distance.
pub fn angle_of(rise: F64, distance: F64) -> F64 { rise.atan2(distance).to_degrees() }
