// The filters, and how much moonlight each can stand.
import json { Json }
import ./sky { Bearing, Moon }

// `moon_distance` is how many degrees a target has to be from a full Moon, so 180 means that none
// is far enough. A narrow band lets in much less of its light.
pub table Filter | label: Str | moon_distance: F64 {
  luminance      | "L"        | 180.0
  red            | "R"        | 180.0
  green          | "G"        | 180.0
  blue           | "B"        | 180.0
  color          | "Color"    | 180.0
  oxygen         | "OIII"     | 90.0
  dual_band      | "Dual"     | 90.0
  hydrogen       | "Ha"       | 45.0
  sulfur         | "SII"      | 45.0
}

pub Filter is Json

// Even a thin crescent glares at this distance.
const least_moon_distance = 10.0

// A Moon that's behind a tree still lights the sky, so only the true horizon counts here.
pub fn Filter.is_moonlit(self, moon: Moon, target: Bearing) -> Bool {
  moon.bearing.up > 0.0
    and moon.bearing.separation(target) < max(@moon_distance * moon.lit, least_moon_distance)
}

test "a half Moon 60° away spoils blue but not hydrogen, and nothing once it has set" {
  zenith = Bearing { east: 0.0, north: 0.0, up: 1.0 }
  risen = Moon { bearing: Bearing { east: 0.866, north: 0.0, up: 0.5 }, lit: 0.5 }
  expect Filter.blue.is_moonlit(risen, zenith) and not Filter.hydrogen.is_moonlit(risen, zenith)

  set = Moon { bearing: Bearing { east: 0.866, north: 0.0, up: -0.5 }, lit: 1.0 }
  expect not Filter.blue.is_moonlit(set, zenith)
}
