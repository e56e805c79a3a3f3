import ./garden { helix, london, orion, pinwheel, tonight }

const athens = Site { place: sky.Place { latitude: 38.0, longitude: 23.7 } }

fn season(site: Site, obstacles: [Obstacle], target: Coordinates, offset: Size = 0) -> Text {
  "{Evenings(site, tonight, offset + 1).sightings(obstacles, target).season(offset)}"
}

fn last_night(site: Site, obstacles: [Obstacle], target: Coordinates, offset: Size = 0) -> Text {
  :ends(last) = Evenings(site, tonight, offset + 1).sightings(obstacles, target).season(offset)
    else panic("it doesn't leave")
  "{last}"
}

test "the Helix leaves in January, and Orion in April" {
  expect last_night(london, [], helix).starts_with("2027-01")
  expect last_night(london, [], orion).starts_with("2027-04")
}

test "a roof in the west ends a season sooner" {
  roof = Obstacle { name: "Roof", from: 200.0, to: 330.0, height: 45.0 }
  expect last_night(london, [roof], orion) == "2027-03-06"
}

test "a target that has just left is next due to leave a year later" {
  expect last_night(london, [], helix, 30).starts_with("2028-01")
}

test "a target that never sets still leaves London when the nights stop getting dark" {
  expect last_night(london, [], pinwheel).starts_with("2027-05-2")
  expect season(athens, [], Coordinates { right_ascension: 2.5, declination: 89.3 }) == "all_year"
}

test "a target that never rises has no season" {
  expect season(london, [], Coordinates { right_ascension: 5.4, declination: -69.8 }) == "unseen"
}

test "a short absence doesn't end a season" {
  seen = List.filled(5, true)
  expect last_evening(seen + List.filled(29, false) + seen + List.filled(30, false)) == 38
  expect last_evening(seen + List.filled(29, false)) is none
  expect last_evening([]) is none
}
