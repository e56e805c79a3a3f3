// When a target leaves the evening sky.
import ./horizon { Obstacle }
import ./nights { Night, Site }
import ./sky { Coordinates, Orientation }
import ./spans { Instant }

// `ends` holds the last night on which the target is in the evening sky.
pub type Season = ends(Night) | all_year | unseen

// How the sky is turned at every few minutes of darkness before midnight, on each of many nights.
pub type Evenings { start: Instant, first: Night, samples: List<List<Orientation>> }

// Whether a target is in the evening sky on each night from `first` on. The Moon is ignored, since
// it only hides a target for a while.
pub type Sightings { first: Night, are_seen: List<Bool> }

const sample_seconds = 300
const nights_per_year = 366

// A target that's gone for fewer nights than this is only passing behind something.
const least_absence = 30

// Looks far enough ahead to find the season as it's seen from each of `count` nights.
pub fn Evenings.new(site: Site, first: Night, count: Size) -> Evenings {
  samples = List.filled_by(count + nights_per_year + least_absence, offset => {
    window = site.window(nights.after(first, offset))
    var dark = List<Orientation>()
    for moment in window.start..=window.start + window.seconds() / 2 by sample_seconds {
      orientation = Orientation(site.place, moment)
      if site.is_dark(orientation, moment) { dark.push(orientation) }
    }

    dark
  })

  Evenings { start: site.window(first).start, first, samples }
}

pub fn Evenings.sightings(self, obstacles: [Obstacle], target: Coordinates) -> Sightings {
  direction = target.direction(@start)
  are_seen = @samples.map(evening => {
    evening.any(orientation => horizon.is_clear(obstacles, orientation.locate(direction)))
  })

  Sightings { first: @first, are_seen }
}

// The season that's under way this many nights after the first, or else the next one.
pub fn Sightings.season(self, offset: Size) -> Season {
  ahead = @are_seen[offset..]
  if last_evening(ahead) is some(last) { return :ends(nights.after(@first, offset + last)) }
  if ahead.has(true) { :all_year } else { :unseen }
}

// Finds the first sighting that's followed by a long absence.
fn last_evening(are_seen: [Bool]) -> Size? {
  for night in 0..are_seen.size - least_absence {
    if are_seen[night] and not are_seen[night + 1..night + 1 + least_absence].has(true) {
      return night
    }
  }

  none
}
