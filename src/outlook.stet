// What the screen needs that's too slow to work out for each frame. Each part remembers what it was
// worked out from, and is done again only when that changes.
import time
import ./filters { Filter }
import ./horizon { Obstacle }
import ./nights { Night, NightSky, Site }
import ./plan { Plan }
import ./planner { Forecast, Picture }
import ./schedule { Row, TargetId }
import ./seasons { Evenings, Season }
import ./sky { Coordinates }
import ./spans { Instant }

// A line of the table. With no filter, it's the target's heading.
pub data Line { target: TargetId, filter: Filter? }

pub fn Line.row(self) -> Row? { Row { target: @target, filter: try @filter } }

pub fn Line.includes(self, row: Row) -> Bool {
  row.target == @target and (@filter is none or @filter == row.filter)
}

// The most nights that the table shows at once.
pub const max_columns = 28

data Basis { site: Site, obstacles: List<Obstacle>, stars: List<Coordinates>, tonight: Night }

pub type Outlook {
  // The most urgent picture's come first.
  pub readonly lines: List<Line> = [],
  pictures: Map<TargetId, Picture> = Map(),
  forecasts: Map<TargetId, Forecast> = Map(),
  basis: Basis? = none,
  seasons: List<Season> = [],
  skies: Map<Night, Frozen<NightSky>> = Map(),
}

pub fn Outlook.new() -> Outlook { Outlook {} }

pub fn Outlook.picture(self, id: TargetId) -> Picture { @pictures[id] }

// It's none for a finished picture, and for one that `look_ahead` hasn't been asked about.
pub fn Outlook.forecast(self, id: TargetId) -> Forecast? { @forecasts.get(id) }

pub fn Outlook.sky(self, night: Night) -> read NightSky { @skies[night].value }

pub fn Outlook.rank(edit self, current: Plan, tonight: Night) {
  stars = current.targets.map(target => target.coordinates)
  basis = Basis { site: current.site, obstacles: current.obstacles, stars, tonight }
  if @basis != basis {
    evenings = Evenings(current.site, tonight, 1)
    @seasons = stars.map(star => evenings.sightings(current.obstacles, star).season(0))
    @basis = basis
  }

  pictures =
    List.filled_by(stars.size, at => Picture(current, current.targets[at].id, @seasons[at]))
  @pictures = Map.of(pictures, picture => (picture.id, picture))
  @forecasts.clear()
  @lines.clear()
  for picture in planner.by_urgency(pictures) {
    @lines.push(Line { target: picture.id, filter: none })
    for goal in current.target(picture.id).goals {
      @lines.push(Line { target: picture.id, filter: goal.filter })
    }
  }
}

// Has the sky ready for each night that can be on the screen with this one.
pub fn Outlook.look_around(edit self, site: Site, center: Night) {
  @skies.retain((night, known) => {
    known.site == site and time.days_between(center, night).abs() < max_columns
  })

  for offset in 1 - max_columns..max_columns {
    night = nights.after(center, offset)
    if not @skies.has(night) { @skies[night] = Frozen.of(NightSky(site, night)) }
  }
}

pub fn Outlook.look_ahead(edit self, current: Plan, id: TargetId, now: Instant) {
  picture = @picture(id)
  if @forecasts.has(id) or picture.remaining == 0 { return }

  last = match picture.season {
    :ends(night) => night
    :all_year => nights.after(current.site.night_at(now), 365)
    :unseen => return
  }

  @forecasts[id] = planner.forecast(current, id, last, now)
}
