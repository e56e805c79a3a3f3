// One night's sky, minute by minute, and the periods of it in which a target can be photographed.
part proofs/nights

import json { Json }
import time
import ./filters { Filter }
import ./horizon { Obstacle }
import ./sky { Coordinates, Direction, Moon, Orientation, Place }
import ./spans { Delay, Instant, Span }

// A night runs from noon to noon by the Sun, and is known by the date on which it starts.
pub type Night = time.Date

// How many degrees below the horizon the Sun has to be for the sky to count as dark.
pub type Darkness = F64 where 6.0 <= it <= 18.0

pub data Site { place: Place, darkness: Darkness = 18.0 }

pub Site is Json

pub data Sample { orientation: Orientation, is_dark: Bool, moon: Moon }

// There's a sample at the start of each minute, and one at the end of the last.
pub type NightSky {
  pub readonly site: Site,
  pub readonly night: Night,
  pub readonly window: Span,
  samples: List<Sample>,
}
  claim @window.start == @site.noon(@night)
  claim @window.end == @window.start + seconds_per_day
  claim @samples.size == minutes_per_day + 1
  claim every minute, sample in @samples {
    identical(sample, @site.sample(@window.start + minute * 60))
  }

// Why a target can't be photographed at some moment.
pub type Hindrance = daylight | horizon | moonlight

const seconds_per_day = 86_400
const minutes_per_day = 1440

// Noon at Greenwich comes 4 minutes after noon 1° to the east.
fn noon_offset(place: Place) -> Int {
  minutes = (place.longitude * 4.0).round().to_int(-720, 720) else panic("longitudes are in range")
  seconds_per_day / 2 - minutes * 60
}

pub fn Site.window(self, night: Night) -> Span {
  start = night.day_number() * seconds_per_day + noon_offset(@place)
  Span { start, end: start + seconds_per_day }
}

// When the night starts.
pub spec fn Site.noon(self, night: Night) -> Int {
  minutes_early = (@place.longitude * 4.0).round().to_int(-720, 720) else 0
  (night.day_number() * minutes_per_day + 12 * 60 - minutes_early) * 60
}

pub fn Site.night_at(self, moment: Instant) -> Night {
  claim @noon(result) <= moment < @noon(result) + seconds_per_day

  time.Date.from_day_number((moment - noon_offset(@place)).floor_div(seconds_per_day))
}

pub fn after(night: Night, count: Int) -> Night {
  night.plus_days(count) else panic("nights are far from the ends of the calendar")
}

// Whether it's one of the `count` nights from `first` on.
pub fn is_among(night: Night, first: Night, count: Size) -> Bool {
  0 <= time.days_between(first, night) < count
}

// The start of the minute in which a target is at its highest, for the first or the second time. It
// looks from an hour before the night, since a flip that began then could reach into it.
fn Site.crossing(self, night: Night, target: Coordinates, skipped: Size) -> Int {
  from = @window(night).start - 3600
  minutes = (sky.seconds_to_meridian(@place, target, from, skipped) / 60.0).floor()
  from + 60 * (minutes.to_int(0, 2 * minutes_per_day) else panic("the stars turn once a day"))
}

pub spec fn Site.misses_flips(
  self,
  night: Night,
  target: Coordinates,
  length: Delay,
  span: Span,
) -> Bool {
  (first, second) = (@crossing(night, target, 0), @crossing(night, target, 1))
  length == 0
    or ((span.end <= first or first + length <= span.start)
      and (span.end <= second or second + length <= span.start))
}

// The flips that can touch this night, if each takes `length` seconds.
pub fn Site.flips(self, night: Night, target: Coordinates, length: Delay) -> List<Span> {
  claim every span: Span {
    spans.avoids(span, result) == @misses_flips(night, target, length, span)
  }

  if length == 0 { return [] }

  (first, second) = (@crossing(night, target, 0), @crossing(night, target, 1))
  [Span { start: first, end: first + length }, Span { start: second, end: second + length }]
}

pub fn Site.is_dark(self, orientation: Orientation, moment: Instant) -> Bool {
  orientation.locate(sky.sun_direction(moment)).altitude() <= -@darkness
}

fn Site.sample(self, moment: Instant) -> Sample {
  orientation = Orientation(@place, moment)
  Sample { orientation, is_dark: @is_dark(orientation, moment), moon: orientation.moon(moment) }
}

pub fn NightSky.new(site: Site, night: Night) -> NightSky {
  claim identical(result.site, site) and result.night == night

  window = site.window(night)
  samples = List.filled_by(minutes_per_day + 1, minute => site.sample(window.start + minute * 60))
  NightSky { site, night, window, samples }
}

pub fn NightSky.sample_at(self, moment: Int) -> Sample {
  require @window.has(moment)

  @samples[(moment - @window.start) / 60]
}

pub fn NightSky.midnight(self) -> Instant { @window.start + seconds_per_day / 2 }

// The sky is dark, the target clears her horizon, and it's far enough from the Moon.
pub spec fn Sample.suits(self, obstacles: [Obstacle], target: Direction, filter: Filter?) -> Bool {
  bearing = @orientation.locate(target)
  @is_dark
    and horizon.is_clear(obstacles, bearing)
    and not (filter is some(chosen) and chosen.is_moonlit(@moon, bearing))
}

// The span is in this night, and each minute that it reaches into suits the target at both ends.
pub spec fn Site.can_photograph(
  self,
  night: Night,
  obstacles: [Obstacle],
  target: Coordinates,
  filter: Filter?,
  span: Span,
) -> Bool {
  opaque

  start = Instant.of(@noon(night)) else return false
  start <= span.start
    and span.end <= start + seconds_per_day
    and every minute in 0..=minutes_per_day {
      if Instant.of(start + minute * 60) is some(moment)
          and span.start - 60 < moment < span.end + 60 {
        @sample(moment).suits(obstacles, target.direction(start), filter)
      }
    }
}

// With no filter, the Moon is ignored.
pub fn Sample.hindrance(
  self,
  obstacles: [Obstacle],
  target: Direction,
  filter: Filter?,
) -> Hindrance? {
  claim (result is none) == @suits(obstacles, target, filter)

  if not @is_dark { return :daylight }
  bearing = @orientation.locate(target)
  if not horizon.is_clear(obstacles, bearing) { return :horizon }
  if filter is some(chosen) and chosen.is_moonlit(@moon, bearing) { return :moonlight }
  none
}

pub fn NightSky.dark_periods(self) -> List<Span> {
  periods_of(@window.start, @samples.map(sample => sample.is_dark))
}

pub fn NightSky.is_over(self, now: Instant) -> Bool {
  now >= (@dark_periods().last()?.end else @window.end)
}

// The periods in which nothing hinders the target, if the night is clear.
pub fn NightSky.usable(
  self,
  obstacles: [Obstacle],
  target: Coordinates,
  filter: Filter?,
) -> List<Span> {
  claim every period in result {
    @site.can_photograph(@night, obstacles, target, filter, period)
  }

  // Each unbroken run of minutes that suit it is inside one period, so no period could be longer.
  claim every last in 0..@samples.size {
    every first in 0..last {
      if every minute in first..=last {
        @samples[minute].suits(obstacles, target.direction(@window.start), filter)
      } {
        has_minutes(result, @window.start, first, last)
      }
    }
  }

  claim every span: Span {
    if @site.can_photograph(@night, obstacles, target, filter, span) { spans.holds(result, span) }
  } by {
    spec first = (span.start - @window.start) / 60
    spec last = (span.end - @window.start + 59) / 60

    prove has_minutes(result, @window.start, first, last)
  }

  claim spans.are_in_order(result)

  direction = target.direction(@window.start)
  are_usable = @samples.map(sample => sample.hindrance(obstacles, direction, filter) is none)
  periods_of(@window.start, are_usable)
}

// One period has all the time from the `first` minute after `start` to the `last`.
spec fn has_minutes(periods: [Span], start: Int, first: Int, last: Int) -> Bool {
  any period in periods {
    period.start <= start + first * 60 and start + last * 60 <= period.end
  }
}

// Joins samples that are a minute apart into periods. A minute counts only if both its ends passed.
fn periods_of(start: Instant, passed: [Bool]) -> List<Span> {
  claim every period in result {
    start <= period.start and period.end <= start + (passed.size - 1) * 60
  }

  claim every period in result {
    every minute in 0..passed.size {
      if period.start - 60 < start + minute * 60 < period.end + 60 { passed[minute] }
    }
  }

  claim every last in 0..passed.size {
    every first in 0..last {
      if every minute in first..=last { passed[minute] } { has_minutes(result, start, first, last) }
    }
  }

  claim spans.are_in_order(result)

  var periods = List<Span>()
  for minute in 1..passed.size {
    if not passed[minute - 1] or not passed[minute] { continue }

    end = start + minute * 60
    if periods.last() is some(last) and last.end == end - 60 {
      periods[periods.size - 1] = Span { start: last.start, end }
    } else {
      periods.push(Span { start: end - 60, end })
    }
  }

  periods
}
