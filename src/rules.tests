// Makes changes to a plan in any order, and checks NOTES.md's rules after each. The sky is worked
// out again here by spherical trigonometry, with none of the program's own astronomy.
import ./garden { afternoon, oak, orion_red, pinwheel_blue, tonight, two_pictures }
import ./horizon { Obstacle }
import ./nights { NightSky, Site }
import ./plan { Plan }
import ./planner
import ./schedule { Booking, Outcome, Row }
import ./sky { Place }
import ./spans { Span }
import ./targets { Goal }

type Offset = Int where -1 <= it <= 1
type Hour = Int where 0 <= it <= 23
type Count = Int where 0 <= it <= 70

table Subject | row: Row {
  orion       | orion_red
  pinwheel    | pinwheel_blue
}

table Home | latitude: F64 | longitude: F64 {
  london   | 51.5          | -0.1
  tucson   | 32.2          | -111.0
  auckland | -36.8         | 174.8
  svalbard | 78.2          | 15.6
}

type Step =
  | adjust(Subject, Offset, Count, is_less: Bool)
  | suggest(Offset)
  | unassign(Offset)
  | log(Subject, Offset, good: Count, spoiled: Count)
  | cloud(Offset, Hour, minutes: Count)
  | clear_up(Offset)
  | build(from: Hour, to: Hour, height: Count)
  | move(Home)
  | expose(Subject, Count)
  | wait(Hour)

fn sin(degrees: F64) -> F64 { degrees.to_radians().sin() }

fn cos(degrees: F64) -> F64 { degrees.to_radians().cos() }

fn centuries(moment: Int) -> F64 { F64(moment - 946_728_000) / 86_400.0 / 36_525.0 }

// Returns the altitude and the azimuth.
fn look(place: Place, ascension: F64, declination: F64, moment: Int) -> (F64, F64) {
  sidereal = 15.0 * (18.697_374_558 + 24.065_709_824_419 * centuries(moment) * 36_525.0)
  hour_angle = sidereal + place.longitude - ascension
  height = sin(place.latitude) * sin(declination)
    + cos(place.latitude) * cos(declination) * cos(hour_angle)
  south =
    cos(hour_angle) * sin(place.latitude) - declination.to_radians().tan() * cos(place.latitude)
  (height.asin().to_degrees(), sin(hour_angle).atan2(south).to_degrees() + 180.0)
}

fn sun_altitude(place: Place, moment: Int) -> F64 {
  anomaly = 357.529_11 + 35_999.050_29 * centuries(moment)
  longitude = 280.460_77
    + 36_000.769_83 * centuries(moment)
    + 1.9133 * sin(anomaly)
    + 0.02 * sin(2.0 * anomaly)
  ascension = (cos(23.436) * sin(longitude)).atan2(cos(longitude)).to_degrees()
  look(place, ascension, (sin(23.436) * sin(longitude)).asin().to_degrees(), moment).0
}

// The two ways of working out the sky differ by up to this many degrees.
const tolerance = 0.02

fn expect_usable(current: Plan, booking: Booking, moment: Int) {
  expect sun_altitude(current.site.place, moment) < -18.0 + tolerance
  expect not current.clouds.any(cloud => cloud.start < moment < cloud.end)

  star = current.target(booking.cell.row.target).coordinates
  (ascension, declination) = (star.right_ascension * 15.0, star.declination)
  (altitude, azimuth) = look(
    current.site.place,
    ascension
      + centuries(moment) * (1.2812 + 0.5568 * sin(ascension) * declination.to_radians().tan()),
    declination + centuries(moment) * 0.5568 * cos(ascension),
    moment,
  )
  expect altitude > -tolerance
  for obstacle in current.obstacles {
    width = obstacle.to - obstacle.from + if obstacle.to < obstacle.from { 360.0 } else { 0.0 }
    is_behind = tolerance < (azimuth - obstacle.from).floor_mod(360.0) < width - tolerance
    if is_behind { expect altitude > obstacle.height - tolerance }
  }
}

fn expect_rules(current: Plan, now: Int) {
  var free_from = 0
  for booking in current.schedule.bookings.sorted_by(each => each.span.start) {
    Span { start, end } = booking.span
    expect start >= free_from and (end - start) % booking.exposure == 0
    free_from = end

    if booking.status is :suggested | :assigned {
      for moment in start..end by 97 { expect_usable(current, booking, moment) }
      expect_usable(current, booking, end)
    } else {
      expect end <= now
    }

    if booking.status is not :spoiled {
      expect current.clouds.all(cloud => cloud.end <= start or end <= cloud.start)
    }
  }
}

// The seconds that the plan has for a subject's night, as (good, good or spoiled).
fn logged(current: Plan, subject: Subject, offset: Int) -> (Int, Int) {
  var good = 0, taken = 0
  for booking in current.schedule.bookings {
    if booking.cell.row != subject.row or booking.cell.night.day != 9 + offset { continue }
    if booking.status is :good { good += booking.span.end - booking.span.start }
    if booking.status is :good | :spoiled { taken += booking.span.end - booking.span.start }
  }

  (good, taken)
}

fn sky_of(current: Plan, offset: Int) -> NightSky {
  NightSky(current.site, nights.after(tonight, offset))
}

test "the rules hold after any changes" (steps: List<Step>) {
  set_time_limit(120s)

  // `diary` has what she has said was good, and taken, for each subject and night.
  var current = two_pictures(), now = afternoon, diary = Map<(Subject, Int), (Int, Int)>()
  current.set_obstacles([oak])
  planner.suggest_target(edit current, sky_of(current, -1), 1, now - 86_400)
  planner.suggest_target(edit current, sky_of(current, 0), 1, now)
  first_log = Outcome { good: 20, spoiled: 1, exposure: 600 }
  current.log(sky_of(current, -1), pinwheel_blue, first_log, now)
  diary[(:pinwheel, -1)] = (20 * 600, 21 * 600)

  for step in steps.first_items(12) {
    match step {
      :adjust(subject, offset, count, is_less) => current.adjust(
        sky_of(current, offset),
        subject.row,
        if is_less { -count } else { count },
        now,
      )
      :suggest(offset) => planner.suggest(edit current, nights.after(tonight, offset), 1, now)
      :unassign(offset) => _ = current.unassign(cell => cell.night.day == 9 + offset)
      :log(subject, offset, good, spoiled) => {
        exposure = current.goal(subject.row).exposure
        current.log(
          sky_of(current, offset),
          subject.row,
          Outcome { good, spoiled, exposure },
          now,
        ) catch _ {
          continue
        }

        diary[(subject, offset)] = (good * exposure, (good + spoiled) * exposure)
      }
      :cloud(offset, hour, minutes) => {
        start = garden.at(hour, 0) + offset * 86_400
        current.add_cloud(Span { start, end: start + 1 + minutes * 60 }, now)
        for (subject, night), (good, taken) in copy diary {
          left = logged(current, subject, night).0
          expect left <= good
          diary[(subject, night)] = (left, taken)
        }
      }
      :clear_up(offset) => current.remove_clouds(sky_of(current, offset).window)
      :build(from, to, height) => current.set_obstacles(
        current.obstacles
          + [Obstacle { name: "Wall", from: F64(from * 15), to: F64(to * 15), height: F64(height) }]
      )
      :move(home) => current.set_site(Site {
        place: Place { latitude: home.latitude, longitude: home.longitude },
      })
      :expose(subject, count) => {
        goal = Goal { ..current.goal(subject.row), exposure: 30 + count * 13 }
        current.set_goal(subject.row.target, goal, now)
      }
      :wait(hours) => now += hours * 3600 + 7
    }

    expect_rules(current, now)
    for subject in Subject.all {
      var good = 0
      for offset in -1..=1 {
        said = diary.get((subject, offset)) else (0, 0)
        expect logged(current, subject, offset) == said
        good += said.0
      }

      expect current.remaining(subject.row) == max(current.goal(subject.row).wanted - good, 0)
    }
  }
}
