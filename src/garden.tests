// A garden in London in January 2027, which the other tests share. The Moon is new on the 7th, and
// the sky is dark from 18:14 to 06:01 on the 9th.
import time
import zone { Zone }
import ./counting
import ./forms
import ./horizon { Obstacle }
import ./nights { Night, NightSky, Site }
import ./plan { Plan }
import ./schedule { Cell, Outcome, Row }
import ./sky { Coordinates, Place }
import ./spans { Instant, Span }
import ./targets { Goal }

pub const london = Site { place: Place { latitude: 51.5, longitude: -0.1 } }
pub const tonight = time.Date { year: 2027, month: 1, day: 9 }
pub const afternoon = 1_799_506_800  // 15:00 on the 9th
pub const morning = at(10, 0)        // The night is over, and is still "tonight" until noon.

pub const orion = Coordinates { right_ascension: 5.588, declination: -5.39 }
pub const pinwheel = Coordinates { right_ascension: 14.053, declination: 54.35 }
pub const helix = Coordinates { right_ascension: 22.494, declination: -20.84 }

// It hides Orion from 21:46 to 22:54.
pub const oak = Obstacle { name: "Oak", from: 170.0, to: 190.0, height: 40.0 }

pub const orion_red = Row { target: 1, filter: :red }
pub const pinwheel_blue = Row { target: 2, filter: :blue }

// Five hours are wanted of Orion in red, and ten of the Pinwheel in blue.
pub fn two_pictures() -> Plan {
  var garden = Plan(london)
  first = garden.add_target("Orion", orion)
  garden.set_goal(first, Goal { filter: :red, wanted: 5 * 3600, exposure: 300 }, afternoon)
  second = garden.add_target("Pinwheel", pinwheel)
  garden.set_goal(second, Goal { filter: :blue, wanted: 10 * 3600, exposure: 600 }, afternoon)
  garden
}

pub fn sky_after(count: Int) -> NightSky { NightSky(london, nights.after(tonight, count)) }

// A time of the night of the 9th.
pub fn at(hour: Int, minute: Int) -> Instant {
  afternoon + ((hour + 12) % 24 - 3) * 3600 + minute * 60
}

// Logs the outcome, and returns whether that was accepted.
pub fn is_accepted(
  edit garden: Plan,
  night_sky: NightSky,
  row: Row,
  said: Outcome,
  now: Instant,
) -> Bool {
  garden.log(night_sky, row, said, now) catch _ { return false }
  true
}

// Logs what the form offers for the night of the 9th. It may have been `opened` a while before.
pub fn accept_offer(edit garden: Plan, row: Row, now: Instant, opened: Instant? = none) {
  form = forms.log(garden, Cell { row, night: tonight }, "", opened else now)
  expect form.apply(edit garden, now, Zone.new_utc()) succeeds
}

pub fn clock(moment: Instant) -> Text { time.format(Moment.from_seconds(moment))[11..16] }

// Each booking, as in "18:14-19:14 Orion R assigned".
pub fn timetable(garden: Plan) -> List<Text> {
  garden.schedule.select(_ => true).map(booking => {
    row = booking.cell.row
    times = "{clock(booking.span.start)}-{clock(booking.span.end)}"
    "{times} {garden.target(row.target).name} {row.filter.label} {booking.status.name}"
  })
}

// Each booking to the second, as in "18:14:00-22:29:40 48 Orion R assigned".
pub fn runs(garden: Plan) -> List<Text> {
  garden.schedule.select(_ => true).map(booking => {
    (row, span) = (booking.cell.row, booking.span)
    times =
      [span.start, span.end].map(moment => copy time.format(Moment.from_seconds(moment))[11..19])
    name = "{garden.target(row.target).name} {row.filter.label}"
    "{times.join("-")} {counting.exposures([booking]).size} {name} {booking.status.name}"
  })
}
