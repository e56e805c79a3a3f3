import ./garden { clock, london, oak, orion }

fn night(text: Str) -> Night { time.Date.parse(text) else panic("not a date") }

fn minutes(periods: [Span]) -> Int { periods.sum(period => period.seconds()) / 60 }

fn times(periods: [Span]) -> List<Text> {
  periods.map(period => "{clock(period.start)}-{clock(period.end)}")
}

test "London is dark for nearly twelve hours in January, and not at all in June" {
  expect times(NightSky(london, night("2027-01-09")).dark_periods()) == ["18:14-06:01"]
  expect NightSky(london, night("2027-06-21")).dark_periods().is_empty()

  tolerant = Site { ..london, darkness: 12.0 }
  expect times(NightSky(tolerant, night("2027-06-21")).dark_periods()) == ["22:24-01:40"]
}

test "the polar night is dark from noon to noon" {
  pole = Site { place: Place { latitude: -90.0, longitude: 0.0 } }
  expect minutes(NightSky(pole, night("2027-06-21")).dark_periods()) == 1440
}

test "a tree in the south splits Orion's night in two" {
  clear = NightSky(london, night("2027-01-09"))
  expect times(clear.usable([], orion, none)) == ["18:14-03:52"]

  expect times(clear.usable([oak], orion, none)) == ["18:14-21:46", "22:54-03:52"]
}

test "a full Moon leaves no time for blue, and all of it for hydrogen" {
  moonlit = NightSky(london, night("2027-02-20"))
  expect moonlit.usable([], orion, :blue).is_empty()
  expect moonlit.usable([], orion, :hydrogen) == moonlit.usable([], orion, none)
}

test "Orion is out of season in July" {
  athens = Site { place: Place { latitude: 38.0, longitude: 23.7 } }
  expect NightSky(athens, night("2027-07-01")).usable([], orion, none).is_empty()
}

test "every moment belongs to one night" (site: Site, offset: u32) {
  moment = Int(offset)
  tonight = site.night_at(moment)
  expect site.window(tonight).has(moment)
  expect site.window(tonight).end == site.window(after(tonight, 1)).start
}

test "periods hold exactly the minutes that passed at both ends, unbroken" (passed: List<Bool>) {
  periods = periods_of(0, passed)
  for minute in 1..passed.size {
    expect periods.any(period => period.has(minute * 60 - 30))
      == (passed[minute - 1] and passed[minute])
  }

  for at in 1..periods.size { expect periods[at - 1].end < periods[at].start }
}
