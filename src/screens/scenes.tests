// Where the screens' tests start. Most are in the London garden, with 4 hours wanted of M42 through
// R and 20 of M81 through L, in exposures of 300 seconds.
import ../garden
import ../plan { Plan }
import ../schedule { Row }
import ./session { Screen, down }

pub const m42 = Row { target: 1, filter: :red }
pub const m81 = Row { target: 2, filter: :luminance }
pub const m42_green = Row { target: 1, filter: :green }

pub const one_on_the_9th = garden.at(13, 0)

// The keys that enter the two targets, and three sets of gear.
pub const enter_messiers = "nM42\r5:35:17\r-5:23\rR\r4\r300\rnM81\r9:55:33\r+69:04\rL\r20\r300\r"
pub const my_gear = "g20\r60\r300\r0\r"
pub const with_a_flip = "g20\r60\r300\r600\r"
pub const four_zeros = "g0\r0\r0\r0\r"

// What `p` makes of the 9th with no gear.
pub const m42_then_m81: List<Text> = ["18:14-22:14 M42 R suggested", "22:14-05:59 M81 L suggested"]

// Nothing is planned or logged, and the night that `now` is in is selected.
pub fn two_messiers(now: Int) -> Screen {
  var screen = Screen(Plan(garden.london))
  screen.state.set_time(now)
  _ = screen.press("." + enter_messiers)
  screen
}

// It's 13:00 on the 9th, and she has typed these keys.
pub fn after_typing(keys: Str) -> Screen {
  var screen = two_messiers(one_on_the_9th)
  _ = screen.press(keys)
  screen
}

// With no gear, M42 is assigned 48 exposures from 18:14, and the thirteenth is under way.
pub fn under_way() -> Screen {
  var screen = two_messiers(one_on_the_9th)
  _ = screen.press_on(m42, " ")
  screen.state.set_time(garden.at(19, 16))
  screen
}

// She has her gear, and M42's 48 are assigned from 18:14:00 to 22:29:40.
pub fn m42_assigned() -> Screen {
  var screen = after_typing(my_gear)
  _ = screen.press_on(m42, " ")
  screen
}

// The hour and minute of the night of 8 January, when M42 is usable from 18:13 to 03:56 and M81
// from 18:13 to 06:01.
pub fn on_the_8th(hour: Int, minute: Int) -> Int { garden.at(hour, minute) - 86_400 }

pub const morning_of_the_9th = on_the_8th(10, 0)

// Orion was assigned from 18:14 to 23:14, and it's now the next morning.
pub fn morning_after() -> Screen {
  var screen = Screen(garden.two_pictures())
  _ = screen.press(down + " ")
  screen.state.set_time(garden.morning)
  _ = screen.press(".")  // A key clears yesterday's notice.
  screen
}
