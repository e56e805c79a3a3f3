// The view as a whole. Each feature's tests are in screens/.
import json
import ./garden { two_pictures }
import ./plan { Plan }
import ./screens/session { Screen, down, left, right, up }

// Whole answers are among the keys, or few forms would ever be accepted.
const any_keys = [
  up,
  down,
  left,
  right,
  "[",
  "]",
  ".",
  " ",
  "+",
  "-",
  "p",
  "x",
  "u",
  "C",
  "t",
  "?",
  "h",
  "e",
  "d",
  "y",
  "\r",
  "\x1b",
  "3",
  "\r\r2\r\r",
  "c22\r1\r",
  "nM1\r5:34\r22\rHa\r\r\r",
  "fG\r\r\r",
  "hn\rE\rW\r50\r\r",
  "s-89\r180\r\r",
  "g20\r60\r300\r600\r",
  "g3600\r0\r0\r0\r",
  "l45\r",
]

test "any keys, on a screen of any size, leave a plan that can be saved and read" (
  choices: List<u8>,
  columns: u8,
  rows: u8,
) {
  set_time_limit(120s)
  var screen = Screen(two_pictures())
  screen.session.resize((columns, rows % 50))
  for choice in choices.first_items(20) {
    if choice >= 240 { screen.state.set_time(screen.state.now + 7 * 3600) }
    _ = screen.press(any_keys[choice % any_keys.size])
  }

  var kept = copy screen.state.plan.value
  saved = json.decode_saved<Plan>(json.encode(kept))
  kept.forget_missed(_ => true)
  expect saved == kept and saved.flaw() is none
}
