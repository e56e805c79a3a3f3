// README.md's example, key by key. What it shows of the screen has to be what's there.
import ../garden
import ./scenes { enter_messiers, one_on_the_9th, with_a_flip }
import ./session { Screen, down, up }

const readme: [u8] = embed "../../README.md"

fn expect_shown(lines: [Text]) {
  expect lines.size > 1 and readme.contains("```\n{lines.join("\n")}\n```")
}

// The timetable's lines, without its frame and its keys.
fn timetable(edit screen: Screen) -> List<Text> {
  inside =
    screen.press("t").lines().filter_map(line => line.split_text("│ ").get(1).map(it => copy it))
  _ = screen.press("\x1b")
  inside[..inside.size - 2].map(line => copy line.trim_suffix("│").trim_end())
}

test "the example runs as shown" {
  var screen = Screen(none, one_on_the_9th)
  _ = screen.press("51.5 N\r0.1 W\r\r" + enter_messiers)
  shown = screen.press(up + up + "p")
  expect_shown(shown.lines().filter(line => not line.is_blank()).map(line => copy line))
  expect_shown(timetable(edit screen))

  _ = screen.press(with_a_flip + "p")
  expect_shown(timetable(edit screen))
  _ = screen.press("uu")

  screen.state.set_time(garden.morning)
  for keys in ["c19:00\r20:00\r", "\r\r\r\r", "{down}{down}\r\r\r\r"] {
    _ = screen.press(keys)
    expect readme.contains("\"{screen.state.notice}\"")
  }
}
