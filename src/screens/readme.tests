// README.md's example, key by key. What it shows of the screen has to be what's there.
import ../garden
import ./scenes { enter_messiers, one_on_the_9th, with_a_flip }
import ./session { Screen, down, up }

const readme: [u8] = embed "../../README.md"

fn expect_shown(lines: [Text]) {
  expect lines.size > 1 and readme.contains("```\n{lines.join("\n")}\n```")
}

test "the example runs as shown" {
  var screen = Screen(none, one_on_the_9th)
  _ = screen.press("51.5 N\r0.1 W\r\r" + enter_messiers)
  shown = screen.press(up + up + "p")
  expect_shown(shown.lines().filter(line => not line.is_blank()).map(line => copy line))
  expect_shown(screen.sheet_as_shown())

  _ = screen.press(with_a_flip + "p")
  expect_shown(screen.sheet_as_shown())
  _ = screen.press("uu")

  screen.state.set_time(garden.morning)
  for keys in ["c19:00\r20:00\r", "\r\r\r\r", "{down}{down}\r\r\r\r"] {
    _ = screen.press(keys)
    expect readme.contains("\"{screen.state.notice}\"")
  }
}
