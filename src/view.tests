// A Session runs the view with no terminal.
import zone { Zone }
import ./garden { afternoon }
import ./plan { Plan }

type Screen { state: App, session: ui.Session }

fn Screen.new(take saved: Plan?) -> Screen {
  Screen { state: App(saved, Zone.new_utc(), afternoon), session: ui.Session.new((80, 24)) }
}

// Returns the text on the screen after these keys are typed.
fn Screen.press(edit self, keys: Str) -> Text {
  @session.send_keys(keys, uses_alt: false)
  @session.render((edit provider) => with ui.View = edit provider { show(edit @state) }).text()
}

test "the first run asks where she is, until it gets an answer that makes sense" {
  var screen = Screen(none)
  expect screen.press("").contains("Where is your telescope?")
  expect screen.press("51.5\r200 W\r\r").contains("A longitude is from")
  expect not screen.state.has_site
  expect screen.press("\x150.1 W\r\r").contains("51.5°N 0.1°W")
  expect screen.state.plan.site == garden.london
}

test "Esc quits the first form, and only closes a later one" {
  var first = Screen(none), later = Screen(Plan(garden.london))
  _ = first.press("\x1b")
  expect first.session.has_quit()
  expect not later.press("s10\x1b").contains("Where") and not later.session.has_quit()
  expect later.state.revision == 0
}

test "a blank field keeps its value, and a change can be undone" {
  var screen = Screen(Plan(garden.london))
  expect screen.press("s40\r\r\r").contains("40°N 0.1°W")
  expect screen.press("u").contains("51.5°N 0.1°W")
  expect screen.press("u").contains("nothing to undo")
}
