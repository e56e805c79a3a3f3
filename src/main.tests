// These tests run the real main on a simulated machine, where waiting takes no time.
import random
import tasks
import extra/tui
import server/scenarios {
  HostProcess, becomes_true, read_file, run_command, start_command, write_file,
}
import ./garden
import ./gear { Gear }
import ./plan { Plan }
import ./schedule { Outcome }
import ./screens/scenes { enter_messiers, one_on_the_9th }
import ./screens/session { down, left, right }

fn on_machine(scene: fn()) { scenarios.run(main, autostart: false, scene) }

fn screen(program: HostProcess) -> Text {
  var pane = tui.Pane.new(80, 24, 0)
  _ = pane.push(program.terminal_output().bytes)
  pane.frame(0).text()
}

// Types the keys, and waits for the screen to show the text.
fn press(program: HostProcess, keys: Str, expected: Str) {
  program.type_text(keys)
  expect becomes_true(10s, () => screen(program).contains(expected))
}

fn open_garden() -> HostProcess {
  if read_file("garden.json") is none {
    write_file("garden.json", json.encode(garden.two_pictures()))
  }

  program = start_command("garden.json", has_terminal: true)
  press(program, "", "Clear Nights")
  program
}

fn saved(path: Str) -> Plan {
  json.decode<Plan>(read_file(path) else panic("there's no file"))
}

fn saved_latitude() -> F64 { saved("garden.json").site.place.latitude }

test "a change is saved at once, and is there after a kill" with scenarios {
  on_machine(() => {
    first = start_command("", has_terminal: true)
    press(first, "", "Where is your telescope?")
    expect read_file("clear-nights.json") is none
    press(first, "51.5\r-0.1\r\r", "51.5°N")
    first.signal(:kill)

    second = start_command("", has_terminal: true)
    press(second, "", "51.5°N")
    second.type_text("q")
    expect second.wait_for_exit(1s) == 0
  })
}

test "two copies don't overwrite each other unless she says so" with scenarios {
  on_machine(() => {
    (first, second) = (open_garden(), open_garden())
    press(first, "s40\r\r\r", "40°N")
    press(second, "s30\r\r\r", "changed elsewhere")
    expect saved_latitude() == 40.0

    press(second, "read\r", "40°N")
    press(second, "s20\r\r\r", "20°N")
    press(first, "s10\r\r\r", "changed elsewhere")
    expect saved_latitude() == 20.0

    first.type_text("overwrite\r")
    expect becomes_true(1s, () => saved_latitude() == 10.0)
  })
}

test "of two copies that save at the same moment, one wins and the other asks" with scenarios {
  on_machine(() => {
    (first, second) = (open_garden(), open_garden())
    first.type_text("s40\r\r\r")
    second.type_text("s30\r\r\r")
    expect becomes_true(10s, () => (screen(first) + screen(second)).contains("changed elsewhere"))
    expect saved_latitude() == if screen(first).contains("changed elsewhere") { 30.0 } else { 40.0 }
  })
}

test "a full disk is reported, and the save is tried again" with scenarios {
  on_machine(() => {
    program = open_garden()
    scenarios.main_host().edit_disk(disk => disk.free_bytes = 0)
    press(program, "s40\r\r\r", "Not saved")
    scenarios.main_host().edit_disk(disk => disk.free_bytes = 1 << 30)
    expect becomes_true(10s, () => not screen(program).contains("Not saved"))
    expect saved_latitude() == 40.0
  })
}

test "a plan that can't be saved is printed at the end" with scenarios {
  on_machine(() => {
    program = open_garden()
    scenarios.main_host().edit_disk(disk => disk.free_bytes = 0)
    program.type_text("s40\r\r\rq")
    expect program.wait_for_exit(10s) == 1
    expect program.terminal_output().contains(`"latitude":40`) and saved_latitude() == 51.5
  })
}

test "a file that isn't a sound plan is refused and left alone" with scenarios {
  var booked = garden.two_pictures()
  booked.adjust(garden.sky_after(0), garden.orion_red, 5, garden.afternoon)
  sound = json.encode(booked)
  damaged = each(
    "shopping list",
    sound.replace("51.5", "151.5"),
    sound.replace(`"id":2`, `"id":1`),
    sound.replace(`"target":1`, `"target":7`),
    sound.replace("2027-01-09", "9999-12-31"),
    sound.replace(`"clouds"`, `"from_a_newer_version"`),
  )
  on_machine(() => {
    write_file("garden.json", damaged)
    outcome = run_command("garden.json")
    expect outcome.exit_code == 1 and outcome.stderr.contains("doesn't hold a valid plan")
    expect read_file("garden.json") == damaged
  })
}

test "a tree that she adds in an editor takes its time out of the plan" with scenarios {
  var booked = garden.two_pictures()
  booked.adjust(garden.sky_after(0), garden.orion_red, 60, garden.afternoon)
  edited = json.encode(booked).replace(`"obstacles":[`, `"obstacles":[` + json.encode(garden.oak))
  on_machine(() => {
    write_file("garden.json", edited)
    press(open_garden(), "fG\r\r\r", " G ")
    expect garden.timetable(saved("garden.json"))
      == ["18:14-21:44 Orion R assigned", "22:54-23:14 Orion R assigned"]
  })
}

test "it says so if there's no terminal" with scenarios {
  on_machine(() => {
    outcome = run_command("")
    expect outcome.exit_code == 1 and outcome.stderr.contains("can't use the terminal")
  })
}

test "Ctrl-C and SIGTERM keep the plan, put the terminal back and aren't a success" with scenarios {
  is_signal = each(false, true)
  on_machine(() => {
    program = open_garden()
    press(program, "s40\r\r\r", "40°N")
    if is_signal { program.signal(:term) } else { program.type_text("\x03") }
    expect program.wait_for_exit(10s) == if is_signal { 143 } else { 130 }
    expect program.terminal_output().ends_with("\x1b[?1049l") and saved_latitude() == 40.0
  })
}

test "whatever fails during a save, the file holds the old plan or the new one" with scenarios {
  on_machine(() => {
    program = open_garden()
    simulate(() => {
      program.type_text("s40\r\r\r")
      _ = tasks.sleep(20s)
    })

    expect [40.0, 51.5].has(saved_latitude()) and saved("garden.json").targets.size == 2
  })
}

// As the version before gear saved it.
const old_file = """
  \{"site":\{"place":\{"latitude":51.5,"longitude":-0.1},"darkness":18},"obstacles":[],"targets":[
  \{"id":1,"name":"M42","coordinates":\{"right_ascension":5.588,"declination":-5.39},"goals":[
  \{"filter":"red","wanted":14400,"exposure":300}]}],"clouds":[],"schedule":\{"bookings":[
  \{"cell":\{"row":\{"target":1,"filter":"red"},"night":"2027-01-09"},"status":"assigned",
  "exposure":300,"span":\{"start":1799518440,"end":1799532840}}]},"former_plans":[],"leftovers":[]}
  """

test "an old plan opens with four zeros, and her gear outlasts a restart" with scenarios {
  on_machine(() => {
    write_file("garden.json", old_file)
    first = open_garden()
    press(first, "g", "Slew           0")
    expect saved("garden.json").gear == Gear {}
    expect garden.timetable(saved("garden.json")) == ["18:14-22:14 M42 R assigned"]
    press(first, "20\r60\r300\r\r", "Your gear is set.")
    first.type_text("q")
    expect first.wait_for_exit(1s) == 0

    press(open_garden(), "g", "Slew           300")
    expect saved("garden.json").gear == Gear { pause: 20, filter_change: 60, slew: 300 }
  })
}

// The machine's date is 1 March, which is between these two nights.
test "gear that she changes in an editor spaces out what hasn't begun" with scenarios {
  var booked = garden.two_pictures()
  for offset in [0, 60] {
    booked.adjust(garden.sky_after(offset), garden.orion_red, 48, garden.afternoon)
  }

  edited = json.encode(booked).replace(`"gear":{"pause":0`, `"gear":{"pause":20`)
  on_machine(() => {
    write_file("garden.json", edited)
    press(open_garden(), "fG\r\r\r", " G ")
    expect garden.runs(saved("garden.json"))
      == ["18:14:00-22:14:00 48 Orion R assigned", "19:48:00-23:47:40 45 Orion R assigned"]
  })
}

// It is the morning of 1 March on the machine, so the night of the 2nd is two to the right.
test "a night that was put back is still so after a restart" with scenarios {
  var booked = garden.two_pictures()
  booked.set_gear(Gear { pause: 20, filter_change: 60, slew: 300 }, garden.afternoon)
  booked.adjust(garden.sky_after(52), garden.orion_red, 48, garden.afternoon)
  expect garden.runs(booked) == ["19:34:00-23:49:40 48 Orion R assigned"]
  on_machine(() => {
    write_file("garden.json", json.encode(booked))
    first = open_garden()
    press(first, right + right + "l30\r", "put back 30 minutes")
    first.type_text("q")
    expect first.wait_for_exit(1s) == 0

    press(open_garden(), right + right + "t", "20:04:00–00:19:40")
    expect garden.runs(saved("garden.json")) == ["20:04:00-00:19:40 48 Orion R assigned"]
  })
}

// It's 13:00 on 9 January, she wants 4 hours of M42 and 20 of M81, and nothing is logged.
fn with_two_messiers(path: Str, scene: fn()) {
  on_machine(() => {
    scenarios.move_clock(Moment.from_seconds(one_on_the_9th) - Clock.now())
    write_file(path, json.encode(Plan(garden.london)))
    program = start_command(path, has_terminal: true)
    press(program, enter_messiers, "20:00")
    program.type_text("q")
    expect program.wait_for_exit(1s) == 0
    scene()
  })
}

fn is_asking(program: HostProcess) -> Bool { screen(program).contains("changed elsewhere") }

test "a tree's name doesn't answer the dialog for a changed file" with scenarios {
  with_two_messiers("garden.json", () => {
    (first, second) = (open_garden(), open_garden())
    press(first, down + left + "\r24\r\r\r", "Logged 24")
    logged = read_file("garden.json")
    press(second, "hnGarage\rN\rNE\r20\r\r", "changed elsewhere")
    expect_stakes(second, "no log", "1 log")

    second.type_text("nOak\rR\rO\r")
    _ = tasks.sleep(1s)
    expect is_asking(second) and read_file("garden.json") == logged

    press(second, "read\r", "✓2:00")
    press(second, "h", "Nothing stands in the way")
    expect read_file("garden.json") == logged
  })
}

// What she may type without looking up, and some near misses.
const stray_lines = [
  "",
  "nOak",
  "Red maple",
  "nread",
  "reads",
  "Read",
  "rea",
  "over",
  "OVERWRITE",
  "overwrite it",
  "\x1b",
  "\t" + down + "q",
]

test "nothing but its two words answers the dialog for a changed file" (seed: Int) with scenarios {
  set_time_limit(120s)
  var rng = random.new(seed)
  on_machine(() => {
    program = open_garden()
    edited = json.encode(garden.two_pictures()).replace("Orion", "M42")
    write_file("garden.json", edited)
    press(program, "s40\r\r\r", "changed elsewhere")

    for _ in 0..6 {
      key = Char(u8(' ' + rng.below(95)))
      program.type_text(
        if rng.chance(0.5) { "{key}" } else { stray_lines[rng.below(stray_lines.size)] }
      )
      _ = tasks.sleep(200ms)
      program.type_text("\r")
    }

    _ = tasks.sleep(1s)
    expect is_asking(program) and read_file("garden.json") == edited

    // Each Enter cleared the line, so a word is now enough.
    (word, latitude) = if rng.chance(0.5) { ("read", 51.5) } else { ("overwrite", 40.0) }
    program.type_text(word)
    _ = tasks.sleep(1s)
    expect is_asking(program)
    program.type_text("\r")
    expect becomes_true(1s, () => not is_asking(program)) and saved_latitude() == latitude
  })
}

test "Ctrl-C at that dialog leaves the file alone, and prints her plan" with scenarios {
  on_machine(() => {
    (first, second) = (open_garden(), open_garden())
    press(first, "s40\r\r\r", "40°N")
    press(second, "s30\r\r\r", "changed elsewhere")
    second.type_text("over\x03")
    expect second.wait_for_exit(10s) == 1
    expect second.terminal_output().contains(`"latitude":30`) and saved_latitude() == 40.0
  })
}

fn expect_stakes(program: HostProcess, by_reading: Str, by_overwriting: Str) {
  lines = ["Reading it again loses {by_reading}.", "Overwriting it loses {by_overwriting}."]
  expect becomes_true(10s, () => lines.all(line => screen(program).contains(line)))
}

fn good_counts(path: Str) -> List<Int> {
  saved(path).schedule.select(each => each.status is :good).map(each => each.count())
}

test "the dialog counts all the logs that weren't saved while a folder was away" with scenarios {
  path = "plans/garden.json"
  with_two_messiers(path, () => {
    program = start_command(path, has_terminal: true)
    press(program, down, "M81")
    before = read_file(path) else panic("there's no file")
    scenarios.main_host().edit_disk(disk => {
      disk.files.retain((name, _) => not name.starts_with("plans/"))
      disk.folders.retain((name, _) => not name.ends_with("plans"))
    })

    for count in [10, 20, 30] { press(program, left + "\r{count}\r\r\r", "Logged {count}") }
    expect screen(program).contains("Not saved")

    write_file(path, before.replace("M81", "Bode"))
    expect_stakes(program, "3 logs", "no log")
    expect not screen(program).contains("last change")
    program.type_text("overwrite\r")
    expect becomes_true(1s, () => good_counts(path) == [30, 20, 10])
  })
}

// What's logged for Orion on each of the three nights before the 9th, latest first.
table Entry | good: Size | spoiled: Size | exposure: Int {
  nothing   | 0          | 0             | 300
  two       | 2          | 0             | 300
  three     | 3          | 0             | 300
  marred    | 2          | 1             | 300
  short     | 4          | 0             | 150
}

type Diary = [Entry; 3]

fn file_with(diary: Diary, name: Str) -> Text {
  var written = garden.two_pictures()
  written.change_target(1, name, garden.orion, garden.afternoon)
  for at, entry in diary {
    outcome = Outcome { good: entry.good, spoiled: entry.spoiled, exposure: entry.exposure }
    written.log(garden.sky_after(-1 - at), garden.orion_red, outcome, garden.afternoon)
  }

  json.encode(written)
}

fn count_lost(given_up: Diary, kept: Diary) -> Int {
  [0, 1, 2].count(at => given_up[at] is not :nothing and given_up[at] != kept[at])
}

fn expect_told(program: HostProcess, here: Diary, there: Diary) {
  words = ["no log", "1 log", "2 logs", "3 logs"]
  expect_stakes(program, words[count_lost(here, there)], words[count_lost(there, here)])
}

// The file has `there` when the dialog opens, and `later` when she answers.
test "neither choice loses more logs than the dialog said" (
  here: Diary,
  there: Diary,
  later: Diary,
  reads: Bool,
) with scenarios {
  set_time_limit(120s)
  on_machine(() => {
    scenarios.move_clock(Moment.from_seconds(garden.afternoon) - Clock.now())
    program = open_garden()
    scenarios.main_host().edit_disk(disk => disk.denied = ["garden.json"])
    press(program, "s40\r\r\r" + down, "Not saved")
    for at, entry in here {
      press(program, left, "{8 - at} Jan:")
      keys = "\r{entry.good + entry.spoiled}\r{entry.spoiled}\r{entry.exposure}\r"
      press(program, keys, "Logged")
    }

    write_file("garden.json", file_with(there, "M42"))
    scenarios.main_host().edit_disk(disk => disk.denied = [])
    expect_told(program, here, there)

    write_file("garden.json", file_with(later, "M42"))
    (word, said, lost) = if reads {
      ("read\r", count_lost(here, there), count_lost(here, later))
    } else {
      ("overwrite\r", count_lost(there, here), count_lost(later, here))
    }

    program.type_text(word)
    if lost > said {
      expect_told(program, here, later)
      expect read_file("garden.json") == file_with(later, "M42")
      program.type_text(word)
    }

    expect becomes_true(1s, () => not is_asking(program))
    expect saved_latitude() == if reads { 51.5 } else { 40.0 }
    kept = if reads { later } else { here }
    expect saved("garden.json").schedule.progress(garden.orion_red)
      == kept.sum(entry => entry.good * entry.exposure)
  })
}

test "the dialog says if the file can't be read, and counts its logs once it can" with scenarios {
  is_mended = each(false, true)
  on_machine(() => {
    program = open_garden()
    write_file("garden.json", "shopping list")
    press(program, "s40\r\r\r", "The file can't be read")
    program.type_text("read\r")
    _ = tasks.sleep(1s)
    expect is_asking(program) and not screen(program).contains("no log")

    if is_mended {
      write_file("garden.json", file_with([:two, :two, :two], "M42"))
      press(program, "overwrite\r", "changed again")
      expect_stakes(program, "no log", "3 logs")
    }

    program.type_text("overwrite\r")
    expect becomes_true(1s, () => not is_asking(program)) and saved_latitude() == 40.0
  })
}

// Each copy gives its next target the same id.
test "the same counts for two different new targets are two different logs" with scenarios {
  on_machine(() => {
    (first, second) = (open_garden(), open_garden())
    scenarios.main_host().edit_disk(disk => disk.free_bytes = 0)
    press(second, "nM82\r9:56\r69:41\rL\r\r\r\r5\r\r\r", "Logged 5")
    scenarios.main_host().edit_disk(disk => disk.free_bytes = 1 << 30)
    press(first, "nM81\r9:55\r69:04\rL\r\r\r\r5\r\r\r", "Logged 5")
    expect_stakes(second, "1 log", "1 log")
  })
}

test "if the changed file has gone when she answers, either word saves her plan" with scenarios {
  word = each("read", "overwrite")
  with_two_messiers("garden.json", () => {
    program = open_garden()
    before = read_file("garden.json") else panic("there's no file")
    write_file("garden.json", before.replace("M81", "Bode"))
    press(program, down + left + "\r24\r\r\r", "changed elsewhere")
    expect_stakes(program, "1 log", "no log")

    scenarios.main_host().edit_disk(disk => {
      disk.files.retain((name, _) => not name.ends_with("garden.json"))
    })

    expect read_file("garden.json") is none
    program.type_text("{word}\r")
    expect becomes_true(1s, () => not is_asking(program))
    expect good_counts("garden.json") == [24] and saved("garden.json").target(2).name == "M81"
  })
}
