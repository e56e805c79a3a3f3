// Keeps the plan in a JSON file, without overwriting what someone else has saved there.
import io
import json
import ./plan { Plan }
import ./spans { Instant }

// `contents` is what the file held when it was last read or written.
pub type PlanFile { contents: Frozen<List<u8>>? = none }

pub type Found = plan(Plan) | missing | unreadable(LogLine)

pub data ChangedElsewhere {}

ChangedElsewhere is Shown {
  fn text(self) -> LogLine { "the file was changed by something else" }
}

pub fn load(path: Path, now: Instant) -> (PlanFile, Found) {
  claim if result.1 is :plan(found) { found.can_take_all_planned() and found.suits_gear(now) }

  contents = io.read(path) catch e {
    return (PlanFile {}, if e.reason is :missing { :missing } else { :unreadable("{e}") })
  }

  file = PlanFile { contents: Frozen.of(contents) }
  var loaded = json.decode_saved<Plan>(contents) catch e { return (file, damaged("{e}")) }
  if loaded.flaw() is some(reason) { return (file, damaged(reason)) }

  // She may have changed the horizon or her gear in an editor.
  loaded.trim_planned()
  loaded.suit_gear(now)
  (file, :plan(loaded))
}

fn damaged(reason: LogLine) -> Found { :unreadable("it doesn't hold a valid plan: {reason}") }

pub fn PlanFile.save(edit self, path: Path, current: Plan) {
  contents = (json.pretty(json.encode(current)) + "\n").into_bytes()
  io.update(path, found => {
    if found is some(bytes) {
      // A save that reported a failure may have gone through all the same.
      is_ours = bytes == contents or (@contents is some(known) and bytes == known.value)
      if not is_ours { fail ChangedElsewhere {} }
    }

    copy contents
  })

  @contents = Frozen.of(contents)
}
