// Keeps the plan in a JSON file, without overwriting what someone else has saved there.
import io
import json
import ./plan { Plan }
import ./spans { Instant }

// `contents` is what the file held when it was last read or written.
pub type PlanFile { contents: Frozen<List<u8>>? = none }

pub data Damaged { reason: LogLine }
pub data ChangedElsewhere {}

Damaged is Shown {
  fn text(self) -> LogLine { "it doesn't hold a valid plan: {@reason}" }
}

ChangedElsewhere is Shown {
  fn text(self) -> LogLine { "the file was changed by something else" }
}

// The plan is none if there's no file yet.
pub fn load(path: Path, now: Instant) -> (PlanFile, Plan?) {
  claim if succeeds and result.1 is some(found) {
    found.can_take_all_planned() and found.suits_gear(now)
  }

  contents = io.read(path) catch io.Error { reason: :missing, .. } { return (PlanFile {}, none) }
  var loaded = json.decode_saved<Plan>(contents) catch e { fail Damaged { reason: "{e}" } }
  if loaded.flaw() is some(reason) { fail Damaged { reason } }

  // She may have changed the horizon or her gear in an editor.
  loaded.trim_planned()
  loaded.suit_gear(now)
  (PlanFile { contents: Frozen.of(contents) }, loaded)
}

pub fn PlanFile.save(edit self, path: Path, current: Plan, overwrites: Bool = false) {
  contents = (json.pretty(json.encode(current)) + "\n").into_bytes()
  io.update(path, found => {
    if found is some(bytes) and not overwrites {
      // A save that reported a failure may have gone through all the same.
      is_ours = bytes == contents or (@contents is some(known) and bytes == known.value)
      if not is_ours { fail ChangedElsewhere {} }
    }

    copy contents
  })

  @contents = Frozen.of(contents)
}
