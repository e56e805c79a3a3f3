// What she stands to lose when something else has changed the plan's file.
import ./plan { Plan }
import ./schedule { Cell, TargetId }
import ./tallies

pub type Resolution = reload | overwrite

// How many logs each resolution would lose, or why the file can't be read.
pub type Stakes = logs(by_reading: Size, by_overwriting: Size) | unreadable(Text)

// `told` is what the dialog says, and `typed` is her answer so far.
pub data Conflict { told: Stakes, typed: Text = "", has_changed_again: Bool = false }

pub fn weigh(here: Plan, there: Plan) -> Stakes {
  :logs(lost_logs(here, there).size, lost_logs(there, here).size)
}

// Whether the choice can be carried out now, and lose no more logs than she was told.
pub table allows(told: Stakes, choice: Resolution, now: Stakes) -> Bool {
  :logs(said, _) | :reload    | :logs(lost, _) => lost <= said
  :logs(_, said) | :overwrite | :logs(_, lost) => lost <= said
  :unreadable(_) | :reload    | :logs(lost, _) => lost == 0
  :unreadable(_) | :overwrite | :logs(_, lost) => lost == 0
  :unreadable(_) | :overwrite | :unreadable(_) => true
  _              | _          | :unreadable(_) => false
}

// The cells whose logs `kept` lacks, or counts differently.
fn lost_logs(given_up: Plan, kept: Plan) -> Set<Cell> {
  claim every cell: Cell {
    result.has(cell)
      == ((any each in given_up.schedule.bookings { each.cell == cell and each.status.is_logged })
        and (tallies.counts_differ(given_up.schedule.bookings, kept.schedule.bookings, cell)
          or not has_same_target(given_up, kept, cell.row.target)))
  }

  changed = tallies.changed_logs(given_up.schedule.bookings, kept.schedule.bookings)
  cells = given_up.schedule.bookings.filter(each => each.status.is_logged).map(each => each.cell)
  Set.of(
    cells.filter(cell => changed.has(cell) or not has_same_target(given_up, kept, cell.row.target))
  )
}

// Two copies can give one id to different targets. One that's only renamed or moved is the same.
fn has_same_target(a: Plan, b: Plan, id: TargetId) -> Bool {
  ours = a.targets.first_where(target => target.id == id) else return false
  theirs = b.targets.first_where(target => target.id == id) else return false
  ours.name == theirs.name or ours.coordinates == theirs.coordinates
}
