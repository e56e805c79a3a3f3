// Puts a night's timetable back when she's running late.
part of plan

pub type MinutesLate = Int where 1 <= it <= 720

// Starts each of the night's planned exposures this much later, or drops it if it can't be then.
pub fn Plan.postpone(edit self, night: Night, minutes: MinutesLate, now: Instant) {
  night_sky = NightSky(@site, night)
  planned = @schedule.release(each => each.cell.night == night and not each.status.is_logged)
  for booking in planned {
    usable = @usable(night_sky, booking.cell.row.target, booking.cell.row.filter)
    for run in booking.later_by(minutes * 60).runs_inside(usable) { @settle(run, now) }
  }
}

// Books the exposures of a run that was put back, but none that's in another's way, and none that
// would leave her gear short of time for one that's still to begin.
fn Plan.settle(edit self, run: Booking, now: Instant) {
  // With no gear, a run that's cut in two would be two lines of the timetable.
  if @gear == Gear {} { return @schedule.restore(run) }

  (begun, upcoming) = run.split(now)
  if begun is some(part) { @schedule.restore_begun(part, @gear, now) }

  rest = upcoming else return
  for clear in rest.clear_runs(@flips(run.cell)) {
    // It may have been due to begin before her gear got slower, and have too short a pause.
    for part in clear.with_pause(@gear.pause) { @put_back(part, part.count()) }
  }
}
