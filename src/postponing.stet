// Puts a night's timetable back when she's running late.
part of plan

pub type MinutesLate = Int where 1 <= it <= 720

// Starts each of the night's planned exposures this much later, or drops it if it can't be then.
pub fn Plan.postpone(edit self, night: Night, minutes: MinutesLate) {
  night_sky = NightSky(@site, night)
  planned = @schedule.release(each => each.cell.night == night and not each.status.is_logged)
  for booking in planned {
    usable = @usable(night_sky, booking.cell.row.target, booking.cell.row.filter)
    for run in booking.later_by(minutes * 60).runs_inside(usable) { @schedule.restore(run) }
  }
}
