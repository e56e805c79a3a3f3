// What `l` does when she's running late. The screen calls this putting the night back.
part of plan

pub type MinutesLate = Int where 1 <= it <= 720

// Starts each of the night's planned exposures this much later, or drops it if it can't be then.
// Those that she missed go with them, unless they would still be over.
pub fn Plan.postpone(edit self, night: Night, minutes: MinutesLate, now: Instant) {
  claim if (old self).can_take_all_planned() { @can_take_all_planned() }
  claim if (old self).suits_gear(now) { @suits_gear(now) }

  // No log, no progress, no cloud and no other night changes.
  claim identical(self, Plan { ..old self, schedule: @schedule, missed: @missed })
    and @keeps_logs(old self)
  claim @missed == (old @missed).filter(each => each.cell.night != night)
  claim every row: Row {
    schedule.good_seconds(@schedule.bookings, row)
      == schedule.good_seconds(old @schedule.bookings, row)
  }

  claim @schedule.bookings.filter(each => each.cell.night != night)
    == (old @schedule.bookings).filter(each => each.cell.night != night)

  // Each of its planned exposures is one that it had, or that she missed, just these minutes
  // sooner.
  claim every kind: Kind {
    every time: Int {
      if kind.cell.night == night
          and not kind.status.is_logged
          and starts_one(@schedule.bookings, kind, time) {
        starts_one(old @schedule.bookings, kind, time - minutes * 60)
          or starts_one(old @missed, kind, time - minutes * 60)
      }
    }
  }

  night_sky = NightSky(@site, night)
  released = @schedule.release(each => each.cell.night == night and not each.status.is_logged)
  planned = rejoined(@to_make_up(night, minutes, now), released)
  @forget_missed(cell => cell.night == night)
  proof dropping_stays_spaced(self, old self)
  prove every each in planned { each.cell.night == night and not each.status.is_logged }
  prove every kind: Kind {
    every time: Int {
      if starts_one(planned, kind, time) {
        starts_one(old @schedule.bookings, kind, time) or starts_one(old @missed, kind, time)
      }
    }
  }

  spec cleared = self
  for booking in planned {
    usable = @usable(night_sky, booking.cell.row.target, booking.cell.row.filter)
    for run in booking.later_by(minutes * 60).runs_inside(usable) {
      invariant if (old self).can_take_all_planned() { @can_take_all_planned() }

      prove run.follows(booking, minutes * 60)
      @rebook_postponed(run, now)
    }
  }

  proof only_one_night_changes(self, cleared, old self, planned, night, minutes * 60)
}

// Books a run that already has its later times, but none of its exposures that's in another's way,
// and none that would leave her gear short of time for one that's still to begin.
fn Plan.rebook_postponed(edit self, run: Booking, now: Instant) {
  proved require not run.status.is_logged

  claim @adds_only(old self, run) and @keeps_logs(old self)
  claim if (old self).can_take_all_planned() and @can_take(run) { @can_take_all_planned() }
  claim if (old self).suits_gear(now) { @suits_gear(now) }

  if @has_line_per_booking() { return @schedule.rebook_ignoring_gaps(run) }

  (begun, upcoming) = run.split(now)
  if begun is some(part) { @schedule.rebook_with_gap_after(part, @gear, now) }

  rest = upcoming else return
  for clear in rest.runs_outside(@flips(run.cell)) {
    invariant @adds_only(old self, run) and @keeps_logs(old self)

    prove clear.follows(run, 0)

    // It may have been due to begin before her gear got slower, and have too short a pause.
    for part in clear.with_pause(@gear.pause) {
      invariant if (old self).can_take_all_planned() and @can_take(run) { @can_take_all_planned() }
      invariant if (old self).suits_gear(now) { @suits_gear(now) }

      prove part.follows(run, 0) and @lets_run(part)
      spec before = self
      @rebook_with_gaps(part, part.count())
      proof adding_parts(self, before, old self, part, run)
    }
  }
}
