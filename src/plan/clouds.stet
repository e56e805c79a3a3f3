// What a cloud does to the exposures under it.
part of plan

// Planned exposures that the cloud touches are dropped. Good ones move out of its way, and those
// that find no room become spoiled.
pub fn Plan.add_cloud(edit self, cloud: Span, now: Instant) {
  claim schedule.plans_nothing_new(@schedule.bookings, old @schedule.bookings)
  claim @stays_spaced(old self) by { dropping_stays_spaced(self, old self) }

  claim every time: Int {
    spans.covers(@clouds, time) == (cloud.has(time) or spans.covers(old @clouds, time))
  }

  claim @can_take_all_planned()
  claim if logs_end_by(old @schedule.bookings, now) { logs_end_by(@schedule.bookings, now) }

  // It never raises progress, and it loses no logged exposure.
  claim every row: Row {
    schedule.good_seconds(@schedule.bookings, row)
      <= schedule.good_seconds(old @schedule.bookings, row)
  }

  claim schedule.only_spoils(@schedule.bookings, old @schedule.bookings)

  // It leaves no good exposure under it, and spoils none of a log that it doesn't touch.
  claim schedule.has_nothing_good_in(@schedule.bookings, cloud)
  claim every kind: Kind {
    if kind.status == :good and every each in old @schedule.bookings {
      each.kind() != kind or spans.are_apart(each.span, cloud)
    } {
      seconds_in(@schedule.bookings, kind) == seconds_in(old @schedule.bookings, kind)
    }
  }

  clouded = @schedule.select(booking => booking.span.overlaps(cloud))
  @clouds = spans.without(@clouds, [cloud]) + [cloud]
  @trim_planned()
  @keep_former_plans(clouded)
  proof schedule.same_logs(@schedule.bookings, old @schedule.bookings)

  // Spoiling them in place always works, so no exposure is lost if the night can't be rearranged.
  before = copy @schedule
  touched = before.select(booking => booking.status is :good and booking.span.overlaps(cloud))
  kinds = Set.of(touched.map(booking => booking.kind())).keys()
  prove every kind in kinds {
    kind.status == :good
      and any each in old @schedule.bookings { each.kind() == kind and each.span.overlaps(cloud) }
  }

  for at, kind in kinds {
    invariant spoils_among(@schedule, before, kinds)
    invariant if logs_end_by(before.bookings, now) { logs_end_by(@schedule.bookings, now) }
    invariant schedule.plans_nothing_new(@schedule.bookings, before.bookings)
    invariant every each in @schedule.bookings {
      if each.status == :good and each.span.overlaps(cloud) { kinds[at..].has(each.kind()) }
    }

    @schedule.spoil(kind, @clouds)
  }

  // Moving one log can leave a gap for another that was tried before it.
  var has_gained = true
  while has_gained {
    invariant spoils_among(@schedule, before, kinds) and @can_take_all_planned()
    invariant if logs_end_by(before.bookings, now) { logs_end_by(@schedule.bookings, now) }
    invariant schedule.has_nothing_good_in(@schedule.bookings, cloud)

    has_gained = false
    for kind in kinds {
      invariant spoils_among(@schedule, before, kinds) and @can_take_all_planned()
      invariant if logs_end_by(before.bookings, now) { logs_end_by(@schedule.bookings, now) }
      invariant schedule.has_nothing_good_in(@schedule.bookings, cloud)

      if @rescue(kind, before.count(kind), now) { has_gained = true }
    }
  }

  prove every row: Row {
    schedule.good_seconds(@schedule.bookings, row)
      <= schedule.good_seconds(old @schedule.bookings, row)
  } by {
    schedule.progress_follows_kinds(@schedule.bookings, old @schedule.bookings, row)
  }
}

// Brings a log back up to `wanted` good exposures, or to as many as there's room for. Returns
// whether it gained any.
fn Plan.rescue(edit self, kind: Kind, wanted: Size, now: Instant) -> Bool {
  proved require kind.status == :good

  claim schedule.plans_nothing_new(@schedule.bookings, old @schedule.bookings)
  claim schedule.regrades(@schedule.bookings, old @schedule.bookings, kind)
  claim seconds_in(@schedule.bookings, kind)
    <= max(seconds_in(old @schedule.bookings, kind), wanted * kind.exposure)
  claim if (old self).can_take_all_planned() { @can_take_all_planned() }
  claim if logs_end_by(old @schedule.bookings, now) { logs_end_by(@schedule.bookings, now) }
  claim every cloud in @clouds {
    if schedule.has_nothing_good_in(old @schedule.bookings, cloud) {
      schedule.has_nothing_good_in(@schedule.bookings, cloud)
    }
  }

  kept = @schedule.count(kind)
  if kept >= wanted { return false }

  taken = kept + @schedule.count(kind.spoiled())
  var draft = copy @schedule
  earlier = draft.release_log(kind)
  night_sky = NightSky(@site, kind.cell.night)
  slots = @slots(kind.cell, earlier, kind.exposure, now)
  night_packing = @packing(night_sky, kind.cell, kind.exposure, earlier, slots, draft, now)
  good = packing.most(kept, wanted, count => night_packing.layout(count, taken - count) is not none)
  if good == kept { return false }

  layout = night_packing.layout(good, taken - good) else panic("the search found that it fits")
  prove if logs_end_by(@schedule.bookings, now) {
    every each: Kind {
      every time: Int {
        if has_run_at(layout.bookings, each, time) { time < now }
      }
    }
  }

  spec rest = draft.bookings
  draft.adopt(kind.cell.night, layout)
  prove every each: Kind {
    if each.status.is_logged {
      seconds_in(draft.bookings, each)
        == if each == kind {
          good * kind.exposure
        } else if each == kind.spoiled() {
          (taken - good) * kind.exposure
        } else {
          seconds_in(rest, each)
        }
    }
  }

  prove every each: Kind {
    every time: Int {
      if each.status == :good
          and has_run_at(draft.bookings, each, time)
          and spans.covers(@clouds, time) {
        has_run_at(@schedule.bookings, each, time)
      }
    }
  }

  prove every cloud in @clouds {
    every each in draft.bookings {
      spans.are_apart(each.span, cloud)
        or has_run_at(draft.bookings, each.kind(), max(each.span.start, cloud.start))
    }
  }

  prove every each in draft.bookings { has_run_at(draft.bookings, each.kind(), each.span.end - 1) }
  @schedule = draft
  true
}

// This makes the time usable again, but doesn't bring back exposures.
pub fn Plan.remove_clouds(edit self, window: Span) {
  claim @stays_spaced(old self)
  claim if (old self).can_take_all_planned() { @can_take_all_planned() }
  claim @keeps_logs(old self)

  @clouds = spans.without(@clouds, [window])
}
