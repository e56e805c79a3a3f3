// What a form cost her, and how she's told. Each is weighed in the same way, before and after.
part of forms

// An amount of exposures, whether it's what she has or what she lost.
data Amount { seconds: Int, count: Int, good: Int }

fn Amount.new(bookings: [Booking]) -> Amount {
  Amount {
    seconds: schedule.seconds_of(bookings),
    count: schedule.count_of(bookings),
    good: bookings.sum(each => if each.status is :good { each.count() } else { 0 }),
  }
}

fn Amount.minus(self, other: Amount) -> Amount {
  Amount {
    seconds: @seconds - other.seconds,
    count: @count - other.count,
    good: @good - other.good,
  }
}

// The exposures that the form could cost her. A log is meant to replace its own cell's, and putting
// a night back is meant to make up what she missed.
fn Form.at_stake(self, current: Plan, now: Instant) -> Amount {
  bookings = current.schedule.bookings
  match @purpose {
    :log(cell, _) => Amount(bookings.filter(each => each.cell != cell))
    :postponement(night) => Amount(bookings + current.to_make_up(night, @minutes_late(), now))
    else => Amount(bookings)
  }
}

// `notice` is what the form says of its change, apart from what that cost.
fn Form.with_cost(self, take notice: Text, lost: Amount) -> Text {
  time = notation.duration(lost.seconds)
  dropped = "{lost.count.with_noun("planned exposure", "planned exposures")} dropped"
  match @purpose {
    :cloud(_) if lost.good > 0 => "{notice}: {dropped}, and {lost.good} logged as good now spoiled."
    :cloud(_) => "{notice}: {dropped}."
    _ if lost.seconds <= 0 => notice  // Longer exposures can gain time, since they pause less.
    :log(..) => "{notice} {dropped}."
    :gear | :postponement(_) => "{notice} {time} was lost from what you had planned."
    :site | :obstacle(_) | :new_target | :target(_) | :new_goals(_) | :goal(_) =>
      "{time} of what you had planned no longer fits, and is unassigned."
  }
}
