// The forms for what became of a night: the exposures that she took, and the clouds.
part of forms

pub fn log(current: Plan, cell: Cell, title: Str, now: Instant) -> Form {
  Outcome { good, spoiled, exposure } = current.offer(cell, now)
  Form {
    purpose: :log(cell, now),
    title,
    fields: [
      Field {
        label: "Taken",
        hint: "All of this night's exposures, good or not",
        default: "{good + spoiled}",
      },
      Field { label: "Spoiled", hint: "How many of those you won't use", default: "{spoiled}" },
      exposure_field(exposure),
    ],
  }
}

fn Form.count_at(self, field: Size) -> Size? { Size.of(try @answer(field).to_int()) }

fn Form.apply_log(self, edit draft: Plan, cell: Cell, asked: Instant, now: Instant) -> Text {
  taken = @count_at(0) else fail invalid(0, "Give a whole number of exposures.")
  spoiled = @count_at(1) else fail invalid(1, "Give a whole number of exposures.")
  if spoiled > taken { fail invalid(1, "Give from 0 to the number taken.") }

  outcome = Outcome { good: taken - spoiled, spoiled, exposure: @exposure_at(2) }
  draft.log(NightSky(draft.site, cell.night), cell.row, outcome, now, asked) catch refusal {
    room = "fit in the dark time so far when it was in view"
    fail invalid(0, match refusal {
      :night_to_come => "That night hasn't come yet."
      :too_many_good(count) =>
        "Only {count} good exposures {room}, apart from clouds and other logs."
      :too_many_taken(count) => "Only {count} exposures {room}, apart from other logs."
    })
  }

  to_go = notation.duration(draft.remaining(cell.row))
  var notice = "Logged {outcome.good} good and {spoiled} spoiled. {to_go} to go."
  missed = draft.count_missed(each => each == cell)
  if missed > 0 { notice.add(" {missed} missed.") }

  notice
}

pub fn cloud(night: Night, title: Str) -> Form {
  Form {
    purpose: :cloud(night),
    title,
    fields: [
      Field { label: "From", hint: "When they came or are due, such as 22:30", default: "dusk" },
      Field { label: "To", hint: "When they cleared, such as 1:15", default: "dawn" },
    ],
  }
}

fn Form.apply_cloud(self, edit draft: Plan, night: Night, now: Instant, local: Zone) -> Text {
  // If the clocks show a time twice, the longer stretch is the safer guess.
  window = draft.site.window(night)
  unknown = "Give a time that this night has, on the 24-hour clock."
  start = if @answer(0) == "dusk" {
    window.start
  } else {
    notation.parse_clock(@answer(0), window, local).first() else fail invalid(0, unknown)
  }

  end = if @answer(1) == "dawn" {
    window.end
  } else {
    notation.parse_clock(@answer(1), window, local).last() else fail invalid(1, unknown)
  }

  if end <= start {
    fail invalid(1, "Clouds have to end after they start, between noon and noon.")
  }

  draft.add_cloud(Span { start, end }, now)
  "Clouds logged"
}
