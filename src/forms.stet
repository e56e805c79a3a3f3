// The questions that the program asks, and what each set of answers does to the plan.
import ./nights { Darkness, Site }
import ./notation
import ./plan { Plan }
import ./sky { Place }

// A field that's left blank takes its default.
pub data Field { label: Text, hint: Text, default: Text = "", typed: Text = "" }

pub type Purpose = site

// `field` is the position of the one that she should correct.
pub data Invalid { field: Size, message: Text }

pub data Form { purpose: Purpose, title: Text, fields: List<Field>, problem: Invalid? = none }

fn Form.answer(self, field: Size) -> Str {
  typed = @fields[field].typed.trim()
  if typed.is_empty() { @fields[field].default } else { typed }
}

fn invalid(field: Size, message: Str) -> Invalid { Invalid { field, message } }

// Changes the plan as the answers say, and returns what to tell her. After a failure the plan may
// be half changed, so pass a draft.
pub fn Form.apply(self, edit draft: Plan) -> Text {
  match @purpose {
    :site => @apply_site(edit draft)
  }
}

pub fn site(current: Site?) -> Form {
  place = current?.place
  Form {
    purpose: :site,
    title: "Where is your telescope?",
    fields: [
      Field {
        label: "Latitude",
        hint: "Such as 51.5 N, or -33:52",
        default: place.map(it => notation.sided(it.latitude, "N", "S")) else "",
      },
      Field {
        label: "Longitude",
        hint: "Such as 0.1 W, or 151:12. West is negative.",
        default: place.map(it => notation.sided(it.longitude, "E", "W")) else "",
      },
      Field {
        label: "Dark at",
        hint: "Degrees that the Sun is down. 18 is fully dark, and 12 will do in a northern summer.",
        default: notation.decimal(current?.darkness else 18.0, 2),
      },
    ],
  }
}

fn Form.apply_site(self, edit draft: Plan) -> Text {
  latitude =
    notation.parse_latitude(@answer(0)) else fail invalid(0, "A latitude is from 90 S to 90 N.")
  longitude =
    notation.parse_longitude(@answer(1)) else fail invalid(1, "A longitude is from 180 W to 180 E.")
  some(some(darkness)) = notation.parse_degrees(@answer(2)).map(degrees => Darkness.of(degrees))
    else fail invalid(2, "Darkness starts from 6 to 18 degrees down.")

  draft.set_site(Site { place: Place { latitude, longitude }, darkness })
  "Your site is set."
}
