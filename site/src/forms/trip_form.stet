// The form for a trip, for when its dates are easier to type than to draw.
import time { Date }
import unicode
import ../countries
import ../desk
import ../hand
import ../rules/days { Stay, date_of }
import ../rules/trips { Trip }
import ./country_field { CountryField }
import ./dates { read_day }
import ./editor
import ./frame { Frame }
import ./mistake { Mistake, overtaken }

data Draft {
  country: Text = "",
  arrive: Date? = none,
  depart: Date? = none,
  purpose: Text = "",
  is_confirmed: Bool = false,
}

fn draft_of(trip: Trip) -> Draft {
  Draft {
    country: countries.name_of(trip.country),
    arrive: date_of(trip.stay.arrive),
    depart: date_of(trip.stay.depart),
    purpose: trip.purpose,
    is_confirmed: trip.is_confirmed,
  }
}

fn Draft.trip(self, id: Int) -> Trip {
  country = countries.named(@country)
    else fail Mistake { advice: "Choose a country from the list." }
  arrive = read_day(@arrive, "The arrival")
    else fail Mistake { advice: "Enter the date of arrival." }
  depart = read_day(@depart, "The departure")
    else fail Mistake { advice: "Enter the date of departure." }
  if depart < arrive {
    fail Mistake { advice: "The departure can't be before the arrival." }
  }

  stay = Stay { arrive, depart }
  Trip { id, country, stay, is_confirmed: @is_confirmed, purpose: unicode.trim(@purpose) }
}

pub view TripForm(original: Trip?) {
  var draft = original.map(trip => draft_of(trip)) else Draft {}
  var seen = original
  var mistake: Mistake? = none

  fn save() {
    trip = @draft.trip(original?.id else desk.new_id()) catch found {
      @mistake = found
      return
    }

    hand.replace(copy @seen, trip) catch _ {
      (@seen, @mistake) = (desk.traveler?.trip(trip.id), overtaken)
      return
    }

    editor.close()
  }

  <Frame
    title={if original is none { "New trip" } else { "Edit the trip" }}
    mistake={@mistake}
    on.save={save()}
  >
    <label>
      "Country"
      <CountryField
        aria-label="Country"
        text={edit @draft.country}
        on.choose={@draft.country = countries.name_of(value)}
      />
    </label>
    <div class="pair">
      <label>"Arrives" <input type="date" value={edit @draft.arrive}/></label>
      <label>"Departs" <input type="date" value={edit @draft.depart}/></label>
    </div>
    <label>"Purpose" <input placeholder="Optional" value={edit @draft.purpose}/></label>
    <label>
      <input type="checkbox" checked={edit @draft.is_confirmed}/>"This trip is confirmed"
    </label>
  </Frame>
}
