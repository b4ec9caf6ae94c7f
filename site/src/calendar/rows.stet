// A row for each country, with a bar for each trip there.
import ../commands
import ../countries
import ../hand
import ../rules/trips { Country, Trip }
import ../words
import ./layout
import ./scroll
import ./span { Span }
import ./viewport { runs }

pub view Row(country: Country) {
  <div
    class="lane country-row"
    data-country={country}
    data-hue={layout.country_hue(hand.itinerary.limits, country)}
  >
    <div class="lane-label">
      <span class="code">{country}</span>
      <span class="name">{countries.name_of(country)}</span>
    </div>
    <div class="track">
      for trip in hand.itinerary.trips
          if trip.country == country and scroll.viewport.shows(trip.stay) {
        <Bar trip={trip}/>
      }
    </div>
  </div>
}

view Bar(trip: Trip) {
  live breaches = hand.itinerary.breaches(trip)

  <Span
    days={trip.stay}
    class="trip"
    class.selected={hand.trip?.id == trip.id}
    class.tentative={not trip.is_confirmed}
    class.over={not @breaches.is_empty()}
  >
    <button
      class="plain bar"
      aria-label={words.trip_name(trip)}
      aria-pressed={hand.trip?.id == trip.id}
      on.click={hand.select(trip.id)}
      on.focus={hand.select(trip.id)}
      on.keydown={if hand.trip?.id == trip.id { commands.press(event, commands.trip_commands) }}
    >
      for breach in @breaches key breach.limit.id {
        for run in runs(breach.days) key run.arrive {
          <span
            class="over-days"
            style.left="{share(run.arrive - trip.stay.arrive, trip)}%"
            style.width="{share(run.length(), trip)}%"
          ></span>
        }
      }
      <span class="length">"{trip.stay.length()}"</span>
    </button>
  </Span>
}

fn share(days: Int, trip: Trip) -> F64 { F64(days) * 100.0 / F64(trip.stay.length()) }
