// A row for each country, with a bar for each trip there.
import ../commands
import ../countries
import ../hand
import ../rules/trips { Country, Trip }
import ../words
import ./dragging
import ./grip { Grip }
import ./guides { Caption }
import ./layout
import ./scroll
import ./span { Span }
import ./viewport { runs }

pub view Row(country: Country) {
  live is_bare = hand.itinerary.trips.all(trip => trip.country != country)

  live permits = layout.permit_lines(hand.saved.limits, country, scroll.viewport)

  // Shorter trips come later, so that a long one can't cover them.
  live trips = hand.itinerary.trips
    .filter(trip => trip.country == country and scroll.viewport.shows(trip.stay))
    .sorted_by(trip => -(hand.saved.trip(trip.id)?.stay.length() else 0))

  // A bar hears a press first, and leaves this for the track, which knows what date is under it.
  var gripped: (Trip, Grip)? = none

  fn press(event: PointerEvent) {
    match @gripped.take() {
      some((trip, grip)) => dragging.grab(event, trip, grip)
      none => dragging.start_drawing(event, country)
    }
  }

  // A bar loses a finger too, when the track takes it over, and the drag goes on.
  fn lose_capture(event: PointerEvent) {
    if event.target_is_self { dragging.lose(event) }
  }

  <div
    class="lane country-row"
    data-country={country}
    data-hue={layout.country_hue(hand.itinerary.limits, country)}
  >
    <div class="lane-label">
      <span class="code">{country}</span>
      <span class="name">{countries.name_of(country)}</span>
    </div>
    <div
      class="track"
      on.pointerdown={press(event)}
      on.pointermove={dragging.follow(event)}
      on.pointerup={dragging.release(event)}
      on.pointercancel={dragging.lose(event)}
      on.lostpointercapture={lose_capture(event)}
    >
      for i, permit in @permits key i {
        <div class="permit">
          <Span days={permit.days}/>
          <Caption beside={permit.days}>
            "Permit, {words.dates(permit.days)} · {permit.limit_name}"
          </Caption>
        </div>
      }
      for trip in @trips { <Bar trip={trip} on.grip={@gripped = (trip, value)}/> }
      if @is_bare {
        <span class="hint">"Drag along this row to draw a trip"</span>
      }
    </div>
  </div>
}

view Bar(trip: Trip, on.grip: Grip) {
  live breaches = hand.itinerary.breaches(trip)
  live is_selected = hand.trip?.id == trip.id

  <Span
    days={trip.stay}
    class="trip"
    class.pushed-over={hand.pushed.any(push => push.other.id == trip.id)}
    class.selected={@is_selected}
    class.tentative={not trip.is_confirmed}
    class.over={not @breaches.is_empty()}
  >
    <span class="handle arrival" on.pointerdown={on.grip(:arrival)}></span>
    <span class="handle departure" on.pointerdown={on.grip(:departure)}></span>
    <button
      id="trip-{trip.id}"
      class="plain bar"
      aria-label={words.trip_name(trip)}
      data-tip={if @is_selected { none } else { words.trip_name(trip) }}
      aria-pressed={@is_selected}
      on.click={hand.select(trip.id)}
      on.pointerdown={on.grip(:whole)}
      on.keydown={commands.press_on_trip(event, trip.id)}
    >
      for breach in @breaches key breach.limit.id {
        for run in runs(breach.days) key run.arrive {
          <span
            class="over-days"
            style.left="{share(run.arrive - trip.stay.arrive, trip)}%"
            style.width="{share(run.length(), trip)}%"
          ></span>
        }
      }
      <span class="length">"{trip.stay.length()}"</span>
    </button>
  </Span>
}

fn share(days: Int, trip: Trip) -> F64 { F64(days) * 100.0 / F64(trip.stay.length()) }
