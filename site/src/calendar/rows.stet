// A row for each country, with a bar for each trip there.
import browser
import ../commands
import ../countries
import ../hand
import ../rules/days { Stay }
import ../rules/trips { Country, Trip }
import ../words
import ./dragging
import ./grip { Grip }
import ./guides { Caption }
import ./layout
import ./scroll
import ./span { Span }
import ./viewport { runs }

pub view Row(country: Country) {
  live is_bare = hand.itinerary.trips.all(trip => trip.country != country)

  live permits = layout.permit_lines(hand.saved.limits, country, scroll.viewport)

  // Each bar is drawn over those before it, so shorter trips come later. A drag doesn't reorder
  // them.
  live trips = hand.itinerary.trips
    .filter(trip => trip.country == country and scroll.viewport.shows(trip.stay))
    .sorted_by(trip => match hand.saved.trip(trip.id) {
      some(saved) => (-saved.stay.length(), Int(saved.stay.arrive))
      none => (0, 0)
    })

  fn press(event: PointerEvent) {
    match gripped_by(event) {
      some((trip, grip)) => dragging.grab(event, trip, grip)
      none => dragging.start_drawing(event, country)
    }
  }

  // A bar loses a finger too, when the track takes it over, and the drag goes on.
  fn lose_capture(event: PointerEvent) {
    if event.target_is_self { dragging.lose(event) }
  }

  <div
    class="lane country-row"
    data-country={country}
    data-hue={layout.country_hue(hand.itinerary.limits, country)}
  >
    <div class="lane-label">
      <span class="code">{country}</span>
      <span class="name">{countries.name_of(country)}</span>
    </div>
    <div
      class="track"
      on.pointerdown={press(event)}
      on.pointermove={dragging.follow(event)}
      on.pointerup={dragging.release(event)}
      on.pointercancel={dragging.lose(event)}
      on.lostpointercapture={lose_capture(event)}
    >
      for i, permit in @permits key i {
        <div class="permit">
          <Span days={permit.days}/>
          <Caption beside={permit.days}>
            "Permit, {words.dates(permit.days)} · {permit.limit_name}"
          </Caption>
        </div>
      }
      for trip in @trips {
        <Bar trip={trip}>
          view inner_handles() { <InnerHandles trip={trip} row={@trips}/> }
        </Bar>
      }
      if @is_bare {
        <span class="hint">"Drag along this row to draw a trip"</span>
      }
    </div>
  </div>
}

// A browser aims a touch at whichever small button is near, even if the finger is on another. So
// its aim counts only if the press itself is on no trip.
fn gripped_by(event: PointerEvent) -> (Trip, Grip)? {
  pressed = document.element_from_point(event.client_x, event.client_y)
  aimed_at = browser.event_of(event.handle)?.target?.as<browser.Element>()
  part = try (pressed?.closest("[data-grip]") else aimed_at?.closest("[data-grip]"))
  id = try part.closest("[data-trip]")?.get_attribute("data-trip")?.to_int()
  (try hand.saved.trip(id), try Grip.from_name(try part.get_attribute("data-grip")))
}

view Bar(trip: Trip, inner_handles: view()) {
  live breaches = hand.itinerary.breaches(trip)
  live is_selected = hand.trip?.id == trip.id

  <Span
    days={trip.stay}
    class="trip"
    class.pushed-over={hand.pushed.any(push => push.other.id == trip.id)}
    class.selected={@is_selected}
    class.tentative={not trip.is_confirmed}
    class.over={not @breaches.is_empty()}
    data-trip="{trip.id}"
    data-grip={Grip.whole.name}
    // The press has taken the trip in hand, and a tap's click could go to the bar beside it.
    on.touchend={event.prevent_default()}
  >
    <span class="handle arrival" data-grip={Grip.arrival.name}></span>
    <span class="handle departure" data-grip={Grip.departure.name}></span>
    <button
      id="trip-{trip.id}"
      class="plain bar"
      aria-label={words.trip_name(trip)}
      data-tip={if @is_selected { none } else { words.trip_name(trip) }}
      aria-pressed={@is_selected}
      on.click={hand.select(trip.id)}
      on.keydown={commands.press_on_trip(event, trip.id)}
    >
      for breach in @breaches key breach.limit.id {
        for run in runs(breach.days) key run.arrive {
          <span
            class="over-days"
            style.left="{share(run.arrive - trip.stay.arrive, trip.stay)}%"
            style.width="{share(run.length(), trip.stay)}%"
          ></span>
        }
      }
      <span class="length">"{trip.stay.length()}"</span>
    </button>
    if @is_selected { inner_handles() }
  </Span>
}

// A handle gives way to any bar that's beside it, so the trip in hand makes up for that with a
// handle inside its own bar. trips.css works out how wide, from the room that's left outside.
view InnerHandles(trip: Trip, row: [Trip]) {
  showing = layout.uncovered(trip, row) else return
  (before, after) = layout.room_around(trip, row)

  <span
    class="inner-handles"
    style.left="{share(showing.arrive - trip.stay.arrive, trip.stay)}%"
    style.width="{share(showing.length(), trip.stay)}%"
  >
    if before is some(days) {
      <span
        class="arrival"
        style.--room="{share(days, showing)}%"
        data-grip={Grip.arrival.name}
      ></span>
    }
    if after is some(days) {
      <span
        class="departure"
        style.--room="{share(days, showing)}%"
        data-grip={Grip.departure.name}
      ></span>
    }
  </span>
}

fn share(days: Int, whole: Stay) -> F64 { F64(days) * 100.0 / F64(whole.length()) }
