// A row for each country, with its permits and its trips' bars.
import ../countries
import ../hand
import ../rules/trips { Country }
import ../words
import ./bars { Bars }
import ./dragging
import ./guides { Caption }
import ./layout
import ./scroll
import ./span { Span }

pub view Row(country: Country) {
  live is_bare = hand.itinerary.trips.all(trip => trip.country != country)

  live permits = layout.permit_lines(hand.saved_itinerary.limits, country, scroll.viewport)

  fn press(event: PointerEvent) {
    match bars.gripped_by(event) {
      some((trip, grip)) => dragging.grab(event, trip, grip)
      none => dragging.start_drawing(event, country)
    }
  }

  // A bar loses a finger too, when the track takes it over, and the drag goes on.
  fn lose_capture(event: PointerEvent) {
    if event.target_is_self { dragging.lose(event) }
  }

  <div
    class="lane country-row"
    data-country={country}
    data-hue={layout.country_hue(hand.itinerary.limits, country)}
  >
    <div class="lane-label">
      <span class="code">{country}</span>
      <span class="name">{countries.name_of(country)}</span>
    </div>
    <div
      class="track"
      on.pointerdown={press(event)}
      on.pointermove={dragging.follow(event)}
      on.pointerup={dragging.release(event)}
      on.pointercancel={dragging.lose(event)}
      on.lostpointercapture={lose_capture(event)}
    >
      for i, permit in @permits key i {
        <div class="permit">
          <Span days={permit.days}/>
          <Caption beside={permit.days}>
            "Permit, {words.dates(permit.days)} · {permit.limit_name}"
          </Caption>
        </div>
      }
      <Bars country={country}/>
      if @is_bare {
        <span class="hint">"Drag along this row to draw a trip"</span>
      }
    </div>
  </div>
}
