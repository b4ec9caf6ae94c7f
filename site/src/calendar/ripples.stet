// A curve from the trip in hand to each trip that it pushes over.
import ../hand
import ../rules/trips { Country, Trip }
import ./layout
import ./scroll

// The picture lies over the rows. Its units are a day across and a plain row down.
pub view Ripples(countries: [Country]) {
  live heights = countries.map(
    country => layout.row_height(hand.saved_itinerary.limits, country, scroll.viewport)
  )

  fn middle_of_row(trip: Trip) -> F64 {
    @heights[..countries.find(trip.country) else 0].sum() + 0.5
  }

  fn curve(from: Trip, to: Trip) -> Text {
    (x1, y1) = (from.stay.depart + 1 - scroll.viewport.first, middle_of_row(from))
    (x2, y2) = (to.stay.arrive - scroll.viewport.first, middle_of_row(to))
    halfway = (x1 + x2) / 2
    "M{x1} {y1}C{halfway} {y1} {halfway} {y2} {x2} {y2}"
  }

  if hand.trip is some(trip) and not hand.pushed.is_empty() {
    <div class="ripples" aria-hidden="true">
      <svg viewBox="0 0 {scroll.viewport.span()} {@heights.sum()}" preserveAspectRatio="none">
        for push in hand.pushed key (push.other.id, push.limit.id) {
          <path d={curve(trip, push.other)}/>
        }
      </svg>
    </div>
  }
}
