// All of the traveler's trips in a table, including those that are out of the calendar's view.
import fields
import page { Window }
import time { Date }
import extra/data_table { column }
import ./calendar/scroll
import ./countries
import ./desk
import ./hand
import ./rules/days { date_of }
import ./rules/itinerary { Itinerary }
import ./rules/trips { Trip }
import ./words

type Standing = within | over | unchecked

data Row {
  id: Int,
  country: Text,
  arrive: Date,
  dates: Text,
  days: Int,
  booking: Text,
  purpose: Text,
  limits: Text,
  standing: Standing,
}

pub Row is fields.Fields

fn row_of(itinerary: Itinerary, trip: Trip) -> Row {
  over = itinerary.breaches(trip)
    .map(breach => "{words.count_days(breach.days.size)} over {breach.limit.name}")
  is_covered = itinerary.limits.any(limit => limit.covers(trip.country))
  (standing, limits) = if not over.is_empty() {
    (Standing.over, over.join(", "))
  } else if is_covered {
    (Standing.within, Text("Within"))
  } else {
    (Standing.unchecked, Text("None apply"))
  }

  Row {
    id: trip.id,
    country: countries.name_of(trip.country),
    arrive: date_of(trip.stay.arrive),
    dates: words.dates(trip.stay),
    days: trip.stay.length(),
    booking: words.booking(trip),
    purpose: trip.purpose,
    limits,
    standing,
  }
}

pub view TripTable() {
  live rows = hand.saved_itinerary.trips.map(trip => row_of(hand.saved_itinerary, trip))
  live columns = [
    column("country", "Country"),
    column("arrive", "Dates", width: 220),
    column("days", "Days", width: 80, numeric: true),
    column("booking", "Booking", width: 160),
    column("purpose", "Purpose"),
    column("limits", "Limits"),
  ]
  live table =
    data_table.table(@rows, row => "{row.id}", @columns, default_sort: "arrive", is_paged: false)

  <section class="trip-table">
    <h2>"{@rows.size.with_noun("trip", "trips")}"</h2>
    <data_table.Table table={@table} label="Trips">
      view cell(row, field) {
        match field {
          "country" => <button
            class="link"
            aria-label="Show {row.country}, {row.dates}"
            on.click={show(row.id)}
          >
            {row.country}
          </button>
          "arrive" => "{row.dates}"
          "limits" => <span
            class="status"
            class.danger={row.standing == :over}
            class.success={row.standing == :within}
          >
            {row.limits}
          </span>
          else => "{@table.cell_text(row, field)}"
        }
      }
    </data_table.Table>
  </section>
}

fn show(id: Int) {
  trip = desk.traveler?.trip(id) else return
  hand.select(id)
  scroll.bring_into_view(trip.stay.arrive)
  Window.focus("trip-{id}")
}
