// What the panel shows while no trip is in hand.
import icons { Icon }
import ../desk
import ../hand
import ../rules/roster { Traveler }
import ../words
import ./findings { TripCard }

pub view Overview() {
  traveler = desk.traveler else return

  <Standing traveler={traveler}/>
  <NextTrip traveler={traveler}/>
  <section>
    <h3>"On the calendar"</h3>
    <ul class="findings muted">
      <li><Icon name={icons.pencil_line}/>"Drag along a row to draw a trip."</li>
      <li>
        <Icon name={icons.move_horizontal}/>
        "Drag a trip, or one of its ends, to see what it pushes over."
      </li>
      <li><Icon name={icons.crosshair}/>"Point at a strip to read any date."</li>
      <li><Icon name={icons.hand}/>"Drag the months to look further."</li>
    </ul>
  </section>
}

view Standing(traveler: Traveler) {
  live over = hand.itinerary.trips
    .filter(trip => not hand.itinerary.breaches(trip).is_empty())
    .sorted_by(trip => trip.stay.arrive)

  <section class="overview">
    <h2>{traveler.name}</h2>
    if traveler.limits.is_empty() {
      <p class="why">"There are no limits yet, so nothing is being checked."</p>
    } else if @over.is_empty() {
      <ul class="findings">
        <li class="good"><Icon name={icons.circle_check}/>"No trip is over a limit"</li>
      </ul>
    } else {
      <h3>"{@over.size.with_noun("trip is", "trips are")} over a limit"</h3>
    }
    for trip in @over {
      <TripCard trip={trip}>
        for breach in hand.itinerary.breaches(trip) key breach.limit.id {
          <small>{words.days_over(breach.limit, breach.days)}</small>
        }
      </TripCard>
    }
  </section>
}

view NextTrip(traveler: Traveler) {
  live next =
    traveler.trips.filter(trip => trip.stay.depart >= desk.today).min_by(trip => trip.stay.arrive)

  if @next is some(trip) {
    days_to_go = trip.stay.arrive - desk.today
    <section class="next">
      <h3>
        if days_to_go > 0 { "Next trip" } else { "Away now" }
      </h3>
      <p><b>{words.trip_name(trip)}</b></p>
      <p class="why">
        if days_to_go > 0 {
          "It begins in {words.count_days(days_to_go)}."
        } else {
          "Today is day {1 - days_to_go} of {trip.stay.length()}."
        }
      </p>
    </section>
  }
}
