// The longest stay, the next room and the earliest return, for the trip in hand.
import ../desk
import ../hand { VisitLength }
import ../rules/advice { Longest, Opening }
import ../rules/limits { longest_period }
import ../rules/scene { Return }
import ../rules/trips { Trip }
import ../words

pub view LongestStay(trip: Trip, longest: Longest) {
  <section class="longest">
    <h3>"Longest stay from {words.short_date(trip.stay.arrive)}"</h3>
    <p class="figure">{words.longest(longest)}</p>
    if longest.obstacle is some(obstacle) {
      <p class="why">
        "{if longest.stay is none { "Even a day trip" } else { "One more day" }} would {words.obstacle(obstacle)}."
      </p>
    }
    if longest.has_passed(trip.stay, desk.today) { <p class="why">"That date has passed."</p> }
    for other in hand.over_anyway {
      <p class="why over-anyway">"{words.trip_name(other)} is over however short this stay is."</p>
    }
    if longest.offer(trip.stay, desk.today) is some(stay) {
      <button
        class="small"
        class.primary={stay.depart < trip.stay.depart}
        on.click={hand.reschedule(stay)}
      >
        "{if stay.depart < trip.stay.depart { "Shorten" } else { "Extend" }} to {words.count_days(stay.length())}"
      </button>
    }
  </section>
}

pub view NextRoom(trip: Trip, opening: Opening) {
  <section class="next-room">
    <h3>"Next room for the whole trip"</h3>
    match opening {
      :at(stay) => {
        <p class="figure">{words.dates(stay)}</p>
        <button class="small" on.click={hand.move_to(stay)}>"Move it there"</button>
      }
      :none_by(_) => {
        <p class="figure">{words.opening(opening)}</p>
        <Expiries trip={trip}/>
      }
    }
  </section>
}

pub view EarliestReturn(trip: Trip, soonest: Return, wanted: Return) {
  // The length outlasts this view when its trip is deleted, and Undo brings that back.
  var typed: VisitLength? = hand.return_length

  <section class="return">
    <h3>"Earliest return"</h3>
    <p class="figure">{words.opening(soonest.opening)}</p>
    <p class="why">
      "That's for a visit of {words.count_days(soonest.length)}{on_the_way(soonest.opening)}."
    </p>
    <p class="wanted">
      "To stay "
      <input
        inputmode="numeric"
        aria-label="Days of the return"
        placeholder="{trip.stay.length()}"
        value={edit @typed}
        on.input={hand.set_return_length(@typed)}
      />
      " days: "
      <b>{words.opening(wanted.opening)}</b>
    </p>
    <p class="why refused">"Enter from 1 to {longest_period.with_commas()} days."</p>
    if soonest.opening is :none_by(_) or wanted.opening is :none_by(_) { <Expiries trip={trip}/> }
    if wanted.opening is :at(stay) {
      <button class="small" on.click={hand.pencil_in(stay)}>"Pencil in {words.dates(stay)}"</button>
    }
  </section>
}

// What may be the reason that a search found nothing.
view Expiries(trip: Trip) {
  for limit in hand.saved_itinerary.limits {
    if limit.covers(trip.country) and limit.leave_by is some(last) {
      <p class="why expiry">"{limit.name} expires on {words.full_date(last)}."</p>
    }
  }
}

// A visit may only fit because it shares a day with another trip, and then the days after it won't.
fn on_the_way(opening: Opening) -> Text {
  :at(stay) = opening else return ""
  for other in hand.itinerary.trips {
    if other.stay.arrive == stay.depart { return ", on the way to {words.trip_name(other)}" }
    if other.stay.depart == stay.arrive { return ", straight after {words.trip_name(other)}" }
  }

  ""
}
