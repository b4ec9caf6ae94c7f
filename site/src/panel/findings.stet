// What's wrong with a trip, and what it does to others.
import icons { Icon }
import ../calendar/scroll
import ../countries
import ../hand
import ../rules/itinerary { days_under_permit }
import ../rules/pushing { Push }
import ../rules/trips { Trip }
import ../words

pub view Verdict(trip: Trip) {
  live breaches = hand.itinerary.breaches(trip)
  live is_covered = hand.itinerary.limits.any(limit => limit.covers(trip.country))

  <ul class="findings verdict">
    for breach in @breaches key breach.limit.id {
      <li class="bad">
        <Icon name={icons.octagon_alert}/>{words.days_over(breach.limit, breach.days)}
      </li>
    }
    if not @is_covered {
      <li><Icon name={icons.info}/>"No limit covers {countries.name_of(trip.country)}"</li>
    } else if @breaches.is_empty() {
      <li class="good"><Icon name={icons.circle_check}/>"Within its own limits on every day"</li>
    }
    for limit in hand.itinerary.limits {
      days = days_under_permit(limit, trip)
      if days > 0 {
        <li>
          <Icon name={icons.stamp}/>"{words.count_days(days)} under a permit for {limit.name}"
        </li>
      }
    }
    for other in hand.itinerary.clashes(trip) {
      <li><Icon name={icons.layers}/>"Overlaps {words.trip_name(other)}"</li>
    }
  </ul>
}

pub view Pushed() {
  <section class="pushed">
    <h3>"Later trips that it pushes over"</h3>
    if hand.pushed.is_empty() { <p class="muted">"None"</p> }
    for push in hand.pushed.sorted_by(push => push.days[0]) key (push.other.id, push.limit.id) {
      <TripCard trip={push.other}>
        <small>"{words.booking(push.other)} · {words.days_over(push.limit, push.days)}"</small>
        if was_over(push) { <small>"It's over even without this trip."</small> }
      </TripCard>
    }
  </section>
}

fn was_over(push: Push) -> Bool {
  hand.others.breaches(push.other).any(breach => breach.limit.id == push.limit.id)
}

// A trip that's in trouble. Pressing it takes that trip in hand.
pub view TripCard(trip: Trip, children: view()) {
  <button
    class="plain trip-card"
    on.click={
      hand.select(trip.id)
      scroll.bring_into_view(trip.stay.arrive)
    }
  >
    <b>{words.trip_name(trip)}</b>
    children()
  </button>
}
