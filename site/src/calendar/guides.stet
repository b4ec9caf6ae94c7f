// The lanes under the trips, which lay what follows from the trip in hand out on the dates.
import ../hand
import ../rules/advice { Longest }
import ../rules/days { Stay }
import ../rules/scene { Return }
import ../rules/trips { Trip }
import ../words
import ./layout
import ./scroll
import ./span { Span }

pub view Guides() {
  live hue =
    hand.trip.map(trip => layout.country_hue(hand.saved_itinerary.limits, trip.country)) else 0

  <div class="guides" data-hue={@hue}>
    <Guide title="Pushes over">
      if hand.trip is some(trip) { <Pushes trip={trip}/> }
    </Guide>
    <Guide title="Longest stay">
      if hand.trip is some(trip) and hand.longest is some(longest) {
        <Reach trip={trip} longest={longest}/>
      } else if hand.saved_itinerary.trips.is_empty() {
        <span class="hint">"Add a country, and drag along its row"</span>
      } else {
        <span class="hint">"Pick up a trip, or draw one in a row above"</span>
      }
    </Guide>
    <Guide title="Earliest return">
      if hand.trip is some(trip) and hand.soonest_return is some(soonest) {
        <Wait trip={trip} soonest={soonest}/>
      }
    </Guide>
  </div>
}

view Guide(title: Str, children: view()) {
  <div class="lane guide">
    <div class="lane-label">{title}</div>
    <div class="track">children()</div>
  </div>
}

// The caption stays by the trip in hand, since those that it spoils may be months out of view.
view Pushes(trip: Trip) {
  live spoiled = hand.others.trips
    .filter(other => hand.pushed.any(push => push.other.id == other.id))
    .sorted_by(other => other.stay.arrive)

  <Caption beside={trip.stay}>
    if @spoiled.first() is some(first) {
      <span class="danger">
        {words.trip_name(first)}
        if @spoiled.size > 1 { ", and {@spoiled.size - 1} more" }
      </span>
    } else {
      <span class="muted">"Nothing"</span>
    }
  </Caption>
}

view Reach(trip: Trip, longest: Longest) {
  live allowed_until = longest.stay?.depart else (trip.stay.arrive - 1)

  if longest.stay is some(stay) { <Span days={stay} class="reach"/> }
  if @allowed_until < trip.stay.depart {
    <Span days={Stay { ..trip.stay, arrive: @allowed_until + 1 }} class="too-long"/>
  }
  <Caption beside={Stay { ..trip.stay, depart: max(trip.stay.depart, @allowed_until) }}>
    {words.longest(longest)}
  </Caption>
}

view Wait(trip: Trip, soonest: Return) {
  if soonest.opening is :at(stay) {
    <Span days={Stay { arrive: trip.stay.depart, depart: stay.arrive }} class="wait"/>
    <Span days={stay} class="return-pin"/>
    <Caption beside={stay}>{words.opening(soonest.opening)}</Caption>
  } else {
    <Caption beside={trip.stay}>{words.opening(soonest.opening)}</Caption>
  }
}

// Words that follow some days, or go before them if there's more room. They never leave the view.
pub view Caption(beside: Stay, children: view()) {
  live start = scroll.viewport.left(beside.arrive).clamp(0.0, 100.0)
  live end = scroll.viewport.left(beside.depart + 1).clamp(0.0, 100.0)
  live goes_before = @end > 70.0 and @start > 100.0 - @end

  <div class="caption" class.before={@goes_before}>
    <span style.flex-basis="{if @goes_before { 100.0 - @start } else { @end }}%"></span>
    <b>children()</b>
  </div>
}
