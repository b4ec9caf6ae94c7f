// The lanes under the trips, which lay the longest stay and the earliest return out on the dates.
import ../hand { Return }
import ../rules/advice { Longest }
import ../rules/days { Stay }
import ../rules/trips { Trip }
import ../words
import ./layout
import ./scroll
import ./span { Span }

pub view Guides() {
  live hue = hand.trip.map(trip => layout.country_hue(hand.saved.limits, trip.country)) else 0

  <div class="guides" data-hue={@hue}>
    <Guide title="Longest stay" class="reach-guide">
      if hand.trip is some(trip) and hand.longest is some(longest) {
        <Reach trip={trip} longest={longest}/>
      } else if hand.saved.trips.is_empty() {
        <span class="hint">"Add a country, and drag along its row"</span>
      } else {
        <span class="hint">"Pick up a trip, or draw one in a row above"</span>
      }
    </Guide>
    <Guide title="Earliest return" class="return-guide">
      if hand.trip is some(trip) and hand.soonest_return is some(soonest) {
        <Wait trip={trip} soonest={soonest}/>
      }
    </Guide>
  </div>
}

view Guide(title: Str, children: view(), ...div) {
  <div class="lane guide" ...>
    <div class="lane-label">{title}</div>
    <div class="track">children()</div>
  </div>
}

view Reach(trip: Trip, longest: Longest) {
  live allowed_until = longest.stay?.depart else (trip.stay.arrive - 1)

  if longest.stay is some(stay) { <Span days={stay} class="reach"/> }
  if @allowed_until < trip.stay.depart {
    <Span days={Stay { ..trip.stay, arrive: @allowed_until + 1 }} class="too-long"/>
  }
  <Caption beside={Stay { ..trip.stay, depart: max(trip.stay.depart, @allowed_until) }}>
    {words.longest(longest)}
  </Caption>
}

view Wait(trip: Trip, soonest: Return) {
  if soonest.opening is :at(stay) {
    <Span days={Stay { arrive: trip.stay.depart, depart: stay.arrive }} class="wait"/>
    <Span days={stay} class="return-pin"/>
    <Caption beside={stay}>{words.opening(soonest.opening)}</Caption>
  } else {
    <Caption beside={trip.stay}>{words.opening(soonest.opening)}</Caption>
  }
}

// Words that follow some days, and slide back over them sooner than leave the view.
view Caption(beside: Stay, children: view()) {
  <div class="caption">
    <span style.flex-basis="{scroll.viewport.left(beside.depart + 1).clamp(0.0, 100.0)}%"></span>
    <b>children()</b>
  </div>
}
