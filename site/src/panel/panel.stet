// The panel beside the calendar, which is about the trip in hand, or else the whole traveler.
import icons
import ../calendar/layout
import ../countries
import ../forms/editor
import ../hand
import ../rules/trips { Trip }
import ../tool { Tool }
import ../words
import ./findings { Pushed, Verdict }
import ./offers { EarliestReturn, LongestStay, NextRoom }
import ./overview { Overview }

pub view Panel() {
  <aside class="panel" aria-label="Details">
    if hand.trip is some(trip) { <TripDetails trip={trip} key={trip.id}/> } else { <Overview/> }
  </aside>
}

view TripDetails(trip: Trip) {
  <section class="summary" data-hue={layout.country_hue(hand.saved_itinerary.limits, trip.country)}>
    <header>
      <span class="code">{trip.country}</span>
      <h2>{countries.name_of(trip.country)}</h2>
      <Tool label="Close the trip" icon={icons.x} class="small end" on.click={hand.select(none)}/>
    </header>
    <p class="dates">"{words.dates(trip.stay)} · {words.count_days(trip.stay.length())}"</p>
    if not trip.purpose.is_empty() { <p class="why">{trip.purpose}</p> }
    <Verdict trip={trip}/>
    <div class="actions">
      <label>
        <input
          type="checkbox"
          role="switch"
          checked={trip.is_confirmed}
          on.change={hand.set_confirmed(checked)}
        />
        "Confirmed"
      </label>
      <Tool
        label="Edit the trip"
        icon={icons.pencil}
        class="small end"
        on.click={if hand.resting_trip is some(held) { editor.open(:trip(held)) }}
      />
      <Tool label="Delete the trip" icon={icons.trash_2} class="small" on.click={hand.delete()}/>
    </div>
  </section>
  <Pushed/>
  if hand.longest is some(longest) { <LongestStay trip={trip} longest={longest}/> }
  if hand.next_room is some(opening) { <NextRoom trip={trip} opening={opening}/> }
  if hand.soonest_return is some(soonest) and hand.wanted_return is some(wanted) {
    <EarliestReturn trip={trip} soonest={soonest} wanted={wanted}/>
  }
}
