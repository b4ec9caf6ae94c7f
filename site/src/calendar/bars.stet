// The trips' bars in a row, and which of them a press lands on.
//
// A press goes to whatever is drawn on top. From the top down, that's:
// 1. The bars, in the order of their Stack. The one in hand may have handles inside it.
// 2. The handles outside the bar in hand.
// 3. The handles outside the other bars.
//
// bars.css makes those three layers, and `gripped_by` asks the browser what's on top.
import browser
import ../commands
import ../desk
import ../hand
import ../rules/days { Stay }
import ../rules/trips { Country, Trip }
import ../words
import ./grip { Grip }
import ./scroll
import ./span { Span }
import ./viewport { runs }

// A country's trips that are in view, from the bottom up. Each bar is drawn over those before it.
type Stack { trips: List<Trip> }

fn Stack.new(country: Country) -> Stack {
  trips = hand.itinerary.trips
    .filter(trip => trip.country == country and scroll.viewport.shows(trip.stay))
    .sorted_by(trip => place_in_stack(trip))
  Stack { trips }
}

// A shorter trip lies over a longer one, and so does the later of two of one length. That goes by
// the saved dates, so that a drag doesn't reorder them. A trip that's still being drawn has none,
// and goes on top.
fn place_in_stack(trip: Trip) -> (Bool, Int, Int) {
  saved = desk.traveler?.trip(trip.id)
  is_new = saved is none
  stay = saved?.stay else trip.stay
  (is_new, -stay.length(), stay.arrive)
}

// From the first to the last of a trip's days that no other bar is drawn over.
fn Stack.uncovered(self, trip: Trip) -> Stay? {
  above = @trips[(try @trips.find(trip)) + 1..]
  var arrive: Int = trip.stay.arrive, depart: Int = trip.stay.depart
  while above.first_where(other => other.stay.has(arrive)) is some(other) {
    arrive = other.stay.depart + 1
  }

  while above.first_where(other => other.stay.has(depart)) is some(other) {
    depart = other.stay.arrive - 1
  }

  if arrive <= depart { Stay { arrive, depart } } else { none }
}

// How many free days lie before a trip's bar and after it, or none if no bar is on that side.
fn Stack.room_around(self, trip: Trip) -> (Int?, Int?) {
  (arrive, depart) = (trip.stay.arrive, trip.stay.depart)
  earlier = @trips.filter(other => other.stay.arrive < arrive)
  later = @trips.filter(other => other.stay.depart > depart)
  (
    earlier.map(other => max(arrive - other.stay.depart - 1, 0)).min(),
    later.map(other => max(other.stay.arrive - depart - 1, 0)).min(),
  )
}

// A browser aims a touch at whichever small button is near, even if the finger is on another. So
// its aim counts only if the press itself is on no trip.
pub fn gripped_by(event: PointerEvent) -> (Trip, Grip)? {
  pressed = document.element_from_point(event.client_x, event.client_y)
  aimed_at = browser.event_of(event.handle)?.target?.as<browser.Element>()
  part = try (pressed?.closest("[data-grip]") else aimed_at?.closest("[data-grip]"))
  id = try part.closest("[data-trip]")?.get_attribute("data-trip")?.to_int()
  (try desk.traveler?.trip(id), try Grip.from_name(try part.get_attribute("data-grip")))
}

pub view Bars(country: Country) {
  live stack = Stack(country)

  for trip in @stack.trips {
    <Bar trip={trip}>
      view inner_handles() { <InnerHandles trip={trip} stack={@stack}/> }
    </Bar>
  }
}

// The inner handles come as a view, so that only the bar in hand depends on the other trips. Giving
// the stack to every bar made a drag a quarter slower, in a row of 1,000 trips.
view Bar(trip: Trip, inner_handles: view()) {
  live breaches = hand.itinerary.breaches(trip)
  live is_selected = hand.trip?.id == trip.id

  <Span
    days={trip.stay}
    class="trip"
    class.pushed-over={hand.pushed.any(push => push.other.id == trip.id)}
    class.selected={@is_selected}
    class.tentative={not trip.is_confirmed}
    class.over={not @breaches.is_empty()}
    data-trip="{trip.id}"
    data-grip={Grip.whole.name}
    // The press has taken the trip in hand, and a tap's click could go to the bar beside it.
    on.touchend={event.prevent_default()}
  >
    <span class="handle arrival" data-grip={Grip.arrival.name}></span>
    <span class="handle departure" data-grip={Grip.departure.name}></span>
    <button
      id="trip-{trip.id}"
      class="plain bar"
      aria-label={words.trip_name(trip)}
      data-tip={if @is_selected { none } else { words.trip_name(trip) }}
      aria-pressed={@is_selected}
      on.click={hand.select(trip.id)}
      on.keydown={commands.press_on_trip(event, trip.id)}
    >
      for breach in @breaches key breach.limit.id {
        for run in runs(breach.days) key run.arrive {
          <span
            class="over-days"
            style.left="{share(run.arrive - trip.stay.arrive, trip.stay)}%"
            style.width="{share(run.length(), trip.stay)}%"
          ></span>
        }
      }
      <span class="length">"{trip.stay.length()}"</span>
    </button>
    if @is_selected { inner_handles() }
  </Span>
}

// A handle gives way to any bar that's beside it, so the trip in hand makes up for that with a
// handle inside its own bar. bars.css works out how wide, from the room that's left outside.
view InnerHandles(trip: Trip, stack: Stack) {
  showing = stack.uncovered(trip) else return
  (before, after) = stack.room_around(trip)

  <span
    class="inner-handles"
    style.left="{share(showing.arrive - trip.stay.arrive, trip.stay)}%"
    style.width="{share(showing.length(), trip.stay)}%"
  >
    if before is some(days) {
      <span
        class="arrival"
        style.--room="{share(days, showing)}%"
        data-grip={Grip.arrival.name}
      ></span>
    }
    if after is some(days) {
      <span
        class="departure"
        style.--room="{share(days, showing)}%"
        data-grip={Grip.departure.name}
      ></span>
    }
  </span>
}

fn share(days: Int, whole: Stay) -> F64 { F64(days) * 100.0 / F64(whole.length()) }
