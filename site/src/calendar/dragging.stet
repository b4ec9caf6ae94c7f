// A drag in one of the calendar's rows. Nothing is saved until the pointer is let go.
import browser
import page { Window }
import ../desk
import ../hand
import ../rules/days { Day, Stay }
import ../rules/trips { Country, Trip }
import ./grip { Grip }
import ./scroll

// A day can be three pixels wide, so a click that slips by less than this doesn't move anything.
const slip_pixels = 4.0

data Press { trip: Trip, grip: Grip, pointer: Int, x: F64, day: Day }

var press: Press? = none

// If the trips change under a drag, as by Undo or from another tab, the drag is dropped.
task drop_if_overtaken {
  restart on desk.traveler

  cancel()
}

// A second finger, wherever it lands, makes a pinch of what began as a drag.
task drop_if_pinched {
  window.on_pointerdown(event => if is_extra_finger(event) { cancel() }, capture: true)
  await sleep(forever)
}

// A browser calls a finger primary only if no other was down when it landed.
fn is_extra_finger(event: browser.PointerEvent) -> Bool {
  event.pointer_type == "touch" and not event.is_primary
}

// The event has to be from the row's track.
pub fn grab(event: PointerEvent, trip: Trip, grip: Grip) {
  if event.button != 0 or @press is not none { return }
  pointer = browser.event_of(event.handle)?.as<browser.PointerEvent>()
  if pointer is some(own) and is_extra_finger(own) { return }
  @press = Press { trip, grip, pointer: event.id, x: event.x, day: scroll.day_under(event) }
  if grip != :blank { hand.select(trip.id) }
}

pub fn start_drawing(event: PointerEvent, country: Country) {
  day = scroll.day_under(event)
  stay = Stay { arrive: day, depart: day }
  grab(event, Trip { id: desk.new_id(), country, stay, is_confirmed: false }, :blank)
}

pub fn follow(event: PointerEvent) {
  held = copy (@press else return)
  if event.id != held.pointer { return }
  if hand.draft is none and (event.x - held.x).abs() < slip_pixels { return }
  stay = held.grip.drag(held.trip.stay, held.day, scroll.day_under(event))

  // A trip that's drawn in the past has been taken, so there's nothing tentative about it.
  is_confirmed = if held.grip == :blank { stay.arrive < desk.today } else { held.trip.is_confirmed }
  hand.try_out(Trip { ..held.trip, stay, is_confirmed })
}

pub fn release(event: PointerEvent) {
  held = copy (@press else return)
  if event.id != held.pointer { return }
  if copy hand.draft is some(trip) {
    hand.put(trip)
  } else if held.grip == :blank {
    hand.select(none)
  }

  cancel()

  // The arrow keys can then fine-tune it.
  if hand.trip is some(trip) { Window.focus("trip-{trip.id}") }
}

pub fn lose(event: PointerEvent) {
  if event.id == @press?.pointer { cancel() }
}

// Returns whether there was a drag to cancel.
pub fn cancel() -> ignorable Bool {
  hand.drop_draft()
  @press.take() is not none
}
