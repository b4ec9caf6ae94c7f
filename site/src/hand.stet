// The trip that's in hand, and all that follows from it.
import widgets/toasts
import ./calendar/scroll
import ./desk
import ./example { spoiling_trip_id }
import ./rules/advice { Longest, Opening }
import ./rules/booking { Refusal }
import ./rules/days { Day, Stay, last_day }
import ./rules/itinerary { Itinerary }
import ./rules/limits { longest_period }
import ./rules/pushing { Push }
import ./rules/roster { Traveler }
import ./rules/scene { Return, Scene }
import ./rules/trips { Trip }
import ./words

pub type VisitLength = Int where 1 <= it <= longest_period, "Enter from 1 to 3,653 days."

// A first visit opens on the trip that shows what the page is for.
var selected_id: Int? = if desk.is_first_visit { spoiling_trip_id } else { none }

// How long the return is to be. With none, it's as long as the trip.
pub var return_length: VisitLength? = none

// The trip as it is in the middle of a drag, which hasn't been saved.
pub var draft: Trip? = none

// With no travelers, the page draws no calendar, but a scene still has to be of someone. This one
// has no trips, so nothing is in hand, and it's never shown or saved.
const nobody = Traveler { id: 0, name: "" }

// A drag leaves the first two of these as they are.
live at_rest: Scene = Scene(desk.traveler else nobody)
live holding: Scene = @at_rest.holding(@selected_id)
live scene: Scene = @holding.dragging(@draft)

// The open traveler's trips as they're saved, as they're drawn, and without the one in hand.
pub live saved_itinerary: Itinerary = @at_rest.itinerary
pub live itinerary: Itinerary = @scene.itinerary
pub live others: Itinerary = @scene.others

pub live trip: Trip? = @scene.trip()
pub live pushed: List<Push> = @scene.pushed()
pub live longest: Longest? = @scene.longest()
pub live over_anyway: List<Trip> = @scene.over_anyway()
pub live next_room: Opening? = @scene.next_room(desk.today)
pub live soonest_return: Return? = @scene.soonest_return(desk.today)

// The trip in hand, unless it's being dragged. Its dates aren't saved then, so a change has to
// wait.
pub live resting_trip: Trip? = if @draft is none { @trip } else { none }

pub live wanted_return: Return? = if @trip is some(trip) {
  @scene.return_for(@return_length else trip.stay.length(), desk.today)
} else {
  none
}

// The trip that's being dragged stays in hand until it's let go.
pub fn select(id: Int?) {
  if @draft is not none { return }
  if id != @selected_id { @return_length = none }
  @selected_id = id
}

pub fn set_return_length(length: VisitLength?) { @return_length = length }

pub fn try_out(moved: Trip) {
  select(moved.id)
  @draft = moved
}

pub fn drop_draft() { @draft = none }

// Saves a trip in place of the one that it was made from, if any, and takes it in hand.
pub fn replace(seen: Trip?, changed: Trip) {
  desk.change_traveler(it => it.replace_trip(seen, changed))
  show(changed.id, changed.stay)
}

// The same, for a change to the trip as the calendar has it.
pub fn put(changed: Trip) {
  replace(desk.traveler?.trip(changed.id), changed) catch _ {
    toasts.show("Another tab has changed that trip, so your change wasn't saved.")
  }
}

fn show(id: Int, stay: Stay) {
  select(id)
  if not scroll.viewport.shows(stay) { scroll.bring_into_view(stay.arrive) }
}

pub fn set_confirmed(is_confirmed: Bool) {
  held = copy (@resting_trip else return)
  put(Trip { ..held, is_confirmed })
}

pub fn shift(days: Int) {
  held = copy (@resting_trip else return)
  put(held.on(held.stay.moved_to(held.stay.arrive + days)))
}

pub fn stretch(days: Int) {
  held = copy (@resting_trip else return)
  put(held.leaving_on((held.stay.depart + days).clamp(held.stay.arrive, last_day)))
}

pub fn delete() {
  held = copy (@resting_trip else return)
  desk.change_traveler(it => it.remove_trip(held.id))
  toasts.show("Deleted {words.trip_name(held)}.")
}

// Gives the trip in hand the dates of its longest stay.
pub fn reschedule(stay: Stay) {
  claim never uses Traveler.put_trip except [booking.reschedule, Scene.dragging]

  id = @resting_trip?.id else return
  take_offer(id, stay, (edit it, today) => booking.reschedule(edit it, id, stay, today))
}

// Moves the trip in hand to the next room for it.
pub fn move_to(stay: Stay) {
  claim never uses Traveler.put_trip except [booking.move_trip, Scene.dragging]

  id = @resting_trip?.id else return
  take_offer(id, stay, (edit it, today) => booking.move_trip(edit it, id, stay, today))
}

// Adds a tentative trip to the same country.
pub fn pencil_in(stay: Stay) {
  claim never uses Traveler.put_trip except [booking.pencil_in, Scene.dragging]

  country = copy (@resting_trip?.country else return)
  id = desk.new_id()
  take_offer(id, stay, (edit it, today) => booking.pencil_in(edit it, id, country, stay, today))
}

fn take_offer(id: Int, stay: Stay, book: pure fn(edit Traveler, Day) fails Refusal) {
  desk.check_the_date()
  today = desk.today
  desk.change_traveler(it => book(edit it, today)) catch refusal {
    toasts.show(match refusal {
      :no_room => "Another tab has changed the trips, and there's no longer room for that stay."
      :too_late => "That would change days that have passed, so it wasn't saved."
    })

    return
  }

  show(id, stay)
}
