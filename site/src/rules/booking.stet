// Saving a stay that the page has offered. Since the offer was drawn, another tab may have changed
// the trips, or midnight may have come. So it's checked once more, against the traveler that it's
// about to be saved to.
import ./days { Day, Stay }
import ./meaning { fits, is_clear, is_same_past, is_within }
import ./obstacles { first_obstacle }
import ./offers { leaving_sooner_fits, runs_into_any }
import ./roster { Traveler }
import ./safety { fewer_trips_do_no_harm, no_confirmed_trip_is_spoiled }
import ./trips { Country, Trip }

pub type Refusal = no_room | too_late

pub spec fn has_room(traveler: Traveler, trip: Trip) -> Bool {
  fits(traveler.limits, traveler.other_trips(trip.id), trip)
}

pub spec fn has_room_to_add(traveler: Traveler, country: Country, stay: Stay) -> Bool {
  every id: Int {
    fits(traveler.limits, traveler.trips, Trip { id, country, stay, is_confirmed: false })
  }
}

// Whether saving the trip, in place of any that has its id, would touch only today and later days.
fn is_in_time(traveler: Traveler, trip: Trip, today: Day) -> Bool {
  saved = traveler.trip(trip.id) else return trip.stay.arrive >= today
  saved.country == trip.country and saved.stay.can_become(trip.stay, today)
}

// The harm that pressing an offer's button must never do, in terms of what was saved before it and
// what's saved after.
pub spec fn is_harmless(before: Traveler, after: Traveler, booked: Trip) -> Bool {
  is_within(after.limits, after.trips, booked) and every other in before.trips {
    if other.id != booked.id and other.is_confirmed {
      after.trips.has(other)
        and not other.stay.clashes_with(booked.stay)
        and if is_within(before.limits, before.trips, other) {
          is_within(after.limits, after.trips, other)
        }
    }
  }
}

// What every offer's button promises when it saves: that trip and no other change, no harm, and the
// same past. The buttons differ only in which trip that is, and in when they go ahead.
spec fn is_booked(before: Traveler, after: Traveler, trip: Trip, today: Day) -> Bool {
  if before.is_sound() {
    after.is_sound()
      and after.is_with(before, trip)
      and is_harmless(before, after, trip)
      and is_same_past(before.trips, after.trips, today)
  }
}

// Gives a trip other dates, for Shorten and Extend, which may run into a tentative trip.
pub fn reschedule(edit traveler: Traveler, id: Int, stay: Stay, today: Day) {
  spec before = old traveler
  claim succeeds
    == (before.trip(id) is some(trip)
      and trip.stay.can_become(stay, today)
      and has_room(before, trip.on(stay)))
  claim if fails { identical(traveler, before) }
  claim if succeeds and before.trip(id) is some(trip) {
    is_booked(before, traveler, trip.on(stay), today)
  }

  trip = copy (traveler.trip(id) else fail Refusal.no_room)
  book(edit traveler, trip.on(stay), today)
}

// The same for Move it there, which may not.
pub fn move_trip(edit traveler: Traveler, id: Int, stay: Stay, today: Day) {
  spec before = old traveler
  claim succeeds
    == (before.trip(id) is some(trip)
      and trip.stay.can_become(stay, today)
      and has_room(before, trip.on(stay))
      and is_clear(before.other_trips(id), stay, :next_room))
  claim if fails { identical(traveler, before) }
  claim if succeeds and before.trip(id) is some(trip) {
    is_booked(before, traveler, trip.on(stay), today)
  }

  others = traveler.trips.filter(other => other.id != id)
  if runs_into_any(others, stay, :next_room) { fail Refusal.no_room }
  reschedule(edit traveler, id, stay, today)
}

// Adds a tentative trip, and never replaces one.
pub fn pencil_in(edit traveler: Traveler, id: Int, country: Country, stay: Stay, today: Day) {
  spec before = old traveler
  spec trip = Trip { id, country, stay, is_confirmed: false }
  claim succeeds
    == (before.trip(id) is none
      and stay.arrive >= today
      and fits(before.limits, before.trips, trip)
      and is_clear(before.trips, stay, :return_visit))
  claim if fails { identical(traveler, before) } else { is_booked(before, traveler, trip, today) }

  if traveler.trip(id) is not none { fail Refusal.no_room }
  if runs_into_any(traveler.trips, stay, :return_visit) { fail Refusal.no_room }
  book(edit traveler, Trip { id, country, stay, is_confirmed: false }, today)
}

fn book(edit traveler: Traveler, trip: Trip, today: Day) {
  spec before = old traveler
  claim succeeds == (is_in_time(before, trip, today) and has_room(before, trip))
  claim if fails { identical(traveler, before) } else { is_booked(before, traveler, trip, today) }

  if not is_in_time(traveler, trip, today) { fail Refusal.too_late }
  if first_obstacle(traveler.itinerary_without(trip.id), trip) is not none { fail Refusal.no_room }
  traveler.put_trip(trip)
  proof if before.is_sound() { room_is_harmless(before, traveler, trip) }
}

proof fn room_is_harmless(before: Traveler, after: Traveler, booked: Trip) {
  require has_room(before, booked) and after.is_with(before, booked)
  claim is_harmless(before, after, booked)

  (limits, others) = (before.limits, before.other_trips(booked.id))
  no_confirmed_trip_is_spoiled(limits, others, booked)
  fewer_trips_do_no_harm(limits, after.trips, others + [booked], booked)
  prove every other in others {
    if other.is_confirmed and is_within(limits, before.trips, other) {
      is_within(limits, after.trips, other)
    }
  } by {
    // A trip that was within its limits still is once the old dates are gone.
    fewer_trips_do_no_harm(limits, others, before.trips, other)

    // The new dates fit, and it makes no difference where in the list they go.
    fewer_trips_do_no_harm(limits, after.trips, others + [booked], other)
  }
}

pub proof fn only_place_and_dates_matter(traveler: Traveler, trip: Trip) {
  require fits(traveler.limits, traveler.trips, trip)
  claim has_room_to_add(traveler, trip.country, trip.stay)

  (limits, trips, country, stay) = (traveler.limits, traveler.trips, trip.country, trip.stay)
  prove every id: Int {
    fits(limits, trips, Trip { id, country, stay, is_confirmed: false })
  } by {
    // This lemma also compares two trips of the same length, whatever their ids.
    leaving_sooner_fits(limits, trips, Trip { id, country, stay, is_confirmed: false }, trip)
  }
}
