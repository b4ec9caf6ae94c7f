// A traveler's calendar as it's drawn, with the trip that's in hand. This decides which trips the
// rules are given. It's made in three stages, so that a step of a drag redoes only the last.
must not panic

import ./advice { Longest, Opening, earliest_return, first_opening, longest_stay, shortest_visit }
import ./booking { has_room, has_room_to_add, only_place_and_dates_matter }
import ./days { Day, last_day }
import ./itinerary { Itinerary }
import ./meaning { is_clear, is_within }
import ./obstacles { first_obstacle }
import ./pushing { Push, pushes }
import ./roster { Traveler }
import ./trips { Trip }

pub type Scene {
  pub readonly traveler: Traveler,
  pub readonly held_id: Int?,
  pub readonly itinerary: Itinerary,
  pub readonly others: Itinerary,
}
  claim @itinerary.limits == @traveler.limits and @itinerary.trips == @traveler.trips
  // The trip in hand is judged against every trip but itself.
  claim @others.limits == @traveler.limits
    and @others.trips
      == if @held_id is some(id) { @traveler.other_trips(id) } else { @traveler.trips }

pub fn Scene.new(traveler: Traveler) -> Scene {
  claim terminates
  claim result.traveler == traveler and result.held_id is none

  itinerary = traveler.itinerary()
  Scene { traveler, held_id: none, itinerary, others: itinerary }
}

pub fn Scene.holding(self, held_id: Int?) -> Scene {
  claim terminates
  claim result.traveler == @traveler and result.held_id == held_id

  if held_id == @held_id { return self }
  others = if held_id is some(id) { @traveler.itinerary_without(id) } else { @itinerary }
  Scene { ..self, held_id, others }
}

// The draft is drawn in place of the saved trip, and is the one in hand.
pub fn Scene.dragging(self, draft: Trip?) -> Scene {
  claim terminates
  claim if draft is none { result.traveler == @traveler and result.held_id == @held_id }
  claim if draft is some(moved) {
    result.trip() == moved and if @traveler.is_sound() { result.traveler.is_with(@traveler, moved) }
  }

  moved = draft else return self
  others = if moved.id == @held_id { @others } else { @traveler.itinerary_without(moved.id) }
  var traveler = copy @traveler
  traveler.put_trip(moved)
  Scene { traveler, held_id: moved.id, itinerary: traveler.itinerary(), others }
}

pub fn Scene.trip(self) -> Trip? {
  claim (result is none) == every trip in @traveler.trips { trip.id != @held_id }
  claim if result is some(trip) { trip.id == @held_id and @traveler.trips.has(trip) }

  @traveler.trip(try @held_id)
}

pub fn Scene.pushed(self) -> List<Push> {
  claim terminates
  claim if @trip() is some(trip) { result == pushes(@others, trip) } else { result.is_empty() }

  trip = @trip() else return []
  pushes(@others, trip)
}

pub fn Scene.longest(self) -> Longest? {
  claim terminates
  claim if @trip() is some(trip) { result == longest_stay(@others, trip) } else { result is none }
  claim if @trip() is some(trip) and result?.stay is some(stay) {
    has_room(@traveler, trip.on(stay))
  }

  longest_stay(@others, try @trip())
}

// The confirmed trips that are over with no help from the one in hand, and that don't end before it
// begins. No stay can put these right, so an offer only promises not to add to them.
pub fn Scene.over_anyway(self) -> List<Trip> {
  claim terminates
  claim every other: Trip {
    result.has(other)
      == (@trip() is some(trip)
        and @others.trips.has(other)
        and other.is_confirmed
        and other.stay.depart >= trip.stay.arrive
        and not is_within(@others.limits, @others.trips, other))
  }

  trip = @trip() else return []
  @others.trips.filter(other => {
    other.is_confirmed
      and other.stay.depart >= trip.stay.arrive
      and not @others.breaches(other).is_empty()
  })
}

// The next dates on which the whole trip would fit, if it doesn't and it hasn't yet begun.
pub fn Scene.next_room(self, today: Day) -> Opening? {
  claim terminates
  claim if @trip() is some(trip) and trip.stay.arrive >= today and not has_room(@traveler, trip) {
    result == first_opening(@others, trip, trip.stay.length(), trip.stay.arrive, :next_room)
  } else {
    result is none
  }

  claim if @trip() is some(trip) and result is some(:at(stay)) {
    stay.arrive > today
      and trip.stay.can_become(stay, today)
      and stay.length() == trip.stay.length()
      and has_room(@traveler, trip.on(stay))
      and is_clear(@traveler.other_trips(trip.id), stay, :next_room)
  }

  trip = try @trip()
  if trip.stay.arrive < today or first_obstacle(@others, trip) is none { return none }
  first_opening(@others, trip, trip.stay.length(), trip.stay.arrive, :next_room)
}

pub data Return { length: Int, opening: Opening }

// A return is a new trip, so it has to fit beside all the others and the one in hand too.
pub fn Scene.return_for(self, length: Int, today: Day) -> Return? {
  require 1 <= length <= last_day + 1
  claim terminates
  claim if @trip() is some(trip) {
    result == Return { length, opening: earliest_return(@itinerary, trip, length, today) }
  } else {
    result is none
  }

  claim if @trip() is some(trip) and result?.opening is some(:at(stay)) {
    has_room_to_add(@traveler, trip.country, stay)
      and is_clear(@traveler.trips, stay, :return_visit)
  }

  trip = try @trip()
  opening = earliest_return(@itinerary, trip, length, today)
  proof if opening is :at(stay) { only_place_and_dates_matter(@traveler, trip.on(stay)) }
  Return { length, opening }
}

pub fn Scene.soonest_return(self, today: Day) -> Return? {
  claim terminates
  claim if @trip() is some(trip) {
    result == @return_for(shortest_visit(@itinerary, trip), today)
  } else {
    result is none
  }

  @return_for(shortest_visit(@itinerary, try @trip()), today)
}
