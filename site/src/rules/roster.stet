// The agent's travelers, which is all that's saved.
import json { Json }
import ./itinerary { Itinerary }
import ./limits { Limit }
import ./trips { Trip }

pub data Traveler {
  key id: Int,
  name: Text,
  limits: List<Limit> = [],
  trips: List<Trip> = [],
  is_example: Bool = false,
}

pub data Roster { travelers: List<Traveler> }
pub Roster is Json

// Two trips with one id would move as one, and a limit that can't be broken would pass every trip.
pub spec fn Traveler.is_sound(self) -> Bool {
  has_no_repeats(@trips.map(trip => trip.id))
    and has_no_repeats(@limits.map(limit => limit.id))
    and every limit in @limits { limit.is_sound() }
}

spec fn Roster.is_sound(self) -> Bool {
  has_no_repeats(@travelers.map(traveler => traveler.id))
    and every traveler in @travelers { traveler.is_sound() }
}

spec fn has_no_repeats(ids: [Int]) -> Bool {
  every later in 0..ids.size {
    every earlier in 0..later { ids[earlier] != ids[later] }
  }
}

// Saved text and backups may have been edited by hand.
pub fn read_roster(text: Str) -> Roster? {
  spec decoded = json.try_decode<Roster>(text)
  claim result == if decoded is some(roster) and roster.is_sound() { decoded } else { none }

  roster = try json.try_decode<Roster>(text)
  if not are_distinct(roster.travelers.map(traveler => traveler.id)) { return none }
  for traveler in roster.travelers {
    if not are_distinct(traveler.limits.map(limit => limit.id)) { return none }
    if not are_distinct(traveler.trips.map(trip => trip.id)) { return none }
    if not traveler.limits.all(limit => limit.is_sound()) { return none }
  }

  roster
}

fn are_distinct(ids: [Int]) -> Bool {
  claim result == has_no_repeats(ids)

  Set.of(ids).size == ids.size
}

pub fn Traveler.trip(self, id: Int) -> Trip? {
  claim (result is none) == every trip in @trips { trip.id != id }
  claim if result is some(trip) { trip.id == id and @trips.has(trip) }

  @trips.first_where(trip => trip.id == id)
}

// What a trip is judged against, whether it's new, or is being moved or lengthened.
pub spec fn Traveler.other_trips(self, id: Int) -> [Trip] { @trips.filter(trip => trip.id != id) }

// Whether this is `before` with `trip` in place of any that had its id, and no other change,
// except that an example stops being one if the trip is new.
pub spec fn Traveler.is_with(self, before: Traveler, trip: Trip) -> Bool {
  identical(self, Traveler { ..before, trips: @trips, is_example: @is_example })
    and @is_example == (before.is_example and before.trip(trip.id) is not none)
    and @trips.has(trip)
    and @other_trips(trip.id) == before.other_trips(trip.id)
    and every other in @trips { other.id != trip.id or other == trip }
}

// Examples are removed together, so no change may leave a new trip or a new limit in one.
spec fn Traveler.risks_nothing_since(self, before: Traveler) -> Bool {
  if @is_example {
    before.is_example
      and (every trip in @trips {
        any earlier in before.trips { earlier.id == trip.id }
      })
      and every limit in @limits { before.limits.has(limit) }
  }
}

// Replaces the trip that has this id, or else adds it.
pub fn Traveler.put_trip(edit self, trip: Trip) {
  claim @trip(trip.id) == trip and @other_trips(trip.id) == (old self).other_trips(trip.id)
  claim if (old self).is_sound() { @is_sound() and @is_with(old self, trip) }
  claim @risks_nothing_since(old self)

  if @trips.find_where(other => other.id == trip.id) is some(at) {
    @trips[at] = trip
  } else {
    @trips.push(trip)
    @is_example = false
  }
}

// What a change was made from isn't what's saved any more, so it would erase another tab's work.
pub data Overtaken {}

// `seen` is the trip that the change was made from, or none for a new trip.
pub fn Traveler.replace_trip(edit self, seen: Trip?, trip: Trip) {
  claim succeeds == ((old self).trip(trip.id) == seen)
  claim if fails { identical(self, old self) }
  claim if succeeds and (old self).is_sound() { @is_sound() and @is_with(old self, trip) }

  if @trip(trip.id) != seen { fail Overtaken {} }
  @put_trip(trip)
}

pub fn Traveler.remove_trip(edit self, id: Int) {
  claim identical(self, Traveler { ..old self, trips: @trips })
    and @trips == (old self).other_trips(id)
  claim if (old self).is_sound() { @is_sound() }

  @trips.retain(trip => trip.id != id)
}

pub fn Traveler.limit(self, id: Int) -> Limit? {
  claim (result is none) == every limit in @limits { limit.id != id }
  claim if result is some(limit) { limit.id == id and @limits.has(limit) }

  @limits.first_where(limit => limit.id == id)
}

// `seen` is the limit that the change was made from, or none for a new limit.
pub fn Traveler.replace_limit(edit self, seen: Limit?, limit: Limit) {
  proved require limit.is_sound()
  claim succeeds == ((old self).limit(limit.id) == seen)
  claim if fails { identical(self, old self) } else { @limits.has(limit) }
  claim if (old self).is_sound() { @is_sound() }
  claim identical(self, Traveler { ..old self, limits: @limits, is_example: @is_example })
  claim if succeeds { @is_example == (old @is_example and limit == seen) }
  claim every other in old @limits { other.id == limit.id or @limits.has(other) }
  claim @risks_nothing_since(old self)

  if @limit(limit.id) != seen { fail Overtaken {} }
  if limit != seen { @is_example = false }
  if @limits.find_where(other => other.id == limit.id) is some(at) {
    @limits[at] = limit
  } else {
    @limits.push(limit)
  }
}

pub fn Traveler.remove_limit(edit self, id: Int) {
  claim identical(self, Traveler { ..old self, limits: @limits })
  claim @limits == (old @limits).filter(limit => limit.id != id)
  claim if (old self).is_sound() { @is_sound() }

  @limits.retain(limit => limit.id != id)
}

// An example that's given a real name is no longer removed with the others.
pub fn Traveler.rename(edit self, seen: Str, name: Str) {
  claim succeeds == (old @name == seen)
  claim if fails { identical(self, old self) } else { @name == name }
  claim @limits == old @limits and @trips == old @trips

  if @name != seen { fail Overtaken {} }
  if @name != name { (@name, @is_example) = (name, false) }
}

pub fn Traveler.itinerary(self) -> Itinerary {
  claim result.limits == @limits and result.trips == @trips

  Itinerary(@limits, @trips)
}

pub fn Traveler.itinerary_without(self, id: Int) -> Itinerary {
  claim result.limits == @limits and result.trips == @other_trips(id)

  Itinerary(@limits, @trips.filter(trip => trip.id != id))
}

pub fn Roster.remove_examples(edit self) {
  claim @travelers == (old @travelers).filter(traveler => not traveler.is_example)

  @travelers.retain(traveler => not traveler.is_example)
}

// Does nothing if there's no such traveler, since another tab may have removed them.
pub fn Roster.change_traveler<E>(edit self, id: Int, change: fn(edit Traveler) fails E) {
  at = @travelers.find_where(traveler => traveler.id == id) else return
  change(edit @travelers[at])
}
