// A slow, plain version of the rules to test the real ones against. It shares no code with them,
// and it works in small worlds, where trips and limits are bound to run into each other.
import random
import time { Date }
import ./days { Day, Stay }
import ./limits { Limit, YearStart }
import ./trips { Goal, Trip }

// December 20, 2027, so that a small world has a new year in it.
pub const first_day = 21_172

type Offset = Int where 0 <= it <= 30
type Small = Int where 0 <= it <= 8
type Place = france | germany | britain

pub data SmallTrip { place: Place, start: Offset, nights: Small, is_confirmed: Bool }

pub data SmallLimit {
  places: List<Place>,
  allowance: Small,
  is_yearly: Bool,
  size: Small,
  counts_arrival: Bool,
  counts_departure: Bool,
}

table code(place: Place) -> Text {
  :france  => "FR"
  :germany => "DE"
  :britain => "GB"
}

pub fn SmallTrip.trip(self, id: Int) -> Trip {
  arrive = first_day + @start
  stay = Stay { arrive, depart: arrive + @nights }
  Trip { id, country: code(@place), stay, is_confirmed: @is_confirmed }
}

pub fn SmallLimit.limit(self, id: Int) -> Limit {
  Limit {
    id,
    name: "Limit {id}",
    region: if @places.is_empty() {
      :anywhere
    } else {
      :countries(@places.map(place => code(place)))
    },
    allowance: @allowance,
    period: if @is_yearly {
      :yearly(YearStart { month: 1, day: @size + 1 })
    } else {
      :rolling(2 * @size + 1)
    },
    counts_arrival: @counts_arrival,
    counts_departure: @counts_departure,
  }
}

// Only the first few are used, since a crowded world is over every limit.
pub fn trips_of(small: [SmallTrip]) -> List<Trip> {
  List.filled_by(min(small.size, 5), i => small[i].trip(i))
}

pub fn limits_of(small: [SmallLimit]) -> List<Limit> {
  List.filled_by(min(small.size, 3), i => small[i].limit(i))
}

pub fn draw_trip(edit rng: random.Rng, id: Int) -> Trip {
  (place, is_confirmed) = (Place.all[rng.below(3)], rng.below(2) == 0)
  SmallTrip { place, start: rng.below(31), nights: rng.below(9), is_confirmed }.trip(id)
}

// Its period is longer than its allowance, or the page would refuse to read it.
pub fn draw_limit(edit rng: random.Rng, id: Int) -> Limit {
  SmallLimit {
    places: Place.all.filter(_ => rng.below(3) > 0),
    allowance: 4 + rng.below(5),
    is_yearly: rng.below(4) == 0,
    size: 5 + rng.below(4),
    counts_arrival: rng.below(2) == 0,
    counts_departure: rng.below(2) == 0,
  }.limit(id)
}

pub fn applies(limit: Limit, trip: Trip) -> Bool {
  :countries(countries) = limit.region else return true
  countries.has(trip.country)
}

// Joins trips that touch into visits, and then trims the ends that the limit leaves out.
pub fn counted_days(limit: Limit, trips: [Trip]) -> Set<Int> {
  var visits = List<(Int, Int)>()
  for trip in trips.filter(trip => applies(limit, trip)).sorted_by(trip => trip.stay.arrive) {
    if visits.last() is some((from, to)) and trip.stay.arrive <= to {
      visits[visits.size - 1] = (from, max(to, trip.stay.depart))
    } else {
      visits.push((trip.stay.arrive, trip.stay.depart))
    }
  }

  var days = Set<Int>()
  for (from, to) in visits {
    for day in from + Int(not limit.counts_arrival)..=to - Int(not limit.counts_departure) {
      days.add(day)
    }
  }

  days
}

// Walks back from the day until the period's start.
pub fn left(limit: Limit, counted: Set<Int>, today: Day) -> Int {
  var used = 0
  for back in 0..400 {
    if counted.has(today - back) { used += 1 }
    date = Date.from_day_number(today - back)
    is_start = match limit.period {
      :rolling(length) => back + 1 == length
      :yearly(start) => date.month == start.month and date.day == start.day
    }

    if is_start or today - back < first_day { break }
  }

  limit.allowance - used
}

// How far over the limit each day of `trip` is.
fn overruns(limit: Limit, trips: [Trip], trip: Trip) -> List<Int> {
  counted = counted_days(limit, trips)
  List.filled_by(trip.stay.depart - trip.stay.arrive + 1, i => {
    today = trip.stay.arrive + i
    if applies(limit, trip) and counted.has(today) {
      max(0, -left(limit, counted, today))
    } else {
      0
    }
  })
}

pub fn is_pushed(limit: Limit, trips: [Trip], added: Trip, other: Trip) -> Bool {
  overruns(limit, trips + [added], other) != overruns(limit, trips, other)
}

// Whether some day that `other` is over on looks back at a day that only tentative trips, if any,
// share with `added`.
fn is_counted_against(limit: Limit, trips: [Trip], added: Trip, other: Trip) -> Bool {
  if not applies(limit, added) { return false }
  settled = counted_days(limit, trips.filter(trip => trip.is_confirmed))
  var own = Set<Int>()
  for day in counted_days(limit, trips + [added]) {
    if added.stay.arrive <= day <= added.stay.depart and not settled.has(day) { own.add(day) }
  }

  for i, overrun in overruns(limit, trips, other) {
    if overrun > 0 and left(limit, own, other.stay.arrive + i) < limit.allowance { return true }
  }

  false
}

pub fn fits(limits: [Limit], trips: [Trip], added: Trip) -> Bool {
  confirmed = trips.filter(trip => trip.is_confirmed)
  is_free = confirmed.all(
    trip => trip.stay.depart <= added.stay.arrive or added.stay.depart <= trip.stay.arrive
  )
  is_free and limits.all(limit => {
    overruns(limit, trips + [added], added).sum() == 0
      and not confirmed.any(other => is_pushed(limit, trips, added, other))
      and not confirmed.any(other => is_counted_against(limit, trips, added, other))
  })
}

// A return or a next room also has to be wholly before or after each trip, tentative ones too.
pub fn can_quote(limits: [Limit], trips: [Trip], added: Trip, goal: Goal) -> Bool {
  gap = Int(goal == :return_visit and added.stay.arrive == added.stay.depart)
  fits(limits, trips, added) and trips.all(trip => {
    added.stay.arrive - trip.stay.depart >= gap or trip.stay.arrive - added.stay.depart >= gap
  })
}
