// A slow, plain version of the rules to test the real ones against. It shares no code with them,
// and it works in small worlds, where trips and limits are bound to run into each other.
import random
import time { Date }
import ./days { Day, Stay }
import ./limits { Limit, Permit, YearStart }
import ./trips { Goal, Trip }

// December 20, 2027, so that a small world has a new year in it.
pub const first_day = 21_172

type Offset = Int where 0 <= it <= 30
type Small = Int where 0 <= it <= 8
type Place = france | germany | britain
type Kind = rolling | yearly | each_visit

pub data SmallTrip { place: Place, start: Offset, nights: Small, is_confirmed: Bool }

data SmallPermit { place: Place, start: Offset, size: Small }

pub data SmallLimit {
  places: List<Place>,
  allowance: Small,
  kind: Kind,
  size: Small,
  counts_arrival: Bool,
  counts_departure: Bool,
  leave_by: Offset?,
  permits: List<SmallPermit>,
}

table code(place: Place) -> Text {
  :france  => "FR"
  :germany => "DE"
  :britain => "GB"
}

pub fn SmallTrip.trip(self, id: Int) -> Trip {
  arrive = first_day + @start
  stay = Stay { arrive, depart: arrive + @nights }
  Trip { id, country: code(@place), stay, is_confirmed: @is_confirmed }
}

pub fn SmallLimit.limit(self, id: Int) -> Limit {
  Limit {
    id,
    name: "Limit {id}",
    region: if @places.is_empty() {
      :anywhere
    } else {
      :countries(@places.map(place => code(place)))
    },
    allowance: @allowance,
    period: match @kind {
      :rolling => :rolling(2 * @size + 1)
      :yearly => :yearly(YearStart { month: 1, day: @size + 1 })
      :each_visit => :each_visit
    },
    counts_arrival: @counts_arrival,
    counts_departure: @counts_departure,
    leave_by: @leave_by.map(offset => Day(first_day + 8 + offset)),
    permits: @permits[..min(@permits.size, 3)]
      .filter(permit => @places.is_empty() or @places.has(permit.place))
      .map(permit => Permit {
        country: code(permit.place),
        first: first_day + permit.start,
        last: first_day + permit.start + 2 * permit.size,
      }),
  }
}

// Only the first few are used, since a crowded world is over every limit.
pub fn trips_of(small: [SmallTrip]) -> List<Trip> {
  List.filled_by(min(small.size, 5), i => small[i].trip(i))
}

pub fn limits_of(small: [SmallLimit]) -> List<Limit> {
  List.filled_by(min(small.size, 3), i => small[i].limit(i))
}

pub fn draw_trip(edit rng: random.Rng, id: Int) -> Trip {
  (place, is_confirmed) = (Place.all[rng.below(3)], rng.below(2) == 0)
  SmallTrip { place, start: rng.below(31), nights: rng.below(9), is_confirmed }.trip(id)
}

// Its period is longer than its allowance, or the page would refuse to read it.
pub fn draw_limit(edit rng: random.Rng, id: Int) -> Limit {
  SmallLimit {
    places: Place.all.filter(_ => rng.below(3) > 0),
    allowance: 4 + rng.below(5),
    kind: if rng.below(4) == 0 { :yearly } else { :rolling },
    size: 5 + rng.below(4),
    counts_arrival: rng.below(2) == 0,
    counts_departure: rng.below(2) == 0,
    leave_by: none,
    permits: [],
  }.limit(id)
}

// The same, with some of a visa's terms.
pub fn draw_visa(edit rng: random.Rng, id: Int) -> Limit {
  var limit = draw_limit(edit rng, id)
  if rng.below(2) == 0 { limit.period = :each_visit }
  if rng.below(3) == 0 { limit.leave_by = first_day + 15 + rng.below(30) }
  for place in Place.all {
    first: Day = first_day + rng.below(31)
    if limit.covers(code(place)) and rng.below(2) == 0 {
      limit.permits.push(Permit { country: code(place), first, last: first + rng.below(17) })
    }
  }

  limit
}

pub fn applies(limit: Limit, trip: Trip) -> Bool {
  :countries(countries) = limit.region else return true
  countries.has(trip.country)
}

// The days of a trip that the limit has a say in, once each permit's are struck out.
fn open_days(limit: Limit, trip: Trip) -> List<Int> {
  if not applies(limit, trip) { return [] }
  var days = List.filled_by(trip.stay.depart - trip.stay.arrive + 1, i => trip.stay.arrive + i)
  for permit in limit.permits.filter(permit => permit.country == trip.country) {
    days.retain(day => day < permit.first or day > permit.last)
  }

  days
}

// Joins trips that touch, and gives the first and last day of each visit.
fn visits_of(limit: Limit, trips: [Trip]) -> List<(Int, Int)> {
  var visits = List<(Int, Int)>()
  for trip in trips.filter(trip => applies(limit, trip)).sorted_by(trip => trip.stay.arrive) {
    if visits.last() is some((from, to)) and trip.stay.arrive <= to {
      visits[visits.size - 1] = (from, max(to, trip.stay.depart))
    } else {
      visits.push((trip.stay.arrive, trip.stay.depart))
    }
  }

  visits
}

// Trims from each visit the ends that the limit leaves out, and the days that permits cover.
pub fn counted_days(limit: Limit, trips: [Trip]) -> Set<Int> {
  open = Set.of(trips.flat_map(trip => open_days(limit, trip)))
  var days = Set<Int>()
  for (from, to) in visits_of(limit, trips) {
    for day in from + Int(not limit.counts_arrival)..=to - Int(not limit.counts_departure) {
      if open.has(day) { days.add(day) }
    }
  }

  days
}

// Walks back from the day until the period's start.
pub fn left(limit: Limit, trips: [Trip], counted: Set<Int>, today: Day) -> Int {
  visit = visits_of(limit, trips).first_where(((from, to)) => from <= today <= to)
  var used = 0
  for back in 0..400 {
    if counted.has(today - back) { used += 1 }
    date = Date.from_day_number(today - back)
    is_start = match limit.period {
      :rolling(length) => back + 1 == length
      :yearly(start) => date.month == start.month and date.day == start.day
      :each_visit => today - back == (visit?.0 else today)
    }

    if is_start or today - back < first_day { break }
  }

  limit.allowance - used
}

// The id of each trip that has a day in the period, with the days that no trip before it has taken.
pub fn days_by_trip(
  limit: Limit,
  trips: [Trip],
  counted: Set<Int>,
  today: Day,
) -> List<(Int, Int)> {
  var lines = List<(Int, Int)>(), taken = Set<Int>()
  for trip in trips.sorted_by(trip => trip.stay.depart).sorted_by(trip => trip.stay.arrive) {
    whole = Set.of(open_days(Limit { ..limit, permits: [] }, trip))
    if left(limit, trips, whole, today) == limit.allowance { continue }
    own = open_days(limit, trip).filter(day => counted.has(day) and not taken.has(day))
    for day in own { taken.add(day) }
    lines.push((trip.id, limit.allowance - left(limit, trips, Set.of(own), today)))
  }

  lines
}

// How far over the allowance each day of `trip` is.
fn overruns(limit: Limit, trips: [Trip], trip: Trip) -> List<Int> {
  (counted, open) = (counted_days(limit, trips), open_days(limit, trip))
  List.filled_by(trip.stay.depart - trip.stay.arrive + 1, i => {
    today = trip.stay.arrive + i
    if open.has(today) and counted.has(today) {
      max(0, -left(limit, trips, counted, today))
    } else {
      0
    }
  })
}

pub fn days_over(limit: Limit, trips: [Trip], trip: Trip) -> List<Day> {
  var days = List<Day>()
  for i, overrun in overruns(limit, trips, trip) {
    today = trip.stay.arrive + i
    is_late = today > (limit.leave_by else today) and open_days(limit, trip).has(today)
    if overrun > 0 or is_late { days.push(today) }
  }

  days
}

pub fn is_pushed(limit: Limit, trips: [Trip], added: Trip, other: Trip) -> Bool {
  overruns(limit, trips + [added], other) != overruns(limit, trips, other)
}

// Whether some day that `other` is over on looks back at a day that only tentative trips, if any,
// share with `added`, or is in a visit that such a night holds together.
fn is_counted_against(limit: Limit, trips: [Trip], added: Trip, other: Trip) -> Bool {
  if not applies(limit, added) { return false }
  (confirmed, all) = (trips.filter(trip => trip.is_confirmed), trips + [added])
  (settled, counted) = (counted_days(limit, confirmed), counted_days(limit, all))

  // Under a permit, it can only spoil a day that some other trip would have had free.
  var at_risk = open_days(limit, added)
  for trip in trips {
    alone = counted_days(limit, confirmed + [trip])
    at_risk.append(open_days(limit, trip).filter(day => not alone.has(day)))
  }

  own = Set.of(at_risk.filter(day => {
    added.stay.arrive <= day <= added.stay.depart and counted.has(day) and not settled.has(day)
  }))

  for i, overrun in overruns(limit, trips, other) {
    if overrun == 0 { continue }
    today = other.stay.arrive + i
    if left(limit, all, own, today) < limit.allowance { return true }
    for night in added.stay.arrive..added.stay.depart {
      if visits_of(limit, confirmed).any(((from, to)) => from <= night < to) { continue }
      cut = all.flat_map(trip => without_night(trip, night))
      if left(limit, cut, counted, today) != left(limit, all, counted, today) { return true }
    }
  }

  false
}

fn without_night(trip: Trip, night: Day) -> List<Trip> {
  if night < trip.stay.arrive or night >= trip.stay.depart { return [trip] }
  [
    Trip { ..trip, stay: Stay { ..trip.stay, depart: night } },
    Trip { ..trip, stay: Stay { ..trip.stay, arrive: night + 1 } },
  ]
}

pub fn fits(limits: [Limit], trips: [Trip], added: Trip) -> Bool {
  confirmed = trips.filter(trip => trip.is_confirmed)
  is_free = confirmed.all(
    trip => trip.stay.depart <= added.stay.arrive or added.stay.depart <= trip.stay.arrive
  )
  is_free and limits.all(limit => {
    days_over(limit, trips + [added], added).is_empty()
      and not confirmed.any(other => is_pushed(limit, trips, added, other))
      and not confirmed.any(other => is_counted_against(limit, trips, added, other))
  })
}

// A return or a next room also has to be wholly before or after each trip, tentative ones too.
pub fn can_quote(limits: [Limit], trips: [Trip], added: Trip, goal: Goal) -> Bool {
  gap = Int(goal == :return_visit and added.stay.arrive == added.stay.depart)
  fits(limits, trips, added) and trips.all(trip => {
    added.stay.arrive - trip.stay.depart >= gap or trip.stay.arrive - added.stay.depart >= gap
  })
}
