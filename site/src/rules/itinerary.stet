// A traveler's trips under all of their limits, and which trips go over.
import ./days { Day, are_in_order }
import ./ledger { Ledger }
import ./limits { Limit }
import ./meaning { excess, is_over, is_within }
import ./trips { Trip }

pub type Itinerary {
  pub readonly limits: List<Limit>,
  pub readonly trips: List<Trip>,
  pub readonly ledgers: List<Ledger>,
}
  claim @ledgers.size == @limits.size
  claim every i, ledger in @ledgers { ledger.limit == @limits[i] and ledger.trips == @trips }

pub fn Itinerary.new(limits: [Limit], trips: [Trip]) -> Itinerary {
  claim result.limits == limits and result.trips == trips

  var ledgers = List<Ledger>()
  for limit in limits { ledgers.push(Ledger(limit, trips)) }

  Itinerary { limits, trips, ledgers }
}

// The days of one trip on which it's over one limit, in order.
pub data Breach { limit: Limit, days: List<Day> } where days.size > 0

pub fn Itinerary.breaches(self, trip: Trip) -> List<Breach> {
  claim result.is_empty() == is_within(@limits, @trips, trip)

  // Each of the traveler's limits that the trip is over is listed once, and no other limit is.
  claim result.map(breach => breach.limit)
    == @limits.filter(limit => not is_within([limit], @trips, trip))
  claim every breach in result {
    are_in_order(breach.days) and every day: Day {
      breach.days.has(day) == is_over(breach.limit, @trips, trip, day)
    }
  }

  var found = List<Breach>()
  for at, ledger in @ledgers {
    // The limits so far that the trip is over have all been found, in order.
    invariant found.map(breach => breach.limit)
      == @limits[..at].filter(limit => not is_within([limit], @trips, trip))

    days = days_over(ledger, trip)
    if not days.is_empty() { found.push(Breach { limit: ledger.limit, days }) }
  }

  found
}

fn days_over(ledger: Ledger, trip: Trip) -> List<Day> {
  claim are_in_order(result)
  claim every day: Day {
    result.has(day) == is_over(ledger.limit, ledger.trips, trip, day)
  }

  var days = List<Day>()
  if not ledger.limit.covers(trip.country) { return days }
  for day in trip.stay.arrive..trip.stay.depart + 1 {
    if ledger.limit.has_permit(trip.country, day) { continue }
    if ledger.excess(day) > 0 or ledger.limit.has_expired(day) { days.push(day) }
  }

  days
}

// The other trips that the traveler would have to be on at the same time.
pub fn Itinerary.clashes(self, trip: Trip) -> List<Trip> {
  claim every other: Trip {
    result.has(other)
      == (@trips.has(other)
        and other.id != trip.id
        and other.stay.arrive < trip.stay.depart
        and trip.stay.arrive < other.stay.depart)
  }

  @trips.filter(other => other.id != trip.id and other.stay.clashes_with(trip.stay))
}

// How many of a trip's days have a permit under this limit, however many permits share them.
pub fn days_under_permit(limit: Limit, trip: Trip) -> Int {
  claim result == range_list(trip.stay.arrive, trip.stay.depart + 1)
    .count(day => limit.has_permit(trip.country, day))

  var count = 0
  for day in trip.stay.arrive..trip.stay.depart + 1 {
    if limit.has_permit(trip.country, day) { count += 1 }
  }

  count
}
