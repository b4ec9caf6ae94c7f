// Where a traveler is on one day, as far as one limit is concerned.
import ./limits { Limit }
import ./meaning
import ./trips { Trip }

pub data Presence { is_bound: Bool = false, woke_there: Bool = false, sleeps_there: Bool = false }

pub fn Presence.new(limit: Limit, trips: [Trip], day: Int) -> Presence {
  claim result.is_bound == meaning.is_bound(limit, trips, day)
  claim result.woke_there == meaning.sleeps_there(limit, trips, day - 1)
  claim result.sleeps_there == meaning.sleeps_there(limit, trips, day)

  var presence = Presence {}
  for trip in trips { presence.add(limit, trip, day) }

  presence
}

pub fn Presence.add(edit self, limit: Limit, trip: Trip, day: Int) {
  if trip.stay.has(day) and limit.covers(trip.country) {
    if not limit.has_permit(trip.country, day) { @is_bound = true }
    if trip.stay.arrive < day { @woke_there = true }
    if day < trip.stay.depart { @sleeps_there = true }
  }
}

pub fn Presence.is_counted(self, limit: Limit) -> Bool {
  @is_bound and (@woke_there or limit.counts_arrival) and (@sleeps_there or limit.counts_departure)
}
