// Which trips used a limit's days, in the period that ends on a date.
must not panic

import ./days { Day }
import ./ledger { Ledger }
import ./limits { Limit }
import ./meaning { days_counted, days_used, is_counted, period_start }
import ./trips { Trip }

// A trip, and how many of the days used are put down to it.
pub data Share { trip: Trip, days: Int }

pub data Usage {
  limit: Limit,
  first: Int,  // This may be before the calendar begins.
  last: Day,
  shares: List<Share>,
  total: Int,
  has_shared_day: Bool,
}

// Whether this is the first of the listed trips that has the day, and no permit for it.
spec fn is_first_on(limit: Limit, listed: [Trip], at: Int, day: Int) -> Bool {
  0 <= at < listed.size
    and limit.binds(listed[at], day)
    and every earlier in 0..at { not limit.binds(listed[earlier], day) }
}

pub fn Usage.new(ledger: Ledger, last: Day) -> Usage {
  claim result.limit == ledger.limit and result.last == last
  claim result.first == period_start(ledger.limit, ledger.trips, last)

  // Each trip to the limit's countries that has a day in the period is listed once, by arrival.
  claim is_permutation(
    result.shares.map(share => share.trip),
    ledger.trips.filter(trip => {
      ledger.limit.covers(trip.country)
        and max(trip.stay.arrive, result.first) <= min(trip.stay.depart, last)
    }),
  )
  claim every i in 1..result.shares.size {
    result.shares[i - 1].trip.stay.arrive <= result.shares[i].trip.stay.arrive
  }

  claim every at, share in result.shares {
    share.days == range_list(result.first, last + 1).count(day => {
      is_counted(ledger.limit, ledger.trips, day)
        and is_first_on(ledger.limit, result.shares.map(it => it.trip), at, day)
    })
  }

  // However the trips overlap, the traveler is never told a total that differs from the strip's.
  claim result.total == result.shares.sum(share => share.days)
  claim result.total == days_used(ledger.limit, ledger.trips, last)

  (limit, first) = (ledger.limit, ledger.period_start(last))
  listed = ledger.trips
    .filter(trip => {
      limit.covers(trip.country) and trip.stay.arrive <= last and first <= trip.stay.depart
    })
    .sorted_by(trip => (trip.stay.arrive, trip.stay.depart))

  // No day counts twice, so each goes to just one trip: the first that has no permit for it.
  var shares = listed.map(trip => Share { trip, days: 0 }), has_shared_day = false
  for day in first..last + 1 {
    invariant shares.map(share => share.trip) == listed
    invariant shares.sum(share => share.days) == days_counted(limit, ledger.trips, first, day)
    invariant every share in shares { 0 <= share.days <= day - first }
    invariant every i, share in shares {
      share.days == range_list(first, day).count(earlier => {
        is_counted(limit, ledger.trips, earlier) and is_first_on(limit, listed, i, earlier)
      })
    }

    if ledger.between(day, day + 1) == 0 { continue }
    at = listed.find_where(trip => limit.binds(trip, day)) else panic("no trip has this day")
    shares[at].days += 1
    if listed[at + 1..].any(trip => limit.binds(trip, day)) { has_shared_day = true }
  }

  Usage { limit, first, last, shares, total: shares.sum(share => share.days), has_shared_day }
}
