// Which trips used a limit's days, in the period that ends on a date.
import ./days { Day }
import ./ledger { Ledger }
import ./limits { Limit }
import ./trips { Trip }

// A trip, and how many of the days used are put down to it.
pub data Share { trip: Trip, days: Int }

pub data Usage {
  limit: Limit,
  first: Int,  // This may be before the calendar begins.
  last: Day,
  shares: List<Share>,
  has_shared_day: Bool,
}

pub fn Usage.new(ledger: Ledger, last: Day) -> Usage {
  (limit, first) = (ledger.limit, ledger.period_start(last))
  listed = ledger.trips
    .filter(trip => {
      limit.covers(trip.country) and trip.stay.arrive <= last and first <= trip.stay.depart
    })
    .sorted_by(trip => (trip.stay.arrive, trip.stay.depart))

  // No day counts twice, so each goes to just one trip: the first that has no permit for it.
  var shares = listed.map(trip => Share { trip, days: 0 }), has_shared_day = false
  for day in first..last + 1 {
    if ledger.between(day, day + 1) == 0 { continue }
    at = listed.find_where(trip => limit.binds(trip, day)) else panic("no trip has this day")
    shares[at].days += 1
    if listed[at + 1..].any(trip => limit.binds(trip, day)) { has_shared_day = true }
  }

  Usage { limit, first, last, shares, has_shared_day }
}

pub fn Usage.total(self) -> Int { @shares.sum(share => share.days) }
