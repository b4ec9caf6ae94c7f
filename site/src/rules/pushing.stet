// Which trips a new one puts over an allowance, or further over, and on which days.
import ./days { Day, are_in_order }
import ./itinerary { Itinerary }
import ./ledger { Ledger }
import ./limits { Limit }
import ./meaning { excess, excess_grows, is_pushed, pushes_over }
import ./trial { Trial }
import ./trips { Trip }

// The days of another trip that are over a limit, or further over, because of the one that's added.
pub data Push { other: Trip, limit: Limit, days: List<Day> } where days.size > 0

// Every trip that `trip` would push over, whether it's confirmed or not.
pub fn pushes(itinerary: Itinerary, trip: Trip) -> List<Push> {
  claim every push in result {
    itinerary.trips.has(push.other) and itinerary.limits.has(push.limit)
  }

  // No trip is listed twice for one limit.
  claim result.size == itinerary.limits.sum(limit => count_pushed(limit, itinerary.trips, trip))
  claim every push in result {
    are_in_order(push.days) and every day: Day {
      push.days.has(day) == pushes_over(push.limit, itinerary.trips, trip, push.other, day)
    }
  }

  claim every limit in itinerary.limits {
    every other in itinerary.trips {
      every day: Day {
        if pushes_over(limit, itinerary.trips, trip, other, day) {
          any push in result { push.other == other and push.limit == limit }
        }
      }
    }
  }

  var found = List<Push>()
  for ledger in itinerary.ledgers { found.append(pushes_under(ledger, trip)) }

  found
}

spec fn count_pushed(limit: Limit, trips: [Trip], trip: Trip) -> Int {
  trips.count(other => is_pushed(limit, trips, trip, other))
}

fn pushes_under(ledger: Ledger, trip: Trip) -> List<Push> {
  spec limit = ledger.limit
  spec trips = ledger.trips
  claim result.size == count_pushed(limit, trips, trip)
  claim every other in trips {
    if is_pushed(limit, trips, trip, other) {
      any push in result { push.other == other }
    }
  }

  claim every push in result {
    push.limit == limit and trips.has(push.other) and are_in_order(push.days) and every day: Day {
      push.days.has(day) == pushes_over(limit, trips, trip, push.other, day)
    }
  }

  trial = Trial(ledger, trip)
  var found = List<Push>()
  for at, other in ledger.trips {
    invariant found.size == trips[..at].count(earlier => is_pushed(limit, trips, trip, earlier))

    days = days_pushed(trial, other)
    prove days.is_empty() or pushes_over(limit, trips, trip, other, days[0])
    prove days.is_empty() == not is_pushed(limit, trips, trip, other)
    if not days.is_empty() { found.push(Push { other, limit: ledger.limit, days }) }
  }

  found
}

pub fn days_pushed(trial: Trial, other: Trip) -> List<Day> {
  claim are_in_order(result)
  claim every day: Day {
    result.has(day) == pushes_over(trial.ledger.limit, trial.ledger.trips, trial.trip, other, day)
  }

  spec (limit, trips) = (trial.ledger.limit, trial.ledger.trips)

  // A trip makes no difference to the days before it.
  prove every day: Day {
    if day < trial.trip.stay.arrive {
      excess(limit, trips + [trial.trip], day) <= excess(limit, trips, day)
    }
  } by {
    excess_grows(limit, trips + [trial.trip], trips, day)
  }

  var days = List<Day>()
  from = max(other.stay.arrive, trial.trip.stay.arrive)
  if from > other.stay.depart or not trial.ledger.limit.covers(other.country) { return days }
  for day in from..other.stay.depart + 1 {
    if trial.excess(day) > trial.ledger.excess(day) and trial.ledger.limit.binds(other, day) {
      days.push(day)
    }
  }

  days
}
