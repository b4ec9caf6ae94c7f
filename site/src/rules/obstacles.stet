// What stands in the way of a trip that might be added to an itinerary.
import ./already_over { day_counted_against }
import ./days { Day }
import ./itinerary { Itinerary }
import ./ledger { Ledger }
import ./limits { Limit }
import ./meaning {
  counts_against, excess, excess_grows, fits, is_late, is_overspent, is_pushed, pushes_over,
  respects, spares,
}
import ./pushing { days_pushed }
import ./trial { Trial }
import ./trips { Trip }

pub type Obstacle =
  | clash(other: Trip)
  | expires(limit: Limit)
  | goes_over(limit: Limit)
  | pushes(other: Trip, limit: Limit)
  | counts_against(other: Trip, limit: Limit)

// Whether the obstacle is one of the traveler's own trips or limits, and does what its case says.
pub spec fn Obstacle.blocks(self, limits: [Limit], trips: [Trip], trip: Trip) -> Bool {
  match self {
    :clash(other) => trips.has(other) and other.is_confirmed and other.stay.clashes_with(trip.stay)
    :expires(limit) => limits.has(limit) and any day: Day { is_late(limit, trip, day) }
    :goes_over(limit) => limits.has(limit)
      and any day: Day { is_overspent(limit, trips + [trip], trip, day) }
    :pushes(other, limit) => limits.has(limit)
      and trips.has(other)
      and other.is_confirmed
      and is_pushed(limit, trips, trip, other)
    :counts_against(other, limit) => limits.has(limit)
      and trips.has(other)
      and other.is_confirmed
      and any day: Day { counts_against(limit, trips, trip, other, day) }
  }
}

pub fn first_obstacle(itinerary: Itinerary, trip: Trip) -> Obstacle? {
  claim (result is none) == fits(itinerary.limits, itinerary.trips, trip)
  claim if result is some(obstacle) { obstacle.blocks(itinerary.limits, itinerary.trips, trip) }

  for other in itinerary.trips {
    if other.is_confirmed and other.stay.clashes_with(trip.stay) { return :clash(other) }
  }

  for ledger in itinerary.ledgers {
    if obstacle_under(ledger, trip) is some(obstacle) { return obstacle }
  }

  none
}

fn obstacle_under(ledger: Ledger, trip: Trip) -> Obstacle? {
  claim (result is none) == respects(ledger.limit, ledger.trips, trip)
  claim if result is some(obstacle) { obstacle.blocks([ledger.limit], ledger.trips, trip) }

  if not ledger.limit.covers(trip.country) {
    prove every day: Day {
      excess(ledger.limit, ledger.trips + [trip], day) <= excess(ledger.limit, ledger.trips, day)
    } by {
      excess_grows(ledger.limit, ledger.trips + [trip], ledger.trips, day)
    }

    return none
  }

  if runs_late(ledger.limit, trip) { return :expires(ledger.limit) }
  trial = Trial(ledger, trip)
  for day in trip.stay.arrive..trip.stay.depart + 1 {
    if trial.excess(day) > 0 and ledger.limit.binds(trip, day) { return :goes_over(ledger.limit) }
  }

  for other in ledger.trips {
    if other.is_confirmed and harm_to(trial, other) is some(obstacle) { return obstacle }
  }

  none
}

fn runs_late(limit: Limit, trip: Trip) -> Bool {
  claim result == any day: Day { is_late(limit, trip, day) }

  last = limit.leave_by else return false
  if last >= trip.stay.depart { return false }
  for day in max(trip.stay.arrive, last + 1)..trip.stay.depart + 1 {
    if limit.binds(trip, day) { return true }
  }

  false
}

fn harm_to(trial: Trial, other: Trip) -> Obstacle? {
  spec limit = trial.ledger.limit
  spec trips = trial.ledger.trips
  claim (result is none) == every day: Day { spares(limit, trips, trial.trip, other, day) }
  claim if result is some(obstacle) and trips.has(other) and other.is_confirmed {
    obstacle.blocks([limit], trips, trial.trip)
  }

  if days_pushed(trial, other).first() is some(day) {
    prove pushes_over(limit, trips, trial.trip, other, day)
    return :pushes(other, trial.ledger.limit)
  }

  if day_counted_against(trial, other) is none { return none }
  :counts_against(other, trial.ledger.limit)
}
