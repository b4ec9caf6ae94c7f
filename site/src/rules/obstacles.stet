// What stands in the way of a trip that might be added to an itinerary.
import ./days { Day, Stay, are_in_order }
import ./itinerary { Itinerary }
import ./ledger { Ledger }
import ./limits { Limit }
import ./meaning {
  counts_against, draws_on, excess, excess_grows, fits, is_clear, is_late, is_overspent, is_pushed,
  pushes_over, respects, spares, takes,
}
import ./presence { Presence }
import ./trial { Trial }
import ./trips { Goal, Trip }

pub type Obstacle =
  | clash(other: Trip)
  | expires(limit: Limit)
  | goes_over(limit: Limit)
  | pushes(other: Trip, limit: Limit)
  | counts_against(other: Trip, limit: Limit)

// Whether the obstacle is one of the traveler's own trips or limits, and does what its case says.
pub spec fn Obstacle.blocks(self, limits: [Limit], trips: [Trip], trip: Trip) -> Bool {
  match self {
    :clash(other) => trips.has(other) and other.is_confirmed and other.stay.clashes_with(trip.stay)
    :expires(limit) => limits.has(limit) and any day: Day { is_late(limit, trip, day) }
    :goes_over(limit) => limits.has(limit)
      and any day: Day { is_overspent(limit, trips + [trip], trip, day) }
    :pushes(other, limit) => limits.has(limit)
      and trips.has(other)
      and other.is_confirmed
      and is_pushed(limit, trips, trip, other)
    :counts_against(other, limit) => limits.has(limit)
      and trips.has(other)
      and other.is_confirmed
      and any day: Day { counts_against(limit, trips, trip, other, day) }
  }
}

pub fn first_obstacle(itinerary: Itinerary, trip: Trip) -> Obstacle? {
  claim (result is none) == fits(itinerary.limits, itinerary.trips, trip)
  claim if result is some(obstacle) { obstacle.blocks(itinerary.limits, itinerary.trips, trip) }

  for other in itinerary.trips {
    if other.is_confirmed and other.stay.clashes_with(trip.stay) { return :clash(other) }
  }

  for ledger in itinerary.ledgers {
    if obstacle_under(ledger, trip) is some(obstacle) { return obstacle }
  }

  none
}

// Tentative trips are no obstacle to the longest stay, but a return or a next room avoids them too.
pub fn runs_into_any(trips: [Trip], stay: Stay, goal: Goal) -> Bool {
  claim result == not is_clear(trips, stay, goal)

  if goal == :return_visit and stay.length() == 1 {
    trips.any(other => other.stay.has(stay.arrive))
  } else {
    trips.any(other => other.stay.clashes_with(stay))
  }
}

fn obstacle_under(ledger: Ledger, trip: Trip) -> Obstacle? {
  claim (result is none) == respects(ledger.limit, ledger.trips, trip)
  claim if result is some(obstacle) { obstacle.blocks([ledger.limit], ledger.trips, trip) }

  if not ledger.limit.covers(trip.country) {
    prove every day: Day {
      excess(ledger.limit, ledger.trips + [trip], day) <= excess(ledger.limit, ledger.trips, day)
    } by {
      excess_grows(ledger.limit, ledger.trips + [trip], ledger.trips, day)
    }

    return none
  }

  if runs_late(ledger.limit, trip) { return :expires(ledger.limit) }
  trial = Trial(ledger, trip)
  for day in trip.stay.arrive..trip.stay.depart + 1 {
    if trial.excess(day) > 0 and ledger.limit.binds(trip, day) { return :goes_over(ledger.limit) }
  }

  for other in ledger.trips {
    if other.is_confirmed and harm_to(trial, other) is some(obstacle) { return obstacle }
  }

  none
}

fn runs_late(limit: Limit, trip: Trip) -> Bool {
  claim result == any day: Day { is_late(limit, trip, day) }

  last = limit.leave_by else return false
  if last >= trip.stay.depart { return false }
  for day in max(trip.stay.arrive, last + 1)..trip.stay.depart + 1 {
    if limit.binds(trip, day) { return true }
  }

  false
}

fn harm_to(trial: Trial, other: Trip) -> Obstacle? {
  spec limit = trial.ledger.limit
  spec trips = trial.ledger.trips
  claim (result is none) == every day: Day { spares(limit, trips, trial.trip, other, day) }
  claim if result is some(obstacle) and trips.has(other) and other.is_confirmed {
    obstacle.blocks([limit], trips, trial.trip)
  }

  if days_pushed(trial, other).first() is some(day) {
    prove pushes_over(limit, trips, trial.trip, other, day)
    return :pushes(other, trial.ledger.limit)
  }

  if day_counted_against(trial, other) is none { return none }
  :counts_against(other, trial.ledger.limit)
}

// A day on which `other` is already over, and the trial's trip has a part in that.
fn day_counted_against(trial: Trial, other: Trip) -> Day? {
  spec limit = trial.ledger.limit
  spec trips = trial.ledger.trips
  claim if result is some(day) {
    counts_against(limit, trips, trial.trip, other, day)
  } else {
    every day: Day { not counts_against(limit, trips, trial.trip, other, day) }
  }

  from = max(other.stay.arrive, trial.trip.stay.arrive)
  if from > other.stay.depart or not trial.ledger.limit.covers(other.country) { return none }
  for day in from..other.stay.depart + 1 {
    if trial.ledger.excess(day) > 0
        and trial.ledger.limit.binds(other, day)
        and has_a_part(trial, day) {
      return day
    }
  }

  none
}

fn has_a_part(trial: Trial, day: Day) -> Bool {
  claim result == draws_on(trial.ledger.limit, trial.ledger.trips, trial.trip, day)

  (limit, stay) = (trial.ledger.limit, trial.trip.stay)
  start = trial.period_start(day)
  (first, last) = (max(stay.arrive, start), min(stay.depart, day))
  if first > last or not limit.covers(trial.trip.country) { return false }
  confirmed = trial.ledger.trips.filter(other => other.is_confirmed)
  for taken in first..last + 1 {
    if takes_day(trial, confirmed, taken) { return true }
    if limit.period == :each_visit
        and taken < last
        and trial.between(start, taken + 1) > 0
        and not Presence(limit, confirmed, taken).sleeps_there {
      return true
    }
  }

  false
}

fn takes_day(trial: Trial, confirmed: [Trip], day: Day) -> Bool {
  proved require confirmed == trial.ledger.trips.filter(other => other.is_confirmed)
  claim result == takes(trial.ledger.limit, trial.ledger.trips, trial.trip, day)

  if not trial.counts(day) { return false }
  limit = trial.ledger.limit
  settled = Presence(limit, confirmed, day)
  if settled.is_counted(limit) { return false }
  if limit.binds(trial.trip, day) { return true }
  for other in trial.ledger.trips {
    var presence = copy settled
    presence.add(limit, other, day)
    if limit.binds(other, day) and not presence.is_counted(limit) { return true }
  }

  false
}

fn days_pushed(trial: Trial, other: Trip) -> List<Day> {
  claim are_in_order(result)
  claim every day: Day {
    result.has(day) == pushes_over(trial.ledger.limit, trial.ledger.trips, trial.trip, other, day)
  }

  spec (limit, trips) = (trial.ledger.limit, trial.ledger.trips)

  // A trip makes no difference to the days before it.
  prove every day: Day {
    if day < trial.trip.stay.arrive {
      excess(limit, trips + [trial.trip], day) <= excess(limit, trips, day)
    }
  } by {
    excess_grows(limit, trips + [trial.trip], trips, day)
  }

  var days = List<Day>()
  from = max(other.stay.arrive, trial.trip.stay.arrive)
  if from > other.stay.depart or not trial.ledger.limit.covers(other.country) { return days }
  for day in from..other.stay.depart + 1 {
    if trial.excess(day) > trial.ledger.excess(day) and trial.ledger.limit.binds(other, day) {
      days.push(day)
    }
  }

  days
}

// The days of another trip that are over a limit, or further over, because of the one that's added.
pub data Push { other: Trip, limit: Limit, days: List<Day> } where days.size > 0

// Every trip that `trip` would push over, whether it's confirmed or not.
pub fn pushes(itinerary: Itinerary, trip: Trip) -> List<Push> {
  claim every push in result {
    itinerary.trips.has(push.other) and itinerary.limits.has(push.limit)
  }

  // No trip is listed twice for one limit.
  claim result.size == itinerary.limits.sum(limit => count_pushed(limit, itinerary.trips, trip))
  claim every push in result {
    are_in_order(push.days) and every day: Day {
      push.days.has(day) == pushes_over(push.limit, itinerary.trips, trip, push.other, day)
    }
  }

  claim every limit in itinerary.limits {
    every other in itinerary.trips {
      every day: Day {
        if pushes_over(limit, itinerary.trips, trip, other, day) {
          any push in result { push.other == other and push.limit == limit }
        }
      }
    }
  }

  var found = List<Push>()
  for ledger in itinerary.ledgers { found.append(pushes_under(ledger, trip)) }

  found
}

spec fn count_pushed(limit: Limit, trips: [Trip], trip: Trip) -> Int {
  trips.count(other => is_pushed(limit, trips, trip, other))
}

fn pushes_under(ledger: Ledger, trip: Trip) -> List<Push> {
  spec limit = ledger.limit
  spec trips = ledger.trips
  claim result.size == count_pushed(limit, trips, trip)
  claim every other in trips {
    if is_pushed(limit, trips, trip, other) {
      any push in result { push.other == other }
    }
  }

  claim every push in result {
    push.limit == limit and trips.has(push.other) and are_in_order(push.days) and every day: Day {
      push.days.has(day) == pushes_over(limit, trips, trip, push.other, day)
    }
  }

  trial = Trial(ledger, trip)
  var found = List<Push>()
  for at, other in ledger.trips {
    invariant found.size == trips[..at].count(earlier => is_pushed(limit, trips, trip, earlier))

    days = days_pushed(trial, other)
    prove days.is_empty() or pushes_over(limit, trips, trip, other, days[0])
    prove days.is_empty() == not is_pushed(limit, trips, trip, other)
    if not days.is_empty() { found.push(Push { other, limit: ledger.limit, days }) }
  }

  found
}
