// Whether a stay counts against a confirmed trip that's over its allowance already.
//
// It isn't enough that the stay pushes that trip no further. Say a tentative month in Germany puts
// the summer in Italy over. A week in France in that same month adds nothing, since no day counts
// twice. But if Germany is called off, France may be what keeps Italy over. So a stay may have no
// part in such a period, unless confirmed trips have that part too.
//
// `draws_on`, `takes` and `joins` work out the definitions of those names in meaning.stet.
import ./days { Day }
import ./meaning { counts_against, period_start }
import ./presence { Presence }
import ./trial { Trial }
import ./trips { Trip }

// A day on which `other` is already over, and the trial's trip has a part in that.
pub fn day_counted_against(trial: Trial, other: Trip) -> Day? {
  spec limit = trial.ledger.limit
  spec trips = trial.ledger.trips
  claim if result is some(day) {
    counts_against(limit, trips, trial.trip, other, day)
  } else {
    every day: Day { not counts_against(limit, trips, trial.trip, other, day) }
  }

  from = max(other.stay.arrive, trial.trip.stay.arrive)
  if from > other.stay.depart or not trial.ledger.limit.covers(other.country) { return none }
  for day in from..other.stay.depart + 1 {
    if trial.ledger.excess(day) > 0
        and trial.ledger.limit.binds(other, day)
        and draws_on(trial, day) {
      return day
    }
  }

  none
}

// Whether the trip has a part in what's used of the period that ends on `day`, by taking a day of
// it or by holding its visit together.
fn draws_on(trial: Trial, day: Day) -> Bool {
  claim result == meaning.draws_on(trial.ledger.limit, trial.ledger.trips, trial.trip, day)

  stay = trial.trip.stay
  start = trial.period_start(day)
  (first, last) = (max(stay.arrive, start), min(stay.depart, day))
  if first > last or not trial.ledger.limit.covers(trial.trip.country) { return false }
  confirmed = trial.ledger.trips.filter(other => other.is_confirmed)
  for own in first..last + 1 {
    if takes(trial, confirmed, own) or joins(trial, confirmed, start, own, day) { return true }
  }

  false
}

// Whether one of the trip's days could count because of it, once tentative trips are called off.
fn takes(trial: Trial, confirmed: [Trip], day: Day) -> Bool {
  proved require confirmed == trial.ledger.trips.filter(other => other.is_confirmed)
  claim result == meaning.takes(trial.ledger.limit, trial.ledger.trips, trial.trip, day)

  if not trial.counts(day) { return false }

  // A day that the confirmed trips make count will do so whatever else happens.
  limit = trial.ledger.limit
  settled = Presence(limit, confirmed, day)
  if settled.is_counted(limit) { return false }
  if limit.binds(trial.trip, day) { return true }

  // The trip has a permit, but it could still turn another's free day of travel into a crossing.
  for other in trial.ledger.trips {
    var presence = copy settled
    presence.add(limit, other, day)
    if limit.binds(other, day) and not presence.is_counted(limit) { return true }
  }

  false
}

// Whether the night after one of the trip's days ties counted days to the visit that runs from
// `start` to `day`. A night that a confirmed trip has would tie them anyway.
fn joins(trial: Trial, confirmed: [Trip], start: Int, night: Day, day: Day) -> Bool {
  spec limit = trial.ledger.limit
  spec trips = trial.ledger.trips
  proved require confirmed == trips.filter(other => other.is_confirmed)
  proved require start == period_start(limit, trips + [trial.trip], day) and start <= night
  claim result == meaning.joins(limit, trips, trial.trip, night, day)

  is_night_of_the_visit =
    trial.ledger.limit.period == :each_visit and night < min(trial.trip.stay.depart, day)
  if not is_night_of_the_visit { return false }
  follows_counted_days = trial.between(start, night + 1) > 0
  follows_counted_days and not Presence(trial.ledger.limit, confirmed, night).sleeps_there
}
