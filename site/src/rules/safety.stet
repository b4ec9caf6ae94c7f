// The harms that must never happen, proved from the definitions in meaning.stet.
import ./days { Day }
import ./limits { Limit, periods_move_forward }
import ./meaning {
  days_counted, days_used, excess, excess_grows, fits, is_counted, is_over, is_within,
}
import ./trips { Trip }

// If no trip is marked as over, then nobody can find a period that has too many days, whichever
// date they count back from.
pub proof fn no_period_is_overspent(limit: Limit, trips: [Trip], day: Day) {
  require every trip in trips { is_within([limit], trips, trip) }
  claim days_used(limit, trips, day) <= limit.allowance
  decreases day

  // A day that counts is part of a trip, and so it has been checked.
  if is_counted(limit, trips, day) {
    prove every trip in trips { not is_over(limit, trips, trip, day) }
  } else if day > 0 {
    no_period_is_overspent(limit, trips, day - 1)

    // Any other day adds nothing to the day before, and its period starts no earlier.
    periods_move_forward(limit.period, day - 1, day)
  }
}

// However many trips share a day, a stretch of the calendar never counts for more than its length.
pub proof fn no_day_counts_twice(limit: Limit, trips: [Trip], from: Day, to: Day) {
  require from <= to
  claim days_counted(limit, trips, from, to + 1) <= to - from + 1
}

// Someone who takes a stay that fits is within their limits on it. So are they on every confirmed
// trip that was within its limits before, however many months away that is.
pub proof fn no_confirmed_trip_is_spoiled(limits: [Limit], trips: [Trip], trip: Trip) {
  require fits(limits, trips, trip)
  claim is_within(limits, trips + [trip], trip)
  claim every other in trips {
    if other.is_confirmed and is_within(limits, trips, other) {
      is_within(limits, trips + [trip], other)
    }
  }
}

// Taking trips away, or listing them in another order, never puts a trip over.
pub proof fn fewer_trips_do_no_harm(limits: [Limit], fewer: [Trip], more: [Trip], trip: Trip) {
  require every kept in fewer { more.has(kept) }
  claim if is_within(limits, more, trip) { is_within(limits, fewer, trip) }

  prove every limit in limits {
    every day: Day { excess(limit, fewer, day) <= excess(limit, more, day) }
  } by {
    excess_grows(limit, fewer, more, day)
  }
}
