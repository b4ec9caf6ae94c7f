// The harms that must never happen, proved from the definitions in meaning.stet.
import ./days { Day, last_day }
import ./limits { Limit, periods_move_forward }
import ./meaning {
  counts_add_up, days_counted, days_used, draws_on, excess, excess_grows, fits,
  is_after_calling_off, is_counted, is_over, is_overspent, is_pushed, is_within, joins,
  more_trips_count_more, period_start, periods_grow, pushes_over, sleeps_there, spares, takes,
}
import ./trips { Trip }

// If no trip is marked as over, then nobody can find a period that has too many days, whichever
// date they count back from.
pub proof fn no_period_is_overspent(limit: Limit, trips: [Trip], day: Day) {
  require every trip in trips { is_within([limit], trips, trip) }
  claim days_used(limit, trips, day) <= limit.allowance
  decreases day

  // A day that counts is part of a trip, and so it has been checked.
  if is_counted(limit, trips, day) {
    prove every trip in trips { not is_over(limit, trips, trip, day) }
  } else if day > 0 {
    no_period_is_overspent(limit, trips, day - 1)

    // Any other day adds nothing to the day before, and its period starts no earlier.
    periods_move_forward(limit.period, day - 1, day)
  }
}

// A trip by itself, with no permit, costs its length, less each end that the limit leaves out.
pub proof fn ends_count_as_specified(limit: Limit, trip: Trip) {
  require limit.covers(trip.country)
  require every day: Day {
    not (trip.stay.has(day) and limit.has_permit(trip.country, day))
  }

  spec free_ends = Int(not limit.counts_arrival) + Int(not limit.counts_departure)
  claim days_counted(limit, [trip], 0, last_day + 1) == max(0, trip.stay.length() - free_ends)
  claim if trip.stay.length() > 1 {
    is_counted(limit, [trip], trip.stay.arrive) == limit.counts_arrival
      and is_counted(limit, [trip], trip.stay.depart) == limit.counts_departure
  }

  from = trip.stay.arrive + Int(not limit.counts_arrival)
  until = max(from, trip.stay.depart + Int(limit.counts_departure))

  // The days that count are one unbroken run.
  prove every day: Int { is_counted(limit, [trip], day) == (from <= day < until) }

  // None counts before it.
  prove days_counted(limit, [trip], 0, from) == 0

  // Every day of the run counts.
  prove days_counted(limit, [trip], from, until) == until - from
  prove days_counted(limit, [trip], until, last_day + 1) == 0
}

// Nobody is charged again for a trip that's entered twice, or for one during another in the group,
// unless that other's days were under a permit.
pub proof fn shared_days_are_free(limit: Limit, trips: [Trip], outer: Trip, inner: Trip, day: Day) {
  require trips.has(outer) and limit.covers(outer.country)
  require outer.stay.arrive <= inner.stay.arrive and inner.stay.depart <= outer.stay.depart
  require inner.country == outer.country or every shared: Day {
    not (inner.stay.has(shared) and limit.has_permit(outer.country, shared))
  }

  claim days_used(limit, trips + [inner], day) == days_used(limit, trips, day)
}

// Nobody is charged for a trip to a country that the limit doesn't cover.
pub proof fn other_countries_are_free(limit: Limit, trips: [Trip], trip: Trip, day: Day) {
  require not limit.covers(trip.country)
  claim days_used(limit, trips + [trip], day) == days_used(limit, trips, day)
}

// However many trips share a day, a stretch of the calendar never counts for more than its length.
pub proof fn no_day_counts_twice(limit: Limit, trips: [Trip], from: Day, to: Day) {
  require from <= to
  claim days_counted(limit, trips, from, to + 1) <= to - from + 1
}

// Someone who takes a stay that fits is within their limits on it. So are they on every confirmed
// trip that was within its limits before, however many months away that is.
pub proof fn no_confirmed_trip_is_spoiled(limits: [Limit], trips: [Trip], trip: Trip) {
  require fits(limits, trips, trip)
  claim is_within(limits, trips + [trip], trip)
  claim every other in trips {
    if other.is_confirmed and is_within(limits, trips, other) {
      is_within(limits, trips + [trip], other)
    }
  }
}

// Nor does such a stay spoil a confirmed trip later on, whichever tentative trips are called off.
pub proof fn no_change_of_plan_spoils_it(limits: [Limit], trips: [Trip], kept: [Trip], trip: Trip) {
  require fits(limits, trips, trip)
  require is_after_calling_off(kept, trips)
  claim every limit in limits {
    every other in kept {
      not (other.is_confirmed and is_pushed(limit, kept, trip, other))
    }
  }

  prove every limit in limits {
    every other in kept {
      every day: Day {
        if other.is_confirmed { not pushes_over(limit, kept, trip, other, day) }
      }
    }
  } by {
    if other.is_confirmed { stays_spared(limit, trips, kept, trip, other, day) }
  }
}

proof fn stays_spared(
  limit: Limit,
  trips: [Trip],
  kept: [Trip],
  trip: Trip,
  other: Trip,
  day: Day,
) {
  require spares(limit, trips, trip, other, day)
  require is_after_calling_off(kept, trips)
  claim not pushes_over(limit, kept, trip, other, day)

  // A day that's over with fewer trips is over with all of them.
  excess_grows(limit, kept + [trip], trips + [trip], day)

  if is_overspent(limit, trips, other, day) { adds_nothing(limit, trips, kept, trip, day) }
}

// A stay that doesn't draw on a period adds nothing to it, whichever tentative trips are kept.
proof fn adds_nothing(limit: Limit, trips: [Trip], kept: [Trip], trip: Trip, day: Day) {
  require not draws_on(limit, trips, trip, day)
  require is_after_calling_off(kept, trips)
  claim days_used(limit, kept + [trip], day) == days_used(limit, kept, day)
  claim is_counted(limit, kept + [trip], day) == is_counted(limit, kept, day)

  earliest = period_start(limit, trips + [trip], day)
  joined = period_start(limit, kept + [trip], day)
  start = period_start(limit, kept, day)
  more_trips_count_more(limit, kept, kept + [trip])
  more_trips_count_more(limit, kept + [trip], trips + [trip])

  // So `earliest <= joined <= start`.
  periods_grow(limit, kept, kept + [trip], day)
  periods_grow(limit, kept + [trip], trips + [trip], day)

  // The stay takes no day from the period.
  prove every taken: Day {
    if earliest <= taken <= day {
      is_counted(limit, kept + [trip], taken) == is_counted(limit, kept, taken)
    }
  } by {
    if limit.covers(trip.country) and trip.stay.has(taken) {
      takes_nothing(limit, trips, kept, trip, taken)
    }
  }

  // If it makes the visit begin sooner, none of the days that it ties on counts.
  if joined < start {
    night: Day = start - 1
    prove sleeps_there(limit, kept + [trip], night) and not sleeps_there(limit, kept, night)
    prove limit.covers(trip.country) and trip.stay.arrive <= night < trip.stay.depart
    prove not sleeps_there(limit, trips.filter(one => one.is_confirmed), night)
    prove not joins(limit, trips, trip, night, day)
    counts_add_up(limit, trips + [trip], earliest, joined, start)
    prove days_counted(limit, trips + [trip], joined, start) == 0
    prove days_counted(limit, kept + [trip], joined, start)
      <= days_counted(limit, trips + [trip], joined, start)
    counts_add_up(limit, kept + [trip], joined, start, day + 1)
  }
}

proof fn takes_nothing(limit: Limit, trips: [Trip], kept: [Trip], trip: Trip, day: Day) {
  require not takes(limit, trips, trip, day)
  require is_after_calling_off(kept, trips)
  claim is_counted(limit, kept + [trip], day) == is_counted(limit, kept, day)

  confirmed = trips.filter(one => one.is_confirmed)
  if is_counted(limit, kept + [trip], day) {
    prove is_counted(limit, trips + [trip], day)
    prove if is_counted(limit, confirmed, day) { is_counted(limit, kept, day) }
    prove every one in kept {
      if is_counted(limit, confirmed + [one], day) { is_counted(limit, kept, day) }
    }
  }
}

// Taking trips away, or listing them in another order, never puts a trip over.
pub proof fn fewer_trips_do_no_harm(limits: [Limit], fewer: [Trip], more: [Trip], trip: Trip) {
  require every kept in fewer { more.has(kept) }
  claim if is_within(limits, more, trip) { is_within(limits, fewer, trip) }

  prove every limit in limits {
    every day: Day { excess(limit, fewer, day) <= excess(limit, more, day) }
  } by {
    excess_grows(limit, fewer, more, day)
  }
}
