// The searches for the longest stay, and for the earliest arrival that's clear of other trips.
import ./days { Day, Stay, last_day }
import ./itinerary { Itinerary }
import ./limits { Limit }
import ./meaning {
  counts_add_up, days_counted, draws_on, excess, excess_grows, fits, is_clear, is_counted, is_open,
  joins, period_start, periods_grow, respects, sleeps_there, takes,
}
import ./obstacles { first_obstacle }
import ./trips { Goal, Trip }

// The last day on which `trip` could end, keeping its arrival. It's none if even a day trip doesn't
// fit. The itinerary has the traveler's other trips.
pub fn latest_departure(itinerary: Itinerary, trip: Trip) -> Day? {
  claim if result is some(latest) { latest >= trip.stay.arrive }
  claim every depart: Day {
    if depart >= trip.stay.arrive {
      fits(itinerary.limits, itinerary.trips, trip.leaving_on(depart))
        == (result is some(latest) and depart <= latest)
    }
  }

  spec (limits, trips) = (itinerary.limits, itinerary.trips)
  arrive = trip.stay.arrive
  var fitting: Int = arrive - 1, failing: Int = last_day + 1
  while failing - fitting > 1 {
    // Every departure up to `fitting` fits.
    invariant every depart: Day {
      if arrive <= depart <= fitting { fits(limits, trips, trip.leaving_on(depart)) }
    }

    // No departure from `failing` on does.
    invariant every depart: Day {
      if failing <= depart { not fits(limits, trips, trip.leaving_on(depart)) }
    }

    // Long stays are slow to try, so the guess doubles until one fails, and then the gap is halved.
    guess: Day = min((fitting + failing) / 2, fitting + (fitting - arrive) + 2)
    if first_obstacle(itinerary, trip.leaving_on(guess)) is none {
      prove every depart: Day {
        if arrive <= depart <= guess { fits(limits, trips, trip.leaving_on(depart)) }
      } by {
        leaving_sooner_fits(limits, trips, trip.leaving_on(depart), trip.leaving_on(guess))
      }

      fitting = guess
    } else {
      prove every depart: Day {
        if guess <= depart { not fits(limits, trips, trip.leaving_on(depart)) }
      } by {
        // If a later departure fitted, then so would this one.
        leaving_sooner_fits(limits, trips, trip.leaving_on(guess), trip.leaving_on(depart))
      }

      failing = guess
    }
  }

  if fitting < arrive { none } else { fitting }
}

// The first day from `from` to `to` on which a trip like this one could begin. Each has to be
// tried, since a day that fits can be followed by one that doesn't.
pub fn earliest_arrival(itinerary: Itinerary, trip: Trip, from: Day, to: Day, goal: Goal) -> Day? {
  spec limits = itinerary.limits
  spec trips = itinerary.trips
  claim if result is some(first) {
    from <= first <= to
      and trip.moved_to(first).stay.arrive == first
      and is_open(limits, trips, trip.moved_to(first), goal)
  }

  claim every day: Day {
    if from <= day <= to
        and day + trip.stay.length() - 1 <= last_day
        and is_open(limits, trips, trip.moved_to(day), goal) {
      result is some(first) and first <= day
    }
  }

  last = min(to, last_day - trip.stay.length() + 1)
  for day in from..last + 1 {
    moved = trip.moved_to(day)
    if runs_into_any(itinerary.trips, moved.stay, goal) { continue }
    if first_obstacle(itinerary, moved) is none { return day }
  }

  none
}

// Tentative trips are no obstacle to the longest stay, but a return or a next room avoids them too.
pub fn runs_into_any(trips: [Trip], stay: Stay, goal: Goal) -> Bool {
  claim result == not is_clear(trips, stay, goal)

  if goal == :return_visit and stay.length() == 1 {
    trips.any(other => other.stay.has(stay.arrive))
  } else {
    trips.any(other => other.stay.clashes_with(stay))
  }
}

pub proof fn leaving_sooner_fits(limits: [Limit], trips: [Trip], shorter: Trip, longer: Trip) {
  require shorter.country == longer.country and shorter.stay.arrive == longer.stay.arrive
  require shorter.stay.depart <= longer.stay.depart
  claim if fits(limits, trips, longer) { fits(limits, trips, shorter) }

  prove every limit in limits {
    if respects(limit, trips, longer) { respects(limit, trips, shorter) }
  } by {
    // The shorter stay counts no day that the longer one doesn't, so no day is further over.
    prove every day: Day {
      excess(limit, trips + [shorter], day) <= excess(limit, trips + [longer], day)
        and if draws_on(limit, trips, shorter, day) { draws_on(limit, trips, longer, day) }
    } by {
      leaving_sooner_uses_less(limit, trips, shorter, longer, day)
    }
  }
}

proof fn leaving_sooner_uses_less(
  limit: Limit,
  trips: [Trip],
  shorter: Trip,
  longer: Trip,
  day: Day,
) {
  require shorter.country == longer.country and shorter.stay.arrive == longer.stay.arrive
  require shorter.stay.depart <= longer.stay.depart
  claim excess(limit, trips + [shorter], day) <= excess(limit, trips + [longer], day)
  claim if draws_on(limit, trips, shorter, day) { draws_on(limit, trips, longer, day) }

  (fewer, more) = (trips + [shorter], trips + [longer])
  excess_grows(limit, fewer, more, day)

  // Whatever the shorter stay ties to a visit, the longer one does too.
  start = period_start(limit, fewer, day)
  prove every night: Day {
    if start <= night and joins(limit, trips, shorter, night, day) {
      joins(limit, trips, longer, night, day)
    }
  } by {
    prove days_counted(limit, fewer, start, night + 1)
      <= days_counted(limit, more, start, night + 1)
  }
}
