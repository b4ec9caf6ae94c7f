// What the rules mean, written as plainly as possible. None of this runs. The claims in the other
// files say that their code gives these answers.
import ./days { Day, Stay, last_day }
import ./limits { Limit }
import ./trips { Goal, Trip }

pub spec fn is_there(limit: Limit, trips: [Trip], day: Int) -> Bool {
  any trip in trips {
    limit.covers(trip.country) and trip.stay.arrive <= day <= trip.stay.depart
  }
}

// Whether the traveler is in the limit's countries on the night that follows `day`.
pub spec fn sleeps_there(limit: Limit, trips: [Trip], day: Int) -> Bool {
  any trip in trips {
    limit.covers(trip.country) and trip.stay.arrive <= day < trip.stay.depart
  }
}

// Arriving and departing are about the whole group of countries. So the day of a crossing from one
// of them to another is neither, and it always counts.
pub spec fn counts_without_permits(limit: Limit, trips: [Trip], day: Int) -> Bool {
  is_arrival = not sleeps_there(limit, trips, day - 1)
  is_departure = not sleeps_there(limit, trips, day)
  is_there(limit, trips, day)
    and (limit.counts_arrival or not is_arrival)
    and (limit.counts_departure or not is_departure)
}

// Whether the traveler is in any of the limit's countries without a permit for it.
pub spec fn is_bound(limit: Limit, trips: [Trip], day: Int) -> Bool {
  any trip in trips { limit.binds(trip, day) }
}

pub spec fn is_counted(limit: Limit, trips: [Trip], day: Int) -> Bool {
  counts_without_permits(limit, trips, day) and is_bound(limit, trips, day)
}

// This goes through the days and not the trips, which is why no day can count twice.
pub spec fn days_counted(limit: Limit, trips: [Trip], from: Int, until: Int) -> Int {
  range_list(from, until).count(day => is_counted(limit, trips, day))
}

// The first day of the visit that `day` is part of. Between visits it's `day` itself, which doesn't
// count, so nothing is used.
pub spec fn visit_start(limit: Limit, trips: [Trip], day: Day) -> Day {
  claim result <= day and not sleeps_there(limit, trips, result - 1)
  claim every night: Int {
    if result <= night < day { sleeps_there(limit, trips, night) }
  }

  decreases day

  if sleeps_there(limit, trips, day - 1) { visit_start(limit, trips, day - 1) } else { day }
}

pub spec fn period_start(limit: Limit, trips: [Trip], day: Day) -> Int {
  limit.period.start(day) else visit_start(limit, trips, day)
}

pub spec fn days_used(limit: Limit, trips: [Trip], day: Day) -> Int {
  days_counted(limit, trips, period_start(limit, trips, day), day + 1)
}

// How far over its allowance the limit is on a day that counts toward it.
pub spec fn excess(limit: Limit, trips: [Trip], day: Day) -> Int {
  if is_counted(limit, trips, day) {
    max(0, days_used(limit, trips, day) - limit.allowance)
  } else {
    0
  }
}

pub spec fn is_overspent(limit: Limit, trips: [Trip], trip: Trip, day: Day) -> Bool {
  limit.binds(trip, day) and excess(limit, trips, day) > 0
}

// A day after Leave by needn't be one that counts.
pub spec fn is_late(limit: Limit, trip: Trip, day: Day) -> Bool {
  limit.binds(trip, day) and limit.has_expired(day)
}

pub spec fn is_over(limit: Limit, trips: [Trip], trip: Trip, day: Day) -> Bool {
  is_overspent(limit, trips, trip, day) or is_late(limit, trip, day)
}

// Every day of the stay is checked, and not just its last.
pub spec fn is_within(limits: [Limit], trips: [Trip], trip: Trip) -> Bool {
  every limit in limits {
    every day: Day { not is_over(limit, trips, trip, day) }
  }
}

// Whether adding `trip` puts `other` over the allowance on this day, or further over than it was.
// Leave by has no part in that, since the visa may be renewed.
pub spec fn pushes_over(limit: Limit, trips: [Trip], trip: Trip, other: Trip, day: Day) -> Bool {
  limit.binds(other, day) and excess(limit, trips + [trip], day) > excess(limit, trips, day)
}

pub spec fn is_pushed(limit: Limit, trips: [Trip], trip: Trip, other: Trip) -> Bool {
  any day: Day { pushes_over(limit, trips, trip, other, day) }
}

// Whether a day of `trip` may count because of it. A day that it shares with a tentative trip is
// still its own, since that trip may be called off. Under its own permit, all that it can do is
// turn another trip's free day of travel into a crossing.
pub spec fn takes(limit: Limit, trips: [Trip], trip: Trip, day: Day) -> Bool {
  confirmed = trips.filter(other => other.is_confirmed)
  is_counted(limit, trips + [trip], day)
    and not is_counted(limit, confirmed, day)
    and (limit.binds(trip, day) or any other in trips {
      limit.binds(other, day) and not is_counted(limit, confirmed + [other], day)
    })
}

// Whether the night after a day of `trip` ties counted days to a visit that goes on to `day`. That
// can make the visit too long, though the trip adds no day of its own.
pub spec fn joins(limit: Limit, trips: [Trip], trip: Trip, night: Day, day: Day) -> Bool {
  limit.period == :each_visit
    and night < min(trip.stay.depart, day)
    and not sleeps_there(limit, trips.filter(other => other.is_confirmed), night)
    and days_counted(limit, trips + [trip], period_start(limit, trips + [trip], day), night + 1) > 0
}

// Whether `trip` has a part in what's used of the period that ends on `day`.
pub spec fn draws_on(limit: Limit, trips: [Trip], trip: Trip, day: Day) -> Bool {
  limit.covers(trip.country) and any taken: Day {
    period_start(limit, trips + [trip], day) <= taken <= day
      and trip.stay.has(taken)
      and (takes(limit, trips, trip, taken) or joins(limit, trips, trip, taken, day))
  }
}

// Whether `other` is already over the allowance on this day, and `trip` would have a part in that.
pub spec fn counts_against(limit: Limit, trips: [Trip], trip: Trip, other: Trip, day: Day) -> Bool {
  is_overspent(limit, trips, other, day) and draws_on(limit, trips, trip, day)
}

pub spec fn spares(limit: Limit, trips: [Trip], trip: Trip, other: Trip, day: Day) -> Bool {
  not pushes_over(limit, trips, trip, other, day)
    and not counts_against(limit, trips, trip, other, day)
}

// Whether a trip can be added without going over this limit, or harming a confirmed trip under it.
pub spec fn respects(limit: Limit, trips: [Trip], trip: Trip) -> Bool {
  every day: Day {
    not is_over(limit, trips + [trip], trip, day) and every other in trips {
      if other.is_confirmed { spares(limit, trips, trip, other, day) }
    }
  }
}

// What has to be true of any stay that the page offers.
pub spec fn fits(limits: [Limit], trips: [Trip], trip: Trip) -> Bool {
  (every other in trips {
    not (other.is_confirmed and other.stay.clashes_with(trip.stay))
  }) and every limit in limits { respects(limit, trips, trip) }
}

// Whether `kept` is what's left of `trips` once some, all or none of the tentative ones are called
// off.
pub spec fn is_after_calling_off(kept: [Trip], trips: [Trip]) -> Bool {
  (every trip in kept { trips.has(trip) })
    and every trip in trips { kept.has(trip) or not trip.is_confirmed }
}

// Whether a stay shares only days of travel with the trips, where one ends as the other begins. A
// one-day return may not even do that.
pub spec fn is_clear(trips: [Trip], stay: Stay, goal: Goal) -> Bool {
  every other in trips {
    every day: Day {
      if stay.has(day) and other.stay.has(day) {
        (other.stay.depart == day == stay.arrive or stay.depart == day == other.stay.arrive)
          and not (goal == :return_visit and stay.length() == 1)
      }
    }
  }
}

// What has to be true of a return, or of the next room for a whole trip.
pub spec fn is_open(limits: [Limit], trips: [Trip], trip: Trip, goal: Goal) -> Bool {
  fits(limits, trips, trip) and is_clear(trips, trip.stay, goal)
}

// Whether the traveler spent each day before today, and the night after it, in the same places. A
// limit can cover any one country, so this holds country by country.
pub spec fn is_same_past(before: [Trip], after: [Trip], today: Day) -> Bool {
  every limit: Limit {
    every day in 0..today {
      is_there(limit, after, day) == is_there(limit, before, day)
        and sleeps_there(limit, after, day) == sleeps_there(limit, before, day)
    }
  }
}

// A search that begins at `from` may give up at `last` only if the calendar ends there, or else a
// year after its start and every trip have dropped out of every period.
pub spec fn is_far_enough(limits: [Limit], trips: [Trip], from: Int, last: Day) -> Bool {
  last == last_day
    or (is_long_after(limits, from, last)
      and every trip in trips { is_long_after(limits, trip.stay.depart, last) })
}

spec fn is_long_after(limits: [Limit], day: Int, last: Day) -> Bool {
  last >= day + 366 and every limit in limits {
    match limit.period {
      :rolling(length) => last >= day + length + 366
      :yearly(_) | :each_visit => last >= day + 366 + 366
    }
  }
}

// Whether any day of a trip would count toward the limit, if it were the only trip and had no
// permit.
pub spec fn is_noticed(limit: Limit, trip: Trip) -> Bool {
  any day: Day { counts_without_permits(limit, [trip], day) }
}

pub proof fn counts_add_up(limit: Limit, trips: [Trip], from: Int, middle: Int, until: Int) {
  require from <= middle <= until
  claim days_counted(limit, trips, from, until)
    == days_counted(limit, trips, from, middle) + days_counted(limit, trips, middle, until)
}

// With more nights, a visit begins no later.
pub proof fn periods_grow(limit: Limit, fewer: [Trip], more: [Trip], day: Day) {
  require every night: Int {
    if night < day and sleeps_there(limit, fewer, night) { sleeps_there(limit, more, night) }
  }

  claim period_start(limit, more, day) <= period_start(limit, fewer, day)
}

pub proof fn more_trips_count_more(limit: Limit, fewer: [Trip], more: [Trip]) {
  require every trip in fewer { more.has(trip) }
  claim every night: Int {
    if sleeps_there(limit, fewer, night) { sleeps_there(limit, more, night) }
  }

  claim every day: Int {
    if is_counted(limit, fewer, day) { is_counted(limit, more, day) }
  }
}

// Counting more of the days and nights up to `day` never leaves it less far over.
pub proof fn excess_grows(limit: Limit, fewer: [Trip], more: [Trip], day: Day) {
  require every earlier: Int {
    if earlier <= day and is_counted(limit, fewer, earlier) { is_counted(limit, more, earlier) }
  }

  require every night: Int {
    if night < day and sleeps_there(limit, fewer, night) { sleeps_there(limit, more, night) }
  }

  claim excess(limit, fewer, day) <= excess(limit, more, day)

  // The period takes in all that it did, and no fewer of those days count.
  periods_grow(limit, fewer, more, day)
  start = period_start(limit, fewer, day)
  prove days_counted(limit, fewer, start, day + 1) <= days_counted(limit, more, start, day + 1)
}

pub proof fn long_visits_are_noticed(limit: Limit, trip: Trip) {
  require limit.covers(trip.country)

  spec free_ends = Int(not limit.counts_arrival) + Int(not limit.counts_departure)
  claim is_noticed(limit, trip) == (trip.stay.length() > free_ends)

  if trip.stay.length() > free_ends {
    first: Day = trip.stay.arrive + Int(not limit.counts_arrival)
    prove counts_without_permits(limit, [trip], first)
  }
}
