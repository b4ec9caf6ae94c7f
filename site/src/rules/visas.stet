// What must hold of a visa's terms, in the words of the dates and permits that were entered.
import ./days { Day }
import ./limits { Limit, Permit }
import ./meaning {
  counts_add_up, counts_without_permits, days_counted, days_used, draws_on, excess, fits,
  is_after_calling_off, is_counted, is_over, is_overspent, is_pushed, is_there,
  more_trips_count_more, period_start, pushes_over, respects, sleeps_there, visit_start,
}
import ./safety { fewer_trips_do_no_harm, no_change_of_plan_spoils_it }
import ./trips { Trip }

spec fn is_permitted(limit: Limit, trip: Trip, day: Int) -> Bool {
  any permit in limit.permits {
    permit.country == trip.country and permit.first <= day <= permit.last
  }
}

// This depends on no other trip, so it holds whichever are called off.
pub proof fn no_offer_outstays_a_visa(limits: [Limit], trips: [Trip], trip: Trip, day: Day) {
  require fits(limits, trips, trip) and trip.stay.arrive <= day <= trip.stay.depart
  claim every limit in limits {
    if limit.covers(trip.country) and limit.leave_by is some(last) and day > last {
      is_permitted(limit, trip, day)
    }
  }
}

// Take any run of nights in the limit's countries, up to a day that counts on the offered stay or
// on a confirmed trip. It's within the allowance, unless that trip's visit was as long without the
// stay.
pub proof fn no_offer_makes_a_visit_too_long(
  limit: Limit,
  limits: [Limit],
  trips: [Trip],
  kept: [Trip],
  trip: Trip,
  judged: Trip,
  first: Day,
  day: Day,
) {
  require fits(limits, trips, trip) and limits.has(limit) and limit.period == :each_visit
  require is_after_calling_off(kept, trips)
  require judged == trip or (kept.has(judged) and judged.is_confirmed)
  require limit.binds(judged, day) and is_counted(limit, kept + [trip], day)
  require first <= day and every night in first..day { sleeps_there(limit, kept + [trip], night) }

  spec length = days_counted(limit, kept + [trip], first, day + 1)
  claim length <= limit.allowance or (judged != trip and length <= days_used(limit, kept, day))

  start = visit_start(limit, kept + [trip], day)
  counts_add_up(limit, kept + [trip], start, first, day + 1)
  if judged == trip {
    fewer_trips_do_no_harm([limit], kept + [trip], trips + [trip], trip)
    prove not is_over(limit, kept + [trip], trip, day)
  } else {
    no_change_of_plan_spoils_it(limits, trips, kept, trip)
    prove not pushes_over(limit, kept, trip, judged, day)
  }
}

pub proof fn nothing_is_used_between_visits(limit: Limit, trips: [Trip], day: Day) {
  require limit.period == :each_visit and not is_there(limit, trips, day)
  claim days_used(limit, trips, day) == 0
}

// On a day when any of the limit's countries is visited with no permit of its own, the day counts
// as if the limit had none, and Leave by holds.
pub proof fn a_permit_frees_no_other_day(limit: Limit, trips: [Trip], trip: Trip, day: Day) {
  require trips.has(trip) and limit.covers(trip.country) and trip.stay.has(day)
  require not is_permitted(limit, trip, day)
  claim is_counted(limit, trips, day) == counts_without_permits(limit, trips, day)
  claim is_over(limit, trips, trip, day)
    == (excess(limit, trips, day) > 0 or limit.leave_by is some(last) and day > last)
}

pub proof fn a_permit_frees_its_own_days(limit: Limit, trips: [Trip], day: Day) {
  claim every trip in trips {
    if is_permitted(limit, trip, day) { not is_over(limit, trips, trip, day) }
  }

  claim if every trip in trips {
    not (limit.covers(trip.country) and trip.stay.has(day)) or is_permitted(limit, trip, day)
  } {
    not is_counted(limit, trips, day)
  }
}

// A visa's terms never touch a limit that has none: one that's rolling or yearly, with no Leave by
// and no permits. There, only the days in its countries and the allowance matter.
pub proof fn without_terms_only_the_count_matters(
  limit: Limit,
  trips: [Trip],
  trip: Trip,
  day: Day,
  start: Int,
) {
  require limit.period.start(day) == start and limit.leave_by is none and limit.permits.is_empty()
  claim is_counted(limit, trips, day) == counts_without_permits(limit, trips, day)
  claim days_used(limit, trips, day) == days_counted(limit, trips, start, day + 1)
  claim is_over(limit, trips, trip, day)
    == (limit.covers(trip.country) and trip.stay.has(day) and excess(limit, trips, day) > 0)
  claim draws_on(limit, trips, trip, day)
    == (limit.covers(trip.country) and any taken: Day {
      start <= taken <= day
        and trip.stay.has(taken)
        and is_counted(limit, trips + [trip], taken)
        and not is_counted(limit, trips.filter(other => other.is_confirmed), taken)
    })
}
