// All that the page says about the trip in hand.
import ./days { Day, Stay, last_day, nearest_day }
import ./itinerary { Itinerary }
import ./meaning { fits, is_far_enough, is_noticed, is_open, long_visits_are_noticed }
import ./obstacles { Obstacle, first_obstacle }
import ./offers { earliest_arrival, latest_departure }
import ./trips { Goal, Trip }

// `obstacle` is what one more day would run into. It's none if the stay could go on for good.
pub data Longest { stay: Stay?, obstacle: Obstacle? }

pub fn longest_stay(others: Itinerary, trip: Trip) -> Longest {
  claim if result.stay is some(stay) {
    stay.arrive == trip.stay.arrive and fits(others.limits, others.trips, trip.on(stay))
  }

  claim every depart: Day {
    if depart >= trip.stay.arrive and fits(others.limits, others.trips, trip.leaving_on(depart)) {
      result.stay is some(stay) and depart <= stay.depart
    }
  }

  // There's no obstacle only if the traveler could stay until the calendar ends.
  claim (result.obstacle is none) == fits(others.limits, others.trips, trip.leaving_on(last_day))

  // The obstacle is what one more day runs into, or what a day trip does if no stay fits.
  claim if result.obstacle is some(obstacle) {
    too_late = if result.stay is some(stay) { stay.depart + 1 } else { trip.stay.arrive }
    too_late <= last_day and obstacle.blocks(others.limits, others.trips, trip.leaving_on(too_late))
  }

  arrive = trip.stay.arrive
  depart = latest_departure(others, trip)
    else return Longest { stay: none, obstacle: first_obstacle(others, trip.leaving_on(arrive)) }
  obstacle = if depart < last_day {
    first_obstacle(others, trip.leaving_on(depart + 1))
  } else {
    none
  }

  Longest { stay: Stay { arrive, depart }, obstacle }
}

// The dates that Shorten or Extend offers to a trip, in place of its present ones.
pub fn Longest.offer(self, present: Stay, today: Day) -> Stay? {
  claim if result is some(stay) { stay == @stay and present.can_become(stay, today) }
  claim if @stay is some(stay) and @obstacle is not none and stay.arrive == present.arrive {
    (result is not none) == (stay != present and present.depart >= today and stay.depart >= today)
  }

  stay = try @stay
  if @obstacle is none or stay == present or not present.can_become(stay, today) { return none }
  stay
}

// Whether it's too late to keep to the longest stay, on a trip that hasn't ended.
pub fn Longest.has_passed(self, present: Stay, today: Day) -> Bool {
  @stay is some(stay) and stay.depart < today <= present.depart
}

// The first stay that fits, or else the last arrival that was tried.
pub type Opening = at(Stay) | none_by(Day)

// The first stay of this many days, from `from` on, that the traveler could take in this country.
pub fn first_opening(
  itinerary: Itinerary,
  like: Trip,
  length: Int,
  from: Day,
  goal: Goal,
) -> Opening {
  require 1 <= length <= last_day + 1
  spec wanted = like.on(Stay { arrive: 0, depart: length - 1 })
  claim if result is :at(stay) {
    stay.arrive >= from
      and stay.length() == length
      and is_open(itinerary.limits, itinerary.trips, like.on(stay), goal)
  }

  claim if result is :none_by(last) { is_far_enough(itinerary.limits, itinerary.trips, from, last) }
  claim every day: Day {
    if from <= day <= last_day + 1 - length
        and is_open(itinerary.limits, itinerary.trips, wanted.moved_to(day), goal) {
      match result {
        :at(stay) => stay.arrive <= day
        :none_by(last) => last < day
      }
    }
  }

  visit = like.on(Stay { arrive: 0, depart: length - 1 })
  last = horizon(itinerary, from)
  arrive = earliest_arrival(itinerary, visit, from, last, goal) else return :none_by(last)
  :at(visit.stay.moved_to(arrive))
}

// A year after every trip has dropped out of every period. Waiting longer frees no more days.
fn horizon(itinerary: Itinerary, from: Day) -> Day {
  last_departure = itinerary.trips.map(trip => trip.stay.depart).max() else from
  longest_wait = itinerary.limits.map(limit => limit.period.search_length()).max() else 1
  nearest_day(max(from, last_departure) + longest_wait + 366)
}

// The first time that the traveler could be back in the trip's country, for this many days. The
// itinerary has the trip in it.
pub fn earliest_return(itinerary: Itinerary, trip: Trip, length: Int, today: Day) -> Opening {
  require 1 <= length <= last_day + 1
  claim if result is :at(stay) {
    stay.arrive > trip.stay.depart
      and stay.arrive >= today
      and stay.length() == length
      and is_open(itinerary.limits, itinerary.trips, trip.on(stay), :return_visit)
  }

  claim if result is :none_by(last) {
    is_far_enough(itinerary.limits, itinerary.trips, max(trip.stay.depart + 1, today), last)
  }

  claim every sooner: Stay {
    if sooner.arrive > trip.stay.depart
        and sooner.arrive >= today
        and sooner.length() == length
        and is_open(itinerary.limits, itinerary.trips, trip.on(sooner), :return_visit) {
      match result {
        :at(stay) => stay.arrive <= sooner.arrive
        :none_by(last) => last < sooner.arrive
      }
    }
  }

  if trip.stay.depart == last_day { return :none_by(last_day) }
  first_opening(itinerary, trip, length, max(trip.stay.depart + 1, today), :return_visit)
}

// The fewest days of a visit that every limit on the country takes notice of. A shorter one may be
// free at any time, so it would say nothing about when the allowance comes back.
pub fn shortest_visit(itinerary: Itinerary, trip: Trip) -> Int {
  claim 1 <= result <= 3
  claim every stay: Stay {
    (stay.length() >= result) == every limit in itinerary.limits {
      if limit.covers(trip.country) { is_noticed(limit, trip.on(stay)) }
    }
  }

  prove every stay: Stay {
    every limit in itinerary.limits {
      if limit.covers(trip.country) {
        is_noticed(limit, trip.on(stay))
          == (stay.length() > Int(not limit.counts_arrival) + Int(not limit.counts_departure))
      }
    }
  } by {
    if limit.covers(trip.country) { long_visits_are_noticed(limit, trip.on(stay)) }
  }

  free_ends = itinerary.limits
    .filter(limit => limit.covers(trip.country))
    .map(limit => Int(not limit.counts_arrival) + Int(not limit.counts_departure))
  1 + (free_ends.max() else 0)
}
