import ./helpers { confirmed, day, schengen, tentative, uk_tax }
import ./model { SmallLimit, SmallTrip }

fn latest(limit: Limit, others: [Trip], country: trips.Country, arrive: Str) -> Day? {
  latest_departure(Itinerary([limit], others), tentative(9, country, arrive, arrive))
}

test "with nothing else planned, the longest stay is the whole allowance" {
  expect latest(schengen, [], "FR", "2027-01-01") == day("2027-03-31")

  // The day of departure is free, so 45 midnights make a stay of 46 days.
  expect latest(uk_tax, [], "GB", "2027-05-01") == day("2027-06-15")
  expect latest(schengen, [], "JP", "2027-01-01") == last_day
}

test "a stay is longer than the allowance on arrival, if days come back during it" {
  winter = confirmed(1, "FR", "2027-01-01", "2027-03-01")
  expect latest(schengen, [winter], "FR", "2027-05-31") == day("2027-08-28")
  expect latest(schengen, [winter], "FR", "2027-05-30") == day("2027-06-28")
  expect latest(uk_tax, [], "GB", "2027-03-01") == day("2027-05-21")
}

test "the longest stay leaves room for a later trip, if that's confirmed" {
  summer = confirmed(1, "IT", "2027-06-01", "2027-07-30")
  expect latest(schengen, [summer], "FR", "2027-03-01") == day("2027-03-30")
  expect latest(schengen, [Trip { ..summer, is_confirmed: false }], "FR", "2027-03-01")
    == day("2027-05-29")
  expect latest(schengen, [summer], "JP", "2027-03-01") == day("2027-06-01")
}

test "after ninety days there's no stay until the first of them comes back" {
  itinerary = Itinerary([schengen], [confirmed(1, "FR", "2027-01-01", "2027-03-31")])
  visit = tentative(2, "DE", "2027-06-29", "2027-06-29")
  expect latest_departure(itinerary, visit) is none
  expect earliest_arrival(itinerary, visit, day("2027-04-01"), last_day, :next_room)
    == day("2027-06-30")
  expect earliest_arrival(itinerary, visit, day("2027-04-01"), day("2027-06-29"), :next_room)
    is none
}

test "no arrival is offered that would run off the calendar" {
  week = tentative(1, "FR", "2027-01-01", "2027-01-07")
  expect earliest_arrival(Itinerary([], []), week, last_day - 6, last_day, :next_room)
    == last_day - 6
  expect earliest_arrival(Itinerary([], []), week, last_day - 5, last_day, :next_room) is none
}

test "offers agree with the model" (
  small_limits: List<SmallLimit>,
  small_trips: List<SmallTrip>,
  small_trip: SmallTrip,
  goal: Goal,
) {
  set_time_limit(120s)
  (limits, others) = (model.limits_of(small_limits), model.trips_of(small_trips))
  (itinerary, trip) = (Itinerary(limits, others), small_trip.trip(9))

  // A confirmed trip at the edge of the small world keeps the search from running on to 2099.
  edge = confirmed(8, "JP", "2028-02-05", "2028-02-06")
  last = latest_departure(Itinerary(limits, others + [edge]), trip)
  for depart in trip.stay.arrive..=edge.stay.depart {
    expect model.fits(limits, others + [edge], trip.leaving_on(depart))
      == (depart <= (last else -1))
  }

  arrivals = List.filled_by(21, i => Day(model.first_day + i))
  expect earliest_arrival(itinerary, trip, arrivals[0], arrivals[20], goal)
    == arrivals.first_where(arrive => model.can_quote(limits, others, trip.moved_to(arrive), goal))
}
