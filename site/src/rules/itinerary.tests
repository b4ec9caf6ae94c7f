import ./helpers { confirmed, day, permit, schengen, tentative, uk_tax }
import ./model { SmallLimit, SmallTrip }

test "ninety days are within the limit, and the ninety-first is over" {
  ninety = confirmed(1, "FR", "2027-01-01", "2027-03-31")
  expect Itinerary([schengen], [ninety]).breaches(ninety).is_empty()
  longer = confirmed(1, "FR", "2027-01-01", "2027-04-01")
  expect Itinerary([schengen], [longer]).breaches(longer)
    == [Breach { limit: schengen, days: [day("2027-04-01")] }]
}

test "a stay is over in its middle, though its first and last days are fine" {
  winter = confirmed(1, "GB", "2027-01-01", "2027-02-12")
  easter = confirmed(2, "GB", "2027-04-01", "2027-04-12")
  itinerary = Itinerary([uk_tax], [winter, easter])
  expect itinerary.breaches(winter).is_empty()
  expect itinerary.breaches(easter)
    == [Breach { limit: uk_tax, days: [day("2027-04-04"), day("2027-04-05")] }]
}

test "a trip answers to every limit that covers it, and to no other" {
  france = Limit { ..schengen, id: 3, region: :countries(["FR"]), allowance: 30 }
  paris = confirmed(1, "FR", "2027-01-01", "2027-04-02")
  london = tentative(2, "GB", "2027-04-02", "2027-04-04")
  itinerary = Itinerary([schengen, uk_tax, france], [paris, london])
  expect itinerary.breaches(paris).map(breach => (breach.limit.id, breach.days.size))
    == [(1, 2), (3, 62)]
  expect itinerary.breaches(london).is_empty()
}

test "a trip under a permit isn't over, even after Leave by or on a day that another trip is" {
  limit = Limit {
    ..schengen,
    allowance: 2,
    leave_by: day("2027-04-08"),
    permits: [permit("IT", "2027-04-03", "2027-04-10"), permit("IT", "2027-04-01", "2027-04-05")],
  }

  (paris, rome) =
    (confirmed(1, "FR", "2027-04-01", "2027-04-03"), confirmed(2, "IT", "2027-04-03", "2027-04-11"))
  itinerary = Itinerary([limit], [paris, rome])
  expect itinerary.breaches(paris) == [Breach { limit, days: [day("2027-04-03")] }]
  expect itinerary.breaches(rome) == [Breach { limit, days: [day("2027-04-11")] }]
  expect days_under_permit(limit, rome) == 8 and days_under_permit(limit, paris) == 0
}

test "a trip clashes with those that it overlaps, and not with itself" {
  paris = confirmed(1, "FR", "2027-01-01", "2027-01-10")
  rome = tentative(2, "IT", "2027-01-09", "2027-01-12")
  london = tentative(3, "GB", "2027-01-10", "2027-01-11")
  expect Itinerary([], [paris, rome, london]).clashes(paris) == [rome]
}

test "the days that a trip is over are the model's" (
  small_limit: SmallLimit,
  small_trips: List<SmallTrip>,
) {
  (limit, trips) = (small_limit.limit(0), model.trips_of(small_trips))
  itinerary = Itinerary([limit], trips)
  for trip in trips {
    expect itinerary.breaches(trip).flat_map(breach => breach.days)
      == model.days_over(limit, trips, trip)
  }
}
