import ./helpers { confirmed, day, gulf, permit, schengen, tentative, uk_tax }
import ./model { SmallLimit, SmallTrip }

fn used(limit: Limit, trips: [Trip], date: Str) -> Int {
  limit.allowance - Ledger(limit, trips).left(day(date))
}

test "arrival and departure count as the limit says" {
  (counts_arrival, counts_departure, week, day_trip) =
    each((true, true, 7, 1), (true, false, 6, 0), (false, true, 6, 0), (false, false, 5, 0))
  limit = Limit { ..schengen, counts_arrival, counts_departure }
  expect used(limit, [confirmed(1, "FR", "2027-03-01", "2027-03-07")], "2027-04-01") == week
  expect used(limit, [confirmed(1, "FR", "2027-03-01", "2027-03-01")], "2027-04-01") == day_trip
}

test "a crossing inside the group counts once, even if the ends of a visit don't count" {
  trips = [
    confirmed(1, "FR", "2027-03-01", "2027-03-05"),
    confirmed(2, "DE", "2027-03-05", "2027-03-10"),
  ]
  expect used(schengen, trips, "2027-04-01") == 10
  whole_days = Limit { ..schengen, counts_arrival: false, counts_departure: false }
  expect used(whole_days, trips, "2027-04-01") == 8
}

test "trips that overlap count each day once, in whatever order they're listed" {
  trips = [
    tentative(1, "DE", "2027-03-08", "2027-03-12"),
    confirmed(2, "FR", "2027-03-01", "2027-03-10"),
    confirmed(3, "FR", "2027-03-01", "2027-03-10"),
    confirmed(4, "GB", "2027-03-12", "2027-03-20"),
  ]
  expect used(schengen, trips, "2027-04-01") == 12
}

test "a day comes back 180 days after it was spent" {
  trips = [confirmed(1, "FR", "2027-01-01", "2027-03-31")]
  expect used(schengen, trips, "2027-06-29") == 90
  expect used(schengen, trips, "2027-06-30") == 89
}

test "a stay across the start of the year is split between the two years" {
  trips = [confirmed(1, "GB", "2027-04-01", "2027-04-10")]
  expect used(uk_tax, trips, "2027-04-05") == 5
  expect used(uk_tax, trips, "2027-04-06") == 1
  expect used(uk_tax, trips, "2028-04-05") == 4
  expect used(uk_tax, trips, "2028-04-06") == 0
}

test "a visit goes on through a crossing, and a night away ends it" {
  trips = [
    confirmed(1, "QA", "2027-04-10", "2027-04-15"),
    tentative(2, "AE", "2027-04-01", "2027-04-10"),
    confirmed(3, "AE", "2027-04-16", "2027-04-20"),
  ]
  dates = ["2027-03-31", "2027-04-10", "2027-04-15", "2027-04-16", "2027-04-20", "2027-04-21"]
  expect dates.map(date => used(gulf, trips, date)) == [0, 10, 15, 1, 5, 0]
  whole_days = Limit { ..gulf, counts_arrival: false, counts_departure: false }
  expect dates.map(date => used(whole_days, trips, date)) == [0, 9, 13, 0, 3, 0]
}

test "a permit leaves out its own country's days, and doesn't end a visit" {
  limit = Limit {
    ..gulf,
    permits: [permit("QA", "2027-04-03", "2027-04-12"), permit("QA", "2027-04-08", "2027-04-14")],
  }

  trips = [
    confirmed(1, "AE", "2027-04-01", "2027-04-05"),
    confirmed(2, "QA", "2027-04-05", "2027-04-16"),
  ]
  expect ["2027-04-05", "2027-04-14", "2027-04-16"].map(date => used(limit, trips, date))
    == [5, 5, 7]
}

test "a visit may last the whole calendar" {
  trips = [confirmed(1, "QA", "1970-01-01", "2099-12-31")]
  expect used(gulf, trips, "1970-01-01") == 1 and used(gulf, trips, "2099-12-31") == 47_482
}

test "with no trips, and at the ends of the calendar" {
  expect used(schengen, [], "2027-01-01") == 0
  trips = [
    confirmed(1, "GB", "1970-01-01", "1970-01-03"),
    confirmed(2, "GB", "2099-12-28", "2099-12-31"),
  ]
  expect used(uk_tax, trips, "1970-01-05") == 2
  expect used(uk_tax, trips, "2099-12-31") == 3
}

test "a ledger agrees with the model" (small_limit: SmallLimit, small_trips: List<SmallTrip>) {
  (limit, trips) = (small_limit.limit(0), model.trips_of(small_trips))
  ledger = Ledger(limit, trips)
  counted = model.counted_days(limit, trips)
  for today in model.first_day - 1..model.first_day + 60 {
    expect ledger.counts(today) == counted.has(today)
    expect ledger.left(today) == model.left(limit, trips, counted, today)
  }
}
