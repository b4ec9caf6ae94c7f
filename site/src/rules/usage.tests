import ./helpers { confirmed, day, gulf, permit, schengen, tentative }
import ./model { SmallLimit, SmallTrip }

// Each line's trip, by its id, and its days.
fn lines(usage: Usage) -> List<(Int, Int)> { usage.shares.map(it => (it.trip.id, it.days)) }

fn usage_on(limit: Limit, trips: [Trip], date: Str) -> Usage {
  Usage(Ledger(limit, trips), day(date))
}

test "a trip is listed if it has even the first or the last day of the period" {
  trips = [
    confirmed(1, "FR", "2027-03-02", "2027-03-09"),
    confirmed(2, "FR", "2027-03-01", "2027-03-09"),
    confirmed(3, "GB", "2027-01-01", "2027-01-09"),
    confirmed(4, "DE", "2026-08-25", "2026-09-03"),
    confirmed(5, "DE", "2026-08-25", "2026-09-02"),
  ]
  usage = usage_on(schengen, trips, "2027-03-01")
  expect lines(usage) == [(4, 1), (2, 1)] and not usage.has_shared_day
}

test "the day of a crossing goes to the trip that arrived first, unless that has a permit" {
  trips = [
    confirmed(1, "FR", "2027-06-10", "2027-06-19"),
    tentative(2, "IT", "2027-06-01", "2027-06-10"),
  ]
  plain = usage_on(schengen, trips, "2027-06-30")
  expect lines(plain) == [(2, 10), (1, 9)] and plain.has_shared_day
  visa = Limit { ..schengen, permits: [permit("IT", "2027-06-03", "2027-09-30")] }
  permitted = usage_on(visa, trips, "2027-06-30")
  expect lines(permitted) == [(2, 2), (1, 10)] and not permitted.has_shared_day
}

test "of trips that arrive together the shorter is first, and one within another has no days" {
  trips = [
    confirmed(1, "FR", "2027-06-01", "2027-06-10"),
    confirmed(2, "IT", "2027-06-04", "2027-06-05"),
    confirmed(3, "DE", "2027-06-01", "2027-06-01"),
  ]
  expect lines(usage_on(schengen, trips, "2027-06-30")) == [(3, 1), (1, 9), (2, 0)]
}

test "a period may begin before the calendar, and a visit may last all of it" {
  early = usage_on(schengen, [confirmed(1, "FR", "1970-01-01", "1970-01-09")], "1970-01-03")
  expect early.first == -177 and lines(early) == [(1, 3)]
  whole = usage_on(gulf, [confirmed(1, "QA", "1970-01-01", "2099-12-31")], "2099-12-31")
  expect lines(whole) == [(1, 47_482)]
}

test "the list agrees with the model" (small_limit: SmallLimit, small_trips: List<SmallTrip>) {
  (limit, trips) = (small_limit.limit(0), model.trips_of(small_trips))
  (ledger, counted) = (Ledger(limit, trips), model.counted_days(limit, trips))
  for today in model.first_day - 1..model.first_day + 60 {
    usage = Usage(ledger, today)
    expect lines(usage) == model.days_by_trip(limit, trips, counted, today)
    expect usage.total == limit.allowance - model.left(limit, trips, counted, today)
  }
}
