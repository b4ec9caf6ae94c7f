import random
import ./helpers { confirmed, day, gulf, permit, schengen, tentative, uk_tax }
import ./model { SmallLimit, SmallTrip }
import ./pushing { Push, pushes }

// Sixty days, which leave thirty for the months before.
const summer = confirmed(1, "IT", "2027-06-01", "2027-07-30")

test "a spring trip that's within the limit itself can spoil the summer" {
  itinerary = Itinerary([schengen, uk_tax], [summer])
  expect first_obstacle(itinerary, tentative(2, "FR", "2027-03-01", "2027-03-30")) is none
  spring = tentative(2, "FR", "2027-03-01", "2027-04-01")
  expect first_obstacle(itinerary, spring) == Obstacle.pushes(summer, schengen)
  expect pushes(itinerary, spring)
    == [Push { other: summer, limit: schengen, days: [day("2027-07-29"), day("2027-07-30")] }]
}

test "a tentative trip isn't protected, but it's still reported" {
  itinerary = Itinerary([schengen], [Trip { ..summer, is_confirmed: false }])
  spring = tentative(2, "FR", "2027-03-01", "2027-04-01")
  expect first_obstacle(itinerary, spring) is none
  expect pushes(itinerary, spring).map(push => push.other.id) == [1]
}

test "a trip that's already over only blocks the stays that would make it worse" {
  too_long = confirmed(1, "IT", "2027-06-01", "2027-08-31")
  itinerary = Itinerary([schengen, uk_tax], [too_long])
  expect first_obstacle(itinerary, tentative(2, "GB", "2027-05-01", "2027-05-10")) is none
  expect first_obstacle(itinerary, tentative(2, "FR", "2027-01-01", "2027-01-10")) is none
  expect first_obstacle(itinerary, tentative(2, "FR", "2027-05-01", "2027-05-01"))
    == Obstacle.pushes(too_long, schengen)
}

test "a day that's shared with another trip is only free if that trip is confirmed" {
  too_long = confirmed(2, "DE", "2027-03-01", "2027-04-30")
  visit = tentative(3, "FR", "2027-03-01", "2027-03-01")
  expect first_obstacle(Itinerary([schengen], [summer, too_long]), visit) is none
  expect first_obstacle(
    Itinerary([schengen], [summer, Trip { ..too_long, is_confirmed: false }]),
    visit,
  ) == Obstacle.counts_against(summer, schengen)
}

test "a night that joins two confirmed trips isn't offered, even if a tentative one has it too" {
  (dubai, doha) =
    (confirmed(1, "AE", "2027-04-01", "2027-04-20"), confirmed(2, "QA", "2027-04-21", "2027-05-10"))
  night = tentative(3, "AE", "2027-04-20", "2027-04-21")
  expect first_obstacle(Itinerary([gulf], [dubai, doha]), night) == Obstacle.pushes(doha, gulf)
  expect first_obstacle(Itinerary([gulf], [dubai, doha, Trip { ..night, id: 4 }]), night)
    == Obstacle.counts_against(doha, gulf)
}

test "a stay under a permit counts against a trip only where it could spoil a free day of travel" {
  limit = Limit {
    ..schengen,
    counts_departure: false,
    permits: [permit("DE", "2027-03-01", "2027-05-31")],
  }

  trips = [
    summer,
    tentative(2, "FR", "2027-03-01", "2027-04-30"),
    tentative(3, "IT", "2027-04-30", "2027-05-10"),
  ]
  itinerary = Itinerary([limit], trips)
  expect first_obstacle(itinerary, tentative(4, "DE", "2027-03-10", "2027-04-29")) is none
  expect first_obstacle(itinerary, tentative(4, "DE", "2027-04-30", "2027-05-05"))
    == Obstacle.counts_against(summer, limit)
}

test "a stay under a permit can't join two visits into one that's too long" {
  limit = Limit { ..gulf, permits: [permit("AE", "2027-04-20", "2027-05-31")] }
  (spring, later) =
    (confirmed(1, "QA", "2027-04-01", "2027-04-20"), confirmed(2, "QA", "2027-06-01", "2027-06-20"))
  itinerary = Itinerary([limit], [spring, later])
  expect first_obstacle(itinerary, tentative(3, "AE", "2027-04-20", "2027-05-31")) is none
  expect first_obstacle(itinerary, tentative(3, "AE", "2027-04-20", "2027-06-01"))
    == Obstacle.pushes(later, limit)
}

test "a trip can go over itself, or run into a confirmed one" {
  itinerary = Itinerary([schengen], [summer])
  expect first_obstacle(itinerary, tentative(2, "FR", "2027-08-01", "2027-08-31"))
    == Obstacle.goes_over(schengen)
  expect first_obstacle(itinerary, tentative(2, "JP", "2027-05-20", "2027-06-02"))
    == Obstacle.clash(summer)
}

test "obstacles agree with the model" (
  small_limits: List<SmallLimit>,
  small_trips: List<SmallTrip>,
  small_trip: SmallTrip,
) {
  (limits, trips, trip) =
    (model.limits_of(small_limits), model.trips_of(small_trips), small_trip.trip(9))
  itinerary = Itinerary(limits, trips)
  expect (first_obstacle(itinerary, trip) is none) == model.fits(limits, trips, trip)
  expect pushes(itinerary, trip).map(push => (push.limit.id, push.other.id))
    == limits.flat_map(limit => {
      trips
        .filter(other => model.is_pushed(limit, trips, trip, other))
        .map(other => (limit.id, other.id))
    })
}

test "a stay that fits pushes no confirmed trip over, whichever tentative ones are called off" {
  var rng = random.new(each(0..40))
  limit = if each(false, true) {
    model.draw_visa(edit rng, 0)
  } else {
    model.draw_limit(edit rng, 0)
  }

  trips = List.filled_by(4, id => model.draw_trip(edit rng, id))
  itinerary = Itinerary([limit], trips)
  for trip in List.filled_by(40, _ => model.draw_trip(edit rng, 9)) {
    if first_obstacle(itinerary, trip) is not none { continue }

    // Each bit says whether one trip is called off.
    for called_off in 0..16 {
      kept = trips.filter(other => other.is_confirmed or (called_off >> other.id) % 2 == 0)
      expect not kept.any(other => other.is_confirmed and model.is_pushed(limit, kept, trip, other))
    }
  }
}

test "a trip that's pushed over two limits is listed once for each" {
  italy = Limit { ..schengen, id: 3, region: :countries(["IT"]), allowance: 70 }
  autumn = confirmed(3, "GB", "2027-09-01", "2027-09-10")
  itinerary = Itinerary([schengen, uk_tax, italy], [autumn, summer])
  found = pushes(itinerary, tentative(2, "IT", "2027-03-01", "2027-04-01"))
  expect found.map(push => (push.other.id, push.limit.id, push.days.size, push.days[0]))
    == [(1, 1, 2, day("2027-07-29")), (1, 3, 22, day("2027-07-09"))]
}
