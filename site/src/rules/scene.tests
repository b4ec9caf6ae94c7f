import ./helpers { confirmed, day, schengen, stay, tentative }
import ./model { SmallLimit, SmallTrip }
import ./trips { Goal }
import ./limits { Limit }

// Sixty days in the summer leave thirty for the spring.
const spring = tentative(1, "FR", "2027-03-01", "2027-03-20")
const summer = confirmed(2, "IT", "2027-06-01", "2027-07-30")
const cleo = Traveler { id: 1, name: "Cleo", limits: [schengen], trips: [spring, summer] }

test "with no trip in hand, or one that has gone, nothing is offered" {
  scene = Scene(cleo).holding(1).holding(each(none, some(7)))
  expect scene.others.trips == [spring, summer] and scene.pushed().is_empty()
  expect scene.longest() is none and scene.soonest_return(0) is none
}

test "a dragged trip is judged without its saved dates, whichever trip was chosen before" {
  moved = spring.on(stay("2027-03-10", "2027-04-10"))
  scene = Scene(cleo).holding(each(none, some(1), some(2))).dragging(moved)
  expect scene.itinerary.trips == [moved, summer] and scene.others.trips == [summer]
  expect scene.longest()?.stay == stay("2027-03-10", "2027-04-08")
  expect scene.pushed().map(push => (push.other, push.days.size)) == [(summer, 2)]
}

test "a return leaves room for a trip that's still being drawn" {
  drawn = tentative(3, "DE", "2027-04-01", "2027-04-10")
  scene = Scene(cleo).dragging(drawn)
  expect scene.return_for(2, day("2027-01-01"))?.opening
    == Opening.at(stay("2027-08-28", "2027-08-29"))
}

test "other dates are offered for a trip that begins today, but not for one that has begun" {
  scene = Scene(cleo).dragging(spring.on(stay("2027-03-01", "2027-03-31")))

  // Its 31 days cost only 30 if the last is the day of arrival in Italy.
  expect scene.next_room(day("2027-03-01")) == Opening.at(stay("2027-05-02", "2027-06-01"))
  expect scene.next_room(day("2027-03-02")) is none
}

// Whether an opening is the model's first from a day on, as far as the small world goes.
fn is_first(
  opening: Opening,
  limits: [Limit],
  trips: [Trip],
  like: Trip,
  from: Day,
  goal: Goal,
) -> Bool {
  end = model.first_day + 45
  for arrive in from..end {
    moved = like.moved_to(arrive)
    if model.can_quote(limits, trips, moved, goal) { return opening == :at(moved.stay) }
  }

  :at(found) = opening else return true
  found.arrive >= end and model.can_quote(limits, trips, like.on(found), goal)
}

test "a dragged trip's return and next room are the model's earliest" (
  small_limits: List<SmallLimit>,
  small_trips: List<SmallTrip>,
  small_trip: SmallTrip,
) {
  set_time_limit(120s)
  (limits, others) = (model.limits_of(small_limits), model.trips_of(small_trips))
  trip = small_trip.trip(9)
  saved = trip.moved_to(model.first_day + 20)
  scene = Scene(Traveler { ..cleo, limits, trips: others + [saved] }).dragging(trip)
  after = trip.stay.depart + 1
  for length in 1..=3 {
    found = scene.return_for(length, 0) else panic("no trip is in hand")
    visit = trip.leaving_on(trip.stay.arrive + length - 1)
    expect is_first(found.opening, limits, others + [trip], visit, after, :return_visit)
  }

  room = scene.next_room(0)
  expect (room is none) == model.fits(limits, others, trip)
  if room is some(opening) {
    expect is_first(opening, limits, others, trip, trip.stay.arrive, :next_room)
  }
}
