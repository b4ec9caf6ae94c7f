import ./helpers { confirmed, day, schengen, stay, tentative }

// Sixty days in the summer leave thirty for the spring.
const spring = tentative(1, "FR", "2027-03-01", "2027-03-20")
const summer = confirmed(2, "IT", "2027-06-01", "2027-07-30")
const ada = Traveler { id: 1, name: "Ada", limits: [schengen], trips: [spring, summer] }

test "with no trip in hand, or one that has gone, nothing is offered" {
  scene = Scene(ada).holding(1).holding(each(none, some(7)))
  expect scene.others.trips == [spring, summer] and scene.pushed().is_empty()
  expect scene.longest() is none and scene.soonest_return(0) is none
}

test "a dragged trip is judged without its saved dates, whichever trip was chosen before" {
  moved = spring.on(stay("2027-03-10", "2027-04-10"))
  scene = Scene(ada).holding(each(none, some(1), some(2))).dragging(moved)
  expect scene.itinerary.trips == [moved, summer] and scene.others.trips == [summer]
  expect scene.longest()?.stay == stay("2027-03-10", "2027-04-08")
  expect scene.pushed().map(push => (push.other, push.days.size)) == [(summer, 2)]
}

test "a return leaves room for a trip that's still being drawn" {
  drawn = tentative(3, "DE", "2027-04-01", "2027-04-10")
  scene = Scene(ada).dragging(drawn)
  expect scene.return_for(2, day("2027-01-01"))?.opening
    == Opening.at(stay("2027-08-28", "2027-08-29"))
}

test "other dates are offered for a trip that begins today, but not for one that has begun" {
  scene = Scene(ada).dragging(spring.on(stay("2027-03-01", "2027-03-31")))

  // Its 31 days cost only 30 if the last is the day of arrival in Italy.
  expect scene.better_dates(day("2027-03-01")) == Opening.at(stay("2027-05-02", "2027-06-01"))
  expect scene.better_dates(day("2027-03-02")) is none
}
