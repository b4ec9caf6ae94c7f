import ./helpers { confirmed, day, permit, schengen, stay, tentative }
import ./limits { Limit }

// Sixty days in the summer leave thirty for the spring.
const spring = Trip { ..confirmed(1, "FR", "2027-03-01", "2027-03-20"), purpose: "Audit" }
const summer = confirmed(2, "IT", "2027-06-01", "2027-07-30")
const bea = Traveler { id: 1, name: "Bea", limits: [schengen], trips: [spring, summer] }

test "a trip's old dates don't stand in the way of its new ones, and only its dates change" {
  var traveler = bea
  dates = stay("2027-03-10", "2027-04-08")
  reschedule(edit traveler, 1, dates, 0)
  expect traveler == Traveler { ..bea, trips: [Trip { ..spring, stay: dates }, summer] }
}

test "dates that would spoil a later trip are refused, and so is a trip that has gone" {
  var traveler = bea
  (id, dates) = each((1, stay("2027-03-10", "2027-04-09")), (3, stay("2027-04-01", "2027-04-02")))
  expect reschedule(edit traveler, id, dates, 0) fails Refusal.no_room
  expect traveler == bea
}

test "a trip that's penciled in is counted with all the others, and replaces none" {
  var traveler = bea
  (ten_days, eleven_days) = (stay("2027-04-01", "2027-04-10"), stay("2027-04-01", "2027-04-11"))
  expect pencil_in(edit traveler, 3, "DE", eleven_days, 0) fails Refusal.no_room
  expect pencil_in(edit traveler, 1, "DE", ten_days, 0) fails Refusal.no_room
  pencil_in(edit traveler, 3, "DE", ten_days, 0)
  expect traveler.trips == [spring, summer, tentative(3, "DE", "2027-04-01", "2027-04-10")]
}

test "a day trip may be moved to a day of travel, but not penciled in on one" {
  var traveler = Traveler { ..bea, trips: [spring.leaving_on(spring.stay.arrive), summer] }
  travel_day = stay("2027-06-01", "2027-06-01")
  expect pencil_in(edit traveler, 3, "DE", travel_day, 0) fails Refusal.no_room
  move_trip(edit traveler, 1, travel_day, 0)
  expect traveler.trips == [spring.on(travel_day), summer]
}

test "each way of saving an offer keeps to the terms that the limit has by then" {
  expired = Limit { ..schengen, leave_by: day("2027-04-09") }
  (limit, has_room) = each(
    (expired, false),
    (Limit { ..expired, permits: [permit("FR", "2027-04-10", "2027-04-10")] }, true),
    (Limit { ..expired, permits: [permit("DE", "2027-04-10", "2027-04-10")] }, false),
    (Limit { ..schengen, period: :each_visit, allowance: 10 }, true),
    (Limit { ..schengen, period: :each_visit, allowance: 9 }, false),
  )
  before = Traveler { ..bea, limits: [limit], trips: [spring] }
  var traveler = copy before
  dates = stay("2027-04-01", "2027-04-10")
  _ = match each(0..3) {
    0 => reschedule(edit traveler, 1, dates, 0)
    1 => move_trip(edit traveler, 1, dates, 0)
    else => pencil_in(edit traveler, 3, "FR", dates, 0)
  } catch refusal {
    expect refusal == :no_room
  }

  expect (traveler != before) == has_room
}
