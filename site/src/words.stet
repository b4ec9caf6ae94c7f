// How the page writes dates, limits and trips.
import time
import ./countries
import ./rules/advice { Longest, Opening }
import ./rules/days { Day, Stay, date_of }
import ./rules/limits { Limit, Period }
import ./rules/obstacles { Obstacle }
import ./rules/trips { Trip }

pub fn count_days(count: Int) -> Text { count.with_noun("day", "days") }

pub fn short_month(month: time.Month) -> Text { time.month_names[month - 1].first_bytes(3) }

pub fn short_date(day: Day) -> Text {
  date = date_of(day)
  "{date.day} {short_month(date.month)}"
}

pub fn full_date(day: Day) -> Text { "{short_date(day)} {date_of(day).year}" }

// What the two dates have in common is written once.
pub fn dates(stay: Stay) -> Text {
  (from, to) = (date_of(stay.arrive), date_of(stay.depart))
  end = full_date(stay.depart)
  if from == to { return end }
  if from.year != to.year { return "{full_date(stay.arrive)} – {end}" }
  if from.month != to.month { return "{short_date(stay.arrive)} – {end}" }
  "{from.day}–{end}"
}

pub fn trip_name(trip: Trip) -> Text { "{countries.name_of(trip.country)}, {dates(trip.stay)}" }

pub fn booking(trip: Trip) -> Text {
  if trip.is_confirmed { "Confirmed" } else { "Tentative" }
}

pub fn rule(limit: Limit) -> Text { "{count_days(limit.allowance)} {period(limit.period)}" }

fn period(kind: Period) -> Text {
  match kind {
    :rolling(length) => "in any {length}"
    :yearly(start) if start.month == 1 and start.day == 1 => "a calendar year"
    :yearly(start) => "a year from {start.day} {short_month(start.month)}"
    :each_visit => "a visit"
  }
}

pub fn balance(left: Int) -> Text {
  if left < 0 { "{-left} over" } else { "{left} left" }
}

// The days have to be in order.
pub fn days_over(limit: Limit, days: [Day]) -> Text {
  "Over {limit.name} on {count_days(days.size)}, from {full_date(days[0])}"
}

pub fn longest(offer: Longest) -> Text {
  claim (result == "No stay fits") == (offer.stay is none)
  claim (result == "Nothing ends it") == (offer.stay is not none and offer.obstacle is none)

  stay = offer.stay else return "No stay fits"
  if offer.obstacle is none { return "Nothing ends it" }
  "{count_days(stay.length())}, to {full_date(stay.depart)}"
}

// This follows "One more day would".
pub fn obstacle(found: Obstacle) -> Text {
  match found {
    :clash(other) => "run into {trip_name(other)}"
    :expires(limit) => "be after {limit.name} expires"
    :goes_over(limit) => "go over {limit.name}"
    :pushes(other, limit) => "push {trip_name(other)} over {limit.name}"
    :counts_against(other, limit) =>
      "count against {trip_name(other)}, which is already over {limit.name}"
  }
}

pub fn opening(found: Opening) -> Text {
  match found {
    :at(stay) => full_date(stay.arrive)
    :none_by(last) => "No room by {full_date(last)}"
  }
}

pub table travel_days(counts_arrival: Bool, counts_departure: Bool) -> Str {
  true  | true  => "Any part of a day counts, so Monday to Friday is 5 days."
  true  | false => "Midnights count, so Monday to Friday is 4 days, and a day trip is none."
  false | true  => "Counting starts the morning after, so Monday to Friday is 4 days, and a day trip is none."
  false | false => "Only whole days count, so Monday to Friday is 3 days."
}

// The days of travel that a limit leaves out, if there are any.
pub fn free_days(limit: Limit) -> Text? {
  match (limit.counts_arrival, limit.counts_departure) {
    (true, true) => none
    (true, false) => "Departure day is free"
    (false, true) => "Arrival day is free"
    (false, false) => "Travel days are free"
  }
}
