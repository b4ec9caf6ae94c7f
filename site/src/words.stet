// How the page writes dates, limits and trips.
import time { Date, DayNumber }
import ./countries
import ./rules/advice { Longest, Opening }
import ./rules/days { Day, Stay }
import ./rules/limits { Limit, Period }
import ./rules/obstacles { Obstacle }
import ./rules/trips { Trip }
import ./rules/usage { Usage }

pub fn count_days(count: Int) -> Text { count.with_noun("day", "days") }

pub fn short_month(month: time.Month) -> Text { time.month_names[month - 1].first_bytes(3) }

pub fn short_date(day: DayNumber) -> Text {
  date = Date.from_day_number(day)
  "{date.day} {short_month(date.month)}"
}

pub fn full_date(day: DayNumber) -> Text { "{short_date(day)} {Date.from_day_number(day).year}" }

pub fn dates(stay: Stay) -> Text { date_range(stay.arrive, stay.depart) }

// What the two dates have in common is written once.
fn date_range(first: DayNumber, last: DayNumber) -> Text {
  (from, to) = (Date.from_day_number(first), Date.from_day_number(last))
  end = full_date(last)
  if from == to { return end }
  if from.year != to.year { return "{full_date(first)} – {end}" }
  if from.month != to.month { return "{short_date(first)} – {end}" }
  "{from.day}–{end}"
}

pub fn trip_name(trip: Trip) -> Text { "{countries.name_of(trip.country)}, {dates(trip.stay)}" }

pub fn booking(trip: Trip) -> Text {
  if trip.is_confirmed { "Confirmed" } else { "Tentative" }
}

pub fn rule(limit: Limit) -> Text { "{count_days(limit.allowance)} {period(limit.period)}" }

fn period(kind: Period) -> Text {
  match kind {
    :rolling(length) => "in any {length}"
    :yearly(start) if start.month == 1 and start.day == 1 => "a calendar year"
    :yearly(start) => "a year from {start.day} {short_month(start.month)}"
    :each_visit => "a visit"
  }
}

pub fn balance(left: Int) -> Text {
  if left < 0 { "{-left} over" } else { "{left} left" }
}

pub fn usage_heading(usage: Usage) -> Text {
  "{usage.limit.name}, {date_range(usage.first, usage.last)}"
}

pub fn usage_lines(usage: Usage) -> List<Text> {
  usage.shares.map(share => {
    mark = if share.trip.is_confirmed { "" } else { " (tentative)" }
    "{trip_name(share.trip)}{mark}: {count_days(share.days)}"
  })
}

pub fn usage_total(usage: Usage) -> Text {
  "{count_days(usage.total)} used of {usage.limit.allowance.with_commas()}"
}

pub fn usage_email(traveler: Str, usage: Usage) -> Text {
  var lines: List<Text> = [traveler, usage_heading(usage)]
  lines.append(usage_lines(usage))
  lines.push(usage_total(usage))
  lines.join("\n")
}

// The days have to be in order.
pub fn days_over(limit: Limit, days: [Day]) -> Text {
  "Over {limit.name} on {count_days(days.size)}, from {full_date(days[0])}"
}

pub fn longest(offer: Longest) -> Text {
  claim (result == "No stay fits") == (offer.stay is none)
  claim (result == "Nothing ends it") == (offer.stay is not none and offer.obstacle is none)

  stay = offer.stay else return "No stay fits"
  if offer.obstacle is none { return "Nothing ends it" }
  "{count_days(stay.length())}, to {full_date(stay.depart)}"
}

// This follows "One more day would".
pub fn obstacle(found: Obstacle) -> Text {
  match found {
    :clash(other) => "run into {trip_name(other)}"
    :expires(limit) => "be after {limit.name} expires"
    :goes_over(limit) => "go over {limit.name}"
    :pushes(other, limit) => "push {trip_name(other)} over {limit.name}"
    :counts_against(other, limit) =>
      "count against {trip_name(other)}, which is already over {limit.name}"
  }
}

pub fn opening(found: Opening) -> Text {
  match found {
    :at(stay) => full_date(stay.arrive)
    :none_by(last) => "No room by {full_date(last)}"
  }
}

pub table travel_days(counts_arrival: Bool, counts_departure: Bool) -> Str {
  true  | true  => "Any part of a day counts, so Monday to Friday is 5 days."
  true  | false => "Midnights count, so Monday to Friday is 4 days, and a day trip is none."
  false | true  => "Counting starts the morning after, so Monday to Friday is 4 days, and a day trip is none."
  false | false => "Only whole days count, so Monday to Friday is 3 days."
}

// Says which days of travel a limit leaves out, if it leaves out any.
pub fn free_travel_note(limit: Limit) -> Text? {
  match (limit.counts_arrival, limit.counts_departure) {
    (true, true) => none
    (true, false) => "Departure day is free"
    (false, true) => "Arrival day is free"
    (false, false) => "Travel days are free"
  }
}
