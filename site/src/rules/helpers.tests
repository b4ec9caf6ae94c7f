import time { Date }
import ./days { Day, Stay, day_of }
import ./limits { Limit, Permit, YearStart }
import ./trips { Country, Trip }

pub const schengen = Limit {
  id: 1,
  name: "Schengen",
  region: :countries(["FR", "DE", "IT"]),
  allowance: 90,
  period: :rolling(180),
  counts_arrival: true,
  counts_departure: true,
}

// This one counts midnights, in a year that begins on April 6.
pub const uk_tax = Limit {
  id: 2,
  name: "UK tax",
  region: :countries(["GB"]),
  allowance: 45,
  period: :yearly(YearStart { month: 4, day: 6 }),
  counts_arrival: true,
  counts_departure: false,
}

pub const gulf = Limit {
  ..schengen,
  id: 3,
  name: "Gulf",
  region: :countries(["AE", "QA"]),
  allowance: 30,
  period: :each_visit,
}

pub fn day(text: Str) -> Day {
  day_of(Date.parse(text) else panic("that isn't a date")) else panic("that's off the calendar")
}

pub fn stay(arrive: Str, depart: Str) -> Stay { Stay { arrive: day(arrive), depart: day(depart) } }

pub fn permit(country: Country, first: Str, last: Str) -> Permit {
  Permit { country, first: day(first), last: day(last) }
}

pub fn confirmed(id: Int, country: Country, arrive: Str, depart: Str) -> Trip {
  Trip { id, country, stay: stay(arrive, depart), is_confirmed: true }
}

pub fn tentative(id: Int, country: Country, arrive: Str, depart: Str) -> Trip {
  Trip { id, country, stay: stay(arrive, depart), is_confirmed: false }
}
