// The travelers of a first visit. Their trips are placed around today, and their limits are only
// illustrations.
import ./countries { schengen_area }
import ./rules/days { Day, Stay, nearest_day }
import ./rules/limits { Allowance, Limit, Period, Region, YearStart }
import ./rules/roster { Roster, Traveler }
import ./rules/trips { Country, Trip }

// Maya's weeks in Spain are within the limit, but they spoil Italy five months later.
pub const spoiling_trip_id = 5

const calendar_year = Period.yearly(YearStart { month: 1, day: 1 })
const uk_tax_year = Period.yearly(YearStart { month: 4, day: 6 })

// `start` is in days from today.
data Sketch { country: Country, start: Int, length: Int, purpose: Text, is_confirmed: Bool }

pub fn example_roster(today: Day) -> Roster { Roster { travelers: [maya(today), daniel(today)] } }

fn maya(today: Day) -> Traveler {
  uk_tax = limit(2, "UK tax days", :countries(["GB"]), 45, uk_tax_year)
  limits: List<Limit> = [
    limit(1, "Schengen", :countries(schengen_area), 90, :rolling(180)),
    Limit { ..uk_tax, counts_departure: false },
    limit(3, "US presence", :countries(["US"]), 120, calendar_year),
  ]
  trips = place(today, [
    booked("FR", -92, 18, "Lyon plant audit"),
    booked("DE", -60, 14, "Hamburg supplier talks"),
    booked("GB", -36, 13, "Board meetings"),
    booked("US", -18, 12, "Chicago sales kickoff"),
    penciled("ES", 14, 21, "Valencia line start-up"),
    booked("GB", 48, 15, "Investor roadshow"),
    booked("NL", 75, 20, "Rotterdam rollout"),
    booked("DE", 94, 11, "Hannover trade fair"),
    penciled("US", 114, 24, "Austin integration"),
    booked("IT", 150, 44, "Turin secondment"),
    penciled("GB", 215, 16, "Budget round"),
  ])
  Traveler { id: 1, name: "Maya Okafor", limits, trips, is_example: true }
}

fn daniel(today: Day) -> Traveler {
  away = limit(3, "Days away from home", :anywhere, 182, calendar_year)
  limits: List<Limit> = [
    limit(1, "Gulf project", :countries(["AE", "QA", "SA"]), 60, :rolling(120)),
    limit(2, "Japan visits", :countries(["JP"]), 90, :rolling(365)),
    Limit { ..away, counts_arrival: false, counts_departure: false },
  ]
  trips = place(today, [
    booked("JP", -85, 28, "Osaka commissioning"),
    booked("AE", -30, 21, "Dubai tender"),
    booked("QA", -10, 15, "Doha site survey"),
    booked("JP", 40, 32, "Nagoya training"),
    penciled("SA", 105, 30, "Riyadh handover"),
    booked("AE", 170, 25, "Abu Dhabi phase two"),
  ])
  Traveler { id: 2, name: "Daniel Reyes", limits, trips, is_example: true }
}

fn limit(id: Int, name: Str, region: Region, allowance: Allowance, period: Period) -> Limit {
  Limit { id, name, region, allowance, period, counts_arrival: true, counts_departure: true }
}

fn booked(country: Country, start: Int, length: Int, purpose: Str) -> Sketch {
  Sketch { country, start, length, purpose, is_confirmed: true }
}

fn penciled(country: Country, start: Int, length: Int, purpose: Str) -> Sketch {
  Sketch { country, start, length, purpose, is_confirmed: false }
}

fn place(today: Day, sketches: [Sketch]) -> List<Trip> {
  List.filled_by(sketches.size, i => {
    Sketch { country, start, length, purpose, is_confirmed } = sketches[i]
    stay = Stay {
      arrive: nearest_day(today + start),
      depart: nearest_day(today + start + length - 1),
    }

    Trip { id: i + 1, country, stay, is_confirmed, purpose }
  })
}
