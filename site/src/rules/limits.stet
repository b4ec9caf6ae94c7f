// What a limit is: where it applies, how many days it allows, and over what period.
import time { Date }
import ./days { Day, Stay, date_of }
import ./trips { Country, Trip }

// Ten years, which keeps the search for an earliest return quick.
pub const longest_period = 3653

pub type Allowance = Int where 0 <= it <= longest_period
pub type PeriodLength = Int where 1 <= it <= longest_period

// A date that every year has, so February 29 isn't one.
pub data YearStart { month: time.Month, day: Int } where 1 <= day <= days_every_year(month)

table days_every_year(month: time.Month) -> Int {
  2                 => 28
  4 or 6 or 9 or 11 => 30
  else              => 31
}

pub fn YearStart.on(month: time.Month, day: Int) -> YearStart? {
  if 1 <= day <= days_every_year(month) { YearStart { month, day } } else { none }
}

pub type Period = rolling(PeriodLength) | yearly(YearStart) | each_visit
pub type Region = anywhere | countries(List<Country>)

pub data Permit { country: Country, first: Day, last: Day } where first <= last

pub fn Permit.days(self) -> Stay { Stay { arrive: @first, depart: @last } }

pub data Limit {
  key id: Int,
  name: Text,
  region: Region,
  allowance: Allowance,
  period: Period,
  counts_arrival: Bool,
  counts_departure: Bool,
  leave_by: Day? = none,
  permits: List<Permit> = [],
}

pub fn Limit.covers(self, country: Str) -> Bool {
  claim if @region == :anywhere { result }
  claim if @region is :countries(members) {
    result == any member in members { member == country }
  }

  match @region {
    :anywhere => true
    :countries(countries) => countries.any(member => member == country)
  }
}

pub fn Limit.has_permit(self, country: Str, day: Int) -> Bool {
  claim result == any permit in @permits { permit.country == country and permit.days().has(day) }

  @permits.any(permit => permit.first <= day <= permit.last and permit.country == country)
}

// Whether the trip has to keep to the limit on this day.
pub fn Limit.binds(self, trip: Trip, day: Int) -> Bool {
  claim result
    == (@covers(trip.country) and trip.stay.has(day) and not @has_permit(trip.country, day))

  trip.stay.has(day) and @covers(trip.country) and not @has_permit(trip.country, day)
}

pub fn Limit.has_expired(self, day: Int) -> Bool {
  claim result == not (@leave_by is none or @leave_by is some(last) and day <= last)

  @leave_by is some(last) and day > last
}

// Whether the limit applies somewhere, and allows fewer days than its period has. Any other would
// pass every trip. This isn't a `where`, since Limit is a saved type and can't be narrowed.
pub fn Limit.can_be_broken(self) -> Bool {
  claim result
    == (@region != :countries([]) and match @period {
      :rolling(length) => @allowance < length
      :yearly(_) => @allowance < 366
      :each_visit => @allowance <= 3652
    })

  if @region is :countries(countries) and countries.is_empty() { return false }
  @allowance <= @period.largest_allowance()
}

// Whether the limit may be saved.
pub fn Limit.is_sound(self) -> Bool {
  claim result == (@can_be_broken() and every permit in @permits { @covers(permit.country) })

  @can_be_broken() and @permits.all(permit => @covers(permit.country))
}

// The first day of the period that `day` is judged in. It may be before the calendar begins. It's
// none for a visit, whose first day depends on the trips.
pub fn Period.start(self, day: Day) -> Int? {
  claim (result is none) == (self == :each_visit)
  claim if result is some(first) { day - longest_period < first <= day }
  claim if self is :rolling(length) and result is some(first) { day - first + 1 == length }

  // A year begins on its date, and that date doesn't come round again before `day`.
  claim if self is :yearly(start) and result is some(first) {
    every other in first..=day { start.falls_on(other) == (other == first) }
  }

  match self {
    :rolling(length) => day - length + 1
    :yearly(start) => start.latest(day)
    :each_visit => none
  }
}

// The most days that a limit may allow. That's one fewer than its period can have, so that a trip
// could still go over. A visit can be of any length, so it's held to the longest period.
pub fn Period.largest_allowance(self) -> Allowance {
  match self {
    :rolling(length) => length - 1
    :yearly(_) => 365
    :each_visit => longest_period - 1
  }
}

// How long a search waits for a trip's days to come back. A visit's are back as soon as it ends,
// but it's given a year.
pub fn Period.search_length(self) -> PeriodLength {
  match self {
    :rolling(length) => length
    :yearly(_) | :each_visit => 366
  }
}

spec fn YearStart.falls_on(self, day: time.DayNumber) -> Bool {
  date = Date.from_day_number(day)
  date.month == @month and date.day == @day
}

// The last time that the year began, which may be `day` itself.
fn YearStart.latest(self, day: Day) -> Int {
  year = date_of(day).year
  this_year = @in_year(year)
  if this_year <= day { this_year } else { @in_year(year - 1) }
}

fn YearStart.in_year(self, year: time.Year) -> Int {
  Date { year, month: @month, day: @day }.day_number()
}

pub proof fn periods_move_forward(period: Period, earlier: Day, later: Day) {
  require earlier <= later
  claim if period.start(earlier) is some(first) and period.start(later) is some(next) {
    first <= next
  }
}
