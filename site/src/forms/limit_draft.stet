// A limit as it's being typed, and what it takes to make a real one of it.
import time { Date }
import unicode
import ../countries
import ../rules/days { date_of }
import ../rules/limits {
  Allowance, Limit, Period, PeriodLength, Permit, Region, YearStart, longest_period,
}
import ../rules/trips { Country }
import ./dates { read_day }
import ./mistake { Mistake }

pub type PeriodKind = rolling | yearly | each_visit

// `country` is the name that's typed.
pub data PermitDraft { key row: Int, country: Text = "", first: Date? = none, last: Date? = none }

// It keeps every kind of period, so that switching between them loses nothing.
pub data Draft {
  name: Text = "",
  is_anywhere: Bool = false,
  countries: List<Country> = [],
  search: Text = "",  // What's typed in the field of countries, and hasn't been chosen yet.
  allowance: Int? = none,
  kind: PeriodKind = :rolling,
  length: Int? = none,
  month: time.Month = 1,
  day: Int? = 1,
  counts_arrival: Bool = true,
  counts_departure: Bool = true,
  leave_by: Date? = none,
  permits: List<PermitDraft> = [],
}

pub fn draft_of(limit: Limit) -> Draft {
  var draft = Draft {
    name: limit.name,
    allowance: limit.allowance,
    counts_arrival: limit.counts_arrival,
    counts_departure: limit.counts_departure,
    leave_by: limit.leave_by.map(day => date_of(day)),
  }

  match limit.region {
    :anywhere => draft.is_anywhere = true
    :countries(members) => draft.add_countries(members)
  }

  for row, permit in limit.permits {
    draft.permits.push(PermitDraft {
      row,
      country: countries.name_of(permit.country),
      first: date_of(permit.first),
      last: date_of(permit.last),
    })
  }

  match limit.period {
    :rolling(length) => draft.length = length
    :yearly(start) => (draft.kind, draft.month, draft.day) = (:yearly, start.month, start.day)
    :each_visit => draft.kind = :each_visit
  }

  draft
}

// A visa's dates are personal, and someone else's permit could hide an overstay.
pub fn Draft.copy_from(edit self, limit: Limit) {
  claim @leave_by == old @leave_by and @permits == old @permits

  // The field of countries keeps its text for as long as it's drawn.
  search = if limit.region == :anywhere { "" } else { copy @search }
  self = Draft { ..draft_of(limit), search, leave_by: @leave_by, permits: @permits }
}

pub fn Draft.add_countries(edit self, more: [Country]) {
  for country in more {
    if not @countries.has(country) { @countries.push(country) }
  }
}

pub fn Draft.add_permit(edit self) {
  @permits.push(PermitDraft { row: (@permits.last()?.row else -1) + 1 })
}

pub fn Draft.limit(self, id: Int) -> Limit {
  claim if succeeds { result.is_sound() }

  // The limit is the one that was typed.
  claim if succeeds { @is_anywhere or @search.is_blank() }
  claim if succeeds {
    result.id == id
      and result.allowance == @allowance
      and result.counts_arrival == @counts_arrival
      and result.counts_departure == @counts_departure
      and result.leave_by.map(day => date_of(day)) == @leave_by
      and result.region == (if @is_anywhere { Region.anywhere } else { :countries(@countries) })
      and match result.period {
        :rolling(length) => @kind == :rolling and length == @length
        :yearly(start) => @kind == :yearly and start.month == @month and start.day == @day
        :each_visit => @kind == :each_visit
      }
  }

  claim if succeeds {
    result.permits.size == @permits.size
      and every i, permit in result.permits { @permits[i].stands_for(permit) }
  }

  name = unicode.trim(@name)
  if name.is_empty() { fail Mistake { advice: "Give the limit a name." } }
  region = @region()
  allowance = Allowance.of(@allowance else -1) else fail @wrong_allowance()
  period = @period()
  if allowance > period.largest_allowance() { fail @wrong_allowance() }

  var limit = Limit {
    id,
    name,
    region,
    allowance,
    period,
    counts_arrival: @counts_arrival,
    counts_departure: @counts_departure,
    leave_by: read_day(@leave_by, "Leave by"),
  }

  for typed in @permits {
    permit = typed.permit()
    if not limit.covers(permit.country) {
      fail Mistake {
        advice: "There's a permit for {countries.name_of(permit.country)}, which this limit doesn't cover. Add the country, or remove the permit.",
      }
    }

    limit.permits.push(permit)
  }

  limit
}

spec fn PermitDraft.stands_for(self, permit: Permit) -> Bool {
  countries.named(@country) == permit.country
    and @first == date_of(permit.first)
    and @last == date_of(permit.last)
}

fn PermitDraft.permit(self) -> Permit {
  claim if succeeds { @stands_for(result) }

  country = countries.named(@country)
    else fail Mistake { advice: "Choose each permit's country from the list." }
  what = "the permit for {countries.name_of(country)}"
  first = read_day(@first, "The first day of {what}")
    else fail Mistake { advice: "Enter the first day of {what}." }
  last = read_day(@last, "The last day of {what}")
    else fail Mistake { advice: "Enter the last day of {what}." }
  if last < first {
    fail Mistake { advice: "The last day of {what} can't be before its first." }
  }

  Permit { country, first, last }
}

fn Draft.region(self) -> Region {
  if @is_anywhere { return :anywhere }
  if not @search.is_blank() {
    fail Mistake { advice: "Choose “{@search.trim()}” from the list of countries, or clear it." }
  }

  if @countries.is_empty() { fail Mistake { advice: "Choose at least one country." } }
  :countries(@countries)
}

// What to say when the days allowed are missing, or aren't a number that the period can take.
fn Draft.wrong_allowance(self) -> Mistake {
  advice: Text = match (@kind, @allowance) {
    (:each_visit, some(days)) if days >= 0 =>
      "Allow from 0 to {Period.each_visit.largest_allowance().with_commas()} days a visit."

    // The two numbers have probably been swapped.
    (_, some(days)) if Allowance.of(days) is not none =>
      "Allow fewer days than the period has, or no trip could ever go over."
    else => "Enter how many days are allowed."
  }

  Mistake { advice }
}

fn Draft.period(self) -> Period {
  match @kind {
    :rolling => {
      length = PeriodLength.of(@length else 0)
        else fail Mistake { advice: "Enter a period of 1 to {longest_period.with_commas()} days." }
      :rolling(length)
    }
    :yearly => {
      start = YearStart.on(@month, @day else 0)
        else fail Mistake { advice: "Start the year on a date that every year has." }
      :yearly(start)
    }
    :each_visit => :each_visit
  }
}
