// One limit's account of some trips: which days count, and how much is used on any date.
import ./days { Day }
import ./limits { Limit }
import ./meaning {
  counts_add_up, days_counted, days_used, excess, is_bound, is_counted, period_start, visit_start,
}
import ./presence { Presence }
import ./totals { Totals }
import ./trips { Trip }
import ./visits { Visits }

pub type Ledger {
  pub readonly limit: Limit,
  pub readonly trips: List<Trip>,
  totals: Totals,
  visits: Visits,
  free_travel_days: Set<Int>,  // These are left out, though they have no permit.
}
  claim every day: Int { @totals.before(day) == days_counted(@limit, @trips, 0, day) }
  claim every day: Day { @visits.start(day) == visit_start(@limit, @trips, day) }
  claim every day: Day {
    @free_travel_days.has(day)
      == (is_bound(@limit, @trips, day) and not is_counted(@limit, @trips, day))
  }

pub fn Ledger.new(limit: Limit, trips: [Trip]) -> Ledger {
  claim result.limit == limit and result.trips == trips

  first = trips.map(trip => trip.stay.arrive).min() else 0
  last = trips.map(trip => trip.stay.depart).max() else 0
  prove first <= last
  var totals = Totals(first), visits = Visits(first), free_travel_days = Set<Int>()
  prove every until: Int {
    if until <= first { days_counted(limit, trips, 0, until) == 0 }
  }

  for day in first..last + 1 {
    // The totals are right as far as `day`.
    invariant totals.end() == day and every until: Int {
      totals.before(until) == days_counted(limit, trips, 0, min(until, day))
    }

    invariant visits.end() == day and every other: Day {
      visits.start(other) == if other < day { visit_start(limit, trips, other) } else { other }
    }

    invariant every other: Day {
      free_travel_days.has(other)
        == (other < day and is_bound(limit, trips, other) and not is_counted(limit, trips, other))
    }

    presence = Presence(limit, trips, day)
    totals.add_day(presence.is_counted(limit))
    visits.add_day(day, presence.woke_there)
    if presence.is_bound and not presence.is_counted(limit) { free_travel_days.add(day) }
  }

  // No day counts after the last departure, so the totals are right for all later dates too.
  prove every until: Int {
    if until > last {
      days_counted(limit, trips, 0, until) == days_counted(limit, trips, 0, last + 1)
    }
  } by {
    counts_add_up(limit, trips, 0, last + 1, until)
  }

  prove every until: Int {
    totals.before(until) == days_counted(limit, trips, 0, min(until, last + 1))
  }

  Ledger { limit, trips, totals, visits, free_travel_days }
}

// How many days count from `from` up to `until`, which is left out.
pub fn Ledger.between(self, from: Int, until: Int) -> Int {
  require from <= until
  claim result == days_counted(@limit, @trips, from, until)

  @totals.before(until) - @totals.before(from)
}

pub fn Ledger.counts(self, day: Day) -> Bool {
  claim result == is_counted(@limit, @trips, day)

  @between(day, day + 1) == 1
}

pub fn Ledger.is_bound(self, day: Day) -> Bool {
  claim result == is_bound(@limit, @trips, day)

  @counts(day) or @free_travel_days.has(day)
}

// The first day of the period that `day` is judged in.
pub fn Ledger.period_start(self, day: Day) -> Int {
  claim result == period_start(@limit, @trips, day)

  @limit.period.start(day) else @visits.start(day)
}

// The allowance that's left at the end of `day`, which is negative if it has been overspent.
pub fn Ledger.left(self, day: Day) -> Int {
  claim result == @limit.allowance - days_used(@limit, @trips, day)

  @limit.allowance - @between(@period_start(day), day + 1)
}

pub fn Ledger.excess(self, day: Day) -> Int {
  claim result == excess(@limit, @trips, day)

  if @counts(day) { max(0, -@left(day)) } else { 0 }
}
