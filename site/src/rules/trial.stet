// What a ledger would say if it had one more trip. A search tries hundreds of trips at each step of
// a drag, so this works out only the days that the trip adds, and leaves the ledger as it is.
import ./days { Day }
import ./ledger { Ledger }
import ./meaning { counts_add_up, days_counted, excess, is_counted, period_start }
import ./presence { Presence }
import ./totals { Totals }
import ./trips { Trip }

pub type Trial {
  pub readonly ledger: read Ledger,
  pub readonly trip: Trip,
  is_covered: Bool,
  added: Totals,
}
  claim @is_covered == @ledger.limit.covers(@trip.country)
  claim every day: Int {
    days_counted(@ledger.limit, @ledger.trips + [@trip], 0, day)
      == days_counted(@ledger.limit, @ledger.trips, 0, day) + @added.before(day)
  }

pub fn Trial.new(ledger: Ledger, trip: Trip) -> Trial {
  claim identical(result.ledger, ledger) and result.trip == trip

  spec (limit, trips) = (ledger.limit, ledger.trips)
  is_covered = ledger.limit.covers(trip.country)
  var added = Totals(trip.stay.arrive)
  for day in trip.stay.arrive..trip.stay.depart + 1 {
    invariant added.end() == day
    invariant every until: Int {
      days_counted(limit, trips + [trip], 0, min(until, day))
        == days_counted(limit, trips, 0, min(until, day)) + added.before(until)
    }

    added.add_day(is_covered and counts_with(ledger, trip, day) and not ledger.counts(day))
  }

  // The trip changes nothing after its last day.
  spec end = trip.stay.depart + 1
  prove every until: Int {
    if until > end {
      days_counted(limit, trips + [trip], 0, until)
        == days_counted(limit, trips, 0, until) + added.before(end)
    }
  } by {
    counts_add_up(limit, trips + [trip], 0, end, until)
    prove days_counted(limit, trips + [trip], end, until) == days_counted(limit, trips, end, until)
  }

  Trial { ledger, trip, is_covered, added }
}

fn counts_with(ledger: Ledger, trip: Trip, day: Day) -> Bool {
  proved require ledger.limit.covers(trip.country)
  claim result == is_counted(ledger.limit, ledger.trips + [trip], day)

  if trip.stay.arrive < day < trip.stay.depart {
    return not ledger.limit.has_permit(trip.country, day) or ledger.is_bound(day)
  }

  var presence = Presence(ledger.limit, ledger.trips, day)
  presence.add(ledger.limit, trip, day)
  presence.is_counted(ledger.limit)
}

pub fn Trial.between(self, from: Int, until: Int) -> Int {
  require from <= until
  claim result == days_counted(@ledger.limit, @ledger.trips + [@trip], from, until)

  @ledger.between(from, until) + @added.before(until) - @added.before(from)
}

pub fn Trial.counts(self, day: Day) -> Bool {
  claim result == is_counted(@ledger.limit, @ledger.trips + [@trip], day)

  @between(day, day + 1) == 1
}

pub fn Trial.period_start(self, day: Day) -> Int {
  claim result == period_start(@ledger.limit, @ledger.trips + [@trip], day)

  start = @ledger.period_start(day)
  joins_the_visit = @ledger.limit.period == :each_visit
    and @trip.stay.arrive < day
    and start <= @trip.stay.depart
    and @is_covered
  if joins_the_visit { @ledger.period_start(@trip.stay.arrive) } else { start }
}

pub fn Trial.excess(self, day: Day) -> Int {
  claim result == excess(@ledger.limit, @ledger.trips + [@trip], day)

  if not @counts(day) { return 0 }
  max(0, @between(@period_start(day), day + 1) - @ledger.limit.allowance)
}
