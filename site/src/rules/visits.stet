// Says at once on which day the visit began that any date is part of.
import ./days { Day }

pub type Visits { first: Day, starts: List<Day> }

// An empty record, whose first day will be `first`.
pub fn Visits.new(first: Day) -> Visits {
  claim result.end() == first
  claim every day: Day { result.start(day) == day }

  Visits { first, starts: [] }
}

// The day that will be added next.
pub spec fn Visits.end(self) -> Int { @first + @starts.size }

pub fn Visits.add_day(edit self, day: Day, woke_there: Bool) {
  proved require day == @end() and (day > 0 or not woke_there)
  claim @end() == day + 1
  claim every other: Day {
    @start(other)
      == if other != day {
        (old self).start(other)
      } else if woke_there {
        (old self).start(day - 1)
      } else {
        day
      }
  }

  @starts.push(if woke_there { @start(day - 1) } else { day })
}

// A day that's in no visit is its own start.
pub fn Visits.start(self, day: Day) -> Day { @starts.get(day - @first) else day }
