// A running count of days, which says at once how many of them lie between any two dates.
import ./days { Day }

pub type Totals { first: Day, sums: List<Int> } where sums.size > 0
  claim every i, sum in @sums { 0 <= sum <= i }

// An empty count, whose first day will be `first`.
pub fn Totals.new(first: Day) -> Totals {
  claim result.end() == first
  claim every day: Int { result.before(day) == 0 }

  Totals { first, sums: [0] }
}

// The day that will be added next.
pub spec fn Totals.end(self) -> Int { @first + @sums.size - 1 }

pub fn Totals.add_day(edit self, is_counted: Bool) {
  claim @end() == old @end() + 1
  claim every day: Int {
    @before(day) == (old self).before(day) + Int(is_counted and day > old @end())
  }

  @sums.push(@sums[@sums.size - 1] + Int(is_counted))
}

// How many of the days before `day` were counted.
pub fn Totals.before(self, day: Int) -> Int {
  if day <= @first { @sums[0] } else { @sums[min(day - @first, @sums.size - 1)] }
}
