// What a limit's strip shows for the days in view.
import ../rules/days { Day, Stay }
import ../rules/ledger { Ledger }
import ../rules/meaning { days_used }
import ./viewport { runs }

// The allowance that's left on each of the days.
pub fn levels(ledger: Ledger, days: Stay) -> List<Int> {
  claim result.size == days.length()
  claim every i, left in result {
    left == ledger.limit.allowance - days_used(ledger.limit, ledger.trips, days.arrive + i)
  }

  List.filled_by(days.length(), i => ledger.left(days.arrive + i))
}

// An SVG path that steps through the levels, with one unit for a day in each direction.
pub fn steps(heights: [Int]) -> Text {
  var path = ""
  for i, height in heights {
    if i == 0 {
      path.add("M0 {-height}")
    } else if height != heights[i - 1] {
      path.add("H{i}V{-height}")
    }
  }

  "{path}H{heights.size}"
}

// The same steps, closed along the line where nothing is left.
pub fn area(heights: [Int]) -> Text { "{steps(heights)}V0H0Z" }

pub fn runs_where(days: Stay, is_wanted: fn(Day) -> Bool) -> List<Stay> {
  runs(List.filled_by(days.length(), i => Day(days.arrive + i)).filter(day => is_wanted(day)))
}

pub data LowPoint { key day: Day, left: Int }

// The lowest that each visit takes the allowance. If two labels would touch, the lower one is kept.
pub fn low_points(ledger: Ledger, days: Stay) -> List<LowPoint> {
  room = days.length() / 20
  lows = runs_where(days, day => ledger.counts(day)).map(visit => lowest(ledger, visit))
  var kept = List<LowPoint>()
  for low in lows.sorted_by(low => low.left) {
    if kept.all(other => (other.day - low.day).abs() > room) { kept.push(low) }
  }

  kept.sorted_by(low => low.day)
}

fn lowest(ledger: Ledger, visit: Stay) -> LowPoint {
  var low = LowPoint { day: visit.arrive, left: ledger.left(visit.arrive) }
  for day in visit.arrive..=visit.depart {
    if ledger.left(day) <= low.left { low = LowPoint { day, left: ledger.left(day) } }
  }

  low
}
