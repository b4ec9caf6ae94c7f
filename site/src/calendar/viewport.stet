// The part of the calendar that's in view, and where each day falls in it.
import ../rules/days { Day, Stay, date_of, last_day }

pub table Zoom | span: Int | label: Str {
  quarter      | 92        | "3 months"
  half_year    | 183       | "6 months"
  year         | 366       | "1 year"
  two_years    | 731       | "2 years"
}

pub type Viewport { pub readonly first: Day, pub readonly zoom: Zoom }

pub fn Viewport.new(first: Int, zoom: Zoom) -> Viewport {
  Viewport { first: first.clamp(0, last_day + 1 - zoom.span), zoom }
}

// Most of the room goes to what comes after the day, since that's what a trip can spoil.
pub fn Viewport.around(day: Day, zoom: Zoom) -> Viewport {
  Viewport(day - zoom.span * 3 / 10, zoom)
}

pub fn Viewport.span(self) -> Int { @zoom.span }

pub fn Viewport.days(self) -> Stay { Stay { arrive: @first, depart: @first + @span() - 1 } }

pub fn Viewport.shows(self, stay: Stay) -> Bool {
  stay.depart >= @first and stay.arrive <= @days().depart
}

pub fn Viewport.panned(self, days: Int) -> Viewport { Viewport(@first + days, @zoom) }

// How far across the view the day begins, as a percentage.
pub fn Viewport.left(self, day: Int) -> F64 { @width(day - @first) }

pub fn Viewport.width(self, days: Int) -> F64 { F64(days) * 100.0 / F64(@span()) }

// The day that's this fraction of the way across, or the nearest one in view.
pub fn Viewport.day_at(self, fraction: F64) -> Day {
  @first + (fraction * F64(@span())).floor().to_int_clamped(0, @span() - 1)
}

// The days in view, split into months.
pub fn Viewport.months(self) -> List<Stay> {
  var months = List<Stay>()
  for day in @first..=@days().depart {
    if months.is_empty() or date_of(day).day == 1 {
      months.push(Stay { arrive: day, depart: day })
    } else {
      months[months.size - 1].depart = day
    }
  }

  months
}

// Joins days that follow each other. They have to be in order.
pub fn runs(days: [Day]) -> List<Stay> {
  var found = List<Stay>()
  for day in days {
    if found.last() is some(run) and run.depart + 1 == day {
      found[found.size - 1].depart = day
    } else {
      found.push(Stay { arrive: day, depart: day })
    }
  }

  found
}
