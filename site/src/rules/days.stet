// Days and stays. A day is a number, so that the rules need only add and compare.
import time { Date }

// The calendar runs from January 1, 1970, which is day 0, to December 31, 2099.
pub const last_day = 47_481

pub type Day = Int where 0 <= it <= last_day

pub fn day_of(date: Date) -> Day? {
  claim (result is not none) == (1970 <= date.year <= 2099)
  claim if result is some(day) { date_of(day) == date }

  Day.of(date.day_number())
}

pub fn date_of(day: Day) -> Date { Date.from_day_number(day) }

// The day of the calendar that's closest to `day`.
pub fn nearest_day(day: Int) -> Day { day.clamp(0, last_day) }

// Whether each day is later than the one before, so that the first is the earliest and none
// repeats.
pub spec fn are_in_order(days: [Day]) -> Bool {
  every later in 0..days.size {
    every earlier in 0..later { days[earlier] < days[later] }
  }
}

// The dates of a trip. Both are days of the stay, and for a day trip they're the same.
pub data Stay { arrive: Day, depart: Day } where arrive <= depart

pub fn Stay.length(self) -> Int {
  claim result == range_list(@arrive, @depart + 1).size

  @depart - @arrive + 1
}

pub fn Stay.has(self, day: Int) -> Bool {
  claim result == not (day < @arrive or day > @depart)

  @arrive <= day <= @depart
}

// Nobody can be on two trips at once, though one may begin on the day that another ends.
pub fn Stay.clashes_with(self, other: Stay) -> Bool {
  claim result == not (@depart <= other.arrive or other.depart <= @arrive)

  @arrive < other.depart and other.arrive < @depart
}

// Whether a trip could take the other dates without moving an arrival or a departure to or from a
// day that has passed. A trip that has ended can't take any.
pub fn Stay.can_become(self, other: Stay, today: Day) -> Bool {
  min(@depart, other.depart) >= today
    and (@arrive == other.arrive or min(@arrive, other.arrive) >= today)
}

// The same length of stay from another day, or from as near to it as the calendar has room.
pub fn Stay.moved_to(self, day: Int) -> Stay {
  claim result.length() == @length()
  claim if 0 <= day and day + @length() - 1 <= last_day { result.arrive == day }

  nights = @depart - @arrive
  arrive = day.clamp(0, last_day - nights)
  Stay { arrive, depart: arrive + nights }
}
