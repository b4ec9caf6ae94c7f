import time { Date }
import ../rules/days { Day, day_of }
import ./mistake { Mistake }

// The day in a date field, or none if it's blank. `field` names it at the start of a sentence.
pub fn read_day(typed: Date?, field: Str) -> Day? {
  day_of(try typed) else fail Mistake { advice: "{field} has to be from 1970 to 2099." }
}
