// The agent's desk: her saved travelers, the one that she has open, and today's date.
import locale
import storage
import ./example { example_roster }
import ./rules/days { Day, day_of }
import ./rules/roster { Traveler, read_roster }

pub var today = local_today()

// The page may be left open overnight.
task follow_the_date {
  loop {
    await sleep(1m)
    @today = local_today()
  }
}

fn local_today() -> Day {
  date = locale.local_date(Clock.now()) else return 0
  day_of(date) else 0
}

live saved = storage.slot("roster", example_roster(@today), from_text: read_roster)
var open_id: Int? = none

pub live is_first_visit = @saved.found is none
pub live travelers = @saved.value.travelers

pub live traveler: Traveler? =
  @travelers.first_where(it => it.id == @open_id) else @travelers.first()

pub fn open(id: Int) { @open_id = id }
