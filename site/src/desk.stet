// The agent's desk: her saved travelers, the one that she has open, and today's date.
import locale
import page { Storage }
import storage
import extra/undo { History }
import widgets/toasts
import ./example { example_roster }
import ./rules/days { Day, day_of }
import ./rules/roster { Overtaken, Roster, Traveler, read_roster }

pub var today = local_today()

// The page may be left open overnight.
task follow_the_date {
  loop {
    await sleep(1m)
    check_the_date()
  }
}

pub fn check_the_date() { @today = local_today() }

fn local_today() -> Day {
  date = locale.local_date(Clock.now()) else return 0
  day_of(date) else 0
}

var history = History<Roster>.new(max_steps: 200)

// Undoing past a change from another tab would erase that change.
live saved = storage.slot(
  "roster",
  example_roster(@today),
  from_text: read_roster,
  shows_notice: false,
  on.outside_change: @history.clear(),
)

var open_id: Int? = none

pub live is_unreadable = @saved.is_unreadable
pub live has_save_failed = @saved.has_failed
pub live is_first_visit = @saved.found is none
pub live can_undo = @history.can_undo()
pub live can_redo = @history.can_redo()
pub live travelers = @saved.value.travelers

// The open traveler, who's none only if there are no travelers.
pub live traveler: Traveler? =
  @travelers.first_where(it => it.id == @open_id) else @travelers.first()

pub fn open(id: Int) { @open_id = id }

// Every change goes through here, so that it's saved and can be undone.
pub fn change<E>(make_change: pure fn(edit Roster) fails E) {
  before = @saved.change(roster => {
    was = copy roster
    make_change(edit roster)
    was
  })

  if before != @saved.value { @history.record(before) }
}

pub fn change_traveler<E>(make_change: pure fn(edit Traveler) fails E) {
  id = @traveler?.id else return
  change(roster => roster.change_traveler(id, make_change))
}

pub fn undo() {
  var roster = copy @saved.value
  if @history.undo(edit roster) { restore(roster) }
}

pub fn redo() {
  var roster = copy @saved.value
  if @history.redo(edit roster) { restore(roster) }
}

// This opens the traveler who's affected, so that nothing changes out of sight.
fn restore(roster: Roster) {
  seen = copy @saved.value
  @saved.change(newest => {
    if newest != seen { fail Overtaken {} }
    newest = copy roster
  }) catch _ {
    toasts.show("Another tab has changed the travelers, so there's nothing to undo or redo.")
    return
  }

  if roster.travelers.first_where(it => not seen.travelers.has(it)) is some(changed) {
    open(changed.id)
  }
}

// Each saved text that couldn't be read. A save moves one to "roster.unread", and any later ones to
// "roster.unread.2" and so on.
pub fn unreadable_texts() -> List<Text> {
  var keys = Storage.keys(:local).filter(key => key.starts_with("roster.unread"))
  if @is_unreadable { keys.push("roster") }
  keys.filter_map(key => Storage.get(:local, key))
}

// Ids are random, so that two tabs don't give out the same one.
pub fn new_id() -> Int { Random.below(1 << 48) }
