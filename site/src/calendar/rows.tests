// Which trip a press lands on, where trips lie close together.
import test_tabs { BrowserTab, css }
import ../fixtures { ada, in_hand, open_with, phone_width, row, saved_trips }
import ../rules/helpers { confirmed, schengen, stay }
import ../rules/roster { Traveler }

with test_tabs

const first_week = confirmed(1, "FR", "2027-04-05", "2027-04-09")
const second_week = confirmed(2, "FR", "2027-04-12", "2027-04-16")

fn open_row(trips: [Trip], width: Int = 1400) -> BrowserTab {
  open_with([Traveler { ..ada, limits: [schengen], trips }], width: width)
}

fn bar(trip: Trip) -> Text { css("#trip-{trip.id}") }

fn take_in_hand(tab: BrowserTab, trip: Trip) { tab.press_in(bar(trip), "enter") }

// Presses France's row, level with the middle of the bars, and lets go further along. `x` is from
// the window's edge.
fn slide(tab: BrowserTab, x: F64, pixels: F64) {
  track = tab.bounding_box(row("FR"))
  tab.point_at(row("FR"), x - track.x, track.height / 2.0)
  tab.pointer_down()
  tab.point_at(row("FR"), x - track.x + pixels, track.height / 2.0)
  tab.pointer_up()
}

fn middle_of(tab: BrowserTab, target: Str) -> F64 {
  box = tab.bounding_box(target)
  box.x + box.width / 2.0
}

test "a click on the trip beside the one in hand, and Delete, deletes the one that was clicked" {
  tab = open_row([first_week, second_week])
  take_in_hand(tab, first_week)
  slide(tab, middle_of(tab, bar(second_week)), 0.0)
  tab.press("delete")
  expect saved_trips(tab) == [first_week]
}

test "the trip beside the one in hand is dragged whole, just as with none in hand" {
  tab = open_row([first_week, second_week])
  if each(false, true) { take_in_hand(tab, first_week) }
  slide(tab, middle_of(tab, bar(second_week)), 60.0)
  expect saved_trips(tab) == [first_week, second_week.on(stay("2027-05-09", "2027-05-13"))]
}

test "on a phone, a tap takes the trip beside the one in hand" {
  tab = open_row([first_week, second_week], width: phone_width)
  take_in_hand(tab, first_week)
  tab.tap(bar(second_week))
  expect in_hand(tab) == "France: 12–16 Apr 2027 · 5 days"
  tab.tap(bar(first_week))
  expect in_hand(tab) == "France: 5–9 Apr 2027 · 5 days"
}

test "a click takes a short trip that's inside the dates of the one in hand" {
  trips: List<Trip> = [
    confirmed(1, "FR", "2027-04-01", "2027-05-30"),
    confirmed(2, "FR", "2027-04-20", "2027-04-24"),
  ]
  tab = open_row(trips)
  take_in_hand(tab, trips[0])
  slide(tab, middle_of(tab, bar(trips[1])), 0.0)
  expect in_hand(tab) == "France: 20–24 Apr 2027 · 5 days" and saved_trips(tab) == trips
}
