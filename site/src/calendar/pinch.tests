// Two fingers on the calendar.
import test_tabs { BrowserTab, css }
import ../fixtures { ada, open_with, phone_width, row, saved_trips }
import ../rules/helpers { confirmed, schengen }
import ../rules/roster { Traveler }

with test_tabs

const june = confirmed(1, "DE", "2027-06-01", "2027-06-05")

fn open_phone() -> BrowserTab {
  open_with([Traveler { ..ada, limits: [schengen], trips: [june] }], width: phone_width)
}

fn expect_unchanged(tab: BrowserTab) {
  expect saved_trips(tab) == [june] and tab.is_disabled("Undo")
  expect tab.count(css(".trip")) == 1 and tab.is_visible("Germany, 1–5 Jun 2027")
}

fn expect_one_finger_draws(tab: BrowserTab) {
  tab.finger_down(row("FR"), 100.0, 15.0)
  tab.finger_move(row("FR"), 140.0, 15.0)
  tab.finger_up()
  expect saved_trips(tab).map(trip => trip.country) == ["DE", "FR"]
}

test "a pinch on a row saves nothing, and one finger then draws" {
  tab = open_phone()
  (track, bar) = (tab.bounding_box(row("DE")), tab.bounding_box(css(".bar")))
  var right = track.width / 2.0
  if each(false, true) {
    tab.finger_down(row("DE"), right, 15.0)
  } else {
    on_bar = bar.x + bar.width / 2.0 - track.x
    right = on_bar - 30.0
    tab.finger_down(row("DE"), on_bar, 15.0)
    tab.finger_move(row("DE"), right, 15.0)
    expect not tab.is_visible("Germany, 1–5 Jun 2027")
  }

  tab.finger_down(row("DE"), right - 60.0, 15.0, finger: 2)
  tab.finger_move(row("DE"), right + 60.0, 15.0)
  tab.finger_move(row("DE"), right - 120.0, 15.0, finger: 2)
  for finger in each([1, 2], [2, 1]) { tab.finger_up(finger: finger) }
  expect_unchanged(tab)
  expect_one_finger_draws(tab)
}
