// Two fingers on the calendar.
import test_tabs { BrowserTab, css }
import ../fixtures { open_trips, phone_width, row, saved_trips, strip }
import ../rules/helpers { confirmed }

with test_tabs

const june = confirmed(1, "DE", "2027-06-01", "2027-06-05")

fn expect_unchanged(tab: BrowserTab) {
  expect saved_trips(tab) == [june] and tab.is_disabled("Undo")
  expect tab.count(css(".trip")) == 1 and tab.is_visible("Germany, 1–5 Jun 2027")
}

fn expect_one_finger_draws(tab: BrowserTab) {
  tab.finger_down(row("FR"), 100.0, 15.0)
  tab.finger_move(row("FR"), 140.0, 15.0)
  tab.finger_up()
  expect saved_trips(tab).map(trip => trip.country) == ["DE", "FR"]
}

test "a pinch on a row saves nothing, and one finger then draws" {
  tab = open_trips([june], width: phone_width)
  (track, bar) = (tab.bounding_box(row("DE")), tab.bounding_box(css(".bar")))
  var right = track.width / 2.0
  if each(false, true) {
    tab.finger_down(row("DE"), right, 15.0)
  } else {
    on_bar = bar.x + bar.width / 2.0 - track.x
    right = on_bar - 30.0
    tab.finger_down(row("DE"), on_bar, 15.0)
    tab.finger_move(row("DE"), right, 15.0)
    expect not tab.is_visible("Germany, 1–5 Jun 2027")
  }

  tab.finger_down(row("DE"), right - 60.0, 15.0, finger: 2)
  tab.finger_move(row("DE"), right + 60.0, 15.0)
  tab.finger_move(row("DE"), right - 120.0, 15.0, finger: 2)
  for finger in each([1, 2], [2, 1]) { tab.finger_up(finger: finger) }
  expect_unchanged(tab)
  expect_one_finger_draws(tab)
}

type Spot = bar | handle | blank | label | months | strip | panel

fn Spot.target(self) -> Text {
  match self {
    :bar => css("#trip-1")
    :handle => css("[data-trip='1'] .handle.departure")
    :blank => row("IT")
    :label => css("[data-country=FR] .lane-label")
    :months => css(".months")
    :strip => strip("Schengen")
    :panel => css(".panel")
  }
}

// Puts a finger down, and slides it sideways.
fn swipe_from(tab: BrowserTab, spot: Spot, finger: Int) {
  target = spot.target()
  tab.finger_down(target, 5.0, 10.0, finger: finger)
  tab.finger_move(target, 30.0, 10.0, finger: finger)
}

test "wherever two fingers land, no trip changes until both have lifted" {
  set_time_limit(120s)
  (one, other) = (each(Spot.bar, Spot.blank), each(Spot.all))
  (first, second) = each((one, other), (other, one))
  tab = open_trips([june], width: phone_width)
  swipe_from(tab, first, 1)
  swipe_from(tab, second, 2)
  expect_unchanged(tab)

  // Each finger lifts and comes down again, while the other stays.
  for (finger, spot) in [(1, Spot.bar), (2, Spot.blank)] {
    tab.finger_up(finger: finger)
    swipe_from(tab, spot, finger)
    expect_unchanged(tab)
  }

  tab.finger_up(finger: 2)
  tab.finger_up(finger: 1)
  expect_unchanged(tab)
  expect_one_finger_draws(tab)
}

test "a finger that the browser has taken for scrolling still counts as one of two" {
  tab = open_trips([june], width: phone_width)
  tab.resize(phone_width, 600)
  top = tab.bounding_box(row("IT")).y
  tab.finger_down(row("IT"), 100.0, 15.0)
  tab.finger_move(row("IT"), 100.0, -35.0)
  expect tab.bounding_box(row("IT")).y < top
  swipe_from(tab, :bar, 2)
  tab.finger_up(finger: 2)
  tab.finger_up()
  expect_unchanged(tab)
}
