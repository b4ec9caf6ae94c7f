// Which trip a press lands on, where trips lie close together.
import test_tabs { BoundingBox, BrowserTab, css }
import ../fixtures { drag, in_hand, laptop_width, open_trips, phone_width, row, said, saved_trips }
import ../rules/helpers { confirmed, stay }
import ../rules/days { Stay }

with test_tabs

const first_week = confirmed(1, "FR", "2027-04-05", "2027-04-09")
const second_week = confirmed(2, "FR", "2027-04-12", "2027-04-16")

fn bar(trip: Trip) -> Text { css("#trip-{trip.id}") }

fn take_in_hand(tab: BrowserTab, trip: Trip) { tab.press_in(bar(trip), "enter") }

// Presses France's row, level with the middle of the bars, and lets go further along. `x` is from
// the window's edge.
fn slide(tab: BrowserTab, x: F64, pixels: F64, by_finger: Bool = false) {
  track = tab.bounding_box(row("FR"))
  (from, y) = (x - track.x, track.height / 2.0)
  if by_finger {
    tab.finger_down(row("FR"), from, y)
    if pixels != 0.0 { tab.finger_move(row("FR"), from + pixels, y) }
    tab.finger_up()
  } else {
    tab.point_at(row("FR"), from, y)
    tab.pointer_down()
    tab.point_at(row("FR"), from + pixels, y)
    tab.pointer_up()
  }
}

fn middle_of(tab: BrowserTab, target: Str) -> F64 {
  box = tab.bounding_box(target)
  box.x + box.width / 2.0
}

test "a click on the trip beside the one in hand, and Delete, deletes the one that was clicked" {
  tab = open_trips([first_week, second_week], width: laptop_width)
  take_in_hand(tab, first_week)
  slide(tab, middle_of(tab, bar(second_week)), 0.0)
  tab.press("delete")
  expect saved_trips(tab) == [first_week]
}

test "the trip beside the one in hand is dragged whole, just as with none in hand" {
  tab = open_trips([first_week, second_week], width: laptop_width)
  if each(false, true) { take_in_hand(tab, first_week) }
  slide(tab, middle_of(tab, bar(second_week)), 60.0)
  expect saved_trips(tab) == [first_week, second_week.on(stay("2027-05-09", "2027-05-13"))]
}

test "on a phone, a tap takes the trip beside the one in hand" {
  tab = open_trips([first_week, second_week], width: phone_width)
  take_in_hand(tab, first_week)
  tab.tap(bar(second_week))
  expect in_hand(tab) == "France: 12–16 Apr 2027 · 5 days"
  tab.tap(bar(first_week))
  expect in_hand(tab) == "France: 5–9 Apr 2027 · 5 days"
}

test "a click takes a short trip that's inside the dates of the one in hand" {
  trips: List<Trip> = [
    confirmed(1, "FR", "2027-04-01", "2027-05-30"),
    confirmed(2, "FR", "2027-04-20", "2027-04-24"),
  ]
  tab = open_trips(trips, width: laptop_width)
  take_in_hand(tab, trips[0])
  slide(tab, middle_of(tab, bar(trips[1])), 0.0)
  expect in_hand(tab) == "France: 20–24 Apr 2027 · 5 days" and saved_trips(tab) == trips
}

test "where bars of one length overlap, a click takes the later, whichever was entered first" {
  (earlier, later) =
    (confirmed(1, "FR", "2027-04-01", "2027-04-20"), confirmed(2, "FR", "2027-04-06", "2027-04-25"))
  trips = each([earlier, later], [later, earlier])
  tab = open_trips(trips, width: laptop_width)
  take_in_hand(tab, earlier)
  slide(tab, middle_of(tab, bar(later)), 0.0)
  expect in_hand(tab) == "France: 6–25 Apr 2027 · 20 days" and saved_trips(tab) == trips
}

test "a drag leaves the bars in their order, and a trip that's being drawn lies on top" {
  tab = open_trips([first_week, confirmed(2, "FR", "2027-05-01", "2027-05-10")])
  expect said(tab, ".bar") == ["10", "5"]
  drag(tab, "FR", "2027-04-11", "2027-04-21")
  expect said(tab, ".bar") == ["10", "15"]
  tab.pointer_up()
  expect said(tab, ".bar") == ["15", "10"]
  drag(tab, "FR", "2027-06-01", "2027-06-30")
  expect said(tab, ".bar") == ["15", "10", "30"]
  tab.pointer_up()
  expect said(tab, ".bar") == ["30", "15", "10"]
}

// These lie inside each other, overlap, touch, nearly touch and share a day of travel. No two are
// of one length.
const crowd: List<Trip> = [
  confirmed(1, "FR", "2027-03-10", "2027-03-12"),
  confirmed(2, "FR", "2027-03-05", "2027-03-20"),
  confirmed(3, "FR", "2027-03-18", "2027-03-25"),
  confirmed(4, "FR", "2027-03-26", "2027-03-26"),
  confirmed(5, "FR", "2027-03-29", "2027-04-02"),
  confirmed(6, "FR", "2027-04-02", "2027-04-05"),
]

fn bars_of(tab: BrowserTab) -> List<(Trip, BoundingBox)> {
  crowd.map(trip => (trip, tab.bounding_box(bar(trip))))
}

// The shortest trip whose bar is drawn at `x`.
fn trip_at(bars: [(Trip, BoundingBox)], x: F64) -> Trip? {
  bars
    .filter(((_, box)) => box.x <= x < box.x + box.width)
    .map(((trip, _)) => trip)
    .min_by(trip => trip.stay.length())
}

// A browser rounds a press to a pixel, so one that's this close to an edge may be on either side.
fn is_on_an_edge(bars: [(Trip, BoundingBox)], x: F64) -> Bool {
  trip_at(bars, x - 1.0) != trip_at(bars, x + 1.0)
}

test "a press on any bar acts on the shortest trip there, and on no other, whichever is in hand" {
  set_time_limit(120s)
  (width, zoom) = each((laptop_width, "year"), (800, "two_years"), (phone_width, "quarter"))
  tab = open_trips(crowd, width: width)
  tab.type("Zoom", zoom)
  (held, bars) = (each(crowd), bars_of(tab))
  held_box = tab.bounding_box(bar(held))
  reach = BoundingBox { ..held_box, x: held_box.x - 12.0, width: held_box.width + 24.0 }
  for (_, box) in bars.filter(((_, box)) => box.overlaps(reach)) {
    for x in [box.x + 2.0, box.x + box.width / 2.0, box.x + box.width - 2.0] {
      if is_on_an_edge(bars, x) { continue }
      meant = trip_at(bars, x) else panic("there's a bar there")
      take_in_hand(tab, held)
      slide(tab, x, 0.0, by_finger: width == phone_width)
      expect tab.attribute(bar(meant), "aria-pressed") == "true" and tab.is_focused(bar(meant))

      take_in_hand(tab, held)
      slide(tab, x, 30.0, by_finger: width == phone_width)
      changed = saved_trips(tab).filter(trip => not crowd.has(trip))
      expect changed.size <= 1 and changed.all(trip => trip.id == meant.id)
      if meant != held {
        expect changed.map(trip => trip.stay.length()) == [meant.stay.length()]
      }

      if not changed.is_empty() { tab.press("ctrl+z") }
    }
  }
}

test "each end of the trip in hand is dragged from beside its bar, or else from the end that shows" {
  set_time_limit(120s)
  width = each(laptop_width, phone_width)
  tab = open_trips(crowd, width: width)
  tab.type("Zoom", "quarter")
  (bars, one_day) = (bars_of(tab), tab.bounding_box(row("FR")).width / 92.0)
  for (held, box) in bars {
    (arrive, depart) = (held.stay.arrive, held.stay.depart)
    for (end, outward, wanted) in [
      (box.x, -1.0, Stay { arrive: arrive - 3, depart }),
      (box.x + box.width, 1.0, Stay { arrive, depart: depart + 3 }),
    ] {
      var x = end + 2.0 * outward
      if trip_at(bars, x) is not none {
        while trip_at(bars, x) != held or is_on_an_edge(bars, x) { x -= 0.25 * outward }
      }

      take_in_hand(tab, held)
      slide(tab, x, 3.0 * one_day * outward, by_finger: width == phone_width)
      expect saved_trips(tab).filter(trip => not crowd.has(trip)) == [held.on(wanted)]
      tab.press("ctrl+z")
    }
  }
}

test "a departure that touches the next trip can be dragged back" {
  next = confirmed(2, "FR", "2027-04-10", "2027-04-16")
  tab = open_trips([first_week, next], width: laptop_width)
  tab.type("Zoom", "quarter")
  take_in_hand(tab, first_week)
  box = tab.bounding_box(bar(first_week))
  slide(tab, box.x + box.width - 4.0, -2.0 * box.width / 5.0)
  expect saved_trips(tab) == [first_week.on(stay("2027-04-05", "2027-04-07")), next]
}
