// A traveler whose figures can be worked out by hand, for the page's tests. In those, today is
// March 1, 2027, and the calendar opens on the 366 days from November 12, 2026.
import json
import test_tabs { BoundingBox, BrowserTab, css, open_blank_tab }
import ./rules/helpers { confirmed, day, schengen, tentative, uk_tax }
import ./rules/limits { Limit }
import ./rules/roster { Roster, Traveler, read_roster }
import ./rules/trips { Trip }
import ./words

// Germany has 10 days, France 20 and Italy 60, so the last day in Italy uses the last of the 90.
pub const germany = confirmed(1, "DE", "2027-02-11", "2027-02-20")
pub const france = tentative(2, "FR", "2027-03-11", "2027-03-30")
pub const britain = confirmed(3, "GB", "2027-05-01", "2027-05-11")
pub const italy = confirmed(4, "IT", "2027-06-01", "2027-07-30")

pub const ada = Traveler {
  id: 1,
  name: "Ada",
  limits: [schengen, uk_tax],
  trips: [italy, germany, britain, france],
}

// Two more days in France put the last two in Italy over.
pub const ada_over = Traveler {
  ..ada,
  trips: [italy, germany, britain, tentative(2, "FR", "2027-03-11", "2027-04-01")],
}

pub const phone_width = 390
pub const laptop_width = 1400
const desktop_width = 1440

pub fn open_with(travelers: List<Traveler>, width: Int = desktop_width) -> BrowserTab {
  tab = open_blank_tab()
  tab.resize(width, 1000)
  if width == phone_width { tab.add_touch_screen() }
  store_roster(tab, travelers)
  tab.visit("/")
  tab
}

// Opens the page on Ada, with these trips and limits in place of her own. No trip is in hand.
pub fn open_trips(
  trips: [Trip],
  under: [Limit] = [schengen],
  width: Int = desktop_width,
) -> BrowserTab {
  open_with([Traveler { ..ada, limits: under, trips }], width: width)
}

// The same, with the first trip in hand.
pub fn open_holding(
  trips: [Trip],
  under: [Limit] = [schengen],
  width: Int = desktop_width,
) -> BrowserTab {
  tab = open_trips(trips, under: under, width: width)
  tab.click("Show {words.trip_name(trips[0])}")
  tab
}

// What the browser saves for these travelers, which is also what a backup has.
pub fn roster_text(travelers: [Traveler]) -> Text { json.encode(Roster { travelers }) }

// Saves these travelers as another tab would, and returns the text that was saved.
pub fn store_roster(
  tab: BrowserTab,
  travelers: [Traveler],
  is_heard: Bool = true,
) -> ignorable Text {
  text = roster_text(travelers)
  tab.store(:local, "roster", text, is_heard: is_heard)
  text
}

pub fn saved_travelers(tab: BrowserTab) -> List<Traveler> {
  roster =
    read_roster(tab.stored(:local, "roster") else "") else panic("what's saved can't be read")
  roster.travelers
}

// The first traveler's trips, as the browser has saved them.
pub fn saved_trips(tab: BrowserTab) -> List<Trip> { saved_travelers(tab)[0].trips }

// The text of each element that a CSS selector finds.
pub fn said(tab: BrowserTab, selector: Str) -> List<Text> { tab.texts(css(selector)) }

// Each strip's figure without its date, such as "80 left".
pub fn balances(tab: BrowserTab) -> List<Text> { said(tab, ".reading strong") }

// Whether all of `inner` is within `outer`, to the nearest pixel.
pub fn encloses(outer: BoundingBox, inner: BoundingBox) -> Bool {
  outer.x - 0.5 <= inner.x
    and outer.y - 0.5 <= inner.y
    and inner.x + inner.width <= outer.x + outer.width + 0.5
    and inner.y + inner.height <= outer.y + outer.height + 0.5
}

// Checks that the whole of an element is in a window of this size, with nothing over it.
pub fn expect_in_view(tab: BrowserTab, target: Str, width: Int, height: Int) {
  box = tab.bounding_box(target)
  expect encloses(BoundingBox { x: 0.0, y: 0.0, width: F64(width), height: F64(height) }, box)

  // Pointing fails if something else is there.
  for x in [6.0, box.width / 2.0, box.width - 6.0] { tab.point_at(target, x, box.height / 2.0) }
}

// Moves the pointer to the middle of a date in one of the calendar's tracks, in the opening view.
pub fn point_at_date(tab: BrowserTab, track: Str, date: Str) {
  box = tab.bounding_box(track)
  across = (F64(day(date) - day("2026-11-12")) + 0.5) / 366.0
  tab.point_at(track, across * box.width, box.height / 2.0)
}

pub fn strip(limit: Str) -> Text { css(".strip[data-limit='{limit}'] .track") }

// What the panel says the trip in hand is.
pub fn in_hand(tab: BrowserTab) -> Text { said(tab, ".summary h2, .summary .dates").join(": ") }

pub fn row(country: Str) -> Text { css(".country-row[data-country={country}] .track") }

// Presses on one date in a row and moves to another, without letting go.
pub fn drag(tab: BrowserTab, country: Str, from: Str, to: Str) {
  point_at_date(tab, row(country), from)
  tab.pointer_down()
  point_at_date(tab, row(country), to)
}
