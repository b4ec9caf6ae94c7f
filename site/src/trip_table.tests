import test_tabs { BrowserTab, css }
import ./fixtures { ada_over, in_hand, open_with }
import ./rules/helpers { confirmed }
import ./rules/roster { Traveler }

with test_tabs

const traveler = Traveler {
  ..ada_over,
  trips: ada_over.trips + [confirmed(5, "JP", "2025-12-30", "2026-01-02")],
}

fn cells(tab: BrowserTab, position: Int) -> List<Text> {
  tab.texts(css(".trip-table tbody :is(td, th):nth-child({position})"))
}

test "the table lists every trip by date, with its length and its standing" {
  tab = open_with([traveler])
  expect cells(tab, 1) == ["Japan", "Germany", "France", "United Kingdom", "Italy"]
  expect cells(tab, 3) == ["4", "10", "22", "11", "60"]
  expect cells(tab, 4) == ["Confirmed", "Confirmed", "Tentative", "Confirmed", "Confirmed"]
  expect cells(tab, 6) == ["None apply", "Within", "Within", "Within", "2 days over Schengen"]
}

test "a trip that's out of view is brought into it" {
  tab = open_with([traveler])
  expect not tab.is_visible("Japan, 30 Dec 2025 – 2 Jan 2026")
  tab.click("Show Japan, 30 Dec 2025 – 2 Jan 2026")
  expect tab.is_focused("Japan, 30 Dec 2025 – 2 Jan 2026")
  expect in_hand(tab) == "Japan: 30 Dec 2025 – 2 Jan 2026 · 4 days"
}
