import test_tabs { css, open_tab }
import ../fixtures { ada, drag, in_hand, open_with, point_at_date, row }
import ../countries { schengen_area }
import ../rules/helpers { day, schengen, uk_tax }
import ../rules/limits { Limit }
import ../rules/roster { Traveler }
import ../steps { choose_country }

with test_tabs

test "dragging an end shows what it pushes over before it's let go, and is one step to undo" {
  tab = open_with([ada])
  saved = tab.stored(:local, "roster")
  drag(tab, "FR", "2027-04-01", "2027-04-03")
  point_at_date(tab, row("FR"), "2027-04-06")
  expect in_hand(tab) == "France: 11 Mar – 4 Apr 2027 · 25 days"
  expect tab.texts(css(".pushed small"))
    == ["Confirmed · Over Schengen on 5 days, from 26 Jul 2027"]
  expect tab.texts(css(".longest .figure")) == ["20 days, to 30 Mar 2027"]
  expect tab.texts(css(".low.overspent")) == ["−5"]
  expect tab.stored(:local, "roster") == saved

  tab.pointer_up()
  expect tab.stored(:local, "roster") != saved
  tab.click("Undo")
  expect tab.is_visible("France, 11–30 Mar 2027") and tab.is_disabled("Undo")
}

test "a trip that's dragged by its middle keeps its length, and the keys then fine-tune it" {
  tab = open_with([ada])
  drag(tab, "FR", "2027-03-20", "2027-01-10")
  expect tab.texts(css(".longest .figure")) == ["42 days, to 11 Feb 2027"]
  tab.pointer_up()
  expect in_hand(tab) == "France: 1–20 Jan 2027 · 20 days"
  tab.press("right")
  expect in_hand(tab) == "France: 2–21 Jan 2027 · 20 days"
}

test "an arrival that's dragged past the departure stops there" {
  tab = open_with([ada])
  drag(tab, "FR", "2027-03-09", "2027-05-01")
  tab.pointer_up()
  expect in_hand(tab) == "France: 30 Mar 2027 · 1 day"
}

test "a trip is drawn in either direction, and is confirmed if it's in the past" {
  tab = open_with([ada])
  drag(tab, "GB", "2027-09-20", "2027-09-10")
  tab.pointer_up()
  expect in_hand(tab) == "United Kingdom: 10–20 Sep 2027 · 11 days"
  expect not tab.is_checked(css(".summary [role=switch]"))
  drag(tab, "IT", "2026-12-01", "2026-12-05")
  tab.pointer_up()
  expect in_hand(tab) == "Italy: 1–5 Dec 2026 · 5 days"
  expect tab.is_checked(css(".summary [role=switch]")) and tab.count(css(".trip")) == 6
}

test "a country that's added gets a row to draw in, once" {
  tab = open_with([ada])
  for _ in 0..2 { choose_country(tab, "Add a country", "jap") }

  expect tab.texts(css(".country-row .code")) == ["FR", "DE", "IT", "GB", "JP"]
  drag(tab, "JP", "2027-09-01", "2027-09-07")
  tab.pointer_up()
  expect in_hand(tab) == "Japan: 1–7 Sep 2027 · 7 days"
}

test "a click that slips by a day moves nothing and draws nothing" {
  tab = open_with([ada])
  drag(tab, "FR", "2027-03-20", "2027-03-21")
  tab.pointer_up()
  expect in_hand(tab) == "France: 11–30 Mar 2027 · 20 days"
  drag(tab, "FR", "2027-09-01", "2027-09-02")
  tab.pointer_up()
  expect in_hand(tab) == "" and tab.count(css(".trip")) == 4 and tab.is_disabled("Undo")
}

test "Escape takes back a drag, whatever the pointer does next" {
  tab = open_with([ada])
  drag(tab, "FR", each("2027-03-20", "2027-09-01"), "2027-04-20")
  tab.press("escape")
  point_at_date(tab, row("FR"), "2027-04-25")
  tab.pointer_up()
  expect tab.is_visible("France, 11–30 Mar 2027")
  expect tab.count(css(".trip")) == 4 and tab.is_disabled("Undo")
}

test "the trip's keys wait until a drag is over" {
  tab = open_with([ada])
  drag(tab, "FR", "2027-03-20", "2027-03-10")
  tab.press("right")
  tab.press("delete")
  tab.pointer_up()
  expect in_hand(tab) == "France: 1–20 Mar 2027 · 20 days"
}

test "Escape takes back a drag, even if the Confirmed switch was pressed during it" {
  tab = open_with([ada])
  drag(tab, "FR", "2027-03-20", "2027-04-20")
  tab.press_in(css(".summary [role=switch]"), "space")
  tab.press("escape")
  tab.pointer_up()
  expect tab.is_visible("France, 11–30 Mar 2027")
}

test "no control in the panel saves anything, or opens a form, during a drag" {
  set_time_limit(120s)
  tab = open_with([ada])
  saved = tab.stored(:local, "roster")
  drag(tab, "FR", "2027-04-01", "2027-04-11")
  panel = tab.texts(css(".panel"))
  tab.focus("Close the trip")
  for _ in 0..tab.count(css(".panel :is(button, input)")) {
    expect tab.count(css(".panel :focus")) == 1
    if not tab.is_focused("Days of the return") { tab.press("space") }
    expect tab.stored(:local, "roster") == saved and tab.count(css(".editor")) == 0
    expect tab.texts(css(".panel")) == panel and not tab.is_checked(css(".summary [role=switch]"))
    tab.press("tab")
  }
}

test "the trip that's being dragged stays in hand, even if another is chosen from the keyboard" {
  tab = open_with([ada])
  tab.click("France, 11–30 Mar 2027")
  tab.type("Days of the return", "91")
  drag(tab, "FR", "2027-04-01", "2027-04-11")
  tab.press_in("Italy, 1 Jun – 30 Jul 2027", "enter")
  expect in_hand(tab) == "France: 11 Mar – 9 Apr 2027 · 30 days"
  expect tab.texts(css(".wanted b")) == ["No room by 31 Jul 2029"]
  tab.pointer_up()
  tab.click("Italy, 1 Jun – 30 Jul 2027")
  expect tab.texts(css(".longest .figure")) == ["50 days, to 20 Jul 2027"]
}

test "a drag is dropped if another tab deletes its trip" {
  tab = open_with([ada])
  drag(tab, "FR", "2027-03-20", "2027-04-20")
  other = open_tab("/")
  other.press_in("France, 11–30 Mar 2027", "delete")
  tab.pointer_up()
  expect tab.count(css(".trip")) == 3 and other.count(css(".trip")) == 3
}

test "a touch that's interrupted changes nothing" {
  tab = open_with([ada])
  france = "France, 11–30 Mar 2027"
  tab.finger_down(france, 20.0, 5.0)
  tab.finger_move(row("FR"), 600.0, 10.0)
  expect not tab.is_visible(france)
  tab.cancel_touch()
  expect tab.is_visible(france) and tab.count(css(".trip")) == 4 and tab.is_disabled("Undo")
}

// Ten years of trips, with one every twelve days, under five limits.
fn veteran() -> Traveler {
  places: List<Country> = ["FR", "GB", "US", "SE", "JP", "CH"]
  trips = List.filled_by(300, i => {
    arrive = day("2018-06-01") + 12 * i
    Trip {
      id: i,
      country: places[i % 6],
      stay: Stay { arrive, depart: arrive + 4 },
      is_confirmed: true,
    }
  })

  limits: List<Limit> = [
    Limit { ..schengen, region: :countries(schengen_area) },
    uk_tax,
    Limit { ..uk_tax, id: 3, name: "Away", region: :anywhere, allowance: 182 },
    Limit {
      ..schengen,
      id: 4,
      name: "Five years",
      region: :anywhere,
      allowance: 800,
      period: :rolling(1826),
    },
    Limit { ..uk_tax, id: 5, name: "US", region: :countries(["US"]) },
  ]
  Traveler { id: 1, name: "Vera", limits, trips }
}

test "a long trip can be drawn through ten years of travel" {
  set_time_limit(120s)
  tab = open_with([veteran()])
  drag(tab, "FR", "2027-03-20", "2027-03-25")
  for date in ["2027-04-10", "2027-05-10", "2027-06-10", "2027-07-10", "2027-08-10"] {
    point_at_date(tab, row("FR"), date)
  }

  expect in_hand(tab) == "France: 20 Mar – 10 Aug 2027 · 144 days"
  expect tab.has_text(css(".next-room"), "No room by")
}
