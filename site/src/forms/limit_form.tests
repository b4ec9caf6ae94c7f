import test_tabs { BrowserTab, css, open_tab }
import ../fixtures { ada, ada_over, balances, open_with }
import ../rules/helpers { day, gulf, permit, schengen, uk_tax }
import ../rules/roster { Traveler }
import ../steps { choose_country, type_permit }

with test_tabs

test "a new limit on a group of countries gets a strip, and judges the trips" {
  tab = open_with([Traveler { ..ada, limits: [] }])
  tab.click("Add limit")
  tab.type("Name", "Posting")
  for country in ["germ", "fra"] { choose_country(tab, "Countries", country) }

  tab.type("Days allowed", "25")
  tab.click("Save")
  expect tab.texts(css(".editor .alert")) == ["Enter a period of 1 to 3,653 days."]
  tab.type("Days in the period", "60")
  tab.click("Save")
  expect tab.texts(css(".limit small")) == ["25 days in any 60"] and balances(tab) == ["15 left"]
  expect tab.texts(css(".overview small")) == ["Over Posting on 5 days, from 26 Mar 2027"]
}

test "a yearly limit on days anywhere abroad starts again on its date" {
  tab = open_with([Traveler { ..ada, limits: [] }])
  tab.click("Add limit")
  tab.type("Name", "Away")
  tab.click("Anywhere abroad")
  tab.type("Days allowed", "100")
  tab.type("Kind of period", "yearly")
  tab.type("First day of the year", "15")
  tab.type("First month of the year", "Feb")
  tab.click("Save")
  expect tab.texts(css(".limit small")) == ["100 days a year from 15 Feb"]
  tab.type("Allowance left on", "2027-12-31")
  expect balances(tab) == ["3 left"]
}

test "leaving out days of travel gives them back, as the form says" {
  tab = open_with([ada_over])
  for (box, left, monday_to_friday) in [
    ("Arrival day counts", "81 left", "4 days"),
    ("Departure day counts", "82 left", "3 days"),
  ] {
    tab.click("Edit Schengen")
    tab.click(box)
    expect tab.has_text(css(".travel-days"), monday_to_friday)
    tab.click("Save")
    expect balances(tab) == [left, "45 left"] and tab.count(css(".trip.over")) == 0
  }
}

test "a limit that another tab has deleted is only put back by a second Save" {
  tab = open_with([ada])
  tab.click("Edit Schengen")
  other = open_tab("/")
  other.click("Edit Schengen")
  other.click("Delete")
  tab.click("Save")
  expect balances(other) == ["45 left"]
  tab.click("Save")
  expect balances(other) == ["45 left", "80 left"]
}

test "a country that's typed and not chosen isn't left out of the limit without a word" {
  tab = open_with([ada])
  tab.click("Edit Schengen")
  tab.type("Countries", "Spain")
  tab.press("tab")
  tab.click("Save")
  expect tab.texts(css(".editor .alert"))
    == ["Choose “Spain” from the list of countries, or clear it."]
  choose_country(tab, "Countries", "Spain")
  tab.click("Save")
  tab.click("Edit Schengen")
  expect tab.count(css(".chip"), showing: "Spain") == 1
}

test "a limit is refused for a country that wasn't chosen only while its field shows one" {
  away = Limit { ..schengen, id: 3, name: "Away", region: :anywhere }
  tab = open_with([Traveler { id: 2, name: "Bo" }, Traveler { ..ada, limits: [uk_tax, away] }])
  tab.click("Add limit")
  tab.click("Copy from…")
  tab.click("Ada: UK tax")
  tab.type("Countries", "Spain")
  tab.press("tab")
  (steps, left) = each(
    ("Anywhere abroad > Anywhere abroad", ""),
    ("Copy from… > Ada: Away > Copy from… > Ada: UK tax", ""),
    ("Copy from… > Ada: UK tax", "Spain"),
  )
  for step in steps.split_text(" > ") { tab.click(step) }
  expect tab.value("Countries") == left
  tab.click("Save")
  expect tab.is_visible("Save") == (left != "")
}

test "the Schengen countries are added once each" {
  tab = open_with([ada])
  tab.click("Edit Schengen")
  tab.click("Add the 29 Schengen countries")
  tab.click("Add the 29 Schengen countries")
  expect tab.count(css(".chip")) == 29
}

test "a limit is copied from another traveler, and deleted without touching theirs" {
  tab = open_with([Traveler { id: 2, name: "Bo" }, ada])
  tab.click("Add limit")
  tab.click("Copy from…")
  tab.click("Ada: UK tax")
  tab.click("Save")
  expect tab.texts(css(".limit small")) == ["45 days a year from 6 Apr", "Departure day is free"]
  expect tab.texts(css(".country-row .code")) == ["GB"]
  tab.click("Edit UK tax")
  tab.click("Delete")
  expect balances(tab).is_empty()
  tab.click("Ada")
  expect balances(tab) == ["80 left", "45 left"]
}

// Opens a new limit for Ben, who could copy one that has Ada's Leave by and permit.
fn open_bens_form() -> BrowserTab {
  visa = Limit {
    ..schengen,
    region: :countries(["FR", "IT"]),
    leave_by: day("2027-12-31"),
    permits: [permit("IT", "2027-04-01", "2027-09-30")],
  }

  tab = open_with([Traveler { id: 2, name: "Ben" }, Traveler { ..ada, limits: [visa, gulf] }])
  tab.click("Add limit")
  tab
}

fn type_bens_terms(tab: BrowserTab) {
  tab.type("Leave by", "2027-06-30")
  type_permit(tab, 1, "France", "2027-05-01", "2027-05-30")
}

test "a limit is copied without the other traveler's Leave by or permits" {
  tab = open_bens_form()
  tab.click("Copy from…")
  tab.click("Ada: Schengen")
  expect tab.texts(css(".chip")) == ["France ×", "Italy ×"]
  expect tab.value("Leave by") == "" and tab.count(css(".permit-fields")) == 0
  tab.click("Save")
  expect tab.texts(css(".permit, .limit small")) == ["90 days in any 180"]
  tab.click("Ada")
  expect tab.texts(css(".permit")) == ["Permit, 1 Apr – 30 Sep 2027 · Schengen"]
}

test "copying a limit leaves the Leave by and permits that were typed" {
  tab = open_bens_form()
  type_bens_terms(tab)
  tab.click("Copy from…")
  tab.click("Ada: Schengen")
  expect tab.value("Leave by") == "2027-06-30" and tab.count(css(".permit-fields")) == 1
  expect ["Country", "First day", "Last day"].map(field => tab.value("{field} of permit 1"))
    == ["France", "2027-05-01", "2027-05-30"]
  tab.click("Save")
  expect tab.texts(css(".permit, .limit small"))
    == ["Permit, 1–30 May 2027 · Schengen", "90 days in any 180", "Leave by 30 Jun 2027"]
}

test "a typed permit that the copied limit doesn't cover is pointed out, and isn't dropped" {
  tab = open_bens_form()
  type_bens_terms(tab)
  tab.click("Copy from…")
  tab.click("Ada: Gulf")
  tab.click("Save")
  expect tab.has_text(css(".editor .alert"), "a permit for France, which this limit doesn't cover")
}
