// A visa's terms on the page, from the limit's form to the strips and the offers.
import test_tabs { BrowserTab, css }
import ./fixtures { drag, open_under }
import ./rules/helpers { confirmed, gulf, schengen, tentative }
import ./rules/limits { Limit, YearStart }

with test_tabs

const calendar_year = Limit { ..schengen, id: 5, period: :yearly(YearStart { month: 1, day: 1 }) }
const qatar = confirmed(2, "QA", "2027-04-20", "2027-05-09")

fn said(tab: BrowserTab, selector: Str) -> List<Text> { tab.texts(css(selector)) }

fn readings_on(tab: BrowserTab, date: Str) -> List<Text> {
  tab.type("Allowance left on", date)
  said(tab, ".reading strong")
}

test "a limit on each visit ends a stay before the year's does, and is whole again the next day" {
  year = Limit { ..calendar_year, name: "US year", region: :countries(["US"]), allowance: 120 }
  tab = open_under([year], [confirmed(1, "US", "2027-04-01", "2027-04-30")])
  tab.click("Add limit")
  tab.type("Name", "US visit")
  tab.type("Countries", "United States")
  tab.press("enter")
  tab.type("Days allowed", "90")
  tab.type("Kind of period", "each_visit")
  tab.click("Save")
  expect said(tab, ".limit small") == ["120 days a calendar year", "90 days a visit"]
  expect said(tab, ".longest p")
    == ["90 days, to 29 Jun 2027", "One more day would go over US visit."]
  expect readings_on(tab, "2027-04-30") == ["90 left", "60 left"]
  expect readings_on(tab, "2027-05-01") == ["90 left", "90 left"]
  tab.type("Days of the return", "90")
  expect said(tab, ".wanted b") == ["1 May 2027"]

  // The search stops a year past a year after the trip.
  tab.type("Days of the return", "91")
  expect said(tab, ".wanted b") == ["No room by 2 May 2029"]
}

test "a stay that's dragged into another trip's visit pushes that trip over" {
  tab = open_under([gulf], [tentative(1, "AE", "2027-04-01", "2027-04-10"), qatar])
  expect said(tab, ".longest .figure") == ["19 days, to 19 Apr 2027"]
  drag(tab, "AE", "2027-04-12", "2027-04-22")
  for _ in ["in the drag", "after it"] {
    expect said(tab, ".dates") == ["1–20 Apr 2027 · 20 days"]
    expect said(tab, ".pushed small") == ["Confirmed · Over Gulf on 9 days, from 1 May 2027"]
    expect said(tab, ".better .figure") == ["10–29 May 2027"]
    if said(tab, ".dragging").size > 0 { tab.pointer_up() }
  }
}

test "a return doesn't join a visit that it would make too long, and a free day is free" {
  tab = open_under([gulf], [tentative(1, "AE", "2027-04-01", "2027-04-04"), qatar])
  tab.type("Days of the return", "16")
  expect said(tab, ".return .figure, .wanted b") == ["5 Apr 2027", "10 May 2027"]
  tab.press_in("Qatar, 20 Apr – 9 May 2027", "delete")
  tab.click("Edit Gulf")
  tab.click("Departure day counts")
  tab.click("Save")
  tab.click("Show United Arab Emirates, 1–4 Apr 2027")
  expect said(tab, ".longest .figure") == ["31 days, to 1 May 2027"]
}
