// A visa's terms on the page, from the limit's form to the strips and the offers.
import test_tabs { BrowserTab, css, open_tab }
import ./fixtures { balances, drag, open_holding, said }
import ./rules/helpers { confirmed, day, gulf, permit, schengen, tentative }
import ./rules/limits { Limit, YearStart }
import ./steps { choose_country, open_backup, restore, type_permit }

with test_tabs

const calendar_year = Limit { ..schengen, id: 5, period: :yearly(YearStart { month: 1, day: 1 }) }
const qatar = confirmed(2, "QA", "2027-04-20", "2027-05-09")

const india = Limit {
  ..schengen,
  id: 4,
  name: "India visa",
  region: :countries(["IN"]),
  leave_by: day("2027-06-30"),
}

const with_permit = Limit { ..schengen, permits: [permit("IT", "2027-04-01", "2027-09-30")] }
const turin = confirmed(1, "IT", "2027-03-25", "2027-06-10")

fn balances_on(tab: BrowserTab, date: Str) -> List<Text> {
  tab.type("Allowance left on", date)
  balances(tab)
}

test "a limit on each visit ends a stay before the year's does, and is whole again the next day" {
  year = Limit { ..calendar_year, name: "US year", region: :countries(["US"]), allowance: 120 }
  tab = open_holding([confirmed(1, "US", "2027-04-01", "2027-04-30")], under: [year])
  tab.click("Add limit")
  tab.type("Name", "US visit")
  choose_country(tab, "Countries", "United States")
  tab.type("Days allowed", "90")
  tab.type("Kind of period", "each_visit")
  tab.click("Save")
  expect said(tab, ".limit small") == ["120 days a calendar year", "90 days a visit"]
  expect said(tab, ".longest p")
    == ["90 days, to 29 Jun 2027", "One more day would go over US visit."]
  expect balances_on(tab, "2027-04-30") == ["90 left", "60 left"]
  expect balances_on(tab, "2027-05-01") == ["90 left", "90 left"]
  tab.type("Days of the return", "90")
  expect said(tab, ".wanted b") == ["1 May 2027"]

  // The search stops a year past a year after the trip.
  tab.type("Days of the return", "91")
  expect said(tab, ".wanted b") == ["No room by 2 May 2029"]
}

test "a stay that's dragged into another trip's visit pushes that trip over" {
  tab = open_holding([tentative(1, "AE", "2027-04-01", "2027-04-10"), qatar], under: [gulf])
  expect said(tab, ".longest .figure") == ["19 days, to 19 Apr 2027"]
  drag(tab, "AE", "2027-04-12", "2027-04-22")
  for _ in ["in the drag", "after it"] {
    expect said(tab, ".dates") == ["1–20 Apr 2027 · 20 days"]
    expect said(tab, ".pushed small") == ["Confirmed · Over Gulf on 9 days, from 1 May 2027"]
    expect said(tab, ".next-room .figure") == ["10–29 May 2027"]
    if said(tab, ".dragging").size > 0 { tab.pointer_up() }
  }
}

test "a return doesn't join a visit that it would make too long, and a free day is free" {
  tab = open_holding([tentative(1, "AE", "2027-04-01", "2027-04-04"), qatar], under: [gulf])
  tab.type("Days of the return", "16")
  expect said(tab, ".return .figure, .wanted b") == ["5 Apr 2027", "10 May 2027"]
  tab.press_in("Qatar, 20 Apr – 9 May 2027", "delete")
  tab.click("Edit Gulf")
  tab.click("Departure day counts")
  tab.click("Save")
  tab.click("Show United Arab Emirates, 1–4 Apr 2027")
  expect said(tab, ".longest .figure") == ["31 days, to 1 May 2027"]
}

test "a trip is over after Leave by, even on a free day, and no later stay is offered" {
  limit = Limit { ..india, counts_departure: false, leave_by: none }
  tab = open_holding([tentative(1, "IN", "2027-06-20", "2027-07-05")], under: [limit])
  tab.click("Edit India visa")
  tab.type("Leave by", "2027-06-30")
  tab.click("Save")
  expect said(tab, ".verdict li") == ["Over India visa on 5 days, from 1 Jul 2027"]
  expect said(tab, ".longest p")
    == ["11 days, to 30 Jun 2027", "One more day would be after India visa expires."]
  expect said(tab, ".next-room p")
    == ["No room by 17 Dec 2028", "India visa expires on 30 Jun 2027."]
  expect said(tab, ".return :is(.figure, .expiry, button)")
    == ["No room by 2 Jan 2029", "India visa expires on 30 Jun 2027."]
  expect balances_on(tab, "2027-06-30") == ["79 left"]
  expect balances_on(tab, "2027-07-01") == ["Expired"]
  expect said(tab, ".expired") == ["Expired after 30 Jun 2027"]
  july = tab.bounding_box(css(".month", showing: "Jul"))
  expect (tab.bounding_box(css(".expired.marked")).x - july.x).abs() < 0.5
  expect (tab.bounding_box(css(".over-band")).width - july.width * 5.0 / 31.0).abs() < 0.5
}

test "a trip that waits on a renewal isn't pushed by being late, and has room left for it" {
  tab = open_holding(
    [
      tentative(1, "IN", "2027-04-01", "2027-04-10"),
      confirmed(2, "IN", "2027-07-01", "2027-09-08"),
    ],
    under: [india],
  )
  expect said(tab, ".trip-table .status") == ["Within", "70 days over India visa"]
  expect said(tab, ".pushed p, .longest .figure") == ["None", "20 days, to 20 Apr 2027"]
  tab.click("Edit India visa")
  tab.type("Leave by", "2027-12-31")
  tab.click("Save")
  expect said(tab, ".trip-table .status") == ["Within", "Within"]
  expect said(tab, ".pushed p, .longest .figure") == ["None", "20 days, to 20 Apr 2027"]
}

test "a search that finds nothing gives the date of each of the country's limits, and no others" {
  work = Limit { ..calendar_year, name: "Work", region: :anywhere, leave_by: day("2028-01-31") }
  limits: List<Limit> = [india, Limit { ..gulf, leave_by: day("2027-05-01") }, work]
  tab = open_holding([tentative(1, "IN", "2027-06-01", "2027-06-10")], under: limits)
  expect said(tab, ".expiry").is_empty()
  tab.type("Days of the return", "21")
  expect said(tab, ".expiry")
    == ["India visa expires on 30 Jun 2027.", "Work expires on 31 Jan 2028."]
}

test "Leave by can be cleared" {
  tab = open_holding([confirmed(1, "IN", "2027-07-01", "2027-07-10")], under: [india])
  expect said(tab, ".longest p")
    == ["No stay fits", "Even a day trip would be after India visa expires."]
  tab.click("Edit India visa")
  expect tab.value("Leave by") == "2027-06-30"
  tab.type("Leave by", "")
  tab.click("Save")
  expect said(tab, ".longest .figure, .expired") == ["90 days, to 28 Sep 2027"]
}

test "a permit for Italy puts Maya's year right, and makes her the agent's own until it's undone" {
  tab = open_tab("/")
  tab.click("Edit Schengen")
  type_permit(tab, 1, "ital", "2027-07-29", "2027-09-10")
  tab.click("Save")
  expect tab.count(css(".trip.over, .example-note")) == 0
  expect balances_on(tab, "2027-09-10")[0] == "39 left"
  expect said(tab, ".pushed p, .longest .figure") == ["None", "35 days, to 18 Apr 2027"]
  tab.click("Show Italy, 29 Jul – 10 Sep 2027")
  expect said(tab, ".verdict li")
    == ["Within its own limits on every day", "44 days under a permit for Schengen"]
  expect said(tab, "[data-country=IT] .permit") == ["Permit, 29 Jul – 10 Sep 2027 · Schengen"]
  tab.click("Undo")
  expect tab.count(css(".example-note")) == 1
  expect said(tab, ".verdict li") == ["Over Schengen on 5 days, from 6 Sep 2027"]
}

test "a permit frees neither the day of a crossing nor any day under another limit" {
  tax = Limit { ..calendar_year, name: "Italy tax", region: :countries(["IT"]), allowance: 182 }
  lyon = confirmed(2, "FR", "2027-06-10", "2027-06-19")
  tab = open_holding([turin, lyon], under: [with_permit, tax])
  expect balances_on(tab, "2027-06-19") == ["73 left", "104 left"]
  tab.press_in("France, 10–19 Jun 2027", "delete")
  tab.click("Show Italy, 25 Mar – 10 Jun 2027")
  expect said(tab, ".longest .figure") == ["182 days, to 22 Sep 2027"]
  tab.click("Edit Italy tax")
  tab.click("Delete")
  expect said(tab, ".longest .figure") == ["280 days, to 29 Dec 2027"]
}

test "a permit that's refused saves nothing and stays in the form, and one of a day is kept" {
  tab = open_holding([turin], under: [with_permit])
  saved = tab.stored(:local, "roster")
  tab.click("Edit Schengen")
  tab.click("Remove: Italy")
  tab.click("Save")
  expect said(tab, ".editor .alert") == [
    "There's a permit for Italy, which this limit doesn't cover. Add the country, or remove the permit.",
  ]
  expect tab.count(css(".chip")) == 2 and tab.value("Country of permit 1") == "Italy"
  tab.click("Cancel")

  tab.click("Edit Schengen")
  type_permit(tab, 2, "France", "2027-04-01", "2027-03-31")
  tab.click("Save")
  expect said(tab, ".editor .alert")
    == ["The last day of the permit for France can't be before its first."]
  expect tab.value("Last day of permit 2") == "2027-03-31" and tab.stored(:local, "roster") == saved
  tab.type("Last day of permit 2", "2027-04-01")
  tab.click("Remove permit 1")
  tab.click("Save")

  tab.reload()
  open_backup(tab)
  tab.click("Download a backup")
  tab.click("Close")
  home = open_tab("/", browser: "home")
  open_backup(home)
  restore(home, tab.downloads()[0].body)
  for one in [tab, home] {
    one.click("Edit Schengen")
    expect ["Country", "First day", "Last day"].map(field => one.value("{field} of permit 1"))
      == ["France", "2027-04-01", "2027-04-01"]
    expect one.count(css(".permit-fields")) == 1
  }
}

test "another tab's change of terms isn't saved over" {
  tab = open_holding([turin])
  tab.click("Edit Schengen")
  tab.type("Leave by", "2027-06-30")
  other = open_tab("/")
  other.click("Edit Schengen")
  type_permit(other, 1, "Italy", "2027-04-01", "2027-09-30")
  other.click("Save")
  saved = other.stored(:local, "roster")
  tab.click("Save")
  expect tab.has_text(css(".editor .alert"), "Another tab has changed")
  expect tab.stored(:local, "roster") == saved
}

test "each permit lies under its dates on its country's row, even one that has no trips" {
  limit = Limit {
    ..schengen,
    region: :anywhere,
    permits: [
      permit("JP", "2027-06-01", "2027-06-30"),
      permit("JP", "2027-06-15", "2027-06-15"),
      permit("JP", "2030-01-01", "2030-01-31"),
    ],
  }

  tab = open_holding([turin], under: [limit])
  expect said(tab, "[data-country=JP] .permit")
    == ["Permit, 1–30 Jun 2027 · Schengen", "Permit, 15 Jun 2027 · Schengen"]
  expect said(tab, "[data-country=IT] .permit").is_empty() and said(tab, ".verdict li").size == 1
  (june, drawn) =
    (tab.bounding_box(css(".month", showing: "Jun")), tab.bounding_boxes(css(".permit > .span"))[0])
  expect (drawn.x - june.x).abs() < 0.5 and (drawn.width - june.width).abs() < 0.5
}

test "the curve to a trip that's pushed over still meets it, below a row that has a permit" {
  limit = Limit { ..gulf, permits: [permit("QA", "2027-08-01", "2027-08-31")] }
  tab = open_holding([tentative(1, "AE", "2027-04-01", "2027-04-20"), qatar], under: [limit])
  curve = tab.bounding_box(css(".ripples path"))
  bars = tab.bounding_boxes(css(".bar")).map(box => box.y + box.height / 2.0)
  expect (curve.y - bars[0]).abs() < 2.0 and (curve.y + curve.height - bars[1]).abs() < 2.0
}

test "a Leave by that's half typed isn't saved as none" {
  tab = open_holding([turin], under: [india])
  saved = tab.stored(:local, "roster")
  tab.click("Edit India visa")
  tab.press_in("Leave by", "backspace")
  tab.click("Save")
  expect tab.is_visible("Save") and tab.stored(:local, "roster") == saved
}
