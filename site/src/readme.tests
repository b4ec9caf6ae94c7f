// The example in README.md, step by step. If one changes, change the other.
import test_tabs { open_blank_tab, wait }
import ./fixtures { said }
import ./rules/helpers { day }
import ./steps { add_traveler, add_trip, type_trip }

with test_tabs

test "the README's example reads the same before its trips, during them and after" {
  set_time_limit(120s)
  today = each("2027-03-01", "2030-03-20", "2030-04-05", "2030-07-01", "2045-01-01")
  tab = open_blank_tab()
  wait((day(today) - day("2027-03-01")) * 24h)
  tab.visit("/")
  expect tab.value("Allowance left on") == today
  add_traveler(tab, "Ada")

  tab.click("Add limit")
  tab.type("Name", "Schengen")
  tab.click("Add the 29 Schengen countries")
  tab.type("Days allowed", "90")
  tab.type("Days in the period", "180")
  tab.click("Save")

  tab.click("Add trip")
  type_trip(tab, "Italy", "2030-06-01", "2030-08-09")
  tab.click("This trip is confirmed")
  tab.click("Save")
  expect said(tab, ".verdict li") == ["Within its own limits on every day"]

  add_trip(tab, "France", "2030-03-11", "2030-04-09")
  expect said(tab, ".verdict li") == ["Within its own limits on every day"]
  expect said(tab, ".pushed :is(h3, b, small)") == [
    "Later trips that it pushes over",
    "Italy, 1 Jun – 9 Aug 2030",
    "Confirmed · Over Schengen on 10 days, from 31 Jul 2030",
  ]
  expect said(tab, ".longest :is(h3, p)")[..3] == [
    "Longest stay from 11 Mar",
    "20 days, to 30 Mar 2030",
    "One more day would push Italy, 1 Jun – 9 Aug 2030 over Schengen.",
  ]

  tab.click("Edit the trip")
  tab.type("Departs", "2030-03-30")
  tab.click("Save")
  expect said(tab, ".pushed p") == ["None"]
}
