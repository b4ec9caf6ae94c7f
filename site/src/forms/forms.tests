import test_tabs { css }
import ../fixtures { ada, laptop_width, open_trips, open_with, said }
import ../steps { add_trip, type_permit }

with test_tabs

test "no form is saved while a field shows something that would be left out" {
  (form, field, entry) = each(
    ("Edit Schengen", "Countries", "Spain"),
    ("Edit Schengen", "Countries", "Atlantis"),
    ("Edit Schengen", "Days allowed", "9x"),
    ("Edit Schengen", "Days in the period", "18x"),
    ("Edit UK tax", "First day of the year", "6th"),
    ("Edit the trip", "Country", "Atlantis"),
    ("Edit the trip", "Departs", "2127-03-30"),
  )
  tab = open_with([ada])
  tab.click("France, 11–30 Mar 2027")
  tab.click(form)
  tab.type(field, entry)
  tab.focus("Save")
  tab.press("enter")
  expect tab.count(css(".editor .alert, .editor input:invalid")) > 0
  expect tab.value(field) == entry and tab.is_disabled("Undo")
}

test "a trip or a permit that ends after 2099 is refused, with the name of the field" {
  tab = open_trips([], width: laptop_width)
  add_trip(tab, "France", "2099-12-30", "2100-01-01")
  expect said(tab, ".editor .alert") == ["The departure has to be from 1970 to 2099."]
  tab.click("Cancel")

  tab.click("Edit Schengen")
  type_permit(tab, 1, "Italy", "2099-12-30", "2100-01-01")
  tab.click("Save")
  expect said(tab, ".editor .alert")
    == ["The last day of the permit for Italy has to be from 1970 to 2099."]
  expect tab.is_disabled("Undo")
}
