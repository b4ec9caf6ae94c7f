import test_tabs { css }
import ../fixtures { ada, open_with }

with test_tabs

test "no form is saved while a field shows something that would be left out" {
  (form, field, entry) = each(
    ("Edit Schengen", "Countries", "Spain"),
    ("Edit Schengen", "Countries", "Atlantis"),
    ("Edit Schengen", "Days allowed", "9x"),
    ("Edit Schengen", "Days in the period", "18x"),
    ("Edit UK tax", "First day of the year", "6th"),
    ("Edit the trip", "Country", "Atlantis"),
    ("Edit the trip", "Departs", "2127-03-30"),
  )
  tab = open_with([ada])
  tab.click("France, 11–30 Mar 2027")
  tab.click(form)
  tab.type(field, entry)
  tab.focus("Save")
  tab.press("enter")
  expect tab.count(css(".editor .alert, .editor input:invalid")) > 0
  expect tab.value(field) == entry and tab.is_disabled("Undo")
}
