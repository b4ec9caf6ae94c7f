import test_tabs { css, open_tab, role }
import ../fixtures { ada, in_hand, open_with }
import ../steps { choose_country }

with test_tabs

test "a trip is typed in, with each mistake explained on the way" {
  tab = open_with([ada])
  tab.click("Add trip")
  steps = [
    ("Choose a country from the list.", "Country", "japan"),
    ("Enter the date of arrival.", "Arrives", "1969-12-31"),
    ("The arrival has to be from 1970 to 2099.", "Arrives", "2028-12-10"),
    ("Enter the date of departure.", "Departs", "2028-12-09"),
    ("The departure can't be before the arrival.", "Departs", "2029-01-05"),
  ]
  for (advice, field, entry) in steps {
    tab.click("Save")
    expect tab.texts(css(".editor .alert")) == [advice]
    tab.type(field, entry)
    tab.focus("Purpose")
  }

  tab.click("Save")
  expect in_hand(tab) == "Japan: 10 Dec 2028 – 5 Jan 2029 · 27 days"

  // The calendar has gone to it.
  expect tab.texts(css(".bar")) == ["27"]
}

test "editing a trip replaces it" {
  tab = open_with([ada])
  tab.click("France, 11–30 Mar 2027")
  tab.click("Edit the trip")
  expect [tab.value("Country"), tab.value("Departs")] == ["France", "2027-03-30"]
  choose_country(tab, "Country", "uk")
  tab.type("Purpose", " Audit ")
  tab.click("This trip is confirmed")
  tab.click("Save")
  expect in_hand(tab) == "United Kingdom: 11–30 Mar 2027 · 20 days"
  expect tab.texts(css(".summary .why")) == ["Audit"]
  expect tab.count(css(".trip")) == 4 and tab.count(css(".trip.tentative")) == 0
}

test "a form that was opened before another tab confirmed its trip asks before it replaces that" {
  tab = open_with([ada])
  tab.click("France, 11–30 Mar 2027")
  tab.click("Edit the trip")
  tab.type("Purpose", "Audit")
  other = open_tab("/")
  other.click("France, 11–30 Mar 2027")
  other.click(css(".summary [role=switch]"))
  tab.click("Save")
  expect other.is_checked(css(".summary [role=switch]"))
  expect tab.has_text(css(".editor .alert"), "Another tab has changed")
  expect tab.value("Purpose") == "Audit"

  tab.click("Save")
  expect other.texts(css(".summary .why")) == ["Audit"] and not tab.is_visible("Save")
}

test "a form that's abandoned changes nothing, and starts afresh" {
  tab = open_with([ada])
  tab.click("Add trip")
  tab.type("Purpose", "Half a thought")
  if each(true, false) { tab.press("escape") } else { tab.click("Cancel") }
  expect tab.is_disabled("Undo")
  tab.click("Add trip")
  expect tab.value("Purpose") == ""
}

test "a year that's half typed is refused by its field" {
  tab = open_with([ada])
  tab.click("France, 11–30 Mar 2027")
  tab.click("Edit the trip")
  tab.type("Arrives", "0027-03-11")
  tab.click("Save")
  expect tab.count(css(".editor input:invalid")) == 1
    and in_hand(tab) == "France: 11–30 Mar 2027 · 20 days"
}
