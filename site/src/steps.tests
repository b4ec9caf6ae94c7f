// What the agent does in the page's forms, for the tests to share.
import test_tabs { BrowserTab, css }

// Types in a field of countries, and takes the first that it suggests.
pub fn choose_country(tab: BrowserTab, field: Str, typed: Str) {
  tab.type(field, typed)
  tab.press("enter")
}

// Fills in the trip's form, which has to be open.
pub fn type_trip(tab: BrowserTab, country: Str, arrives: Str, departs: Str) {
  tab.type("Country", country)
  tab.type("Arrives", arrives)
  tab.type("Departs", departs)
}

pub fn add_trip(tab: BrowserTab, country: Str, arrives: Str, departs: Str) {
  tab.click("Add trip")
  type_trip(tab, country, arrives, departs)
  tab.click("Save")
}

// Adds a row to the limit's form, which has to be open.
pub fn type_permit(tab: BrowserTab, number: Int, country: Str, first: Str, last: Str) {
  tab.click("Add a permit")
  expect tab.is_focused("Country of permit {number}")
  choose_country(tab, "Country of permit {number}", country)
  tab.type("First day of permit {number}", first)
  tab.type("Last day of permit {number}", last)
}

pub fn add_traveler(tab: BrowserTab, name: Str) {
  tab.click("Add traveler")
  tab.type("Name", name)
  tab.click("Save")
}

// This and the next two are for the open traveler.
pub fn open_traveler_form(tab: BrowserTab, name: Str) {
  tab.click("More")
  tab.click("Rename or remove {name}")
}

pub fn rename_traveler(tab: BrowserTab, name: Str, new_name: Str) {
  open_traveler_form(tab, name)
  tab.type("Name", new_name)
  tab.click("Save")
}

pub fn remove_traveler(tab: BrowserTab, name: Str) {
  open_traveler_form(tab, name)
  tab.click("Remove")
}

pub fn open_backup(tab: BrowserTab) {
  tab.click("More")
  tab.click("Back up or restore")
}

// The backup's dialog has to be open.
pub fn restore(tab: BrowserTab, contents: [u8]) {
  tab.add_file("backup.json", "application/json", contents)
  tab.type(css("input[type=file]"), "backup.json")
}
