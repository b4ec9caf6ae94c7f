// The warning that a change couldn't be saved.
import test_tabs { BrowserTab, css, open_blank_tab, wait }
import ./fixtures { expect_in_view }

with test_tabs

const warning = css("main > .alert", showing: "couldn't save")
const height = 650

fn scroll_down(tab: BrowserTab, pixels: F64) { tab.scroll_by(css("body"), 0.0, pixels) }

fn add_kenya(tab: BrowserTab) {
  tab.click("Add trip")
  tab.type("Country", "Kenya")
  tab.type("Arrives", "2027-12-01")
  tab.type("Departs", "2027-12-05")
  tab.click("Save")
}

test "a failed save's warning stays in view on a scrolled page, until a later save works" {
  tab = open_blank_tab()
  tab.resize(1366, height)
  tab.set_storage_full(true)
  tab.visit("/")
  scroll_down(tab, 200.0)
  tab.click("Edit Schengen")
  tab.type("Leave by", "2027-06-30")
  tab.click("Save")
  expect tab.bounding_box(css(".masthead")).y <= -200.0
  expect_in_view(tab, warning, 1366, height)
  wait(1m)
  expect_in_view(tab, warning, 1366, height)
  scroll_down(tab, 10_000.0)
  expect_in_view(tab, warning, 1366, height)

  tab.set_storage_full(false)
  add_kenya(tab)
  expect tab.count(warning) == 0
  tab.reload()
  expect tab.is_visible("Leave by 30 Jun 2027") and tab.is_visible("Show Kenya, 1–5 Dec 2027")
}
