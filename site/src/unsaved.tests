// The warning that a change couldn't be saved.
import test_tabs { BrowserTab, css, open_blank_tab, wait }
import ./fixtures {
  ada, ada_over, drag, expect_in_view, france, open_with, phone_width, roster_text, saved_trips,
  store_roster,
}
import ./rules/roster { Traveler }
import ./steps { add_traveler, add_trip, open_backup, restore }

with test_tabs

const warning = css("main > .alert", showing: "couldn't save")
const height = 650

fn scroll_down(tab: BrowserTab, pixels: F64) { tab.scroll_by(css("body"), 0.0, pixels) }

test "a failed save's warning stays in view on a scrolled page, until a later save works" {
  tab = open_blank_tab()
  tab.resize(1366, height)
  tab.set_storage_full(true)
  tab.visit("/")
  scroll_down(tab, 200.0)
  tab.click("Edit Schengen")
  tab.type("Leave by", "2027-06-30")
  tab.click("Save")
  expect tab.bounding_box(css(".masthead")).y <= -200.0
  expect_in_view(tab, warning, 1366, height)
  wait(1m)
  expect_in_view(tab, warning, 1366, height)
  scroll_down(tab, 10_000.0)
  expect_in_view(tab, warning, 1366, height)

  tab.set_storage_full(false)
  add_trip(tab, "Kenya", "2027-12-01", "2027-12-05")
  expect tab.count(warning) == 0
  tab.reload()
  expect tab.is_visible("Leave by 30 Jun 2027") and tab.is_visible("Show Kenya, 1–5 Dec 2027")
}

type Change = draw_trip | move_trip | edit_limit | add_traveler | undo | restore

// This leaves the page scrolled to wherever the change is made.
fn make(tab: BrowserTab, change: Change) {
  match change {
    :draw_trip => {
      drag(tab, "GB", "2027-09-01", "2027-09-20")
      tab.pointer_up()
    }
    :move_trip => tab.press_in("France, 11–30 Mar 2027", "right")
    :edit_limit => {
      tab.click("Edit UK tax")
      tab.click("Arrival day counts")
      tab.click("Save")
    }
    :add_traveler => add_traveler(tab, "Bo")
    :undo => tab.press("ctrl+z")
    :restore => {
      open_backup(tab)
      restore(tab, roster_text([ada_over]))
    }
  }
}

test "after any change that isn't saved, the warning is in view, and leaves the backup in reach" {
  set_time_limit(120s)
  (width, change) = (each(1366, phone_width), each(Change.all))
  tab = open_with([ada])
  tab.resize(width, height)
  tab.press_in("Germany, 11–20 Feb 2027", "delete")
  saved = tab.stored(:local, "roster")
  tab.set_storage_full(true)
  scroll_down(tab, 120.0)
  make(tab, change)
  expect tab.stored(:local, "roster") == saved and tab.count(css(".toast[data-kind=success]")) == 0
  for pixels in [0.0, 10_000.0, -150.0, -10_000.0] {
    scroll_down(tab, pixels)
    expect_in_view(tab, warning, width, height)
  }

  expect_in_view(tab, "More", width, height)
  open_backup(tab)
  tab.click("Download a backup")
  expect tab.downloads()[0].text() != saved
}

test "nothing but a save that works takes the warning away" {
  tab = open_with([ada, Traveler { id: 2, name: "Bo" }])
  tab.set_storage_full(true)
  make(tab, :move_trip)
  tab.set_storage_full(each(true, false))
  match each("escape", "switch", "leave", "save unchanged", "another tab") {
    "escape" => tab.press("escape")
    "switch" => for name in ["Bo", "Ada"] { tab.click(name) }
    "leave" => {
      tab.hide()
      tab.show()
    }
    "save unchanged" => for step in ["Edit Schengen", "Save"] { tab.click(step) }
    else => store_roster(tab, [ada_over])
  }

  is_saved = saved_trips(tab).has(france.moved_to(france.stay.arrive + 1))
  expect tab.count(warning) == Int(not is_saved)
}

test "the warning is in view beside the one about unreadable text" {
  tab = open_with([ada], width: phone_width)
  tab.resize(phone_width, height)
  tab.store(:local, "roster", "garbled")
  tab.reload()
  tab.set_storage_full(true)
  make(tab, :add_traveler)
  expect_in_view(tab, warning, phone_width, height)
}
