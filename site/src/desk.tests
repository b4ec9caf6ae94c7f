// Every way of saving a change, tried while another tab changes the same things.
import test_tabs { BrowserTab, css }
import ./fixtures {
  ada, britain, drag, france, germany, italy, open_with, saved_travelers, store_roster,
}
import ./rules/helpers { schengen, uk_tax }
import ./rules/limits { Limit }
import ./rules/trips { Trip }
import ./steps { open_traveler_form }

with test_tabs

type Way = trip_form | limit_form | name_form | drag | move | stretch | switch | undo | redo

const france_bar = "France, 11–30 Mar 2027"

// The other tab has either changed what none of the ways means to, or deleted the trip and limit.
const changed = Traveler {
  ..ada,
  name: "Ada King",
  limits: [Limit { ..schengen, allowance: 89 }, uk_tax],
  trips: [italy, germany, britain, Trip { ..france, purpose: "Audit" }],
}

const emptied = Traveler { ..changed, limits: [uk_tax], trips: [italy, germany, britain] }

fn begin(tab: BrowserTab, way: Way) {
  tab.click(france_bar)
  match way {
    :trip_form => {
      tab.click("Edit the trip")
      tab.click("This trip is confirmed")
    }
    :limit_form => {
      tab.click("Edit Schengen")
      tab.click("Arrival day counts")
    }
    :name_form => open_traveler_form(tab, "Ada")
    :drag => drag(tab, "FR", "2027-03-20", "2027-03-10")
    :move | :stretch | :switch => {}
    :undo => tab.press("left")
    :redo => {
      tab.press("left")
      tab.press("ctrl+z")
    }
  }
}

fn finish(tab: BrowserTab, way: Way) {
  match way {
    :trip_form | :limit_form | :name_form => tab.click("Save")
    :drag => tab.pointer_up()
    :move => tab.press("left")
    :stretch => tab.press("shift+left")
    :switch => tab.click(css(".summary [role=switch]"))
    :undo => tab.press("ctrl+z")
    :redo => tab.press("ctrl+shift+z")
  }
}

// Has the other tab save `theirs` in the middle of this one's change, and checks that it lasts.
fn expect_kept(way: Way, theirs: Traveler, is_heard: Bool) {
  tab = open_with([ada])
  begin(tab, way)
  text = store_roster(tab, [theirs], is_heard: is_heard)
  finish(tab, way)
  expect tab.stored(:local, "roster") == text
  expect tab.has_text(css("body"), "Another tab has changed")
}

test "no change is saved over one that this tab hasn't heard of, and she's told so" {
  expect_kept(each(Way.all), each(changed, emptied), false)
}

test "no form is saved over a change that was made after it opened, and she's told so" {
  expect_kept(each(Way.trip_form, Way.limit_form, Way.name_form), each(changed, emptied), true)
}

test "each change goes to the open traveler, though others have the same ids in their lists" {
  (first, last) = (Traveler { ..ada, id: 2, name: "Bo" }, Traveler { ..ada, id: 3, name: "Cy" })
  tab = open_with([first, ada, last])
  tab.click("Ada")
  way = each(Way.trip_form, Way.limit_form, Way.move)
  begin(tab, way)
  finish(tab, way)
  after = saved_travelers(tab)
  expect after.size == 3 and after[1] != ada
  expect after[0] == first and after[2] == last
}
