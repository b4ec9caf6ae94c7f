// Reaching each traveler, and seeing whose calendar is open.
import test_tabs { BrowserTab, css }
import ./fixtures { ada, ada_over, encloses, expect_in_view, open_with, phone_width }

with test_tabs

const open_name = css("[role=tab][aria-selected=true]")

// Only the last is heading over a limit.
fn many(count: Int) -> List<Traveler> {
  List.filled_by(count, i => Traveler {
    ..if i == count - 1 { ada_over } else { ada },
    id: i + 1,
    name: "Ada Lovelace {i + 1}",
  })
}

// Checks that this is the open traveler, and that the whole name shows at the top of the page.
fn expect_named(tab: BrowserTab, name: Str, width: Int) {
  expect tab.texts(open_name) == [name] and tab.texts(css(".overview h2")) == [name]
  expect encloses(tab.bounding_box(css("[role=tablist]")), tab.bounding_box(open_name))
  expect_in_view(tab, open_name, width, 300)
  expect not tab.overflows_horizontally(open_name) and not tab.overflows_horizontally(css("html"))
}

fn add_traveler(tab: BrowserTab, name: Str) {
  tab.click("Add traveler")
  tab.type("Name", name)
  tab.click("Save")
}

test "a traveler who's added to twelve others has her name in view" {
  tab = open_with(many(12), width: 1400)
  add_traveler(tab, "Zoe Adams")
  expect_named(tab, "Zoe Adams", 1400)
}
