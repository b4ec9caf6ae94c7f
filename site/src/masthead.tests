// Reaching each traveler, and seeing whose calendar is open.
import test_tabs { BrowserTab, css, role }
import ./fixtures { ada, ada_over, encloses, expect_in_view, open_with, phone_width, store_roster }
import ./steps { add_traveler, remove_traveler }

with test_tabs

const open_name = css("[role=tab][aria-selected=true]")

// Only the last is heading over a limit.
fn many(count: Int) -> List<Traveler> {
  List.filled_by(count, i => Traveler {
    ..if i == count - 1 { ada_over } else { ada },
    id: i + 1,
    name: "Ada Lovelace {i + 1}",
  })
}

// Checks that this is the open traveler, and that the whole name shows at the top of the page.
fn expect_named(tab: BrowserTab, name: Str, width: Int) {
  expect tab.texts(open_name) == [name] and tab.texts(css(".overview h2")) == [name]
  expect encloses(tab.bounding_box(css("[role=tablist]")), tab.bounding_box(open_name))
  expect_in_view(tab, open_name, width, 300)
  expect not tab.overflows_horizontally(open_name) and not tab.overflows_horizontally(css("html"))
}

test "a traveler who's added to twelve others has her name in view" {
  tab = open_with(many(12), width: 1400)
  add_traveler(tab, "Zoe Adams")
  expect_named(tab, "Zoe Adams", 1400)
}

test "the open traveler's name shows, however that traveler came to be open" {
  set_time_limit(120s)
  width = each(1400, 720, phone_width)
  tab = open_with(many(40), width: width)
  expect_named(tab, "Ada Lovelace 1", width)
  tab.scroll_by(css("[role=tablist]"), 900.0, 0.0)
  expect_named(tab, "Ada Lovelace 1", width)
  tab.press_in(open_name, "end")
  expect_named(tab, "Ada Lovelace 40", width)
  tab.press("left")
  expect_named(tab, "Ada Lovelace 39", width)

  remove_traveler(tab, "Ada Lovelace 39")
  expect_named(tab, "Ada Lovelace 1", width)
  tab.click("Undo")
  expect_named(tab, "Ada Lovelace 39", width)
  tab.reload()
  expect_named(tab, "Ada Lovelace 1", width)

  long_name = "Maria-Guadalupe Wolfeschlegelsteinhausenbergerdorff"
  add_traveler(tab, long_name)
  expect_named(tab, long_name, width)
  tab.resize(360, 740)
  expect_named(tab, long_name, 360)

  store_roster(tab, many(30).reversed())
  expect_named(tab, "Ada Lovelace 30", 360)
}

fn listed(name: Str) -> Text { css("[role=menuitemradio]", text: name) }

// A test's own click or tap would scroll to its target, which a plain one can't.
fn press_in_view(tab: BrowserTab, target: Str, width: Int, height: Int) {
  expect_in_view(tab, target, width, height)
  if width == phone_width { tab.tap(target) } else { tab.click(target) }
}

test "plain clicks show the dot of the last of 40 travelers, and clicks or taps open any" {
  tab = open_with(many(40))
  tab.resize(1400, 650)
  press_in_view(tab, "All 40 travelers", 1400, 650)
  expect tab.texts(role(:menuitemradio)) == many(40).map(traveler => traveler.name)
  dotted = css("[role=menuitemradio]:has(.warning-dot)")
  expect tab.texts(dotted) == ["Ada Lovelace 40"]
  press_in_view(tab, dotted, 1400, 650)
  expect_named(tab, "Ada Lovelace 40", 1400)

  add_traveler(tab, "Zoe Adams")
  expect_named(tab, "Zoe Adams", 1400)
  tab.resize(phone_width, 650)
  expect_named(tab, "Zoe Adams", phone_width)
  press_in_view(tab, "All 41 travelers", phone_width, 650)
  expect not tab.overflows_horizontally(role(:menu))
  tab.tap(listed("Ada Lovelace 1"))
  expect_named(tab, "Ada Lovelace 1", phone_width)
  press_in_view(tab, "Previous traveler", phone_width, 650)
  expect_named(tab, "Zoe Adams", phone_width)
}

test "every traveler can be opened with no scrolling, however many there are" {
  set_time_limit(120s)
  (width, count) = (each(1400, phone_width), each(2, 8, 9, 24))
  tab = open_with(many(count), width: width)
  tab.resize(width, 600)
  for traveler in many(count)[1..] + many(count)[..1] {
    if tab.is_visible("Next traveler") {
      press_in_view(tab, "Next traveler", width, 600)
    } else {
      press_in_view(tab, "All {count} travelers", width, 600)
      press_in_view(tab, listed(traveler.name), width, 600)
    }

    expect_named(tab, traveler.name, width)
  }
}

test "the keyboard opens a traveler from the list, which lets go of the trip in hand" {
  tab = open_with(many(40))
  tab.click("Show France, 11–30 Mar 2027")
  tab.press_in("All 40 travelers", "enter")
  for key in ["end", "up", "enter"] { tab.press(key) }
  expect_named(tab, "Ada Lovelace 39", 1440)
}
