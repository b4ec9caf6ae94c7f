import test_tabs { css, open_tab, role }
import ./fixtures { ada, ada_over, open_with }
import ./rules/helpers { confirmed }
import ./rules/roster { Traveler }
import ./steps { add_traveler, add_trip, remove_traveler, rename_traveler }

with test_tabs

test "a first visit has example travelers to switch between" {
  tab = open_tab("/")
  expect tab.texts(role(:tab)) == ["Maya Okafor", "Daniel Reyes"]
  tab.click("Daniel Reyes")
  expect tab.texts(css(".country-row .code")) == ["QA", "SA", "AE", "JP"]
}

test "removing the examples keeps her own travelers, and any example that she has renamed" {
  tab = open_tab("/")
  rename_traveler(tab, "Maya Okafor", "Maya Lind")
  add_traveler(tab, "  ")
  expect tab.is_visible("Enter the traveler's name.")
  tab.type("Name", "Zoë")
  tab.press("enter")
  expect tab.texts(css(".overview h2")) == ["Zoë"]
  tab.click("Daniel Reyes")
  tab.click("Remove the examples")
  tab.reload()
  expect tab.texts(role(:tab)) == ["Maya Lind", "Zoë"]
}

test "removing the examples keeps one that she has added a trip to, after a reload too" {
  tab = open_tab("/")
  add_trip(tab, "Japan", "2027-12-01", "2027-12-05")
  tab.click("Daniel Reyes")
  tab.click("Show Japan, 10 Apr – 11 May 2027")
  tab.press_in("Japan, 10 Apr – 11 May 2027", "right")
  tab.reload()
  tab.click("Daniel Reyes")
  expect tab.is_visible("Japan, 11 Apr – 12 May 2027")
  tab.click("Remove the examples")
  expect tab.texts(role(:tab)) == ["Maya Okafor"] and tab.count(css(".example-note")) == 0
  expect tab.is_visible("12 trips") and tab.is_visible("Show Japan, 1–5 Dec 2027")
}

test "changing an example's limit makes it her own, until that's undone" {
  tab = open_tab("/")
  tab.click("Edit Schengen")
  tab.type("Days allowed", "80")
  tab.click("Save")
  expect tab.count(css(".example-note")) == 0
  tab.click("Undo")
  expect tab.count(css(".example-note")) == 1
  tab.click("Remove the examples")
  expect tab.count(role(:tab)) == 0 and tab.is_visible("Add the first traveler")
}

test "with the last traveler gone, the page asks for one, and Undo brings them back" {
  tab = open_with([ada])
  remove_traveler(tab, "Ada")
  expect tab.is_visible("Add the first traveler")
  tab.click("Undo")
  expect tab.count(css(".trip")) == 4
}

test "a tab has a dot while its traveler is heading over a limit" {
  long_ago = Traveler {
    ..ada,
    id: 3,
    name: "Cy",
    trips: [confirmed(1, "FR", "2026-01-01", "2026-06-01")],
  }

  tab = open_with([ada_over, Traveler { ..ada, id: 2, name: "Bo" }, long_ago])
  expect tab.texts(css("[role=tab]:has(.warning-dot)")) == ["Ada"]
  tab.press_in("France, 11 Mar – 1 Apr 2027", "delete")
  expect tab.count(css(".warning-dot")) == 0
}

test "a form closes if another tab removes its traveler" {
  tab = open_with([ada, Traveler { id: 2, name: "Bo" }])
  tab.click("Edit Schengen")
  expect tab.is_visible("Save")
  other = open_tab("/")
  remove_traveler(other, "Ada")
  expect not tab.is_visible("Save") and tab.texts(role(:tab)) == ["Bo"]
}

test "the help lists the keys, and explains a visa's terms and the days used" {
  tab = open_tab("/")
  tab.click("More")
  tab.click("How days are counted")
  expect tab.has_text(css(".help"), "Depart a day later")
  expect tab.texts(css(".help li b")) == ["Each visit", "Leave by", "A permit", "Days used"]
}

test "the page fits a phone, with a form open too" {
  tab = open_tab("/")
  tab.resize(360, 740)
  expect not tab.overflows_horizontally(css("html"))
  tab.click("Edit UK tax days")
  tab.click("Add a permit")
  expect not tab.overflows_horizontally(css(".editor"))
}

test "nothing that's pressed or typed at random breaks the page" {
  set_time_limit(120s)
  open_tab("/").run_random_steps(150)
}

test "Tab goes to every control in the panel and round the page, and changes nothing on the way" {
  set_time_limit(120s)
  tab = open_with([ada_over])
  tab.press_in(each("France, 11 Mar – 1 Apr 2027", "Show Italy, 1 Jun – 30 Jul 2027"), "enter")
  (panel, saved) = (tab.texts(css(".panel")), tab.stored(:local, "roster"))
  var controls = Set<Text>()
  for key in ["tab", "shift+tab"] {
    for _ in 0..40 {
      tab.press(key)
      expect tab.texts(css(".panel")) == panel
      if tab.count(css(".panel :focus")) > 0 { controls.add(tab.name_of(css(".panel :focus"))) }
    }
  }

  expect controls.size == tab.count(css(".panel :is(button, input)"))
  expect tab.stored(:local, "roster") == saved
}
