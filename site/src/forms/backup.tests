import test_tabs { css, open_tab, role }
import ../fixtures { ada, open_with, roster_text }
import ../rules/helpers { schengen }
import ../rules/limits { Limit }
import ../rules/roster { Traveler }
import ../steps { add_traveler, open_backup, restore }

with test_tabs

test "a backup takes the travelers to another browser, where restoring can be undone" {
  office = open_with([ada])
  open_backup(office)
  office.click("Download a backup")
  file = office.downloads()[0]
  expect file.name == "days-abroad-2027-03-01.json"

  home = open_tab("/", browser: "home")
  open_backup(home)
  restore(home, file.body)
  expect home.stored(:local, "roster") == office.stored(:local, "roster")
  expect home.has_text(css(".toast[data-kind=success]"), "Restored 1 traveler.")
  home.click("Undo")
  expect home.texts(role(:tab)) == ["Maya Okafor", "Daniel Reyes"]
}

test "a file that isn't a backup changes nothing" {
  tab = open_with([ada])
  open_backup(tab)
  restore(tab, each("", "\{}", "name,days", `{"travelers":[{"id":1}]}`))
  expect tab.is_visible("That file isn't a backup from this page, so nothing was changed.")
  expect tab.texts(role(:tab)) == ["Ada"]
}

test "saved text that can't be read is reported, and is set aside by the next save" {
  tab = open_with([ada])
  tab.store(:local, "roster", "garbled")
  tab.reload()
  expect tab.has_text(css("main > .alert"), "couldn't be read")
  tab.click("Remove the examples")
  expect tab.stored(:local, "roster.unread") == "garbled" and tab.count(css("main > .alert")) == 0
}

test "a limit that would pass every trip is refused, in a backup and in saved text" {
  toothless = Limit { ..schengen, allowance: 200, region: :countries([]) }
  text = roster_text([Traveler { id: 2, name: "Bo", limits: [toothless] }])
  tab = open_with([ada])
  open_backup(tab)
  restore(tab, text)
  expect tab.is_visible("That file isn't a backup from this page, so nothing was changed.")
  expect tab.texts(role(:tab)) == ["Ada"]

  tab.store(:local, "roster", text)
  tab.reload()
  expect tab.has_text(css("main > .alert"), "couldn't be read")
  tab.click("Remove the examples")
  expect tab.stored(:local, "roster.unread") == text
}

test "travelers that can't be read can be downloaded, mended and restored" {
  tab = open_with([Traveler { ..ada, limits: [Limit { ..schengen, allowance: 200 }] }])
  open_backup(tab)
  tab.click("Download the unreadable text")
  restore(tab, tab.downloads()[0].text().replace(`"allowance":200`, `"allowance":90`))
  expect tab.texts(role(:tab)) == ["Ada"] and tab.count(css(".trip")) == 4
}

test "every text that couldn't be read can be downloaded as it was, whatever has been saved since" {
  texts = ["garbled ✈", `{"travelers":[{"id":1}]}`, roster_text([ada, ada])]
  (count, saves_after_last) = (each(0..=3), each(false, true))
  tab = open_with([ada])
  for i, text in texts[..count] {
    tab.store(:local, "roster", text)
    tab.reload()
    if i < count - 1 or saves_after_last { tab.click("Remove the examples") }
  }

  tab.reload()
  open_backup(tab)
  if count > 0 { tab.click("Download the unreadable text") }
  expect tab.is_visible("Download the unreadable text") == (count > 0)
  expect tab.downloads().map(file => file.text()) == texts[..count]
}

test "a change that can't be saved is reported, and is still in the backup" {
  tab = open_with([ada])
  tab.set_storage_full(true)
  add_traveler(tab, "Bo")
  expect tab.has_text(css("main > .alert"), "couldn't save")
  open_backup(tab)
  tab.click("Download a backup")
  expect tab.downloads()[0].text().contains(`"name":"Bo"`)
}
