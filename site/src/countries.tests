import test_tabs { BrowserTab, css }
import ./fixtures { ada, open_holding, open_trips, open_with }
import ./rules/helpers { confirmed, schengen }
import ./rules/limits { Limit }
import ./rules/roster { Traveler }
import ./steps { choose_country }

test "every country's code puts it first, in either case" {
  misled = entries.map(entry => entry.code).filter(code => {
    lower = code.lower_ascii()
    spellings: List<Text> = [code, lower, " {code.first_bytes(1)}{lower[1..]} "]
    spellings.any(typed => search(typed).first() != code)
  })

  expect misled == []
}

// A field holds the chosen country's name, which is read again when the form is saved.
expect entries.all(entry => named(entry.name) == entry.code)

expect search("US minor") == ["UM"] and search("st b") == ["BL"]

test "a limit that's entered with US and Enter counts days in the United States" with test_tabs {
  tab = open_holding([confirmed(1, "US", "2027-04-01", "2027-08-31")], under: [])
  tab.click("Add limit")
  tab.type("Name", "US stay")
  choose_country(tab, "Countries", "US")
  tab.type("Days allowed", "90")
  tab.type("Days in the period", "180")
  tab.click("Save")
  expect tab.texts(css(".summary .findings li")) == ["Over US stay on 63 days, from 30 Jun 2027"]
}

test "every field that takes a country gives the one that was meant" with test_tabs {
  set_time_limit(120s)
  tab = open_trips([], under: [])
  (typed, name) = each(
    ("us", "United States"),
    ("ST", "Sao Tome & Principe"),
    ("UK", "United Kingdom"),
    ("US minor", "US minor outlying islands"),
  )
  choose_country(tab, "Add a country", typed)
  expect tab.texts(css(".country-row .name")) == [name]

  tab.click("Add trip")
  choose_country(tab, "Country", typed)
  expect tab.value("Country") == name
  tab.click("Cancel")

  tab.click("Add limit")
  choose_country(tab, "Countries", typed)
  expect tab.texts(css(".chip")) == ["{name} ×"]
  tab.click("Add a permit")
  choose_country(tab, "Country of permit 1", typed)
  expect tab.value("Country of permit 1") == name
}

test "the code of a country that a limit already has adds no other" with test_tabs {
  tab = open_with([
    Traveler { ..ada, limits: [Limit { ..schengen, region: :countries(["US", "BE"]) }] },
  ])
  tab.click("Edit Schengen")
  choose_country(tab, "Countries", each("US", "be"))
  expect tab.texts(css(".chip")) == ["United States ×", "Belgium ×"]
    and tab.value("Countries") == ""
  choose_country(tab, "Countries", "bel")
  expect tab.texts(css(".chip")) == ["United States ×", "Belgium ×", "Belarus ×"]
}
