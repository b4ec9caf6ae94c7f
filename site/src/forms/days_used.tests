import test_tabs { BrowserTab, css, open_tab, role }
import ../fixtures { ada, balances, germany, open_trips, open_with, point_at_date, strip }
import ../rules/days { Stay }
import ../rules/helpers { confirmed, day, gulf, permit, schengen, tentative, uk_tax }
import ../rules/limits { Limit }
import ../rules/roster { Traveler }
import ../rules/trips { Trip }
import ../steps { remove_traveler, rename_traveler }

with test_tabs

fn lines(tab: BrowserTab) -> List<Text> { tab.texts(css(".usage :is(h2, li, .total)")) }

fn open_list(tab: BrowserTab, limit: Str, date: Str) {
  tab.type("Allowance left on", date)
  tab.click("Days used for {limit}")
}

test "Copy has the traveler's name and the list, and changes nothing" {
  tab = open_tab("/")
  answers = css(".calendar, .panel, .trip-table, .example-note")
  (shown, saved) = (tab.texts(answers), tab.stored(:local, "roster"))
  tab.click("Days used for Schengen")
  expect not tab.is_visible("Copied")
  tab.click("Copy")
  expect tab.is_visible("Copied") and tab.copied() == """
    Maya Okafor
    Schengen, 3 Sep 2026 – 1 Mar 2027
    France, 29 Nov – 16 Dec 2026: 18 days
    Germany, 31 Dec 2026 – 13 Jan 2027: 14 days
    32 days used of 90
    """
  tab.press("escape")
  expect tab.count(role(:dialog)) == 0 and tab.count(css(".example-note")) == 1
  expect tab.texts(answers) == shown and tab.stored(:local, "roster") == saved
  expect tab.is_disabled("Undo")
}

test "from the keyboard, Copy has what another tab has made of the list" {
  tab = open_with([ada])
  tab.focus("Edit Schengen")
  for key in ["tab", "enter"] { tab.press(key) }
  other = open_tab("/")
  other.press_in("Germany, 11–20 Feb 2027", "delete")
  rename_traveler(other, "Ada", "Ada Lind")
  tab.press("enter")
  expect tab.copied() == "Ada Lind\nSchengen, 3 Sep 2026 – 1 Mar 2027\n0 days used of 90"
  tab.press("escape")
  expect tab.is_focused("Days used for Schengen")
}

type RefusingCopier {}

RefusingCopier is Copier {
  fn write(self, _text: Str) -> Copier.write { :refused }
}

test "the page says so if the browser refuses to copy" with Copier = RefusingCopier {} {
  tab = open_with([ada])
  tab.click("Days used for Schengen")
  tab.click("Copy")
  expect tab.is_visible("The browser refused to copy. Select the list, and copy it by hand.")
  expect not tab.is_visible("Copied") and tab.copied() is none and lines(tab).size == 3
}

test "a long list fits a phone, and has its heading, its total and Copy in view" {
  first = day("2026-09-03")
  trips = List.filled_by(60, i => {
    Trip { ..germany, id: i, stay: Stay { arrive: first + 3 * i, depart: first + 3 * i + 1 } }
  })

  limit = Limit { ..schengen, name: "Schengen".repeat(8) }
  tab = open_trips(trips, under: [limit])
  tab.resize(390, 800)
  tab.click("Days used for {limit.name}")
  expect lines(tab).size == 62 and lines(tab)[61] == "120 days used of 90"
  expect not tab.overflows_horizontally(css("html"))
    and not tab.overflows_horizontally(css(".usage"))
  for target in [css(".usage h2"), css(".total"), "Copy"] {
    box = tab.bounding_box(target)
    expect box.x >= 0.0 and box.x + box.width <= 390.0
    expect box.y >= 0.0 and box.y + box.height <= 800.0
  }
}

test "the period cuts two of Maya's trips short" {
  tab = open_tab("/")
  open_list(tab, "Schengen", "2027-05-31")
  expect lines(tab) == [
    "Schengen, 3 Dec 2026 – 31 May 2027",
    "France, 29 Nov – 16 Dec 2026: 14 days",
    "Germany, 31 Dec 2026 – 13 Jan 2027: 14 days",
    "Spain, 15 Mar – 4 Apr 2027 (tentative): 21 days",
    "Netherlands, 15 May – 3 Jun 2027: 17 days",
    "66 days used of 90",
  ]
  expect tab.count(css(".usage .note")) == 0
}

test "the day that two of Maya's trips share is on one line, so the total is the strip's" {
  tab = open_tab("/")
  open_list(tab, "Schengen", "2027-07-15")
  expect lines(tab) == [
    "Schengen, 17 Jan – 15 Jul 2027",
    "Spain, 15 Mar – 4 Apr 2027 (tentative): 21 days",
    "Netherlands, 15 May – 3 Jun 2027: 20 days",
    "Germany, 3–13 Jun 2027: 10 days",
    "51 days used of 90",
  ]
  expect balances(tab)[0] == "39 left"
  expect tab.texts(css(".usage .note"))
    == ["A day that trips share counts once, under the first of them."]
}

test "a trip none of whose days count has a line, and one to another country doesn't" {
  trips = [
    confirmed(1, "GB", "2027-04-01", "2027-04-10"),
    confirmed(2, "FR", "2027-04-12", "2027-04-15"),
    confirmed(3, "GB", "2027-04-20", "2027-04-20"),
  ]
  tab = open_trips(trips, under: [uk_tax])
  open_list(tab, "UK tax", "2027-05-01")
  expect lines(tab) == [
    "UK tax, 6 Apr – 1 May 2027",
    "United Kingdom, 1–10 Apr 2027: 4 days",
    "United Kingdom, 20 Apr 2027: 0 days",
    "4 days used of 45",
  ]
}

test "days under a permit aren't in a trip's line" {
  limit = Limit {
    ..schengen,
    region: :countries(["FR", "IT"]),
    permits: [permit("IT", "2027-04-01", "2027-09-30")],
  }

  trips = [
    confirmed(1, "IT", "2027-03-25", "2027-06-10"),
    confirmed(2, "FR", "2027-06-15", "2027-06-19"),
  ]
  tab = open_trips(trips, under: [limit])
  open_list(tab, "Schengen", "2027-06-30")
  expect lines(tab) == [
    "Schengen, 2 Jan – 30 Jun 2027",
    "Italy, 25 Mar – 10 Jun 2027: 7 days",
    "France, 15–19 Jun 2027: 5 days",
    "12 days used of 90",
  ]
}

test "a limit on each visit lists the visit so far, or the date alone" {
  limit = Limit { ..gulf, name: "US visit", region: :countries(["US"]), allowance: 90 }
  trips = [
    confirmed(1, "US", "2027-04-01", "2027-04-12"),
    confirmed(2, "US", "2027-05-01", "2027-08-05"),
  ]
  tab = open_trips(trips, under: [limit])
  open_list(tab, "US visit", "2027-04-15")
  expect lines(tab) == ["US visit, 15 Apr 2027", "0 days used of 90"]
  tab.click("Close")
  open_list(tab, "US visit", "2027-08-05")
  expect lines(tab) == [
    "US visit, 1 May – 5 Aug 2027",
    "United States, 1 May – 5 Aug 2027: 97 days",
    "97 days used of 90",
  ]
}

test "one day is a day, and a period that begins before the calendar has its own dates" {
  limit = Limit { ..schengen, allowance: 1000, period: :rolling(3653) }
  tab = open_trips([confirmed(1, "FR", "1970-01-01", "1970-01-05")], under: [limit])
  open_list(tab, "Schengen", "1970-01-01")
  expect lines(tab)
    == ["Schengen, 2 Jan 1960 – 1 Jan 1970", "France, 1–5 Jan 1970: 1 day", "1 day used of 1,000"]
}

test "a list after Leave by follows another tab, and closes for good with its limit" {
  visa = Limit {
    ..schengen,
    name: "India visa",
    region: :countries(["IN"]),
    leave_by: day("2027-06-30"),
  }

  tab = open_trips([tentative(1, "IN", "2027-06-20", "2027-07-05")], under: [visa])
  open_list(tab, "India visa", "2027-07-10")
  expect balances(tab) == ["Expired"]
  expect lines(tab) == [
    "India visa, 12 Jan – 10 Jul 2027",
    "India, 20 Jun – 5 Jul 2027 (tentative): 16 days",
    "16 days used of 90",
  ]
  other = open_tab("/")
  other.press_in("India, 20 Jun – 5 Jul 2027", "delete")
  expect lines(tab) == ["India visa, 12 Jan – 10 Jul 2027", "0 days used of 90"]
  other.click("Edit India visa")
  other.type("Name", "India")
  other.type("Days allowed", "60")
  other.click("Save")
  expect lines(tab) == ["India, 12 Jan – 10 Jul 2027", "0 days used of 60"]
  other.click("Edit India")
  other.click("Delete")
  expect tab.count(role(:dialog)) == 0
  other.click("Undo")
  expect tab.is_visible("Days used for India") and tab.count(role(:dialog)) == 0
}

test "a list closes with its traveler, though the next has a limit with the same id" {
  tab = open_with([ada, Traveler { ..ada, id: 2, name: "Bo" }])
  tab.click("Days used for Schengen")
  expect tab.count(role(:dialog)) == 1
  other = open_tab("/")
  remove_traveler(other, "Ada")
  expect tab.count(role(:dialog)) == 0 and tab.texts(role(:tab)) == ["Bo"]
}

test "a list is for the date in the field, and not the one under the pointer" {
  tab = open_with([ada])
  point_at_date(tab, strip("Schengen"), "2027-07-30")
  tab.press_in("Days used for UK tax", "enter")
  expect lines(tab) == ["UK tax, 6 Apr 2026 – 1 Mar 2027", "0 days used of 45"]
}
