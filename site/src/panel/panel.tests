import test_tabs { css, open_tab }
import ../fixtures {
  ada, ada_over, britain, drag, france, germany, in_hand, laptop_width, open_holding, open_trips,
  open_with, said,
}
import ../rules/days { Stay }
import ../rules/helpers { confirmed, day, tentative }
import ../rules/roster { Traveler }

with test_tabs

test "a first visit opens on a trip that spoils another" {
  tab = open_tab("/")
  expect said(tab, ".panel h2") == ["Spain"]
  expect said(tab, ".pushed b") == ["Italy, 29 Jul – 10 Sep 2027"]
  tab.click("Daniel Reyes")
  expect said(tab, ".panel h2") == ["Daniel Reyes"]
}

test "a trip that's fine itself names the one that it pushes over, and how to avoid that" {
  tab = open_with([ada_over])
  tab.click("France, 11 Mar – 1 Apr 2027")
  expect said(tab, ".dates") == ["11 Mar – 1 Apr 2027 · 22 days"]
  expect said(tab, ".verdict li") == ["Within its own limits on every day"]
  expect said(tab, ".pushed b") == ["Italy, 1 Jun – 30 Jul 2027"]
  expect said(tab, ".pushed small") == ["Confirmed · Over Schengen on 2 days, from 29 Jul 2027"]
  expect said(tab, ".longest p") == [
    "20 days, to 30 Mar 2027",
    "One more day would push Italy, 1 Jun – 30 Jul 2027 over Schengen.",
  ]

  tab.click(css(".pushed .trip-card"))
  expect said(tab, ".verdict li") == ["Over Schengen on 2 days, from 29 Jul 2027"]
  expect said(tab, ".pushed p") == ["None"]
  expect said(tab, ".longest p")
    == ["58 days, to 28 Jul 2027", "One more day would go over Schengen."]
}

test "the earliest return waits for days to come back, and for enough of them" {
  tab = open_with([ada])
  tab.click("Italy, 1 Jun – 30 Jul 2027")

  // Germany's ten days come back from August 10, France's twenty from September 7, and Italy's own
  // from November 28.
  expect said(tab, ".return .figure") == ["10 Aug 2027"]
  expect said(tab, ".return .why") == ["That's for a visit of 1 day."]
  expect said(tab, ".wanted b") == ["29 Oct 2027"]
  for (days, expected) in [
    ("10", "10 Aug 2027"),
    ("11", "28 Aug 2027"),
    ("91", "No room by 1 Aug 2029"),
  ] {
    tab.type("Days of the return", days)
    expect said(tab, ".wanted b") == [expected]
  }

  tab.click("France, 11–30 Mar 2027")
  expect tab.value("Days of the return") == ""

  // Passing through France on the day of arrival in Italy would cost nothing, but Italy has that
  // day.
  expect said(tab, ".return .figure") == ["10 Aug 2027"]
  expect said(tab, ".return .why") == ["That's for a visit of 1 day."]
  expect said(tab, ".wanted b") == ["28 Aug 2027"]
}

test "a length that's refused doesn't get the date for another" {
  tab = open_with([ada])
  tab.click("Italy, 1 Jun – 30 Jul 2027")
  tab.type("Days of the return", "5000")
  expect said(tab, ".wanted b, .return button").is_empty()
}

test "whatever is typed for the return, it's given for just that length or not at all" {
  tab = open_with([ada])
  tab.click("United Kingdom, 1–11 May 2027")
  for (typed, length) in [
    ("7", some(7)), ("0", none), ("", some(11)), ("-3", none), (" 12 ", some(12)), ("3654", none),
    ("9x", none), ("2.5", none), ("1", some(1)),
  ] {
    tab.type("Days of the return", typed)
    expect tab.is_visible("Enter from 1 to 3,653 days.") == (length is none)
    if length is some(days) {
      arrive = day("2027-05-12")
      expect said(tab, ".wanted b, .return button")
        == ["12 May 2027", "Pencil in {words.dates(Stay { arrive, depart: arrive + days - 1 })}"]
    } else {
      expect said(tab, ".wanted b, .return button").is_empty()
    }
  }
}

test "the return is for the length that the field shows, after its trip is deleted and restored" {
  tab = open_with([ada])
  tab.click("Italy, 1 Jun – 30 Jul 2027")
  tab.type("Days of the return", "11")
  tab.click("Delete the trip")
  tab.click("Undo")
  expect tab.value("Days of the return") == "11" and said(tab, ".wanted b") == ["28 Aug 2027"]
}

test "a later trip that's over whatever happens is pointed out, and isn't made worse" {
  too_long = confirmed(4, "IT", "2027-06-01", "2027-08-31")
  tab = open_with([Traveler { ..ada, trips: [france, too_long] }])
  tab.click("France, 11–30 Mar 2027")
  expect said(tab, ".pushed small").last() == "It's over even without this trip."
  expect said(tab, ".longest p") == [
    "No stay fits",
    "Even a day trip would push Italy, 1 Jun – 31 Aug 2027 over Schengen.",
    "Italy, 1 Jun – 31 Aug 2027 is over however short this stay is.",
  ]
}

test "a stay that would spoil a confirmed trip isn't offered, though a tentative one shares its days" {
  // This is the other plan for the same weeks. Without it, 20 days in France leave Italy just
  // enough.
  instead = tentative(5, "DE", "2027-03-11", "2027-04-30")
  tab = open_with([Traveler { ..ada, trips: ada.trips + [instead] }])
  tab.click("France, 11–30 Mar 2027")
  expect said(tab, ".longest p, .longest button") == [
    "No stay fits",
    "Even a day trip would count against Italy, 1 Jun – 30 Jul 2027, which is already over Schengen.",
    "Italy, 1 Jun – 30 Jul 2027 is over however short this stay is.",
  ]

  tab.press_in("Germany, 11 Mar – 30 Apr 2027", "delete")
  tab.click("France, 11–30 Mar 2027")
  expect said(tab, ".longest .figure") == ["20 days, to 30 Mar 2027"]
}

test "a trip that no limit covers says so, and so does one that overlaps another" {
  japan = tentative(5, "JP", "2027-03-25", "2027-04-02")
  tab = open_with([Traveler { ..ada, trips: [germany, france, japan] }])
  tab.click("Japan, 25 Mar – 2 Apr 2027")
  expect said(tab, ".verdict li") == ["No limit covers Japan", "Overlaps France, 11–30 Mar 2027"]
  expect said(tab, ".longest p") == ["Nothing ends it"]
}

test "with no trip in hand, the panel lists those that are over" {
  tab = open_with([ada_over, Traveler { ..ada, id: 2, name: "Bo" }])
  expect said(tab, ".overview h3") == ["1 trip is over a limit"]
  expect said(tab, ".overview small") == ["Over Schengen on 2 days, from 29 Jul 2027"]
  expect said(tab, ".next p") == ["France, 11 Mar – 1 Apr 2027", "It begins in 10 days."]
  tab.click("Bo")
  expect said(tab, ".overview li") == ["No trip is over a limit"]
}

test "the panel says how far a traveler is into the trip that they're on" {
  tab = open_with([
    Traveler { ..ada, trips: [france, confirmed(5, "JP", "2027-02-27", "2027-03-04")] },
  ])
  expect said(tab, ".next p") == ["Japan, 27 Feb – 4 Mar 2027", "Today is day 3 of 6."]
}

test "a trip that has been taken isn't offered other dates, or a return in the past" {
  tab = open_with([Traveler { ..ada, trips: [confirmed(5, "FR", "2026-01-01", "2026-04-10")] }])
  tab.click("Show France, 1 Jan – 10 Apr 2026")
  expect said(tab, ".verdict li") == ["Over Schengen on 10 days, from 1 Apr 2026"]
  expect said(tab, ".return .figure") == ["1 Mar 2027"] and tab.count(css(".next-room")) == 0
}

test "where a day trip is free, the earliest return is for a visit that counts" {
  tab = open_with([Traveler { ..ada, trips: [confirmed(5, "GB", "2027-05-01", "2027-06-15")] }])
  tab.click("United Kingdom, 1 May – 15 Jun 2027")
  expect said(tab, ".return .figure, .return .why")
    == ["6 Apr 2028", "That's for a visit of 2 days."]
}

test "an overstay that's under way can't be shortened into the past, except by hand" {
  tab = open_holding([confirmed(1, "FR", "2026-11-25", "2027-03-10")])
  expect said(tab, ".verdict li") == ["Over Schengen on 16 days, from 23 Feb 2027"]
  expect said(tab, ".longest p, .longest button")
    == ["90 days, to 22 Feb 2027", "One more day would go over Schengen.", "That date has passed."]
  tab.click("Edit the trip")
  tab.type("Departs", "2027-02-22")
  tab.click("Save")
  expect in_hand(tab) == "France: 25 Nov 2026 – 22 Feb 2027 · 90 days"
}

test "a trip that's under way can be shortened to today" {
  tab = open_holding([confirmed(1, "FR", "2026-12-02", "2027-03-10")])
  tab.click("Shorten to 90 days")
  expect in_hand(tab) == "France: 2 Dec 2026 – 1 Mar 2027 · 90 days"
}

test "a trip that has ended can't be extended, but one that ends today can" {
  (depart, buttons) = each(("2027-02-28", List<Text>()), ("2027-03-01", ["Extend to 90 days"]))
  tab = open_holding([confirmed(1, "FR", "2027-02-01", depart)])
  expect said(tab, ".longest p")
    == ["90 days, to 1 May 2027", "One more day would go over Schengen."]
  expect said(tab, ".longest button") == buttons
}

test "a return keeps clear of a tentative trip, which the longest stay may run into" {
  tab = open_holding([
    confirmed(1, "FR", "2027-03-05", "2027-04-13"),
    tentative(2, "DE", "2027-04-20", "2027-06-08"),
  ])
  expect said(tab, ".return .figure, .return button")
    == ["14 Apr 2027", "Pencil in 1 Sep – 10 Oct 2027"]
  expect said(tab, ".longest .figure") == ["90 days, to 2 Jun 2027"]
  tab.click("Extend to 90 days")
  expect in_hand(tab) == "France: 5 Mar – 2 Jun 2027 · 90 days"
}

test "the next room and a return keep clear of a trip that no limit covers, but for a day of travel" {
  tab = open_holding([
    tentative(1, "IT", "2027-04-01", "2027-04-10"),
    confirmed(2, "FR", "2026-12-01", "2027-02-28"),
    tentative(3, "US", "2027-05-25", "2027-06-15"),
  ])
  expect said(tab, ".next-room .figure") == ["15–24 Jun 2027"]
  expect said(tab, ".return .figure, .wanted b") == ["16 Jun 2027", "15 Jun 2027"]
  tab.click("Move it there")
  expect in_hand(tab) == "Italy: 15–24 Jun 2027 · 10 days"
}

test "a one-day return isn't just the first day of another trip" {
  tab = open_holding([
    confirmed(1, "FR", "2027-03-05", "2027-04-18"),
    confirmed(2, "IT", "2027-06-01", "2027-07-15"),
  ])
  expect said(tab, ".return .figure") == ["1 Sep 2027"]
}

test "a return of two days may share one with another trip, and says so" {
  (arrive, date, why) = each(
    ("2027-05-13", "12 May 2027", "on the way to Japan, 13–20 May 2027"),
    ("2027-05-12", "20 May 2027", "straight after Japan, 12–20 May 2027"),
  )
  tab = open_with([Traveler { ..ada, trips: [britain, tentative(5, "JP", arrive, "2027-05-20")] }])
  tab.click("United Kingdom, 1–11 May 2027")
  expect said(tab, ".return .figure, .return .why")
    == [date, "That's for a visit of 2 days, {why}."]
}

test "during a drag, the next room and the return keep clear of a tentative trip" {
  japan = tentative(5, "JP", "2027-05-11", "2027-05-31")
  tab = open_with([Traveler { ..ada, trips: [france, britain, japan] }])
  drag(tab, "FR", "2027-03-20", "2027-04-29")
  expect in_hand(tab) == "France: 20 Apr – 9 May 2027 · 20 days"
  expect said(tab, ".next-room .figure, .return .figure, .wanted b")
    == ["31 May – 19 Jun 2027", "1 Jun 2027", "31 May 2027"]
}

// Ninety days run out on July 30, so Italy and Germany are each over on five.
const spring_in_france = confirmed(1, "FR", "2027-03-11", "2027-04-09")
const summer_in_italy = confirmed(2, "IT", "2027-06-01", "2027-08-04")
const august_in_germany = confirmed(3, "DE", "2027-08-10", "2027-08-14")

// They're out of order, so that the page has to sort them.
const two_spoiled = [spring_in_france, august_in_germany, summer_in_italy]

test "a trip that pushes two over has the first named on the calendar, and both in the panel" {
  tab = open_holding(two_spoiled, width: laptop_width)
  expect said(tab, ".caption")[0] == "Italy, 1 Jun – 4 Aug 2027, and 1 more"
  expect said(tab, ".pushed :is(b, small)") == [
    "Italy, 1 Jun – 4 Aug 2027",
    "Confirmed · Over Schengen on 5 days, from 31 Jul 2027",
    "Germany, 10–14 Aug 2027",
    "Confirmed · Over Schengen on 5 days, from 10 Aug 2027",
  ]
  expect said(tab, ".longest .figure") == ["20 days, to 30 Mar 2027"]
}

test "the trips that are over are listed by date, and a card only takes its trip in hand" {
  tab = open_trips(two_spoiled, width: laptop_width)
  expect said(tab, ".overview :is(h3, b)")
    == ["2 trips are over a limit", "Italy, 1 Jun – 4 Aug 2027", "Germany, 10–14 Aug 2027"]
  tab.click(css(".trip-card", showing: "Germany"))
  expect in_hand(tab) == "Germany: 10–14 Aug 2027 · 5 days" and tab.is_disabled("Undo")
}

test "with no limits and no trips, the panel and the calendar say how to begin" {
  tab = open_trips([], under: [], width: laptop_width)
  expect said(tab, ".overview p") == ["There are no limits yet, so nothing is being checked."]
  expect said(tab, ".calendar :is(.hint, .no-limits)") == [
    "Add a country, and drag along its row",
    "Add a limit, such as 90 days in any 180, and its strip will appear here.",
  ]
}
