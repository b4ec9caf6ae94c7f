import test_tabs { css, open_tab, wait }
import ./fixtures {
  ada, ada_over, drag, in_hand, laptop_width, open_holding, open_trips, open_with, saved_trips,
  store_roster,
}
import ./rules/days { Stay }
import ./rules/helpers { confirmed, day, schengen, tentative }
import ./rules/roster { Traveler }
import ./rules/trips { Trip }

with test_tabs

test "taking the longest stay saves the later trip, and lasts through a reload" {
  tab = open_with([ada_over])
  tab.click("France, 11 Mar – 1 Apr 2027")
  expect tab.count(css(".trip.over")) == 1
  tab.click("Shorten to 20 days")
  expect in_hand(tab) == "France: 11–30 Mar 2027 · 20 days"
  expect tab.count(css(".trip.over")) == 0 and tab.count(css(".longest button")) == 0
  tab.reload()
  expect tab.is_visible("France, 11–30 Mar 2027")
}

test "a later trip is only protected while it's confirmed" {
  tab = open_with([ada])
  tab.click("Italy, 1 Jun – 30 Jul 2027")
  tab.click(css(".summary [role=switch]"))
  tab.click("France, 11–30 Mar 2027")
  tab.click("Extend to 52 days")
  expect tab.texts(css(".longest .why"))
    == ["One more day would run into United Kingdom, 1–11 May 2027."]
  expect tab.texts(css(".pushed small"))
    == ["Tentative · Over Schengen on 32 days, from 29 Jun 2027"]
}

test "a trip that doesn't fit can be moved to where it does" {
  tab = open_with([ada_over])
  tab.click("France, 11 Mar – 1 Apr 2027")
  tab.click("Move it there")

  // It can begin on the day that Italy ends.
  expect in_hand(tab) == "France: 30 Jul – 20 Aug 2027 · 22 days"
  expect tab.count(css(".trip.over")) == 0 and not tab.is_visible("Move it there")
}

test "a return that's penciled in is a tentative trip within the limits" {
  tab = open_with([ada])
  tab.click("Italy, 1 Jun – 30 Jul 2027")
  tab.type("Days of the return", "11")
  tab.click("Pencil in 28 Aug – 7 Sep 2027")
  expect in_hand(tab) == "Italy: 28 Aug – 7 Sep 2027 · 11 days"
  expect tab.count(css(".trip.tentative")) == 2 and tab.count(css(".trip.over")) == 0
}

test "the keys move, resize and delete a trip, and undo each step" {
  tab = open_with([ada])
  tab.focus("France, 11–30 Mar 2027")
  for key in ["right", "right", "left", "shift+right", "shift+right", "shift+left"] {
    tab.press(key)
  }

  expect in_hand(tab) == "France: 12 Mar – 1 Apr 2027 · 21 days"
  tab.press("delete")
  expect tab.count(css(".trip")) == 3
  tab.press("ctrl+z")
  tab.press("ctrl+z")
  expect in_hand(tab) == "France: 12 Mar – 2 Apr 2027 · 22 days"
  tab.click("Redo")
  expect in_hand(tab) == "France: 12 Mar – 1 Apr 2027 · 21 days"
  tab.press("escape")
  expect in_hand(tab) == ""
}

test "Backspace deletes a trip too, and says which" {
  trips: List<Trip> = [
    confirmed(1, "FR", "2027-04-05", "2027-04-09"),
    confirmed(2, "FR", "2027-04-12", "2027-04-16"),
  ]
  tab = open_trips(trips, width: laptop_width)
  tab.press_in("France, 5–9 Apr 2027", "enter")
  tab.press("backspace")
  expect saved_trips(tab) == [trips[1]] and tab.count(css(".trip")) == 1
  expect tab.is_visible("Deleted France, 5–9 Apr 2027.")
  tab.click("Undo")
  expect saved_trips(tab) == trips and tab.is_visible("France, 5–9 Apr 2027")
}

test "a key acts on the trip that has the focus, and not on the one that was in hand" {
  tab = open_with([ada])
  tab.click("France, 11–30 Mar 2027")
  tab.press_in("Germany, 11–20 Feb 2027", "left")
  expect in_hand(tab) == "Germany: 10–19 Feb 2027 · 10 days"
  expect tab.is_visible("France, 11–30 Mar 2027")
}

test "with only a keyboard, she can take the longest stay for a trip that isn't the last" {
  tab = open_with([ada_over])
  tab.press_in("France, 11 Mar – 1 Apr 2027", "enter")
  for _ in 0..30 {
    if tab.count(css(".longest button:focus")) == 0 { tab.press("tab") }
  }

  tab.press("enter")
  expect in_hand(tab) == "France: 11–30 Mar 2027 · 20 days"
}

test "a trip can't be shortened past its arrival, and trying isn't a step to undo" {
  tab = open_with([ada])
  tab.focus("Germany, 11–20 Feb 2027")
  for _ in 0..12 { tab.press("shift+left") }
  expect in_hand(tab) == "Germany: 11 Feb 2027 · 1 day"
  tab.click("Undo")
  expect in_hand(tab) == "Germany: 11–12 Feb 2027 · 2 days"
}

test "Undo opens the traveler that it changes" {
  tab = open_with([ada_over, Traveler { id: 2, name: "Bo" }])
  tab.click("France, 11 Mar – 1 Apr 2027")
  tab.click("Delete the trip")
  tab.click("Bo")
  tab.click("Undo")
  expect tab.is_visible("France, 11 Mar – 1 Apr 2027") and tab.is_disabled("Undo")
}

test "two tabs keep each other's changes, and neither can undo the other's" {
  first = open_with([ada])
  second = open_tab("/")
  first.press_in("France, 11–30 Mar 2027", "left")
  second.press_in("Italy, 1 Jun – 30 Jul 2027", "right")
  for tab in [first, second] {
    expect tab.is_visible("France, 10–29 Mar 2027") and tab.is_visible("Italy, 2 Jun – 31 Jul 2027")
  }

  expect first.is_disabled("Undo")
  second.click("Undo")
  expect first.is_visible("France, 10–29 Mar 2027")
    and first.is_visible("Italy, 1 Jun – 30 Jul 2027")
}

test "Undo, in a tab that couldn't save, leaves what another tab has saved since" {
  first = open_with([ada])
  first.set_storage_full(true)
  first.press_in("France, 11–30 Mar 2027", "left")
  first.set_storage_full(false)
  second = open_tab("/")
  second.press_in("Italy, 1 Jun – 30 Jul 2027", "right")
  first.click("Undo")
  second.reload()
  expect second.is_visible("Italy, 2 Jun – 31 Jul 2027")
}

test "an offer isn't saved if a tab that this one hasn't heard from has taken its room" {
  (person, bar, button) = each(
    (ada_over, "France, 11 Mar – 1 Apr 2027", "Shorten to 20 days"),
    (ada_over, "France, 11 Mar – 1 Apr 2027", "Move it there"),
    (ada, "United Kingdom, 1–11 May 2027", "Extend to 32 days"),
    (ada, "Italy, 1 Jun – 30 Jul 2027", "Pencil in 29 Oct – 27 Dec 2027"),
  )
  tab = open_with([person])
  tab.click(bar)
  japan = confirmed(9, "JP", "2027-03-25", "2027-11-01")
  newer = store_roster(tab, [Traveler { ..person, trips: person.trips + [japan] }], is_heard: false)
  tab.click(button)
  expect tab.stored(:local, "roster") == newer and tab.is_disabled("Undo")
  expect tab.is_visible(
    "Another tab has changed the trips, and there's no longer room for that stay."
  )
  expect tab.is_visible("Japan, 25 Mar – 1 Nov 2027")
}

test "a tentative trip from another tab stops Pencil in and Move it there, but not Shorten or Extend" {
  (person, bar, button, is_stopped) = each(
    (ada_over, "France, 11 Mar – 1 Apr 2027", "Shorten to 20 days", false),
    (ada_over, "France, 11 Mar – 1 Apr 2027", "Move it there", true),
    (ada, "United Kingdom, 1–11 May 2027", "Extend to 32 days", false),
    (ada, "Italy, 1 Jun – 30 Jul 2027", "Pencil in 29 Oct – 27 Dec 2027", true),
  )
  tab = open_with([person])
  tab.click(bar)
  japan = tentative(9, "JP", "2027-03-25", "2027-11-01")
  newer = store_roster(tab, [Traveler { ..person, trips: person.trips + [japan] }], is_heard: false)
  tab.click(button)
  expect (tab.stored(:local, "roster") == newer) == is_stopped
  expect tab.has_text(css("body"), "there's no longer room for that stay") == is_stopped
}

test "an offer waits until a drag is over, since it counts on where the trip has been dragged to" {
  tab = open_with([ada])
  before = tab.stored(:local, "roster")
  drag(tab, "IT", "2027-06-20", "2026-12-10")

  // These dates are on top of the ones that are still saved for Italy.
  tab.press_in("Pencil in 20 May – 18 Jul 2027", "enter")
  expect tab.stored(:local, "roster") == before
  expect not tab.has_text(css("body"), "Another tab has changed")
  tab.pointer_up()
  tab.click("Pencil in 20 May – 18 Jul 2027")
  expect tab.texts(css(".summary .dates, .verdict li"))
    == ["20 May – 18 Jul 2027 · 60 days", "Within its own limits on every day"]
}

const too_late = "That would change days that have passed, so it wasn't saved."

fn ada_with_only(trip: Trip) -> Traveler { Traveler { ..ada, limits: [schengen], trips: [trip] } }

test "Shorten or Extend is offered just when neither departure is before today" {
  set_time_limit(120s)
  (today, is_confirmed) = (day("2027-03-01"), each(true, false))
  tab = open_holding([confirmed(1, "FR", "2027-03-01", "2027-03-01")])
  for depart in today - 2..=today + 1 {
    for latest in today - 1..=today + 1 {
      stay = Stay { arrive: latest - 89, depart }
      store_roster(tab, [ada_with_only(Trip { id: 1, country: "FR", stay, is_confirmed })])
      expect tab.is_visible("That date has passed.") == (latest < today <= depart)
      if depart < today or latest < today or depart == latest {
        expect tab.count(css(".longest button")) == 0
      } else {
        tab.click(css(".longest button"))
        expect in_hand(tab) == "France: {words.dates(Stay { ..stay, depart: latest })} · 90 days"
      }
    }
  }
}

test "an offer isn't saved if another tab has since moved its trip into the past" {
  tab = open_holding([
    confirmed(1, "FR", "2027-03-11", "2027-03-30"),
    confirmed(2, "IT", "2027-06-01", "2027-08-14"),
  ])
  begun = confirmed(1, "FR", "2027-02-20", "2027-03-11")
  newer = store_roster(tab, [ada_with_only(begun)], is_heard: false)
  tab.click(each("Shorten to 15 days", "Move it there"))
  expect tab.stored(:local, "roster") == newer and tab.is_visible(too_late)
}

test "an offer for today isn't saved just after midnight" {
  (trips, button) = each(
    ([confirmed(1, "FR", "2026-12-02", "2027-03-10")][..], "Shorten to 90 days"),
    ([confirmed(1, "FR", "2027-02-01", "2027-03-01")][..], "Extend to 90 days"),
    ([confirmed(1, "FR", "2027-02-01", "2027-02-02")][..], "Pencil in 1–2 Mar 2027"),
    (
      [
        confirmed(1, "FR", "2027-03-01", "2027-03-05"),
        confirmed(2, "JP", "2027-03-03", "2027-03-09"),
      ][..],
      "Move it there",
    ),
  )

  // The page looks at the date once a minute, so it's still drawn for yesterday.
  tab = open_holding(trips)
  wait(30s)
  tab.reload()
  tab.click("Show {words.trip_name(trips[0])}")
  before = tab.stored(:local, "roster")
  wait(14h + 59m + 40s)
  tab.click(button)
  expect tab.stored(:local, "roster") == before and tab.is_visible(too_late)
  expect not tab.is_visible(button)
}
