import test_tabs { BrowserTab, css, wait }
import ../fixtures {
  ada, ada_over, balances, laptop_width, open_trips, open_with, point_at_date, said, strip,
}
import ../rules/helpers { confirmed, day, schengen }
import ../rules/limits { Limit }

with test_tabs

// Each strip's figure, with its date.
fn readings(tab: BrowserTab) -> List<Text> { said(tab, ".reading") }

// Reads a shape in the Schengen strip back into a level for each day in view.
fn drawn_levels(tab: BrowserTab, shape: Str) -> List<Int> {
  path = tab.attribute(css("[data-limit=Schengen] .{shape}"), "d") else ""
  var drawn = List<Int>()
  for step in path.replace("M0 ", "").replace("V0H0Z", "").split('V') {
    (height, until) = step.cut('H')
    level = -(height.to_int() else panic("no height"))
    while drawn.size < (until?.to_int() else panic("no end")) { drawn.push(level) }
  }

  drawn
}

test "each strip gives its allowance for today, or for a date that's typed" {
  tab = open_with([ada_over])
  expect readings(tab) == ["80 left on 1 Mar 2027", "45 left on 1 Mar 2027"]
  tab.type("Allowance left on", "2027-07-30")
  expect readings(tab) == ["2 over on 30 Jul 2027", "35 left on 30 Jul 2027"]
  tab.type("Allowance left on", "0002-07-30")
  expect readings(tab) == ["2 over on 30 Jul 2027", "35 left on 30 Jul 2027"]
  tab.click(css("button", text: "Today"))
  expect readings(tab) == ["80 left on 1 Mar 2027", "45 left on 1 Mar 2027"]
  expect tab.value("Allowance left on") == "2027-03-01"
}

test "the line has the allowance of every date in view" {
  tab = open_with([ada_over])
  spent = ["2027-02-11", "2027-03-11", "2027-06-01"].map(date => day(date))
  lengths = [10, 22, 60]
  expected = List.filled_by(366, i => {
    today = day("2026-11-12") + i
    var left = 90
    for trip, start in spent {
      for away in start..start + lengths[trip] {
        if today - 180 < away <= today { left -= 1 }
      }
    }

    left
  })

  expect drawn_levels(tab, "level") == expected
  expect drawn_levels(tab, "left") == expected.map(left => max(left, 0))
  expect drawn_levels(tab, "overdrawn") == expected.map(left => min(left, 0))
  expect tab.texts(css(".low")) == ["80", "58", "−2", "35"]
  expect tab.count(css(".over-band")) == 1
}

test "the figures follow the pointer, and a click keeps them there" {
  tab = open_with([ada])
  point_at_date(tab, strip("Schengen"), "2027-03-15")
  expect readings(tab) == ["75 left on 15 Mar 2027", "45 left on 15 Mar 2027"]
  tab.hover(css("h1"))
  expect readings(tab)[0] == "80 left on 1 Mar 2027"
  point_at_date(tab, strip("UK tax"), "2027-07-30")
  tab.pointer_down()
  tab.pointer_up()
  tab.hover(css("h1"))
  expect readings(tab) == ["0 left on 30 Jul 2027", "35 left on 30 Jul 2027"]
}

test "today moves on at midnight" {
  tab = open_with([ada])
  wait(15h + 2m)
  expect readings(tab)[0] == "80 left on 2 Mar 2027"
}

test "a reading gives its year, since the field may hold one that's off the calendar" {
  tab = open_with([ada])
  tab.type("Allowance left on", "0028-03-01")
  expect readings(tab)[0] == "80 left on 1 Mar 2027"
}

test "a strip says which days of travel are free, and leaves them out" {
  (counts_departure, note, left) =
    each((true, "Arrival day is free", "86 left"), (false, "Travel days are free", "87 left"))
  limit = Limit { ..schengen, counts_arrival: false, counts_departure }
  trips = [confirmed(1, "FR", "2027-02-01", "2027-02-05")]
  tab = open_trips(trips, under: [limit], width: laptop_width)
  expect said(tab, ".limit small") == ["90 days in any 180", note] and balances(tab) == [left]
}
