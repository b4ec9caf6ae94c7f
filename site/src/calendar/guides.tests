import test_tabs { BrowserTab, css }
import ../fixtures { ada, ada_over, drag, open_with, row }
import ../rules/days { Stay }
import ../rules/helpers { day, stay }

with test_tabs

// The dates that something on the calendar covers, by where it's drawn.
fn covered(tab: BrowserTab, selector: Str) -> Stay {
  (track, box) = (tab.bounding_box(row("FR")), tab.bounding_box(css(selector)))
  edges = [box.x, box.x + box.width].map(x => ((x - track.x) / track.width * 366.0).round())
  first = day("2026-11-12")
  Stay {
    arrive: first + edges[0].to_int_clamped(0, 366),
    depart: first + edges[1].to_int_clamped(0, 366) - 1,
  }
}

test "the guides lay out the longest stay, the days too many, and the return" {
  tab = open_with([ada_over])
  expect tab.count(css(".caption")) == 0
  tab.click("Italy, 1 Jun – 30 Jul 2027")
  expect tab.texts(css(".caption")) == ["Nothing", "58 days, to 28 Jul 2027", "12 Aug 2027"]
  expect covered(tab, ".reach") == stay("2027-06-01", "2027-07-28")
  expect covered(tab, ".too-long") == stay("2027-07-29", "2027-07-30")
  expect covered(tab, ".return-pin") == stay("2027-08-12", "2027-08-12")
  expect covered(tab, ".over-band") == stay("2027-07-29", "2027-07-30")
}

test "a drag joins the trip to those that it pushes over, until it's dragged clear" {
  tab = open_with([ada])
  drag(tab, "FR", "2027-04-01", "2027-04-04")
  expect tab.texts(css(".pushed-over .bar")) == ["60"]
  expect covered(tab, ".ripples path") == stay("2027-04-03", "2027-05-31")
  expect tab.texts(css(".caption"))[0] == "Italy, 1 Jun – 30 Jul 2027"
  expect covered(tab, ".over-band") == stay("2027-07-28", "2027-07-30")

  // The curve runs from the middle of France's row, the first, to the middle of Italy's, the third.
  expect tab.attribute(css(".ripples path"), "d") == "M142 0.5C171 0.5 171 2.5 201 2.5"
  former = tab.attribute(css("[data-limit=Schengen] .former-level"), "d")
  tab.press("escape")
  expect tab.count(css(".pushed-over, .ripples, .former-level, .too-long")) == 0
  expect tab.attribute(css("[data-limit=Schengen] .level"), "d") == former
}

test "today is marked, and each strip underlines the period that its figure looks back over" {
  tab = open_with([ada])
  march = tab.bounding_box(css(".month", showing: "Mar"))
  expect (tab.bounding_box(css(".today-line")).x - march.x).abs() < 0.5
  expect covered(tab, ".past") == stay("2026-11-12", "2027-02-28")
  tab.type("Allowance left on", "2027-06-29")
  expect covered(tab, "[data-limit=Schengen] .period") == stay("2027-01-01", "2027-06-29")
  expect covered(tab, "[data-limit='UK tax'] .period") == stay("2027-04-06", "2027-06-29")
}
