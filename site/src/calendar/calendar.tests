import test_tabs { css, open_blank_tab, wait }
import ../fixtures { ada, ada_over, open_with }

with test_tabs

test "each country has a row, grouped by limit, and each trip shows its length" {
  tab = open_with([ada])
  expect tab.texts(css(".country-row .name")) == ["France", "Germany", "Italy", "United Kingdom"]
  expect tab.texts(css(".bar")) == ["20", "10", "60", "11"]
  expect tab.count(css(".trip.tentative")) == 1 and tab.count(css(".trip.over")) == 0
}

test "a bar lies under its dates, and the days that are over are marked on it" {
  tab = open_with([ada_over])
  june = tab.bounding_box(css(".month", showing: "Jun"))
  bar = tab.bounding_box("Italy, 1 Jun – 30 Jul 2027")
  over = tab.bounding_box(css(".over-days"))
  one_day = june.width / 30.0
  expect (bar.x - june.x).abs() < 0.5 and (bar.width - 60.0 * one_day).abs() < 0.5
  expect (over.x - june.x - 58.0 * one_day).abs() < 0.5 and (over.width - 2.0 * one_day).abs() < 0.5
}

test "the calendar zooms, steps and comes back to today" {
  tab = open_with([ada])
  tab.type("Zoom", "quarter")
  expect tab.texts(css(".month b")) == ["Feb", "Mar", "Apr", "May"]
  tab.click("Later")
  tab.click("Later")
  expect tab.texts(css(".month b")) == ["Mar", "Apr", "May", "Jun"]
  expect tab.texts(css(".bar")) == ["20", "60", "11"]
  tab.click(css("button", text: "Today"))
  expect tab.texts(css(".bar")) == ["20", "10", "11"]
}

test "the months follow a drag, and a sideways wheel" {
  tab = open_with([ada])
  june = css(".month", showing: "Jun")
  before = tab.bounding_box(june).x
  tab.point_at(css(".months"), 500.0, 10.0)
  tab.pointer_down()
  tab.point_at(css(".months"), 400.0, 10.0)
  tab.pointer_up()
  tab.point_at(css(".months"), 300.0, 10.0)
  expect (tab.bounding_box(june).x - (before - 100.0)).abs() < 3.0
  tab.scroll_by(css(".lanes"), -200.0, 0.0)
  expect tab.bounding_box(june).x > before
}

test "a phone shows the months and the year, whether the page opened on it or was narrowed" {
  tab = open_with([ada])
  tab.resize(390, 800)
  expect tab.texts(css(".month b")).join(" ") == "Dec Jan Feb Mar Apr May Jun Jul Aug Sep Oct"
  expect tab.texts(css(".years")) == ["2026–2027"]
  tab.reload()
  expect tab.texts(css(".month b")).join(" ") == "Jan Feb Mar Apr May Jun"
  expect tab.texts(css(".years")) == ["2027"]
}

test "in January, today's flag is clear of the month and the year" {
  tab = open_blank_tab()
  wait(310 * 24h)
  tab.visit("/")
  tab.resize(each(390, 1440), 800)
  flag = tab.bounding_box(css(".today-flag"))
  expect tab.texts(css(".month small")) == ["2028"]
  expect not tab.bounding_boxes(css(".month b, .month small")).any(box => box.overlaps(flag))
}
