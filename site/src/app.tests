import test_tabs { css, open_tab, role }

with test_tabs

test "a first visit has example travelers to switch between" {
  tab = open_tab("/")
  expect tab.texts(role(:tab)) == ["Maya Okafor", "Daniel Reyes"]
  tab.click("Daniel Reyes")
  expect tab.texts(css(".country-row .code")) == ["QA", "SA", "AE", "JP"]
}
