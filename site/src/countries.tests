import test_tabs { css }
import ./fixtures { open_under }
import ./rules/helpers { confirmed }

test "a limit that's entered with US and Enter counts days in the United States" with test_tabs {
  tab = open_under([], [confirmed(1, "US", "2027-04-01", "2027-08-31")])
  tab.click("Add limit")
  tab.type("Name", "US stay")
  tab.type("Countries", "US")
  tab.press("enter")
  tab.type("Days allowed", "90")
  tab.type("Days in the period", "180")
  tab.click("Save")
  expect tab.texts(css(".summary .findings li")) == ["Over US stay on 63 days, from 30 Jun 2027"]
}
