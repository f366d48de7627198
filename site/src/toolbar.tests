import test_tabs { css, open_tab }
import ./helpers { problems, shown_in }

with test_tabs

test "the selected cell is explained, and a blank one can be replayed or ignored" {
  tab = open_tab("/")
  tab.click("Charged in Idle")
  expect tab.texts(css(".selection")) == ["Charged in Idle is blank, but it can't occur."]
  tab.click("New order in Charging")
  expect tab.texts(css(".selection")) == ["New order in Charging is blank, and it can occur."]
  tab.click("Show how")
  expect tab.texts(css(".frame strong")) == ["Idle", "To dock", "Charging", "unhandled"]
  tab.click("Ignore the event")
  expect shown_in(tab, "New order in Charging") == "ignore" and problems(tab).size == 3
}
