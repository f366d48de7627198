import test_tabs { css, open_tab }

with test_tabs

test "the example's problems are listed, with the sequences that were worked out by hand" {
  tab = open_tab("/")
  expect tab.texts(css(".problem strong")) == [
    "Charging while loaded",
    "No way back from Halted",
    "Battery low in Lifting",
    "New order in Charging",
  ]
  expect tab.texts(css(".problem .sequence")) == [
    "New order → Arrived → Lift done → Battery low → Obstacle → Path clear → Arrived",
    "New order → Arrived → Lift done → Arrived → Obstacle",
    "New order → Arrived → Battery low",
    "Battery low → Arrived → New order",
  ]
  expect tab.texts(css(".problem .length")) == ["7 events", "5 events", "3 events", "3 events"]
  expect tab.is_visible("With loaded set, no events lead from there to Idle.")

  // There are 5 states with no flags, 4 with low, 6 with both, and 7 with loaded, since a robot
  // that charges with a bin goes back to Idle with it.
  expect tab.is_visible("Explored 22 reachable combinations of state and flags.")
}
