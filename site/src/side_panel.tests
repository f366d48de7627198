import test_tabs { css, open_tab, role }
import ./helpers { add, delete, fill, log_notes, problems, run_log, sequences, shown_in, steps }

with test_tabs

test "a new rule is checked at once, and can be changed and deleted" {
  tab = open_tab("/")
  tab.click("Rules")
  expect tab.texts(css(".item .status")) == ["Broken in 7 events", "Not reached so far"]
  tab.click("Add a rule")
  tab.click("Save")
  expect tab.is_visible("Choose a state or a flag to forbid.")
  tab.click("loaded: Set")
  tab.click("low: Set")
  tab.click("Save")
  expect tab.texts(css(".item .status"))[2] == "Broken in 4 events"
  tab.click("Edit rule Any state while loaded and low")
  tab.click("low: Not set")
  tab.type("The robot must never be in", "Idle")
  tab.click(role(:option, "Idle"))
  tab.press_in("Why (optional)", "enter")
  tab.click("Problems 5")
  expect problems(tab)[1] == "Idle while loaded and not low"
  expect sequences(tab)[1].ends_with("Path clear → Arrived → Charged")
  tab.click("Rules")
  delete(tab, "rule Charging while loaded")
  expect tab.texts(css(".item .status")) == ["Not reached so far", "Broken in 8 events"]
}

test "a flag can be renamed, but not deleted while it's tested" {
  tab = open_tab("/")
  tab.click("Flags")
  expect tab.texts(css(".item small"))[1]
    == "Can be set in To station, Unloading, Waiting, Halted, To dock, Charging."
  tab.click("Edit flag loaded")
  expect tab.is_disabled("Delete")
  tab.type("Name", "carrying bin")
  tab.click("Save")
  expect shown_in(tab, "Lift done in Lifting") == "To station +carrying bin"
  tab.click("Problems 4")
  expect problems(tab)[0] == "Charging while carrying bin"
}

test "a deleted flag leaves a cell that only set it as stay, which a log then drops" {
  tab = open_tab("/")
  tab.click("Flags")
  add(tab, "a flag", "busy")
  fill(tab, "Obstacle in Idle", "stay +busy")
  tab.click(css("[role=tab]:has(.count)"))
  expect tab.is_visible("Explored 44 reachable combinations of state and flags.")
  tab.click("Flags")
  delete(tab, "flag busy")
  tab.reload()
  expect shown_in(tab, "Obstacle in Idle") == "stay"
  expect tab.is_visible("Explored 22 reachable combinations of state and flags.")
  tab.click("Test drive")
  run_log(tab, "Obstacle / New order")
  expect steps(tab) == ["1 New order"] and log_notes(tab) == ["1 event was dropped from the log."]
}

test "there's room for eight flags" {
  tab = open_tab("/")
  tab.click("Flags")
  for number in 3..=8 { add(tab, "a flag", "flag {number}") }

  expect tab.is_disabled("Add a flag")
    and tab.texts(css(".item small"))[7] == "It isn't set so far."
  delete(tab, "flag flag 3")
  expect tab.is_enabled("Add a flag")
}

test "a row and a column can be dragged elsewhere, and keep their cells" {
  tab = open_tab("/")
  tab.resize(1366, 1100)
  tab.click("Order")
  tab.drag(css("aside li", text: "Idle"), css("aside li", text: "Lifting"))
  tab.drag(css("aside li", text: "Lift done"), css("aside li", text: "New order"))
  expect tab.texts(css("th[scope=row] strong"))[..3] == ["To shelf", "Lifting", "Idle"]
  expect tab.texts(css("th[scope=col] strong"))[..3] == ["Lift done", "New order", "Arrived"]
  expect tab.texts(css("tbody tr:nth-child(3) .tile"))[..3] == ["", "To shelf", "ignore"]
  expect tab.texts(css("tbody tr:nth-child(3) > :nth-child(3) .marker")) == ["1"]
}
