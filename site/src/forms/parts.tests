// Picking states and events in a form by typing their names.
import test_tabs { BrowserTab, css, open_tab, role }
import ../helpers { fill, problems, rename, sequences }

with test_tabs

const rule_states = "The robot must never be in"
const event_states = "It can only happen in"

fn enter(tab: BrowserTab, field: Str, typed: Str) {
  tab.type(field, typed)
  tab.press("enter")
}

fn add_rule(tab: BrowserTab) {
  tab.click("Rules")
  tab.click("Add a rule")
}

fn offered(tab: BrowserTab) -> List<Text> { tab.texts(role(:option)) }

test "Loading doesn't pick Unloading, though a part of it finds both" {
  tab = open_tab("/")
  for cell in ["Battery low in Lifting", "New order in Charging"] { fill(tab, cell, "ignore") }
  rename(tab, "state Charging", "Loading")
  add_rule(tab)
  tab.click("loaded: Not set")
  enter(tab, rule_states, "Loading")
  tab.press_in("Why (optional)", "enter")
  expect tab.texts(css(".item strong"))[2] == "Loading while not loaded"
  expect tab.texts(css(".item .status"))[2] == "Broken in 2 events"
  tab.click("Add a rule")
  tab.type(rule_states, "load")
  expect offered(tab) == ["Unloading", "Loading"]
  tab.reload()
  expect problems(tab)[0] == "Loading while not loaded"
    and sequences(tab)[0] == "Battery low → Arrived"
}

test "ładowanie limits an event to Ładowanie, and not to Rozładowanie" {
  tab = open_tab("/")
  rename(tab, "state Unloading", "Rozładowanie")
  rename(tab, "state Charging", "Ładowanie")
  tab.click("Add an event")
  tab.type("Name", "Unplugged")
  enter(tab, event_states, "ładowanie")
  tab.press_in("Name", "enter")
  expect tab.texts(css("th[scope=col]:last-child small")) == ["only in Ładowanie"]
  expect problems(tab)[4..] == ["Unplugged in Ładowanie"]
  expect sequences(tab)[4..] == ["Battery low → Arrived → Unplugged"]
}

test "Obstacle doesn't pick Obstacle gone, under After or Until" {
  field = each("After", "Until")
  tab = open_tab("/")
  rename(tab, "event Arrived", "Obstacle gone")
  add_rule(tab)
  tab.click("loaded: Set")
  enter(tab, field, "Obstacle")
  expect tab.is_visible("Forbidden: Any state while loaded, {field.lower_ascii()} Obstacle")
}
