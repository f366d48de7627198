// Rules with After and Until events, from their form to the list, the grid, the replay and the
// file.
import json
import test_tabs { BrowserTab, css, open_tab, role }
import ./helpers {
  add, add_rule, choose, delete, example, fill, finish_example, open_file, open_rule_form, pick,
  problems, rename, send, sentence, sequences, shown_step, states, warnings,
}
import ./rules/chart_file { SavedRule }

with test_tabs

const obstacle_rule = "To shelf, after Obstacle, until Path clear"
const explored = "Explored 22 reachable combinations of state and flags."

fn with_obstacle_rule() -> BrowserTab {
  tab = open_tab("/")
  add_rule(tab, "To shelf", after: ["Obstacle"], until: ["Path clear"])
  tab
}

// These two leave out the example's own rules.
fn titles(tab: BrowserTab) -> List<Text> { tab.texts(css(".item strong"))[2..] }

fn verdicts(tab: BrowserTab) -> List<Text> { tab.texts(css(".item .status"))[2..] }

fn tagged(tab: BrowserTab) -> List<Text> { tab.texts(css("th:has(.forbidden) strong")) }

fn expect_obstacle_problem(tab: BrowserTab) {
  tab.click("Problems 5")
  expect problems(tab) == [
    obstacle_rule,
    "Charging while loaded",
    "No way back from Halted",
    "Battery low in Lifting",
    "New order in Charging",
  ]
  expect sequences(tab) == [
    "Obstacle → New order",
    "New order → Arrived → Lift done → Battery low → Obstacle → Path clear → Arrived",
    "New order → Arrived → Lift done → Arrived → Obstacle",
    "New order → Arrived → Battery low",
    "Battery low → Arrived → New order",
  ]
  expect tab.is_visible(explored) and tagged(tab) == ["To shelf", "Charging"]
}

test "the obstacle rule is broken through an ignored event, and changes no other problem" {
  tab = with_obstacle_rule()
  expect titles(tab) == [obstacle_rule] and verdicts(tab) == ["Broken in 2 events"]
  expect_obstacle_problem(tab)
  choose(tab, "Copy the problems as text")
  expect (tab.copied() else "").contains(
    "5 problems\n\nBroken rule: {obstacle_rule}\n  Obstacle → New order\n"
  )
}

test "the obstacle rule is mended a cell at a time" {
  tab = with_obstacle_rule()
  fill(tab, "Obstacle in Idle", "Halted")
  expect verdicts(tab) == ["Broken in 5 events"]
  tab.click("Problems 5")
  expect sequences(tab)[0] == "Battery low → Arrived → Obstacle → Charged → New order"
  tab.click("Rules")
  fill(tab, "Obstacle in Charging", "Halted")
  expect verdicts(tab) == ["Not reached so far"] and tagged(tab) == ["Charging"]
  finish_example(tab)
  expect verdicts(tab) == ["Never reached"] and tab.count(css(".cards li:last-child .success")) == 1
}

test "a rule can have a flag, several events of each kind, or none of one" {
  set_time_limit(180s)
  tab = open_tab("/")
  add_rule(tab, "To station", flag: "loaded", after: ["Battery low"], until: ["Charged"])
  add_rule(tab, "Unloading", after: ["Obstacle", "Battery low"], until: ["Charged", "Path clear"])
  add_rule(tab, "Charging", until: ["Battery low"])
  add_rule(tab, "Idle", until: ["Charged"])
  add_rule(tab, "To shelf", after: ["Charged"])
  expect titles(tab) == [
    "To station while loaded, after Battery low, until Charged",
    "Unloading, after Battery low or Obstacle, until Charged or Path clear",
    "Charging, until Battery low",
    "Idle, until Charged",
    "To shelf, after Charged",
  ]
  expect verdicts(tab) == [
    "Broken in 4 events",
    "Broken in 5 events",
    "Not reached so far",
    "Broken from the start",
    "Broken in 4 events",
  ]
}

test "an event in both lists is refused by name" {
  tab = open_tab("/")
  add_rule(tab, "To shelf", after: ["Arrived", "Obstacle"], until: ["Charged", "Obstacle"])
  expect tab.texts(css("dialog [role=alert]"))
    == ["“Obstacle” can't be both an After and an Until event."]
  tab.click("Cancel")
  expect titles(tab) == [] and tab.is_disabled("Undo")
}

test "events alone aren't a rule, and one that's typed but not picked isn't dropped" {
  field = each("After", "Until")
  tab = open_tab("/")
  open_rule_form(tab)
  tab.type(field, "Obstacle")
  tab.click(role(:option, "Obstacle"))
  tab.focus("Why (optional)")
  tab.click("Save")
  expect tab.is_visible("Choose a state or a flag to forbid.")
  tab.click("loaded: Set")
  tab.type(field, "Fire")
  tab.press_in("Why (optional)", "enter")
  expect tab.is_visible("Pick “Fire” from the list of events, or erase it.")
}

test "a rule's form keeps its events, and they can be changed or taken out" {
  tab = with_obstacle_rule()
  tab.click("Edit rule {obstacle_rule}")
  pick(tab, "Until", "New order")
  tab.focus("Why (optional)")
  tab.click("Remove: Obstacle")
  tab.press_in("Why (optional)", "enter")
  expect titles(tab) == ["To shelf, until New order or Path clear"]
  expect verdicts(tab) == ["Not reached so far"]
  tab.click("Undo")
  expect titles(tab) == [obstacle_rule]
}

test "a rule follows renames and moves through a reload, and holds on to its events" {
  tab = with_obstacle_rule()
  tab.resize(1366, 1100)
  rename(tab, "event Obstacle", "Przeszkoda")
  rename(tab, "state To shelf", "Do regału")
  tab.click("Order")
  tab.drag(css("aside li", text: "Przeszkoda"), css("aside li", text: "New order"))
  tab.reload()
  renamed = "Do regału, after Przeszkoda, until Path clear"
  expect tab.texts(css("th[scope=col] strong"))[0] == "Przeszkoda"
  expect problems(tab)[0] == renamed and sequences(tab)[0] == "Przeszkoda → New order"
  tab.click("Edit event Path clear")
  expect tab.is_disabled("Delete") and tab.texts(css(".named-by li")) == [renamed]
  tab.click("Cancel")
  tab.click("Rules")
  delete(tab, "rule {renamed}")
  delete(tab, "event Path clear")
  expect not tab.texts(css("th[scope=col] strong")).has("Path clear")
}

test "a download has a rule's events by name, and isn't opened with an unknown one" {
  tab = with_obstacle_rule()
  choose(tab, "Download, to open again")
  text = tab.downloads()[0].text().lines().map(line => line.trim()).join("")
  expect text.contains(`"after": ["Obstacle"],"until": ["Path clear"]`)
  other = open_tab("/", browser: "phone")
  open_file(other, text.replace(`"after": ["Obstacle"]`, `"after": ["Fire"]`))
  expect other.has_text(css(".toast"), "There's no event called “Fire”.")
  expect problems(other).size == 4 and other.is_disabled("Undo")
  open_file(other, text)
  expect_obstacle_problem(other)
}

// As the page wrote it before rules had events.
const older_file = """
  \{"title": "Older", "states": ["Idle", "Out"], "start": "Idle", "idle": "Idle", "flags": ["lit"],
  "events": [\{"name": "Go", "only_in": [], "only_if": ""}],
  "rules": [\{"never_in": ["Out"], "when": "lit", "reason": ""}],
  "cells": \{"Idle": \{"Go": "Out +lit"}, "Out": \{}}}
  """

test "an older file or saved table opens with the problems that it had" {
  tab = open_tab("/")
  if each(true, false) {
    open_file(tab, older_file)
  } else {
    tab.store(:unsent, "table", older_file)
  }

  tab.reload()
  expect problems(tab) == ["Out while lit", "No way back from Out", "Go in Out"]
}

fn steps_in_force(tab: BrowserTab) -> List<Text> { tab.texts(css(".frame:has(.in-force) .event")) }

fn steps_with_warnings(tab: BrowserTab) -> List<Int> {
  var warned = List<Int>()
  for step in 0..tab.count(css(".frame")) {
    tab.click(css("#frame-{step} button"))
    if warnings(tab).is_empty() { continue }
    expect warnings(tab) == ["Forbidden: {obstacle_rule}."]
    warned.push(step)
  }

  warned
}

test "a rule's own replay marks where it's in force, and a drive from there keeps the history" {
  tab = with_obstacle_rule()
  expect tab.count(css(".frame")) == 8 and steps_in_force(tab) == []
  tab.click("Problems 5")
  tab.click("Replay {obstacle_rule}")
  expect steps_in_force(tab) == ["1 Obstacle", "2 New order"]
  expect steps_with_warnings(tab) == [2]
  tab.click("Step back")
  tab.click("Drive from here")
  tab.click("Send New order")
  expect steps_with_warnings(tab) == [2] and steps_in_force(tab) == []
}

fn drive(tab: BrowserTab, events: [Str]) -> List<Int> {
  tab.click("Start over")
  send(tab, events)
  steps_with_warnings(tab)
}

test "a test drive warns at just the steps where the events so far break the rule" {
  set_time_limit(180s)
  tab = with_obstacle_rule()
  tab.click("Test drive")
  expect drive(tab, ["New order"]) == []
  expect drive(tab, ["Obstacle", "New order"]) == [2]
  expect drive(tab, ["Obstacle", "Path clear", "New order"]) == []
  expect drive(tab, ["Obstacle", "Path clear", "Obstacle", "New order"]) == [4]
  expect drive(tab, ["Obstacle", "Obstacle", "New order", "Path clear"]) == [3]
}

test "an unhandled Until event doesn't lift a rule, but an ignored one does" {
  tab = open_tab("/")
  add_rule(tab, "Lifting", after: ["Arrived"], until: ["Battery low"])
  tab.click("Test drive")
  send(tab, ["New order", "Arrived", "Battery low"])
  expect states(tab)[2] == "unhandled" and shown_step(tab) == "3 Battery low"
  expect warnings(tab) == ["Forbidden: Lifting, after Arrived, until Battery low."]
  fill(tab, "Battery low in Lifting", "ignore")
  expect sentence(tab) == "Battery low is ignored in Lifting." and warnings(tab) == []
}

test "the help explains these rules, with one as the page words it" {
  tab = open_tab("/")
  tab.press("f1")
  expect tab.is_visible("Rules about what came before")
    and tab.has_text(css("dialog"), obstacle_rule)
}

test "a rule for every pair of events adds no combinations, and uses up no flags" {
  set_time_limit(180s)
  var file = example()
  names = file.events.map(event => event.name)
  for after in names {
    for until in names.filter(name => name != after) {
      file.rules.push(SavedRule { never_in: ["To shelf"], after: [after], until: [until] })
    }
  }

  tab = open_tab("/")
  open_file(tab, json.encode(file))
  expect tab.is_visible("Problems 41") and tab.is_visible(explored)
  tab.click("Flags")
  for number in 1..=6 { add(tab, "a flag", "flag {number}") }

  expect tab.count(css(".item")) == 8
  tab.click("Rules")
  expect verdicts(tab).size == 42 and verdicts(tab).count(text => text.starts_with("Broken")) == 37
}

test "a rule's open form gives way to another tab's table, which lacks its events" {
  tab = with_obstacle_rule()
  tab.click("Edit rule {obstacle_rule}")
  tab.store(:unsent, "table", older_file)
  expect tab.count(role(:dialog)) == 0 and tab.texts(css(".item strong")) == ["Out while lit"]
}
