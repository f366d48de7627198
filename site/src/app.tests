import test_tabs { BrowserTab, css, open_tab, wait }
import ./helpers { fill, problems, sequences, shown_in, shown_step, steps }

with test_tabs

test "README.md's first example runs as it's shown" {
  tab = open_tab("/")
  expect tab.is_visible("Problems 4")
  tab.click("Replay Battery low in Lifting")
  wait(3s)
  expect steps(tab) == ["1 New order", "2 Arrived", "3 Battery low"]
  expect shown_step(tab) == "3 Battery low"
    and shown_in(tab, "Battery low in Lifting") == "unhandled"
  tab.click("Battery low in Lifting")
  for key in "T o space d o c k space + l o w enter".split(' ') { tab.press(key) }
  expect shown_in(tab, "Battery low in Lifting") == "To dock +low"
  expect problems(tab)
    == ["Charging while loaded", "No way back from Halted", "New order in Charging"]
  expect tab.texts(css(".player h2"))
    == ["No sequence of events shows that problem so far. 1 unhandled event remains."]
}

test "the example's cells are drawn, and its blanks are told apart" {
  tab = open_tab("/")
  expect tab.texts(css("tbody tr:nth-child(3) .tile"))
    == ["ignore", "ignore", "To station +loaded", "unhandled", "", "Halted", "ignore"]
  expect tab.count(css(`td[data-mark="gap"]`)) == 2
  expect tab.count(css(`td[data-mark="unneeded"]`)) == 15
  expect tab.count(css(`td[data-mark="unneeded_so_far"]`)) == 2
  expect tab.texts(css("th:has(.stranded) strong")) == ["Halted"]
  expect tab.texts(css("th:has(.forbidden) strong")) == ["Charging"]
}

// The example has no cell that's partly handled or never used, and starts in its idle state.
test "each kind of mark is drawn on its own cell, and follows an edit" {
  tab = open_tab("/")
  tab.store(
    :unsent,
    "table",
    """
      \{"title": "Marks", "states": ["Idle", "Boot", "Spare"], "start": "Boot", "idle": "Idle",
      "flags": ["lit"], "rules": [],
      "events": [\{"name": "Go"}, \{"name": "Dim", "only_if": "lit"}],
      "cells": \{"Boot": \{"Go": "Idle"}, "Idle": \{"Go": "if not lit: stay +lit"},
      "Spare": \{"Go": "Idle"}}}
      """,
  )
  tab.reload()
  expect marks(tab)
    == ["partial", "gap", "handled", "unneeded_so_far", "unused_so_far", "unneeded_so_far"]
  expect shown_in(tab, "Go in Idle") == "if not lit: stay +lit; else unhandled"
  expect problems(tab) == ["Go in Idle", "Dim in Idle"]
  expect sequences(tab) == ["Go → Go → Go", "Go → Go → Dim"]
  fill(tab, "Go in Idle", "Spare")
  expect marks(tab) == ["handled", "unneeded", "handled", "unneeded", "handled", "unneeded"]
  expect problems(tab) == []
}

// The marks of a table of three states and two events, a row at a time.
fn marks(tab: BrowserTab) -> List<Text> {
  List.filled_by(6, at => {
    cell = css("tbody tr:nth-child({at / 2 + 1}) td:nth-of-type({at % 2 + 1})")
    tab.attribute(cell, "data-mark") else "none"
  })
}

test "the keys undo and redo, but not behind an open cell" {
  tab = open_tab("/")
  tab.press_in("Arrived in Idle", "delete")
  tab.press("ctrl+z")
  expect shown_in(tab, "Arrived in Idle") == "ignore"
  tab.press("ctrl+shift+z")
  tab.press("enter")
  tab.press_in("Cancel", "ctrl+z")
  expect shown_in(tab, "Arrived in Idle") == "unhandled"
}

test "each sample in the help can be typed in the example" {
  tab = open_tab("/")
  tab.press("f1")
  samples = tab.texts(css("dialog code"))
  tab.click("Close")
  expect samples.size == 5
  for sample in samples {
    fill(tab, "Arrived in Idle", sample)
    expect shown_in(tab, "Arrived in Idle") == sample
  }
}

test "the page fits a phone, and a tapped problem comes into view" {
  tab = open_tab("/")
  tab.resize(390, 800)
  expect not tab.overflows_horizontally(css("html"))
  tab.click("Replay New order in Charging")
  expect 0.0 <= tab.bounding_box("New order in Idle").y < 800.0
  tab.double_click("Path clear in Waiting")
  box = tab.bounding_box(css(".editor-panel"))
  expect box.x >= 0.0 and box.x + box.width <= 390.0
}

test "no run of random steps makes the page panic" {
  set_time_limit(180s)
  tab = open_tab("/")
  tab.run_random_steps(150)
}
