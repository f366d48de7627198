import csv
import test_tabs { BrowserTab, css, open_tab, role }
import ./helpers {
  choose, delete, editor, fill, open_file, problems, rename, sequences, shown_in, type_in,
}

with test_tabs

test "edits, an Undo and a Redo are still there after a reload" {
  tab = open_tab("/")
  tab.type("Title of the table", "Alejka 7")
  fill(tab, "New order in Charging", "ignore")
  tab.press_in("Arrived in Idle", "delete")
  tab.click("Undo")
  tab.reload()
  expect tab.value("Title of the table") == "Alejka 7" and problems(tab).size == 3
  tab.press_in("Arrived in Idle", "delete")
  tab.click("Undo")
  tab.click("Redo")
  tab.reload()
  expect problems(tab).size == 4
}

test "a table is built from nothing" {
  tab = open_tab("/")
  choose(tab, "Start an empty table")
  tab.click("Add the first event")
  tab.type("Name", "Go")
  tab.press("enter")
  expect problems(tab) == ["Go in Idle"]
  type_in(tab, "Go in Idle", "Driving")
  tab.click("Add it as a state")
  tab.press("enter")
  expect problems(tab) == ["No way back from Driving", "Go in Driving"]
  fill(tab, "Go in Driving", "Idle")
  expect tab.is_visible("No problems")
}

test "work is only replaced after asking, and a download opens again" {
  tab = open_tab("/")
  fill(tab, "New order in Charging", "stay +loaded")
  choose(tab, "Download, to open again")
  choose(tab, "Load the example")
  expect tab.has_text(css("dialog"), "not after 200 more changes, a change in another tab")
  tab.click("Cancel")
  expect shown_in(tab, "New order in Charging") == "stay +loaded"
  choose(tab, "Load the example")
  tab.click("Replace")
  expect shown_in(tab, "New order in Charging") == "unhandled"
  expect tab.downloads()[0].name == "Picking robot, aisle 12.json"
  open_file(tab, tab.downloads()[0].text())
  expect shown_in(tab, "New order in Charging") == "stay +loaded"
}

test "a renamed state's cells and problems survive a reload, and then a download" {
  name = each("Stay put", "E-stop \"2\"", "z\u{307} 🤖 \\ud83e", "__proto__")
  tab = open_tab("/")
  before = sequences(tab)
  rename(tab, "state To shelf", "\u{200b}")
  expect tab.texts(css("dialog [role=alert]")) == ["Type a name."]
  tab.type("Name", name)
  tab.click("Save")
  tab.reload()
  expect shown_in(tab, "New order in Idle") == name and sequences(tab) == before
  cells = tab.texts(css(".tile"))
  choose(tab, "Download, to open again")
  choose(tab, "Start an empty table")
  tab.click("Replace")
  open_file(tab, tab.downloads()[0].text())
  expect tab.texts(css(".tile")) == cells and sequences(tab) == before
}

test "a file that isn't a table changes nothing" {
  tab = open_tab("/")
  open_file(tab, "[1, 2]")
  expect tab.has_text(css(".toast"), "robot.json wasn't opened.") and tab.is_disabled("Undo")
}

test "the exports say what the page does" {
  tab = open_tab("/")
  choose(tab, "Download the grid as CSV")
  rows = tab.downloads()[0].text().lines().map(line => line.replace("\"", ""))
  expect rows.size == 10 and rows[3] == "Lifting,ignore,ignore,To station +loaded,,,Halted,ignore"
  choose(tab, "Copy the problems as text")
  report = tab.copied() else ""
  expect report.starts_with(
    "Picking robot, aisle 12: 4 problems\n\nBroken rule: Charging while loaded\n"
  )
  expect report.ends_with(
    "Unhandled: New order in Charging\n  The cell is blank.\n  Battery low → Arrived → New order\n"
  )
}

test "the grid can be downloaded with semicolons, even if its texts have them" {
  tab = open_tab("/")
  rename(tab, "event Obstacle", `Stop; "now"`)
  choose(tab, "Download the grid as CSV")
  choose(tab, "Download the grid as CSV, with semicolons")
  [commas, semicolons] = tab.downloads() else panic("there are two downloads")
  rows = csv.rows(semicolons.text(), ';')
  expect rows.map(row => row.size) == List.filled(10, 8)
  expect rows[0][6] == `Stop; "now"`
  expect (rows[6][0], rows[6][7])
    == ("Waiting", "if low: To dock; if loaded: To station; else To shelf")
  expect (rows[3][0], rows[3][4]) == ("Lifting", "")
  expect rows == csv.rows(commas.text(), ',')
  expect semicolons.name == "Picking robot, aisle 12.csv"
  expect semicolons.text().starts_with("\u{feff}")
}

test "two tabs share a table, and neither can undo or overwrite the other's work" {
  (first, second) = (open_tab("/"), open_tab("/"))
  fill(first, "New order in Charging", "ignore")
  first.click("Edit event Charged")
  delete(second, "state Charging")
  expect first.count(role(:dialog)) == 0 and first.is_disabled("Undo")
  type_in(first, "Arrived in To dock", "Halted")
  delete(second, "state To shelf")
  expect first.count(editor()) == 0 and problems(first) == problems(second)
  expect first.count(css("tbody tr")) == 7
}

test "a saved table that can't be opened isn't mistaken for the example" {
  tab = open_tab("/")
  fill(tab, "New order in Charging", "Halted")
  tab.store(
    :unsent,
    "table",
    (tab.stored(:unsent, "table") else "").replace(`"start":"Idle"`, `"start":"Gone"`),
  )
  tab.reload()
  expect tab.is_visible(
    "A table that this browser had saved can't be read, so it isn't the one shown here."
  )
}

test "a table that was saved with a name that's now refused can be mended, even after an edit" {
  tab = open_tab("/")
  fill(tab, "New order in Charging", "ignore")
  saved = (tab.stored(:unsent, "table") else "").replace("Halted", "\u{200b}")
  tab.store(:unsent, "table", saved)
  tab.reload()
  tab.press_in("Arrived in Idle", "delete")
  expect tab.has_text(role(:alert), "won't do. Type a name.")
  tab.click("Download it")
  open_file(tab, tab.downloads()[0].text().replace("\u{200b}", "Stopped"))
  tab.click("Replace")
  expect shown_in(tab, "New order in Charging") == "ignore"
  expect shown_in(tab, "Obstacle in Lifting") == "Stopped"
}

test "undoing a change of table doesn't say that the other table's problem was mended" {
  tab = open_tab("/")
  open_file(tab, """
    \{"title": "Other", "states": ["Idle"], "start": "Idle", "idle": "Idle", "flags": [],
    "rules": [], "events": [\{"name": "Go"}], "cells": \{}}
    """)
  expect tab.texts(css(".player h2")) == ["Unhandled Go in Idle"]
  tab.click("Undo")
  expect tab.texts(css(".player h2")) == ["Broken rule Charging while loaded"]
}

// Picks a cell and sends an event, which the page remembers by their numbers.
fn point_into_table(tab: BrowserTab) {
  tab.click(css("#tile-0-0"))
  tab.click("Test drive")
  tab.click(css(".sending button:first-of-type"))
}

fn pointed_at(tab: BrowserTab) -> (Int, List<Text>) {
  (tab.count(css(".selection")), tab.texts(css(".player h2")))
}

test "however another table comes, nothing that pointed into the last one is left" {
  tab = open_tab("/")
  example = pointed_at(tab)
  file = """
    \{"title": "Other", "states": ["Idle"], "start": "Idle", "idle": "Idle", "flags": [],
    "rules": [], "events": [\{"name": "Go"}], "cells": \{}}
    """
  other: (Int, List<Text>) = (0, ["Unhandled Go in Idle"])
  for (way, expected) in [("Open", other), ("Undo", example), ("Redo", other), ("Tab", other)] {
    point_into_table(tab)
    match way {
      "Open" => open_file(tab, file)
      "Tab" => tab.store(:unsent, "table", file.replace("Other", "Third"))
      else => tab.click(way)
    }

    expect pointed_at(tab) == expected
  }

  // An ordinary edit and its Undo stay within one table.
  point_into_table(tab)
  tab.click("Ignore the event")
  tab.click("Undo")
  expect pointed_at(tab) == (1, ["Test drive"])
}

test "a reload doesn't silently drop edits that the browser had no room for" {
  tab = open_tab("/")
  tab.set_storage_full(true)
  tab.press_in("Arrived in Idle", "delete")
  tab.reload()
  expect tab.browser_messages() == ["Leave site?"]
}
