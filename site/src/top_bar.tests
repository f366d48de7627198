// The Table menu: new tables, files and exports.
import csv
import test_tabs { css, open_tab }
import ./helpers { choose, fill, open_file, problems, rename, sequences, shown_in, type_in }

with test_tabs

test "a table is built from nothing" {
  tab = open_tab("/")
  choose(tab, "Start an empty table")
  tab.click("Add the first event")
  tab.type("Name", "Go")
  tab.press("enter")
  expect problems(tab) == ["Go in Idle"]
  type_in(tab, "Go in Idle", "Driving")
  tab.click("Add it as a state")
  tab.press("enter")
  expect problems(tab) == ["No way back from Driving", "Go in Driving"]
  fill(tab, "Go in Driving", "Idle")
  expect tab.is_visible("No problems")
}

test "work is only replaced after asking, and a download opens again" {
  tab = open_tab("/")
  fill(tab, "New order in Charging", "stay +loaded")
  choose(tab, "Download, to open again")
  choose(tab, "Load the example")
  expect tab.has_text(css("dialog"), "not after 200 more changes, a change in another tab")
  tab.click("Cancel")
  expect shown_in(tab, "New order in Charging") == "stay +loaded"
  choose(tab, "Load the example")
  tab.click("Replace")
  expect shown_in(tab, "New order in Charging") == "unhandled"
  expect tab.downloads()[0].name == "Picking robot, aisle 12.json"
  open_file(tab, tab.downloads()[0].text())
  expect shown_in(tab, "New order in Charging") == "stay +loaded"
}

test "a renamed state's cells and problems survive a reload, and then a download" {
  name = each("Stay put", "E-stop \"2\"", "z\u{307} 🤖 \\ud83e", "__proto__")
  tab = open_tab("/")
  before = sequences(tab)
  rename(tab, "state To shelf", "\u{200b}")
  expect tab.texts(css("dialog [role=alert]")) == ["Type a name."]
  tab.type("Name", name)
  tab.click("Save")
  tab.reload()
  expect shown_in(tab, "New order in Idle") == name and sequences(tab) == before
  cells = tab.texts(css(".tile"))
  choose(tab, "Download, to open again")
  choose(tab, "Start an empty table")
  tab.click("Replace")
  open_file(tab, tab.downloads()[0].text())
  expect tab.texts(css(".tile")) == cells and sequences(tab) == before
}

test "a file that isn't a table changes nothing" {
  tab = open_tab("/")
  open_file(tab, "[1, 2]")
  expect tab.has_text(css(".toast"), "robot.json wasn't opened.") and tab.is_disabled("Undo")
}

test "the exports say what the page does" {
  tab = open_tab("/")
  choose(tab, "Download the grid as CSV")
  rows = tab.downloads()[0].text().lines().map(line => line.replace("\"", ""))
  expect rows.size == 10 and rows[3] == "Lifting,ignore,ignore,To station +loaded,,,Halted,ignore"
  choose(tab, "Copy the problems as text")
  report = tab.copied() else ""
  expect report.starts_with(
    "Picking robot, aisle 12: 4 problems\n\nBroken rule: Charging while loaded\n"
  )
  expect report.ends_with(
    "Unhandled: New order in Charging\n  The cell is blank.\n  Battery low → Arrived → New order\n"
  )
}

test "the grid can be downloaded with semicolons, even if its texts have them" {
  tab = open_tab("/")
  rename(tab, "event Obstacle", `Stop; "now"`)
  choose(tab, "Download the grid as CSV")
  choose(tab, "Download the grid as CSV, with semicolons")
  [commas, semicolons] = tab.downloads() else panic("there are two downloads")
  rows = csv.rows(semicolons.text(), ';')
  expect rows.map(row => row.size) == List.filled(10, 8)
  expect rows[0][6] == `Stop; "now"`
  expect (rows[6][0], rows[6][7])
    == ("Waiting", "if low: To dock; if loaded: To station; else To shelf")
  expect (rows[3][0], rows[3][4]) == ("Lifting", "")
  expect rows == csv.rows(commas.text(), ',')
  expect semicolons.name == "Picking robot, aisle 12.csv"
  expect semicolons.text().starts_with("\u{feff}")
}
