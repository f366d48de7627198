// How the table is saved, shared between tabs and replaced by another.
import json
import test_tabs { BrowserTab, css, open_tab, role }
import ./helpers { delete, editor, fill, load_table, open_file, problems, shown_in, type_in }
import ./rules/chart_file { SavedEvent, SavedRule }

with test_tabs

// Each of 40 states can have any of the 256 sets of flags. Event 0 moves on to the next state, two
// events set and clear each flag, and the last event is left blank.
fn largest() -> ChartFile {
  states = List.filled_by(40, n => "S{n}")
  flags = List.filled_by(8, n => "f{n}")
  changes = flags.flat_map(flag => ["+{flag}", "-{flag}"])
  var cells = Map<Text, Map<Text, Text>>()
  for at, state in states {
    var row = Map.of(changes, change => ("Do {change}", "stay {change}"))
    row["Next"] = states[(at + 1) % 40]
    cells[state] = row
  }

  events =
    (["Next"] + changes.map(change => "Do {change}") + ["Blank"]).map(name => SavedEvent { name })
  rules: List<SavedRule> = [SavedRule { never_in: ["S39"], when: flags.join(" and ") }]
  ChartFile { title: "Large", states, start: "S0", idle: "S0", flags, events, rules, cells }
}

test "a large table with every flag in use is explored in full" {
  set_time_limit(120s)
  tab = open_tab("/")
  load_table(tab, largest())
  expect tab.has_text(css(".explored:first-child"), "Explored 10,240 reachable")
  expect tab.texts(css(".count")) == ["41"] and tab.texts(css(".problem .length"))[0] == "47 events"
  fill(tab, "Blank in S0", "S39 +f0")
  expect tab.texts(css(".count")) == ["40"] and tab.texts(css(".problem .length"))[0] == "8 events"
}

test "edits, an Undo and a Redo are still there after a reload" {
  tab = open_tab("/")
  tab.type("Title of the table", "Alejka 7")
  fill(tab, "New order in Charging", "ignore")
  tab.press_in("Arrived in Idle", "delete")
  tab.click("Undo")
  tab.reload()
  expect tab.value("Title of the table") == "Alejka 7" and problems(tab).size == 3
  tab.press_in("Arrived in Idle", "delete")
  tab.click("Undo")
  tab.click("Redo")
  tab.reload()
  expect problems(tab).size == 4
}

test "two tabs share a table, and neither can undo or overwrite the other's work" {
  (first, second) = (open_tab("/"), open_tab("/"))
  fill(first, "New order in Charging", "ignore")
  first.click("Edit event Charged")
  delete(second, "state Charging")
  expect first.count(role(:dialog)) == 0 and first.is_disabled("Undo")
  type_in(first, "Arrived in To dock", "Halted")
  delete(second, "state To shelf")
  expect first.count(editor()) == 0 and problems(first) == problems(second)
  expect first.count(css("tbody tr")) == 7
}

fn titled(title: Str) -> Text { json.encode(chart_file.of(Chart(title))) }

test "a tab that missed another's save doesn't write over it" {
  tab = open_tab("/")
  tab.store(:unsent, "table", titled("A day's work"), is_heard: false)
  tab.press_in("Arrived in Idle", "delete")
  expect tab.stored(:unsent, "table") == titled("A day's work")
}

test "a table stays on the screen when the browser's copy is erased" {
  tab = open_tab("/")
  tab.press_in("Arrived in Idle", "delete")
  tab.store(:unsent, "table", none)
  expect shown_in(tab, "Arrived in Idle") == "unhandled"
}

type Happening = edited | edited_while_full | saved_elsewhere | saved_unheard | erased

const title_field = "Title of the table"

// Each version of the table has a title of its own.
fn happen(tab: BrowserTab, happening: Happening, title: Str) {
  match happening {
    :edited | :edited_while_full => {
      tab.set_storage_full(happening is :edited_while_full)
      tab.type(title_field, title)
      tab.press("enter")
      tab.set_storage_full(false)
    }
    :saved_elsewhere => tab.store(:unsent, "table", titled(title))
    :saved_unheard => tab.store(:unsent, "table", titled(title), is_heard: false)
    :erased => tab.store(:unsent, "table", none)
  }
}

fn stored_title(tab: BrowserTab) -> Text? {
  json.try_decode<ChartFile>(try tab.stored(:unsent, "table"))?.title
}

fn expect_nothing_lost(tab: BrowserTab, story: [Happening]) {
  tab.store(:unsent, "table", titled("0"))
  tab.reload()
  var seen = Set<Text>(), is_only_here = false
  for step, happening in story {
    title = "{step + 1}"
    (shown, stored) = (tab.value(title_field), stored_title(tab))
    seen.add(shown)
    is_edit = happening is :edited | :edited_while_full
    happen(tab, happening, title)

    // An edit is saved, unless that would replace a table that this tab has never shown.
    if is_edit and stored is some(theirs) and not seen.has(theirs) {
      expect stored_title(tab) == theirs
    } else if happening is :edited or (happening is :saved_elsewhere and not is_only_here) {
      expect stored_title(tab) == title and tab.value(title_field) == title
    }

    // A table that only this tab has is still shown, or else one Undo brings it back.
    mine = if is_edit { title } else { shown }
    if is_edit or happening is :erased { is_only_here = stored_title(tab) != mine }
    if is_only_here and tab.value(title_field) != mine {
      expect tab.has_text(css(".toasts"), "Undo brings back")
      tab.click("Undo")
      expect tab.value(title_field) == mine
      return
    }
  }
}

test "whatever happens to the browser's copy, no table is dropped or written over unseen" {
  set_time_limit(180s)
  tab = open_tab("/")
  for first in Happening.all {
    for second in Happening.all { expect_nothing_lost(tab, [first, second, :edited]) }
  }
}

const other_table = """
  \{"title": "Other", "states": ["Idle"], "start": "Idle", "idle": "Idle", "flags": [],
  "rules": [], "events": [\{"name": "Go"}], "cells": \{}}
  """

test "undoing a change of table doesn't say that the other table's problem was mended" {
  tab = open_tab("/")
  open_file(tab, other_table)
  expect tab.texts(css(".player h2")) == ["Unhandled Go in Idle"]
  tab.click("Undo")
  expect tab.texts(css(".player h2")) == ["Broken rule Charging while loaded"]
}

// Picks a cell and sends an event, which the page remembers by their numbers.
fn point_into_table(tab: BrowserTab) {
  tab.click(css("#tile-0-0"))
  tab.click("Test drive")
  tab.click(css(".sending button:first-of-type"))
}

fn pointed_at(tab: BrowserTab) -> (Int, List<Text>) {
  (tab.count(css(".selection")), tab.texts(css(".player h2")))
}

test "however another table comes, nothing that pointed into the last one is left" {
  tab = open_tab("/")
  first = pointed_at(tab)
  other: (Int, List<Text>) = (0, ["Unhandled Go in Idle"])
  for (way, expected) in [("Open", other), ("Undo", first), ("Redo", other), ("Tab", other)] {
    point_into_table(tab)
    match way {
      "Open" => open_file(tab, other_table)
      "Tab" => tab.store(:unsent, "table", other_table.replace("Other", "Third"))
      else => tab.click(way)
    }

    expect pointed_at(tab) == expected
  }

  // An ordinary edit and its Undo stay within one table.
  point_into_table(tab)
  tab.click("Ignore the event")
  tab.click("Undo")
  expect pointed_at(tab) == (1, ["Test drive"])
}
