// What a test drive lets you send, and which steps it keeps, however it began.
import json
import random
import test_tabs { BrowserTab, css, open_tab }
import ./helpers {
  add, delete, example, fill, flags_at, log_notes, open_file, problems, robot_row, run_log, send,
  sentence, shown_step, states, steps, store_table, warnings,
}
import ./rules/chart_file { SavedEvent }

with test_tabs

test "a test drive sends only events that can happen, and warns of what it runs into" {
  tab = open_tab("/")
  expect warnings(tab) == ["Forbidden: Charging while loaded."]
  tab.click("Test drive")
  expect tab.is_disabled("Send Lift done") and warnings(tab) == []
  send(tab, ["Arrived"])
  expect sentence(tab) == "Arrived is ignored in Idle."
  send(tab, ["New order", "Arrived", "Obstacle"])
  expect robot_row(tab) == ["Halted"] and warnings(tab) == []
  tab.click("Step back")
  send(tab, ["Lift done", "Arrived", "Obstacle"])
  expect robot_row(tab) == ["Halted"] and warnings(tab) == ["There's no way back to Idle."]
  expect tab.texts(css(".frame strong"))
    == ["Idle", "Idle", "To shelf", "Lifting", "To station", "Unloading", "Halted"]
}

test "a drive goes on from a step of a problem, and stops short if one of its events is deleted" {
  tab = open_tab("/")
  tab.click(css("#frame-4 button"))
  tab.click("Drive from here")
  send(tab, ["Arrived", "Lift done"])
  expect sentence(tab) == "Lift done takes the robot from Unloading to To dock, and clears loaded."
  expect tab.texts(css("#cell-4-2 .marker")) == ["6"]
  delete(tab, "event Lift done")
  expect tab.texts(css(".frame strong")) == ["Idle", "To shelf", "Lifting"]
}

const stuck = "Fill in the cell, or step back, to go on."

type Way = by_hand | from_log | from_longer_log | from_problem

fn stuck_in_lifting(way: Way) -> BrowserTab {
  tab = open_tab("/")
  match way {
    :by_hand => {
      tab.click("Test drive")
      send(tab, ["New order", "Arrived", "Battery low"])
    }
    :from_log => {
      tab.click("Test drive")
      run_log(tab, "New order / Arrived / Battery low")
    }
    :from_longer_log => {
      tab.click("Test drive")
      run_log(tab, "New order / Arrived / Battery low / Path clear / Arrived")
    }
    :from_problem => {
      tab.click("Replay Battery low in Lifting")
      tab.click(css("#frame-3 button"))
      expect not tab.is_visible(stuck)
      tab.click("Drive from here")
    }
  }

  tab
}

test "nothing can be sent at an unhandled step, but it can after a step back" {
  tab = stuck_in_lifting(each(Way.all))
  expect steps(tab) == ["1 New order", "2 Arrived", "3 Battery low"]
  expect states(tab) == ["To shelf", "Lifting", "unhandled"] and shown_step(tab) == "3 Battery low"
  expect tab.count(css(".sending button:disabled")) == 7 and tab.is_visible(stuck)
  tab.click("Step back")
  expect not tab.is_visible(stuck)
  tab.click("Send Lift done")
  expect steps(tab) == ["1 New order", "2 Arrived", "3 Lift done"]
}

test "a drive stops at each blank cell, and goes on once that's filled in" {
  way = each(Way.all)
  is_logged = way is :from_log | :from_longer_log
  tab = stuck_in_lifting(way)
  stopped = "Battery low, on line 3, is unhandled in Lifting, so the log stops there."
  expect log_notes(tab).join(" ") == if is_logged { stopped } else { "" }

  // The rest of a log isn't run, even now.
  fill(tab, "Battery low in Lifting", "To dock +low")
  expect states(tab) == ["To shelf", "Lifting", "To dock"] and not tab.is_visible(stuck)
  changed = "The log stopped at line 3, but the table has changed since. Run it again."
  expect log_notes(tab).join(" ") == if is_logged { changed } else { "" }
  send(tab, ["Arrived", "New order"])
  expect steps(tab)[2..] == ["3 Battery low", "4 Arrived", "5 New order"]
  expect states(tab)[3..] == ["Charging", "unhandled"] and flags_at(tab, 4) == ["low"]
  expect tab.is_disabled("Send New order")
  fill(tab, "New order in Charging", "To shelf -low")
  expect sentence(tab) == "New order takes the robot from Charging to To shelf, and clears low."
}

test "deleting a state ends a drive at the cell that named it, and Undo brings back the rest" {
  tab = open_tab("/")
  before = problems(tab)
  tab.click("Test drive")
  send(tab, ["New order", "Obstacle", "Path clear"])
  tab.click("Edit state Waiting")
  expect tab.is_visible("Deleting it would also blank 3 cells that name it.")
  tab.click("Delete")
  expect states(tab) == ["To shelf", "unhandled"] and shown_step(tab) == "2 Obstacle"
  expect problems(tab) == [
    "No way back from Halted",
    "Obstacle in To shelf",
    "Obstacle in To dock",
    "Battery low in Lifting",
    "New order in Charging",
    "Obstacle in To station",
  ]
  tab.click("Undo")
  expect states(tab) == ["To shelf", "Waiting", "To shelf"]
  expect problems(tab) == before and before.size == 4
}

test "a new event doesn't take a deleted one's step, which Undo brings back" {
  is_logged = each(true, false)
  tab = open_tab("/")
  tab.click("Test drive")
  events = ["New order", "Obstacle", "Path clear", "Arrived"]
  if is_logged { run_log(tab, events.join("/")) } else { send(tab, events) }
  delete(tab, "event Obstacle")
  expect steps(tab) == ["1 New order"]
  add(tab, "an event", "Fire alarm")
  expect steps(tab) == ["1 New order"]
  fill(tab, "Fire alarm in To shelf", "Halted")
  expect steps(tab) == ["1 New order"]
  for _ in 0..3 { tab.click("Undo") }
  expect steps(tab) == ["1 New order", "2 Obstacle", "3 Path clear", "4 Arrived"]
  expect states(tab)[3] == "Lifting" and log_notes(tab) == []
}

test "a new event doesn't take the step of one whose adding was undone" {
  tab = open_tab("/")
  add(tab, "an event", "Bump")
  for button in ["Test drive", "Send Bump"] { tab.click(button) }
  expect steps(tab) == ["1 Bump"]
  tab.click("Undo")
  add(tab, "an event", "Fire alarm")
  expect steps(tab) == []
}

test "a deleted event that Undo brings back doesn't take a newer one's step" {
  tab = open_tab("/")
  delete(tab, "event Path clear")
  add(tab, "an event", "Fire alarm")
  for button in ["Test drive", "Send Fire alarm", "Undo", "Undo"] { tab.click(button) }
  expect steps(tab) == []
  for _ in 0..2 { tab.click("Redo") }
  expect steps(tab) == ["1 Fire alarm"]
}

test "a new event doesn't take the step of one that came with another table" {
  var file = example()
  file.events.push(SavedEvent { name: "Bump" })
  tab = open_tab("/")
  if each(true, false) { open_file(tab, json.encode(file)) } else { store_table(tab, file) }
  for button in ["Test drive", "Send Bump"] { tab.click(button) }
  expect steps(tab) == ["1 Bump"]
  delete(tab, "event Bump")
  add(tab, "an event", "Fire alarm")
  expect steps(tab) == []
}

type Move = send | add | delete | undo | redo

// In Idle, the example ignores three events, and those that are added are unhandled. No name is
// used twice, so the model knows an event by its name.
test "through any edits, a drive is the events that were sent, up to the first that's gone" {
  set_time_limit(180s)
  var rng = random.new(each(1, 2, 3)), sent = List<Text>()
  tab = open_tab("/")
  for name in ["New order", "Lift done", "Battery low", "Charged"] { delete(tab, "event {name}") }
  tab.reload()
  tab.click("Test drive")
  for turn in 0..60 {
    known = tab.texts(css("th[scope=col] strong"))
    picked = known.get(rng.below(max(known.size, 1)))
    match Move.all[rng.below(Move.all.size)] {
      :send => if picked is some(name) {
        if states(tab).has("unhandled") { tab.click("Step back") }
        sent.truncate(states(tab).count(state => state != "unhandled"))
        sent.push(name)
        tab.click("Send {name}")
      }
      :add => add(tab, "an event", "Event {turn}")
      :delete => if picked is some(name) { delete(tab, "event {name}") }
      :undo => if tab.is_enabled("Undo") { tab.click("Undo") }
      :redo => if tab.is_enabled("Redo") { tab.click("Redo") }
    }

    left = tab.texts(css("th[scope=col] strong"))
    count = sent.find_where(name => not left.has(name)) else sent.size
    expect steps(tab) == List.filled_by(count, at => "{at + 1} {sent[at]}")
  }
}
