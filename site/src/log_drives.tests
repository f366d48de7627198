// What a pasted log keeps, drops and says. drives.tests has what holds for every drive.
// In these logs, "/" stands for a line break.
import test_tabs { BrowserTab, css, open_tab, role }
import ./helpers {
  add, add_rule, choose, delete, example, fill, flags_at, load_table, loaded_charge, log_notes,
  problems, rename, replace_log, run_log, sequences, shown_in, shown_step, states, steps, warnings,
}
import ./rules/chart_file { ChartFile, SavedRule }

with test_tabs

const one_pick = "New order / Arrived / Lift done / Arrived / Lift done"

const changed = "The table has changed since the log was run. Run it again."
const noisy = "  new   ORDER // Path clear / New order / Arrived / Arrived"

// Opens a test drive of the example, with these rules added.
fn open_drive(rules: [SavedRule] = []) -> BrowserTab {
  tab = open_tab("/")
  if not rules.is_empty() {
    load_table(tab, ChartFile { ..example(), rules: example().rules + rules })
  }

  tab.click("Test drive")
  tab
}

fn refusal(tab: BrowserTab) -> List<Text> { tab.texts(css("dialog [role=alert]")) }

test "a log becomes a drive that shows its last step, and leaves the table alone" {
  tab = open_drive()
  before = sequences(tab)
  run_log(tab, one_pick)
  expect steps(tab) == ["1 New order", "2 Arrived", "3 Lift done", "4 Arrived", "5 Lift done"]
  expect states(tab) == ["To shelf", "Lifting", "To station", "Unloading", "Idle"]
  expect shown_step(tab) == "5 Lift done"
    and flags_at(tab, 5) == []
    and flags_at(tab, 4) == ["loaded"]
  expect log_notes(tab) == []
  expect problems(tab).size == 4 and sequences(tab) == before
  expect tab.is_disabled("Undo") and tab.stored(:unsent, "table") is none
}

test "Undo and Redo are as they were after a log" {
  tab = open_drive()
  for cell in ["Arrived in Idle", "Obstacle in Idle"] { fill(tab, cell, "Halted") }
  tab.click("Undo")
  run_log(tab, one_pick)
  tab.click("Redo")
  expect shown_in(tab, "Obstacle in Idle") == "Halted"
  for _ in 0..2 { tab.click("Undo") }
  expect shown_in(tab, "Arrived in Idle") == "ignore" and tab.is_disabled("Undo")
}

test "a log's noise is dropped, but not an event that's sent by hand" {
  tab = open_drive()
  run_log(tab, noisy)
  expect steps(tab) == ["1 New order", "2 Arrived"] and states(tab) == ["To shelf", "Lifting"]
  expect log_notes(tab) == ["3 events were dropped from the log."]
  tab.click("Send Arrived")
  expect shown_step(tab) == "3 Arrived" and tab.is_visible("Arrived is ignored in Lifting.")
}

test "the form keeps its log until a reload, to run again after an edit" {
  tab = open_drive()
  run_log(tab, noisy)
  fill(tab, "Path clear in To shelf", "Waiting")
  tab.click("Paste a log")
  expect tab.value("Log") == noisy.replace("/", "\n")
  tab.click("Run")
  expect steps(tab) == ["1 New order", "2 Path clear"] and states(tab) == ["To shelf", "Waiting"]
  expect log_notes(tab) == ["3 events were dropped from the log."]
  tab.reload()
  tab.click("Test drive")
  tab.click("Paste a log")
  expect tab.value("Log") == ""
}

test "a log shows its first step that has a warning" {
  tab = open_drive()
  run_log(
    tab,
    "New order → Arrived → Lift done → Battery low → Obstacle → Path clear → Arrived / Charged",
  )
  expect steps(tab).size == 8 and steps(tab)[3] == "4 Battery low"
  expect shown_step(tab) == "7 Arrived" and warnings(tab) == ["Forbidden: Charging while loaded."]
  expect states(tab)[7] == "Idle" and flags_at(tab, 8) == ["loaded"]
  run_log(tab, "New order / Arrived / Lift done / Arrived / Obstacle / Battery low")
  expect steps(tab).size == 6
  expect shown_step(tab) == "5 Obstacle" and warnings(tab) == ["There's no way back to Idle."]
}

fn warnings_at(tab: BrowserTab, step: Int) -> List<Text> {
  tab.click(css("#frame-{step} button"))
  warnings(tab)
}

test "a log shows the rule that it breaks first, though that's listed last" {
  tab = open_drive()
  add_rule(tab, "Waiting", after: ["Battery low"], until: ["Charged"])
  expect tab.texts(css(".item .status"))[2] == "Broken in 2 events"
  run_log(tab, loaded_charge)
  expect steps(tab).size == 8 and shown_step(tab) == "5 Obstacle"
  expect warnings(tab) == ["Forbidden: Waiting, after Battery low, until Charged."]
  expect warnings_at(tab, 7) == ["Forbidden: Charging while loaded."]
  expect warnings_at(tab, 6) == [] and warnings_at(tab, 8) == []
}

test "a log's step warns of a broken rule, and then of a dead end" {
  tab = open_drive()
  add_rule(tab, "Halted", flag: "loaded")
  run_log(tab, "New order / Arrived / Lift done / Arrived / Obstacle / Path clear")
  expect steps(tab).size == 5 and shown_step(tab) == "5 Obstacle"
  expect log_notes(tab) == ["1 event was dropped from the log."]
  expect warnings(tab) == ["Forbidden: Halted while loaded.", "There's no way back to Idle."]
}

test "a log shows the start if that has a warning" {
  tab = open_drive(rules: [SavedRule { never_in: ["Idle"] }])
  run_log(tab, one_pick)
  expect steps(tab).size == 5
    and shown_step(tab) == "Start"
    and warnings(tab) == ["Forbidden: Idle."]
}

test "an unknown name or an empty log is refused, and the drive stays as it was" {
  tab = open_drive()
  tab.click("Send New order")
  run_log(tab, "New order // Arived / Fire")
  expect refusal(tab) == ["There's no event called “Arived”, on line 3."]
  replace_log(tab, "  // /")
  tab.click("Run")
  expect refusal(tab) == ["The log is empty. Give it at least one event."]
  tab.click("Cancel")
  expect tab.count(role(:dialog)) == 0 and steps(tab) == ["1 New order"]
}

test "an ignored event is kept just where it puts a rule in force or lifts it" {
  rule = SavedRule { never_in: ["To shelf"], after: ["Obstacle"], until: ["Path clear"] }
  tab = open_drive(rules: [rule])
  run_log(tab, sequences(tab)[0])
  expect steps(tab) == ["1 Obstacle", "2 New order"]
  expect warnings(tab) == ["Forbidden: To shelf, after Obstacle, until Path clear."]
  run_log(tab, "Path clear / Obstacle / Obstacle / Arrived / Path clear / Path clear / New order")
  expect steps(tab) == ["1 Obstacle", "2 Path clear", "3 New order"]
  expect shown_step(tab) == "3 New order" and warnings(tab) == []
  expect log_notes(tab) == ["4 events were dropped from the log."]
}

test "an event that its limits rule out ends the drive just before it" {
  tab = open_drive()
  run_log(tab, "New order / Path clear / Charged / Arrived")
  expect steps(tab) == ["1 New order"] and states(tab) == ["To shelf"]
  expect log_notes(tab) == [
    "1 event was dropped from the log. Charged, on line 3, can't happen in To shelf, so the log stops there.",
  ]
  run_log(tab, "Battery low → Battery low / Obstacle")
  expect log_notes(tab)
    == ["Battery low, on line 1, can't happen in To dock with low set, so the log stops there."]
  run_log(tab, "/ Charged")
  expect steps(tab) == [] and shown_step(tab) == "Start"
  expect log_notes(tab) == ["Charged, on line 2, can't happen in Idle, so the log stops there."]
}

test "where a log stopped follows a state's new name, and survives its event being deleted" {
  tab = open_drive()
  run_log(tab, "New order / Charged")
  rename(tab, "state To shelf", "Do regału")
  expect log_notes(tab)
    == ["Charged, on line 2, can't happen in Do regału, so the log stops there."]
  delete(tab, "event Charged")
  expect log_notes(tab)
    == ["The log stopped at line 2, but the table has changed since. Run it again."]
}

test "what's said of a log goes with its drive" {
  tab = open_drive()
  for button in ["Start over", "Replay Charging while loaded", "Load the example"] {
    tab.click("Test drive")
    run_log(tab, noisy)
    expect log_notes(tab).size == 1
    if button == "Load the example" { choose(tab, button) } else { tab.click(button) }
    expect log_notes(tab) == []
  }
}

test "a log's drive says that a rule was added, until that's undone or the log is run again" {
  dropped = "1 event was dropped from the log."
  tab = open_drive()
  run_log(tab, "Obstacle / New order")
  rename(tab, "state Halted", "Stopped")
  tab.type("Title of the table", "Aisle 13")
  tab.press("enter")
  expect steps(tab) == ["1 New order"] and log_notes(tab) == [dropped]
  add_rule(tab, "To shelf", after: ["Obstacle"], until: ["Path clear"])
  expect steps(tab) == ["1 New order"] and log_notes(tab) == ["{dropped} {changed}"]
  tab.click("Undo")
  expect log_notes(tab) == [dropped]
  tab.click("Redo")
  expect log_notes(tab) == ["{dropped} {changed}"]
  for button in ["Paste a log", "Run"] { tab.click(button) }
  expect steps(tab) == ["1 Obstacle", "2 New order"] and log_notes(tab) == []
  expect shown_step(tab) == "2 New order"
    and warnings(tab) == ["Forbidden: To shelf, after Obstacle, until Path clear."]
}

test "a rule's new reason changes a log's table, but a flag's new name or a moved row doesn't" {
  tab = open_drive()
  tab.resize(1366, 1100)
  run_log(tab, "New order / Arrived / Lift done")
  tab.click("Flags")
  rename(tab, "flag loaded", "carrying")
  tab.click("Order")
  tab.drag(css("aside li", text: "Idle"), css("aside li", text: "Lifting"))
  expect tab.texts(css("th[scope=row] strong"))[..3] == ["To shelf", "Lifting", "Idle"]
  expect flags_at(tab, 3) == ["carrying"] and log_notes(tab) == []
  for button in ["Rules", "Edit rule Charging while carrying"] { tab.click(button) }
  tab.type("Why (optional)", "Heat")
  tab.click("Save")
  expect log_notes(tab) == [changed]
  tab.click("Undo")
  expect log_notes(tab) == []
}

test "a new event with a deleted one's name is only a step once the log is run again" {
  tab = open_drive()
  run_log(tab, "New order / Obstacle / Path clear / Arrived")
  delete(tab, "event Obstacle")
  add(tab, "an event", "Obstacle")
  expect steps(tab) == ["1 New order"] and log_notes(tab) == [changed]
  for button in ["Paste a log", "Run"] { tab.click(button) }
  expect steps(tab) == ["1 New order", "2 Obstacle"]
  expect log_notes(tab)
    == ["Obstacle, on line 2, is unhandled in To shelf, so the log stops there."]
}

test "a log's drive says so when a limit cuts it short" {
  tab = open_drive()
  run_log(tab, loaded_charge)
  expect steps(tab).size == 8 and log_notes(tab) == []
  for button in ["Edit event Obstacle", "low: Not set", "Save"] { tab.click(button) }
  expect steps(tab).size == 4 and log_notes(tab) == [changed]
}

test "a log's drive says so when the cell of an event that it dropped is blanked" {
  tab = open_drive()
  run_log(tab, "New order / Path clear / Arrived")
  tab.press_in("Path clear in To shelf", "delete")
  expect steps(tab) == ["1 New order", "2 Arrived"]
  expect log_notes(tab) == ["1 event was dropped from the log. {changed}"]
}

test "a log's notes stay for an event after its steps, and go for one in place of them" {
  tab = open_drive()
  run_log(tab, "New order / Path clear / Charged / Arrived")
  before = log_notes(tab)
  tab.click("Send Arrived")
  expect steps(tab).size == 2 and before.size == 1 and log_notes(tab) == before
  for button in ["Step back", "Send Obstacle"] { tab.click(button) }
  expect steps(tab) == ["1 New order", "2 Obstacle"] and log_notes(tab) == before
  tab.click(css("#frame-0 button"))
  tab.click("Send Battery low")
  expect steps(tab) == ["1 Battery low"] and log_notes(tab) == []
}

test "an event that's sent where an edit cut a log short takes the place of the rest" {
  tab = open_drive()
  run_log(tab, "New order / Path clear / Obstacle")
  for button in ["Edit event Obstacle", "low: Set", "Save", "Send Arrived", "Undo"] {
    tab.click(button)
  }

  expect steps(tab) == ["1 New order", "2 Arrived"] and log_notes(tab) == []
}

// Whether each of the cell's numbers lies inside it.
fn has_whole_numbers(tab: BrowserTab, cell: Str) -> Bool {
  room = tab.bounding_box(css(cell))
  tab.bounding_boxes(css("{cell} .marker"))
    .all(box => room.x <= box.x and box.x + box.width <= room.x + room.width)
}

test "a log of 1,000 steps has at most three numbers in a cell, each whole" {
  set_time_limit(120s)
  tab = open_drive()
  run_log(tab, "New order / Path clear / Arrived / Lift done / Arrived / Lift done /".repeat(200))
  expect tab.count(css(".frame")) == 1001 and shown_step(tab) == "1000 Lift done"
  expect tab.texts(css("#frame-1000 strong")) == ["Idle"]
  expect log_notes(tab) == ["200 events were dropped from the log."]
  expect tab.texts(css("#cell-1-1 .marker")) == ["987", "992", "997"]
  expect tab.texts(css("#cell-4-2 .marker")) == ["995", "1000"]
  expect tab.count(css(".marker:nth-child(4)")) == 0
  for cell in ["0-0", "1-1", "2-2", "3-1", "4-2"] { expect has_whole_numbers(tab, "#cell-{cell}") }
  tab.click(css("#frame-5 button"))
  expect tab.texts(css("#cell-4-2 .marker")) == ["5", "10"]
}

test "a log can be run with the keyboard alone" {
  tab = open_drive()
  tab.press_in("Paste a log", "enter")
  expect tab.is_focused("Log")
  tab.type("Log", "New order")
  for key in ["tab", "tab", "enter"] { tab.press(key) }
  expect steps(tab) == ["1 New order"] and tab.is_focused("Paste a log")
}

test "the help explains logs" {
  tab = open_tab("/")
  tab.press("f1")
  expect tab.is_visible("Driving from a log") and tab.has_text(role(:dialog), "“Paste a log”")
}

test "another tab's edit closes the form, and its log then runs on the new table" {
  tab = open_drive()
  tab.click("Paste a log")
  replace_log(tab, noisy)
  fill(open_tab("/"), "Path clear in To shelf", "Waiting")
  expect tab.count(role(:dialog)) == 0
  for button in ["Test drive", "Paste a log", "Run"] { tab.click(button) }
  expect states(tab) == ["To shelf", "Waiting"]
}
