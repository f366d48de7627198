// Steps and questions that several page tests share.
import json
import test_tabs { BrowserTab, css }
import ./examples
import ./rules/chart_file { ChartFile }

// Whole tables.

pub fn example() -> ChartFile { chart_file.of(examples.picking_robot()) }

// Saves a table in the browser, as another tab would.
pub fn store_table(tab: BrowserTab, file: ChartFile) {
  tab.store(:unsent, "table", json.encode(file))
}

// Starts the page afresh on this table.
pub fn load_table(tab: BrowserTab, file: ChartFile) {
  store_table(tab, file)
  tab.reload()
}

// Chooses from the Table menu.
pub fn choose(tab: BrowserTab, item: Str) {
  tab.click("Table")
  tab.click(item)
}

// Opens a file that has this text.
pub fn open_file(tab: BrowserTab, text: Str) {
  tab.add_file("robot.json", "application/json", text.bytes)
  tab.type(css("input[type=file]"), "robot.json")
}

// Cells and problems.

pub fn editor() -> Text { css("#cell-text") }

// Opens a cell, such as "Arrived in Idle", and types in it without keeping the text.
pub fn type_in(tab: BrowserTab, cell: Str, text: Str) {
  tab.press_in(cell, "enter")
  tab.type(editor(), text)
}

pub fn fill(tab: BrowserTab, cell: Str, text: Str) {
  type_in(tab, cell, text)
  tab.press("enter")
}

// Fills in the example's two unhandled cells.
pub fn finish_example(tab: BrowserTab) {
  fill(tab, "Battery low in Lifting", "To dock +low")
  fill(tab, "New order in Charging", "ignore")
}

// A cell's text as it's drawn, with "; " between its lines.
pub fn shown_in(tab: BrowserTab, cell: Str) -> Text {
  tab.texts(css(".tile[aria-label=\"{cell}\"] > span")).join("; ")
}

pub fn problems(tab: BrowserTab) -> List<Text> { tab.texts(css(".problem strong")) }

pub fn sequences(tab: BrowserTab) -> List<Text> { tab.texts(css(".problem .sequence")) }

// Forms.

// `what` is "a state", "an event" or "a flag".
pub fn add(tab: BrowserTab, what: Str, name: Str) {
  tab.click("Add {what}")
  tab.type("Name", name)
  tab.click("Save")
}

// `what` is such as "state Idle" or "event Arrived", here and in `delete`.
pub fn rename(tab: BrowserTab, what: Str, name: Str) {
  tab.click("Edit {what}")
  tab.type("Name", name)
  tab.click("Save")
}

pub fn delete(tab: BrowserTab, what: Str) {
  tab.click("Edit {what}")
  tab.click("Delete")
}

// Picks a state or an event in one of a form's lists, which then stays open until the focus leaves.
pub fn pick(tab: BrowserTab, field: Str, typed: Str) {
  tab.type(field, typed)
  tab.press("enter")
}

pub fn open_rule_form(tab: BrowserTab) {
  tab.click("Rules")
  tab.click("Add a rule")
}

// Forbids a state, while any `flag` is set.
pub fn add_rule(
  tab: BrowserTab,
  state: Str,
  flag: Str? = none,
  after: [Text] = [],
  until: [Text] = [],
) {
  open_rule_form(tab)
  if flag is some(name) { tab.click("{name}: Set") }
  pick(tab, "The robot must never be in", state)
  for event in after { pick(tab, "After", event) }
  for event in until { pick(tab, "Until", event) }
  tab.focus("Why (optional)")
  tab.click("Save")
}

pub fn click_beside(tab: BrowserTab, target: Str) {
  tab.point_at(target, -40.0, 5.0)
  tab.pointer_down()
  tab.pointer_up()
}

// Replays and test drives.

pub fn send(tab: BrowserTab, events: [Str]) {
  for event in events { tab.click("Send {event}") }
}

// In these logs, "/" stands for a line break. This one charges while loaded, at step 7 of 8.
pub const loaded_charge =
  "New order / Arrived / Lift done / Battery low / Obstacle / Path clear / Arrived / Charged"

pub fn replace_log(tab: BrowserTab, log: Str) {
  tab.type("Log", "")
  tab.paste("Log", log.replace("/", "\n"))
}

pub fn run_log(tab: BrowserTab, log: Str) {
  tab.click("Paste a log")
  replace_log(tab, log)
  tab.click("Run")
}

// These two leave out the start.
pub fn steps(tab: BrowserTab) -> List<Text> { tab.texts(css(".frame .event"))[1..] }

pub fn states(tab: BrowserTab) -> List<Text> { tab.texts(css(".frame strong"))[1..] }

pub fn flags_at(tab: BrowserTab, step: Int) -> List<Text> {
  tab.texts(css("#frame-{step} .flags span"))
}

pub fn shown_step(tab: BrowserTab) -> Text {
  tab.texts(css(".frame[aria-current=true] .event")).join("")
}

pub fn robot_row(tab: BrowserTab) -> List<Text> { tab.texts(css("th:has(.robot) strong")) }

pub fn sentence(tab: BrowserTab) -> Text { tab.texts(css(".sentence")).join("") }

pub fn warnings(tab: BrowserTab) -> List<Text> { tab.texts(css(".telling strong")) }

pub fn log_notes(tab: BrowserTab) -> List<Text> { tab.texts(css(".log-notes")) }
