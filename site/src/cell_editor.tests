import test_tabs { BrowserTab, css, open_tab }
import ./helpers { editor, fill, problems, sequences, shown_in, type_in }

with test_tabs

fn click_outside(tab: BrowserTab) {
  tab.point_at(css(".floating-backdrop"), 5.0, 5.0)
  tab.pointer_down()
  tab.pointer_up()
}

test "mending the example's four problems leaves none" {
  tab = open_tab("/")
  fill(tab, "Path clear in Waiting", "if loaded: to station; if low: to dock; else to shelf")
  expect tab.is_visible("No sequence of events shows that problem so far.")
  tab.click("Next problem")
  expect tab.texts(css(".player h2")) == ["Dead end No way back from Halted"]
  fill(tab, "Path clear in Halted", "if loaded: Unloading; if low: To dock; else Idle")
  fill(tab, "Battery low in Lifting", "To dock +low")
  expect problems(tab) == ["New order in Charging"] and not tab.is_visible("No problems")
  fill(tab, "New order in Charging", "ignore")
  expect problems(tab) == [] and tab.is_visible("No problems")
}

test "a mend that breaks another rule is caught at once" {
  tab = open_tab("/")
  fill(tab, "Battery low in Lifting", "stay +low")
  expect problems(tab)[0] == "To shelf or Lifting while low"
  expect sequences(tab)[0] == "New order → Arrived → Battery low"
}

test "clearing a cell that ignored its event makes it a problem, and Undo takes that back" {
  tab = open_tab("/")
  tab.press_in("Arrived in Idle", "delete")
  expect shown_in(tab, "Arrived in Idle") == "unhandled"
  expect problems(tab)[2] == "Arrived in Idle" and sequences(tab)[2] == "Arrived"
  tab.click("Undo")
  expect shown_in(tab, "Arrived in Idle") == "ignore" and tab.is_disabled("Undo")
  tab.click("Redo")
  expect shown_in(tab, "Arrived in Idle") == "unhandled"
}

test "opening a blank cell and pressing Enter decides nothing" {
  tab = open_tab("/")
  fill(tab, "New order in Charging", "  ")
  expect shown_in(tab, "New order in Charging") == "unhandled" and tab.is_disabled("Undo")
}

test "a cell that covers only some flags is unhandled for the others" {
  tab = open_tab("/")
  type_in(tab, "New order in Charging", "if not loaded: ignore")
  expect tab.texts(css(".reading p"))
    == ["If not loaded, it ignores the event.", "Any other case is left unhandled."]
  tab.click("Keep")
  expect shown_in(tab, "New order in Charging") == "if not loaded: ignore; else unhandled"
  expect tab.is_visible("No part of the cell applies with loaded and low set.")
  expect tab.texts(css(".problem .length"))[3] == "8 events"
}

test "text that can't be read is never kept, and Escape leaves the cell as it was" {
  tab = open_tab("/")
  fill(tab, "New order in Idle", "To shlef")
  expect tab.is_visible("There's no state called “To shlef”.") and tab.is_disabled("Keep")
  click_outside(tab)
  expect tab.value(editor()) == "To shlef"
  tab.press_in(editor(), "escape")
  expect shown_in(tab, "New order in Idle") == "To shelf" and tab.is_focused("New order in Idle")
}

test "a click outside the editor keeps what was typed" {
  tab = open_tab("/")
  tab.double_click("Obstacle in Idle")
  expect tab.value(editor()) == "ignore"
  tab.type(editor(), "Halted +loaded -low")
  expect tab.is_visible("It goes to Halted, and sets loaded, and clears low.")
  click_outside(tab)
  expect shown_in(tab, "Obstacle in Idle") == "Halted +loaded -low" and tab.count(editor()) == 0
}

test "the keys move and type as in a spreadsheet" {
  tab = open_tab("/")
  tab.click("New order in Idle")
  for key in ["up", "right", "down"] { tab.press(key) }
  expect tab.is_focused("Arrived in To shelf")
  for key in ["s", "t", "a", "y", "tab"] { tab.press(key) }
  expect shown_in(tab, "Arrived in To shelf") == "stay" and tab.is_focused("Lift done in To shelf")
  for key in ["i", "d", "l", "e", "enter"] { tab.press(key) }
  expect tab.is_focused("Lift done in Lifting")
  expect tab.attribute("Lift done in To shelf", "aria-description")
    == "Idle; never used, since it can't occur"
}

test "Enter finishes a name, and then keeps the cell" {
  tab = open_tab("/")
  type_in(tab, "New order in Charging", "to s")
  expect tab.texts(css("[role=option]")) == ["To shelf", "To station"]
  for key in ["down", "enter", "space", "-", "enter"] { tab.press(key) }
  expect tab.value(editor()) == "To station -loaded"
  tab.press("enter")
  expect shown_in(tab, "New order in Charging") == "To station -loaded"
}

test "a state or a flag can be added while it's typed in a cell" {
  tab = open_tab("/")
  fill(tab, "Obstacle in Charging", "Awaria +błąd")
  expect tab.count(css("tbody tr")) == 9
  tab.click("Add it as a state")
  tab.click("Add it as a flag")
  tab.press("enter")
  expect shown_in(tab, "Obstacle in Charging") == "Awaria +błąd"
  expect shown_in(tab, "Arrived in Awaria") == "unhandled"
  expect problems(tab).has("No way back from Awaria")
}

test "a key that still goes to the cell adds to what was typed" {
  tab = open_tab("/")
  tab.press_in("Arrived in Idle", "s")
  tab.press_in("Arrived in Idle", "t")
  expect tab.value(editor()) == "st"
}

test "Tab doesn't lead out of the editor, to where a key would drop its text" {
  tab = open_tab("/")
  type_in(tab, "Arrived in Idle", "if low: Halted; else Nowhere")
  for key in ["tab", "tab", "tab"] { tab.press(key) }
  expect tab.is_focused(editor())
}

test "a space or a Backspace that still goes to the cell doesn't drop the text or blank the cell" {
  tab = open_tab("/")
  for key in ["s", "space", "backspace"] { tab.press_in("Arrived in Idle", key) }
  expect shown_in(tab, "Arrived in Idle") == "ignore" and tab.value(editor()).starts_with("s")
}

fn expect_still_editing(tab: BrowserTab, typed: Str) {
  expect tab.value(editor()).starts_with(typed) and tab.is_disabled("Undo")
}

test "until a cell is kept or canceled, nothing drops its text or changes the table" {
  set_time_limit(120s)
  typed = "if low: Halted; else Nowhere"
  tab = open_tab("/")
  type_in(tab, "Arrived in Idle", typed)
  for step in ["tab", "tab", "tab", "shift+tab", "click", "tab", "shift+tab", "shift+tab", "tab"] {
    if step == "click" { click_outside(tab) } else { tab.press(step) }
    expect tab.count(css(".editor :focus")) == 1
    expect_still_editing(tab, typed)
  }

  for key in "enter f2 delete backspace up down left right home end ctrl+z x space".split(' ') {
    tab.press_in("Arrived in Idle", key)
    expect_still_editing(tab, typed)
  }

  expect tab.value(editor()) == "{typed}x "
}
