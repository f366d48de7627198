import test_tabs { BrowserTab, css, open_blank_tab, open_tab, role }
import ../helpers { click_beside, delete, open_rule_form, problems, rename, sequences, shown_in }

with test_tabs

test "a renamed state is renamed everywhere, and every problem stays as it was" {
  tab = open_tab("/")
  before = sequences(tab)
  for (from, to) in [("Charging", "Ładowanie"), ("To dock", "Do doku")] {
    rename(tab, "state {from}", to)
    expect not tab.screen().contains(from) and tab.screen().contains(to)
  }

  expect shown_in(tab, "Arrived in Do doku") == "Ładowanie"
  expect shown_in(tab, "Path clear in Waiting")
    == "if low: Do doku; if loaded: To station; else To shelf"
  expect tab.is_visible("only in Ładowanie") and problems(tab)[0] == "Ładowanie while loaded"
  expect sequences(tab) == before
}

test "a name that's taken is refused, and nothing else in the form is saved" {
  tab = open_tab("/")
  tab.click("Edit state Halted")
  tab.type("Name", "waiting")
  tab.click("The robot starts here")
  tab.click("Save")
  expect tab.texts(css("dialog [role=alert]")) == ["There's already one called “Waiting”."]
  tab.click("Cancel")
  expect tab.is_disabled("Undo")
}

test "a new state isn't reached until the robot starts there" {
  tab = open_tab("/")
  tab.click("Add a state")
  tab.type("Name", "Booting")
  tab.press("enter")
  expect tab.texts(css("th.unreached strong")) == ["Booting"] and problems(tab).size == 4
  tab.click("Edit state Booting")
  tab.click("The robot starts here")
  tab.click("Save")
  expect problems(tab)[0] == "No way back from Booting"
    and sequences(tab)[0] == "It's so from the start."
  expect problems(tab).size == 6 and tab.count(css("th.unreached")) == 9
}

test "the way back is to whichever state is idle" {
  tab = open_tab("/")
  tab.click("Edit state Halted")
  tab.click("This is idle, which it must always be able to get back to")
  tab.click("Save")
  expect tab.texts(css(".tags small")) == ["start", "idle", "breaks a rule"]
  expect tab.texts(css("tbody tr:nth-child(7) .tags")) == ["idle"]
  expect problems(tab)
    == ["Charging while loaded", "Battery low in Lifting", "New order in Charging"]
}

test "deleting a state says what else it changes" {
  tab = open_tab("/")
  tab.click("Edit state Idle")
  expect tab.is_disabled("Delete")
  tab.click("Cancel")
  tab.click("Edit state Charging")
  expect tab.is_visible(
    "Deleting it would also blank 1 cell that names it, and remove 1 rule, and let 1 event happen in any state."
  )
  tab.click("Delete")
  expect shown_in(tab, "Arrived in To dock") == "unhandled"
    and shown_in(tab, "Charged in Idle") == "unhandled"
  tab.click("Undo")
  expect problems(tab).size == 4
}

test "a new event is unhandled just where it can happen" {
  tab = open_tab("/")
  tab.click("Add an event")
  tab.type("Name", "Bin dropped")
  for state in ["To dock", "To shelf"] {
    tab.type("It can only happen in", state)
    tab.click(role(:option, state))
  }

  tab.click("Name")
  tab.click("loaded: Set")
  tab.click("low: Set")
  tab.click("Save")
  expect tab.is_visible("only in To shelf or To dock, if loaded and low")
  expect problems(tab)[4..] == ["Bin dropped in To dock"]
  tab.click("Replay Bin dropped in To dock")
  delete(tab, "event Bin dropped")
  expect problems(tab).size == 4 and tab.count(css(".marker")) == 0
}

test "a state that's typed but not picked doesn't turn into any state" {
  tab = open_tab("/")
  tab.click("Edit event Obstacle")
  tab.type("It can only happen in", "Hlated")
  tab.press_in("Name", "enter")
  expect tab.is_visible("Pick “Hlated” from the list of states, or erase it.")
  tab.click("Cancel")
  open_rule_form(tab)
  tab.click("loaded: Set")
  tab.type("The robot must never be in", "Halted")
  tab.click("Save")
  expect tab.is_visible("Pick “Halted” from the list of states, or erase it.")
  tab.type("The robot must never be in", "Hal")
  tab.click(role(:option, "Halted"))
  tab.click("Save")
  expect tab.texts(css(".item strong"))[2] == "Halted while loaded"
}

test "a click beside a form doesn't throw away what's in it" {
  tab = open_tab("/")
  tab.click("Add an event")
  tab.type("Name", "Bin dropped")
  click_beside(tab, css("dialog"))
  expect tab.count(role(:dialog)) == 1 and tab.value("Name") == "Bin dropped"
}

fn is_inside_dialog(tab: BrowserTab, target: Str) -> Bool {
  (dialog, box) = (tab.bounding_box(css("dialog")), tab.bounding_box(target))
  dialog.x <= box.x
    and box.x + box.width <= dialog.x + dialog.width
    and dialog.y <= box.y
    and box.y + box.height <= dialog.y + dialog.height
}

test "on a phone, a rule's form keeps its buttons and its refusal in view" {
  (width, height) = each((375, 740), (320, 480))
  tab = open_blank_tab()
  tab.add_touch_screen()
  tab.resize(width, height)
  tab.visit("/")
  open_rule_form(tab)
  tab.click("Save")
  expect is_inside_dialog(tab, role(:alert)) and is_inside_dialog(tab, "Save")
  tab.type("The robot must never be in", "Idle")
  tab.click(role(:option, "Idle"))
  tab.press_in("Why (optional)", "enter")
  expect tab.texts(css(".item .status"))[2] == "Broken from the start"
  tab.click("Edit rule Idle")
  dialog = tab.bounding_box(css("dialog"))
  expect dialog.y >= 0.0 and dialog.y + dialog.height <= F64(height)
  for button in ["Delete", "Cancel", "Save"] { expect is_inside_dialog(tab, button) }
  tab.focus("Why (optional)")
  expect is_inside_dialog(tab, "Why (optional)")
  expect not tab.bounding_box("Why (optional)").overlaps(tab.bounding_box(css("dialog footer")))
}
