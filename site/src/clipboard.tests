import test_tabs { BrowserTab, css, open_tab }
import ./helpers { example, rename, shown_in, store_table }
import ./rules/chart_file { ChartFile }

with test_tabs

test "a block from a spreadsheet goes in as one step, and its empty cells are blank" {
  tab = open_tab("/")
  tab.click("Obstacle in To dock")
  tab.paste("Obstacle in To dock", "halted\tstay +low\r\n\tIdle\r\n")
  cells = [
    "Obstacle in To dock",
    "Path clear in To dock",
    "Obstacle in Charging",
    "Path clear in Charging",
  ]
  expect cells.map(cell => shown_in(tab, cell)) == ["Halted", "stay +low", "unhandled", "Idle"]
  tab.click("Undo")
  expect tab.is_disabled("Undo")
}

test "a paste that doesn't fit, or has one bad cell, changes nothing" {
  tab = open_tab("/")
  tab.click("Obstacle in To dock")
  tab.paste("Obstacle in To dock", "Idle\tIdle\tIdle")
  expect tab.has_text(css(".toasts"), "It runs past the edge of the table.")
  tab.paste("Obstacle in To dock", "Idle\nIdel")
  expect tab.has_text(css(".toasts"), "Obstacle in Charging: There's no state called “Idel”.")
  expect tab.is_disabled("Undo")
}

test "a cell can be copied to another, even if it's blank" {
  tab = open_tab("/")
  for (from, expected) in [
    ("Battery low in Idle", "To dock +low"),
    ("Charged in Idle", "unhandled"),
  ] {
    tab.press_in(from, "ctrl+c")
    tab.click("Arrived in Idle")
    tab.paste("Arrived in Idle", tab.copied() else "")
    expect shown_in(tab, "Arrived in Idle") == expected
    tab.press("down")
  }
}

test "a copied cell is pasted as it was, even if a spreadsheet gives its text a meaning" {
  tab = open_tab("/")
  var old_name = "Halted"
  for name in ["\"Waiting\"", "\"Stop", "'=A1", "=A1"] {
    rename(tab, "state {old_name}", name)
    old_name = name
    tab.press_in("Arrived in Idle", "delete")
    tab.press_in("Obstacle in Lifting", "ctrl+c")
    tab.paste("Arrived in Idle", tab.copied() else "")
    expect shown_in(tab, "Arrived in Idle") == name
  }
}

test "a paste goes in at a cell that was reached by Tab" {
  tab = open_tab("/")
  tab.focus("Edit state Idle")
  tab.press("tab")
  expect tab.is_focused("New order in Idle")
  tab.paste(css(":focus"), "Waiting")
  expect shown_in(tab, "New order in Idle") == "Waiting"
  tab.click("Undo")
  expect shown_in(tab, "New order in Idle") == "To shelf" and tab.is_disabled("Undo")
}

type Approach = click | arrow | right_click | abandoned_click | screen_reader | left_by_other_tab

fn bring_focus(tab: BrowserTab, approach: Approach) {
  cell = "Arrived in To shelf"
  match approach {
    :click => tab.click(cell)
    :arrow => tab.press_in("Arrived in Idle", "down")
    :right_click => tab.right_click(cell)
    :abandoned_click => tab.drag(cell, css(".corner"))
    :screen_reader => tab.focus(cell)
    :left_by_other_tab => {
      tab.click(cell)
      store_table(tab, ChartFile { ..example(), title: "Aisle 13" })
    }
  }

  expect tab.is_focused(cell)
}

test "a paste changes the cell that has the focus and no other, however the focus got there" {
  set_time_limit(120s)
  tab = open_tab("/")
  before = tab.texts(css(".tile"))
  var expected = copy before
  expected[8] = "Lifting -low"
  for approach in Approach.all {
    for is_another_selected in [true, false] {
      tab.reload()
      if is_another_selected { tab.click("Obstacle in Idle") }
      bring_focus(tab, approach)
      tab.paste(css(":focus"), "Lifting -low")
      expect tab.texts(css(".tile")) == expected
      expect tab.texts(css(".selection strong")) == ["Arrived in To shelf"]
      tab.click("Undo")
      expect tab.texts(css(".tile")) == before
    }
  }
}

test "while no cell has the focus, a paste goes in at the selected one, if there is one" {
  tab = open_tab("/")
  tab.paste("Edit state Idle", "Waiting")
  expect tab.is_disabled("Undo")
  tab.click("Obstacle in Idle")
  tab.paste("Test drive", "Waiting")
  expect shown_in(tab, "Obstacle in Idle") == "Waiting"
}
