// What a test drive lets you send, and which steps it keeps.
import test_tabs { BrowserTab, css, open_tab }
import ./helpers { fill, run, states, steps }

with test_tabs

const stuck = "Fill in the cell, or step back, to go on."

type Way = by_hand | from_log | from_problem

fn stuck_in_lifting(way: Way) -> BrowserTab {
  tab = open_tab("/")
  match way {
    :by_hand => {
      tab.click("Test drive")
      for event in ["New order", "Arrived", "Battery low"] { tab.click("Send {event}") }
    }
    :from_log => {
      tab.click("Test drive")
      run(tab, "New order / Arrived / Battery low")
    }
    :from_problem => {
      tab.click("Replay Battery low in Lifting")
      tab.click(css("#frame-3 button"))
      expect not tab.is_visible(stuck)
      tab.click("Drive from here")
    }
  }

  tab
}

test "nothing can be sent at an unhandled step, but it can after a step back" {
  tab = stuck_in_lifting(each(Way.all))
  expect steps(tab) == ["1 New order", "2 Arrived", "3 Battery low"]
  expect tab.count(css(".sending button:disabled")) == 7 and tab.is_visible(stuck)
  tab.click("Step back")
  expect not tab.is_visible(stuck)
  tab.click("Send Lift done")
  expect steps(tab) == ["1 New order", "2 Arrived", "3 Lift done"]
}

test "a drive goes on from an unhandled step once its cell is filled in" {
  tab = stuck_in_lifting(each(Way.all))
  fill(tab, "Battery low in Lifting", "stay +low")
  expect not tab.is_visible(stuck)
  tab.click("Send Lift done")
  expect steps(tab)[2..] == ["3 Battery low", "4 Lift done"] and states(tab)[3] == "To station"
  expect tab.texts(css("#frame-4 .flags span")) == ["loaded", "low"]
}
