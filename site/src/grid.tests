import json
import test_tabs { BrowserTab, css, open_tab }
import ./rules/chart_file { ChartFile, SavedEvent, SavedRule }

with test_tabs

// The robot goes from the last row up to the first, and from the last column back to the first.
// Every event lists the first `limit` states as well as its own, which makes the headings taller.
fn open_staircase(state: Str, limit: Int) -> BrowserTab {
  states = List.filled_by(15, n => "{state}{n}")
  events =
    List.filled_by(14, n => SavedEvent { name: "E{n}", only_in: [states[n + 1]] + states[..limit] })
  var cells = Map<Text, Map<Text, Text>>()
  for n, event in events {
    cells.get_or_insert(states[n + 1], Map())[event.name] = states[n]
  }

  rules: List<SavedRule> = [SavedRule { never_in: [states[0]] }]
  (start, idle) = (states[14], states[0])
  file = ChartFile { title: "", states, start, idle, flags: [], events, rules, cells }
  tab = open_tab("/")
  tab.store(:unsent, "table", json.encode(file))
  tab
}

fn is_clear_of_headings(tab: BrowserTab, target: Str) -> Bool {
  (corner, box) = (tab.bounding_box(css(".corner")), tab.bounding_box(target))
  box.x + 1.0 >= corner.x + corner.width and box.y + 1.0 >= corner.y + corner.height
}

test "a replay's step isn't hidden behind a long state name" {
  tab = open_staircase("Jazda do regału wysokiego ", 0)
  tab.click(css("#frame-1 button"))
  tab.click(css("#frame-9 button"))
  expect is_clear_of_headings(tab, css(".marker[data-stage=current]"))
}

test "a cell that's replayed or moved to is in view, however large the headings are" {
  set_time_limit(120s)
  (state, limit) = each(("S", 0), ("Jazda do regału wysokiego ", 0), ("Strefa ", 9))
  tab = open_staircase(state, limit)
  for step in [1, 9, 13] {
    tab.click(css("#frame-{step} button"))
    expect is_clear_of_headings(tab, css("td:has(.marker[data-stage=current])"))
  }

  tab.click("E13 in {state}14")
  for _ in 0..12 {
    for key in ["up", "left"] { tab.press(key) }
    expect is_clear_of_headings(tab, css(".tile:focus"))
  }
}
