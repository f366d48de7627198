import json
import test_tabs { BrowserTab, css, open_tab }
import ./helpers { fill, shown_in }
import ./rules/chart_file { SavedEvent, SavedRule }

with test_tabs

// Each of 40 states can have any of the 256 sets of flags. Event 0 moves on to the next state, two
// events set and clear each flag, and the last event is left blank.
fn largest() -> ChartFile {
  states = List.filled_by(40, n => "S{n}")
  flags = List.filled_by(8, n => "f{n}")
  changes = flags.flat_map(flag => ["+{flag}", "-{flag}"])
  var cells = Map<Text, Map<Text, Text>>()
  for at, state in states {
    var row = Map.of(changes, change => ("Do {change}", "stay {change}"))
    row["Next"] = states[(at + 1) % 40]
    cells[state] = row
  }

  events =
    (["Next"] + changes.map(change => "Do {change}") + ["Blank"]).map(name => SavedEvent { name })
  rules: List<SavedRule> = [SavedRule { never_in: ["S39"], when: flags.join(" and ") }]
  ChartFile { title: "Large", states, start: "S0", idle: "S0", flags, events, rules, cells }
}

test "a large table with every flag in use is explored in full" {
  set_time_limit(120s)
  tab = open_tab("/")
  tab.store(:unsent, "table", json.encode(largest()))
  tab.reload()
  expect tab.has_text(css(".explored:first-child"), "Explored 10,240 reachable")
  expect tab.texts(css(".count")) == ["41"] and tab.texts(css(".problem .length"))[0] == "47 events"
  fill(tab, "Blank in S0", "S39 +f0")
  expect tab.texts(css(".count")) == ["40"] and tab.texts(css(".problem .length"))[0] == "8 events"
}

fn titled(title: Str) -> Text { json.encode(chart_file.of(Chart(title))) }

test "a tab that missed another's save doesn't write over it" {
  tab = open_tab("/")
  tab.store(:unsent, "table", titled("A day's work"), is_heard: false)
  tab.press_in("Arrived in Idle", "delete")
  expect tab.stored(:unsent, "table") == titled("A day's work")
}

test "a table stays on the screen when the browser's copy is erased" {
  tab = open_tab("/")
  tab.press_in("Arrived in Idle", "delete")
  tab.store(:unsent, "table", none)
  expect shown_in(tab, "Arrived in Idle") == "unhandled"
}
