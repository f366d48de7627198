import test_tabs { BrowserTab, css, open_blank_tab, open_tab }
import ./helpers { example, load_table, loaded_charge, run_log, steps }
import ./rules/chart_file { ChartFile, SavedEvent, SavedRule }

with test_tabs

// The robot goes from the last row up to the first, and from the last column back to the first.
// Every event lists the first `limit` states as well as its own, which makes the headings taller.
fn open_staircase(state: Str, limit: Int) -> BrowserTab {
  states = List.filled_by(15, n => "{state}{n}")
  events =
    List.filled_by(14, n => SavedEvent { name: "E{n}", only_in: [states[n + 1]] + states[..limit] })
  var cells = Map<Text, Map<Text, Text>>()
  for n, event in events {
    cells.get_or_insert(states[n + 1], Map())[event.name] = states[n]
  }

  rules: List<SavedRule> = [SavedRule { never_in: [states[0]] }]
  (start, idle) = (states[14], states[0])
  tab = open_tab("/")
  load_table(tab, ChartFile { title: "", states, start, idle, flags: [], events, rules, cells })
  tab
}

fn is_clear_of_headings(tab: BrowserTab, target: Str) -> Bool {
  (corner, box) = (tab.bounding_box(css(".corner")), tab.bounding_box(target))
  box.x + 1.0 >= corner.x + corner.width and box.y + 1.0 >= corner.y + corner.height
}

test "a replay's step isn't hidden behind a long state name" {
  tab = open_staircase("Jazda do regału wysokiego ", 0)
  tab.click(css("#frame-1 button"))
  tab.click(css("#frame-9 button"))
  expect is_clear_of_headings(tab, css(".marker[data-stage=current]"))
}

test "a cell that's replayed or moved to is in view, however large the headings are" {
  set_time_limit(120s)
  (state, limit) = each(("S", 0), ("Jazda do regału wysokiego ", 0), ("Strefa ", 9))
  tab = open_staircase(state, limit)
  for step in [1, 9, 13] {
    tab.click(css("#frame-{step} button"))
    expect is_clear_of_headings(tab, css("td:has(.marker[data-stage=current])"))
  }

  tab.click("E13 in {state}14")
  for _ in 0..12 {
    for key in ["up", "left"] { tab.press(key) }
    expect is_clear_of_headings(tab, css(".tile:focus"))
  }
}

// A narrow screen is a touch screen.
fn open_on(width: Int, height: Int, file: ChartFile) -> BrowserTab {
  tab = open_blank_tab()
  if width < 600 { tab.add_touch_screen() }
  tab.resize(width, height)
  tab.visit("/")
  load_table(tab, file)
  tab
}

// The example with more states, and an event that can happen in every state but Charging.
fn with_gates(count: Int) -> ChartFile {
  var file = example()
  file.states.extend(List.filled_by(count, n => "Waiting at gate {n + 1}"))
  only_in = file.states.filter(state => state != "Charging")
  file.events.push(SavedEvent { name: "Bump", only_in })
  file
}

// Whether it's under the headings, and above the foot of both the grid and the window.
fn is_seen(tab: BrowserTab, box: test_tabs.BoundingBox, window_height: Int) -> Bool {
  (corner, grid) = (tab.bounding_box(css(".corner")), tab.bounding_box(css(".sheet")))
  box.y + 1.0 >= max(corner.y + corner.height, 0.0)
    and box.y + box.height - 1.0 <= min(grid.y + grid.height, F64(window_height))
}

fn rows_seen(tab: BrowserTab, window_height: Int) -> Int {
  tab.bounding_boxes(css("tbody tr")).count(row => is_seen(tab, row, window_height))
}

test "a limit of 24 states leaves rows to see and click, and its form has all of it" {
  tab = open_on(1366, 650, with_gates(16))
  expect tab.count(css(".player")) == 1 and rows_seen(tab, 650) >= 2
  expect tab.bounding_box(css(".app")).height == 650.0
  for cell in ["Arrived in Idle", "Arrived in To shelf"] {
    tab.click(cell)
    expect tab.attribute(cell, "aria-current") == "true"
  }

  tab.click("Edit event Bump")
  expect tab.count(css(`dialog [aria-label^="Remove: "]`)) == 24
}

test "a log's drive on a small screen shows its step's cell, and all of it can be reached" {
  (width, height) = each((360, 640), (911, 430))
  tab = open_on(width, height, example())
  tab.click("Test drive")
  run_log(tab, loaded_charge)
  cell = css("td:has(.marker[data-stage=current])")
  expect tab.texts(css(".marker[data-stage=current]")) == ["7"] and rows_seen(tab, height) >= 2
  expect is_seen(tab, tab.bounding_box(cell), height) and is_clear_of_headings(tab, cell)
  warning = tab.bounding_box(css(".telling strong"))
  expect warning.y >= 0.0 and warning.y + warning.height - 1.0 <= F64(height)
  for button in ["Step back", "Step forward", "Send Path clear"] { tab.click(button) }
  expect steps(tab)[7] == "8 Path clear"
  for button in ["Start over", "Close the replay"] { tab.click(button) }
}

// It has all that makes the headings or the replay tall: long limits and names, many events to
// send, and many rules with long titles, which are all broken at once.
fn crowded() -> ChartFile {
  var file = with_gates(40)
  file.events.push(SavedEvent { name: "The bin on the top shelf has been left half way out" })
  file.events.extend(List.filled_by(12, n => SavedEvent { name: "Sensor {n}", only_if: "loaded" }))
  file.rules.extend(List.filled(8, SavedRule { never_in: file.states[1..] }))
  file
}

// An ordinary row is one like To shelf's, whose cells have a line each.
fn expect_room_for_two_rows(tab: BrowserTab, window_height: Int) {
  (corner, grid) = (tab.bounding_box(css(".corner")), tab.bounding_box(css(".sheet")))
  row = tab.bounding_box(css("tbody tr:nth-child(2)"))
  expect corner.height + 2.0 * row.height <= min(grid.height, F64(window_height))
  if tab.is_visible(css(".player")) {
    expect tab.bounding_box(css(".player")).y + 1.0 >= grid.y + grid.height
  }

  expect not tab.overflows_horizontally(css("html"))
}

test "on any screen, with any table and any replay, the grid has room for two rows" {
  set_time_limit(180s)
  (width, height) = each((360, 430), (360, 640), (900, 430), (911, 430), (1366, 650))
  tab = open_on(width, height, if each(true, false) { crowded() } else { example() })
  expect_room_for_two_rows(tab, height)
  tab.click("Test drive")
  for log in [
    loaded_charge,
    "Obstacle / New order / Arrived / Battery low",
    "Arrived / New order / Charged",
  ] {
    run_log(tab, log)
    expect_room_for_two_rows(tab, height)
    tab.click(css(".frames li:last-child button"))
    expect_room_for_two_rows(tab, height)
    expect is_seen(tab, tab.bounding_box(css("td:has(.marker[data-stage=current])")), height)
  }

  tab.click("Close the replay")
  expect_room_for_two_rows(tab, height)
}
