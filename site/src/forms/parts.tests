// Picking states and events in a form by typing their names.
import test_tabs { BrowserTab, css, open_tab, role }
import unicode
import ../helpers { finish_example, load_table, open_rule_form, pick, problems, rename, sequences }
import ../rules/chart_file { ChartFile, SavedEvent }

with test_tabs

const rule_states = "The robot must never be in"
const event_states = "It can only happen in"

fn offered(tab: BrowserTab) -> List<Text> { tab.texts(role(:option)) }

test "Loading doesn't pick Unloading, though a part of it finds both" {
  tab = open_tab("/")
  finish_example(tab)
  rename(tab, "state Charging", "Loading")
  open_rule_form(tab)
  tab.click("loaded: Not set")
  pick(tab, rule_states, "Loading")
  tab.press_in("Why (optional)", "enter")
  expect tab.texts(css(".item strong"))[2] == "Loading while not loaded"
  expect tab.texts(css(".item .status"))[2] == "Broken in 2 events"
  tab.click("Add a rule")
  tab.type(rule_states, "load")
  expect offered(tab) == ["Unloading", "Loading"]
  tab.reload()
  expect problems(tab)[0] == "Loading while not loaded"
    and sequences(tab)[0] == "Battery low → Arrived"
}

test "ładowanie limits an event to Ładowanie, and not to Rozładowanie" {
  tab = open_tab("/")
  rename(tab, "state Unloading", "Rozładowanie")
  rename(tab, "state Charging", "Ładowanie")
  tab.click("Add an event")
  tab.type("Name", "Unplugged")
  pick(tab, event_states, "ładowanie")
  tab.press_in("Name", "enter")
  expect tab.texts(css("th[scope=col]:last-child small")) == ["only in Ładowanie"]
  expect problems(tab)[4..] == ["Unplugged in Ładowanie"]
  expect sequences(tab)[4..] == ["Battery low → Arrived → Unplugged"]
}

test "Obstacle doesn't pick Obstacle gone, under After or Until" {
  field = each("After", "Until")
  tab = open_tab("/")
  rename(tab, "event Arrived", "Obstacle gone")
  open_rule_form(tab)
  tab.click("loaded: Set")
  pick(tab, field, "Obstacle")
  expect tab.is_visible("Forbidden: Any state while loaded, {field.lower_ascii()} Obstacle")
}

// Each of these begins, ends or is inside another, or differs from one only in an accent.
const alike: List<Text> = ["Nie na łuk", "Na łuk 2", "Na luk", "Na łuk", "Łuk", "Na"]

// Opens the field's form, on a table whose states and events both have these names.
fn open_field(field: Str, names: [Text]) -> BrowserTab {
  events = names.map(name => SavedEvent { name })
  (start, idle) = (names[0], names[0])
  file = ChartFile {
    title: "",
    states: names,
    start,
    idle,
    flags: [],
    events,
    rules: [],
    cells: Map(),
  }

  tab = open_tab("/")
  load_table(tab, file)
  if field == event_states { tab.click("Add an event") } else { open_rule_form(tab) }
  tab
}

fn spellings(name: Str) -> List<Text> {
  [name, unicode.upper(name), "  {unicode.lower(name).replace(" ", " \u{a0} ")} "]
}

fn is_only_pick(tab: BrowserTab, name: Str) -> Bool {
  tab.count(css(`dialog [aria-label^="Remove: "]`)) == 1 and tab.is_visible("Remove: {name}")
}

test "in every field, a whole name is offered first, and Enter picks it and never another" {
  set_time_limit(180s)
  field = each(rule_states, event_states, "After", "Until")
  tab = open_field(field, if each(true, false) { alike } else { alike.reversed() })
  for name in alike.reversed() {
    for typed in spellings(name) {
      tab.type(field, typed)
      expect offered(tab).first() == name
      tab.press("enter")
      expect is_only_pick(tab, name)
      pick(tab, field, typed)
      expect is_only_pick(tab, name) and tab.value(field) == ""
      tab.press("backspace")
    }
  }
}

test "a name that's picked can still be typed to find those that contain it" {
  tab = open_field(rule_states, alike)
  pick(tab, rule_states, "Na łuk")
  tab.type(rule_states, "Na łuk")
  expect offered(tab) == ["Na łuk (already picked)", "Nie na łuk", "Na łuk 2", "Na luk"]
  tab.click(role(:option, "Na łuk 2"))
  expect tab.is_visible("Forbidden: Na łuk 2 or Na łuk")
}
