import json
import test_tabs { BrowserTab, css, open_tab, role }
import ./helpers { example, fill, open_file, shown_in }

with test_tabs

fn damaged(from: Str, to: Str) -> Text { json.encode(example()).replace(from, to) }

fn offered(tab: BrowserTab) -> List<Text> {
  before = tab.downloads().size
  for place in 1..=tab.count(css(".unreadable")) {
    tab.click(css(".unreadable:nth-of-type({place}) button", text: "Download it"))
  }

  tab.downloads()[before..].map(file => file.text()).sorted()
}

test "saved text that can't be read is offered whole, whatever is done next" {
  text = each(damaged(`"idle":`, `"rest":`), damaged("Idle -low", "Żadna"), "\{\"title\": \"Cut")
  tab = open_tab("/")
  tab.store(:unsent, "table", text)
  if each(true, false) { tab.reload() }
  expect offered(tab) == [text]
  tab.press_in("Arrived in Idle", "delete")
  expect offered(tab) == [text]
  tab.click("Undo")
  tab.reload()
  expect offered(tab) == [text]
}

test "each text that can't be read is kept until it's discarded, which leaves the table alone" {
  tab = open_tab("/")
  for (text, cell) in [("first", "Arrived in Idle"), ("second", "Obstacle in Idle")] {
    tab.store(:unsent, "table", text)
    tab.press_in(cell, "delete")
  }

  for (answer, left) in [("Cancel", 2), ("Discard", 1), ("Discard", 0)] {
    tab.click(css(".unreadable:first-of-type button", text: "Discard it"))
    tab.click(answer)
    tab.reload()
    expect offered(tab).join(" ") == ["", "second", "first second"][left]
  }

  expect shown_in(tab, "Obstacle in Idle") == "unhandled"
}

test "a saved table that can't be opened isn't mistaken for the example" {
  tab = open_tab("/")
  fill(tab, "New order in Charging", "Halted")
  tab.store(
    :unsent,
    "table",
    (tab.stored(:unsent, "table") else "").replace(`"start":"Idle"`, `"start":"Gone"`),
  )
  tab.reload()
  expect tab.is_visible(
    "A table that this browser had saved can't be read, so it isn't the one shown here."
  )
}

test "a table that was saved with a name that's now refused can be mended, even after an edit" {
  tab = open_tab("/")
  fill(tab, "New order in Charging", "ignore")
  saved = (tab.stored(:unsent, "table") else "").replace("Halted", "\u{200b}")
  tab.store(:unsent, "table", saved)
  tab.reload()
  tab.press_in("Arrived in Idle", "delete")
  expect tab.has_text(role(:alert), "won't do. Type a name.")
  tab.click("Download it")
  open_file(tab, tab.downloads()[0].text().replace("\u{200b}", "Stopped"))
  tab.click("Replace")
  expect shown_in(tab, "New order in Charging") == "ignore"
  expect shown_in(tab, "Obstacle in Lifting") == "Stopped"
}
