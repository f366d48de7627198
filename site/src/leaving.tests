import test_tabs { BrowserTab, css, open_tab }
import ./helpers { click_beside, type_in }

with test_tabs

// Each place that work can be in, short of the browser's copy.
type Place = title | cell | state | event | flag | rule | full_storage | erased_storage

fn begin(tab: BrowserTab, place: Place) {
  match place {
    :title => tab.type("Title of the table", "Alejka 7")
    :cell => type_in(tab, "Arrived in Idle", "if low: Halted; else Idle")
    :state | :event | :flag | :rule => {
      if place is :flag { tab.click("Flags") }
      if place is :rule { tab.click("Rules") }
      tab.click(if place is :event { "Add an event" } else { "Add a {place.name}" })
      if place is :rule { tab.click("low: Set") }
      tab.type(if place is :rule { "Why (optional)" } else { "Name" }, "new {place.name}")
      click_beside(tab, css("dialog"))
    }
    :full_storage => {
      tab.set_storage_full(true)
      tab.press_in("Obstacle in Idle", "delete")
      tab.set_storage_full(false)
    }
    :erased_storage => {
      tab.press_in("Obstacle in Idle", "delete")
      tab.store(:unsent, "table", none)
    }
  }
}

fn finish(tab: BrowserTab, place: Place) {
  match place {
    :title | :cell => tab.press("enter")
    :state | :event | :flag | :rule => tab.click("Save")
    :full_storage | :erased_storage => tab.press_in("Path clear in Idle", "delete")
  }
}

fn asks_before_reload(tab: BrowserTab) -> Bool {
  before = tab.browser_messages().size
  tab.reload()
  tab.browser_messages().size > before
}

test "the page asks before it's left just while there's work that the browser doesn't have" {
  set_time_limit(180s)
  tab = open_tab("/")
  for place in Place.all {
    begin(tab, place)
    expect (place, asks_before_reload(tab)) == (place, true)
    begin(tab, place)
    finish(tab, place)
    expect (place, asks_before_reload(tab)) == (place, false)
  }
}

test "a reload doesn't silently drop edits that the browser had no room for" {
  tab = open_tab("/")
  tab.set_storage_full(true)
  tab.press_in("Arrived in Idle", "delete")
  tab.reload()
  expect tab.browser_messages() == ["Leave site?"]
}
