import test_tabs { BrowserTab, css, open_tab }
import ./helpers { finish_example, problems, shown_in }

with test_tabs

test "the selected cell is explained, and a blank one can be replayed or ignored" {
  tab = open_tab("/")
  tab.click("Charged in Idle")
  expect tab.texts(css(".selection")) == ["Charged in Idle is blank, but it can't occur."]
  tab.click("New order in Charging")
  expect tab.texts(css(".selection")) == ["New order in Charging is blank, and it can occur."]
  tab.click("Show how")
  expect tab.texts(css(".frame strong")) == ["Idle", "To dock", "Charging", "unhandled"]
  tab.click("Ignore the event")
  expect shown_in(tab, "New order in Charging") == "ignore" and problems(tab).size == 3
}

fn legend(tab: BrowserTab) -> List<Text> { tab.texts(css(".legend span:has(.swatch)")) }

// Whether each part of the legend lies within the toolbar's box for it, which hides what doesn't.
fn is_legend_whole(tab: BrowserTab) -> Bool {
  room = tab.bounding_box(css(".about"))
  tab.bounding_boxes(css(".legend span")).all(part => {
    part.x >= room.x
      and part.y >= room.y
      and part.x + part.width <= room.x + room.width + 0.5
      and part.y + part.height <= room.y + room.height + 0.5
  })
}

test "the whole legend can be read on a phone" {
  tab = open_tab("/")
  tab.resize(390, 800)
  expect legend(tab) == ["Blank, and can occur", "Not reached so far", "Can't occur"]
  expect is_legend_whole(tab) and not tab.overflows_horizontally(css("html"))
}

test "at any width the legend is whole, and picking a cell doesn't move the grid" {
  set_time_limit(120s)
  tab = open_tab("/")
  for is_finished in [false, true] {
    if is_finished { finish_example(tab) }
    for width in [320, 390, 640, 901, 1100, 1280] {
      tab.resize(width, 800)
      tab.reload()
      expect legend(tab).has("Not reached so far") == not is_finished
      expect is_legend_whole(tab) and not tab.overflows_horizontally(css("html"))

      // Otherwise the second click of a double click would land on another cell.
      height = tab.bounding_box(css(".toolbar")).height
      tab.click("Battery low in Lifting")
      expect tab.bounding_box(css(".toolbar")).height == height
    }
  }
}
