// Playing a replay, and the path that it draws on the grid.
import test_tabs { BrowserTab, css, open_tab, wait }
import ./helpers { flags_at, robot_row, send, sentence, type_in }

with test_tabs

// Draws the track that's on the screen as text, with a line for each row and a letter for each
// square. The first letter is for the state's name.
fn drawn_track(tab: BrowserTab, rows: Int) -> List<Text> {
  List.filled_by(
    rows,
    row => List
      .filled_by(8, column => {
        square = "tbody tr:nth-child({row + 1}) > :nth-child({column + 1})"
        sides = ["left", "right", "up", "down"].filter(
          side => tab.count(css("{square} [data-side={side}]")) > 0
        )
        Text(match sides.join(" ") {
          "" => "·"
          "left" => "╴"
          "right" => "╶"
          "left right" => "─"
          "up down" => "│"
          "left down" => "┐"
          "left up" => "┘"
          "right up" => "└"
          "right down" => "┌"
          else => "?"
        })
      })
      .join(""),
  )
}

test "the page opens on the first problem, with its whole path drawn" {
  tab = open_tab("/")
  expect drawn_track(tab, 9) == [
    "╶┐······", "·└┐·····", "··└┐····", "···└──┐·", "······│·", "······└┐", "·······│", "··┌────┘",
    "╶─┘·····",
  ]
  expect tab.texts(css("#cell-3-3 .marker")) == ["4"]
    and tab.texts(css("#cell-7-1 .marker")) == ["7"]
  expect tab.texts(css(".frame strong"))
    == ["Idle", "To shelf", "Lifting", "To station", "To station", "Waiting", "To dock", "Charging"]
  expect flags_at(tab, 3) == ["loaded"]
  expect flags_at(tab, 4) == ["loaded", "low"]
  expect robot_row(tab) == ["Charging"]
}

test "a problem plays from the start, and stops in its blank cell" {
  tab = open_tab("/")
  tab.click("Replay Battery low in Lifting")
  expect sentence(tab) == "The robot starts in Idle, with no flags set."
    and robot_row(tab) == ["Idle"]
  wait(1s)
  expect sentence(tab) == "New order takes the robot from Idle to To shelf."
  expect tab.texts(css(".marker[data-stage=current]")) == ["1"]
  expect tab.texts(css(".marker[data-stage=ahead]")) == ["2", "3"]
  wait(5s)
  expect sentence(tab) == "Battery low comes in Lifting, and the table doesn't say what to do."
  expect tab.texts(css(".frame strong")) == ["Idle", "To shelf", "Lifting", "unhandled"]
  expect drawn_track(tab, 4) == ["╶┐······", "·└┐·····", "··└─╴···", "········"]
  expect tab.is_visible("Play") and tab.is_disabled("Step forward")
}

test "a replay can be paused, stepped through and closed" {
  tab = open_tab("/")
  tab.click("Play")
  wait(2s)
  tab.click("Pause")
  wait(5s)
  expect robot_row(tab) == ["Lifting"]
  tab.click("Step forward")
  expect sentence(tab) == "Lift done takes the robot from Lifting to To station, and sets loaded."
  tab.click(css("#frame-5 button"))
  tab.click("Step back")
  expect sentence(tab) == "Battery low leaves the robot in To station, and sets low."
  tab.click("Close the replay")
  expect tab.count(css(".marker")) == 0 and robot_row(tab) == []
}

test "choosing another problem in the middle of a replay starts that one afresh" {
  tab = open_tab("/")
  tab.click("Play")
  wait(2500ms)
  tab.click("Replay No way back from Halted")
  wait(800ms)
  expect robot_row(tab) == ["Idle"]
  wait(10s)
  expect robot_row(tab) == ["Halted"]
  expect drawn_track(tab, 7)
    == ["╶┐······", "·└┐·····", "··└┐····", "··┌┘····", "··└───┐·", "······│·", "╶─────┘·"]
}

test "the branch that a step takes is marked once it has been played" {
  tab = open_tab("/")
  expect tab.texts(css(".taken")) == ["if low: To dock"]
  tab.click(css("#frame-5 button"))
  expect tab.texts(css(".taken")) == []
  tab.click("Test drive")
  send(tab, ["New order", "Obstacle", "Path clear"])
  expect tab.texts(css(".taken")) == ["else To shelf"]
}

test "opening a cell pauses a replay" {
  tab = open_tab("/")
  tab.click("Play")
  wait(1s)
  type_in(tab, "Arrived in Idle", "stay")
  wait(5s)
  expect robot_row(tab) == ["To shelf"]
}

test "track that a later step uses again shows the step that's being played" {
  tab = open_tab("/")
  tab.click("Test drive")
  send(tab, ["New order", "Obstacle", "Path clear", "Obstacle"])
  tab.click(css("#frame-2 button"))
  expect tab.attribute(css("#cell-1-5 [data-side=down]"), "data-stage") == "current"
  expect tab.attribute(css("#cell-1-5 [data-side=right]"), "data-stage") == "ahead"
  expect tab.texts(css("#cell-1-5 .marker")) == ["2", "4"]
}

test "a cell that's used often shows three of its steps, with the current one among them" {
  tab = open_tab("/")
  tab.click("Test drive")
  for _ in 0..6 { send(tab, ["Obstacle"]) }
  expect tab.texts(css(".marker")) == ["4", "5", "6"]
  tab.click(css("#frame-2 button"))
  expect tab.texts(css(".marker")) == ["1", "2", "3"]
  expect tab.texts(css(".marker[data-stage=current]")) == ["2"]
}
