// What the page says, and doesn't say, while a table still has an unhandled event.
import test_tabs { BrowserTab, css, open_tab }
import ./helpers { add, fill, finish_example, problems, store_table }
import ./rules/chart_file
import ./rules/model { Model, Robot }

with test_tabs

// The rules' verdicts, those of them that are green, and what the list says is left to do.
fn rule_list(tab: BrowserTab) -> (List<Text>, List<Text>, List<Text>) {
  tab.click("Rules")
  (
    tab.texts(css(".item .status")),
    tab.texts(css(".item .success")),
    tab.texts(css("aside .remaining")),
  )
}

fn said_of(tab: BrowserTab, cell: Str) -> Text { tab.attribute(cell, "aria-description") else "" }

fn expect_untouched(tab: BrowserTab) {
  expect rule_list(tab)
    == (["Broken in 7 events", "Not reached so far"], [], ["2 unhandled events remain."])
  expect said_of(tab, "Battery low in To dock") == "blank, and not reached so far"
  expect said_of(tab, "Lift done in To dock") == "blank, but it can't occur"
  tab.click("Problems 4")
  expect problems(tab) == [
    "Charging while loaded",
    "No way back from Halted",
    "Battery low in Lifting",
    "New order in Charging",
  ]
}

test "the example's second rule isn't cleared, since filling in a blank can break it" {
  tab = open_tab("/")
  expect_untouched(tab)
  fill(tab, "Battery low in Lifting", "stay +low")
  expect rule_list(tab).0[1] == "Broken in 3 events"
}

test "blanking a cell doesn't make a broken rule look kept" {
  tab = open_tab("/")
  tab.click("Replay Charging while loaded")
  tab.press_in("Arrived in To dock", "delete")
  expect rule_list(tab)
    == (["Not reached so far", "Not reached so far"], [], ["2 unhandled events remain."])
  expect tab.texts(css(".player h2"))
    == ["No sequence of events shows that problem so far. 2 unhandled events remain."]
  expect tab.count(css(".mended")) == 0
  expect tab.texts(css("th.unreached strong, th.unreached small"))
    == ["Charging", "not reached so far"]
  expect tab.texts(css(".selection")) == ["Arrived in To dock is blank, and it can occur."]
  tab.click("Charged in Charging")
  expect tab.texts(css(".selection")) == ["Charged in Charging is not used so far."]
  tab.click("Undo")
  expect_untouched(tab)
}

test "a broken rule and a dead end don't make a table unfinished" {
  tab = open_tab("/")
  tab.click("Replay New order in Charging")
  finish_example(tab)
  expect problems(tab) == ["Charging while loaded", "No way back from Halted"]
  expect rule_list(tab) == (["Broken in 7 events", "Never reached"], ["Never reached"], [])
  expect said_of(tab, "Battery low in To dock") == "blank, but it can't occur"
  expect tab.texts(css(".mended h2")) == ["No sequence of events shows that problem now."]
}

test "a cell that covers only some flags leaves a table unfinished" {
  tab = open_tab("/")
  fill(tab, "Battery low in Lifting", "To dock +low")
  fill(tab, "New order in Charging", "if loaded: ignore")
  expect rule_list(tab)
    == (["Broken in 7 events", "Not reached so far"], [], ["1 unhandled event remains."])
}

test "a new state and flag are ruled out once the table is finished, though their row is blank" {
  tab = open_tab("/")
  tab.click("Flags")
  add(tab, "a state", "Service")
  add(tab, "a flag", "wet")
  expect tab.texts(css("th.unreached small")) == ["not reached so far"]
  expect tab.texts(css(".item small"))[2] == "It isn't set so far."
  finish_example(tab)
  expect tab.texts(css("th.unreached small")) == ["never reached"]
  expect tab.texts(css(".item small"))[2] == "It's never set."
}

// What the page has to say of each rule, state, flag and cell that the robot doesn't get to. It
// comes from trying to get there by filling in the table, and not from counting problems.
fn expected_words(plain: Model) -> List<Str> {
  robots = plain.distances(plain.first_robot()).keys()
  var words = List<Str>()
  for rule in plain.rules {
    if not plain.breaches(rule).is_empty() { continue }

    // A rule with events is held back by any unhandled event, even if no filling in would break it.
    could = if rule.after.is_empty() and rule.until.is_empty() {
      plain.could_reach(plain.robot_in(rule.region.states.first() else 0, rule.region.wishes))
    } else {
      plain.fewest_events().any((fault, _) => fault is :unhandled(_))
    }

    words.push(if could { "Not reached so far" } else { "Never reached" })
  }

  for state in 0..plain.cells.size {
    if robots.any(robot => robot.state == state) { continue }
    could = plain.could_reach(plain.robot_in(state, []))
    words.push(if could { "not reached so far" } else { "never reached" })
  }

  for flag in 0..plain.flags {
    if robots.any(robot => robot.flags[flag]) { continue }
    could = plain.could_reach(Robot { state: 0, flags: List.filled(plain.flags, true) })
    words.push(if could { "It isn't set so far." } else { "It's never set." })
  }

  for state, row in plain.cells {
    for event, parts in row {
      if robots.any(robot => robot.state == state and plain.events[event].covers(robot)) {
        continue
      }

      words.push(match (parts.is_empty(), plain.could_meet(state, event)) {
        (true, true) => "blank, and not reached so far"
        (true, false) => "blank, but it can't occur"
        (false, true) => "not used so far"
        (false, false) => "never used, since it can't occur"
      })
    }
  }

  words
}

fn shown_words(tab: BrowserTab, plain: Model) -> List<Text> {
  var words = rule_list(tab).0.filter(text => not text.starts_with("Broken "))
  words += tab.texts(css("th .tags small")).filter(text => text.contains("reached"))
  tab.click("Flags")
  words += tab.texts(css(".item small")).filter(text => not text.starts_with("Can be set in"))
  for state, row in plain.cells {
    for event in 0..row.size {
      said = said_of(tab, css("#tile-{state}-{event}"))
      mark = said.cut_last(';').1?.trim() else said
      if mark.contains("can't") or mark.contains("so far") { words.push(mark) }
    }
  }

  words
}

test "in any table, the page rules out just what no filling in could bring about" {
  set_time_limit(180s)
  tab = open_tab("/")
  var seen = Set<Text>()
  for seed in 0..16 {
    plain = model.draw(u64(seed))
    store_table(tab, chart_file.of(plain.chart()))
    shown = shown_words(tab, plain)
    expect shown == expected_words(plain).map(words => Text(words))
    for words in shown { seen.add(words) }
  }

  // The tables call for both answers about a rule, a state, a flag, a blank cell and a filled one.
  expect seen.size == 10
}
