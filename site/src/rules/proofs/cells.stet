// A cell is read back as it was written, in any chart that has the same names.
import ../chart { Chart, goes_within, has_state, is_writable, uses_only }
import ../flags
import ../machine { Action, Branch, Move, StateId }
import ../names { is_name, is_visible }
import ../notation { Change }
import ../words { between_spaces }
import ./grammar { action_in, branch_in, is_just, starts, state_called }
import ./likeness { same_action, same_branch, same_cell, same_state, same_words }
import ./settings
import ./spelling { action_text, branch_text, cell_text, changes_text, listed, name_of, test_text }
import ./tokens { changes_tokens, splits_into, test_tokens }

pub proof fn state_reads_back(a: Chart, id: StateId, b: Chart) {
  require same_words(a, b) and has_state(a.states, id)
  claim is_name(:state, name_of(a.states, id))
  claim state_called(b.states, name_of(a.states, id)) is some(read)
    and same_state(a.states, id, b.states, read)

  if a.states.find_where(state => state.id == id) is some(row) {
    prove name_of(a.states, id) == b.states[row].name
  }
}

spec fn target_text(chart: Chart, move: Move) -> [u8] {
  if move.to is some(to) { name_of(chart.states, to) } else { "stay" }
}

spec fn target_tokens(chart: Chart, move: Move) -> [[u8]] {
  if move.to is some(to) { between_spaces(name_of(chart.states, to)) } else { ["stay"] }
}

spec fn action_tokens(chart: Chart, action: Action) -> [[u8]] {
  :move(move) = action else return ["ignore"]
  target_tokens(chart, move) + changes_tokens(listed(chart.flags, move.changes))
}

// Whether the tokens could follow a guard, or stand alone, and not be taken for one.
spec fn has_no_guard(list: [[u8]]) -> Bool {
  list.size > 0 and not (starts(list, "if") or starts(list, "else") or starts(list, ":"))
}

proof fn target_reads_back(a: Chart, move: Move, b: Chart) {
  require same_words(a, b) and if move.to is some(to) { has_state(a.states, to) }

  spec list = target_tokens(a, move)
  claim splits_into(target_text(a, move), list) and is_visible(target_text(a, move))
  claim has_no_guard(list) and every token in list { token != "+" and token != "-" }
  claim not is_just(list, "ignore") and is_just(list, "stay") == (move.to is none)
  claim if move.to is some(to) {
    state_called(b.states, list.join(" ")) is some(read)
      and same_state(a.states, to, b.states, read)
  }

  if move.to is some(to) {
    state_reads_back(a, to, b)
    tokens.name_tokens(:state, name_of(a.states, to))
  } else {
    tokens.keyword_tokens("stay")
  }
}

proof fn action_reads_back(a: Chart, action: Action, b: Chart) {
  require same_words(a, b)
  require if action is :move(move) and move.to is some(to) { has_state(a.states, to) }

  spec list = action_tokens(a, action)
  claim splits_into(action_text(a, action), list) and is_visible(action_text(a, action))
  claim has_no_guard(list)
  claim action_in(b.states, b.flags, list) is some(read) and same_action(a, action, b, read)

  if action is :move(move) {
    (target, changes) = (target_tokens(a, move), listed(a.flags, move.changes))
    target_reads_back(a, move, b)
    tokens.changes_split(target_text(a, move), target, changes)
    settings.ends_at_sign(target, changes_tokens(changes))
    prove list[..target.size] == target and list[target.size..] == changes_tokens(changes)
    settings.changes_read_back(a, move.changes, b)
  } else {
    tokens.keyword_tokens("ignore")
  }
}

proof fn has_no_colon(terms: [Change]) {
  require every term in terms { is_name(:flag, term.flag) }
  claim every token in test_tokens(terms) { token != ":" }

  if terms.size > 0 {
    tokens.name_tokens(:flag, terms[0].flag)
    has_no_colon(terms[1..])
  }
}

proof fn after_if(terms: [Change], action: [u8], list: [[u8]]) {
  require splits_into(action, list) and every term in terms { is_name(:flag, term.flag) }

  spec text = "if " + test_text(terms) + ": " + action
  claim splits_into(text, ["if"] + test_tokens(terms) + [":"] + list) and is_visible(text)

  (guard, tested) = ("if" + " " + test_text(terms), ["if"] + test_tokens(terms))
  tokens.keyword_tokens("if")
  tokens.test_splits(terms)
  tokens.with_colon(guard, tested)
  tokens.side_by_side(guard + ":", tested + [":"], action, list)
}

proof fn reads_if(chart: Chart, test: [[u8]], action: [[u8]]) {
  require every token in test { token != ":" }
  claim if grammar.test_in(chart.flags, flags.Settings {}, test) is some(tested)
      and action_in(chart.states, chart.flags, action) is some(read) {
    branch_in(chart.states, chart.flags, ["if"] + test + [":"] + action)
      == Branch { test: tested, action: read }
  }

  list = ["if"] + test + [":"] + action
  prove list.find(":") == 1 + test.size
  prove list[1..1 + test.size] == test and list[2 + test.size..] == action
}

proof fn reads_else(chart: Chart, action: [[u8]]) {
  require has_no_guard(action)
  claim if action_in(chart.states, chart.flags, action) is some(read) {
    branch_in(chart.states, chart.flags, action) == Branch { action: read }
      and branch_in(chart.states, chart.flags, ["else"] + action) == Branch { action: read }
  }
}

proof fn branch_reads_back(a: Chart, branch: Branch, is_alone: Bool, b: Chart) {
  require same_words(a, b) and uses_only(branch, a.flags)
  require if branch.target() is some(to) { has_state(a.states, to) }

  spec text = branch_text(a, branch, is_alone)
  claim is_utf8(text) and not text.has(';') and is_visible(text)
  claim branch_in(b.states, b.flags, grammar.tokens(text)) is some(read)
    and same_branch(a, branch, b, read)
    and read.test.is_empty() == branch.test.is_empty()

  (action, list) = (action_text(a, branch.action), action_tokens(a, branch.action))
  action_reads_back(a, branch.action, b)
  if branch.test.is_empty() {
    tokens.keyword_tokens("else")
    tokens.side_by_side("else", ["else"], action, list)
    prove text == if is_alone { action } else { "else" + " " + action }
    reads_else(b, list)
  } else {
    terms = listed(a.flags, branch.test)
    after_if(terms, action, list)
    has_no_colon(terms)
    settings.test_reads_back(a, branch.test, b)
    reads_if(b, test_tokens(terms), list)
  }
}

pub proof fn cell_reads_back(a: Chart, cell: [Branch], b: Chart) {
  require same_words(a, b) and goes_within(cell, a.states) and is_writable(cell, a.flags)

  spec text = cell_text(a, cell)
  claim grammar.is_cell(b.states, b.flags, text) and (text.size == 0) == (cell.size == 0)
  claim every read: List<Branch> {
    if grammar.means(b.states, b.flags, text, read) { same_cell(a, cell, b, read) }
  }

  texts = cell.map(branch => branch_text(a, branch, cell.size == 1))
  prove text == texts.join("; ")
  prove every i, branch in cell {
    is_utf8(texts[i])
      and not texts[i].has(';')
      and is_visible(texts[i])
      and branch_in(b.states, b.flags, grammar.tokens(texts[i])) is some(read)
      and same_branch(a, branch, b, read)
      and read.test.is_empty() == branch.test.is_empty()
  } by {
    branch_reads_back(a, branch, cell.size == 1, b)
  }

  if cell.size > 0 {
    tokens.parts_of_joined(texts)
    tokens.stays_visible(texts[0], if cell.size == 1 { "" } else { "; " + texts[1..].join("; ") })
    prove is_visible(text) and text.size > 0
  }
}
