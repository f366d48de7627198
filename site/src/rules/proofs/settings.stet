// A test or a list of changes is read back as it was written, in any chart that has its flags'
// names.
import ../chart { Chart, Flag, mentions_only }
import ../flags { FlagId, Settings }
import ../names { is_keyword, is_name }
import ../notation { Change }
import ../words { between_spaces }
import ./grammar { and_flag, changes_in, starts, test_in, until_and, until_sign }
import ./likeness { same_settings, same_words }
import ./spelling { listed, test_text }
import ./tokens { change_tokens, changes_tokens, term_tokens, test_tokens }

// Whether each change names a different flag, which `so_far` doesn't mention yet.
spec fn are_new(chart: Chart, so_far: Settings, changes: [Change]) -> Bool {
  changes.all_distinct(change => change.flag) and every change in changes {
    any flag in chart.flags { flag.name == change.flag and so_far.get(flag.id) is none }
  }
}

spec fn setting_in(changes: [Change], name: [u8]) -> Bool? {
  if changes.size == 0 { return none }
  if changes[0].flag == name { changes[0].is_on } else { setting_in(changes[1..], name) }
}

spec fn adds(chart: Chart, so_far: Settings, changes: [Change], total: Settings) -> Bool {
  every flag in chart.flags {
    total.get(flag.id)
      == if so_far.get(flag.id) is none {
        setting_in(changes, flag.name)
      } else {
        so_far.get(flag.id)
      }
  }
}

proof fn flags_differ(chart: Chart) {
  claim every i, one in chart.flags {
    every j, other in chart.flags {
      (one.name == other.name) == (i == j) and (one.id == other.id) == (i == j)
    }
  }
}

proof fn first_flag_is_read(chart: Chart, so_far: Settings, changes: [Change]) {
  require changes.size > 0 and are_new(chart, so_far, changes)
  claim is_name(:flag, changes[0].flag)
  claim and_flag(chart.flags, so_far, between_spaces(changes[0].flag), changes[0].is_on)
      is some(next)
    and are_new(chart, next, changes[1..])
    and every flag in chart.flags {
      next.get(flag.id)
        == if flag.name == changes[0].flag { some(changes[0].is_on) } else { so_far.get(flag.id) }
    }

  claim every flag in chart.flags {
    if flag.name == changes[0].flag { so_far.get(flag.id) is none }
  }

  flags_differ(chart)
  tokens.name_tokens(:flag, changes[0].flag)
}

proof fn ends_at_and(first: [[u8]], rest: [[u8]]) {
  require every token in first { not is_keyword(token, "and") }
  require rest.size == 0 or rest[0] == "and"
  claim until_and(first + rest) == first.size
}

pub proof fn ends_at_sign(first: [[u8]], rest: [[u8]]) {
  require every token in first { token != "+" and token != "-" }
  require rest.size == 0 or rest[0] == "+" or rest[0] == "-"
  claim until_sign(first + rest) == first.size
}

proof fn terms_are_read(chart: Chart, so_far: Settings, terms: [Change]) {
  require terms.size > 0 and are_new(chart, so_far, terms)
  decreases terms.size
  claim test_in(chart.flags, so_far, test_tokens(terms)) is some(total)
    and adds(chart, so_far, terms, total)

  first_flag_is_read(chart, so_far, terms)
  (name, first, list) = (between_spaces(terms[0].flag), term_tokens(terms[0]), test_tokens(terms))
  rest = if terms.size == 1 { [] } else { ["and"] + test_tokens(terms[1..]) }
  prove list == first + rest
  prove name.size > 0 and not is_keyword(name[0], "not")
  ends_at_and(first, rest)
  prove starts(list, "not") == not terms[0].is_on
  prove list[if terms[0].is_on { 0 } else { 1 }..first.size] == name
  if and_flag(chart.flags, so_far, name, terms[0].is_on) is some(next) {
    if terms.size > 1 {
      terms_are_read(chart, next, terms[1..])
    } else {
      prove test_in(chart.flags, so_far, list) == next
    }
  }
}

proof fn changes_are_read(chart: Chart, so_far: Settings, changes: [Change]) {
  require are_new(chart, so_far, changes)
  decreases changes.size
  claim changes_in(chart.flags, so_far, changes_tokens(changes)) is some(total)
    and adds(chart, so_far, changes, total)

  if changes.size > 0 {
    first_flag_is_read(chart, so_far, changes)
    tokens.name_tokens(:flag, changes[0].flag)
    (name, list) = (between_spaces(changes[0].flag), changes_tokens(changes))
    rest = changes_tokens(changes[1..])
    ends_at_sign(name, rest)
    if and_flag(chart.flags, so_far, name, changes[0].is_on) is some(next) {
      prove changes_in(chart.flags, so_far, list) == changes_in(chart.flags, next, rest)
      changes_are_read(chart, next, changes[1..])
    }
  }
}

proof fn is_listed(flags: [Flag], settings: Settings) {
  require flags.all_distinct(flag => flag.name)
  claim listed(flags, settings).all_distinct(change => change.flag)
  claim every change in listed(flags, settings) {
    any flag in flags { flag.name == change.flag }
  }

  claim every flag in flags {
    (any change in listed(flags, settings) { change.flag == flag.name })
      == (settings.get(flag.id) is not none)
  }

  claim every flag in flags {
    every change in listed(flags, settings) {
      if change.flag == flag.name { settings.get(flag.id) == change.is_on }
    }
  }
}

proof fn setting_is_found(changes: [Change], name: [u8]) {
  claim match setting_in(changes, name) {
    some(is_on) => any change in changes { change.flag == name and change.is_on == is_on }
    none => every change in changes { change.flag != name }
  }

  if changes.size > 0 { setting_is_found(changes[1..], name) }
}

proof fn lists_the_settings(a: Chart, settings: Settings, b: Chart) {
  require same_words(a, b)
  claim are_new(b, Settings {}, listed(a.flags, settings))
  claim every flag in a.flags {
    setting_in(listed(a.flags, settings), flag.name) == settings.get(flag.id)
  }

  is_listed(a.flags, settings)
  prove every flag in a.flags {
    setting_in(listed(a.flags, settings), flag.name) == settings.get(flag.id)
  } by {
    setting_is_found(listed(a.flags, settings), flag.name)
  }
}

pub proof fn lists_names(chart: Chart, settings: Settings) {
  claim every change in listed(chart.flags, settings) { is_name(:flag, change.flag) }
  claim if mentions_only(settings, chart.flags) {
    (listed(chart.flags, settings).size == 0) == settings.is_empty()
  }
}

pub proof fn changes_read_back(a: Chart, changes: Settings, b: Chart) {
  require same_words(a, b)
  claim changes_in(b.flags, Settings {}, changes_tokens(listed(a.flags, changes))) is some(read)
    and same_settings(a.flags, changes, b.flags, read)

  lists_the_settings(a, changes, b)
  changes_are_read(b, Settings {}, listed(a.flags, changes))
}

pub proof fn test_reads_back(a: Chart, test: Settings, b: Chart) {
  require same_words(a, b) and mentions_only(test, a.flags) and not test.is_empty()
  claim test_in(b.flags, Settings {}, test_tokens(listed(a.flags, test))) is some(read)
    and same_settings(a.flags, test, b.flags, read)
    and not read.is_empty()

  lists_names(a, test)
  lists_the_settings(a, test, b)
  terms_are_read(b, Settings {}, listed(a.flags, test))
}

pub proof fn limit_reads_back(a: Chart, limit: Settings, b: Chart) {
  require same_words(a, b) and mentions_only(limit, a.flags)
  claim grammar.limit_in(b.flags, test_text(listed(a.flags, limit))) is some(read)
    and same_settings(a.flags, limit, b.flags, read)

  lists_names(a, limit)
  tokens.test_splits(listed(a.flags, limit))
  if not limit.is_empty() { test_reads_back(a, limit, b) }
}
