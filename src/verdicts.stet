// Decides what kind of statement this is. Only what's listed here is harmless. The rules are given
// the tokens' kinds and never the text, so they can't see inside a quote or a comment.

import ./changes { Change }
import ./functions
import ./syntax {
  depth_before, find_keyword, find_outer, has_keyword, has_write, is_balanced, is_clause,
  is_keyword, is_write, keyword_at,
}
import ./tokens { Command, Kind }

pub type Verdict =
  | harmless
  | change(Change, unknown_function: Text?)  // the function is in a part that a count leaves out
  | insertion(rows: Size)
  | unrecognized(Reason)
  | needs_keyboard  // it would read keys itself, and those would go unchecked
  | sets_prompt     // the prompt could then no longer be told from a row

pub type Reason =
  | unknown_statement
  | unknown_command
  | unknown_function(Text)
  | uncountable_function(Text)
  | variable
  | unclear
  | changes_quoting

pub fn Reason.text(self) -> Text {
  match self {
    :unknown_statement => "it may change something, and its reach can't be counted"
    :unknown_command => "this backslash command may run statements that can't be checked"
    :unknown_function(name) => "it calls {name}(), whose effects aren't known"
    :uncountable_function(name) => "its rows can't be counted without calling {name}()"
    :variable => "the console would put a variable's text into it"
    :unclear => "the server may not read it as it appears"
    :changes_quoting => "it changes how the server reads quotes"
  }
}

// `kinds` are those of a whole statement. `trusted` are functions that are known to change nothing.
pub fn judge(kinds: [Kind], trusted: [Text]) -> Verdict {
  // A deletion or an update is counted or stopped. An INSERT, or a query that writes, isn't
  // harmless.
  claim if kinds.first() is some(:word("delete" | "update" | "truncate")) {
    result is not :harmless | :insertion(_)
  }

  claim if result is :harmless
      and kinds.first()
        is some(:word("insert" | "with" | "select" | "values" | "table") | :symbol('(')) {
    every at in 0..kinds.size { not is_write(kinds, at) }
  }

  // The parts to count are those that `changes.parse` found, and they call only steady functions.
  claim if result is :change(change, _) {
    changes.parse(kinds[..kinds.size - 1]) == change and every span in change.spans() {
      functions.first_uncountable(kinds[span.start..span.end], trusted) is none
    }
  }

  claim if result is :insertion(rows) { inserts_only(kinds[..kinds.size - 1], rows, trusted) }

  last = kinds.last() else return :harmless
  body = kinds[..kinds.size - 1]
  if copies_from_console(body) { return :needs_keyboard }
  match last {
    :symbol(';') => judge_sql(body, trusted)
    :command(command) if any_on_line(command, takes_keyboard) => :needs_keyboard
    :command(command) if any_on_line(command, sets_prompt) => :sets_prompt
    :command(command) if body.is_empty() => judge_command(command)
    :command(command) if only_ends_statement(command) => judge_sql(body, trusted)
    :command(_) => :unrecognized(:unknown_command)
    :word("help" | "quit" | "exit") if body.is_empty() => :harmless
    else => :unrecognized(:unclear)
  }
}

pub proof fn quoted_words_never_change_the_verdict(
  a: Str,
  b: Str,
  before: [u8],
  one: [u8],
  other: [u8],
  after: [u8],
  trusted: [Text],
) {
  require tokens.differ_in_quote(a, b, before, one, other, after)
  claim if tokens.kinds_in(a) returns first {
    if tokens.kinds_in(b) returns second {
      if judge(first, trusted) returns verdict { judge(second, trusted) == verdict }
    }
  }

  tokens.quoted_words_never_change_tokens(a, b, before, one, other, after)
}

// With an argument, \g may pipe its result to a shell command.
fn only_ends_statement(command: Command) -> Bool {
  command.name is "g" | "gx" and not command.has_arguments
}

pub fn begins_transaction(kinds: [Kind]) -> Bool { keyword_at(kinds, 0) is "begin" | "start" }

// Whether this whole statement is meant to leave no transaction open. ROLLBACK TO a savepoint
// isn't, and nor is one that ends with AND CHAIN, which begins another.
pub fn ends_transaction(kinds: [Kind]) -> Bool {
  if kinds.first() is not some(:word("commit" | "end" | "rollback" | "abort")) { return false }
  start = if kinds.get(1) is some(:word("work" | "transaction")) { 2 } else { 1 }
  match kinds[start..] {
    [last] | [:word("and"), :word("no"), :word("chain"), last] =>
      last is :symbol(';') or (last is :command(command) and only_ends_statement(command))
    else => false
  }
}

const harmless_commands: [Str] = [
  "?", "a", "c", "connect", "conninfo", "echo", "errverbose", "h", "help", "l", "l+", "list",
  "list+", "pset", "q", "quit", "sf", "sf+", "sv", "sv+", "t", "timing", "x", "z",
]

fn judge_command(command: Command) -> Verdict {
  // Each command that begins with d describes something.
  is_listed = command.name.starts_with("d") or harmless_commands.has(command.name)
  if is_listed and command.is_plain { :harmless } else { :unrecognized(:unknown_command) }
}

// Whether any command on the line passes a test of its name and the words after it.
fn any_on_line(command: Command, passes: fn(Str, [Text]) -> Bool) -> Bool {
  words = command.lower_words()
  for at, word in words {
    if word.strip_prefix("\\") is some(name) and passes(name, words[at + 1..]) { return true }
  }

  passes(command.name.lower_ascii(), words)
}

fn takes_keyboard(name: Str, words: [Text]) -> Bool {
  match (name, words.first()) {
    ("e" | "edit" | "ef" | "ev" | "prompt", _) => true
    ("copy", some(source)) => not source.starts_with("(") and names_console_input(words)
    ("pset", some("pager")) => words.get(1) != "off"
    ("pset", some(option)) => is_disguised(option)
    else => false
  }
}

fn sets_prompt(name: Str, words: [Text]) -> Bool {
  name is "set" | "unset" | "getenv"
    and words.first() is some(variable)
    and (variable is "prompt1" | "prompt2" or is_disguised(variable))
}

// A quote or a variable may stand for any name.
fn is_disguised(word: [u8]) -> Bool { word.any(byte => byte is '\'' | '`' | ':') }

// After FROM, either stream's name means the input.
fn names_console_input(words: [Text]) -> Bool {
  for at in 1..words.size {
    is_stream = words[at].cut(';').0 is "stdin" | "stdout" | "pstdin" | "pstdout"
    if is_stream and words[at - 1].ends_with("from") { return true }
  }

  false
}

fn copies_from_console(kinds: [Kind]) -> Bool {
  keyword_at(kinds, 0) == "copy"
    and find_keyword(kinds, 0, "from") is some(from)
    and keyword_at(kinds, from + 1) is "stdin" | "stdout"
}

fn judge_sql(kinds: [Kind], trusted: [Text]) -> Verdict {
  claim if kinds.first() is some(:word("delete" | "update" | "truncate")) {
    result is :change(_, _) | :unrecognized(_)
  }

  if doubt_about(kinds) is some(reason) { return :unrecognized(reason) }
  match keyword_at(kinds, 0) {
    "begin" | "start" | "end" | "abort" | "savepoint" | "release" | "show" => :harmless
    "commit" | "rollback" if keyword_at(kinds, 1) != "prepared" => :harmless
    "set" | "reset" => judge_setting(kinds)
    "explain" => judge_explain(kinds, trusted)
    "insert" => judge_insert(kinds, trusted)
    else => match changes.parse(kinds) {
      some(change) => judge_change(kinds, change, trusted)
      none => judge_query(kinds, trusted)
    }
  }
}

fn doubt_about(kinds: [Kind]) -> Reason? {
  var brackets = 0
  for at, kind in kinds {
    match kind {
      :doubtful(:variable) => return :variable

      // A variable's name can be a number too, but in brackets that's an array's slice.
      :symbol(':') if brackets == 0 and kinds.get(at + 1) is some(:number) => return :variable
      :symbol('[') => brackets += 1
      :symbol(']') => brackets -= 1
      :doubtful(:joined_number) | :symbol(';') | :command(_) => return :unclear

      // The server joins these, and may then take a backslash as an escape where psql didn't.
      :string if kinds.get(at + 1) is some(:string) => return :unclear

      // To the server, U&"…" is a single name.
      :word("u") if kinds[at + 1..] is [:symbol('&'), :quoted_name, ..] => return :unclear
      else => {}
    }
  }

  if is_balanced(kinds) { none } else { :unclear }
}

fn judge_change(kinds: [Kind], change: Change, trusted: [Text]) -> Verdict {
  for span in change.spans() {
    if functions.first_uncountable(kinds[span.start..span.end], trusted) is some(name) {
      return :unrecognized(:uncountable_function(name))
    }
  }

  :change(change, functions.first_unknown(kinds, trusted))
}

fn judge_query(kinds: [Kind], trusted: [Text]) -> Verdict {
  claim result is :harmless | :unrecognized(_)
  claim if result is :harmless {
    kinds.first() is not some(:word("delete" | "update" | "truncate"))
  }

  start = kinds.find_where(kind => kind is not :symbol('(')) else 0
  is_query = keyword_at(kinds, start) is "select" | "values" | "table" | "with"
  if not is_query or has_write(kinds) { return :unrecognized(:unknown_statement) }
  name = functions.first_unknown(kinds, trusted) else return :harmless
  :unrecognized(:unknown_function(name))
}

fn judge_setting(kinds: [Kind]) -> Verdict {
  at = if keyword_at(kinds, 1) is "local" | "session" { 2 } else { 1 }
  match keyword_at(kinds, at) {
    "" => :unrecognized(:unknown_statement)
    "standard_conforming_strings" | "client_encoding" | "names" => :unrecognized(:changes_quoting)
    else => :harmless
  }
}

// With ANALYZE it runs the statement, and a list of options may have that in quotes.
fn judge_explain(kinds: [Kind], trusted: [Text]) -> Verdict {
  if keyword_at(kinds, 1) is "insert" | "update" | "delete" { return :harmless }

  var start: Size = 1
  if kinds.get(1) is some(:symbol('(')) {
    start = 1 + (find_outer(kinds, 1, at => kinds[at] is :symbol(')')) else panic("it's balanced"))
  }

  while keyword_at(kinds, start) is "analyze" | "analyse" | "verbose" { start += 1 }
  judge_query(kinds[start..], trusted)
}

// Recognizes an INSERT whose rows are written out, and that leaves the existing rows alone.
fn judge_insert(kinds: [Kind], trusted: [Text]) -> Verdict {
  claim result is :insertion(_) | :unrecognized(_)
  claim if result is :insertion(rows) { inserts_only(kinds, rows, trusted) }

  // After INTO or AS, the word is a name.
  values = find_outer(
    kinds,
    0,
    at => keyword_at(kinds, at) == "values" and keyword_at(kinds, at - 1) is not "into" | "as",
  ) else return :unrecognized(:unknown_statement)

  has_other_rows = has_keyword(kinds[..values], ["select", "table", "values", "with"])
    or find_keyword(kinds, values, "union") is not none
  if has_other_rows { return :unrecognized(:unknown_statement) }

  // A column's subscript, as in INSERT INTO t (a[f()]), is worked out along with the values.
  start = kinds[..values].find_where(kind => kind is :symbol('[')) else values
  end = find_outer(kinds, values, at => keyword_at(kinds, at) is "on" | "returning") else kinds.size
  if functions.first_set_returning(kinds[start..end], trusted) is some(name) {
    return :unrecognized(:uncountable_function(name))
  }

  if has_write(kinds[values..]) { return :unrecognized(:unknown_statement) }
  if functions.first_unknown(kinds[start..], trusted) is some(name) {
    return :unrecognized(:unknown_function(name))
  }

  proof no_row_is_missed(kinds, values + 1)
  prove is_clause(kinds, values, "values")
  prove has_no_other_source(kinds, values)
  :insertion(count_listed_rows(kinds, values))
}

// Counts the rows of a VALUES list, by the commas that come before the next keyword.
fn count_listed_rows(kinds: [Kind], values: Size) -> Size {
  proved require values < kinds.size and depth_before(kinds, values + 1) == 0
  claim result == 1 + commas_from(kinds, values + 1)

  var rows: Size = 1, from = values + 1
  while find_outer(kinds, from, at => kinds[at] is :word(_) | :symbol(',')) is some(next) {
    invariant values < from <= kinds.size and depth_before(kinds, from) == 0
    invariant rows + commas_from(kinds, from) == 1 + commas_from(kinds, values + 1)

    proof no_commas_between(kinds, from, next)
    if kinds[next] is :word(_) { return rows }
    rows += 1
    from = next + 1
  }

  proof no_commas_between(kinds, from, kinds.size)
  rows
}

// Whether all of this INSERT's rows come from one VALUES list, which has this many.
spec fn inserts_only(kinds: [Kind], rows: Int, trusted: [Text]) -> Bool {
  any values in 0..kinds.size {
    is_clause(kinds, values, "values")
      and rows == 1 + commas_from(kinds, values + 1)
      and rows >= rows_opened_from(kinds, values + 1)
      and has_no_other_source(kinds, values)
      and has_no_set_in_list(kinds, values, trusted)
  }
}

// No query comes before the list or is added to it, and nothing after it writes.
spec fn has_no_other_source(kinds: [Kind], values: Int) -> Bool {
  (every at in 0..values {
    not (is_keyword(kinds, at, "select")
      or is_keyword(kinds, at, "table")
      or is_keyword(kinds, at, "values")
      or is_keyword(kinds, at, "with"))
  })
    and every at in values..kinds.size {
      not is_clause(kinds, at, "union") and not is_write(kinds, at)
    }
}

// Only an ON CONFLICT or a RETURNING may call a built-in function that returns several rows.
spec fn has_no_set_in_list(kinds: [Kind], values: Int, trusted: [Text]) -> Bool {
  every at in values..kinds.size {
    if functions.calls_set_returning(kinds, at, trusted) {
      any end in values..=at {
        is_clause(kinds, end, "on") or is_clause(kinds, end, "returning")
      }
    }
  }
}

// A list of rows goes on as far as the next word that's outside parentheses.
spec fn ends_list(kinds: [Kind], at: Int) -> Bool {
  kinds.get(at) is none or (kinds.get(at) is some(:word(_)) and depth_before(kinds, at) == 0)
}

spec fn is_separator(kinds: [Kind], at: Int) -> Bool {
  kinds.get(at) is some(:symbol(',')) and depth_before(kinds, at) == 0
}

spec fn commas_from(kinds: [Kind], at: Int) -> Int {
  claim result >= 0
  decreases kinds.size - at

  if ends_list(kinds, at) { 0 } else { Int(is_separator(kinds, at)) + commas_from(kinds, at + 1) }
}

// The server begins a row at each parenthesis that follows the VALUES or one of those commas.
spec fn rows_opened_from(kinds: [Kind], at: Int) -> Int {
  decreases kinds.size - at

  if ends_list(kinds, at) { return 0 }
  opens_row = kinds.get(at) is some(:symbol('(')) and may_begin_row(kinds, at)
  Int(opens_row) + rows_opened_from(kinds, at + 1)
}

spec fn may_begin_row(kinds: [Kind], at: Int) -> Bool {
  is_clause(kinds, at - 1, "values") or is_separator(kinds, at - 1)
}

proof fn no_row_is_missed(kinds: [Kind], at: Int) {
  claim rows_opened_from(kinds, at) <= Int(may_begin_row(kinds, at)) + commas_from(kinds, at)
  decreases kinds.size - at

  if not ends_list(kinds, at) { no_row_is_missed(kinds, at + 1) }
}

proof fn no_commas_between(kinds: [Kind], from: Int, to: Int) {
  require 0 <= from <= to <= kinds.size
  require every at in from..to { not ends_list(kinds, at) and not is_separator(kinds, at) }
  claim commas_from(kinds, from) == commas_from(kinds, to)
  decreases to - from

  if from < to { no_commas_between(kinds, from + 1, to) }
}
