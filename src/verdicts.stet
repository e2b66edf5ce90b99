// Decides what kind of statement this is. Only what's listed here is harmless. The rules are given
// the tokens' kinds and never the text, so they can't see inside a quote or a comment.

import ./changes { Change }
import ./functions
import ./syntax {
  find_keyword, find_outer, has_keyword, has_write, is_balanced, is_write, keyword_at,
}
import ./tokens { Command, Kind }

pub type Verdict =
  | harmless
  | change(Change, unknown_function: Text?)  // the function is in a part that a count leaves out
  | insertion(rows: Size)
  | unrecognized(Reason)
  | needs_keyboard  // it would read keys itself, and those would go unchecked

pub type Reason =
  | unknown_statement
  | unknown_command
  | unknown_function(Text)
  | uncountable_function(Text)
  | variable
  | unclear
  | changes_quoting

pub fn Reason.text(self) -> Text {
  match self {
    :unknown_statement => "it may change something, and its reach can't be counted"
    :unknown_command => "this backslash command may run statements that can't be checked"
    :unknown_function(name) => "it calls {name}(), whose effects aren't known"
    :uncountable_function(name) => "its rows can't be counted without calling {name}()"
    :variable => "the console would put a variable's text into it"
    :unclear => "the server may not read it as it appears"
    :changes_quoting => "it changes how the server reads quotes"
  }
}

// `kinds` are those of a whole statement. `trusted` are functions that are known to change nothing.
pub fn judge(kinds: [Kind], trusted: [Text]) -> Verdict {
  // A deletion or an update is counted or stopped. An INSERT, or a query that writes, isn't
  // harmless.
  claim if kinds.first() is some(:word("delete" | "update" | "truncate")) {
    result is not :harmless | :insertion(_)
  }

  claim if result is :harmless and kinds.first() is some(:word("insert" | "with" | "select")) {
    every at in 0..kinds.size { not is_write(kinds, at) }
  }

  // The parts to count are those that `changes.parse` found, and they call only steady functions.
  claim if result is :change(change, _) {
    changes.parse(kinds[..kinds.size - 1]) == change and every span in change.spans() {
      functions.first_uncountable(kinds[span.start..span.end], trusted) is none
    }
  }

  last = kinds.last() else return :harmless
  body = kinds[..kinds.size - 1]
  match last {
    :symbol(';') => judge_sql(body, trusted)
    :command(command) if reads_keys(command) => :needs_keyboard
    :command(command) if body.is_empty() => judge_command(command)
    :command(command) if only_ends_statement(command) => judge_sql(body, trusted)
    :command(_) => :unrecognized(:unknown_command)
    :word("help" | "quit" | "exit") if body.is_empty() => :harmless
    else => :unrecognized(:unclear)
  }
}

// With an argument, \g may pipe its result to a shell command.
fn only_ends_statement(command: Command) -> Bool {
  command.name is "g" | "gx" and not command.has_arguments
}

pub fn begins_transaction(kinds: [Kind]) -> Bool { keyword_at(kinds, 0) is "begin" | "start" }

// Whether this whole statement is meant to leave no transaction open. ROLLBACK TO a savepoint
// isn't, and nor is one that ends with AND CHAIN, which begins another.
pub fn ends_transaction(kinds: [Kind]) -> Bool {
  if kinds.first() is not some(:word("commit" | "end" | "rollback" | "abort")) { return false }
  start = if kinds.get(1) is some(:word("work" | "transaction")) { 2 } else { 1 }
  match kinds[start..] {
    [last] | [:word("and"), :word("no"), :word("chain"), last] =>
      last is :symbol(';') or (last is :command(command) and only_ends_statement(command))
    else => false
  }
}

const harmless_commands: [Str] = [
  "?", "a", "c", "connect", "conninfo", "echo", "errverbose", "h", "help", "l", "l+", "list",
  "list+", "pset", "q", "quit", "sf", "sf+", "sv", "sv+", "t", "timing", "x", "z",
]

fn judge_command(command: Command) -> Verdict {
  // Each command that begins with d describes something.
  is_listed = command.name.starts_with("d") or harmless_commands.has(command.name)
  if is_listed and command.is_plain { :harmless } else { :unrecognized(:unknown_command) }
}

fn reads_keys(command: Command) -> Bool {
  match command.name {
    "e" | "edit" | "ef" | "ev" | "prompt" => true
    "copy" => command.words.any(word => word.trim_suffix(";") is "stdin" | "pstdin")
    "pset" => command.words.first() == "pager" and command.words.get(1) != "off"
    else => false
  }
}

fn judge_sql(kinds: [Kind], trusted: [Text]) -> Verdict {
  if doubt_about(kinds) is some(reason) { return :unrecognized(reason) }
  match keyword_at(kinds, 0) {
    "begin" | "start" | "end" | "abort" | "savepoint" | "release" | "show" => :harmless
    "commit" | "rollback" if keyword_at(kinds, 1) != "prepared" => :harmless
    "set" | "reset" => judge_setting(kinds)
    "explain" => judge_explain(kinds, trusted)
    "insert" => judge_insert(kinds, trusted)
    "copy" if has_keyword(kinds, ["stdin"]) => :needs_keyboard
    else => match changes.parse(kinds) {
      some(change) => judge_change(kinds, change, trusted)
      none => judge_query(kinds, trusted)
    }
  }
}

fn doubt_about(kinds: [Kind]) -> Reason? {
  var brackets = 0
  for at, kind in kinds {
    match kind {
      :doubtful(:variable) => return :variable

      // A variable's name can be a number too, but in brackets that's an array's slice.
      :symbol(':') if brackets == 0 and kinds.get(at + 1) is some(:number) => return :variable
      :symbol('[') => brackets += 1
      :symbol(']') => brackets -= 1
      :doubtful(:joined_number) | :symbol(';') | :command(_) => return :unclear

      // The server joins these, and may then take a backslash as an escape where psql didn't.
      :string if kinds.get(at + 1) is some(:string) => return :unclear
      else => {}
    }
  }

  if is_balanced(kinds) { none } else { :unclear }
}

fn judge_change(kinds: [Kind], change: Change, trusted: [Text]) -> Verdict {
  for span in change.spans() {
    if functions.first_uncountable(kinds[span.start..span.end], trusted) is some(name) {
      return :unrecognized(:uncountable_function(name))
    }
  }

  :change(change, functions.first_unknown(kinds, trusted))
}

fn judge_query(kinds: [Kind], trusted: [Text]) -> Verdict {
  start = kinds.find_where(kind => kind is not :symbol('(')) else 0
  is_query = keyword_at(kinds, start) is "select" | "values" | "table" | "with"
  if not is_query or has_write(kinds) { return :unrecognized(:unknown_statement) }
  name = functions.first_unknown(kinds, trusted) else return :harmless
  :unrecognized(:unknown_function(name))
}

fn judge_setting(kinds: [Kind]) -> Verdict {
  at = if keyword_at(kinds, 1) is "local" | "session" { 2 } else { 1 }
  match keyword_at(kinds, at) {
    "" => :unrecognized(:unknown_statement)
    "standard_conforming_strings" | "client_encoding" | "names" => :unrecognized(:changes_quoting)
    else => :harmless
  }
}

// With ANALYZE it runs the statement, and a list of options may have that in quotes.
fn judge_explain(kinds: [Kind], trusted: [Text]) -> Verdict {
  if keyword_at(kinds, 1) is "insert" | "update" | "delete" { return :harmless }

  var start: Size = 1
  if kinds.get(1) is some(:symbol('(')) {
    start = 1 + (find_outer(kinds, 1, at => kinds[at] is :symbol(')')) else panic("it's balanced"))
  }

  while keyword_at(kinds, start) is "analyze" | "analyse" | "verbose" { start += 1 }
  judge_query(kinds[start..], trusted)
}

// Recognizes an INSERT whose rows are written out, and that leaves the existing rows alone.
fn judge_insert(kinds: [Kind], trusted: [Text]) -> Verdict {
  // After INTO or AS, the word is a name.
  values = find_outer(
    kinds,
    0,
    at => keyword_at(kinds, at) == "values" and keyword_at(kinds, at - 1) is not "into" | "as",
  ) else return :unrecognized(:unknown_statement)

  has_other_rows = has_keyword(kinds[..values], ["select", "table", "values", "with"])
    or find_keyword(kinds, values, "union") is not none
  if has_other_rows { return :unrecognized(:unknown_statement) }

  // A column's subscript, as in INSERT INTO t (a[f()]), is worked out along with the values.
  start = kinds[..values].find_where(kind => kind is :symbol('[')) else values
  end = find_outer(kinds, values, at => keyword_at(kinds, at) is "on" | "returning") else kinds.size
  if functions.first_set_returning(kinds[start..end], trusted) is some(name) {
    return :unrecognized(:uncountable_function(name))
  }

  if has_write(kinds[values..]) { return :unrecognized(:unknown_statement) }
  if functions.first_unknown(kinds[start..], trusted) is some(name) {
    return :unrecognized(:unknown_function(name))
  }

  :insertion(count_rows(kinds[values..]))
}

fn count_rows(values: [Kind]) -> Size {
  end = find_outer(values, 1, at => values[at] is :word(_)) else values.size
  var rows: Size = 1, from: Size = 0
  while find_outer(values[..end], from, at => values[at] is :symbol(',')) is some(comma) {
    rows += 1
    from = comma + 1
  }

  rows
}
