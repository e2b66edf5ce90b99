// Asks the console about a change, with queries that the user doesn't see. Each leaves the user's
// transaction and psql's variables as they were.

import codec
import json
import ./answers
import ./cascades { Cascade }
import ./catalog { Catalog }
import ./changes { Change }
import ./counts
import ./keystrokes
import ./names
import ./prompts { Prompt }
import ./statements { Statement }
import ./station { Station }
import ./syntax
import ./tallies { Tally }
import ./typist { run_and_capture, run_and_discard }
import ./variables

// Asks the console how many rows a change would reach. If it gives no number, shows what it said.
pub fn count_rows(edit station: Station, statement: Statement, change: Change) -> Int? {
  // The only query that it types is the count.
  claim before probe(_, _, text, _) {
    counts.query(statement: statement, change: change) returned text
  }

  // The number is the one that the console printed for this count, after this count's label.
  claim probe.calls.size <= 1 and counts.query.calls.size <= 1
  claim if succeeds and result is some(rows) {
    last counts.query(label: label) returned _
      and last probe returned output
      and any line in output { counts.gives_answer(line, label, rows) }
  }

  // A count only stands if the transaction is as it was.
  claim if succeeds and result is not none and old station.psql.prompt.transaction.is_open() {
    station.psql.prompt == old station.psql.prompt
  }

  before = copy station.psql.prompt
  label = new_label("rows")
  output = probe(edit station, statement, counts.query(statement, change, label), label)
  rows = counts.find_answer(output, label)
  if rows is none { show(edit station, output) }
  if has_disturbed_connection_or_transaction(station, before) { none } else { rows }
}

// Asks the console about the tables around a change, as they stand now.
pub fn read_catalog(edit station: Station, statement: Statement, change: Change) -> Catalog? {
  claim before answers.request(text, _, _) { catalog.query returned text }

  query = catalog.query(names.table_name(statement, change), change.has_cascade)
  ask<Catalog>(edit station, statement, query, new_label("catalog"))
}

// Asks the console how many further rows a change would reach through foreign keys.
pub fn count_further(
  edit station: Station,
  statement: Statement,
  change: Change,
  tables: Catalog,
  cascade: Cascade,
) -> List<Tally>? {
  claim before answers.request(text, _, _) {
    last tallies.query(statement: statement, change: change) returned some(written)
      and text == written
  }

  label = new_label("further")
  query = try tallies.query(statement, change, tables, cascade, label)

  // A table's or a column's name may have a control character.
  if not keystrokes.can_type(query) { return none }
  ask<List<Tally>>(edit station, statement, query, label)
}

// Returns the value in a query's column `answer`. If the console gives none, shows what it said.
fn ask<T: json.Json + Owned>(
  edit station: Station,
  statement: Statement,
  query: Str,
  label: Str,
) -> T? {
  claim before probe(_, _, text, _) { answers.request(query: query, label: label) returned text }
  claim if succeeds and result is not none and old station.psql.prompt.transaction.is_open() {
    station.psql.prompt == old station.psql.prompt
  }

  before = copy station.psql.prompt
  output = probe(edit station, statement, answers.request(query, "answer", label), label)
  value = if answers.find(output, label) is some(answer) {
    json.try_decode<T>(answer)
  } else {
    none
  }

  if value is none { show(edit station, answers.complaints(output, label)) }
  if has_disturbed_connection_or_transaction(station, before) { none } else { value }
}

fn new_label(subject: Str) -> Text { "{subject}_{codec.hex(Random.bytes(4))}" }

fn show(edit station: Station, lines: [Text]) {
  if not lines.is_empty() { station.say(lines.join("\n"), :plain) }
}

fn has_disturbed_connection_or_transaction(station: Station, before: Prompt) -> Bool {
  station.psql.has_lost_connection()
    or (before.transaction.is_open() and station.psql.prompt != before)
}

// Returns a query's output. A query sets psql's ROW_COUNT and the like, which the statement may be
// about to use.
fn probe(edit station: Station, statement: Statement, query: Str, label: Str) -> List<Text> {
  claim before run_in_savepoint(_, text, _, _) { text == query }
  claim run_in_savepoint.calls.size <= 1
  claim if succeeds { last run_in_savepoint returned output and result == output }

  has_variable = syntax.has_quoted_variable(statement.kinds())
  if has_variable { variables.save(edit station) }
  output = run_in_savepoint(edit station, query, label, has_variable)
  if has_variable { variables.restore(edit station) }
  output
}

fn run_in_savepoint(
  edit station: Station,
  query: Str,
  label: Str,
  has_variable: Bool,
) -> List<Text> {
  // The only things that it types are the query, our savepoint's statements, and a ROLLBACK of a
  // transaction that isn't the user's.
  claim before run_and_capture(_, text, _) { text == query }
  claim before run_and_discard(_, text) {
    if old station.psql.prompt.transaction.is_open() {
      text == "SAVEPOINT second_thoughts;"
        or text == "ROLLBACK TO SAVEPOINT second_thoughts;"
        or text == "RELEASE SAVEPOINT second_thoughts;"
    } else {
      text == "ROLLBACK;"
    }
  }

  // What it returns is what the console printed for that query.
  claim run_and_capture.calls.size <= 1
  claim if succeeds and not result.is_empty() {
    last run_and_capture returned output and result == output
  }

  // In a transaction, the query comes straight after a savepoint.
  claim before run_and_capture(_, _, _) {
    if old station.psql.prompt.transaction.is_open() {
      last run_and_discard(text: "SAVEPOINT second_thoughts;") returned _
    }
  }

  // The savepoint is rolled back after the query, and only then released, unless the prompt has
  // shown that the transaction is gone.
  claim if succeeds and old station.psql.prompt.transaction.is_open() {
    after run_and_capture(then, _, _) returned _ {
      not then.psql.prompt.transaction.is_open()
        or run_and_discard(text: "ROLLBACK TO SAVEPOINT second_thoughts;") returned _
    }
  }

  claim before run_and_discard(_, text) {
    if text == "RELEASE SAVEPOINT second_thoughts;" {
      last run_and_discard(text: "ROLLBACK TO SAVEPOINT second_thoughts;") returned _
    }
  }

  // A transaction that's still open isn't left with our savepoint.
  claim if succeeds and old station.psql.prompt.transaction is :active {
    not station.psql.prompt.transaction.is_open()
      or last run_and_discard(text: "RELEASE SAVEPOINT second_thoughts;") returned _
  }

  // If the query leaves a transaction where there was none, that has been told to roll back.
  claim if succeeds and not old station.psql.prompt.transaction.is_open() {
    not station.psql.prompt.transaction.is_open()
      or last run_and_discard(text: "ROLLBACK;") returned _
  }

  // Nothing is typed in a transaction that has failed, where no savepoint can be made.
  claim if old station.psql.prompt.transaction is :failed {
    run_and_capture never called and run_and_discard never called
  }

  before = station.psql.prompt.transaction
  if before is :failed { return [] }

  // Without a savepoint, a query that fails or is canceled would abort the user's transaction.
  needs_savepoint = before is :active
  if needs_savepoint { run_and_discard(edit station, "SAVEPOINT second_thoughts;") }

  // The SAVEPOINT has set psql's variables too.
  if needs_savepoint and has_variable { variables.restore(edit station) }
  if needs_savepoint and not station.psql.prompt.transaction.is_open() { return [] }
  output = run_and_capture(edit station, query, can_interrupt: true)

  // With ON_ERROR_ROLLBACK, psql's own RELEASE can lose the connection after the answer has come.
  has_lost_connection = station.psql.has_lost_connection()
  if needs_savepoint and station.psql.prompt.transaction.is_open() {
    run_and_discard(edit station, "ROLLBACK TO SAVEPOINT second_thoughts;")
  }

  if needs_savepoint and station.psql.prompt.transaction.is_open() {
    run_and_discard(edit station, "RELEASE SAVEPOINT second_thoughts;")
  }

  // With AUTOCOMMIT off, psql has begun a transaction for the query.
  if not needs_savepoint and station.psql.prompt.transaction.is_open() {
    run_and_discard(edit station, "ROLLBACK;")
  }

  if not has_lost_connection { return output }
  show(edit station, answers.complaints(output, label))
  []
}
