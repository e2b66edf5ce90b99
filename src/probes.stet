// What we ask the console with hidden queries: what a change reaches, and how strings are read.

import json
import ./answers
import ./cascades { Cascade }
import ./catalog { Catalog }
import ./changes { Change }
import ./counts
import ./hidden { new_label, show }
import ./keystrokes
import ./names
import ./prompts { Prompt }
import ./statements { Statement }
import ./station { Station }
import ./tallies { Tally }

// Asks the console how many rows a change would reach. If it gives no number, shows what it said.
pub fn count_rows(edit station: Station, statement: Statement, change: Change) -> Int? {
  // The only query that it types is the count.
  claim before hidden.run(_, purpose, _, text, _) {
    purpose is :count and counts.query(statement: statement, change: change) returned text
  }

  // The number is the one that the console printed for this count, after this count's label.
  claim hidden.run.calls.size <= 1 and counts.query.calls.size <= 1
  claim if succeeds and result is some(rows) {
    last counts.query(label: label) returned _
      and last hidden.run returned output
      and any line in output { counts.gives_answer(line, label, rows) }
  }

  // A count only stands if the transaction is as it was.
  claim if succeeds and result is not none and old station.psql.prompt.transaction.is_open() {
    station.psql.prompt == old station.psql.prompt
  }

  before = copy station.psql.prompt
  label = new_label("rows")
  output =
    hidden.run(edit station, :count, statement, counts.query(statement, change, label), label)
  rows = counts.find_answer(output, label)
  if rows is none { show(edit station, output) }
  if has_disturbed_connection_or_transaction(station, before) { none } else { rows }
}

// Asks the console about the tables around a change, as they stand now.
pub fn read_catalog(edit station: Station, statement: Statement, change: Change) -> Catalog? {
  claim before answers.request(text, _, _) { catalog.query returned text }

  query = catalog.query(names.table_name(statement, change), change.has_cascade)
  ask<Catalog>(edit station, statement, query, new_label("catalog"))
}

// Asks the console how many further rows a change would reach through foreign keys.
pub fn count_further(
  edit station: Station,
  statement: Statement,
  change: Change,
  tables: Catalog,
  cascade: Cascade,
) -> List<Tally>? {
  claim before answers.request(text, _, _) {
    last tallies.query(statement: statement, change: change) returned some(written)
      and text == written
  }

  label = new_label("further")
  query = try tallies.query(statement, change, tables, cascade, label)

  // A table's or a column's name may have a control character.
  if not keystrokes.can_type(query) { return none }
  ask<List<Tally>>(edit station, statement, query, label)
}

// Returns whether the server says that standard_conforming_strings is on.
pub fn strings_conform(edit station: Station, statement: Statement) -> Bool {
  claim if succeeds and result {
    last answers.request(label: label) returned _
      and last hidden.run returned output
      and any line in output { line == label + " on" }
  }

  // The only query that it types is the SHOW.
  claim before hidden.run(_, purpose, _, text, _) {
    purpose is :setting and answers.request(query: "SHOW standard_conforming_strings") returned text
  }

  // Unlike a SELECT, a SHOW doesn't fix a transaction's snapshot.
  setting = "standard_conforming_strings"
  label = new_label("strings")
  request = answers.request("SHOW {setting}", setting, label)
  hidden.run(edit station, :setting, statement, request, label).has("{label} on")
}

// Returns the value in a query's column `answer`. If the console gives none, shows what it said.
fn ask<T: json.Json + Owned>(
  edit station: Station,
  statement: Statement,
  query: Str,
  label: Str,
) -> T? {
  claim before hidden.run(_, purpose, _, text, _) {
    purpose is :count and answers.request(query: query, label: label) returned text
  }

  claim if succeeds and result is not none and old station.psql.prompt.transaction.is_open() {
    station.psql.prompt == old station.psql.prompt
  }

  before = copy station.psql.prompt
  output =
    hidden.run(edit station, :count, statement, answers.request(query, "answer", label), label)
  value = if answers.find(output, label) is some(answer) {
    json.try_decode<T>(answer)
  } else {
    none
  }

  if value is none { show(edit station, answers.complaints(output, label)) }
  if has_disturbed_connection_or_transaction(station, before) { none } else { value }
}

fn has_disturbed_connection_or_transaction(station: Station, before: Prompt) -> Bool {
  station.psql.has_lost_connection()
    or (before.transaction.is_open() and station.psql.prompt != before)
}
