// Runs a query that the user doesn't see, and leaves their transaction and psql's variables as they
// were. Each method of Purpose is one way in which the two kinds of query differ.

import codec
import ./answers
import ./prompts { Prompt }
import ./statements { Statement }
import ./station { Station }
import ./syntax
import ./tokens { Kind }
import ./typist { run_and_capture, run_and_discard }
import ./variables

const quiet_on = `\set second_thoughts_QUIET :QUIET \set QUIET on`
const quiet_as_before = `\set QUIET :second_thoughts_QUIET`

pub type Purpose =
  | count    // one of the queries that find what a change reaches
  | setting  // a SHOW, which may come before any kind of statement

// No query runs in a failed transaction, with no connection or in an inactive \if. A count is still
// typed in the last two, where psql's complaint says why it has no answer.
fn Purpose.is_tried_at(self, prompt: Prompt) -> Bool {
  prompt.transaction is not :failed and (self is :count or prompt.mark == '=')
}

// A count has the user's own SQL, which may be wrong or slow. So Ctrl-C can cancel it, and in a
// transaction it needs a savepoint.
fn Purpose.may_fail(self) -> Bool { self is :count }

// Whether the user's statement may read a variable that the query sets.
fn Purpose.needs_variables_saved(self, kinds: [Kind]) -> Bool {
  match self {
    :count => syntax.has_quoted_variable(kinds)  // A change with a bare one is never counted.
    :setting => syntax.may_have_variable(kinds)
  }
}

// A SHOW leaves nothing in the file that \o has sent the user's results to, so nor should its
// ROLLBACK. A count writes there anyway.
fn Purpose.rolls_back_quietly(self) -> Bool { self is :setting }

// A SHOW's error or notifications are shown here. A count's caller shows its output, and only if it
// finds no answer there.
fn Purpose.shows_news(self) -> Bool { self is :setting }

// Whether the output is still returned if the connection was lost. A count is then of no use, but a
// SHOW's answer decides whether the user is also warned of their backslash.
fn Purpose.outlasts_connection(self) -> Bool { self is :setting }

// Returns a word for a query to print with its answer, so that nothing else can pass for that.
pub fn new_label(subject: Str) -> Text { "{subject}_{codec.hex(Random.bytes(4))}" }

pub fn show(edit station: Station, lines: [Text]) {
  if not lines.is_empty() { station.say(lines.join("\n"), :plain) }
}

// Returns the output of a query that's run on behalf of the user's statement.
pub fn run(
  edit station: Station,
  purpose: Purpose,
  statement: Statement,
  query: Str,
  label: Str,
) -> List<Text> {
  claim before run_and_undo(_, given, text, _, _) { given == purpose and text == query }
  claim run_and_undo.calls.size <= 1
  claim if succeeds { last run_and_undo returned output and result == output }

  saves_variables = purpose.needs_variables_saved(statement.kinds())
  if saves_variables { variables.save(edit station) }
  output = run_and_undo(edit station, purpose, query, label, saves_variables)
  if saves_variables { variables.restore(edit station) }
  output
}

fn run_and_undo(
  edit station: Station,
  purpose: Purpose,
  query: Str,
  label: Str,
  has_saved_variables: Bool,
) -> List<Text> {
  // The only things that it types are the query, a count's savepoint's statements, and a ROLLBACK
  // of a transaction that isn't the user's.
  claim before run_and_capture(_, text, _) { text == query }
  claim before run_and_discard(_, text) {
    if old station.psql.prompt.transaction.is_open() {
      purpose is :count
        and (text == "SAVEPOINT second_thoughts;"
          or text == "ROLLBACK TO SAVEPOINT second_thoughts;"
          or text == "RELEASE SAVEPOINT second_thoughts;")
    } else {
      text == "ROLLBACK;" or (purpose is :setting and (text == quiet_on or text == quiet_as_before))
    }
  }

  // What it returns is what the console printed for that query.
  claim run_and_capture.calls.size <= 1
  claim if succeeds and not result.is_empty() {
    last run_and_capture returned output and result == output
  }

  // In a transaction, a count comes straight after a savepoint.
  claim before run_and_capture(_, _, _) {
    if purpose is :count and old station.psql.prompt.transaction.is_open() {
      last run_and_discard(text: "SAVEPOINT second_thoughts;") returned _
    }
  }

  // The savepoint is rolled back after the query, and only then released, unless the prompt has
  // shown that the transaction is gone.
  claim if succeeds and purpose is :count and old station.psql.prompt.transaction.is_open() {
    after run_and_capture(then, _, _) returned _ {
      not then.psql.prompt.transaction.is_open()
        or run_and_discard(text: "ROLLBACK TO SAVEPOINT second_thoughts;") returned _
    }
  }

  claim before run_and_discard(_, text) {
    if text == "RELEASE SAVEPOINT second_thoughts;" {
      last run_and_discard(text: "ROLLBACK TO SAVEPOINT second_thoughts;") returned _
    }
  }

  // A transaction that's still open isn't left with our savepoint.
  claim if succeeds and purpose is :count and old station.psql.prompt.transaction is :active {
    not station.psql.prompt.transaction.is_open()
      or last run_and_discard(text: "RELEASE SAVEPOINT second_thoughts;") returned _
  }

  // If the query leaves a transaction where there was none, that has been told to roll back.
  claim if succeeds and not old station.psql.prompt.transaction.is_open() {
    not station.psql.prompt.transaction.is_open()
      or last run_and_discard(text: "ROLLBACK;") returned _
  }

  // Nothing is typed in a transaction that has failed, where no savepoint can be made.
  claim if old station.psql.prompt.transaction is :failed {
    run_and_capture never called and run_and_discard never called
  }

  if not purpose.is_tried_at(station.psql.prompt) { return [] }

  // Without a savepoint, a query that fails or is canceled would abort the user's transaction.
  before = station.psql.prompt.transaction
  needs_savepoint = before.is_open() and purpose.may_fail()
  if needs_savepoint {
    run_and_discard(edit station, "SAVEPOINT second_thoughts;")

    // The SAVEPOINT has set psql's variables too.
    if has_saved_variables { variables.restore(edit station) }
    if not is_in_transaction(station) { return [] }
  }

  output = run_and_capture(edit station, query, can_interrupt: purpose.may_fail())

  // With ON_ERROR_ROLLBACK, psql's own RELEASE can lose the connection after the answer has come.
  has_lost_connection = station.psql.has_lost_connection()
  if needs_savepoint { undo_savepoint(edit station) }

  // With AUTOCOMMIT off, psql has begun a transaction for the query.
  if not before.is_open() and is_in_transaction(station) {
    roll_back(edit station, is_quiet: purpose.rolls_back_quietly())
  }

  if has_lost_connection {
    show(edit station, answers.complaints(output, label))
    if not purpose.outlasts_connection() { return [] }
  } else if purpose.shows_news() {
    show(edit station, answers.news(output, label))
  }

  output
}

fn is_in_transaction(station: Station) -> Bool { station.psql.prompt.transaction.is_open() }

// The transaction may be lost before either step.
fn undo_savepoint(edit station: Station) {
  if not is_in_transaction(station) { return }
  run_and_discard(edit station, "ROLLBACK TO SAVEPOINT second_thoughts;")
  if not is_in_transaction(station) { return }
  run_and_discard(edit station, "RELEASE SAVEPOINT second_thoughts;")
}

fn roll_back(edit station: Station, is_quiet: Bool) {
  if is_quiet { run_and_discard(edit station, quiet_on) }
  run_and_discard(edit station, "ROLLBACK;")
  if is_quiet { run_and_discard(edit station, quiet_as_before) }
}
