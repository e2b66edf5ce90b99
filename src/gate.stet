// Decides whether a statement goes to the console. This is the only place that types a user's
// statement.

import codec
import ./backslashes
import ./cascades
import ./changes { Change }
import ./counts
import ./keyboard
import ./keystrokes
import ./names
import ./probes { count_further, count_rows, has_lost, read_catalog }
import ./prompts { Transaction }
import ./reach { Reach, by_table, row_count }
import ./statements { Statement }
import ./station { Station }
import ./syntax
import ./tokens { Kind }
import ./triggers { untrusted }
import ./verdicts

const loss_warning = "The transaction is no longer open."

// psql would otherwise write ROLLBACK in the file that \o has sent the user's results to.
const quiet_rollback: [Str] = [
  `\set second_thoughts_QUIET :QUIET \set QUIET on`,
  "ROLLBACK;",
  `\set QUIET :second_thoughts_QUIET`,
]

pub data Policy {
  limit: Size,          // the most rows that may change without confirmation
  trusted: List<Text>,  // functions that change nothing, besides the built-in ones
}

// Returns whether the statement was typed and ran to its end, with no transaction lost on the way.
pub fn pass(edit station: Station, statement: Statement, policy: Policy) -> Bool {
  // The statement is typed just as it was cleared, and only then. Nothing is typed twice.
  claim before Station.run(_, text) {
    text == statement.text and clear(statement: statement, policy: policy) returned true
  }

  claim Station.run.calls.size <= 1
  claim if succeeds and result { Station.run returned true }

  // A statement that comes up inside a transaction is only typed inside one.
  claim before Station.run(then, _) {
    if old station.prompt.transaction.is_open() { then.prompt.transaction.is_open() }
  }

  // What follows it only goes on inside one too, unless it asked for the transaction to end, and
  // the connection held.
  claim if succeeds and result and old station.prompt.transaction.is_open() {
    station.prompt.transaction.is_open()
      or (asks_to_end(statement.kinds())
        and station.prompt.transaction is :idle
        and not station.was_cut_off)
  }

  before_count = station.prompt.transaction
  is_cleared = clear(edit station, statement, policy)
  if has_lost(station, before_count) {
    station.say(loss_warning, :warning)
  } else if is_cleared and not station.is_interrupted() {
    before = station.prompt.transaction
    has_run = station.run(statement.text)
    return check_transaction(edit station, statement, before) and has_run
  }

  station.say("Not run.", :warning)
  false
}

// Warns and returns false if a statement has left no transaction where there should be one.
fn check_transaction(edit station: Station, statement: Statement, before: Transaction) -> Bool {
  if station.prompt.transaction.is_open() { return true }
  kinds = statement.kinds()

  // At the prompt, a new connection looks just like a COMMIT that worked.
  is_connected = station.prompt.transaction is :idle and not station.was_cut_off
  if before.is_open() and not (verdicts.ends_transaction(kinds) and is_connected) {
    station.say(loss_warning, :warning)
    return false
  }

  if verdicts.begins_transaction(kinds) {
    station.say("The transaction didn't begin.", :warning)
    return false
  }

  true
}

spec fn asks_to_end(kinds: [Kind]) -> Bool {
  kinds.first() is some(:word("commit" | "end" | "rollback" | "abort"))
    and every kind in kinds { kind is not :word("to" | "prepared") }
}

// Returns whether the statement may run.
fn clear(edit station: Station, statement: Statement, policy: Policy) -> Bool {
  claim Station.run never called
  claim if succeeds and result {
    confirm(statement: statement) returned true
      or verdicts.judge returned :harmless
      or (any verdicts.judge(_, _) returned verdict {
        verdict is :insertion(rows) and rows <= policy.limit
      })
      or clear_change(statement: statement, policy: policy) returned true
  }

  // No answer can clear what has a control character, or was judged to take the keyboard.
  claim if succeeds and result {
    keystrokes.can_type(statement.text) and verdicts.judge never returned :needs_keyboard
  }

  // Nor can one clear what has the mark that's left by bytes that weren't UTF-8.
  claim if succeeds and result { not statement.text.contains("\u{fffd}") }
  claim before count_rows(_, _, _) { not statement.text.contains("\u{fffd}") }

  // Its backslashes are checked before it's counted or cleared, and again after anything that may
  // have taken a while, since the server's settings can change at any time.
  claim before count_rows(_, _, _) { is_freshly_checked(statement) }
  claim if succeeds and result { is_freshly_checked(statement) }

  // A deletion or an update is never cleared without an attempt to count it.
  claim if succeeds and result {
    after verdicts.judge(_, _) returned :change(found, call) {
      clear_change(change: found, unknown_function: call) returned true
    }
  }

  // A question about an INSERT has its number of rows.
  claim before confirm(_, _, warning, phrase) {
    last verdicts.judge returned verdict
      and if verdict is :insertion(rows) {
        states_rows(warning, rows) and phrase == "insert " + signed_decimal(rows)
      }
  }

  claim before verdicts.judge(kinds, trusted) {
    kinds == statement.kinds() and trusted == policy.trusted
  }

  if keyboard.is_garbled(statement.text) {
    station.say(keyboard.encoding_warning, :warning)
    return false
  }

  if not keystrokes.can_type(statement.text) {
    station.say("This has a control character, which the console would take as a key.", :warning)
    return false
  }

  if not check_backslashes(edit station, statement) { return false }
  is_approved = match verdicts.judge(statement.kinds(), policy.trusted) {
    :harmless => return true
    :change(change, unknown_function) =>
      clear_change(edit station, statement, change, unknown_function, policy)
    :insertion(rows) if rows <= policy.limit => return true
    :insertion(rows) => {
      warning = "{row_count(rows)} would be inserted in {station.prompt.database}."
      confirm(edit station, statement, warning, "insert {rows}")
    }
    :unrecognized(reason) =>
      confirm_blindly(edit station, statement, "Unrecognized: {reason.text()}.")
    :needs_keyboard => {
      station.say("This would have the console read keys itself, which can't be checked.", :warning)
      false
    }
  }

  is_approved and check_backslashes(edit station, statement)
}

spec fn is_freshly_checked(statement: Statement) -> Bool {
  last check_backslashes(statement: statement) returned true
    and (after confirm(_, _, _, _) returned _ { check_backslashes returned true })
    and after count_rows(_, _, _) returned _ { check_backslashes returned true }
}

// Warns and returns false if the server may not end the statement's strings where we do.
fn check_backslashes(edit station: Station, statement: Statement) -> Bool {
  claim if succeeds and result and backslashes.has_plain_backslash(statement) {
    strings_conform returned true
  }

  if not backslashes.in_plain_string(statement) { return true }
  has_variable = syntax.may_have_variable(statement.kinds())
  if has_variable { station.save_outcome() }
  conforms = strings_conform(edit station)
  if has_variable { station.restore_outcome() }
  if not conforms {
    station.say(
      "The server may read a backslash in this string as an escape. Write it as E'…'.",
      :warning,
    )
  }

  conforms
}

// Returns whether the server says that standard_conforming_strings is on.
fn strings_conform(edit station: Station) -> Bool {
  claim if succeeds and result {
    last backslashes.inquiry(label: label) returned _
      and last Station.inquire returned output
      and any line in output { line == label + " on" }
  }

  // It only types the inquiry, and a ROLLBACK of a transaction that isn't the user's.
  claim before Station.inquire(_, text) { backslashes.inquiry returned text }
  claim before Station.run_chore(_, text) {
    quiet_rollback.has(text) and not old station.prompt.transaction.is_open()
  }

  // No query runs in a failed transaction, with no connection or in an inactive \if.
  before = station.prompt.transaction
  if before is :failed or station.prompt.mark != '=' { return false }
  label = "strings_{codec.hex(Random.bytes(4))}"
  output = station.inquire(backslashes.inquiry(label))

  // With AUTOCOMMIT off, psql has begun a transaction for the inquiry.
  if not before.is_open() and station.prompt.transaction.is_open() {
    for line in quiet_rollback { station.run_chore(line) }
  }

  for line in backslashes.news(output, label) { station.say(line, :plain) }
  output.has("{label} on")
}

fn clear_change(
  edit station: Station,
  statement: Statement,
  change: Change,
  unknown_function: Text?,
  policy: Policy,
) -> Bool {
  claim Station.run never called
  claim if succeeds { count_rows(statement: statement, change: change) returned _ }

  // Without confirmation, it has a WHERE, and a count within the limit that has been shown.
  claim if succeeds and result and not (confirm(statement: statement) returned true) {
    change.condition is not none
      and unknown_function is none
      and last count_rows returned some(counted)
      and counted <= policy.limit
  }

  claim if succeeds and result and not (confirm(statement: statement) returned true) {
    after count_rows(_, _, _) returned some(rows) {
      any Station.say(_, text, _) returned _ { states_rows(text, rows) }
    }
  }

  // If one answer clears a change that was counted, a count has come back since that answer, and
  // it's at most the limit above the one that was confirmed. Any second question was confirmed too.
  claim if succeeds and result and confirm.calls.size == 1 {
    every count_rows(_, _, _) returned count {
      if count is some(rows) {
        after confirm(_, _, _, _) returned true {
          last count_rows returned some(fresh) and fresh <= rows + policy.limit
        }
      }
    }
  }

  claim if succeeds and result { confirm never returned false }

  // A question gives the count that came back, and has it in its phrase, or says that none did.
  claim before confirm(_, _, warning, phrase) {
    last count_rows returned count and match count {
      some(rows) => if count_rows.calls.size == 1 {
        states_rows(warning, rows) and phrase == change.verb.name + " " + signed_decimal(rows)
      } else {
        states_growth(warning, rows)
          and phrase == change.verb.name + " " + signed_decimal(rows) + " or more"
      }
      none => warning == "Its rows couldn't be counted."
    }
  }

  // It's only counted again once it has been confirmed, and never a third time.
  claim before count_rows(_, _, _) { count_rows never called or confirm returned true }
  claim count_rows.calls.size <= 2

  before = station.prompt.transaction
  count = measure(edit station, statement, change, policy.trusted)
  if has_lost(station, before) { return false }
  :whole(reach) = count else return confirm_uncounted(edit station, statement, change, count)

  own = describe_rows(statement, change, reach.rows, station.prompt.database)
  report = own + reach.details().map(line => "\n{line}").join("")
  total = reach.total()
  concern = concern_about(change, total, unknown_function, policy.limit)
  if concern is none and reach.triggers.is_empty() {
    station.say(report, :note)
    return true
  }

  warning = if concern is some(reason) { "{report}\n{reason}" } else { report }
  confirm(edit station, statement, warning, "{change.verb.name} {total}")
    and recount(edit station, statement, change, reach, policy)
}

// Other sessions may have been at work during the question. Returns whether the change may still
// run.
fn recount(
  edit station: Station,
  statement: Statement,
  change: Change,
  confirmed: Reach,
  policy: Policy,
) -> Bool {
  if not check_backslashes(edit station, statement) { return false }
  before = station.prompt.transaction
  count = measure(edit station, statement, change, policy.trusted)
  if has_lost(station, before) { return false }
  :whole(reach) = count else return confirm_uncounted(edit station, statement, change, count)
  for trigger in reach.triggers {
    if not confirmed.triggers.has(trigger) { station.say(trigger.text(), :warning) }
  }

  rows = reach.total()
  if rows - confirmed.total() > policy.limit {
    warning = describe_growth(confirmed.total(), rows)
    return confirm(edit station, statement, warning, "{change.verb.name} {rows} or more")
  }

  if rows != confirmed.total() { station.say("The count is now {rows.with_commas()}.", :note) }
  true
}

// What came of an attempt to count a change.
type Count =
  | whole(Reach)
  | partial(rows: Int)  // its own rows, but not what it takes with it
  | failed
  | refused  // since the server may now misread its strings

// Counts a change's rows, and then what it takes with it. After Ctrl-C it starts no further query.
fn measure(edit station: Station, statement: Statement, change: Change, trusted: [Text]) -> Count {
  rows = count_rows(edit station, statement, change) else return :failed
  if station.is_interrupted() { return :partial(rows) }
  if not check_backslashes(edit station, statement) { return :refused }
  catalog = read_catalog(edit station, statement, change) else return :partial(rows)
  columns = names.assigned_columns(statement, change)
  cascade = cascades.follow(catalog, change, columns) else return :partial(rows)
  triggers = untrusted(catalog, cascade.effects, trusted)
  if cascade.steps.is_empty() { return :whole(Reach { rows, triggers }) }

  if station.is_interrupted() { return :partial(rows) }
  if not check_backslashes(edit station, statement) { return :refused }
  tallies =
    count_further(edit station, statement, change, catalog, cascade) else return :partial(rows)
  further = by_table(catalog, tallies) else return :partial(rows)
  :whole(Reach { rows, further, triggers })
}

fn confirm_uncounted(
  edit station: Station,
  statement: Statement,
  change: Change,
  count: Count,
) -> Bool {
  if count is :refused { return false }
  warning = if count is :partial(rows) {
    own = describe_rows(statement, change, rows, station.prompt.database)
    "{own}\nWhat it takes with it couldn't be counted."
  } else {
    "Its rows couldn't be counted."
  }

  confirm_blindly(edit station, statement, warning)
}

fn describe_growth(confirmed: Int, rows: Int) -> Text {
  claim states_growth(result, rows)

  "The count has grown from {confirmed.with_commas()} to {rows.with_commas()}."
}

spec fn states_growth(message: [u8], rows: Int) -> Bool {
  opaque

  message.ends_with(" to " + decimal_with_commas(rows) + ".")
}

fn describe_rows(statement: Statement, change: Change, rows: Int, database: Str) -> Text {
  claim states_rows(result, rows)

  target = counts.excerpt(statement, change.target)
  "{row_count(rows)} of {target} to be {change.verb.participle} in {database}."
}

spec fn states_rows(message: [u8], rows: Int) -> Bool {
  opaque

  (decimal_with_commas(rows) + " row").is_prefix_of(message)
}

// Returns why a change that has been counted needs confirmation, or none if it doesn't.
fn concern_about(change: Change, rows: Int, unknown_function: Text?, limit: Size) -> Text? {
  if change.condition is none { return "It has no WHERE." }
  if rows > limit { return "That's over the limit of {limit.with_commas()}." }
  "It also calls {try unknown_function}(), whose effects aren't known."
}

// With no number to repeat, the user names the database.
fn confirm_blindly(edit station: Station, statement: Statement, warning: Str) -> Bool {
  // Enter alone can't confirm it, even if there's no database to name.
  claim before confirm(_, _, _, phrase) { phrase.starts_with("run in") }

  confirm(edit station, statement, warning, "run in {station.prompt.database}".trim())
}

// Returns whether the user typed the phrase.
fn confirm(edit station: Station, statement: Statement, warning: Str, phrase: Str) -> Bool {
  claim before Station.read_answer(_, _, is_secret) {
    not is_secret and Station.begin_question returned _
  }

  // Each key of the answer came after the question began, and none is a marked paste.
  claim before keyboard.Keyboard.press(keys, _, event) {
    keyboard.Keyboard.begin_question returned _
      and keys.has_taken_new(event)
      and event is not :paste(_)
  }

  // The warning is shown first, and the question names the phrase.
  claim before Station.read_answer(_, question, _) {
    (any Station.say(_, text, _) returned _ { warning.is_prefix_of(text) })
      and ("Type \"" + phrase + "\"").is_prefix_of(question)
  }

  claim if succeeds and result {
    last Station.read_answer returned some(answer) and answer.trim() == phrase
  }

  station.begin_question()
  if station.is_interrupted() { return false }
  station.say("Held: {statement.text.replace("\n", "\n      ")}", :plain)
  if station.prompt.server is some(server) { station.say("On {server}.", :warning) }
  station.say("{warning}\n{station.prompt.transaction.description}", :warning)
  loop {
    answer = station.read_answer("Type \"{phrase}\" to run it, or \"no\": ") else return false
    if answer.trim() == phrase { return true }
    if answer.trim().lower_ascii() is "no" | "n" { return false }
    station.put_back(answer)
  }
}
