// Decides whether a statement goes to the console. This is the only place that types a user's
// statement.

import ./backslashes { check_backslashes }
import ./changes { Change }
import ./habits
import ./keyboard
import ./keystrokes
import ./losses { has_lost_connection_or_transaction }
import ./measures { Count, measure }
import ./messages { Concern, closes_with, states_growth, states_rows }
import ./probes { count_further, count_rows, read_catalog }
import ./questions { confirm, confirm_blindly }
import ./reach { Reach, rows_in_all }
import ./statements { Statement }
import ./station { Station }
import ./tokens { Kind }
import ./typist
import ./verdicts

pub data Policy {
  limit: Size,          // the most rows that may change without confirmation
  trusted: List<Text>,  // functions that change nothing, besides the built-in ones
}

// Returns whether the statement was typed and ran to its end, with no connection or transaction
// lost on the way.
pub fn pass(edit station: Station, statement: Statement, policy: Policy) -> Bool {
  // The statement is typed just as it was cleared, and only then. Nothing is typed twice.
  claim before typist.run_and_show(_, text, _) {
    text == statement.text and clear(statement: statement, policy: policy) returned true
  }

  claim typist.run_and_show.calls.size <= 1
  claim if succeeds and result { typist.run_and_show returned true }

  // Once the connection has been lost, the statement is neither typed nor asked about, and what
  // follows it doesn't go on.
  claim before typist.run_and_show(then, _, _) { not then.psql.has_lost_connection() }
  claim before confirm(then, _, _, _) {
    old station.psql.has_lost_connection() or not then.psql.has_lost_connection()
  }

  claim if succeeds and result { not station.psql.has_lost_connection() }

  // A statement that comes up inside a transaction is only typed inside one.
  claim before typist.run_and_show(then, _, _) {
    if old station.psql.prompt.transaction.is_open() { then.psql.prompt.transaction.is_open() }
  }

  // What follows it only goes on inside one too, unless it asked for the transaction to end, and
  // the connection held.
  claim if succeeds and result and old station.psql.prompt.transaction.is_open() {
    station.psql.prompt.transaction.is_open()
      or (asks_to_end(statement.kinds())
        and station.psql.prompt.transaction is :idle
        and not station.psql.has_lost_connection())
  }

  before_count = station.psql.prompt.transaction
  is_cleared = clear(edit station, statement, policy)
  if has_lost_connection_or_transaction(station, before_count) {
    losses.warn(edit station, before_count)
  } else if is_cleared and not station.is_interrupted() {
    before = station.psql.prompt.transaction
    has_run = typist.run_and_show(edit station, statement.text, habits.of(statement.kinds()))
    return losses.check_after(edit station, statement, before) and has_run
  }

  station.say("Not run.", :warning)
  false
}

spec fn asks_to_end(kinds: [Kind]) -> Bool {
  kinds.first() is some(:word("commit" | "end" | "rollback" | "abort"))
    and every kind in kinds { kind is not :word("to" | "prepared") }
}

// Returns whether the statement may run.
fn clear(edit station: Station, statement: Statement, policy: Policy) -> Bool {
  claim typist.run_and_show never called
  claim if succeeds and result {
    confirm(statement: statement) returned true
      or verdicts.judge returned :harmless
      or (any verdicts.judge(_, _) returned verdict {
        verdict is :insertion(rows) and rows <= policy.limit
      })
      or clear_change(statement: statement, policy: policy) returned true
  }

  // No answer can clear what has a control character, or was judged to take the keyboard or to
  // set the prompt.
  claim if succeeds and result {
    keystrokes.can_type(statement.text)
      and verdicts.judge never returned :needs_keyboard
      and verdicts.judge never returned :sets_prompt
  }

  // Nor can one clear what has the mark that's left by bytes that weren't UTF-8.
  claim if succeeds and result { not statement.text.contains("\u{fffd}") }
  claim before count_rows(_, _, _) { not statement.text.contains("\u{fffd}") }

  // Its backslashes are checked before it's counted or cleared, and again after anything that may
  // have taken a while, since the server's settings can change at any time.
  claim before count_rows(_, _, _) { is_freshly_checked(statement) }
  claim before count_further(_, _, _, _, _) { is_freshly_checked(statement) }
  claim if succeeds and result { is_freshly_checked(statement) }

  // A deletion or an update is never cleared without an attempt to count it.
  claim if succeeds and result {
    after verdicts.judge(_, _) returned :change(found, call) {
      clear_change(change: found, unknown_function: call) returned true
    }
  }

  // A question about an INSERT has its number of rows.
  claim before confirm(_, _, warning, phrase) {
    last verdicts.judge returned verdict
      and if verdict is :insertion(rows) {
        states_rows(warning, rows) and phrase == "insert " + signed_decimal(rows)
      }
  }

  claim before verdicts.judge(kinds, trusted) {
    kinds == statement.kinds() and trusted == policy.trusted
  }

  if keyboard.is_garbled(statement.text) {
    station.say(keyboard.encoding_warning, :warning)
    return false
  }

  if not keystrokes.can_type(statement.text) {
    station.say(messages.has_control_character, :warning)
    return false
  }

  if not check_backslashes(edit station, statement) { return false }
  is_approved = match verdicts.judge(statement.kinds(), policy.trusted) {
    :harmless => return true
    :change(change, unknown_function) =>
      clear_change(edit station, statement, change, unknown_function, policy)
    :insertion(rows) if rows <= policy.limit => return true
    :insertion(rows) => {
      warning = messages.describe_insertion(rows, station.psql.prompt.database)
      confirm(edit station, statement, warning, "insert {rows}")
    }
    :unrecognized(reason) =>
      confirm_blindly(edit station, statement, messages.describe_unrecognized(reason))
    :needs_keyboard => {
      station.say(messages.needs_keyboard, :warning)
      false
    }
    :sets_prompt => {
      station.say(messages.sets_prompt, :warning)
      false
    }
  }

  is_approved and check_backslashes(edit station, statement)
}

spec fn is_freshly_checked(statement: Statement) -> Bool {
  last check_backslashes(statement: statement) returned true
    and (after confirm(_, _, _, _) returned _ { check_backslashes returned true })
    and (after count_rows(_, _, _) returned _ { check_backslashes returned true })
    and (after read_catalog(_, _, _) returned _ { check_backslashes returned true })
    and after count_further(_, _, _, _, _) returned _ { check_backslashes returned true }
}

fn clear_change(
  edit station: Station,
  statement: Statement,
  change: Change,
  unknown_function: Text?,
  policy: Policy,
) -> Bool {
  claim typist.run_and_show never called
  claim if succeeds { count_rows(statement: statement, change: change) returned _ }

  // Without confirmation, it has a WHERE, no trigger to name, and a total within the limit. Its
  // rows have been shown.
  claim if succeeds and result and not (confirm(statement: statement) returned true) {
    change.condition is not none
      and unknown_function is none
      and last measure returned :whole(counted)
      and counted.triggers.is_empty()
      and rows_in_all(counted) <= policy.limit
  }

  claim if succeeds and result and not (confirm(statement: statement) returned true) {
    after measure(_, _, _, _) returned :whole(counted) {
      any Station.say(_, text, _) returned _ { states_rows(text, counted.rows) }
    }
  }

  claim before measure(_, given, parts, trusted) {
    given == statement and parts == change and trusted == policy.trusted
  }

  // If one answer clears a change that was counted, a count has come back since that answer, and
  // it's at most the limit above the one that was confirmed. Any second question was confirmed too.
  claim if succeeds and result and confirm.calls.size == 1 {
    every measure(_, _, _, _) returned outcome {
      if outcome is :whole(counted) {
        after confirm(_, _, _, _) returned true {
          last measure returned :whole(fresh)
            and rows_in_all(fresh) <= rows_in_all(counted) + policy.limit
        }
      }
    }
  }

  claim if succeeds and result {
    confirm never returned false and measure never returned :abandoned
  }

  // A question gives the count that came back, and has the total in its phrase, or says what
  // couldn't be counted.
  claim before confirm(_, _, text, phrase) {
    last measure returned outcome and match outcome {
      :whole(counted) => if measure.calls.size == 1 {
        states_rows(text, counted.rows)
          and phrase == change.verb.name + " " + signed_decimal(rows_in_all(counted))
      } else {
        states_growth(text, rows_in_all(counted))
          and phrase == change.verb.name + " " + signed_decimal(rows_in_all(counted)) + " or more"
      }
      :partial(rows) =>
        states_rows(text, rows) and closes_with(text, "What it takes with it couldn't be counted.")
      :failed => text == "Its rows couldn't be counted."
      :abandoned => false
    }
  }

  // It isn't asked about once a count has lost the connection.
  claim before confirm(then, _, _, _) { not then.psql.has_lost_connection() }

  // It's only counted again once it has been confirmed, and never a third time.
  claim before count_rows(_, _, _) { count_rows never called or confirm returned true }
  claim count_rows.calls.size <= 2

  count = measure(edit station, statement, change, policy.trusted)
  :whole(reach) = count else return confirm_uncounted(edit station, statement, change, count)

  total = reach.total()
  concern = concern_about(change, total, unknown_function, policy.limit)
  remark = concern.map(reason => reason.text())
  report = messages.describe_reach(statement, change, reach, station.psql.prompt.database, remark)
  if concern is none and reach.triggers.is_empty() {
    station.say(report, :note)
    return true
  }

  confirm(edit station, statement, report, "{change.verb.name} {total}")
    and recount(edit station, statement, change, reach, policy)
}

// Returns why a change that has been counted needs confirmation, triggers aside.
fn concern_about(change: Change, rows: Int, unknown_function: Text?, limit: Size) -> Concern? {
  if change.condition is none { return :no_where }
  if rows > limit { return :over_limit(limit) }
  :unknown_function(try unknown_function)
}

// Other sessions may have been at work during the question. Returns whether the change may still
// run.
fn recount(
  edit station: Station,
  statement: Statement,
  change: Change,
  confirmed: Reach,
  policy: Policy,
) -> Bool {
  if not check_backslashes(edit station, statement) { return false }
  count = measure(edit station, statement, change, policy.trusted)
  :whole(reach) = count else return confirm_uncounted(edit station, statement, change, count)
  for trigger in reach.triggers {
    if not confirmed.triggers.has(trigger) and trigger.line() is some(line) {
      station.say(line, :warning)
    }
  }

  rows = reach.total()
  if rows - confirmed.total() > policy.limit {
    warning = messages.describe_growth(confirmed.total(), rows)
    return confirm(edit station, statement, warning, "{change.verb.name} {rows} or more")
  }

  if rows != confirmed.total() { station.say(messages.describe_new_count(rows), :note) }
  true
}

fn confirm_uncounted(
  edit station: Station,
  statement: Statement,
  change: Change,
  count: Count,
) -> Bool {
  if count is :abandoned { return false }
  warning = if count is :partial(rows) {
    remark = messages.further_uncounted
    messages.describe_reach(statement, change, Reach { rows }, station.psql.prompt.database, remark)
  } else {
    messages.uncounted
  }

  confirm_blindly(edit station, statement, warning)
}
