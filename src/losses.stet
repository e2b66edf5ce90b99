// Tells the user when they've lost their connection or their transaction. `before` is always what
// the prompt showed before the statement or the count.

import ./prompts { Transaction }
import ./statements { Statement }
import ./station { Station }
import ./verdicts

pub fn has_lost_connection_or_transaction(station: Station, before: Transaction) -> Bool {
  station.psql.has_lost_connection()
    or (before.is_open() and not station.psql.prompt.transaction.is_open())
}

pub fn warn(edit station: Station, before: Transaction) {
  warning = if before.is_open() {
    "The transaction is no longer open."
  } else {
    "The connection was lost."
  }

  station.say(warning, :warning)
}

// Warns and returns false if a statement has lost the connection, or has left no transaction where
// there should be one.
pub fn check_after(edit station: Station, statement: Statement, before: Transaction) -> Bool {
  after = station.psql.prompt.transaction
  if after.is_open() and not station.psql.has_lost_connection() { return true }
  kinds = statement.kinds()

  // At the prompt, a new connection looks just like a COMMIT that worked.
  has_ended_as_asked =
    verdicts.ends_transaction(kinds) and after is :idle and not station.psql.has_lost_connection()
  needs_warning = has_lost_connection_or_transaction(station, before) and not has_ended_as_asked
  if needs_warning { warn(edit station, before) }
  if verdicts.begins_transaction(kinds) and not before.is_open() {
    station.say("The transaction didn't begin.", :warning)
    return false
  }

  not needs_warning
}
