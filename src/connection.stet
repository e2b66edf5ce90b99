// Tells from two prompts in a row whether psql lost its connection between them. It connects again
// by itself, so the usual prompt looks as if nothing had happened.

import ./prompts { Prompt }

// What a sealed prompt says.
pub data Status {
  prompt: Prompt,
  process_id: Text = "",        // that of the server's process for this session, if it gives one
  has_succeeded: Bool = false,  // whether the last query did
}

pub type Watch {
  pub readonly has_lost_connection: Bool = false,
  status: Status,
  may_switch: Bool = false,
  was_reported: Bool = false,
}

pub fn Watch.new(prompt: Prompt) -> Watch { Watch { status: Status { prompt } } }
pub fn Watch.forget_lost_connection(edit self) { @has_lost_connection = false }
pub fn Watch.begin_statement(edit self, may_switch: Bool) { @may_switch = may_switch }

pub fn Watch.see_line(edit self, line: Str) {
  if line.starts_with("The connection to the server was lost. Attempting reset: ") {
    @was_reported = true
  }
}

pub fn Watch.see_prompt(edit self, status: Status) {
  // A later prompt doesn't undo a loss.
  claim @has_lost_connection
    == (old @has_lost_connection
      or shows_lost_connection(old @status, status, @may_switch, old @was_reported))

  if shows_lost_connection(@status, status, @may_switch, @was_reported) {
    @has_lost_connection = true
  }

  @status = status
  @was_reported = false
}

// `may_switch` is whether the user may have asked for a new connection, and `was_reported` whether
// a line read like psql's report of a loss.
fn shows_lost_connection(
  before: Status,
  after: Status,
  may_switch: Bool,
  was_reported: Bool,
) -> Bool {
  // A connection doesn't go unnoticed, and nor does another take its place unasked.
  claim if before.prompt.transaction is not :unknown and after.prompt.transaction is :unknown {
    result
  }

  claim if not result and not may_switch and after.prompt.transaction is not :unknown {
    after.prompt.database != before.prompt.database
      or (after.process_id == before.process_id and before.prompt.transaction is not :unknown)
  }

  // What a query's rows say never makes a loss, if the same process is there before and after it.
  claim if result and after.has_succeeded {
    after.process_id.is_empty()
      or after.process_id != before.process_id
      or before.prompt.transaction is :unknown
      or after.prompt.transaction is :unknown
  }

  was_connected = before.prompt.transaction is not :unknown
  keeps_name = after.prompt.database == before.prompt.database

  // psql forgets the database's name when it fails to reconnect.
  if after.prompt.transaction is :unknown { return was_connected or not keeps_name }
  is_new = not was_connected or after.process_id != before.process_id
  if is_new and not may_switch and keeps_name { return true }

  // A server that has restarted may give the same id again, and a proxy may give none. That leaves
  // the report, unless the prompt shows that it was only a row.
  is_same = not is_new and not after.process_id.is_empty() and after.has_succeeded
  was_reported and not is_same and not after.prompt.transaction.is_open()
}
