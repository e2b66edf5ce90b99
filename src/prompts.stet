// Reads psql's prompts, which have the form %/%R%x%#: the database, a mark for what psql is waiting
// for, a mark for the transaction, and # or >. The server may come before those.

pub table Transaction | mark: Str | description: Str {
  idle                | ""        | "No transaction is open, so this can't be undone."
  active              | "*"       | "A transaction is open, so this can be rolled back."
  failed              | "!"       | "The open transaction has failed."
  unknown             | "?"       | "The console isn't connected."
}

pub fn Transaction.is_open(self) -> Bool { self is :active | :failed }

pub data Prompt {
  server: Text? = none,  // user@host:port
  database: Text,
  mark: Char,
  transaction: Transaction,
  sign: Char,
}

// Has psql give the server between two unit separators, since a name can have any printable
// character.
pub const server_format = "%037%n@%M:%>%037"
const separator = "\u{1f}"

// The marks for a new statement: the usual one, with no connection, and in an inactive \if. We
// leave out ^, since in that mode psql would run each line of a statement by itself.
const ready_marks = "=!@"
const continuation_marks = "-'\"$(*"

pub fn Prompt.is_ready(self) -> Bool { ready_marks.contains("{@mark}") }

pub fn Prompt.text(self) -> Text {
  front = if @server is some(server) { "{server} " } else { "" }
  "{front}{@database}{@mark}{@transaction.mark}{@sign} "
}

// `line` is the console's unfinished last line.
pub fn parse(line: Str) -> Prompt? {
  front = line.strip_prefix(separator) else return parse_usual(line)
  (server, rest) = front.cut_text(separator)
  prompt = try parse_usual(try rest)
  if prompt.transaction is :unknown { prompt } else { Prompt { ..prompt, server } }
}

fn parse_usual(line: Str) -> Prompt? {
  // A table's rows begin with a space.
  if line.starts_with(" ") { return none }
  sign = if line.ends_with("> ") { '>' } else { '#' }
  marked = try line.strip_suffix("{sign} ")

  // * and ! can be either kind of mark, so try the longer readings first.
  for transaction in [Transaction.active, :failed, :unknown, :idle] {
    front = marked.strip_suffix(transaction.mark) else continue
    for mark in (ready_marks + continuation_marks).chars {
      database = front.strip_suffix("{mark}") else continue

      // Only a console with no connection has no database. It keeps the name until it has tried to
      // reconnect.
      if database.is_empty() and transaction is not :unknown { continue }
      return Prompt { database, mark, transaction, sign }
    }
  }

  none
}

// Whether this unfinished line is psql's or ssh's request for a secret.
pub fn asks_for_secret(line: Str) -> Bool {
  lower = line.lower_ascii()
  lower.ends_with(": ")
    and not lower.starts_with(" ")
    and ["password", "passphrase", "enter it again"].any(word => lower.contains(word))
}
