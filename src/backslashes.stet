// With standard_conforming_strings off, a backslash in a plain '…' can escape a quote, so that the
// string doesn't end where we think. This finds such strings, and refuses them unless it's on.

import ./messages
import ./probes { strings_conform }
import ./statements { Statement }
import ./station { Station }
import ./tokens { Lexer }

// Warns and returns false if the server may not end the statement's strings where we do.
pub fn check_backslashes(edit station: Station, statement: Statement) -> Bool {
  claim if succeeds and result and has_plain_backslash(statement) { strings_conform returned true }

  if not in_plain_string(statement) { return true }
  conforms = strings_conform(edit station, statement)
  if not conforms { station.say(messages.has_backslash, :warning) }

  conforms and not station.psql.has_lost_connection()
}

// Whether a plain string has a backslash.
fn in_plain_string(statement: Statement) -> Bool {
  claim if has_plain_backslash(statement) { result }

  statement.tokens.any(token => {
    spelling = statement.text[token.start..token.end]
    is_at_risk(spelling) or (token.kind is :command(_) and in_command(spelling))
  })
}

pub spec fn has_plain_backslash(statement: Statement) -> Bool {
  any token in statement.tokens {
    statement.text.get(token.start) == '\''
      and any at in token.start..token.end { statement.text.get(at) == '\\' }
  }
}

fn is_at_risk(token: Str) -> Bool { token.starts_with("'") and token.has('\\') }

// psql reads a command's quotes itself, but what follows \copy, \\ or \; goes to the server.
fn in_command(line: Str) -> Bool {
  lower = line.lower_ascii()
  [`\copy`, `\\`, `\;`].any(mark => lower.cut_text(mark).1 is some(sql) and in_sql(sql))
}

fn in_sql(sql: Str) -> Bool {
  var lexer = Lexer.new()
  while lexer.next(sql) is some(token) {
    if is_at_risk(sql[token.start..token.end]) { return true }
  }

  lexer.opening is not none and is_at_risk(sql[lexer.start..])
}
