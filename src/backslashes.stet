// With standard_conforming_strings off, a backslash in a plain '…' can escape a quote, so that the
// string doesn't end where we think. This finds such strings, and asks the server for that setting.

import ./statements { Statement }
import ./tokens { Lexer }

// Whether a plain string has a backslash.
pub fn in_plain_string(statement: Statement) -> Bool {
  claim if has_plain_backslash(statement) { result }

  statement.tokens.any(token => {
    spelling = statement.text[token.start..token.end]
    is_at_risk(spelling) or (token.kind is :command(_) and in_command(spelling))
  })
}

pub spec fn has_plain_backslash(statement: Statement) -> Bool {
  any token in statement.tokens {
    statement.text.get(token.start) == '\''
      and any at in token.start..token.end { statement.text.get(at) == '\\' }
  }
}

fn is_at_risk(token: Str) -> Bool { token.starts_with("'") and token.has('\\') }

// psql reads a command's quotes itself, but what follows \copy, \\ or \; goes to the server.
fn in_command(line: Str) -> Bool {
  lower = line.lower_ascii()
  [`\copy`, `\\`, `\;`].any(mark => lower.cut_text(mark).1 is some(sql) and in_sql(sql))
}

fn in_sql(sql: Str) -> Bool {
  var lexer = Lexer.new()
  while lexer.next(sql) is some(token) {
    if is_at_risk(sql[token.start..token.end]) { return true }
  }

  lexer.opening is not none and is_at_risk(sql[lexer.start..])
}

// Has psql print the label and the setting. Unlike a SELECT, a SHOW doesn't fix a transaction's
// snapshot, and unlike a query's result, an \echo isn't changed by \pset or sent away by \o.
pub fn inquiry(label: Str) -> Text {
  variable = "{label}standard_conforming_strings"
  "SHOW standard_conforming_strings \\gset {label} \\echo {label} :{variable} \\unset {variable}"
}

// Returns the part of an inquiry's output that the user should see: why it failed, or else any
// notifications that came with it.
pub fn news(output: [Text], label: Str) -> [Text] {
  end = output.find_last_where(line => line.starts_with("{label} ")) else return output
  if output[end].ends_with("standard_conforming_strings") { return output[..end] }
  start = output[..end].find_where(line => line.starts_with("Asynchronous notification")) else end
  output[start..end]
}
