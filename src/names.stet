// Reads names as the server does: those of a change's table and columns, and of trusted functions.

import ./changes { Change }
import ./statements { Statement }
import ./syntax { find_keyword, keyword_at }

// Postgres cuts a longer name short.
const max_name_bytes = 63

// Returns the table's name as it was written, with any schema, and without ONLY or an alias.
pub fn table_name(statement: Statement, change: Change) -> Text {
  kinds = statement.kinds()
  (start, end) = (change.target.start, change.target.end)
  var at = if keyword_at(kinds, start) == "only" and start + 1 < end { start + 1 } else { start }
  var name = copy spelling(statement, at)
  while at + 2 < end and kinds[at + 1] is :symbol('.') {
    at += 2
    name.add(".{spelling(statement, at)}")
  }

  name
}

// Returns the columns that a change assigns, as the catalog spells them. Returns none if one isn't
// written out, as with :"name".
pub fn assigned_columns(statement: Statement, change: Change) -> List<Text>? {
  var columns = List<Text>()
  if change.verb is not :update { return columns }
  kinds = statement.kinds()
  set = change.target.end
  next_part = change.joined else change.condition
  end = next_part?.start else find_keyword(kinds, set, "returning") else kinds.size

  // The parentheses of `(a, b) = …` add no depth, so a name follows each comma that has none.
  var depth = 0, expects_name = true
  for at in set + 1..end {
    kind = kinds[at]
    if expects_name and kind is :symbol('(') { continue }
    if expects_name { columns.push(try identifier(statement, at)) }
    if kind is :symbol('(' | '[') { depth += 1 }
    if kind is :symbol(')' | ']') and depth > 0 { depth -= 1 }
    expects_name = kind is :symbol(',') and depth == 0
  }

  columns
}

// Returns a name in lower case, except for what's in double quotes.
pub fn folded(name: Str) -> Text {
  var parts = List<Text>()
  for at, part in name.split('"').list() {
    parts.push(if at % 2 == 0 { part.lower_ascii() } else { part })
  }

  parts.join(`"`)
}

fn identifier(statement: Statement, at: Size) -> Text? {
  written = spelling(statement, at)
  name = match statement.tokens[at].kind {
    :word(word) => copy word
    :quoted_name => written[1..written.size - 1].replace(`""`, `"`)
    else => return none
  }

  copy name.first_bytes(max_name_bytes)
}

fn spelling(statement: Statement, at: Size) -> Str {
  token = statement.tokens[at]
  statement.text[token.start..token.end]
}
