// Writes the query that counts a change's rows, and finds its answer in the console's output.

import ./changes { Change, Span }
import ./statements { Statement }

// The answer is printed between a label and a `!`, so that it's found in any of psql's output
// formats. A full stop wouldn't do, since psql puts one where it wraps a value. The caller makes up
// a new `label` each time, so that nothing else can pass for it.
pub fn query(statement: Statement, change: Change, label: Str) -> Text {
  claim result == selected(statement, change, "'" + label + "=' || count(*) || '!'") + ";"

  selection(statement, change, "'{label}=' || count(*) || '!'") + ";"
}

// Returns a SELECT of these columns from the rows that a change reaches, with no semicolon.
pub fn selection(statement: Statement, change: Change, columns: Str) -> Text {
  claim result == selected(statement, change, columns)

  var text = ""
  if change.prefix is some(prefix) { text.add("{excerpt(statement, prefix)} ") }
  text.add("SELECT {columns} FROM {excerpt(statement, change.target)}")

  filter = if change.condition is some(span) { " WHERE {excerpt(statement, span)}" } else { "" }

  // A row that joins with several others is still changed only once.
  text.add(match change.joined {
    some(joined) => " WHERE EXISTS (SELECT 1 FROM {excerpt(statement, joined)}{filter})"
    none => filter
  })

  text
}

// All that it takes from the statement is the four parts that `change` marks.
spec fn selected(statement: Statement, change: Change, columns: [u8]) -> [u8] {
  lead = if change.prefix is none { "" } else { spelled(statement, change.prefix) + " " }
  front = lead + "SELECT " + columns + " FROM " + spelled(statement, change.target)
  test = if change.condition is none {
    ""
  } else {
    " WHERE " + spelled(statement, change.condition)
  }

  if change.joined is none { return front + test }
  front + " WHERE EXISTS (SELECT 1 FROM " + spelled(statement, change.joined) + test + ")"
}

// Returns these tokens as they were written, with a space in place of any blanks and comments.
pub fn excerpt(statement: Statement, span: Span) -> Text {
  claim result == spelled(statement, span)

  var text = ""
  for at in span.start..span.end {
    token = statement.tokens[at]
    if at > span.start and statement.tokens[at - 1].end < token.start { text.push(' ') }
    text.add(statement.text[token.start..token.end])
  }

  text
}

pub spec fn spelled(statement: Statement, part: Span?) -> [u8] {
  opaque

  span = part else return []
  spelled_between(statement, span.start, span.end)
}

spec fn spelled_between(statement: Statement, start: Int, end: Int) -> [u8] {
  decreases end - start

  token = statement.tokens.get(end - 1) else return []
  if end <= start or not (token.start <= token.end <= statement.text.size) { return [] }
  has_gap =
    end - 1 > start and statement.tokens.get(end - 2) is some(before) and before.end < token.start
  spelled_between(statement, start, end - 1)
    + (if has_gap { " " } else { "" })
    + statement.text.bytes[token.start..token.end]
}

pub fn find_answer(output: [Text], label: Str) -> Int? {
  claim if result is some(rows) {
    any line in output { gives_answer(line, label, rows) }
  }

  for line in output {
    var rest = line[..]
    while rest.cut_text("{label}=") is (_, some(after)) {
      invariant rest.size <= line.size and rest == line.bytes[line.size - rest.size..]

      if after.cut('!') is (digits, some(_)) and digits.parse_digits(10) is some(number) {
        return Int.of(number)
      }

      rest = after
    }
  }

  none
}

// Whether the line has `label=`, then all the digits of this number, and then `!`.
pub spec fn gives_answer(line: [u8], label: [u8], rows: Int) -> Bool {
  opaque

  any start in 0..line.size {
    any end in start..line.size {
      appears_at(line, label + "=", start - label.size - 1)
        and line[start..end].parse_digits(10) == rows
        and line[end] == '!'
    }
  }
}
