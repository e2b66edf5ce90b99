// Helpers that several modules' tests share.

import ./changes { Change }
import ./statements { Assembler, Statement }

pub fn statement(text: Str) -> Statement {
  var assembler = Assembler.new()
  assembler.add(text)
  assembler.next() else panic("the test's statement isn't complete")
}

pub fn change(text: Str) -> Change {
  kinds = statement(text).kinds()
  changes.parse(kinds[..kinds.size - 1]) else panic("the test's statement isn't a change")
}

// Text that would mislead a reader who lost track of a quote or a comment.
pub table Decoy | text: Str {
  semicolon     | ";"
  deletion      | " delete from orders; "
  condition     | " where id = 1 "
  returning     | " returning "
  call          | " purge("
  parenthesis   | ")"
  line_comment  | "--"
  block_comment | " /* ; */ "
  apostrophe    | "'"
  double_quote  | "\""
  dollars       | " $$ "
  command       | "\\g "
  variable      | " :id "
  line_break    | "\n"
}

pub type Quoting = plain | escaped | dollars

pub fn decoy_text(decoys: [Decoy]) -> Text { decoys.map(decoy => decoy.text).join("") }

pub fn as_string(text: Str, quoting: Quoting) -> Text {
  match quoting {
    :plain => "'{text.replace("'", "''")}'"
    :escaped => "E'{text.replace("\\", "\\\\").replace("'", "\\'")}'"
    :dollars => "$q${text}$q$"
  }
}

pub fn as_name(text: Str) -> Text { "\"x{text.replace("\"", "\"\"")}\"" }
pub fn as_comments(text: Str) -> Text { "/* {text} */ --{text.replace("\n", " ")}\n" }
