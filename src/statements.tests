import sql
import ./samples { Decoy, Quoting, as_comments, as_name, as_string, decoy_text }

fn drain(edit assembler: Assembler) -> List<Text> {
  var texts = List<Text>()
  while assembler.next() is some(statement) { texts.push(statement.text) }
  texts
}

fn split(text: Str) -> List<Text> {
  var assembler = Assembler.new()
  assembler.add(text)
  drain(edit assembler)
}

test split {
  "a; b;c"                       => ["a;", "b;"]
  ";; -- x\n/* y */ a /* z */ ;" => ["a /* z */ ;"]
  "a\r\n  b;"                    => ["a\n  b;"]
  "a -- x\r; b;"                 => ["a -- x\n;", "b;"]
  "a (b; c); d); e;"             => ["a (b; c);", "d);", "e;"]
  "\\c shop\na;"                 => ["\\c shop", "a;"]
  "a (\n\\r b;\nc;"              => ["a (\n\\r b;", "c;"]
  "quit \nhelp me;"              => ["quit", "help me;"]
  "begin; end;"                  => ["begin;", "end;"]
}

test "a routine's body stays in one statement" {
  start = each("create function", "CREATE OR REPLACE PROCEDURE")
  routine = "{start} f() begin atomic select case when a then 1 end; delete from t; end;"
  expect split("{routine} b;") == [routine, "b;"]
}

fn mark_after(text: Str) -> Char? {
  var assembler = Assembler.new()
  assembler.add(text)
  _ = drain(edit assembler)
  assembler.continuation_mark()
}

test mark_after {
  "a; -- b" => none
  "a; b"    => '-'
  "a ("     => '('
  "a ('"    => '\''
  "a \""    => '"'
  "do $x$"  => '$'
  "/* a"    => '*'
}

test "the rest has everything after the last statement, finished or not" {
  var assembler = Assembler.new()
  assembler.add("a; b;\n-- note\nc 'd")
  expect assembler.next()?.text == "a;"
  expect assembler.take_rest() == " b;\n-- note\nc 'd\n"
  expect assembler.next() is none and assembler.continuation_mark() is none
}

test "statements end in the same places whatever is quoted, whether pasted or typed" (
  fillings: List<(List<Decoy>, Quoting)>,
) {
  var expected = List<Text>()
  for (decoys, quoting) in fillings {
    text = decoy_text(decoys)
    expected.push("select {as_string(text, quoting)} {as_comments(text)} from {as_name(text)};")
  }

  script = expected.join(" ")
  expect split(script) == expected

  var assembler = Assembler.new(), typed = List<Text>()
  for line in script.lines() {
    assembler.add(line)
    typed += drain(edit assembler)
  }

  expect typed == expected
}

table Piece          | text: Str {
  word               | " a "
  escape_prefix      | "e"
  semicolon          | ";"
  apostrophe         | "'"
  escaped_apostrophe | "'x\\'"
  double_quote       | "\""
  dollars            | "$$"
  tagged             | "$t$"
  dash               | "-"
  slash              | "/"
  star               | "*"
  comment_start      | "/*"
  comment_end        | "*/"
  line_break         | "\n"
}

// The library follows the server, for which a string on the next line continues an E'…', escapes
// and all. psql reads a line at a time, so for it that string is a plain one.
fn has_continued_escape_string(script: Str) -> Bool {
  var lexer = Lexer.new(), follows_escape_string = false
  while lexer.next(script) is some(token) {
    if follows_escape_string and script[token.start] == '\'' { return true }
    follows_escape_string = token.kind is :string and script[token.start] == 'e'
  }

  follows_escape_string and lexer.opening is some(:string)
}

expect split("e'x'\n'y\\';") == ["e'x'\n'y\\';"]

test "any jumble of quotes is split as the standard library splits it" (pieces: List<Piece>) {
  script = pieces.map(piece => piece.text).join("") + "\n"

  // The library only knows a backslash command at the start of a statement.
  if sql.tokens(script).any(token => token.text == "\\") { return }

  if has_continued_escape_string(script) { return }

  var splitter = sql.Splitter.new(:postgres), expected = List<Text>()
  while splitter.next(script) is some(part) {
    if script.get(part.outer_end) == ';' { expected.push(script[part.start..=part.outer_end]) }
  }

  expect split(script) == expected
}
