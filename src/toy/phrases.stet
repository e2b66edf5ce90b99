// A run of a statement's tokens, which the toy console takes apart from the front.

import /src/statements { Statement }
import /src/syntax
import /src/tokens { Kind }

pub data SqlError { message: Text }

pub type Phrase { kinds: List<Kind>, texts: List<Text>, at: Size = 0 }

// Leaves out the semicolon or the \g.
pub fn Phrase.of(statement: Statement) -> Phrase {
  tokens = statement.tokens[..statement.tokens.size - 1]
  Phrase {
    kinds: tokens.map(token => token.kind),
    texts: tokens.map(token => copy statement.text[token.start..token.end]),
  }
}

pub fn Phrase.is_empty(self) -> Bool { @at == @kinds.size }
pub fn Phrase.peek(self) -> Kind? { @kinds.get(@at) }

pub fn Phrase.has_keyword(self, keyword: Str) -> Bool {
  syntax.has_keyword(@kinds[@at..], [keyword])
}

pub fn Phrase.syntax_error(self) -> SqlError {
  text = @texts.get(@at) else return SqlError { message: "syntax error at end of input" }
  SqlError { message: "the toy console doesn't understand this, at or near \"{text}\"" }
}

// Returns the next token as it was written.
pub fn Phrase.next_text(edit self) -> Text {
  text = @texts.get(@at) else fail @syntax_error()
  @at += 1
  text
}

// Moves past these keywords or symbols, which have spaces between them, if they come next.
pub fn Phrase.eat(edit self, wanted: Str) -> Bool {
  var at = @at
  for word in wanted.words() {
    if not (@texts.get(at) is some(text) and text.equals_no_case_ascii(word)) { return false }
    at += 1
  }

  @at = at
  true
}

pub fn Phrase.need(edit self, wanted: Str) {
  if not @eat(wanted) { fail @syntax_error() }
}

pub fn Phrase.need_end(self) {
  if not @is_empty() { fail @syntax_error() }
}

pub fn Phrase.name(edit self) -> Text {
  match @peek() {
    some(:word(_)) => @next_text().lower_ascii()
    some(:quoted_name) => unquote(@next_text())
    else => fail @syntax_error()
  }
}

// Returns the contents of a '…' or a "…".
pub fn unquote(quoted: Str) -> Text {
  quote = quoted[..1]
  quoted[1..quoted.size - 1].replace(quote.repeat(2), quote)
}

// Removes a clause from the end, and returns it without its keyword.
pub fn Phrase.cut_clause(edit self, keyword: Str) -> Phrase? {
  at = try syntax.find_keyword(@kinds, @at, keyword)
  clause = @part(at + 1, @kinds.size)
  @kinds.truncate(at)
  @texts.truncate(at)
  clause
}

// Splits what's left at its commas.
pub fn Phrase.items(self) -> List<Phrase> {
  var items = List<Phrase>(), from = @at
  while syntax.find_outer(@kinds, from, at => @kinds[at] is :symbol(',')) is some(comma) {
    items.push(@part(from, comma))
    from = comma + 1
  }

  items.push(@part(from, @kinds.size))
  items
}

// Moves past a list in parentheses, and returns its items.
pub fn Phrase.list(edit self) -> List<Phrase> { @group().items() }

// Moves past a pair of parentheses, and returns what's between them.
pub fn Phrase.group(edit self) -> Phrase {
  start = @at
  @need("(")
  end = syntax.find_outer(@kinds, start, at => @kinds[at] is :symbol(')')) else fail @syntax_error()
  @at = end + 1
  @part(start + 1, end)
}

fn Phrase.part(self, start: Size, end: Size) -> Phrase {
  Phrase { kinds: @kinds[start..end], texts: @texts[start..end] }
}
