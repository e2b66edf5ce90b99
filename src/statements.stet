// Assembles statements from lines, however they're typed or pasted.

import ./outline { Item }
import ./tokens { Command, Kind, Lexer, Token, is_kind_of }

// What psql would act on in one go: SQL as far as its semicolon, or as far as the end of a line
// that has a backslash command. The text runs from the first token to the last, and the tokens'
// places count from its start.
pub data Statement { text: Text, tokens: List<Token> }

pub fn Statement.kinds(self) -> List<Kind> {
  claim result.size == @tokens.size and every at, token in @tokens { result[at] == token.kind }

  @tokens.map(token => token.kind)
}

// Returns none unless this is a backslash command with no SQL before it.
pub fn Statement.as_command(self) -> Command? {
  if @tokens is [only] and only.kind is :command(command) { command } else { none }
}

pub type Assembler {
  text: Text = "",
  lexer: Lexer = Lexer.new(),
  used: Size = 0,            // how much of the text has been given out as statements
  tokens: List<Token> = [],  // those of the unfinished statement
  parentheses: Size = 0,
  blocks: Size = 0,  // how many BEGINs and CASEs are open in a routine's body
}
  // A backslash command always ends its statement.
  claim every token in @tokens { token.kind is not :command(_) }

pub fn Assembler.new() -> Assembler { Assembler {} }

// Adds a line or several, and a line break after them.
pub fn Assembler.add(edit self, lines: Str) {
  if @used == @text.size { self = Assembler.new() }

  // A server ends a comment at a lone CR, and so does a console's line editor.
  @text.add(lines.replace("\r\n", "\n").replace("\r", "\n"))
  @text.add("\n")
}

// Returns the next complete statement. Empty statements are skipped, and so are comments between
// statements.
pub fn Assembler.next(edit self) -> Statement? {
  // Only a token can end a statement, so no semicolon in a quote or a comment does.
  claim if result is some(statement) {
    statement.tokens.last()?.kind
        is some(:symbol(';') | :command(_) | :word("help" | "quit" | "exit"))
      and every at in 0..statement.tokens.size - 1 { statement.tokens[at].kind is not :command(_) }
  }

  // Its tokens are those that were waiting, and then the text's next ones.
  claim gathers(old @tokens, (old self).upcoming(), result?.tokens else @tokens, @upcoming())

  while @lexer.next(@text) is some(token) {
    if @tokens.is_empty() and token.kind is :symbol(';') { continue }
    @track_nesting(token.kind)
    is_last = @is_ended_by(token)
    if is_last { return @finish_statement(token) }
    @tokens.push(token)
  }

  if @continuation_mark() is none { @used = @text.size }
  none
}

pub spec fn Assembler.upcoming(self) -> [Item] { @lexer.upcoming(@text) }

// Whether `now` is `earlier` followed by the items that have been read, less any empty statements.
pub spec fn gathers(earlier: [Token], items: [Item], now: [Token], unread: [Item]) -> Bool {
  used = items.size - unread.size
  skipped = used - (now.size - earlier.size)
  0 <= skipped <= used
    and items[used..] == unread
    and (earlier.is_empty() or skipped == 0)
    and (every at in 0..skipped { items[at] is :symbol(';') })
    and (every at, token in earlier { now[at].kind == token.kind })
    and every at in earlier.size..now.size {
      is_kind_of(now[at].kind, items[skipped + at - earlier.size])
    }
}

// Returns what psql's prompt would show for the unfinished statement, or none if there isn't one.
pub fn Assembler.continuation_mark(self) -> Char? {
  match @lexer.opening {
    some(:string | :escape_string) => '\''
    some(:quoted_name) => '"'
    some(:dollar_quote(_)) => '$'
    some(:comment(_)) => '*'
    none if @parentheses > 0 => '('
    none => if @tokens.is_empty() { none } else { '-' }
  }
}

pub spec fn Assembler.is_empty(self) -> Bool { @text.is_empty() and @tokens.is_empty() }

// Removes and returns all the text that hasn't been given out as statements.
pub fn Assembler.take_rest(edit self) -> Text {
  rest = copy @text[@used..]
  self = Assembler.new()
  rest
}

fn Assembler.track_nesting(edit self, kind: Kind) {
  match kind {
    :symbol('(') => @parentheses += 1
    :symbol(')') if @parentheses > 0 => @parentheses -= 1
    :word(word) if @parentheses == 0 and creates_routine(@tokens) => {
      if word == "begin" or (word == "case" and @blocks > 0) { @blocks += 1 }
      if word == "end" and @blocks > 0 { @blocks -= 1 }
    }
    else => {}
  }
}

// Only a routine can have semicolons in an unquoted body, as in BEGIN ATOMIC … END.
fn creates_routine(tokens: [Token]) -> Bool {
  if tokens.first()?.kind is not some(:word("create")) { return false }
  at = if tokens.get(1)?.kind is some(:word("or")) { 3 } else { 1 }
  tokens.get(at)?.kind is some(:word("function" | "procedure"))
}

fn Assembler.is_ended_by(self, token: Token) -> Bool {
  match token.kind {
    :symbol(';') => @parentheses == 0 and @blocks == 0
    :command(_) => true

    // psql takes these as commands when they're alone on a line.
    :word("help" | "quit" | "exit") =>
      @tokens.is_empty() and @text[token.end..].cut('\n').0.is_blank()
    else => false
  }
}

fn Assembler.finish_statement(edit self, take last: Token) -> Statement {
  claim result.tokens.size == old @tokens.size + 1 and result.tokens.last()?.kind == old last.kind
  claim every at, token in old @tokens { result.tokens[at].kind == token.kind }

  var tokens = replace(edit @tokens, [])
  tokens.push(last)
  start = tokens[0].start
  @used = @lexer.position
  @parentheses = 0
  @blocks = 0
  for edit token in tokens {
    token.start -= start
    token.end -= start
  }

  Statement { text: @text[start..@used], tokens }
}
