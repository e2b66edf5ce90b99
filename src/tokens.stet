// Splits SQL into tokens, and ends each quote and comment where psql does.

// What a token is. It has nothing of what's inside a quote, and a comment isn't a token at all. So
// code that's given only kinds can't be swayed by either.
pub type Kind =
  | word(Text)  // a keyword or a bare name, in lower case
  | number
  | string
  | quoted_name
  | symbol(u8)
  | cast
  | command(Command)
  | doubtful(Doubt)

// One of psql's backslash commands, which runs to the end of its line.
pub data Command {
  name: Text,
  words: List<Text> = [],  // its arguments, as far as the first quote
  has_arguments: Bool = false,
  is_plain: Bool = true,         // whether the line has no second command and no `shell command`
  later_names: List<Text> = [],  // those of any further commands on the line
}

// Text that the console may not read as we do.
pub type Doubt =
  | variable       // :name, which psql replaces with any text at all
  | joined_number  // 1where, whose meaning depends on the server's version

pub data Token { kind: Kind, start: Size, end: Size }

// A quote or a comment that has begun.
pub type Opening =
  | string
  | escape_string  // E'…', in which a backslash can escape a quote
  | quoted_name
  | dollar_quote(tag: Text)
  | comment(depth: Int)

// A place in a text that may still grow. `start` is where the opening began, if there is one.
pub type Lexer {
  pub readonly position: Size = 0,
  pub readonly opening: Opening? = none,
  pub readonly start: Size = 0,
}

const blanks = ascii_set(" \t\n")
const digits = ascii_set("0123456789")

fn starts_name(byte: u8) -> Bool { byte.is_letter() or byte == '_' or byte >= 0x80 }
fn continues_tag(byte: u8) -> Bool { starts_name(byte) or byte.is_digit() }
fn continues_name(byte: u8) -> Bool { continues_tag(byte) or byte == '$' }

fn end_of_run(text: [u8], from: Size, belongs: fn(u8) -> Bool) -> Size {
  var at = from
  while at < text.size and belongs(text[at]) { at += 1 }
  at
}

pub fn Lexer.new() -> Lexer { Lexer {} }

// Returns the next token, or none at the end of the text. Call it again when the text has grown.
// The text has to be whole lines, since only a quote or a comment can be resumed.
pub fn Lexer.next(edit self, text: Str) -> Token? {
  while @position < text.size {
    found = if @opening is some(opening) { @read_inside(text, opening) } else { @read_code(text) }
    if found is some(kind) { return Token { kind, start: @start, end: @position } }
  }

  none
}

// Reads one token, or skips blanks or a line's comment, or reads an opening.
fn Lexer.read_code(edit self, text: Str) -> Kind? {
  @start = @position
  rest = text[@position..]
  first = rest[0]
  if blanks.has(first) { return @skip(rest.skip(0, blanks)) }
  if rest.starts_with("--") { return @skip(rest.find_or_end('\n')) }
  if opening_of(rest) is some((opening, size)) {
    @opening = opening
    return @skip(size)
  }

  (kind, size) = plain_token(rest)
  @position += size
  kind
}

fn Lexer.skip(edit self, size: Size) -> Kind? {
  @position += size
  none
}

fn opening_of(rest: Str) -> (Opening, Size)? {
  if rest.starts_with("'") { return (:string, 1) }
  if rest.starts_with("e'") or rest.starts_with("E'") { return (:escape_string, 2) }
  if rest.starts_with("\"") { return (:quoted_name, 1) }
  if rest.starts_with("/*") { return (:comment(1), 2) }
  if not rest.starts_with("$") or (try rest.get(1)).is_digit() { return none }

  tag_end = end_of_run(rest, 1, continues_tag)
  if rest.get(tag_end) != '$' { return none }
  (:dollar_quote(rest[..tag_end + 1]), tag_end + 1)
}

// Returns the kind and the size of the token that `rest` begins with, which isn't a quote.
fn plain_token(rest: Str) -> (Kind, Size) {
  first = rest[0]
  if starts_name(first) {
    size = end_of_run(rest, 0, continues_name)
    return (:word(rest[..size].lower_ascii()), size)
  }

  if first.is_digit() {
    size = number_size(rest)
    is_joined = rest.get(size) is some(next) and starts_name(next)
    return (if is_joined { :doubtful(:joined_number) } else { :number }, size)
  }

  if first == '\\' {
    size = rest.find_or_end('\n')
    return (:command(read_command(rest[1..size])), size)
  }

  if rest.starts_with("::") { return (:cast, 2) }
  if first == ':' and rest.get(1) is some(next) and starts_name(next) {
    return (:doubtful(:variable), end_of_run(rest, 1, continues_tag))
  }

  (:symbol(first), 1)
}

fn number_size(rest: Str) -> Size {
  var size = rest.skip(0, digits)
  if rest.get(size) == '.' { size = rest.skip(size + 1, digits) }
  if rest.get(size) is not some('e' | 'E') { return size }

  exponent = if rest.get(size + 1) is some('+' | '-') { size + 2 } else { size + 1 }
  if rest.get(exponent) is some('0'..='9') { rest.skip(exponent, digits) } else { size }
}

fn read_command(line: Str) -> Command {
  name = command_name(line)
  arguments = line[name.size..]
  unquoted = arguments[..end_of_run(arguments, 0, byte => byte is not '\'' | '"' | '`' | '\\')]
  Command {
    name,
    words: unquoted.words().map(word => word.lower_ascii()),
    has_arguments: not arguments.is_blank(),
    is_plain: not line.has('\\') and not line.has('`'),
    later_names: later_names(arguments),
  }
}

fn command_name(line: Str) -> Str {
  line[..end_of_run(line, 0, byte => not blanks.has(byte) and byte != '\\')]
}

// Each backslash that's outside quotes begins another command.
fn later_names(arguments: Str) -> List<Text> {
  var names = List<Text>(), at: Size = 0
  while arguments.get(at) is some(byte) {
    at += 1
    if byte == '\\' { names.push(command_name(arguments[at..])) }
    if byte is '\'' | '"' | '`' {
      at = end_of_quote(arguments, at, byte, byte == '\'') else break
    }
  }

  names
}

// Reads on inside a quote or a comment, and returns the quote's kind if it has ended.
fn Lexer.read_inside(edit self, text: Str, opening: Opening) -> Kind? {
  (end, kind): (Size?, Kind?) = match opening {
    :string => (end_of_quote(text, @position, '\'', false), :string)
    :escape_string => (end_of_quote(text, @position, '\'', true), :string)
    :quoted_name => (end_of_quote(text, @position, '"', false), :quoted_name)
    :dollar_quote(tag) => (end_of_dollar_quote(text, @position, tag), :string)
    :comment(depth) => {
      @read_comment(text, depth)
      return none
    }
  }

  @position = end else text.size
  if end is none { return none }
  @opening = none
  kind
}

// Returns the position after the quote that closes a string or a name. A doubled quote doesn't.
fn end_of_quote(text: [u8], from: Size, quote: u8, has_escapes: Bool) -> Size? {
  claim result == closing(text, from, quote, has_escapes)

  var at = from
  while at < text.size {
    if text[at] == quote and text.get(at + 1) != quote { return at + 1 }
    at += if text[at] == quote or (has_escapes and text[at] == '\\') { 2 } else { 1 }
  }

  none
}

spec fn closing(text: [u8], at: Int, quote: u8, has_escapes: Bool) -> Int? {
  decreases text.size + 2 - at

  byte = text.get(at) else return none
  if byte == quote and text.get(at + 1) != quote { return at + 1 }
  is_pair = byte == quote or (has_escapes and byte == '\\')
  closing(text, if is_pair { at + 2 } else { at + 1 }, quote, has_escapes)
}

// Only quote marks and backslashes decide where a quote ends. Any other bytes can be changed.
pub proof fn words_never_end_a_quote(a: [u8], b: [u8], at: Int, quote: u8, has_escapes: Bool) {
  require a.size == b.size
  require every i in 0..a.size {
    (a[i] == quote) == (b[i] == quote) and (a[i] == '\\') == (b[i] == '\\')
  }

  claim closing(a, at, quote, has_escapes) == closing(b, at, quote, has_escapes)
  decreases a.size + 2 - at

  if 0 <= at < a.size {
    words_never_end_a_quote(a, b, at + 1, quote, has_escapes)
    words_never_end_a_quote(a, b, at + 2, quote, has_escapes)
  }
}

fn end_of_dollar_quote(text: [u8], from: Size, tag: Str) -> Size? {
  from + (try text[from..].find_bytes(tag)) + tag.size
}

// Reads as far as the next change of depth, since comments nest.
fn Lexer.read_comment(edit self, text: [u8], depth: Int) {
  mark = next_comment_mark(text, @position) else {
    @position = text.size
    return
  }

  @position = mark + 2
  new_depth = if text[mark] == '/' { depth + 1 } else { depth - 1 }
  @opening = if new_depth == 0 { none } else { :comment(new_depth) }
}

fn next_comment_mark(text: [u8], from: Size) -> Size? {
  // It finds the first /* or */, and stops for nothing else.
  claim if result is some(mark) { from <= mark and is_comment_mark(text, mark) }
  claim every at in from..(result else text.size) { not is_comment_mark(text, at) }

  for at in from..text.size - 1 {
    if (text[at], text[at + 1]) is ('/', '*') | ('*', '/') { return at }
  }

  none
}

spec fn is_comment_mark(text: [u8], at: Int) -> Bool {
  (text.get(at) == '/' and text.get(at + 1) == '*')
    or (text.get(at) == '*' and text.get(at + 1) == '/')
}
