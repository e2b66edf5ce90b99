// Splits SQL into tokens, and ends each quote and comment where psql does.

part proofs/tokens

import ./outline as model { Item, Mode, outline, step }

// What a token is. It has nothing of what's inside a quote, and a comment isn't a token at all. So
// code that's given only kinds can't be swayed by either.
pub type Kind =
  | word(Text)  // a keyword or a bare name, in lower case
  | number
  | string
  | quoted_name
  | symbol(u8)
  | cast
  | command(Command)
  | doubtful(Doubt)

// One of psql's backslash commands, which runs to the end of its line.
pub data Command {
  name: Text,
  // the rest of the line, with only the opening mark of each quote
  words: List<Text> = [],
  has_arguments: Bool = false,
  is_plain: Bool = true,  // whether the line has no second command and no `shell command`
}

pub fn Command.lower_words(self) -> List<Text> { @words.map(word => word.lower_ascii()) }

// Returns the names of any further commands on the line.
pub fn Command.later_names(self) -> List<Text> {
  @words.filter_map(word => copy try word.strip_prefix("\\"))
}

// Text that the console may not read as we do.
pub type Doubt =
  | variable       // :name, which psql replaces with any text at all
  | joined_number  // 1where, whose meaning depends on the server's version

pub data Token { kind: Kind, start: Size, end: Size }

// A quote or a comment that has begun.
pub type Opening =
  | string
  | escape_string  // E'…', in which a backslash can escape a quote
  | quoted_name
  | dollar_quote(tag: Text)
  | comment(depth: Int)

// A place in a text that may still grow. `start` is where the opening began, if there is one.
pub type Lexer {
  pub readonly position: Size = 0,
  pub readonly opening: Opening? = none,
  pub readonly start: Size = 0,
}
  claim if @opening is some(:dollar_quote(tag)) { tag.size > 0 }
  claim if @opening is some(:comment(depth)) { depth > 0 }

// The tokens that are still to come, by the outline.
pub spec fn Lexer.upcoming(self, text: [u8]) -> [Item] {
  if @position <= text.size { outline(text[@position..], mode_of(@opening)) } else { [] }
}

pub spec fn mode_of(opening: Opening?) -> Mode {
  match opening {
    none => :code
    some(:string) => :quote('\'', false)
    some(:escape_string) => :quote('\'', true)
    some(:quoted_name) => :quote('"', false)
    some(:dollar_quote(tag)) => :dollar_quote(tag)
    some(:comment(depth)) => :block_comment(depth)
  }
}

// An item has only one kind.
pub spec fn is_kind_of(kind: Kind, item: Item) -> Bool {
  match item {
    :word(spelling) => kind is :word(word) and word == spelling.lower_ascii()
    :command(spelling) => any line: Text {
      line == spelling and read_command(line) returns _ and kind == :command(read_command(line))
    }
    :symbol(byte) => kind is :symbol(symbol) and symbol == byte
    :string => kind is :string
    :quoted_name => kind is :quoted_name
    :number => kind is :number
    :joined_number => kind is :doubtful(:joined_number)
    :cast => kind is :cast
    :variable => kind is :doubtful(:variable)
  }
}

// Whether `after` is `before` less this one token, or less none.
pub spec fn is_read(kind: Kind?, before: [Item], after: [Item]) -> Bool {
  match kind {
    some(found) => before.size > 0 and is_kind_of(found, before[0]) and before[1..] == after
    none => before == after
  }
}

const blanks = ascii_set(" \t\n")
const digits = ascii_set("0123456789")

fn starts_name(byte: u8) -> Bool { byte.is_letter() or byte == '_' or byte >= 0x80 }
fn continues_tag(byte: u8) -> Bool { starts_name(byte) or byte.is_digit() }
fn continues_name(byte: u8) -> Bool { continues_tag(byte) or byte == '$' }

fn end_of_run(text: [u8], from: Size, belongs: fn(u8) -> Bool) -> Size {
  claim from <= result <= max(from, text.size)
    and (result >= text.size or not belongs(text[result]))
  claim every at in from..result { belongs(text[at]) }

  var at = from
  while at < text.size and belongs(text[at]) { at += 1 }
  at
}

pub fn Lexer.new() -> Lexer { Lexer {} }

// Returns the next token, or none at the end of the text. Call it again when the text has grown.
// The text has to be whole lines, since only a quote or a comment can be resumed.
pub fn Lexer.next(edit self, text: Str) -> Token? {
  claim is_read(result?.kind, (old self).upcoming(text), @upcoming(text))
  claim if result is none { @upcoming(text) == [] }

  while @position < text.size {
    found = if @opening is some(opening) { @read_inside(text, opening) } else { @read_code(text) }
    if found is some(kind) { return Token { kind, start: @start, end: @position } }
  }

  none
}

// Reads one token, or skips blanks or a line's comment, or reads an opening.
fn Lexer.read_code(edit self, text: Str) -> Kind? {
  proved require @position < text.size and @opening is none
  claim is_read(result, (old self).upcoming(text), @upcoming(text))

  @start = @position
  rest = text[@position..]
  first = rest[0]
  if blanks.has(first) {
    proof blanks_are_skipped(text, @position, @position + rest.skip(0, blanks))
    return @skip(rest.skip(0, blanks))
  }

  if rest.starts_with("--") {
    proof line_comment_is_skipped(text, @position + 2, @position + rest.find_or_end('\n'))
    return @skip(rest.find_or_end('\n'))
  }

  if opening_of(rest) is some((opening, size)) {
    @opening = opening
    return @skip(size)
  }

  (kind, size) = plain_token(rest)
  @position += size
  kind
}

fn Lexer.skip(edit self, size: Size) -> Kind? {
  @position += size
  none
}

fn opening_of(rest: Str) -> (Opening, Size)? {
  proved require rest.size > 0 and rest[0] is not ' ' | '\t' | '\n' and not rest.starts_with("--")
  spec expected = model.step_in_code(rest)
  claim match result {
    some((opening, size)) =>
      expected.size == size and expected.item is none and expected.mode == mode_of(opening)
    none => expected == model.plain_step(rest)
  }

  if rest.starts_with("'") { return (:string, 1) }
  if rest.starts_with("e'") or rest.starts_with("E'") { return (:escape_string, 2) }
  if rest.starts_with("\"") { return (:quoted_name, 1) }
  if rest.starts_with("/*") { return (:comment(1), 2) }
  if not rest.starts_with("$") or (try rest.get(1)).is_digit() { return none }

  tag_end = end_of_run(rest, 1, continues_tag)
  if rest.get(tag_end) != '$' { return none }
  (:dollar_quote(rest[..tag_end + 1]), tag_end + 1)
}

// Returns the kind and the size of the token that `rest` begins with, which isn't a quote.
fn plain_token(rest: Str) -> (Kind, Size) {
  spec expected = model.plain_step(rest)
  claim result.1 == expected.size and expected.item is some(item) and is_kind_of(result.0, item)

  first = rest[0]
  if starts_name(first) {
    size = end_of_run(rest, 0, continues_name)
    return (:word(rest[..size].lower_ascii()), size)
  }

  if first.is_digit() {
    size = number_size(rest)
    is_joined = rest.get(size) is some(next) and starts_name(next)
    return (if is_joined { :doubtful(:joined_number) } else { :number }, size)
  }

  if first == '\\' {
    size = rest.find_or_end('\n')
    return (:command(read_command(rest[1..size])), size)
  }

  if rest.starts_with("::") { return (:cast, 2) }
  if first == ':' and rest.get(1) is some(next) and starts_name(next) {
    return (:doubtful(:variable), end_of_run(rest, 1, continues_tag))
  }

  (:symbol(first), 1)
}

fn number_size(rest: Str) -> Size {
  claim result == model.number_end(rest)

  var size = rest.skip(0, digits)
  if rest.get(size) == '.' { size = rest.skip(size + 1, digits) }
  if rest.get(size) is not some('e' | 'E') { return size }

  exponent = if rest.get(size + 1) is some('+' | '-') { size + 2 } else { size + 1 }
  if rest.get(exponent) is some('0'..='9') { rest.skip(exponent, digits) } else { size }
}

fn read_command(line: Str) -> Command {
  name = line[..end_of_run(line, 0, byte => not blanks.has(byte) and byte != '\\')]
  arguments = line[name.size..]
  Command {
    name,
    words: command_words(arguments),
    has_arguments: not arguments.is_blank(),
    is_plain: not line.has('\\') and not line.has('`'),
  }
}

// Each backslash that's outside quotes begins another command, and so another word.
fn command_words(arguments: Str) -> List<Text> {
  var spaced = List<u8>(), at: Size = 0
  while arguments.get(at) is some(byte) {
    at += 1
    if byte == '\\' { spaced.push(' ') }
    spaced.push(byte)
    if byte is '\'' | '"' | '`' {
      at = end_of_quote(arguments, at, byte, byte == '\'') else break
    }
  }

  spaced.utf8_lossy().words().map(word => copy word)
}

// Reads on inside a quote or a comment, and returns the quote's kind if it has ended.
fn Lexer.read_inside(edit self, text: Str, opening: Opening) -> Kind? {
  proved require @position < text.size and @opening == opening
  claim is_read(result, (old self).upcoming(text), @upcoming(text))

  proof quote_is_skipped(text, @position, '\'', false)
  proof quote_is_skipped(text, @position, '\'', true)
  proof quote_is_skipped(text, @position, '"', false)
  (end, kind): (Size?, Kind?) = match opening {
    :string => (end_of_quote(text, @position, '\'', false), :string)
    :escape_string => (end_of_quote(text, @position, '\'', true), :string)
    :quoted_name => (end_of_quote(text, @position, '"', false), :quoted_name)
    :dollar_quote(tag) => (end_of_dollar_quote(text, @position, tag), :string)
    :comment(depth) => {
      @read_comment(text, depth)
      return none
    }
  }

  @position = end else text.size
  if end is none { return none }
  @opening = none
  kind
}

// Returns the position after the quote that closes a string or a name. A doubled quote doesn't.
fn end_of_quote(text: [u8], from: Size, quote: u8, has_escapes: Bool) -> Size? {
  claim result == closing(text, from, quote, has_escapes)

  var at = from
  while at < text.size {
    if text[at] == quote and text.get(at + 1) != quote { return at + 1 }
    at += if text[at] == quote or (has_escapes and text[at] == '\\') { 2 } else { 1 }
  }

  none
}

spec fn closing(text: [u8], at: Int, quote: u8, has_escapes: Bool) -> Int? {
  decreases text.size + 2 - at

  byte = text.get(at) else return none
  if byte == quote and text.get(at + 1) != quote { return at + 1 }
  is_pair = byte == quote or (has_escapes and byte == '\\')
  closing(text, if is_pair { at + 2 } else { at + 1 }, quote, has_escapes)
}

// Only quote marks and backslashes decide where a quote ends. Any other bytes can be changed.
// `quoted_words_never_change_tokens` is only about the tokens' kinds. This adds that the quote ends
// at the same byte, which matters since a count copies a statement's text by its tokens' places.
pub proof fn words_never_end_a_quote(a: [u8], b: [u8], at: Int, quote: u8, has_escapes: Bool) {
  require a.size == b.size
  require every i in 0..a.size {
    (a[i] == quote) == (b[i] == quote) and (a[i] == '\\') == (b[i] == '\\')
  }

  claim closing(a, at, quote, has_escapes) == closing(b, at, quote, has_escapes)
  decreases a.size + 2 - at

  if 0 <= at < a.size {
    words_never_end_a_quote(a, b, at + 1, quote, has_escapes)
    words_never_end_a_quote(a, b, at + 2, quote, has_escapes)
  }
}

fn end_of_dollar_quote(text: [u8], from: Size, tag: Str) -> Size? {
  proved require from <= text.size and tag.size > 0
  claim match result {
    some(end) => from < end <= text.size
      and outline(text[from..], :dollar_quote(tag)) == [Item.string] + outline(text[end..], :code)
    none => outline(text[from..], :dollar_quote(tag)) == []
  }

  spec tag_at = from + (text[from..].find_bytes(tag) else text.size - from)
  proof dollar_quote_is_skipped(text, from, tag_at, tag)
  from + (try text[from..].find_bytes(tag)) + tag.size
}

// Reads as far as the next change of depth, since comments nest.
fn Lexer.read_comment(edit self, text: [u8], depth: Int) {
  proved require @position <= text.size and @opening == :comment(depth)
  claim @upcoming(text) == (old self).upcoming(text)

  mark = next_comment_mark(text, @position) else {
    proof block_comment_is_skipped(text, @position, text.size, depth)
    @position = text.size
    return
  }

  proof block_comment_is_skipped(text, @position, mark, depth)
  @position = mark + 2
  new_depth = if text[mark] == '/' { depth + 1 } else { depth - 1 }
  @opening = if new_depth == 0 { none } else { :comment(new_depth) }
}

fn next_comment_mark(text: [u8], from: Size) -> Size? {
  // It finds the first /* or */, and stops for nothing else.
  claim if result is some(mark) { from <= mark and is_comment_mark(text, mark) }
  claim every at in from..(result else text.size) { not is_comment_mark(text, at) }

  for at in from..text.size - 1 {
    if (text[at], text[at + 1]) is ('/', '*') | ('*', '/') { return at }
  }

  none
}

spec fn is_comment_mark(text: [u8], at: Int) -> Bool {
  (text.get(at) == '/' and text.get(at + 1) == '*')
    or (text.get(at) == '*' and text.get(at + 1) == '/')
}

// The kinds of all of a text's tokens.
pub fn kinds_in(text: Str) -> List<Kind> {
  claim are_kinds_of(result, outline(text, :code))

  spec items = outline(text, :code)
  var lexer = Lexer.new(), kinds = List<Kind>()
  while lexer.next(text) is some(token) {
    invariant kinds.size <= items.size and lexer.upcoming(text) == items[kinds.size..]

    kinds.push(token.kind)
  }

  kinds
}

pub spec fn are_kinds_of(kinds: [Kind], items: [Item]) -> Bool {
  kinds.size == items.size and every at, kind in kinds { is_kind_of(kind, items[at]) }
}

// Whether two texts differ only in some words, which are inside a quote or a comment.
pub spec fn differ_in_quote(
  a: [u8],
  b: [u8],
  before: [u8],
  one: [u8],
  other: [u8],
  after: [u8],
) -> Bool {
  a == before + one + after
    and b == before + other + after
    and model.stays_inside(one, model.mode_after(before, :code))
    and model.stays_inside(other, model.mode_after(before, :code))
}

pub proof fn quoted_words_never_change_tokens(
  a: Str,
  b: Str,
  before: [u8],
  one: [u8],
  other: [u8],
  after: [u8],
) {
  require differ_in_quote(a, b, before, one, other, after)
  claim if kinds_in(a) returns first {
    if kinds_in(b) returns second { first == second }
  }

  model.quoted_words_are_ignored(before, one, other, after)
}
