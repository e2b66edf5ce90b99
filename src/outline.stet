// A slow, plain account of how psql reads SQL, for proofs only. The lexer is proved to follow it,
// and it's proved here to ignore what's quoted. It shares no code with the lexer.

// What the next byte is part of.
pub spec type Mode =
  | code
  | line_comment
  | block_comment(depth: Int)
  | quote(mark: u8, has_escapes: Bool)
  | dollar_quote(tag: List<u8>)

// A token, with all that's known about it.
pub spec type Item =
  | word(List<u8>)
  | command(List<u8>)
  | symbol(u8)
  | string
  | quoted_name
  | number
  | joined_number
  | cast
  | variable

// Some bytes have been read, and they may have completed a token.
pub spec data Step { size: Int, item: Item?, mode: Mode }

// The tokens of a text that begins in this mode.
pub spec fn outline(text: [u8], mode: Mode) -> [Item] {
  decreases text.size

  if text.size == 0 { return [] }
  first = step(text, mode)
  later = outline(text[first.size..], first.mode)
  if first.item is some(item) { [item] + later } else { later }
}

pub spec fn mode_after(text: [u8], mode: Mode) -> Mode {
  decreases text.size

  if text.size == 0 { return mode }
  first = step(text, mode)
  mode_after(text[first.size..], first.mode)
}

pub spec fn step(rest: [u8], mode: Mode) -> Step {
  claim if rest.size > 0 { 1 <= result.size <= rest.size }

  byte = rest.get(0) else return skip(0, mode)
  match mode {
    :code => step_in_code(rest)
    :line_comment => skip(1, if byte == '\n' { :code } else { mode })
    :block_comment(depth) => {
      if has_pair(rest, '/', '*') { return skip(2, :block_comment(depth + 1)) }
      if not has_pair(rest, '*', '/') { return skip(1, mode) }
      skip(2, if depth == 1 { :code } else { :block_comment(depth - 1) })
    }
    :quote(mark, has_escapes) => {
      if byte == mark and rest.get(1) != mark {
        return token(1, if mark == '"' { :quoted_name } else { :string })
      }

      is_pair = byte == mark or (has_escapes and byte == '\\')
      skip(if is_pair and rest.size > 1 { 2 } else { 1 }, mode)
    }
    :dollar_quote(tag) => if tag.size > 0 and appears_at(rest, tag, 0) {
      token(tag.size, :string)
    } else {
      skip(1, mode)
    }
  }
}

pub spec fn step_in_code(rest: [u8]) -> Step {
  claim if rest.size > 0 { 1 <= result.size <= rest.size }

  byte = rest.get(0) else return skip(0, :code)
  if byte is ' ' | '\t' | '\n' { return skip(1, :code) }
  if has_pair(rest, '-', '-') { return skip(2, :line_comment) }
  if has_pair(rest, '/', '*') { return skip(2, :block_comment(1)) }
  if byte is '\'' | '"' { return skip(1, :quote(byte, false)) }
  if byte is 'e' | 'E' and rest.get(1) == '\'' { return skip(2, :quote('\'', true)) }
  if tag_size(rest) is some(size) { return skip(size, :dollar_quote(rest[..size])) }
  plain_step(rest)
}

// The size of the $tag$ that `rest` begins with. $1 is a parameter.
pub spec fn tag_size(rest: [u8]) -> Int? {
  if rest.get(0) != '$' or is_at(rest, 1, :digit) { return none }
  end = run_end(rest, 1, :tag)
  if rest.get(end) == '$' { end + 1 } else { none }
}

pub spec fn plain_step(rest: [u8]) -> Step {
  claim if rest.size > 0 { 1 <= result.size <= rest.size }
  claim result.mode is :code and (rest.size == 0 or result.item is not none)

  byte = rest.get(0) else return skip(0, :code)
  if is_in(byte, :initial) {
    size = run_end(rest, 0, :name)
    token(size, :word(rest[..size]))
  } else if is_in(byte, :digit) {
    size = number_end(rest)
    token(size, if is_at(rest, size, :initial) { :joined_number } else { :number })
  } else if byte == '\\' {
    size = run_end(rest, 0, :line)
    token(size, :command(rest[1..size]))
  } else if has_pair(rest, ':', ':') {
    token(2, :cast)
  } else if byte == ':' and is_at(rest, 1, :initial) {
    token(run_end(rest, 1, :tag), :variable)
  } else {
    token(1, :symbol(byte))
  }
}

pub spec fn number_end(rest: [u8]) -> Int {
  claim run_end(rest, 0, :digit) <= result <= rest.size

  end = fraction_end(rest)
  exponent = if rest.get(end + 1) is some('+' | '-') { end + 2 } else { end + 1 }
  has_exponent = rest.get(end) is some('e' | 'E') and is_at(rest, exponent, :digit)
  if has_exponent { run_end(rest, exponent, :digit) } else { end }
}

pub spec fn fraction_end(rest: [u8]) -> Int {
  point = run_end(rest, 0, :digit)
  if rest.get(point) == '.' { run_end(rest, point + 1, :digit) } else { point }
}

// What can be in a number, begin a name, be in a tag, be in a name, and be in a line.
pub spec type Class = digit | initial | tag | name | line

pub spec fn is_in(byte: u8, class: Class) -> Bool {
  is_initial = byte is 'a'..='z' | 'A'..='Z' | '_' | 0x80..=0xff
  match class {
    :digit => byte is '0'..='9'
    :initial => is_initial
    :tag => is_initial or byte is '0'..='9'
    :name => is_initial or byte is '0'..='9' | '$'
    :line => byte != '\n'
  }
}

pub spec fn is_at(text: [u8], at: Int, class: Class) -> Bool {
  0 <= at < text.size and is_in(text[at], class)
}

pub spec fn run_end(text: [u8], from: Int, class: Class) -> Int {
  claim from <= result <= max(from, text.size) and not is_at(text, result, class)
  claim every at in from..result { is_at(text, at, class) }
  decreases text.size - from

  if is_at(text, from, class) { run_end(text, from + 1, class) } else { from }
}

spec fn has_pair(rest: [u8], first: u8, second: u8) -> Bool {
  rest.get(0) == first and rest.get(1) == second
}

spec fn skip(size: Int, mode: Mode) -> Step { Step { size, item: none, mode } }
spec fn token(size: Int, item: Item) -> Step { Step { size, item, mode: :code } }

// Whether these words stay inside the quote or the comment that this mode is in. They may have
// anything but the marks that can end it. They can't be empty, which could bring two marks
// together.
pub spec fn stays_inside(words: [u8], mode: Mode) -> Bool {
  words.size > 0
    and (every byte in words { not is_mark(byte, mode) })
    and if mode is :dollar_quote(tag) { not tag.contains(words) }
}

pub spec fn is_mark(byte: u8, mode: Mode) -> Bool {
  match mode {
    :code => true
    :line_comment => byte == '\n'
    :block_comment(_) => byte is '/' | '*'
    :quote(mark, has_escapes) => byte == mark or (has_escapes and byte == '\\')
    :dollar_quote(_) => byte == '$'
  }
}

spec fn has_sound_tag(mode: Mode) -> Bool {
  if mode is :dollar_quote(tag) { tag.first() == '$' and tag.last() == '$' } else { true }
}

// Where `before` has left a quote or a comment open, any words will do as well as any others.
pub proof fn quoted_words_are_ignored(before: [u8], one: [u8], other: [u8], after: [u8]) {
  require stays_inside(one, mode_after(before, :code))
  require stays_inside(other, mode_after(before, :code))
  claim outline(before + one + after, :code) == outline(before + other + after, :code)

  // Each side is the same as if it had no words there at all.
  words_are_skipped(before, one, after, :code)
  words_are_skipped(before, other, after, :code)
}

proof fn words_are_skipped(before: [u8], words: [u8], after: [u8], mode: Mode) {
  require has_sound_tag(mode) and stays_inside(words, mode_after(before, mode))
  claim outline(before + words + after, mode)
    == outline(before, mode) + outline(after, mode_after(before, mode))
  decreases before.size

  if before == "\\" and mode is :quote(mark, true) and mark != '\\' {
    // The backslash escapes the first byte of the words.
    prove step(before, mode) == skip(1, mode)
    unmarked_bytes_are_skipped(words[1..], after, mode)
  } else if before.size > 0 {
    first = step(before, mode)
    step_stays_the_same(before, words, after, mode)
    words_are_skipped(before[first.size..], words, after, first.mode)
  }
}

proof fn unmarked_bytes_are_skipped(words: [u8], after: [u8], mode: Mode) {
  require has_sound_tag(mode) and every byte in words { not is_mark(byte, mode) }
  claim outline(words + after, mode) == outline(after, mode)
  decreases words.size

  if words.size > 0 { unmarked_bytes_are_skipped(words[1..], after, mode) }
}

// A step can look ahead, but the words don't change what it finds.
proof fn step_stays_the_same(before: [u8], words: [u8], after: [u8], mode: Mode) {
  require before.size > 0 and has_sound_tag(mode) and stays_inside(words, mode_after(before, mode))
  require not (before == "\\" and mode is :quote(mark, true) and mark != '\\')
  claim step(before + words + after, mode) == step(before, mode)

  whole = before + words + after
  match mode {
    :code => code_step_stays_the_same(before, whole)
    :dollar_quote(tag) => if before.size < tag.size {
      short_text_has_no_tag(before, tag)
      tag_does_not_reach_words(before, words, after, tag)
    } else {
      prove appears_at(whole, tag, 0) == appears_at(before, tag, 0)
    }
    else => {}
  }
}

proof fn short_text_has_no_tag(text: [u8], tag: [u8]) {
  require text.size < tag.size
  claim mode_after(text, :dollar_quote(tag)) == :dollar_quote(tag)
  decreases text.size

  if text.size > 0 { short_text_has_no_tag(text[1..], tag) }
}

proof fn tag_does_not_reach_words(before: [u8], words: [u8], after: [u8], tag: [u8]) {
  require before.size < tag.size and tag.last() == '$' and stays_inside(words, :dollar_quote(tag))
  claim not appears_at(before + words + after, tag, 0)

  if appears_at(before + words + after, tag, 0) { prove appears_at(tag, words, before.size) }
}

// If a quote or a comment is still to open, no step in code looks as far as the end.
proof fn code_step_stays_the_same(before: [u8], whole: [u8]) {
  require before.is_prefix_of(whole) and mode_after(before, :code) is not :code
  claim step_in_code(whole) == step_in_code(before)

  first = step_in_code(before)
  if before.size > 1 {
    tag_stays_the_same(before, whole)
    if first.item is not none { plain_step_stays_the_same(before, whole) }
  }
}

proof fn tag_stays_the_same(before: [u8], whole: [u8]) {
  require before.size > 1 and before.is_prefix_of(whole) and mode_after(before, :code) is not :code
  claim tag_size(whole) == tag_size(before)

  // If the tag ran on to the end, there would only be a $ and a name, which open nothing.
  if before[0] == '$' and not is_at(before, 1, :digit) and run_end(before, 1, :tag) == before.size {
    prove step_in_code(before) == token(1, :symbol('$'))
  }
}

proof fn plain_step_stays_the_same(before: [u8], whole: [u8]) {
  require before.size > 1 and before.is_prefix_of(whole)
  require mode_after(before[plain_step(before).size..], :code) is not :code
  claim plain_step(whole) == plain_step(before)

  if is_at(before, 0, :digit) { number_stays_the_same(before, whole) }
}

proof fn number_stays_the_same(before: [u8], whole: [u8]) {
  require before.is_prefix_of(whole)
    and mode_after(before[number_end(before)..], :code) is not :code
  claim number_end(whole) == number_end(before)

  end = fraction_end(before)
  run_stays_the_same(before, whole, 0, :digit)

  // A number looks past an e and its sign for a digit, so `before` can't end with those.
  half_an_exponent_opens_nothing(before[end..])
}

proof fn half_an_exponent_opens_nothing(text: [u8]) {
  claim if text is ['e' | 'E'] | ['e' | 'E', '+' | '-'] { mode_after(text, :code) is :code }
}

proof fn run_stays_the_same(before: [u8], whole: [u8], from: Int, class: Class) {
  require from >= 0 and before.is_prefix_of(whole)
  claim if run_end(before, from, class) < before.size {
    run_end(whole, from, class) == run_end(before, from, class)
  }

  decreases before.size - from

  if from < before.size { run_stays_the_same(before, whole, from + 1, class) }
}
