// The lemmas that tie the lexer's long strides to the outline's single steps.

part of tokens

proof fn blanks_are_skipped(text: [u8], from: Int, to: Int) {
  require 0 <= from <= to <= text.size
  require every at in from..to { text[at] is ' ' | '\t' | '\n' }
  claim outline(text[from..], :code) == outline(text[to..], :code)
  decreases to - from

  if from < to {
    step_at(text, from, :code)
    blanks_are_skipped(text, from + 1, to)
  }
}

// Takes one step, at a position in a longer text.
proof fn step_at(text: [u8], at: Int, mode: Mode) {
  require 0 <= at < text.size

  spec first = step(text[at..], mode)
  spec later = outline(text[at + first.size..], first.mode)
  claim outline(text[at..], mode) == if first.item is some(item) { [item] + later } else { later }

  prove text[at..][first.size..] == text[at + first.size..]
}

proof fn line_comment_is_skipped(text: [u8], from: Int, to: Int) {
  require 0 <= from <= to <= text.size and (to == text.size or text[to] == '\n')
  require every at in from..to { text[at] != '\n' }
  claim outline(text[from..], :line_comment) == outline(text[to..], :code)
  decreases to - from

  if from < text.size { step_at(text, from, :line_comment) }
  if from < to {
    line_comment_is_skipped(text, from + 1, to)
  } else if to < text.size {
    step_at(text, to, :code)
  }
}

proof fn block_comment_is_skipped(text: [u8], from: Int, to: Int, depth: Int) {
  require 0 <= from <= to <= text.size and every at in from..to { not is_comment_mark(text, at) }
  claim outline(text[from..], :block_comment(depth)) == outline(text[to..], :block_comment(depth))
  decreases to - from

  if from < to {
    prove not is_comment_mark(text, from)
    step_at(text, from, :block_comment(depth))
    block_comment_is_skipped(text, from + 1, to, depth)
  }
}

proof fn quote_is_skipped(text: [u8], from: Int, mark: u8, has_escapes: Bool) {
  require 0 <= from <= text.size

  spec item = if mark == '"' { Item.quoted_name } else { Item.string }
  claim match closing(text, from, mark, has_escapes) {
    some(end) => from < end <= text.size
      and outline(text[from..], :quote(mark, has_escapes)) == [item] + outline(text[end..], :code)
    none => outline(text[from..], :quote(mark, has_escapes)) == []
  }

  decreases text.size - from

  if from < text.size {
    step_at(text, from, :quote(mark, has_escapes))
    quote_is_skipped(
      text,
      from + step(text[from..], :quote(mark, has_escapes)).size,
      mark,
      has_escapes,
    )
  }
}

proof fn dollar_quote_is_skipped(text: [u8], from: Int, to: Int, tag: [u8]) {
  require 0 <= from <= to <= text.size and every at in from..to { not appears_at(text, tag, at) }
  claim outline(text[from..], :dollar_quote(tag)) == outline(text[to..], :dollar_quote(tag))
  decreases to - from

  if from < to {
    appears_in_rest(text, tag, from)
    step_at(text, from, :dollar_quote(tag))
    dollar_quote_is_skipped(text, from + 1, to, tag)
  }
}

proof fn appears_in_rest(text: [u8], tag: [u8], from: Int) {
  require 0 <= from <= text.size
  claim every at in from..=text.size {
    appears_at(text[from..], tag, at - from) == appears_at(text, tag, at)
  }
}
