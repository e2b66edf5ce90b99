// The lemmas that tie the lexer's long strides to the outline's single steps.

part of tokens

proof fn blanks_are_skipped(text: [u8], from: Int, to: Int) {
  require 0 <= from <= to <= text.size
  require every at in from..to { text[at] is ' ' | '\t' | '\n' }
  claim outline(text[from..], :code) == outline(text[to..], :code)
  decreases to - from

  if from < to { blanks_are_skipped(text, from + 1, to) }
}

proof fn line_comment_is_skipped(text: [u8], from: Int, to: Int) {
  require 0 <= from <= to <= text.size and (to == text.size or text[to] == '\n')
  require every at in from..to { text[at] != '\n' }
  claim outline(text[from..], :line_comment) == outline(text[to..], :code)
  decreases to - from

  if from < to { line_comment_is_skipped(text, from + 1, to) }
}

proof fn block_comment_is_skipped(text: [u8], from: Int, to: Int, depth: Int) {
  require 0 <= from <= to <= text.size and every at in from..to { not is_comment_mark(text, at) }
  claim outline(text[from..], :block_comment(depth)) == outline(text[to..], :block_comment(depth))
  decreases to - from

  if from < to { block_comment_is_skipped(text, from + 1, to, depth) }
}

proof fn quote_is_skipped(text: [u8], from: Int, mark: u8, has_escapes: Bool) {
  require 0 <= from <= text.size

  spec item = if mark == '"' { Item.quoted_name } else { Item.string }
  claim match closing(text, from, mark, has_escapes) {
    some(end) => from < end <= text.size
      and outline(text[from..], :quote(mark, has_escapes)) == [item] + outline(text[end..], :code)
    none => outline(text[from..], :quote(mark, has_escapes)) == []
  }

  decreases text.size - from

  if from < text.size {
    quote_is_skipped(
      text,
      from + step(text[from..], :quote(mark, has_escapes)).size,
      mark,
      has_escapes,
    )
  }
}

proof fn dollar_quote_is_skipped(text: [u8], from: Int, to: Int, tag: [u8]) {
  require 0 <= from <= to <= text.size and every at in from..to { not appears_at(text, tag, at) }
  claim outline(text[from..], :dollar_quote(tag)) == outline(text[to..], :dollar_quote(tag))
  decreases to - from

  if from < to { dollar_quote_is_skipped(text, from + 1, to, tag) }
}
