fn entries(typed: Str) -> List<Entry> {
  var keyboard = Keyboard.new(), editor = Editor.new([]), found = List<Entry>()
  _ = keyboard.receive(typed)
  while keyboard.continue_line(edit editor) is some(entry) { found.push(entry) }
  found
}

test entries {
  "ab\u{7f}c\r"                             => [:line("ac")]
  "a\tb\r\n\nc\runfinished"                 => [:line("a\tb"), :line(""), :line("c")]
  "a\r\u{1b}[A;\r"                          => [:line("a"), :line("a;")]
  "\u{1b}[200~a;\r\tb\u{3};\r\u{1b}[201~\r" => [:line("a;\n\tb\u{3};\n")]
  "a\u{3}"                                  => [:canceled]
  "\u{4}a\u{4}"                             => [:closed]
}

test "urgent keys are reported at once, unless they're in a paste" {
  var keyboard = Keyboard.new()
  expect keyboard.receive("a\r\u{3}\u{1a}\u{1c}") == [:interrupt, :suspend, :quit]
  expect keyboard.receive("\u{1b}[200~\u{3}\u{1a}\u{1c}\u{1b}[201~").is_empty()
}

type HighByte = u8 where it >= 0x80
type HighBytes = List<HighByte> where it.size <= 12

test "bytes that aren't UTF-8 leave a mark in their line, however they arrive" (bytes: HighBytes) {
  (open, close) = each(("", ""), ("\u{1b}", ""), ("\u{1b}[200~", "\u{1b}[201~"))
  typed = concat(["'a", open, bytes.map(byte => u8(byte)), "b", close, "';\r"])
  if typed.utf8() is not none { return }

  var keyboard = Keyboard.new()
  is_slow = each(false, true)
  cut = each(2 + open.size + 1..=typed.size)
  _ = keyboard.receive(typed[..cut])
  if is_slow { _ = keyboard.flush() }
  _ = keyboard.receive(typed[cut..])
  line = keyboard.take_text()
  expect line.starts_with("'a") and line.contains("\u{fffd}") and line.ends_with("b';\n")
}

fn expect_kept(text: Str) {
  for (open, close) in [("", ""), ("\u{1b}[200~", "\u{1b}[201~")] {
    typed = "{open}{text}{close}\r"
    for cut in 0..=typed.size {
      var keyboard = Keyboard.new()
      _ = keyboard.receive(typed.bytes[..cut])
      _ = keyboard.receive(typed.bytes[cut..])
      expect keyboard.take_text() == "{text}\n"
    }
  }
}

// ASCII's control characters are the editing keys.
fn as_text(code: Int) -> Text {
  if code >= 0x20 and code != 0x7f and Char.of(u32(code)) is some(char) { "{char}" } else { "" }
}

test "each of the first 12,288 characters is kept, as a key or in a marked paste" {
  for code in 0..0x3000 { expect_kept("a{as_text(code)}1A") }
}

type Code = Int where 0 <= it <= 0x10ffff
type Codes = List<Code> where it.size <= 12

test "so is any run of characters" (codes: Codes) {
  expect_kept(codes.map(code => as_text(code)).join(""))
}
