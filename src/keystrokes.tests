test can_type {
  "a\tb\né"       => true
  "where a\u{15}" => false
  "a\u{7f}"       => false
  "\u{1b}[A"      => false
}

expect for_line("a\té", false) == ['a', 0x16, '\t', 0x16, 0xc3, 0x16, 0xa9, '\n']

test "a long line goes in pieces, and none is empty, which would end the input" {
  line = "x".repeat(each(1, 999, 1000, 1001, 2000, 9000))
  keys = for_line(line, true)
  pieces = keys[..keys.size - 1].split(0x04).list()
  expect pieces.all(piece => 0 < piece.size < 4095) and pieces.sum(piece => piece.size) == line.size
  expect for_line(line, false) == "{line}\n".bytes
}

// ssh sends a line's opening ~~ as a single ~.
expect not for_line("~~ 'a%';", false).starts_with("~")

// What a line editor behind ssh makes of these keys, or none if either takes one as a command.
fn line_received(keys: [u8]) -> List<u8>? {
  if keys.first() == '~' { return none }
  var line = List<u8>(), is_quoted = false
  for key in try keys.strip_suffix("\n") {
    if is_quoted or key is ' '..='~' { line.push(key) } else if key != 0x16 { return none }
    is_quoted = not is_quoted and key == 0x16
  }

  line
}

test "any line that can be typed arrives as it was given" {
  line = [u8(each(0..256)), u8(each(0..256))]
  if can_type(line) and not line.has('\n') {
    expect line_received(for_line(line, false)) == line[..]
  }
}
