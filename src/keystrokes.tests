test can_type {
  "a\tb\né"       => true
  "where a\u{15}" => false
  "a\u{7f}"       => false
  "\u{1b}[A"      => false
}

expect for_line("a\té", false) == ['a', 0x16, '\t', 0x16, 0xc3, 0x16, 0xa9, '\n']

test "a long line goes in pieces, and none is empty, which would end the input" {
  line = "x".repeat(each(1, 999, 1000, 1001, 2000, 9000))
  keys = for_line(line, true)
  pieces = keys[..keys.size - 1].split(0x04).list()
  expect pieces.all(piece => 0 < piece.size < 4095) and pieces.sum(piece => piece.size) == line.size
  expect for_line(line, false) == "{line}\n".bytes
}

// ssh sends a line's opening ~~ as a single ~.
expect not for_line("~~ 'a%';", false).starts_with("~")
