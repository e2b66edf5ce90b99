fn sample() -> Seal { Seal { word: "c0ffee", shows_server: false } }

fn pieces(output: Str, cut: Size) -> List<Text> {
  var seal = sample(), buffer = LineBuffer.new()
  var found = seal.read(edit buffer, output.bytes[..cut])
  found += seal.read(edit buffer, output.bytes[cut..])
  found.map(piece => match piece {
    :line(line) => line
    :prompt(prompt) => "[{prompt.text}]"
  })
}

test "lines and prompts are the same wherever the output is cut" {
  // These are from readline, from libedit, and from a psql with neither.
  (open, close) = each(("\u{1b}[?2004h", " \r\r\n"), ("", " "), ("\u{1}", "\u{2} \r\n"))
  prompt = "{open}c0ffee\u{1e}0\u{1d}7\u{1d}false\u{1d}shop=# c0ffee\u{1e}{close}"
  output = "{prompt} a\r\n\r\nb=# {prompt} c{prompt}"
  expect pieces(output, each(0..=output.size))
    == ["[shop=# ]", " a", "", "b=# ", "[shop=# ]", " c", "[shop=# ]"]
}

test "neither another seal nor our own command is a prompt" {
  var seal = sample()
  line = each("c0ffef\u{1e}0\u{1d}7\u{1d}false\u{1d}shop=# c0ffef\u{1e}", seal.next_command())
  expect pieces("{line}\r\n", each(0..=line.size)) == [line]
}
