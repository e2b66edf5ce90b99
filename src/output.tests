test "lines and the prompt are the same wherever the output is cut" {
  bytes = "\u{1b}[?2004l\r né\r\n(1 row)\r\n\r\n\u{1b}[?2004h\u{1b}[1;31mshop\u{1b}[0m=# ".bytes
  cut = each(0..=bytes.size)
  var buffer = LineBuffer.new()
  var lines = buffer.add(bytes[..cut])
  lines += buffer.add(bytes[cut..])
  expect lines == [" né", "(1 row)", ""]
  expect buffer.possible_prompt() == "shop=# "
}

test "a long unfinished line is kept, but isn't a prompt" {
  var buffer = LineBuffer.new()
  line = "x".repeat(2000) + "=# "
  expect buffer.add(line).is_empty() and buffer.possible_prompt() == ""
  expect buffer.take_unfinished() == line
}

test "a carriage return parts a prompt from what's before it" {
  var buffer = LineBuffer.new()
  before = each("", " a", "shop=# ").repeat(each(1, 2000))
  expect buffer.add("{before}\r\u{1b}[Kshop=# ").is_empty()
  expect buffer.possible_prompt() == "shop=# "
}

test "a text between marks is found, whatever is before it on its line" {
  var buffer = LineBuffer.new()
  before = each("", " a", "shop=# ").repeat(each(1, 2000))
  _ = buffer.add("{before}{each("", "\u{1b}[1")}mark shop=# ")
  expect buffer.take_enclosed("mark ") is none
  _ = buffer.add("mark ")
  expect buffer.take_enclosed("mark ") == (before, "shop=# ") and buffer.take_unfinished() == ""
}
