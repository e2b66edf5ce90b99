// Turns what the console writes to its terminal into plain lines.

const escape = 0x1b

// No prompt is this long, and a row that's still arriving isn't worth cleaning again and again.
const max_prompt_bytes = 1024

pub type LineBuffer { unfinished: List<u8> = [] }

pub fn LineBuffer.new() -> LineBuffer { LineBuffer {} }

// Returns the lines that these bytes complete.
pub fn LineBuffer.add(edit self, bytes: [u8]) -> List<Text> {
  var lines = List<Text>(), rest = bytes
  while rest.cut('\n') is (end_of_line, some(after)) {
    @unfinished.extend(end_of_line)
    lines.push(@take_unfinished())
    rest = after
  }

  @unfinished.extend(rest)
  lines
}

// Returns the line that hasn't ended, from its last carriage return on, if that's short enough to
// be a prompt, and otherwise "".
pub fn LineBuffer.possible_prompt(self) -> Text {
  end = @unfinished.last_items(max_prompt_bytes + 1)
  prompt = end.cut_last('\r').1 else end
  if prompt.size <= max_prompt_bytes { plain_text(prompt) } else { "" }
}

// If the line that hasn't ended closes with a text between two marks, removes the line, and returns
// what's before the marks and what's between them.
pub fn LineBuffer.take_enclosed(edit self, mark: [u8]) -> (Text, Text)? {
  (front, inside) = (try @unfinished.strip_suffix(mark)).cut_bytes(mark)
  parts = (plain_text(front), plain_text(try inside))
  @unfinished.clear()
  parts
}

pub fn LineBuffer.take_unfinished(edit self) -> Text { plain_text(replace(edit @unfinished, [])) }

// Drops carriage returns, colors and the modes that a line editor sets.
fn plain_text(line: [u8]) -> Text {
  var kept = List<u8>(), at: Size = 0
  while at < line.size {
    if line[at] == escape and line.get(at + 1) == '[' {
      final = line[at + 2..].find_where(byte => byte >= 0x40) else break
      at += final + 3
    } else {
      if line[at] != '\r' { kept.push(line[at]) }
      at += 1
    }
  }

  kept.utf8_lossy()
}
