// Tells psql's prompts from its other output. A row can read just like a prompt, so we have psql
// put each prompt between two copies of a random word, which the server is never sent.

import codec
import ./output { LineBuffer }
import ./prompts

// In a prompt's format this is %036. So the format isn't taken for a prompt when it's
// echoed, or listed by \set.
const seal_end: u8 = 0x1e

pub type Seal {
  word: Text,
  shows_server: Bool,
  is_after_prompt: Bool = false,  // whether the blanks that follow a prompt are still to come
}

pub data SealedPrompt { text: Text }
pub type Piece = line(Text) | prompt(SealedPrompt)

pub fn Seal.new(shows_server: Bool) -> Seal {
  Seal { word: codec.hex(Random.bytes(6)), shows_server }
}

// Returns the line that has psql seal its prompts. %[ and %] keep a line editor from wrapping one.
// %012 is a line break, which keeps readline from repeating one when it redraws its line.
pub fn Seal.command(self) -> Text {
  server = if @shows_server { prompts.server_format } else { "" }
  sealed = "{@word}%036{server}%/%R%x%# {@word}%036"
  "\\set PROMPT1 '%[{sealed}%]%012 ' \\set PROMPT2 :PROMPT1"
}

// Returns the lines and prompts that these bytes complete. The rest stays in the buffer.
pub fn Seal.read(edit self, edit buffer: LineBuffer, bytes: [u8]) -> List<Piece> {
  var pieces = List<Piece>(), rest = bytes
  while rest.first() is some(first) {
    if @is_after_prompt {
      // With no line editor, %[ and %] are printed as the bytes 1 and 2. libedit drops the %012.
      @is_after_prompt = first is 2 | '\r' | '\n'
      if @is_after_prompt or first == ' ' { rest = rest[1..] }
      continue
    }

    size = if rest.find(seal_end) is some(at) { at + 1 } else { rest.size }
    for line in take buffer.add(rest[..size]) { pieces.push(:line(line)) }
    rest = rest[size..]
    (front, text) = buffer.take_enclosed(concat([@word, [seal_end]])) else continue
    last_line = front.trim_suffix("\u{1}")
    if not last_line.is_empty() { pieces.push(:line(last_line)) }
    pieces.push(:prompt(SealedPrompt { text }))
    @is_after_prompt = true
  }

  pieces
}
