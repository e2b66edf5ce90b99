// Tells psql's prompts from its other output. A row can read just like a prompt, so we have psql
// put each prompt between two copies of a random word, which the server isn't sent.

import codec
import ./output { LineBuffer }
import ./prompts

// In a prompt's format these are %036 and %035. So the format isn't taken for a prompt when it's
// echoed, or listed by \set.
const seal_end: u8 = 0x1e
const field_end: u8 = 0x1d

const round_variable = "second_thoughts_round"

// What may follow a prompt. With no line editor, %[ and %] are printed as the bytes 1 and 2, and
// libedit leaves out the line break.
const trailer: [u8] = [2, ' ', '\r', '\n']

// Whether psql needs the seal's command again.
type Condition =
  | intact
  | doubtful  // before the next statement, since a stray prompt may come or the format may change
  | missing   // as soon as it shows a prompt of its own, since no sealed one is expected

pub type Seal {
  word: Text,
  shows_server: Bool,
  condition: Condition = :missing,
  round: Int = 0,            // how many commands it has given
  is_pending: Bool = false,  // whether the latest has yet to bring a prompt
  trailer_read: Size = trailer.size,
  has_editor: Bool? = none,  // known from the first prompt
}

pub data SealedPrompt {
  text: Text,
  process_id: Text,
  has_succeeded: Bool,
  is_current: Bool,  // whether psql had read the seal's latest command
}

pub type Piece = line(Text) | prompt(SealedPrompt)

pub fn Seal.new(shows_server: Bool) -> Seal {
  Seal { word: codec.hex(Random.bytes(6)), shows_server }
}

// Whether psql reads straight from its terminal, as with --no-readline.
pub fn Seal.shows_no_editor(self) -> Bool { @has_editor == false }

pub fn Seal.is_intact(self) -> Bool { @condition is :intact }
pub fn Seal.is_missing(self) -> Bool { @condition is :missing }
pub fn Seal.mark_missing(edit self) { @condition = :missing }

pub fn Seal.doubt(edit self) {
  if @condition is :intact { @condition = :doubtful }
}

// Notes that psql has shown a prompt from the latest command.
pub fn Seal.acknowledge(edit self) {
  @is_pending = false
  if @condition is :missing { @condition = :doubtful }
}

// Whether this line is only the user's own prompt, or our command's echo after it.
pub fn Seal.is_clutter(self, line: Str) -> Bool {
  @is_pending and (line.is_blank() or line.contains("PROMPT") or prompts.parse(line) is not none)
}

// Returns the line that has psql seal its prompts. %[ and %] keep a line editor from wrapping one,
// and libedit needs a space after them. %012 is a line break, which keeps readline from repeating a
// prompt when it redraws its line.
pub fn Seal.next_command(edit self) -> Text {
  @condition = :intact
  @round += 1
  @is_pending = true
  server = if @shows_server { prompts.server_format } else { "" }
  sealed = "{@word}%036%:{round_variable}:%035%p%035%:ERROR:%035{server}%/%R%x%# {@word}%036"
  "\\set PROMPT1 '%[{sealed}%] %012' \\set {round_variable} {@round} \\set PROMPT2 :PROMPT1"
}

// Returns the lines and prompts that these bytes complete. The rest stays in the buffer.
pub fn Seal.read(edit self, edit buffer: LineBuffer, bytes: [u8]) -> List<Piece> {
  var pieces = List<Piece>(), rest = bytes
  while rest.first() is some(first) {
    if trailer[@trailer_read..].find(first) is some(at) {
      // Each terminal on the way may add a carriage return.
      @trailer_read += if first == '\r' { at } else { at + 1 }
      rest = rest[1..]
      continue
    }

    @trailer_read = trailer.size
    size = if rest.find(seal_end) is some(at) { at + 1 } else { rest.size }
    for line in take buffer.add(rest[..size]) { pieces.push(:line(line)) }
    rest = rest[size..]
    (front, text) = buffer.take_enclosed(concat([@word, [seal_end]])) else continue
    if @has_editor is none { @has_editor = not front.ends_with("\u{1}") }
    last_line = front.trim_suffix("\u{1}")
    if not last_line.is_empty() { pieces.push(:line(last_line)) }
    pieces.push(if @open(text) is some(prompt) { :prompt(prompt) } else { :line(text) })
    @trailer_read = 0
  }

  pieces
}

fn Seal.open(self, fields: Str) -> SealedPrompt? {
  [round, process_id, has_failed, text] = fields.split(field_end).list() else return none
  SealedPrompt {
    text,
    process_id,
    has_succeeded: has_failed == "false",
    is_current: round == "{@round}",
  }
}
