// Works out the keys that make a console read a line exactly as it's given.

const quote_next = 0x16  // Ctrl-V, to a terminal and to a line editor alike
const send_now = 0x04    // Ctrl-D, in the middle of a line

// A terminal that gathers lines drops whatever passes 4,095 bytes, unless it's sent on in pieces.
const piece_bytes = 1000

// Other control characters would be taken as commands, even after Ctrl-V.
pub fn can_type(text: [u8]) -> Bool {
  text.all(byte => byte is '\t' | '\n' or (byte >= ' ' and byte != 0x7f))
}

// `gathers_lines` is whether the terminal is in canonical mode, as it is without a line editor.
pub fn for_line(line: [u8], gathers_lines: Bool) -> List<u8> {
  require can_type(line) and not line.has('\n')

  var keys = List<u8>()
  for at, byte in line {
    if gathers_lines and at > 0 and at % piece_bytes == 0 { keys.push(send_now) }

    // To a line editor, a tab asks for completion, and in the C locale a high byte is an Alt key.
    // To ssh, a ~ that begins a line is an escape.
    if byte == '\t' or byte >= 0x80 or (at == 0 and byte == '~') { keys.push(quote_next) }
    keys.push(byte)
  }

  keys.push('\n')
  keys
}
