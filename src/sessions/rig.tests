// What the end-to-end tests share: a console that records what it's sent, and a user at a terminal.

import io
import tasks
import extra/tui
import server/scenarios { HostProcess, start_command }
import ../toy/session { Session }

pub shared port Wire = Recording {
  add,
  take_all,
  drop_after,
  is_dropped,
  meanwhile,
  take_other_work,
  take_backslashes_as_escapes,
  has_escapes,
  slow_down,
  is_slow,
  stall_for,
  stall,
}

pub type Recording {
  lines: List<Text> = [],
  lines_until_drop: Int? = none,
  other_work: Text = "",
  escapes: Bool = false,
  slow_mark: Text = "'slow'",
  pause: Duration? = none,
}

pub fn Recording.new() -> Recording { Recording {} }
fn Recording.add(edit self, line: Text) { @lines.push(line) }
fn Recording.take_all(edit self) -> List<Text> { replace(edit @lines, []) }

// The connection will carry this many more lines, and be lost at the next.
fn Recording.drop_after(edit self, lines: Int) { @lines_until_drop = lines }

// The console asks this once for each line.
fn Recording.is_dropped(edit self) -> Bool {
  left = @lines_until_drop else return false
  @lines_until_drop = if left > 0 { left - 1 } else { none }
  left == 0
}

// Another session runs these statements, before the console reads its next line.
fn Recording.meanwhile(edit self, statements: Text) { @other_work.add(statements) }
fn Recording.take_other_work(edit self) -> Text { replace(edit @other_work, "") }

// Turns standard_conforming_strings off, as a reload of the server's settings can at any time.
fn Recording.take_backslashes_as_escapes(edit self) { @escapes = true }
fn Recording.has_escapes(self) -> Bool { @escapes }

// Sets the text that makes a statement slow.
fn Recording.slow_down(edit self, mark: Text) { @slow_mark = mark }
fn Recording.is_slow(self, line: Text) -> Bool { line.contains(@slow_mark) }

// Has the console's output pause after each byte, as a link's may anywhere.
fn Recording.stall_for(edit self, pause: Duration?) { @pause = pause }
fn Recording.stall(self) -> Duration? { @pause }

fn print(text: Str) {
  pause = Wire.stall() else return io.write_stdout(text)
  for byte in text.bytes {
    io.write_stdout([byte])
    _ = tasks.sleep(pause)
  }
}

// The toy console, with some of a real one's habits. It does a terminal's work on Ctrl-C and Ctrl-V
// itself, since a simulated terminal doesn't.
pub fn fake_console(name: Str) -> u8 {
  var session = Session.new(), line = List<u8>()
  print(if name == "sqlite3" { "sqlite> " } else { session.prompt() })
  while Stdin.read(4096) is :ok(bytes) {
    for at, byte in bytes {
      match byte {
        0x16 => {}
        0x03 => {
          Wire.add("^C")
          session.interrupt()
          print("\n{session.prompt()}")
        }
        '\n' => {
          text = replace(edit line, []).utf8_lossy()
          if not is_seal(text) { Wire.add(text) }
          if at < bytes.size - 1 { Wire.add("a key came while the console was busy") }
          if name == "ssh" { print("{text}\r\n") }
          print(respond(edit session, text))
          if session.has_quit { return 7 }
          print(session.prompt())
        }
        else => line.push(byte)
      }
    }
  }

  0
}

// The relay types this whenever it likes, and it doesn't reach the server.
fn is_seal(line: Str) -> Bool { line.starts_with(`\set PROMPT1 '%[`) }

fn respond(edit session: Session, line: Str) -> Text {
  if is_seal(line) { return session.enter(line) }
  for work in Wire.take_other_work().lines() { _ = session.enter(work) }
  if Wire.is_dropped() {
    _ = session.enter(`\c`)
    return "The connection to the server was lost. Attempting reset: Succeeded.\n"
  }

  // A slow statement takes a minute, unless it's interrupted.
  if Wire.is_slow(line) and tasks.limit_waits(1m, () => Stdin.read(1)) is :ok([byte]) {
    Wire.add(if byte == 0x03 { "^C" } else { "a key came while the console was busy" })
    return session.enter("canceled;")
  }

  // This database wants a password, and gives up after a minute.
  if line == `\c staging ann` {
    print("Password for user ann: ")
    :ok(password) = tasks.limit_waits(1m, () => Stdin.read(99)) else return "\ntimed out\n"
    Wire.add("password {password.utf8_lossy().trim()}")
    if password != "tea\n".bytes { return "\nPrevious connection kept\n" }
  }

  if line.starts_with("SHOW standard_conforming_strings") and Wire.has_escapes() {
    return session.enter(line).replace(" on\n", " off\n")
  }

  // The toy has no subqueries.
  spelled_out = line.replace("select generate_series(11, 13)", "11, 12, 13")

  // As with standard_conforming_strings off, a backslash escapes a quote.
  session.enter(spelled_out.replace(`\'`, "''"))
}

pub type User { pub process: HostProcess }

pub fn User.start(arguments: Str = "run psql") -> User {
  process = start_command(arguments, has_terminal: true)
  _ = tasks.sleep(5s)
  _ = Wire.take_all()
  User { process }
}

// Presses the keys, waits a while, and returns the lines that have reached the console.
pub fn User.press(self, keys: [u8]) -> List<Text> {
  @process.type_bytes(keys)
  _ = tasks.sleep(10s)
  Wire.take_all().map(line => abbreviate(line))
}

// Puts COUNT in place of a count query's select list, and a word in place of each other query of
// ours, since each has a random label.
fn abbreviate(line: Str) -> Text {
  if line.starts_with("SHOW standard_conforming_strings") { return "SHOW" }
  if line.contains(`\gset catalog_`) { return "CATALOG" }
  if line.contains(`\gset further_`) { return "FURTHER" }
  if line.cut_text(" || count(*) || '!'").1 is some(rest) { "COUNT{rest}" } else { line }
}

// Whether this abbreviated line is one of a count's queries.
pub fn is_count(line: Str) -> Bool { line.starts_with("COUNT") or line is "CATALOG" | "FURTHER" }

pub fn User.enter(self, line: Str) -> List<Text> { @press("{line}\r") }

// Pastes as a terminal does that marks its pastes, and presses Enter.
pub fn User.paste(self, text: Str) -> List<Text> {
  @enter("\u{1b}[200~{text.replace("\n", "\r")}\u{1b}[201~")
}

pub fn User.screen(self) -> Text {
  var pane = tui.Pane.new(80, 24, 0)
  _ = pane.push(@process.terminal_output())
  pane.frame(0).text().trim_end().lines().map(line => copy line.trim_end()).join("\n")
}

// The ways that a script can arrive: as a marked paste, or as keys at some speed.
pub type Delivery = marked | keys | keys_with_cr_lf | trickle | line_by_line

pub fn User.deliver(self, script: Str, delivery: Delivery) -> List<Text> {
  keys = "{script}\n".replace("\n", if delivery is :keys_with_cr_lf { "\r\n" } else { "\r" })
  match delivery {
    :marked => return @paste(script)
    :keys | :keys_with_cr_lf => @process.type_text(keys)
    :trickle | :line_by_line => for char in keys.chars {
      @process.type_text("{char}")
      _ = tasks.sleep(if delivery is :line_by_line and char == '\r' { 2s } else { 5ms })
    }
  }

  @press("")
}

// Answers each question with its phrase, and returns the lines that reach the console meanwhile.
pub fn User.confirm_all(self) -> List<Text> {
  var seen = List<Text>()
  while @screen().strip_suffix(`" to run it, or "no":`) is some(front) {
    seen += @enter(front.cut_last('"').1 else panic("the phrase is in quotes"))
  }

  seen
}

// Returns the lines that reach the console, and the screen, when a script is sent and confirmed.
// The connection may be lost after some lines, or the console's output may pause after each byte.
pub fn rehearse(
  script: Str,
  delivery: Delivery,
  drop_after: Int? = none,
  pause: Duration? = none,
) -> (List<Text>, Text) {
  user = User.start()
  if drop_after is some(lines) { Wire.drop_after(lines) }
  Wire.stall_for(pause)
  var seen = user.deliver(script, delivery)
  if pause is some(per_byte) {
    _ = tasks.sleep(per_byte * 10_000)
    Wire.stall_for(none)
    seen += user.press("")
  }

  seen += user.confirm_all()
  screen = user.screen()
  _ = user.press("\u{4}")
  (seen, screen)
}
