// The console's process, and the pseudo-terminal that it runs on.

import children { Children }
import error
import exec
import net
import system
import ./keystrokes
import ./output { LineBuffer }
import ./seals { Piece, Seal }

const only_child = 0
const ctrl_c: u8 = 3

pub type Pty {
  children: Children<Int>,
  terminal: net.ConnId,
  buffer: LineBuffer = LineBuffer.new(),
}

pub type Event = output(List<Piece>) | exited(last_line: Text, code: u8)

pub fn Pty.start(command: Command, size: (Int, Int)) -> Pty {
  // The user has already seen what they typed, and needn't see what we type.
  var modes = exec.TerminalModes {}
  modes.set([:echo], false)
  options = exec.Start {
    input: :terminal,
    output: :terminal,
    error: :terminal,
    columns: size.0,
    rows: size.1,
    terminal_modes: modes,
    input_permit: exec.any_input(),

    // The user's key bindings would act on what we type, after it has been checked.
    settings: [
      exec.EnvVar { name: "INPUTRC", value: "/dev/null" },
      exec.EnvVar { name: "EDITRC", value: "/dev/null" },
    ],
  }

  child = match exec.start(command, options) {
    :started(started) => started
    :not_runnable => fail error.other("the console isn't a program that can be run")
    :failed(cause) => fail error.other("the console didn't start: {cause}")
  }

  terminal = Exec.stream(child, :input) else panic("the input is a terminal")
  var all = Children<Int>.new(system.no_limit)
  _ = all.add(only_child, :started(child))
  Pty { children: all, terminal }
}

// Waits until `next` has an event, or the task is canceled.
pub fn Pty.wait(edit self) { @children.wait() }

pub fn Pty.next(edit self, edit seal: Seal) -> Event? {
  match try @children.next() {
    :output(_, bytes) | :error(_, bytes) => :output(seal.read(edit @buffer, bytes))
    :writable(_) => :output([])
    :exited(_, result) => :exited(@buffer.take_unfinished(), exit_code(result.status))
  }
}

// Follows the shell's convention for signals.
fn exit_code(status: exec.ExitStatus) -> u8 {
  match status {
    :exited(code) => u8(code)
    :killed(signal) => u8(128 + signal)
    else => 1
  }
}

pub fn Pty.possible_prompt(self) -> Text { @buffer.possible_prompt() }
pub fn Pty.forget_prompt(edit self) { _ = @buffer.take_unfinished() }

pub fn Pty.type_line(edit self, line: Str, has_no_editor: Bool) {
  // Behind ssh, the terminal that gathers lines isn't the one whose modes we can see.
  gathers_lines = has_no_editor or (Exec.modes(@terminal) is :ok(modes) and modes.has(:icanon))
  @send(keystrokes.for_line(line, gathers_lines))
}

pub fn Pty.interrupt(edit self) { @send([ctrl_c]) }

// The queue has no limit, so this only fails if the console has gone, which `next` then reports.
fn Pty.send(edit self, keys: [u8]) { _ = @children.send(only_child, keys) }

pub fn Pty.resize(self, size: (Int, Int)) { _ = @children.resize(only_child, size.1, size.0) }
