import cli
import exec
import io
import terminal { Screen }
import ./arguments { runs_script }
import ./connection
import ./gate { Policy }
import ./hidden
import ./keyboard
import ./names
import ./passwords
import ./probes
import ./psql { Psql }
import ./pty { Pty }
import ./relay
import ./station { Ended, Station }
import ./toy/repl
import ./typist
import ./variables
import ./waits

// A user's statement only reaches the console through the gate. A hidden query is only a count, or
// reads the catalog, or asks how the server reads strings.
claim never uses typist.run_and_show except [gate.pass]
claim never uses gate.pass except [relay.run_in_turn]
claim never uses relay.run_in_turn except [relay.Relay.enter]
claim never uses typist.run_and_capture except [hidden.run_and_undo]
claim never uses typist.run_and_discard except [hidden.run_and_undo, typist.connect, typist.quit]
claim never uses hidden.run_and_undo except [hidden.run]

claim never uses hidden.run except [
  probes.count_rows,
  probes.read_catalog,
  probes.count_further,
  probes.strings_conform,
]

claim never uses Pty.type_line except [
  typist.run_and_show,
  typist.run_and_capture,
  typist.run_and_discard,
  variables.save,
  variables.restore,
  passwords.relay,
  Psql.seal_prompts,
]

claim never uses passwords.relay except [waits.await_prompt]
claim never uses Pty.send except [Pty.type_line, Pty.interrupt]

// A lost connection is only forgotten when the user is asked for a new line.
claim never uses connection.Watch.forget_lost_connection except [Station.read_line]

// A key is only new when it has just been read from the terminal.
claim never uses keyboard.Keyboard.add_new except [keyboard.Keyboard.parse]
claim never uses keyboard.Keyboard.parse except [Station.exchange]

// Sits in front of psql, and holds sweeping changes until their reach has been shown.
data Options {
  limit: Size = 10,   // the most rows that may change without confirmation
  trust: List<Text>,  // a function that changes nothing, or whose triggers needn't stop a change
  show_server: Bool,  // put the user, host and port in each prompt and question
  mode: Mode,
}

type Mode =
  | run(console: cli.Setting, arguments: cli.Rest)  // guard a console, as in: run psql shop
  | practice  // guard the toy console
  | toy  // run the toy console alone, with nothing in front of it

Options is cli.Cli {
  limit as "--limit ROWS",
  trust as "--trust FUNCTION",
  show_server as "--show-server",
  mode as "COMMAND"
}

fn main() -> u8 {
  options = cli.read<Options>("second-thoughts") catch e { return cli.report(e) }
  policy = Policy { limit: options.limit, trusted: options.trust.map(name => names.folded(name)) }
  match options.mode {
    :run(console, arguments) if runs_script(console.text(), arguments.texts()) => io.report(
      2,
      "second-thoughts: psql would run that unchecked. Paste it at the prompt instead.",
    )
    :run(console, arguments) => {
      // `texts` would replace any bytes that aren't UTF-8.
      words = arguments.settings().map(argument => copy argument[..])
      guard(exec.any_program(console.setting(), words), policy, options.show_server)
    }
    :practice => guard("/proc/self/exe toy", policy, shows_server: false)
    :toy => repl.run()
  }
}

fn guard(console: Command, policy: Policy, shows_server: Bool) -> u8 {
  if not (Terminal.is_terminal(:input) and Terminal.is_terminal(:output)) {
    return io.report(2, "second-thoughts: it needs a terminal, where someone can confirm a change")
  }

  (code, signal) = terminal.in_place(2s, screen => attend(screen, console, policy, shows_server))
  if signal is some(received) { Signals.exit_with_signal(received) }
  code
}

// Returns the console's exit code.
fn attend(screen: Screen, console: Command, policy: Policy, shows_server: Bool) -> u8 {
  var desk = Station.new(screen, Psql.new(Pty.start(console, screen.size()), shows_server))
  relay.serve(edit desk, policy) catch Ended(ended) {
    desk.close()
    return ended.code
  }

  panic("a session only ends by failing")
}
