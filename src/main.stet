import cli
import ./toy/repl

// Sits in front of psql, and holds sweeping changes until their reach has been shown.
data Options { mode: Mode }

type Mode =
  | toy  // run the toy console alone, with nothing in front of it

Options is cli.Cli { mode as "COMMAND" }

fn main() -> u8 {
  options = cli.read<Options>("second-thoughts") catch e { return cli.report(e) }
  match options.mode {
    :toy => repl.run()
  }
}
