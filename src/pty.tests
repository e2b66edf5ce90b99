import exec { FakeExec, FakeStreams, Script, Scripts }

with Exec, Scripts = FakeExec.new(), Net = FakeStreams.new()

test "a console's lines, its last words and its exit code come through" {
  Exec.register("psql", Script {
    steps: [:stdout("one\r\nt"), :sleep(1s), :stdout("wo\r\nbye")],
    code: 3,
  })

  var pty = Pty.start(exec.any_program("psql"), (80, 24)), seen = List<Piece>()
  var seal = Seal.new(shows_server: false)
  pty.type_line("select 1;", has_no_editor: false)
  loop {
    pty.wait()
    while pty.next(edit seal) is some(event) {
      match event {
        :output(pieces) => seen += pieces
        :exited(last_line, code) => {
          expect seen == [:line("one"), :line("two")] and last_line == "bye" and code == 3
          return
        }
      }
    }
  }
}
