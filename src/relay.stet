// Reads what the user types, and takes each statement to the gate in turn.

import ./gate { Policy }
import ./statements { Assembler }
import ./station { Station }

// Goes on until it fails with `Ended`.
pub fn serve(edit station: Station, policy: Policy) {
  station.connect()
  var assembler = Assembler.new()
  loop {
    match station.read_line(assembler.continuation_mark()) {
      :line(text) => {
        assembler.add(text)
        pass_statements(edit station, edit assembler, policy)
      }
      :canceled => assembler = Assembler.new()
      :closed => _ = station.run(`\q`)
    }
  }
}

fn pass_statements(edit station: Station, edit assembler: Assembler, policy: Policy) {
  while assembler.next() is some(statement) {
    if not gate.pass(edit station, statement, policy) { assembler = Assembler.new() }
  }
}
