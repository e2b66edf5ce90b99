// Runs the toy console on the standard streams.

import io
import sockets
import tasks
import /src/output { LineBuffer }
import ./session { Session }

pub fn run() -> u8 { sockets.receive_signals([:int], serve) }

fn serve(signals: sockets.SignalQueue) -> u8 {
  var session = Session.new(), input = LineBuffer.new()
  io.write_stdout("A toy console, for practice. Type \\? for help.\n{session.prompt()}")
  while not tasks.is_canceled() {
    (typed, signal) = tasks.race(() => Stdin.read(4096), () => signals.next())
    if signal is not none {
      session.interrupt()
      input = LineBuffer.new()
      io.write_stdout("\n{session.prompt()}")
    }

    match typed {
      :ok(bytes) => for line in input.add(bytes) {
        io.write_stdout(session.enter(line))
        if session.has_quit { return 0 }
        io.write_stdout(session.prompt())
      }
      :timed_out | :canceled => {}
      :closed => return 0
      :failed(_) | :malformed => return io.report(1, "the toy console can't read its input")
    }
  }

  0
}
