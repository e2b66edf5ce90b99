// Reads what the user types, and takes each statement to the gate in turn.

import ./gate { Policy }
import ./statements { Assembler, Statement }
import ./station { Station }

type Relay {
  policy: Policy,
  assembler: Assembler = Assembler.new(),
  held: List<Text> = [],  // what came after each statement that was stopped, with the newest last
}

// Goes on until it fails with `Ended`.
pub fn serve(edit station: Station, policy: Policy) {
  station.connect()
  var relay = Relay { policy }
  loop {
    match station.read_line(relay.assembler.continuation_mark()) {
      :line(text) => relay.enter(edit station, text)
      :canceled => relay.assembler = Assembler.new()
      :closed => station.quit()
    }
  }
}

fn Relay.enter(edit self, edit station: Station, text: Str) {
  // Once a statement has been stopped, no other is tried, and the rest is held.
  claim before gate.pass(_, _, _) { gate.pass never returned false }
  claim if succeeds {
    after gate.pass(_, _, _) returned false { Relay.hold_rest returned _ }
  }

  @assembler.add(text)
  while @assembler.next() is some(statement) {
    // Any other command on its line would be skipped, and that may be a \c.
    if statement.as_command() is some(command) and command.name == "held" and command.is_plain {
      @recall(edit station)
      continue
    }

    database = copy station.prompt.database
    may_go_on = gate.pass(edit station, statement, @policy)
      and not station.is_interrupted()
      and not station.has_strays()
      and not is_doubtful_switch(statement, database, station.prompt.database)
    if not may_go_on { return @hold_rest(edit station) }
  }
}

// When a \c fails, psql stays where it was, and the prompt only shows the database's name. If that
// hasn't changed, any other argument may have asked for another server or user.
fn is_doubtful_switch(statement: Statement, before: Str, after: Str) -> Bool {
  some(:command(command)) = statement.tokens.last()?.kind else return false
  switches = ([command.name] + command.later_names).count(name => name is "c" | "connect")

  // The command's own words won't do, since they're in lower case and stop at a quote.
  only_names_it = command.is_plain and statement.text.words().list() is [_, name] and name == after
  switches > 1 or (switches == 1 and after == before and not only_names_it)
}

fn Relay.hold_rest(edit self, edit station: Station) {
  // Nothing is left where it could run later.
  claim if succeeds { @assembler.is_empty() and station.has_no_keys() }

  rest = @assembler.take_rest() + station.take_typed_ahead()
  count = count_statements(rest)
  if count == 0 { return }
  @held.push(rest.trim())
  station.say(
    "Holding what came after it: {count.with_noun("statement", "statements")}. To review that, type \\held",
    :warning,
  )
}

// Includes one that's unfinished.
fn count_statements(text: Str) -> Int {
  var assembler = Assembler.new(), count = 0
  assembler.add(text)
  while assembler.next() is not none { count += 1 }
  if assembler.continuation_mark() is none { count } else { count + 1 }
}

fn Relay.recall(edit self, edit station: Station) {
  text = @held.pop() else return station.say("Nothing is held.", :note)
  station.say(
    "Edit this if you like. Enter sends it through the checks, and Ctrl-C drops it.",
    :note,
  )
  station.offer(text)
}
