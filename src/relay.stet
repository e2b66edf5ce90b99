// Reads what the user types, and takes each statement to the gate in turn.

import ./gate { Policy }
import ./statements { Assembler, Statement }
import ./station { Station }
import ./typist

type Relay {
  policy: Policy,
  assembler: Assembler = Assembler.new(),
  held: List<Text> = [],  // what came after each statement that was stopped, with the newest last
}

// Goes on until it fails with `Ended`.
pub fn serve(edit station: Station, policy: Policy) {
  typist.connect(edit station)
  var relay = Relay { policy }
  loop {
    match station.read_line(relay.assembler.continuation_mark()) {
      :line(text) => relay.enter(edit station, text)
      :canceled => relay.assembler = Assembler.new()
      :closed => typist.quit(edit station)
    }
  }
}

fn Relay.enter(edit self, edit station: Station, text: Str) {
  // Once a statement has been stopped, no other is tried, and the rest is held.
  claim before gate.pass(_, _, _) { gate.pass never returned false }
  claim if succeeds {
    after gate.pass(_, _, _) returned false { Relay.hold_rest returned _ }
  }

  // The same goes for a statement that ran, if it isn't safe to go on after it.
  claim before run_in_turn(_, _, _) { run_in_turn never returned false }
  claim if succeeds {
    after run_in_turn(_, _, _) returned false { Relay.hold_rest returned _ }
  }

  // No other line is read meanwhile, so a lost connection isn't forgotten.
  claim never uses Station.read_line

  // Each is checked with the user's own limit and trusted functions.
  claim before run_in_turn(_, _, policy) { policy == old @policy }

  // No statement is skipped, except a \held that has its line to itself.
  claim if succeeds and Relay.hold_rest never called {
    after Assembler.next(_) returned some(statement) {
      is_recall(statement) or run_in_turn(statement: statement) returned true
    }
  }

  // Held text only goes on the line when no key is waiting to send it, and nothing then replaces
  // it.
  claim before Station.offer(then, _) { then.has_no_keys() }
  claim Station.offer.calls.size <= 1

  @assembler.add(text)
  while @assembler.next() is some(statement) {
    // Any other command on its line would be skipped, and that may be a \c.
    if statement.as_command() is some(command) and command.name == "held" and command.is_plain {
      if @held.pop() is some(newest) { return @recall(edit station, newest) }
      station.say("Nothing is held.", :note)
      continue
    }

    if not run_in_turn(edit station, statement, @policy) { return @hold_rest(edit station) }
  }
}

// Takes a statement to the gate, and returns whether what came after it may go on.
fn run_in_turn(edit station: Station, statement: Statement, policy: Policy) -> Bool {
  claim if succeeds and result {
    gate.pass(statement: statement, policy: policy) returned true
      and not station.is_interrupted()
      and not station.has_strays()
  }

  // After a \c, the prompt shows another database, or the command named this one and nothing else.
  claim if succeeds and result and statement.tokens.last()?.kind is some(:command(command)) {
    if is_switch(command.name) or any name in command.later_names() { is_switch(name) } {
      station.psql.prompt.database != old station.psql.prompt.database
        or (command.is_plain
          and statement.text.word_list() is [_, argument]
          and argument == station.psql.prompt.database)
    }
  }

  // Nothing goes on after two of them, since the prompt would change if only the first worked.
  claim if succeeds and result and statement.tokens.last()?.kind is some(:command(command)) {
    ([command.name] + command.later_names()).count(name => is_switch(name)) <= 1
  }

  database = copy station.psql.prompt.database
  gate.pass(edit station, statement, policy)
    and not station.is_interrupted()
    and not station.has_strays()
    and not is_doubtful_switch(statement, database, station.psql.prompt.database)
}

spec fn is_recall(statement: Statement) -> Bool {
  statement.tokens is [only]
    and only.kind is :command(command)
    and command.name == "held"
    and command.is_plain
}

spec fn is_switch(command_name: Str) -> Bool { command_name == "c" or command_name == "connect" }

// When a \c fails, psql stays where it was, and the prompt only shows the database's name. If that
// hasn't changed, any other argument may have asked for another server or user.
fn is_doubtful_switch(statement: Statement, before: Str, after: Str) -> Bool {
  some(:command(command)) = statement.tokens.last()?.kind else return false
  switches = ([command.name] + command.later_names()).count(name => name is "c" | "connect")

  // The command's own words won't do, since they leave out what's in quotes.
  only_names_it = command.is_plain and statement.text.words().list() is [_, name] and name == after
  switches > 1 or (switches == 1 and after == before and not only_names_it)
}

fn Relay.hold_rest(edit self, edit station: Station) {
  // Nothing is left where it could run later.
  claim if succeeds { @assembler.is_empty() and station.has_no_keys() }

  rest = @assembler.take_rest() + station.take_typed_ahead()
  count = count_statements(rest)
  if count == 0 { return }
  @held.push(rest.trim())
  station.say(
    "Holding what came after it: {count.with_noun("statement", "statements")}. To review that, type \\held",
    :warning,
  )
}

// Includes one that's unfinished.
fn count_statements(text: Str) -> Int {
  var assembler = Assembler.new(), count = 0
  assembler.add(text)
  while assembler.next() is not none { count += 1 }
  if assembler.continuation_mark() is none { count } else { count + 1 }
}

fn Relay.recall(edit self, edit station: Station, text: Str) {
  @hold_rest(edit station)
  station.say(
    "Edit this if you like. Enter sends it through the checks, and Ctrl-C drops it.",
    :note,
  )
  station.offer(text)
}
