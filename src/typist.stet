// Types statements at the console, a line at each prompt. The ways to run one are named for what
// becomes of its output.

import ./habits { Habit }
import ./station { Station }
import ./waits { await_prompt }

// Waits for the console's first prompt.
pub fn connect(edit station: Station) {
  _ = await_prompt(edit station, :connects)

  // A pager would need the keyboard.
  run_and_discard(edit station, `\pset pager off`)
}

pub fn quit(edit station: Station) { run_and_discard(edit station, `\q`) }

// Runs a statement of the user's. Returns false if they interrupted it, or the console didn't agree
// about where it ends.
pub fn run_and_show(edit station: Station, text: Str, habit: Habit) -> Bool {
  type_statement(edit station, text, habit, can_interrupt: true)
}

// Runs a query of our own, and returns its output.
pub fn run_and_capture(edit station: Station, text: Str, can_interrupt: Bool) -> List<Text> {
  capture(edit station, text, can_interrupt)
}

// Runs a quick statement of our own, which Ctrl-C mustn't cancel. If the connection has been lost,
// the output is shown after all, since it may say why.
pub fn run_and_discard(edit station: Station, text: Str) {
  output = capture(edit station, text, can_interrupt: false)
  if station.psql.has_lost_connection() {
    for line in output { station.say(line, :plain) }
  }
}

// This never reaches the server, so its output can't explain a lost connection.
pub fn copy_variable(edit station: Station, from: Str, to: Str) {
  _ = capture(edit station, "\\set {to} :{from}", can_interrupt: false)
}

// This is apart from `run_and_capture`, so that a claim about that is only about queries.
fn capture(edit station: Station, text: Str, can_interrupt: Bool) -> List<Text> {
  station.psql.begin_capture()
  _ = type_statement(edit station, text, :prints, can_interrupt)
  station.psql.end_capture()
}

fn type_statement(edit station: Station, text: Str, habit: Habit, can_interrupt: Bool) -> Bool {
  if station.psql.is_due_for_seal() {
    station.psql.seal_prompts()
    if await_prompt(edit station, :prints, can_interrupt).was_interrupted { return false }
  }

  station.psql.begin_statement(habit)
  lines = text.split('\n').list()
  for at, line in lines {
    is_last = at == lines.size - 1
    station.psql.type_line(line)
    reply = await_prompt(edit station, habit, can_interrupt)
    if reply.was_interrupted or reply.prompt.is_ready() != is_last {
      if not reply.was_interrupted {
        station.say("The console didn't end the statement where we do.", :warning)
      }

      if not reply.prompt.is_ready() { cancel_unfinished(edit station) }
      return false
    }
  }

  true
}

// Whatever the console has been left with would otherwise join the next statement.
fn cancel_unfinished(edit station: Station) {
  loop {
    station.psql.drop_unfinished()
    if await_prompt(edit station, :unknown).prompt.is_ready() { return }
  }
}
