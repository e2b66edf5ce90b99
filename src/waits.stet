// Waits for the console's next prompt, and deals with whatever it stops at on the way.

import ./habits { Habit }
import ./passwords
import ./prompts { Prompt }
import ./psql { Psql }
import ./station { Station }

// How long the console has to be silent after an interrupt, or at a request for a secret.
const doubtful_pause = 200ms

// How long the console may sit at something that isn't a prompt before we say so.
const stuck_pause = 2s

pub data Reply {
  prompt: Prompt,
  was_interrupted: Bool,  // whether the user pressed Ctrl-C on the way, or gave no password
}

type Wait { habit: Habit, was_interrupted: Bool = false, has_warned: Bool = false }
type Step = listen(timeout: Duration) | finish(Prompt) | seal | relay_password | warn

pub fn await_prompt(edit station: Station, habit: Habit, can_interrupt: Bool = true) -> Reply {
  var wait = Wait { habit }
  loop {
    line = station.psql.possible_prompt()
    match wait.next_step(station.psql, line, station.psql.silence()) {
      :finish(prompt) => return Reply { prompt, was_interrupted: wait.was_interrupted }
      :seal => station.psql.seal_prompts()
      :relay_password => if not passwords.relay(edit station, line) { wait.was_interrupted = true }
      :warn => {
        station.warn_of_strange_prompt(line)
        wait.has_warned = true
      }
      :listen(timeout) => {
        has_ctrl_c = station.await_output(timeout)
        if has_ctrl_c and can_interrupt { wait.interrupt(edit station.psql) }
      }
    }
  }
}

// `line` is the console's unfinished line, and `silence` is how long it has printed nothing.
fn Wait.next_step(self, console: Psql, line: Str, silence: Duration) -> Step {
  // An interrupt may bring a second prompt.
  if @was_interrupted and silence < doubtful_pause { return :listen(doubtful_pause - silence) }
  if console.reply is some(prompt) { return :finish(prompt) }
  if console.is_unsealed_prompt(line) { return :seal }
  if @habit.may_ask_for_secret and prompts.asks_for_secret(line) {
    return if silence < doubtful_pause {
      :listen(doubtful_pause - silence)
    } else {
      :relay_password
    }
  }

  if @habit.may_prompt and not line.is_blank() and not @has_warned {
    return if silence < stuck_pause { :listen(stuck_pause - silence) } else { :warn }
  }

  :listen(forever)
}

fn Wait.interrupt(edit self, edit console: Psql) {
  @was_interrupted = true
  console.interrupt()

  // A script may have put the user's own prompt back.
  if @has_warned { console.give_up_on_seal() }
}
