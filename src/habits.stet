// Tells what a statement may have the console do besides printing. A row can say anything, so its
// output is only taken for a request or a prompt where there may be one.

import ./tokens { Kind }
import ./verdicts

pub table Habit | may_prompt: Bool | may_ask_for_secret: Bool {
  prints        | false            | false
  unknown       | true             | false  // a command that may leave the console at some other prompt
  asks          | true             | true
  connects      | true             | true
}

// `kinds` are those of a whole statement.
pub fn of(kinds: [Kind]) -> Habit {
  // A variable's text may be any command.
  has_variable = kinds.has(:doubtful(:variable))
  some(:command(command)) = kinds.last() else return if has_variable { :asks } else { :prints }

  names = [command.name] + command.later_names()
  if names.any(name => name is "c" | "connect" | "i" | "include" | "ir" | "include_relative") {
    return :connects
  }

  runs_program = names.has("!")
    or command.lower_words()
      .any(word => word == "program" or word.starts_with("|") or word.has('`'))
  if has_variable or runs_program or names.has("password") { return :asks }
  if verdicts.judge(kinds, []) is :unrecognized(:unknown_command) { :unknown } else { :prints }
}
