// Asks the user to confirm a statement.

import ./keyboard
import ./statements { Statement }
import ./station { Station }

// With no number to repeat, the user names the database.
pub fn confirm_blindly(edit station: Station, statement: Statement, warning: Str) -> Bool {
  // Enter alone can't confirm it, even if there's no database to name.
  claim before confirm(_, _, _, phrase) { phrase.starts_with("run in") }

  confirm(edit station, statement, warning, "run in {station.psql.prompt.database}".trim())
}

// Returns whether the user typed the phrase.
pub fn confirm(edit station: Station, statement: Statement, warning: Str, phrase: Str) -> Bool {
  claim before Station.read_answer(_, _, is_secret) {
    not is_secret and Station.begin_question returned _
  }

  // Each key of the answer came after the question began, and none is a marked paste.
  claim before keyboard.Keyboard.press(keys, _, event) {
    keyboard.Keyboard.begin_question returned _
      and keys.has_taken_new(event)
      and event is not :paste(_)
  }

  // The warning is shown first, and the question names the phrase.
  claim before Station.read_answer(_, question, _) {
    (any Station.say(_, text, _) returned _ { warning.is_prefix_of(text) })
      and ("Type \"" + phrase + "\"").is_prefix_of(question)
  }

  claim if succeeds and result {
    last Station.read_answer returned some(answer) and answer.trim() == phrase
  }

  station.begin_question()
  if station.is_interrupted() { return false }
  station.say("Held: {statement.text.replace("\n", "\n      ")}", :plain)
  if station.psql.prompt.server is some(server) { station.say("On {server}.", :warning) }
  station.say("{warning}\n{station.psql.prompt.transaction.description}", :warning)
  loop {
    answer = station.read_answer("Type \"{phrase}\" to run it, or \"no\": ") else return false
    if answer.trim() == phrase { return true }
    if answer.trim().lower_ascii() is "no" | "n" { return false }
    station.put_back(answer)
  }
}
