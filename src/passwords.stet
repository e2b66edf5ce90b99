// Passes on a password that the console asks for.

import ./keyboard
import ./keystrokes
import ./station { Station }

// Asks the user, and types their answer. Returns false if nothing was typed.
pub fn relay(edit station: Station, request: Text) -> Bool {
  station.begin_question()
  answer = station.read_answer(request, is_secret: true)

  // If the console has moved on meanwhile, it could take the answer as a statement.
  if station.psql.possible_prompt() != request { return false }
  if answer is some(secret) and keyboard.is_garbled(secret) {
    station.say(keyboard.encoding_warning, :warning)
  } else if answer is some(secret) and keystrokes.can_type(secret) and not secret.has('\n') {
    station.psql.type_secret(secret)
    return true
  }

  // If the console ignores this, its request is still there, and we ask again.
  station.psql.interrupt()
  false
}
