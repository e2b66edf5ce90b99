// Decides whether a statement goes to the console.

import ./keystrokes
import ./statements { Statement }
import ./station { Station }
import ./verdicts

pub data Policy {
  trusted: List<Text>,  // functions that change nothing, besides the built-in ones
}

// Returns whether the statement was typed and ran to its end.
pub fn pass(edit station: Station, statement: Statement, policy: Policy) -> Bool {
  is_harmless = verdicts.judge(statement.kinds(), policy.trusted) is :harmless
  if is_harmless and keystrokes.can_type(statement.text) { return station.run(statement.text) }
  station.say("Not run.", :warning)
  false
}
