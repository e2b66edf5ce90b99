// Keeps our own queries from changing what the user's statement reads in psql's variables.

import ./station { Station }
import ./typist { copy_variable }

// The variables in which psql keeps the outcome of the last query.
const outcome_variables: [Str] = [
  "ERROR", "LAST_ERROR_MESSAGE", "LAST_ERROR_SQLSTATE", "ROW_COUNT", "SQLSTATE",
]

pub fn save(edit station: Station) {
  for name in outcome_variables { copy_variable(edit station, name, "second_thoughts_{name}") }
}

pub fn restore(edit station: Station) {
  for name in outcome_variables { copy_variable(edit station, "second_thoughts_{name}", name) }
}
