// Words what the gate has found out about a statement.

import ./changes { Change }
import ./counts
import ./reach { Reach, row_count }
import ./statements { Statement }
import ./verdicts { Reason }

pub const has_control_character =
  "This has a control character, which the console would take as a key."

pub const has_backslash =
  "The server may read a backslash in this string as an escape. Write it as E'…'."

pub const needs_keyboard = "This would have the console read keys itself, which can't be checked."
pub const sets_prompt = "This may change psql's prompt, which then couldn't be told from a row."
pub const uncounted = "Its rows couldn't be counted."
pub const further_uncounted = "What it takes with it couldn't be counted."

pub type Concern = no_where | over_limit(limit: Size) | unknown_function(name: Text)

pub fn Concern.text(self) -> Text {
  match self {
    :no_where => "It has no WHERE."
    :over_limit(limit) => "That's over the limit of {limit.with_commas()}."
    :unknown_function(name) => "It also calls {name}(), whose effects aren't known."
  }
}

pub fn describe_unrecognized(reason: Reason) -> Text { "Unrecognized: {reason.text()}." }

pub fn describe_insertion(rows: Int, database: Str) -> Text {
  claim states_rows(result, rows)

  "{row_count(rows)} would be inserted in {database}."
}

pub fn describe_new_count(rows: Int) -> Text { "The count is now {rows.with_commas()}." }

pub fn describe_growth(confirmed: Int, rows: Int) -> Text {
  claim states_growth(result, rows)

  "The count has grown from {confirmed.with_commas()} to {rows.with_commas()}."
}

pub spec fn states_growth(message: [u8], rows: Int) -> Bool {
  opaque

  message.ends_with(" to " + decimal_with_commas(rows) + ".")
}

pub fn describe_reach(
  statement: Statement,
  change: Change,
  reach: Reach,
  database: Str,
  remark: Text?,
) -> Text {
  claim states_rows(result, reach.rows)
  claim if remark is some(line) { closes_with(result, line) }

  target = counts.excerpt(statement, change.target)
  own = "{row_count(reach.rows)} of {target} to be {change.verb.participle} in {database}."
  details = reach.details().map(line => "\n{line}").join("")
  if remark is some(line) { "{own}{details}\n{line}" } else { "{own}{details}" }
}

pub spec fn closes_with(message: [u8], line: [u8]) -> Bool {
  opaque

  message.ends_with(line)
}

pub spec fn states_rows(message: [u8], rows: Int) -> Bool {
  opaque

  (decimal_with_commas(rows) + " row").is_prefix_of(message)
}
