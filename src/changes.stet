// Finds the parts of a DELETE, an UPDATE or a TRUNCATE that decide which rows it reaches.

import ./syntax { find_keyword, find_outer, has_write, keyword_at }
import ./tokens { Kind }

pub table Verb | participle: Str {
  delete       | "deleted"
  update       | "updated"
  truncate     | "deleted"
}

// The positions of some tokens: at least one, up to but not including `end`.
pub data Span { start: Size, end: Size } where start < end

pub data Change {
  verb: Verb,
  target: Span,             // the table, with its alias
  prefix: Span? = none,     // a WITH clause
  joined: Span? = none,     // the tables after USING or FROM
  condition: Span? = none,  // what follows WHERE
}

// The parts that a count has to repeat.
pub fn Change.spans(self) -> List<Span> {
  [@prefix, some(@target), @joined, @condition].filter_map(span => span)
}

fn span_of(start: Size, end: Size) -> Span? {
  if start < end { Span { start, end } } else { none }
}

// Returns none unless this is a single change whose rows a SELECT can find. `kinds` are those of a
// statement with balanced parentheses, less its semicolon.
pub fn parse(kinds: [Kind]) -> Change? {
  verb_at = if keyword_at(kinds, 0) == "with" { try end_of_with(kinds) } else { 0 }
  if has_write(kinds[..verb_at]) or has_write(kinds.last_items(max(kinds.size - verb_at - 1, 0))) {
    return none
  }

  found = try match keyword_at(kinds, verb_at) {
    "delete" => parse_delete(kinds, verb_at)
    "update" => parse_update(kinds, verb_at)
    "truncate" => parse_truncate(kinds)
    else => none
  }

  target = kinds[found.target.start..found.target.end]
  if not target.all(kind => is_part_of_target(kind)) { return none }
  if verb_at > 0 and may_hide_target(kinds[..verb_at], target) { return none }
  Change { ..found, prefix: span_of(0, verb_at) }
}

fn end_of_with(kinds: [Kind]) -> Size? {
  find_outer(
    kinds,
    1,
    at => kinds[at - 1] is :symbol(')') and keyword_at(kinds, at) is "delete" | "update",
  )
}

fn is_part_of_target(kind: Kind) -> Bool {
  kind is :word(_) | :quoted_name | :symbol('.') | :symbol('*')
}

// If a WITH has a query with the target's name, a count would read that, while the change would
// still go to the table.
fn may_hide_target(prefix: [Kind], target: [Kind]) -> Bool {
  name_at = if keyword_at(target, 0) == "only" { 1 } else { 0 }
  if target.get(name_at + 1) is some(:symbol('.')) { return false }
  name = keyword_at(target, name_at)
  name == ""
    or find_outer(prefix, 0, at => prefix[at] is :quoted_name or keyword_at(prefix, at) == name)
      is not none
}

fn parse_delete(kinds: [Kind], verb_at: Size) -> Change? {
  if keyword_at(kinds, verb_at + 1) != "from" { return none }
  (end, condition) = try parse_ending(kinds, verb_at)
  using = find_keyword(kinds[..end], verb_at, "using")
  Change {
    verb: :delete,
    target: try span_of(verb_at + 2, using else end),
    joined: if using is some(at) { try span_of(at + 1, end) } else { none },
    condition,
  }
}

fn parse_update(kinds: [Kind], verb_at: Size) -> Change? {
  (end, condition) = try parse_ending(kinds, verb_at)
  set = try find_keyword(kinds[..end], verb_at, "set")

  // An assignment may have an IS DISTINCT FROM.
  from = find_outer(
    kinds[..end],
    set,
    at => keyword_at(kinds, at) == "from" and keyword_at(kinds, at - 1) != "distinct",
  )
  Change {
    verb: :update,
    target: try span_of(verb_at + 1, set),
    joined: if from is some(at) { try span_of(at + 1, end) } else { none },
    condition,
  }
}

// Returns where the WHERE and the RETURNING begin, and the condition if there is one.
fn parse_ending(kinds: [Kind], verb_at: Size) -> (Size, Span?)? {
  end = find_keyword(kinds, verb_at, "returning") else kinds.size
  where_at = find_keyword(kinds[..end], verb_at, "where") else return (end, none)
  names_cursor =
    keyword_at(kinds, where_at + 1) == "current" and keyword_at(kinds, where_at + 2) == "of"
  if names_cursor { none } else { (where_at, try span_of(where_at + 1, end)) }
}

// Only takes one table's name, since CASCADE or a list would reach others.
fn parse_truncate(kinds: [Kind]) -> Change? {
  start = if keyword_at(kinds, 1) == "table" { 2 } else { 1 }
  name_at = if keyword_at(kinds, start) == "only" { start + 1 } else { start }
  if kinds[name_at..] is not [_] | [_, :symbol('.'), _] { return none }
  Change { verb: :truncate, target: try span_of(start, kinds.size) }
}
