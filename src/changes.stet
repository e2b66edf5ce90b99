// Finds the parts of a DELETE, an UPDATE or a TRUNCATE that decide which rows it reaches.

import ./syntax {
  depth_before, find_keyword, find_outer, has_write, is_clause, is_keyword, is_write, keyword_at,
}
import ./tokens { Kind }

pub table Verb | participle: Str {
  delete       | "deleted"
  update       | "updated"
  truncate     | "deleted"
}

// The positions of some tokens: at least one, up to but not including `end`.
pub data Span { start: Size, end: Size } where start < end

pub data Change {
  verb: Verb,
  target: Span,               // the table, with its alias
  prefix: Span? = none,       // a WITH clause
  joined: Span? = none,       // the tables after USING or FROM
  condition: Span? = none,    // what follows WHERE
  has_cascade: Bool = false,  // whether it's a TRUNCATE … CASCADE
}

// The parts that a count has to repeat.
pub fn Change.spans(self) -> List<Span> {
  [@prefix, some(@target), @joined, @condition].filter_map(span => span)
}

// Whether a count repeats the token at this position.
pub spec fn Change.repeats(self, at: Int) -> Bool {
  covers(@prefix, at) or covers(@target, at) or covers(@joined, at) or covers(@condition, at)
}

spec fn covers(part: Span?, at: Int) -> Bool { part is some(span) and span.start <= at < span.end }

spec fn Change.verb_at(self) -> Int { @prefix?.end else 0 }

fn span_of(start: Size, end: Size) -> Span? {
  if start < end { Span { start, end } } else { none }
}

// Returns none unless this is a single change whose rows a SELECT can find. `kinds` are those of a
// statement with balanced parentheses, less its semicolon.
pub fn parse(kinds: [Kind]) -> Change? {
  // A count doesn't repeat the verb, or any other keyword that writes.
  claim if result is some(change) {
    is_clause(kinds, change.verb_at(), change.verb.name) and not change.repeats(change.verb_at())
  }

  claim if result is some(change) {
    every at in 0..kinds.size { not (change.repeats(at) and is_write(kinds, at)) }
  }

  // Nor does it repeat the assignments or the RETURNING list.
  claim if result is some(change) and change.verb is :update { omits_assignments(kinds, change) }
  claim if result is some(change) and change.verb is not :truncate {
    omits_returning(kinds, change.verb_at(), change)
  }

  // It does repeat all of the condition.
  claim if result is some(change) and change.verb is not :truncate {
    has_whole_condition(kinds, change.verb_at(), change.condition)
  }

  verb_at = if keyword_at(kinds, 0) == "with" { try end_of_with(kinds) } else { 0 }
  if has_write(kinds[..verb_at]) or has_write(kinds.last_items(max(kinds.size - verb_at - 1, 0))) {
    return none
  }

  found = try match keyword_at(kinds, verb_at) {
    "delete" => parse_delete(kinds, verb_at)
    "update" => parse_update(kinds, verb_at)
    "truncate" => parse_truncate(kinds)
    else => none
  }

  target = kinds[found.target.start..found.target.end]
  if not target.all(kind => is_part_of_target(kind)) { return none }
  if verb_at > 0 and may_hide_target(kinds[..verb_at], target) { return none }
  Change { ..found, prefix: span_of(0, verb_at) }
}

// The target stops at the first SET, and only a FROM or a WHERE can begin a later part.
spec fn omits_assignments(kinds: [Kind], change: Change) -> Bool {
  is_clause(kinds, change.target.end, "set")
    and (every at in change.target.start..change.target.end { not is_clause(kinds, at, "set") })
    and (if change.joined is some(joined) {
      change.target.end < joined.start
        and is_clause(kinds, joined.start - 1, "from")
        and not is_keyword(kinds, joined.start - 2, "distinct")
    })
    and (if change.condition is some(condition) {
      change.target.end < condition.start and is_clause(kinds, condition.start - 1, "where")
    })
}

spec fn omits_returning(kinds: [Kind], verb_at: Int, change: Change) -> Bool {
  every at in verb_at..kinds.size {
    if is_clause(kinds, at, "returning") {
      every later in at..kinds.size { not change.repeats(later) }
    }
  }
}

// It runs from the first WHERE to the RETURNING or the end. There's none only if there's no WHERE.
spec fn has_whole_condition(kinds: [Kind], verb_at: Int, condition: Span?) -> Bool {
  match condition {
    some(span) => is_clause(kinds, span.start - 1, "where")
      and (every at in verb_at..span.start - 1 { not is_clause(kinds, at, "where") })
      and (span.end == kinds.size or is_clause(kinds, span.end, "returning"))
    none => every at in verb_at..kinds.size {
      if is_clause(kinds, at, "where") {
        any earlier in verb_at..at { is_clause(kinds, earlier, "returning") }
      }
    }
  }
}

fn end_of_with(kinds: [Kind]) -> Size? {
  claim if result is some(at) and is_keyword(kinds, 0, "with") {
    is_clause(kinds, at, "delete") or is_clause(kinds, at, "update")
  }

  find_outer(
    kinds,
    1,
    at => kinds[at - 1] is :symbol(')') and keyword_at(kinds, at) is "delete" | "update",
  )
}

fn is_part_of_target(kind: Kind) -> Bool {
  kind is :word(_) | :quoted_name | :symbol('.') | :symbol('*')
}

// If a WITH has a query with the target's name, a count would read that, while the change would
// still go to the table.
fn may_hide_target(prefix: [Kind], target: [Kind]) -> Bool {
  name_at = if keyword_at(target, 0) == "only" { 1 } else { 0 }
  if target.get(name_at + 1) is some(:symbol('.')) { return false }
  name = keyword_at(target, name_at)
  name == ""
    or find_outer(prefix, 0, at => prefix[at] is :quoted_name or keyword_at(prefix, at) == name)
      is not none
}

fn parse_delete(kinds: [Kind], verb_at: Size) -> Change? {
  proved require is_clause(kinds, verb_at, "delete")
  claim if result is some(change) {
    change.verb is :delete
      and change.prefix is none
      and every at in 0..=verb_at { not change.repeats(at) }
  }

  claim if result is some(change) { omits_returning(kinds, verb_at, change) }
  claim if result is some(change) { has_whole_condition(kinds, verb_at, change.condition) }

  if keyword_at(kinds, verb_at + 1) != "from" { return none }
  (end, condition) = try parse_ending(kinds, verb_at)
  using = find_keyword(kinds[..end], verb_at, "using")
  Change {
    verb: :delete,
    target: try span_of(verb_at + 2, using else end),
    joined: if using is some(at) { try span_of(at + 1, end) } else { none },
    condition,
  }
}

fn parse_update(kinds: [Kind], verb_at: Size) -> Change? {
  proved require is_clause(kinds, verb_at, "update")
  claim if result is some(change) {
    change.verb is :update
      and change.prefix is none
      and every at in 0..=verb_at { not change.repeats(at) }
  }

  claim if result is some(change) { omits_returning(kinds, verb_at, change) }
  claim if result is some(change) { has_whole_condition(kinds, verb_at, change.condition) }
  claim if result is some(change) { omits_assignments(kinds, change) }

  (end, condition) = try parse_ending(kinds, verb_at)
  set = try find_keyword(kinds[..end], verb_at, "set")

  // An assignment may have an IS DISTINCT FROM.
  from = find_outer(
    kinds[..end],
    set,
    at => keyword_at(kinds, at) == "from" and keyword_at(kinds, at - 1) != "distinct",
  )
  Change {
    verb: :update,
    target: try span_of(verb_at + 1, set),
    joined: if from is some(at) { try span_of(at + 1, end) } else { none },
    condition,
  }
}

// Returns where the WHERE and the RETURNING begin, and the condition if there is one.
fn parse_ending(kinds: [Kind], verb_at: Size) -> (Size, Span?)? {
  proved require verb_at < kinds.size and depth_before(kinds, verb_at) == 0
  claim if result is some((_, condition)) { has_whole_condition(kinds, verb_at, condition) }
  claim if result is some((start, condition)) {
    verb_at <= start <= kinds.size
      and (if condition is some(span) { span.start == start + 1 })
      and every at in verb_at..(condition?.end else start) { not is_clause(kinds, at, "returning") }
  }

  end = find_keyword(kinds, verb_at, "returning") else kinds.size
  where_at = find_keyword(kinds[..end], verb_at, "where") else return (end, none)
  names_cursor =
    keyword_at(kinds, where_at + 1) == "current" and keyword_at(kinds, where_at + 2) == "of"
  if names_cursor { none } else { (where_at, try span_of(where_at + 1, end)) }
}

// Only takes one table's name, since a count can't stand for a list.
fn parse_truncate(kinds: [Kind]) -> Change? {
  start = if keyword_at(kinds, 1) == "table" { 2 } else { 1 }
  name_at = if keyword_at(kinds, start) == "only" { start + 1 } else { start }
  has_cascade = kinds.size > name_at + 1 and keyword_at(kinds, kinds.size - 1) == "cascade"
  end = if has_cascade { kinds.size - 1 } else { kinds.size }
  if kinds[name_at..end] is not [_] | [_, :symbol('.'), _] { return none }
  Change { verb: :truncate, target: try span_of(start, end), has_cascade }
}
