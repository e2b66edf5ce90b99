// Questions about a run of tokens, which the rules for each kind of statement share.

import ./tokens { Kind }

// Returns the word at this position, or "" if there's none. A word after a dot is a column's or a
// table's name, however it's spelled.
pub fn keyword_at(kinds: [Kind], at: Int) -> Str {
  if kinds.get(at - 1) is some(:symbol('.')) { return "" }
  if kinds.get(at) is some(:word(word)) { word } else { "" }
}

pub spec fn is_keyword(kinds: [Kind], at: Int, keyword: [u8]) -> Bool {
  kinds.get(at) is some(:word(word))
    and word == keyword
    and kinds.get(at - 1) is not some(:symbol('.'))
}

// How many parentheses are open just before this position.
pub spec fn depth_before(kinds: [Kind], at: Int) -> Int {
  decreases at

  kind = kinds.get(at - 1) else return 0
  depth_before(kinds, at - 1) + Int(kind is :symbol('(')) - Int(kind is :symbol(')'))
}

// Whether this keyword is here, outside all parentheses.
pub spec fn is_clause(kinds: [Kind], at: Int, keyword: [u8]) -> Bool {
  is_keyword(kinds, at, keyword) and depth_before(kinds, at) == 0
}

// Whether this is a keyword that can make a statement write. FOR UPDATE and FOR NO KEY UPDATE only
// lock. KEY isn't reserved, so by itself it may be a name.
pub spec fn is_write(kinds: [Kind], at: Int) -> Bool {
  is_keyword(kinds, at, "insert")
    or is_keyword(kinds, at, "delete")
    or is_keyword(kinds, at, "merge")
    or is_keyword(kinds, at, "into")
    or (is_keyword(kinds, at, "update")
      and not is_keyword(kinds, at - 1, "for")
      and not (is_keyword(kinds, at - 3, "for")
        and is_keyword(kinds, at - 2, "no")
        and is_keyword(kinds, at - 1, "key")))
}

pub fn has_keyword(kinds: [Kind], keywords: [Str]) -> Bool {
  claim if not result {
    every at in 0..kinds.size {
      every keyword in keywords { not is_keyword(kinds, at, keyword) }
    }
  }

  for at in 0..kinds.size {
    if keywords.has(keyword_at(kinds, at)) { return true }
  }

  false
}

// Returns the first position from `from` on that's outside all parentheses and passes the test.
pub fn find_outer(kinds: [Kind], from: Size, is_wanted: fn(Size) -> Bool) -> Size? {
  claim if result is some(at) {
    from <= at < kinds.size and is_outer(kinds, from, at) and is_wanted(at)
  }

  claim every at in from..(result else kinds.size) {
    not (is_outer(kinds, from, at) and is_wanted(at))
  }

  var depth = 0
  for at in from..kinds.size {
    invariant if from <= kinds.size { depth == depth_before(kinds, at) - depth_before(kinds, from) }

    if kinds[at] is :symbol(')') { depth -= 1 }
    if depth == 0 and is_wanted(at) { return at }
    if kinds[at] is :symbol('(') { depth += 1 }
  }

  none
}

// A parenthesis is at the depth of what's around it.
pub spec fn is_outer(kinds: [Kind], from: Int, at: Int) -> Bool {
  depth_before(kinds, at) - Int(kinds.get(at) is some(:symbol(')'))) == depth_before(kinds, from)
}

pub fn find_keyword(kinds: [Kind], from: Size, keyword: Str) -> Size? {
  claim if keyword != "" and depth_before(kinds, from) == 0 {
    (if result is some(at) { from <= at and is_clause(kinds, at, keyword) })
      and every at in from..(result else kinds.size) { not is_clause(kinds, at, keyword) }
  }

  find_outer(kinds, from, at => keyword_at(kinds, at) == keyword)
}

// Returns where the list that reaches this position begins, which is just after one of these
// keywords, or after the parenthesis or bracket that it's in.
pub fn list_start(kinds: [Kind], end: Size, keywords: [Str]) -> Size {
  var depth = 0
  for at in reverse 0..end {
    if kinds[at] is :symbol(')' | ']') { depth += 1 }
    if kinds[at] is :symbol('(' | '[') { depth -= 1 }
    if depth < 0 or (depth == 0 and keywords.has(keyword_at(kinds, at))) { return at + 1 }
  }

  0
}

// Whether there's a :'name' or a :"name", which psql replaces with a variable's value in quotes.
pub fn has_quoted_variable(kinds: [Kind]) -> Bool {
  for at, kind in kinds {
    if kind is :symbol(':') and kinds.get(at + 1) is some(:string | :quoted_name) { return true }
  }

  false
}

// Whether psql may put in a variable's value, with or without quotes.
pub fn may_have_variable(kinds: [Kind]) -> Bool {
  kinds.any(kind => kind is :symbol(':') | :doubtful(:variable))
}

pub fn is_balanced(kinds: [Kind]) -> Bool {
  var depth = 0
  for kind in kinds {
    if kind is :symbol('(') { depth += 1 }
    if kind is :symbol(')') { depth -= 1 }
    if depth < 0 { return false }
  }

  depth == 0
}

// Whether any keyword could make this write, as in SELECT INTO or a WITH that deletes.
pub fn has_write(kinds: [Kind]) -> Bool {
  claim result == any at in 0..kinds.size { is_write(kinds, at) }

  for at in 0..kinds.size {
    match keyword_at(kinds, at) {
      "insert" | "delete" | "merge" | "into" => return true
      "update" if not ends_locking_clause(kinds, at) => return true
      else => {}
    }
  }

  false
}

fn ends_locking_clause(kinds: [Kind], update_at: Size) -> Bool {
  has_no_key =
    keyword_at(kinds, update_at - 2) == "no" and keyword_at(kinds, update_at - 1) == "key"
  keyword_at(kinds, update_at - if has_no_key { 3 } else { 1 }) == "for"
}
