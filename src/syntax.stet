// Questions about a run of tokens, which the rules for each kind of statement share.

import ./tokens { Kind }

// Returns the word at this position, or "" if there's none. A word after a dot is a column's or a
// table's name, however it's spelled.
pub fn keyword_at(kinds: [Kind], at: Int) -> Str {
  if kinds.get(at - 1) is some(:symbol('.')) { return "" }
  if kinds.get(at) is some(:word(word)) { word } else { "" }
}

pub fn has_keyword(kinds: [Kind], keywords: [Str]) -> Bool {
  for at in 0..kinds.size {
    if keywords.has(keyword_at(kinds, at)) { return true }
  }

  false
}

// Returns the first position from `from` on that's outside all parentheses and passes the test.
pub fn find_outer(kinds: [Kind], from: Size, is_wanted: fn(Size) -> Bool) -> Size? {
  var depth = 0
  for at in from..kinds.size {
    if kinds[at] is :symbol(')') { depth -= 1 }
    if depth == 0 and is_wanted(at) { return at }
    if kinds[at] is :symbol('(') { depth += 1 }
  }

  none
}

pub fn find_keyword(kinds: [Kind], from: Size, keyword: Str) -> Size? {
  find_outer(kinds, from, at => keyword_at(kinds, at) == keyword)
}

pub fn is_balanced(kinds: [Kind]) -> Bool {
  var depth = 0
  for kind in kinds {
    if kind is :symbol('(') { depth += 1 }
    if kind is :symbol(')') { depth -= 1 }
    if depth < 0 { return false }
  }

  depth == 0
}

// Whether any keyword could make this write, as in SELECT INTO or a WITH that deletes.
pub fn has_write(kinds: [Kind]) -> Bool {
  for at in 0..kinds.size {
    match keyword_at(kinds, at) {
      "insert" | "delete" | "merge" | "into" => return true
      "update" if keyword_at(kinds, at - 1) is not "for" | "key" => return true
      else => {}
    }
  }

  false
}
