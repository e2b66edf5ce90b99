// Works out the toy console's expressions. They're read afresh for each row, which is quick enough
// for its small tables.

import ./phrases { Phrase, SqlError, unquote }

pub type Value = null | number(Int) | text(Text) | truth(Bool)

pub fn Value.shown(self) -> Text {
  match self {
    :null => ""
    :number(number) => "{number}"
    :text(text) => text
    :truth(is_true) => if is_true { "t" } else { "f" }
  }
}

// What the names in an expression stand for. `count` is the value of count(*), where it's allowed.
pub data Scope { columns: [Text] = [], row: [Value] = [], count: Int? = none }

const max_depth = 100

pub fn evaluate(expression: Phrase, scope: Scope) -> Value {
  var phrase = copy expression
  value = any_of(edit phrase, scope, 0)
  phrase.need_end()
  value
}

pub fn holds(condition: Phrase, scope: Scope) -> Bool {
  truth_of(evaluate(condition, scope)) == true
}

fn truth_of(value: Value) -> Bool? {
  match value {
    :truth(is_true) => is_true
    :null => none
    else => fail SqlError { message: "a condition must be true or false" }
  }
}

// Joins two conditions by OR if `decisive` is true, and by AND if it's false.
fn combine(left: Value, right: Value, decisive: Bool) -> Value {
  (a, b) = (truth_of(left), truth_of(right))
  if a == decisive or b == decisive { return :truth(decisive) }
  if a is none or b is none { :null } else { :truth(not decisive) }
}

fn negate(value: Value) -> Value {
  if truth_of(value) is some(is_true) { :truth(not is_true) } else { :null }
}

fn any_of(edit phrase: Phrase, scope: Scope, depth: Int) -> Value {
  var value = all_of(edit phrase, scope, depth)
  while phrase.eat("or") {
    value = combine(value, all_of(edit phrase, scope, depth), true)
  }

  value
}

fn all_of(edit phrase: Phrase, scope: Scope, depth: Int) -> Value {
  var value = condition(edit phrase, scope, depth)
  while phrase.eat("and") {
    value = combine(value, condition(edit phrase, scope, depth), false)
  }

  value
}

// The longer operators come first, since each symbol is a token.
table Comparison | symbols: Str | if_less: Bool | if_equal: Bool | if_greater: Bool {
  at_most        | "< ="        | true          | true           | false
  at_least       | "> ="        | false         | true           | true
  unequal        | "< >"        | true          | false          | true
  not_equal      | "! ="        | true          | false          | true
  less           | "<"          | true          | false          | false
  greater        | ">"          | false         | false          | true
  equal          | "="          | false         | true           | false
}

fn condition(edit phrase: Phrase, scope: Scope, depth: Int) -> Value {
  if depth > max_depth {
    fail SqlError { message: "the expression is nested too deeply" }
  }

  if phrase.eat("not") { return negate(condition(edit phrase, scope, depth + 1)) }

  left = calculation(edit phrase, scope, depth)
  if phrase.eat("is null") { return :truth(left is :null) }
  if phrase.eat("is not null") { return :truth(left is not :null) }
  if phrase.eat("in") { return is_among(left, edit phrase, scope, depth) }
  if phrase.eat("not in") { return negate(is_among(left, edit phrase, scope, depth)) }
  for comparison in Comparison.all {
    if phrase.eat(comparison.symbols) {
      return compare(left, comparison, calculation(edit phrase, scope, depth))
    }
  }

  left
}

fn is_among(value: Value, edit phrase: Phrase, scope: Scope, depth: Int) -> Value {
  phrase.need("(")
  var found = Value.truth(false)
  loop {
    found = combine(found, compare(value, :equal, calculation(edit phrase, scope, depth)), true)
    if phrase.eat(")") { return found }
    phrase.need(",")
  }
}

fn compare(left: Value, comparison: Comparison, right: Value) -> Value {
  is_less = match (left, right) {
    (:null, _) | (_, :null) => return :null
    (:number(a), :number(b)) => a < b
    (:text(a), :text(b)) => a < b
    (:truth(a), :truth(b)) => a < b
    else => fail SqlError { message: "values of different types can't be compared" }
  }

  if left == right { return :truth(comparison.if_equal) }
  :truth(if is_less { comparison.if_less } else { comparison.if_greater })
}

fn calculation(edit phrase: Phrase, scope: Scope, depth: Int) -> Value {
  var value = operand(edit phrase, scope, depth)
  loop {
    if phrase.eat("| |") {
      right = operand(edit phrase, scope, depth)
      value = if value is :null or right is :null {
        :null
      } else {
        :text(value.shown() + right.shown())
      }
    } else if phrase.eat("+") {
      value = arithmetic(value, operand(edit phrase, scope, depth), (a, b) => a.checked_add(b))
    } else if phrase.eat("-") {
      value = arithmetic(value, operand(edit phrase, scope, depth), (a, b) => a.checked_sub(b))
    } else {
      return value
    }
  }
}

fn arithmetic(left: Value, right: Value, operation: fn(Int, Int) -> Int?) -> Value {
  match (left, right) {
    (:null, _) | (_, :null) => :null
    (:number(a), :number(b)) =>
      :number(operation(a, b) else fail SqlError { message: "integer out of range" })
    else => fail SqlError { message: "only numbers can be added or subtracted" }
  }
}

fn operand(edit phrase: Phrase, scope: Scope, depth: Int) -> Value {
  if phrase.eat("null") { return :null }
  if phrase.eat("true") { return :truth(true) }
  if phrase.eat("false") { return :truth(false) }
  if scope.count is some(count) and phrase.eat("count ( * )") { return :number(count) }
  if phrase.eat("(") {
    value = any_of(edit phrase, scope, depth + 1)
    phrase.need(")")
    return value
  }

  if phrase.eat("-") { return number_literal("-{phrase.next_text()}") }
  match phrase.peek() {
    some(:number) => number_literal(phrase.next_text())
    some(:string) => string_literal(phrase.next_text())
    else => scope.row[find_column(scope.columns, phrase.name())]
  }
}

fn number_literal(text: Str) -> Value {
  :number(text.to_int()
    else fail SqlError { message: "the toy console only has whole numbers of 64 bits" })
}

fn string_literal(text: Str) -> Value {
  if not text.starts_with("'") {
    fail SqlError { message: "the toy console only has plain '…' strings" }
  }

  :text(unquote(text))
}

pub fn find_column(columns: [Text], name: Str) -> Size {
  columns.find_where(column => column == name)
    else fail SqlError { message: "column \"{name}\" does not exist" }
}
