import /src/samples { statement }

fn value_of(text: Str) -> Text {
  columns: List<Text> = ["id", "note", "gap"]
  row: List<Value> = [:number(7), :text("it's"), :null]
  value = evaluate(Phrase.of(statement("{text};")), Scope { columns, row, count: 3 }) catch e {
    return e.message
  }

  if value is :null { "null" } else { value.shown() }
}

test value_of {
  "id + 1 - -2"                    => "10"
  "'n=' || COUNT(*) || '.'"        => "n=3."
  "note = 'it''s' and \"id\" >= 7" => "t"
  "id < 7 or id > 7 or id <> 7"    => "f"
  "true or true and false"         => "t"
  "not (id = 7 or gap = 1)"        => "f"
  "gap = 1 and true"               => "null"
  "gap is null and id is not null" => "t"
  "id in (1, 7)"                   => "t"
  "id not in (1, gap)"             => "null"
  "id = note"                      => "values of different types can't be compared"
  "9223372036854775807 + 1"        => "integer out of range"
  "nope"                           => "column \"nope\" does not exist"
  "id ="                           => "syntax error at end of input"
  "id id"                          => "the toy console doesn't understand this, at or near \"id\""
}

expect value_of("(".repeat(500) + "1" + ")".repeat(500)) == "the expression is nested too deeply"
