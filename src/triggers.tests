import ./catalog { PartitionKey }
import ./schemas { add_table, schema }

// Adds a trigger whose number is its table's name and its own.
fn add(edit catalog: Catalog, table: Text, name: Text, events: u16, copy_of: Text = "0") {
  add_table(edit catalog, table)
  catalog.triggers.push(Trigger {
    id: "{table} {name}",
    copy_of,
    table,
    name,
    function: "do_{name}",
    events,
  })
}

fn named(catalog: Catalog, effects: List<Effect>, trusted: List<Text> = []) -> Text {
  untrusted(catalog, effects, trusted)
    .filter(found => found.line() is not none)
    .map(found => "{found.table} {found.name}")
    .join(", ")
}

test "a trigger is named once, if it's for what's done to its table and isn't trusted" {
  var catalog = schema("a", [])
  add(edit catalog, "b", "every", 4 | 8 | 16 | 32)
  add(edit catalog, "b", "delete", 8)
  add(edit catalog, "a", "update", 1 | 16)
  add(edit catalog, "a", "truncate", 32)
  add(edit catalog, "a", "insert", 1 | 4)
  effects: List<Effect> = [
    Effect { table: "b", verb: :delete },
    Effect { table: "b", verb: :update },
    Effect { table: "a", verb: :update },
  ]

  expect named(catalog, effects) == "a update, b delete, b every"
  expect named(catalog, effects, ["do_every", "update"]) == "a update, b delete"
  expect named(catalog, [Effect { table: "a", verb: :truncate }]) == "a truncate"
  expect named(catalog, [Effect { table: "a", verb: :delete }]) == ""
}

test "a partition's copy of a trigger is only named if the original isn't" {
  var catalog = schema("a", [])
  add(edit catalog, "a", "audit", 1 | 8)
  add(edit catalog, "a/1", "audit", 1 | 8, copy_of: "a audit")
  add(edit catalog, "a/2", "own", 1 | 8)
  expect named(catalog, [Effect { table: "a", verb: :delete }]) == "a audit, a/2 own"
  expect named(catalog, [Effect { table: "a/1", verb: :delete }]) == "a/1 audit"
}

test "a row that moves to another partition may fire the row triggers for DELETE and INSERT" {
  var catalog = schema("a", [])
  catalog.partition_keys.push(PartitionKey { table: "a", column: "day" })
  add(edit catalog, "a", "statement", 4 | 8)
  add(edit catalog, "a/1", "delete", 1 | 8)
  add(edit catalog, "a/2", "insert", 1 | 4)
  (column, expected) = each(("day", "a/1 delete, a/2 insert"), ("note", ""))
  expect named(catalog, [Effect { table: "a", verb: :update, columns: Set<Text>.of([column]) }])
    == expected
}
