import ./catalog { PartitionKey }
import ./cascades
import ./samples { change }
import ./schemas { add_table, key, schema }

// Adds a trigger whose number is its table's name and its own.
fn add(edit catalog: Catalog, table: Text, name: Text, events: u16, copy_of: Text = "0") {
  add_table(edit catalog, table)
  catalog.triggers.push(Trigger {
    id: "{table} {name}",
    copy_of,
    table,
    name,
    function: "do_{name}",
    events,
  })
}

// Each table that has an effect has rows at stake.
fn named(catalog: Catalog, effects: List<Effect>, trusted: List<Text> = []) -> Text {
  further = effects.map(effect => deleted(effect.table))
  listed(untrusted(catalog, Cascade { effects }, 1, further, trusted))
}

fn deleted(table: Text) -> Tally { Tally { table, is_deleted: true, rows: 1 } }
fn updated(table: Text) -> Tally { Tally { table, is_deleted: false, rows: 1 } }

// Follows the change through the keys, and takes these to be its rows.
fn named_for(text: Str, catalog: Catalog, own_rows: Int, further: List<Tally> = []) -> Text {
  columns: List<Text> = if text.starts_with("update") { ["i"] } else { [] }
  cascade = cascades.follow(catalog, change(text), columns) else panic("nothing is opaque")
  listed(untrusted(catalog, cascade, own_rows, further, []))
}

fn listed(mentions: [Mention]) -> Text {
  mentions
    .filter(found => found.line() is not none)
    .map(found => "{found.table} {found.name}")
    .join(", ")
}

test "a trigger is named once, if it's for what's done to its table and isn't trusted" {
  var catalog = schema("a", [])
  add(edit catalog, "b", "every", 4 | 8 | 16 | 32)
  add(edit catalog, "b", "delete", 8)
  add(edit catalog, "a", "update", 1 | 16)
  add(edit catalog, "a", "truncate", 32)
  add(edit catalog, "a", "insert", 1 | 4)
  effects: List<Effect> = [
    Effect { table: "b", verb: :delete },
    Effect { table: "b", verb: :update },
    Effect { table: "a", verb: :update },
  ]

  expect named(catalog, effects) == "a update, b delete, b every"
  expect named(catalog, effects, ["do_every", "update"]) == "a update, b delete"
  expect named(catalog, [Effect { table: "a", verb: :truncate }]) == "a truncate"
  expect named(catalog, [Effect { table: "a", verb: :delete }]) == ""
}

test "a partition's copy of a trigger is only named if the original isn't" {
  var catalog = schema("a", [])
  add(edit catalog, "a", "audit", 1 | 8)
  add(edit catalog, "a/1", "audit", 1 | 8, copy_of: "a audit")
  add(edit catalog, "a/2", "own", 1 | 8)
  expect named(catalog, [Effect { table: "a", verb: :delete }]) == "a audit, a/2 own"
  expect named(catalog, [Effect { table: "a/1", verb: :delete }]) == "a/1 audit"
}

test "a row that moves to another partition may fire the row triggers for DELETE and INSERT" {
  var catalog = schema("a", [])
  catalog.partition_keys.push(PartitionKey { table: "a", column: "day" })
  add(edit catalog, "a", "statement", 4 | 8)
  add(edit catalog, "a/1", "delete", 1 | 8)
  add(edit catalog, "a/2", "insert", 1 | 4)
  (column, expected) = each(("day", "a/1 delete, a/2 insert"), ("note", ""))
  expect named(catalog, [Effect { table: "a", verb: :update, columns: Set<Text>.of([column]) }])
    == expected
}

test "a table with no rows at stake loses its row triggers, and one with any keeps them all" {
  var catalog = schema("a", [key("b x", "a i", :cascade), key("b y", "a i", :set_null)])
  add(edit catalog, "a", "delete", 1 | 8)
  add(edit catalog, "b", "delete", 1 | 8)
  add(edit catalog, "b", "update", 1 | 16)
  expect named_for("delete from a;", catalog, 0) == ""
  expect named_for("delete from a;", catalog, 1) == "a delete"

  // With no rows of its own, another session has added some between the two queries.
  expect named_for("delete from a;", catalog, each(1, 0), [each(deleted("b"), updated("b"))])
    == "a delete, b delete, b update"
}

test "rows in one partition keep the triggers of the others" {
  var catalog = schema("a/1", [key("a/2 x", "a i", :cascade), key("b x", "a i", :cascade)])
  add(edit catalog, "a/2", "audit", 1 | 8)
  add(edit catalog, "b/1", "audit", 1 | 8)
  add_table(edit catalog, "b/2/1")
  expect named_for("delete from a;", catalog, 0) == ""
  expect named_for("delete from a;", catalog, 1) == "a/2 audit"
  expect named_for("delete from a;", catalog, 1, [deleted("b/2/1")]) == "a/2 audit, b/1 audit"
}

test "a TRUNCATE names its triggers even if its tables are empty" {
  var catalog = schema("a", [key("b x", "a i", :restrict), key("c x", "b i", :restrict)])
  for table in ["a", "a/1", "c"] { add(edit catalog, table, "audit", 32) }
  expect named_for("truncate a cascade;", catalog, 0) == "a audit, a/1 audit, c audit"
}

test "with no rows at stake, a statement trigger is named only if its statement would run" {
  var catalog =
    schema("a", [key("b i", "a i", :cascade, :cascade), key("c i", "b i", :cascade, :cascade)])
  for table in ["a", "b", "c"] { add(edit catalog, table, "audit", 8 | 16) }
  add(edit catalog, "b", "other", 4 | 32)
  (text, row) = each(("delete from a;", deleted("b")), ("update a set i = 1;", updated("b")))
  expect named_for(text, catalog, 0) == "a audit"
  expect named_for(text, catalog, 1) == "a audit, b audit"
  expect named_for(text, catalog, 1, [row]) == "a audit, b audit, c audit"
}

test "a statement doesn't fire the statement triggers of its table's partitions" {
  var catalog = schema("a", [])
  for table in ["a", "a/1"] { add(edit catalog, table, "audit", 8) }
  expect named_for("delete from a;", catalog, 0) == "a audit"
  expect named_for("delete from a;", catalog, 1) == "a audit, a/1 audit"
}

test "rows that are only updated set off no action ON DELETE, but deleted ones may set off either" {
  var catalog = schema("a", [
    key("b x", "a i", :cascade),
    key("b y", "a i", :set_null),
    key("c y", "b y", :cascade, :cascade),
  ])

  add(edit catalog, "c", "delete", 8)
  add(edit catalog, "c", "update", 16)
  expect named_for("delete from a;", catalog, 1, [updated("b")]) == "c update"
  expect named_for("delete from a;", catalog, 1, [deleted("b")]) == "c delete, c update"
}
