import ./catalog { Action, Generated, PartitionKey }
import ./samples { change }
import ./schemas { add_table, key, schema }

// Describes the effects after the change's own. It's an update if it has columns, or else a
// deletion.
fn further(catalog: Catalog, columns: List<Text>? = List<Text>()) -> Text? {
  text = if columns is some([]) { "delete from a;" } else { "update a set n = 1;" }
  describe(try follow(catalog, change(text), columns))
}

fn describe(cascade: Cascade) -> Text {
  cascade.effects[1..]
    .map(
      effect => ([copy effect.verb.name, effect.table] + effect.columns.keys().sorted()).join(" ")
    )
    .join(", ")
}

fn by_action(action: Action) -> (Text?, Text?) {
  (
    further(schema("a", [key("b x y", "a i j", action)])),
    further(schema("a", [key("b x y", "a i j", :cascade, action)]), ["j"]),
  )
}

test by_action {
  :cascade     => ("delete b", "update b y")
  :set_null    => ("update b x y", "update b x y")
  :set_default => ("update b x y", "update b x y")
  :restrict    => ("", "")
  :no_action   => ("", "")
}

test "only the columns that are assigned lead on" {
  var catalog = schema("a", [
    key("d z", "b y", :cascade, :cascade),
    key("c z", "b x", :cascade, :cascade),
    key("b x y", "a i j", :set_null, :cascade),
  ])

  expect further(catalog, ["name"]) == ""
  expect further(catalog, ["name", "i"]) == "update b x, update c z"
  expect further(catalog) == "update b x y, update d z, update c z"
  catalog.keys[2].pairs[0].is_set_on_delete = false
  expect further(catalog) == "update b y, update d z"
}

test "a key to its own table is followed until nothing is new" {
  catalog = schema("staff", [key("staff firm boss", "staff firm id", :cascade, :set_null)])
  expect further(catalog) == "delete staff"
  expect further(catalog, ["id"]) == "update staff boss firm"
}

test "a generated column is assigned along with its source" {
  var catalog = schema("a", [key("b x", "a code", :restrict, :cascade)])
  catalog.generated.push(Generated { table: "a", column: "code", source: "name" })
  expect further(catalog, ["name"]) == "update b x" and further(catalog, ["note"]) == ""
}

test "columns that aren't known only matter if a key acts on an update" {
  expect further(schema("a", [key("b x", "a i", :cascade)]), none) == ""
  expect further(schema("a", [key("b x", "a i", :cascade, :cascade)]), none) is none
}

test "a key applies to its table's partitions and to the table above, but not to a sibling" {
  keys = [
    key("b x", "a i", :cascade),
    key("c x", "a/1/1 i", :cascade),
    key("d x", "a/2 i", :cascade),
  ]
  expect further(schema("a", keys)) == "delete b, delete c, delete d"
  expect further(schema("a/1", keys)) == "delete b, delete c"
}

test "an opaque table only matters if an action leads to it" {
  var catalog = schema("a", [key("b x", "a i", :set_null)])
  add_table(edit catalog, "b/1")
  catalog.tables[each("b", "b/1")].is_opaque = true
  expect further(catalog) is none and further(catalog, ["i"]) == ""
}

test "an update that may move a row out from under a key can't be followed" {
  var catalog = schema("a", [key("b x", "a/1 i", :cascade), key("c x y", "a i day", :cascade)])
  catalog.partition_keys.push(PartitionKey { table: "a", column: "day" })
  expect further(catalog, ["day"]) is none and further(catalog, ["note"]) == ""
  catalog.keys[0].on_delete = :restrict
  expect further(catalog, ["day"]) == ""
}

test "a TRUNCATE follows every key if it has CASCADE, and otherwise none" {
  action = each(Action.all)
  catalog =
    schema("a", [key("b x", "a i", action), key("c x", "b i", action), key("a x", "d i", action)])
  (text, expected) = each(("truncate a cascade;", "truncate b, truncate c"), ("truncate a;", ""))
  expect follow(catalog, change(text), List<Text>()).map(cascade => describe(cascade)) == expected
}
