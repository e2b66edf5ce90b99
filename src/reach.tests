import ./schemas { add_table, schema }

fn tally(table: Text, rows: Size, is_deleted: Bool = true) -> Tally {
  Tally { table, is_deleted, rows }
}

test "tables go by their rows, then by name, and then deleted before updated" {
  var counted: List<Tally> = [
    tally("b", 1, is_deleted: false),
    tally("c/1", 600),
    tally("b", 1),
    tally("a", 1, is_deleted: false),
    tally("c/2/1", 400),
  ]

  if each(true, false) { counted.reverse() }
  var catalog = schema("a", [])
  for found in counted { add_table(edit catalog, found.table) }
  expect Reach { rows: 2, further: by_table(catalog, counted) else [] }.details() == [
    "Also 1,000 rows of c to be deleted.",
    "Also 1 row of a to be updated.",
    "Also 1 row of b to be deleted.",
    "Also 1 row of b to be updated.",
    "1,005 rows in all.",
  ]
}

expect Reach { rows: 2 }.details().is_empty()
expect by_table(schema("a", []), [tally("a/new", 1)]) is none
