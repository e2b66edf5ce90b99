// Builds catalogs for tests. A table's name serves as its number.

import ./catalog { Action, Catalog, ForeignKey, Pair, Table }

// Each side is a table's name and then its columns, as in "orders shop id".
pub fn key(
  referring: Str,
  referenced: Str,
  on_delete: Action,
  on_update: Action = :no_action,
) -> ForeignKey {
  (from, to) = (referring.words().list(), referenced.words().list())
  pairs = List.filled_by(from.size - 1, at => Pair {
    referring: from[at + 1],
    referenced: to[at + 1],
    is_set_on_delete: true,
    operator: "pg_catalog.=",
    referring_type: "integer",
    referenced_type: "bigint",
  })

  ForeignKey { referring: from[0], referenced: to[0], on_delete, on_update, pairs }
}

// A table named a/b is a partition of a.
pub fn schema(target: Str, keys: List<ForeignKey>) -> Catalog {
  var catalog = Catalog { target, tables: Map(), keys }
  add_table(edit catalog, target)
  for found in keys {
    add_table(edit catalog, found.referring)
    add_table(edit catalog, found.referenced)
  }

  catalog
}

pub fn add_table(edit catalog: Catalog, name: Str) {
  (front, last) = name.cut_last('/')
  parent: Text? = if last is none { none } else { front }
  catalog.tables[name] = Table { name, parent, is_opaque: false }
  if last is not none { add_table(edit catalog, front) }
}
