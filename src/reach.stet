// All that a change was found to reach, and how that's put to the user.

import ./catalog { Catalog }
import ./tallies { Tally }
import ./triggers { Mention }

pub data Reach {
  rows: Int,  // the change's own
  further: List<Further> = [],
  triggers: List<Mention> = [],  // those that it may fire, and that aren't trusted
}

// Rows that are changed through foreign keys.
pub data Further { table: Text, is_deleted: Bool, rows: Size }

pub fn Reach.total(self) -> Int {
  claim result == rows_in_all(self)

  @rows + @further.sum(further => further.rows)
}

pub spec fn rows_in_all(counted: Reach) -> Int {
  opaque

  counted.rows + counted.further.sum(further => further.rows)
}

// Adds up each table's partitions, and puts the tables in the order that they're shown in. Returns
// none if a partition has been added since the catalog was read.
pub fn by_table(catalog: Catalog, counted: [Tally]) -> List<Further>? {
  claim if result is some(found) {
    found.sum(further => further.rows) == counted.sum(tally => tally.rows)
  }

  var tables = List<Further>()
  for tally in counted {
    if not catalog.tables.has(tally.table) { return none }
    table = catalog.name(catalog.root(tally.table))
    match tables.find_where(
      other => other.table == table and other.is_deleted == tally.is_deleted
    ) {
      some(at) => tables[at].rows += tally.rows
      none => tables.push(Further { table, is_deleted: tally.is_deleted, rows: tally.rows })
    }
  }

  tables.sort_by(further => (-further.rows, further.table[..], not further.is_deleted))
  tables
}

// Returns the lines that follow the one about the change's own rows.
pub fn Reach.details(self) -> List<Text> {
  var lines = @further.map(further => further.text())
  if not lines.is_empty() { lines.push("{row_count(@total())} in all.") }
  lines + @triggers.filter_map(trigger => trigger.line())
}

fn Further.text(self) -> Text {
  "Also {row_count(@rows)} of {@table} to be {if @is_deleted { "deleted" } else { "updated" }}."
}

pub fn row_count(rows: Int) -> Text { rows.with_noun("row", "rows") }
