// Answers the relay's hidden queries. They're beyond the toy's SQL, so it knows each by its label,
// and picks out the part that matters.

import json
import /src/catalog { Catalog, ForeignKey, Pair, Table }
import /src/tallies { Tally }
import ./phrases { Phrase, unquote }
import ./tables { Database }

pub fn answer(database: Database, take query: Phrase, label: Str) -> Text {
  value = match label.cut('_').0 {
    "catalog" => json.encode(describe(database, named_table(query)))
    "further" => json.encode(count_further(database, query, label))
    else => fail query.syntax_error()
  }

  "{label} {value}"
}

fn named_table(take query: Phrase) -> Text {
  query.need("with recursive named ( id ) as ( select")
  if query.peek() is not some(:string) { fail query.syntax_error() }
  name = unquote(query.next_text().trim_prefix("E"))
  if name.starts_with(`"`) { name.replace(`"`, "") } else { name.lower_ascii() }
}

// A table's name serves as its number.
fn describe(database: Database, target: Text) -> Catalog {
  tables = Map.of(database.names(), name => (name, Table { name, parent: none, is_opaque: false }))
  Catalog { target, tables, keys: if database.cascades_from(target) { [orders_key] } else { [] } }
}

const orders_key = ForeignKey {
  referring: "orders",
  referenced: "customers",
  on_delete: :cascade,
  on_update: :no_action,
  pairs: [
    Pair {
      referring: "customer_id",
      referenced: "id",
      is_set_on_delete: true,
      operator: "pg_catalog.=",
      referring_type: "bigint",
      referenced_type: "bigint",
    },
  ],
}

// The query begins by selecting the customers that are to be deleted.
fn count_further(database: Database, take query: Phrase, label: Str) -> List<Tally> {
  query.need("with recursive {label}_0 as")
  var selection = query.group()
  rows = database.count_orders(selection.cut_clause("where"))
  if rows == 0 { [] } else { [Tally { table: "orders", is_deleted: true, rows }] }
}
