// Answers the relay's hidden queries. They're beyond the toy's SQL, so it knows each by its label,
// and picks out the part that matters.

import json
import /src/catalog { Catalog, Table }
import ./phrases { Phrase, unquote }
import ./tables { Database }

pub fn answer(database: Database, take query: Phrase, label: Str) -> Text {
  if not label.starts_with("catalog_") { fail query.syntax_error() }
  " {label} {json.encode(describe(database, named_table(query)))}"
}

fn named_table(take query: Phrase) -> Text {
  query.need("with recursive named ( id ) as ( select")
  if query.peek() is not some(:string) { fail query.syntax_error() }
  name = unquote(query.next_text().trim_prefix("E"))
  if name.starts_with(`"`) { name.replace(`"`, "") } else { name.lower_ascii() }
}

// A table's name serves as its number.
fn describe(database: Database, target: Text) -> Catalog {
  tables = Map.of(database.names(), name => (name, Table { name, parent: none, is_opaque: false }))
  Catalog { target, tables }
}
