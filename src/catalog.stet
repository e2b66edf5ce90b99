// What the server's catalog says about the tables around a change, and the query that asks for it.
// The query is written for Postgres 15.

import json { Json }

// The number by which the server knows a table.
pub type Oid = Text

// It has each table that its parts mention.
pub data Catalog {
  target: Oid,  // the table that the change names
  tables: Map<Oid, Table>,
}

pub data Table {
  name: Text,    // as the server writes it, with quotes and a schema if it needs them
  parent: Oid?,  // the table that it's a partition of

  // Whether a change to it may reach rows that a count wouldn't find.
  is_opaque: Bool,
}

Catalog is Json

fn Catalog.table(self, id: Str) -> read Table {
  @tables.get(id) else panic("the catalog has each table that it mentions")
}

// Whether the first table is the second, or a partition of it at any depth.
pub fn Catalog.is_within(self, part: Str, whole: Str) -> Bool {
  part == whole or (@table(part).parent is some(parent) and @is_within(parent, whole))
}

// Returns the topmost table that this is a partition of, or else the table itself.
pub fn Catalog.root(self, id: Str) -> Oid {
  if @table(id).parent is some(parent) { @root(parent) } else { id }
}

// Whether this table is opaque. A partitioned table counts as one.
pub fn Catalog.is_opaque(self, id: Str) -> Bool {
  root = @root(id)
  @tables.any((other, found) => found.is_opaque and @is_within(other, root))
}

// Returns a query whose one value is a Catalog in JSON. `table_name` is as the user wrote it.
pub fn query(table_name: Str) -> Text {
  // An E'…' means the same whatever standard_conforming_strings is.
  literal = "E'{table_name.replace(`\`, `\\`).replace("'", "''")}'"
  rest = """
    links(origin, destination) AS (
      SELECT inhparent, inhrelid FROM pg_catalog.pg_inherits
      UNION ALL SELECT inhrelid, inhparent FROM pg_catalog.pg_inherits
    ),
    reached(id) AS (
      SELECT id FROM named UNION SELECT destination FROM links JOIN reached ON origin = id
    )
    SELECT jsonb_build_object(
      'target', (SELECT id::text FROM named),
      'tables', ({tables_query})
    ) AS answer
    """

  "WITH RECURSIVE named(id) AS (SELECT {literal}::regclass::oid), {rest.words().list().join(" ")}"
}

// The opaque ones are views and foreign tables, and those with row security, a rule, or children by
// INHERITS.
const tables_query = """
  SELECT jsonb_object_agg(id::text, jsonb_build_object(
    'name', id::regclass::text,
    'parent', (
      SELECT inhparent::text FROM pg_catalog.pg_inherits WHERE inhrelid = id AND relispartition
    ),
    'is_opaque', relkind NOT IN ('r', 'p')
      OR row_security_active(id)
      OR EXISTS (SELECT 1 FROM pg_catalog.pg_rewrite WHERE ev_class = id)
      OR (relkind = 'r' AND EXISTS (SELECT 1 FROM pg_catalog.pg_inherits WHERE inhparent = id))
  ))
  FROM reached JOIN pg_catalog.pg_class AS c ON c.oid = id
  """
