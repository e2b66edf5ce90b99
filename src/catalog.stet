// What the server's catalog says about the tables around a change, and the query that asks for it.
// The query is written for Postgres 15.

import json { Json }

// The number by which the server knows a table or a trigger.
pub type Oid = Text

// It has each table that its parts mention.
pub data Catalog {
  target: Oid,  // the table that the change names
  tables: Map<Oid, Table>,
  keys: List<ForeignKey> = [],
  triggers: List<Trigger> = [],  // the enabled ones, less the server's own for constraints
  generated: List<Generated> = [],
  partition_keys: List<PartitionKey> = [],
}

pub data Table {
  name: Text,    // as the server writes it, with quotes and a schema if it needs them
  parent: Oid?,  // the table that it's a partition of

  // Whether a change to it may reach rows that a count wouldn't find.
  is_opaque: Bool,
}

pub type Action = no_action | restrict | cascade | set_null | set_default

pub data ForeignKey {
  referring: Oid,
  referenced: Oid,
  on_delete: Action,
  on_update: Action,
  pairs: List<Pair>,
}

// One of a key's columns, and the one that it refers to.
pub data Pair {
  referring: Text,
  referenced: Text,
  is_set_on_delete: Bool,  // false if ON DELETE SET NULL or SET DEFAULT lists only other columns

  // The key's own test for equality, and the types that it takes. A plain = may match other rows.
  operator: Text,
  referring_type: Text,
  referenced_type: Text,
}

pub data Trigger {
  id: Oid,
  copy_of: Oid,  // the trigger that a partition has this from, or 0
  table: Oid,
  name: Text,
  function: Text,
  events: u16,  // pg_trigger's tgtype
}

// A generated column, and one that it's worked out from.
pub data Generated { table: Oid, column: Text, source: Text }

// A column that decides which of this table's partitions a row is in.
pub data PartitionKey { table: Oid, column: Text }

Catalog is Json

Action is Json {
  no_action as "a"
  restrict as "r"
  cascade as "c"
  set_null as "n"
  set_default as "d"
}

fn Catalog.table(self, id: Str) -> read Table {
  @tables.get(id) else panic("the catalog has each table that it mentions")
}

pub fn Catalog.name(self, id: Str) -> Text { @table(id).name }

// Whether the first table is the second, or a partition of it at any depth.
pub fn Catalog.is_within(self, part: Str, whole: Str) -> Bool {
  part == whole or (@table(part).parent is some(parent) and @is_within(parent, whole))
}

// Whether two tables may share rows.
pub fn Catalog.overlaps(self, one: Str, other: Str) -> Bool {
  @is_within(one, other) or @is_within(other, one)
}

// Returns the topmost table that this is a partition of, or else the table itself.
pub fn Catalog.root(self, id: Str) -> Oid {
  if @table(id).parent is some(parent) { @root(parent) } else { id }
}

// Returns the table and all its partitions.
pub fn Catalog.parts(self, id: Str) -> List<Oid> {
  @tables.filter_map((other, _) => if @is_within(other, id) { copy other } else { none })
}

// Whether this table is opaque. A partitioned table counts as one.
pub fn Catalog.is_opaque(self, id: Str) -> Bool {
  @parts(@root(id)).any(part => @table(part).is_opaque)
}

// Returns a query whose one value is a Catalog in JSON. `table_name` is as the user wrote it. Keys
// with no action are left out unless `wants_all_keys`, since they may link many more tables.
pub fn query(table_name: Str, wants_all_keys: Bool) -> Text {
  // An E'…' means the same whatever standard_conforming_strings is.
  literal = "E'{table_name.replace(`\`, `\\`).replace("'", "''")}'"
  filter = if wants_all_keys {
    ""
  } else {
    "AND (confdeltype IN ('c', 'n', 'd') OR confupdtype IN ('c', 'n', 'd'))"
  }

  // A key with a conparentid is only a partition's copy of another.
  rest = """
    foreign_keys AS (
      SELECT * FROM pg_catalog.pg_constraint WHERE contype = 'f' AND conparentid = 0 {filter}
    ),
    links(origin, destination) AS (
      SELECT confrelid, conrelid FROM foreign_keys
      UNION ALL SELECT inhparent, inhrelid FROM pg_catalog.pg_inherits
      UNION ALL SELECT inhrelid, inhparent FROM pg_catalog.pg_inherits
    ),
    reached(id) AS (
      SELECT id FROM named UNION SELECT destination FROM links JOIN reached ON origin = id
    )
    SELECT jsonb_build_object(
      'target', (SELECT id::text FROM named),
      'tables', ({tables_query}),
      'keys', ({keys_query}),
      'triggers', ({triggers_query}),
      'generated', ({generated_query}),
      'partition_keys', ({partition_keys_query})
    ) AS answer
    """

  "WITH RECURSIVE named(id) AS (SELECT {literal}::regclass::oid), {rest.words().list().join(" ")}"
}

// The opaque ones are views and foreign tables, and those with row security, a rule, or children by
// INHERITS.
const tables_query = """
  SELECT jsonb_object_agg(id::text, jsonb_build_object(
    'name', id::regclass::text,
    'parent', (
      SELECT inhparent::text FROM pg_catalog.pg_inherits WHERE inhrelid = id AND relispartition
    ),
    'is_opaque', relkind NOT IN ('r', 'p')
      OR row_security_active(id)
      OR EXISTS (SELECT 1 FROM pg_catalog.pg_rewrite WHERE ev_class = id)
      OR (relkind = 'r' AND EXISTS (SELECT 1 FROM pg_catalog.pg_inherits WHERE inhparent = id))
  ))
  FROM reached JOIN pg_catalog.pg_class AS c ON c.oid = id
  """

const keys_query = """
  SELECT jsonb_agg(jsonb_build_object(
    'referring', conrelid::text,
    'referenced', confrelid::text,
    'on_delete', confdeltype::text,
    'on_update', confupdtype::text,
    'pairs', (
      SELECT jsonb_agg(jsonb_build_object(
        'referring', c.attname,
        'referenced', p.attname,
        'is_set_on_delete', confdelsetcols IS NULL OR c.attnum = ANY (confdelsetcols),
        'operator', oprnamespace::regnamespace::text || '.' || oprname::text,
        'referring_type', format_type(oprright, -1),
        'referenced_type', format_type(oprleft, -1)
      ))
      FROM unnest(conkey, confkey, conpfeqop) AS pair(referring, referenced, equality)
      JOIN pg_catalog.pg_attribute AS c ON c.attrelid = conrelid AND c.attnum = pair.referring
      JOIN pg_catalog.pg_attribute AS p ON p.attrelid = confrelid AND p.attnum = pair.referenced
      JOIN pg_catalog.pg_operator AS o ON o.oid = pair.equality
    )
  ))
  FROM reached JOIN foreign_keys ON confrelid = id
  """

// A regprocedure only has a schema if it needs one, which isn't so of a regproc. It ends with ().
const triggers_query = """
  SELECT jsonb_agg(jsonb_build_object(
    'id', t.oid::text,
    'copy_of', tgparentid::text,
    'table', id::text,
    'name', quote_ident(tgname),
    'function', rtrim(tgfoid::regprocedure::text, '()'),
    'events', tgtype
  ))
  FROM reached JOIN pg_catalog.pg_trigger AS t ON tgrelid = id
  WHERE tgenabled <> 'D' AND NOT (tgisinternal AND tgconstraint <> 0)
  """

const generated_query = """
  SELECT jsonb_agg(jsonb_build_object('table', id::text, 'column', g.attname, 'source', s.attname))
  FROM reached JOIN pg_catalog.pg_attrdef AS d ON adrelid = id
  JOIN pg_catalog.pg_depend ON objid = d.oid AND refobjid = id
  JOIN pg_catalog.pg_attribute AS g ON g.attrelid = id AND g.attnum = adnum
  JOIN pg_catalog.pg_attribute AS s ON s.attrelid = id AND s.attnum = refobjsubid
  WHERE g.attgenerated <> ''
    AND classid = 'pg_catalog.pg_attrdef'::regclass
    AND refclassid = 'pg_catalog.pg_class'::regclass
  """

// A 0 stands for an expression, which may use any column.
const partition_keys_query = """
  SELECT jsonb_agg(jsonb_build_object('table', id::text, 'column', attname))
  FROM reached JOIN pg_catalog.pg_partitioned_table ON partrelid = id
  JOIN pg_catalog.pg_attribute ON attrelid = id
  WHERE attnum = ANY (partattrs) OR 0 = ANY (partattrs)
  """
