import ./samples { change, statement }
import ./schemas { key, schema }

fn written(text: Str, catalog: Catalog, columns: List<Text> = []) -> Text? {
  cascade = cascades.follow(catalog, change(text), columns) else panic("nothing is opaque")
  query(statement(text), change(text), catalog, cascade, "k")
}

test "the query repeats the change's condition, and follows each key" {
  catalog = schema("a", [key("b x", "a i", :cascade), key("b y\"", "b j", :cascade)])
  expect written("with w as (select 1) delete from a t where t.n > 5 returning *;", catalog)
    == """
      WITH RECURSIVE
      k_0 AS (with w as (select 1) SELECT 0 AS k, tableoid, ctid, "i" FROM a t WHERE t.n > 5),
      k_1 AS (SELECT 1 AS k, c.tableoid, c.ctid, c."j" FROM b AS c
      WHERE EXISTS (SELECT 1 FROM k_0 AS p WHERE
      CAST(p."i" AS bigint) OPERATOR(pg_catalog.=) CAST(c."x" AS integer))
      UNION SELECT effect.column1 AS k, c.tableoid, c.ctid, c."j"
      FROM k_1 AS p, (VALUES (1)) AS effect, b AS c WHERE (effect.column1 = 1
      AND CAST(p."j" AS bigint) OPERATOR(pg_catalog.=) CAST(c."y\"\"\" AS integer)))
      SELECT coalesce(jsonb_agg(jsonb_build_object('table', tableoid::text,
      'is_deleted', is_deleted, 'rows', n)), '[]') AS answer
      FROM (SELECT tableoid, fate = 1 AS is_deleted, count(*) AS n
      FROM (SELECT tableoid, min(fate) AS fate
      FROM (SELECT tableoid, ctid, 0 AS fate FROM k_0
      UNION ALL SELECT tableoid, ctid, 1 AS fate FROM k_1) AS reached
      GROUP BY tableoid, ctid) AS changed WHERE fate > 0 GROUP BY tableoid, fate) AS tallies
      """.replace("\n", " ")
}

test "it has nothing of the assignments" {
  catalog = schema("a", [key("b x", "a i", :cascade, :cascade)])
  text = written("update a set i = 9876, secret = 1 where n = 5;", catalog, ["i", "secret"]) else ""
  expect text.contains("n = 5")
    and ["update", "9876", "secret"].all(word => not text.contains(word))
}

test "a key of one partition only takes that partition's rows" {
  catalog = schema("a", [key("a/1 x", "a/2 i", :cascade), key("a/2 x", "a i", :cascade)])
  text = written("delete from a;", catalog) else ""
  expect text.contains("FROM a/1 AS c") and text.contains("AND p.tableoid IN (a/2))")
  expect text.contains("AND c.tableoid IN (a/1))")
}

test "only actions that really go round several tables are a circle" {
  var catalog = schema("a", [key("b x", "a i", :cascade), key("a y", "b j", :cascade)])
  expect written("delete from a;", catalog) is none
  catalog.keys[1].on_delete = :set_null
  expect written("delete from a;", catalog) is not none
}
