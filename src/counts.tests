import ./samples { Decoy, Quoting, as_comments, as_string, decoy_text, statement }
import ./verdicts

// Returns the count query with its select list cut short, or none if there's no count.
fn counted(text: Str) -> Text? {
  whole = statement(text)
  :change(change, _) = verdicts.judge(whole.kinds(), ["is_stale"]) else return none
  query(whole, change, "n").replace("SELECT 'n=' || count(*) || '!'", "COUNT")
}

test counted {
  "delete from t;"                                 => "COUNT FROM t;"
  "DELETE FROM ONLY s.\"T\" AS x WHERE x.a>=1 RETURNING *;" => "COUNT FROM ONLY s.\"T\" AS x WHERE x.a>=1;"
  "delete from t -- where a = 1\n;"                => "COUNT FROM t;"
  "delete from t where a -/**/- 1 = 2 -- why\n\\g" => "COUNT FROM t WHERE a - - 1 = 2;"
  "delete from t where is_stale(t.returning);"     => "COUNT FROM t WHERE is_stale(t.returning);"
  "delete from t using u join v using (k) where t.a = u.a;" => "COUNT FROM t WHERE EXISTS (SELECT 1 FROM u join v using (k) WHERE t.a = u.a);"
  "update t set a = (select b from u where c);"    => "COUNT FROM t;"
  "update t set a = b is distinct from c, d = t.where where e;" => "COUNT FROM t WHERE e;"
  "update t set a = 1. where e;"                   => "COUNT FROM t WHERE e;"
  "update t x set a = random() from u;"            => "COUNT FROM t x WHERE EXISTS (SELECT 1 FROM u);"
  "with old as (select 1) delete from t where a in (table old);" => "with old as (select 1) COUNT FROM t WHERE a in (table old);"
  "with t as (select 1) delete from public.t;"     => "with t as (select 1) COUNT FROM public.t;"
  "truncate table only s.t;"                       => "COUNT FROM only s.t;"
  "truncate t CASCADE;"                            => "COUNT FROM t;"
  "truncate table only s.t cascade;"               => "COUNT FROM only s.t;"
  "truncate table cascade;"                        => "COUNT FROM cascade;"
  "truncate s.cascade;"                            => "COUNT FROM s.cascade;"
}

test "a change isn't counted if the count could mislead or do harm" {
  text = each(
    "delete from t where current of c;",
    "delete from t where random() < 0.5;",
    "delete from t where purge(a);",
    "delete from t using purge() p;",
    "delete from t where a = :a;",
    "with t as (select 1) delete from t;",
    "with t as (select 1) delete from \"t\";",
    "with \"t\" as (select 1) update only t set a = 1;",
    "with a as (delete from u returning *) delete from t;",
    "with a as (select purge()) delete from t;",
    "truncate t, u cascade;",
    "truncate t restart identity cascade;",
    "truncate t, u;",
    "truncate;",
    "delete from t where;",
    "delete from t, u;",
    "delete t;",
    "delete;",
    "update t;",
  )

  expect counted(text) is none
}

test "a count keeps the condition's strings, and nothing that the change would write" (
  decoys: List<Decoy>,
  quoting: Quoting,
) {
  text = decoy_text(decoys)
  (string, comments) = (as_string(text, quoting), as_comments(text))
  update = "update t set a = {string} {comments} where b = {comments} {string} {comments};"
  expect counted(update) == "COUNT FROM t WHERE b = {string};"
}

test find_answer {
  ["'k=' || count(*) || '!' | k=20!"], "k"                => 20
  [" ?column? ", "-------", " k=1200!", "(1 row)"], "k"   => 1200
  ["?column? | k=0!"], "k"                                => 0
  ["SELECT 'k=' || count(*) || '!' FROM t;", "k=7!"], "k" => 7
  ["ERROR:  syntax error", "LINE 1: SELECT 'k=' || count(*) || '!' FROM t WHERE 'j=0!'"], "k" => none
  [" k=12", "00!"], "k"                                   => none
  [" k=12.", ".00!"], "k"                                 => none
  ["k=99999999999999999999!"], "k"                        => none
}

// The guards on the positions of a change's parts aren't proved.
test "a statement with any run of its words missing is judged without a panic" {
  words = each(
    "with a as ( select 1 ) update only s . t set a = b from u where c returning d",
    "delete from t using u where a not like ( b ) and ( c ) . d [ 1 ]",
    "truncate table only s . t cascade",
    "insert into t ( a [ 1 ] ) values ( 1 ) , ( 2 ) on conflict ( a ) do nothing",
    "explain ( analyze ) select ( a ) filter ( u ) group by rollup ( a )",
    "copy t from stdin",
  )
    .words()
    .list()

  start = each(0..=words.size)
  end = each(start..=words.size)
  text = "{words[..start].join(" ")} {words[end..].join(" ")} \\g"
  if counted(text) is some(count) { expect count.contains("COUNT FROM ") }
}
