import ./samples { Decoy, Quoting, as_comments, as_name, as_string, decoy_text, statement }

fn verdict(text: Str) -> Verdict { judge(statement(text).kinds(), ["my.report"]) }

test "reads, settings and transactions are harmless" {
  text = each(
    "select count(*), lower(a), a::numeric(9, 2) from t where b in (1, 2) and exists (select 1);",
    "(select 1) union (select 2);",
    "with a(n) as (values (1)) table a;",
    "select t.delete, pg_catalog.now(), random(), my.report(:'id') from t for no key update;",
    "select * from t \\gx",
    "explain delete from t;",
    "explain (analyze, buffers) select 1;",
    "BEGIN;",
    "rollback to savepoint a;",
    "set local statement_timeout = '5s';",
    "\\dt+ orders",
    "\\c staging",
    "\\pset pager off",
    "exit",
  )

  expect verdict(text) is :harmless
}

test "anything else that may write is unrecognized" {
  text = each(
    "drop table t;",
    "alter table t drop column a;",
    "do $$ begin null; end $$;",
    "call purge();",
    "execute prepared_earlier;",
    "merge into t using u on true when matched then delete;",
    "select * into backup from t;",
    "with gone as (delete from t returning *) select count(*) from gone;",
    "with a as (select 1) insert into t table a;",
    "with recursive r as (select 1 n union table r) search depth first by n set key update t set a = 1;",
    "explain analyze delete from t;",
    "explain verbose execute p;",
    "explain (\"analyze\") update t set a = 1;",
    "commit prepared 'x';",
    "insert into t select * from u;",
    "insert into t as values select * from u;",
    "insert into t values (1) union select a from u;",
    "insert into t (select a from u) union values (1);",
    "insert into t values (1) on conflict (a) do update set b = 2;",
    "set \"standard_conforming_strings\" = off;",
    "copy t from 'file';",
  )

  expect verdict(text) is :unrecognized(:unknown_statement)
}

test "a command that could run unseen statements is unrecognized" {
  text = each(
    "\\g",
    "\\i cleanup.sql",
    "\\watch 1",
    "\\crosstabview",
    "\\set a 'delete from t;'",
    "\\x \\\\ delete from t;",
    "\\echo `psql -f cleanup.sql`",
    "select 'drop table t' \\gexec",
    "select 'drop table t;' \\g '|psql'",
    "select 1 \\; delete from t;",
    "select 1 \\g \\\\ delete from t;",
  )

  expect verdict(text) is :unrecognized(:unknown_command)
}

test verdict {
  "select purge();"                             => :unrecognized(:unknown_function("purge"))
  "select rollup('2027-01-01');"                => :unrecognized(:unknown_function("rollup"))
  "select other.lower(a);"                      => :unrecognized(:unknown_function("other.lower"))
  "select \"lower\"(a);"                        => :unrecognized(:unknown_function("\"…\""))
  "select distinct on (a) purge(a);"            => :unrecognized(:unknown_function("purge"))
  "insert into t values (purge());"             => :unrecognized(:unknown_function("purge"))
  "insert into t (a[purge()]) values (1);"      => :unrecognized(:unknown_function("purge"))
  "insert into t (a[1], b[2:3]) values (1, c);" => :insertion(1)
  "select 1 :more;"                             => :unrecognized(:variable)
  "select a[1:2] :1;"                           => :unrecognized(:variable)
  "select a[1:2], b[c[1]:2], d[:3];"            => :harmless
  "select U&\"purge\" uescape '!' ();"          => :unrecognized(:unclear)
  "select (1; delete from t);"                  => :unrecognized(:unclear)
  "select 1) (2 \\g"                            => :unrecognized(:unclear)
  "select e'a'\n'b';"                           => :unrecognized(:unclear)
  "set standard_conforming_strings to off;"     => :unrecognized(:changes_quoting)
  "insert into t (a, b) values (1, 2), (3, 4) returning a, b;" => :insertion(2)
  "insert into t default values;"               => :insertion(1)
  "insert into t values (1) on conflict (a) do nothing;" => :insertion(1)
  "copy t (a) from stdin;"                      => :needs_keyboard
  "\\copy t from STDIN;"                        => :needs_keyboard
  "\\pset 'pager' on"                           => :needs_keyboard
  "\\copy \"t\" from stdin"                     => :needs_keyboard
  "\\e"                                         => :needs_keyboard
  "\\pset pager"                                => :needs_keyboard
}

expect verdict("update t set (a, b) = (1, 2) where c;") is :change(_, none)
expect verdict("update t set a = purge() where c;") is :change(_, some("purge"))

expect verdict("delete from t where random() < 1;")
  is :unrecognized(:uncountable_function("random"))

// Even a built-in function is taken to give one row if it's trusted.
expect judge(statement("insert into t values (unnest(a));").kinds(), ["unnest"]) is :insertion(1)

expect verdict("update t set a = 1 where b in (select unnest(c));") is :change(_, none)

// Statements with a call at the @, after each kind of thing that can come before one.
const call_sites: [Str] = [
  "select @;",
  "select a, @;",
  "select 1 + @;",
  "select lower(@);",
  "select a[@];",
  "select all @;",
  "select distinct @;",
  "select distinct on (a, (b)) @;",
  "select case @ when 1 then 2 end;",
  "select case when @ then 2 end;",
  "select case when a then @ end;",
  "select case when a then 2 else @ end;",
  "select a and @;",
  "select a or not not @;",
  "select a between @ and 2;",
  "select a between symmetric @ and 2;",
  "select a between asymmetric @ and 2;",
  "select a like @;",
  "select a not ilike @;",
  "select a similar to @;",
  "select a like 'b' escape @;",
  "select a at time zone @;",
  "select trim(both @ from a);",
  "select trim(leading @ from a);",
  "select trim(trailing @ from a);",
  "select position('a' in @);",
  "select substring(a for @);",
  "select substring(a similar @ escape '#');",
  "select overlay(a placing @ from 1);",
  "select concat(variadic @);",
  "select sum(a) over (partition by a, @);",
  "select sum(a) over (rows @ preceding);",
  "select sum(a) over (order by a range @ preceding);",
  "select sum(a) over (order by a groups @ preceding);",
  "select from @;",
  "select from t, lateral @;",
  "select from t cross join @;",
  "select from t join u on @ where a;",
  "select from t where @;",
  "select from t group by (a, @);",
  "select from t group by array[a, @];",
  "select from t group by a having @;",
  "select from t group by a order by a, @;",
  "select from t group by a union select a, @;",
  "select from t limit @;",
  "select from t offset @;",
  "select from t fetch first @ rows only;",
  "select from t fetch next @ rows only;",
  "insert into t values (1) returning @;",
  "insert into t values ((select from t join u on @)) on conflict (a) do nothing;",
  "insert into t values (1) except select 1 group by 1 returning a, @;",
  "delete from t where @;",
  "delete from t using @ where a;",
]

// After the first two, these are keywords that Postgres lets a function be named.
const function_names: [Str] = [
  "purge", "\"purge\"", "by", "conflict", "cube", "filter", "ilike", "join", "key", "like",
  "materialized", "over", "recursive", "rollup", "set", "sets", "varying", "zone",
]

test "a call is found wherever it is, and whatever it's named" {
  text = each(call_sites).replace("@", "{each(function_names)}(a)")
  expect verdict(text) is :unrecognized(_)
}

test "a name that needs confirmation needs it however it's spelled" {
  (shape, name) = each(
    ("select @();", "purge"),
    ("insert into t values ((array[1, 2]).@);", "unnest"),
    ("set @ = off;", "standard_conforming_strings"),
    ("with @ as (select 1) delete from t where a;", "t"),
  )

  spelled = each(name, name.upper_ascii(), "\"{name}\"", "U&\"{name}\"", "u&\"{name}\" uescape '!'")
  expect verdict(shape.replace("@", spelled)) is :unrecognized(_)
}

test "keywords aren't calls where they're syntax" {
  text = each(
    "select count(*) filter (where a) over (partition by (a) order by (b)) from t group by (a);",
    "select from t group by rollup (a, b), lower(c), d[1], cube (e), grouping sets (rollup (f), cube (g));",
    "select a like ('b'), 'a' not ilike ('b'), lower(a) like ('b'), a at time zone ('UTC');",
    "select a::character varying(9) from t join (table u) a on true left join (table v) b on true;",
    "with a as materialized (select 1), b as not materialized (select 2) table a;",
  )

  expect verdict(text) is :harmless
}

expect verdict("insert into t values (1) on conflict (a) where b do nothing;") is :insertion(1)

// A value, and whether it calls a built-in function that can return several rows.
table Value | text: Str                                   | has_set: Bool {
  number    | "1"                                         | false
  call      | "lower('unnest(a), (b)')"                   | false
  column    | "(select a.unnest, unnest, a.\"B\" from a)" | false
  field     | "(row(1, 2)).f1"                            | false
  trusted   | "my.report(1)"                              | false
  series    | "generate_series(1, 99)"                    | true
  qualified | "PG_CATALOG.Unnest /* a */ (array[1, 2])"   | true
  split     | "regexp_split_to_table('a b', ' ')"         | true
  elements  | "jsonb_array_elements_text('[1, 2]')"       | true
  as_field  | "(array[1, 2]).unnest"                      | true
  chained   | "('(\"[1, 2]\")'::box_of).items.json_each"  | true
  quoted    | "('\{1, 2}'::lists)[1].\"unnest\""          | true
}

// What can go around a value.
table Wrapper | before: Str                   | after: Str {
  sum         | "1 + "                        | ""
  cast        | "cast("                       | " as text)"
  call        | "coalesce(null, "             | ")"
  trusted     | "my.report("                  | ")"
  array       | "array[0, "                   | "]"
  subquery    | "(select "                    | " limit 1)"
  join        | "(select 1 from a join b on " | ")"
}

table Ending | text: Str {
  plain      | ";"
  command    | " \\g"
  conflict   | " on conflict (a, b) do nothing;"
  returning  | " returning a, (select count(*) from generate_series(1, a));"
}

type Wrappers = List<Wrapper> where it.size <= 3
type Row = List<(Value, Wrappers)> where 1 <= it.size <= 2
type Rows = List<Row> where 1 <= it.size <= 3

fn wrap(value: Value, wrappers: [Wrapper]) -> Text {
  var text = copy value.text
  for wrapper in wrappers { text = "{wrapper.before}{text}{wrapper.after}" }
  text
}

test "an INSERT is given a number of rows only if it can't add more" (rows: Rows, ending: Ending) {
  written = rows.map(row => "({row.map(((value, wrappers)) => wrap(value, wrappers)).join(", ")})")
  found = verdict("insert into t (a, b) values {written.join(", ")}{ending.text}")
  if rows.any(row => row.any(((value, _)) => value.has_set)) {
    expect found is :unrecognized(:uncountable_function(_))
  } else {
    expect found == :insertion(rows.size)
  }
}

test "a column's subscript can add rows as a value can" (value: Value, wrappers: Wrappers) {
  found = verdict("insert into t (a, b[{wrap(value, wrappers)}]) values (1, 2);")
  expect found is :unrecognized(_) or (not value.has_set and found == :insertion(1))
}

// VALUES isn't a reserved word, so it can be the name of a table, its schema, its alias or a
// column.
test "no name in an INSERT's target is taken for its rows" {
  table_name = each("t", "values", "s.values", "values.t")
  target = "{table_name}{each("", " as a", " as values")}{each("", " (a)", " (values)")}"
  source = each("select * from u", "(select 1 from u)", "table u", "values (1), (2), (3)")
  found = verdict("insert into {target} {source};")
  expect found is :unrecognized(_) or (source.starts_with("values") and found is :insertion(3))
}

fn ends(text: Str) -> Bool { ends_transaction(statement(text).kinds()) }

test "only a plain COMMIT, END, ROLLBACK or ABORT is meant to end a transaction" {
  start = "{each("commit", "END", "Rollback", "abort")}{each("", " work", " transaction")}"
  expect ends("{start}{each(";", " /* to a */;", " and no chain;", " \\g")}")
  expect not ends(
    "{start} {each("to a;", "to savepoint a;", "and chain;", "prepared 'x';", ":a;", "\\; begin;")}"
  )
}

expect not ends("select 'commit';")

// In each, S stands for a string, N for a quoted name, and C for comments.
table Shape     | text: Str {
  query         | "C select S, C N from t C;"
  insertion     | "insert into N values (S), C (S);"
  update        | "update N C set a = S C where N = S C returning S;"
  unconditional | "delete C from N C;"
  joined        | "delete from t using N where a = S C or b = S;"
  other         | "comment on table N is S;"
}

fn fill(shape: Shape, text: Str, quoting: Quoting) -> Text {
  var filled = ""
  for char in shape.text.chars {
    filled.add(match char {
      'S' => as_string(text, quoting)
      'N' => as_name(text)
      'C' => as_comments(text)
      else => "{char}"
    })
  }

  filled
}

test "what's inside quotes and comments never affects the verdict" (
  shape: Shape,
  decoys: List<Decoy>,
  quoting: Quoting,
) {
  expect verdict(fill(shape, decoy_text(decoys), quoting)) == verdict(fill(shape, "", :plain))
}

test "a command that takes the keyboard is refused, however it's written" {
  lead = each("", `\x `, `select 1 \g `, `\echo 'it\'s' "a\" \\ `)
  command = each(
    `\e`,
    `\ef "a b"`,
    `\prompt 'a?' b`,
    `\pset pager`,
    `\pset pager \x off`,
    `\pset pager off'ish'`,
    `\pset pa'ger' on`,
    `\pset :option on`,
    `\COPY t FROM PSTDIN`,
    `\copy "a b"(c)from stdin;`,
    `\copy t from stdout with csv`,
  )

  expect verdict(lead + command) is :needs_keyboard
}

// Postgres reads the same input for either name.
test "so is a COPY from the console, whatever else it has" {
  target = each("t", `"a b" (c)`, ":name")
  ending = each(";", " where a = :b;", ` \g`, ` \g file`)
  expect verdict("copy {target} from {each("stdin", "STDOUT")}{ending}") is :needs_keyboard
}

test "what only looks like one of those isn't refused" {
  text = each(
    `\pset null 'pager'`,
    `\x \pset pager off`,
    `\echo '\e' pager`,
    `\copy t from 'stdin'`,
    `\copy t to stdout`,
    `\copy (select $$ from stdin $$ /* from stdin */) to file`,
    `copy (select stdin from stdout) to stdout;`,
  )

  expect verdict(text) is not :needs_keyboard
}

test "a command that may set a prompt is refused, however it's written" {
  command = each(
    `\set PROMPT1 '%/=> '`,
    `\unset PROMPT2`,
    `\getenv PROMPT1 PS1`,
    `\set PROMPT'1' a`,
    `\set :name a`,
  )

  expect verdict(each("", `\x `, `select 1 \g `) + command) is :sets_prompt
}

test "one that only mentions a prompt isn't" {
  expect verdict(each(`\set a :PROMPT1`, `\set PROMPT3 a`, `\echo PROMPT1`)) is not :sets_prompt
}
