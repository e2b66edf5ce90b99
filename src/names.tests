import ./samples { Decoy, Quoting, as_comments, as_name, as_string, change, decoy_text, statement }

fn table_of(text: Str) -> Text { table_name(statement(text), change(text)) }

test table_of {
  "delete from t;"                              => "t"
  "delete from ONLY Shop . /* s */ \"T\" x;"    => "Shop.\"T\""
  "update shop.s.only * as x set a = 1;"        => "shop.s.only"
  "with a as (select 1) delete from t using u;" => "t"
  "truncate table only t;"                      => "t"
  "delete from only;"                           => "only"
  "delete from s.;"                             => "s"
}

fn assigned(text: Str) -> Text? {
  (try assigned_columns(statement(text), change(text))).join(" ")
}

test assigned {
  "delete from t;"                                        => ""
  "update t set A = 1, \"B\" = 2, \"c\"\"d\" = 3;"        => "a B c\"d"
  "update t set (a, \"b\") = (x, y), c = coalesce(x, y);" => "a b c"
  "update t set a = array[x, y], b[f(x, y)] = 1, c.field = 2;" => "a b c"
  "update t set (a[1], b.field, c) = (select x, y, z), d = 1;" => "a b c d"
  "update t set a = x is distinct from y, b = 1 from u, v;" => "a b"
  "update t set a = 1 where b returning x, y;"            => "a"
  "update t set a = 1 returning x, y \\g"                 => "a"
  "update t set a = :\"value\";"                          => "a"
  "update t set a = 1, :\"column\" = 2;"                  => none
}

test "a long name is cut where the server cuts it" {
  front = "a".repeat(62)
  expect assigned("update t set {front}bc = 1, \"{front}é\" = 2;") == "{front}b {front}"
}

expect folded(`Audit."Log""It".Now`) == `audit."Log""It".now`

type Decoys = List<Decoy> where it.size <= 2

test "a quoted name is its column, whatever is in it or around it" (
  decoys: Decoys,
  quoting: Quoting,
) {
  text = decoy_text(decoys)
  value = "{as_string(text, quoting)} {as_comments(text)}"
  expect assigned("update t set {as_name(text)} = {value}, id = {value};") == "x{text} id"
}
