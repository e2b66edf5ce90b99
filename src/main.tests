// Starting the program. The tests of whole sessions are in sessions/, by subject.

import tasks
import server/scenarios { run_command, start_command }
import ./sessions/rig { Delivery, Recording, User, Wire, fake_console, is_count, rehearse }
import ./samples { Decoy, as_string, decoy_text }

with Wire = Recording.new()

pub fn in_scene(scene: fn()) {
  scenarios.run(main, autostart: false, other_programs: name => fake_console(name), scene)
}

test "the toy console runs by itself" with scenarios {
  in_scene(() => {
    result = run_command("toy", input: "delete from\norders;\n\\q\nselect 1;\n")
    expect result.exit_code == 0 and result.stdout.ends_with("shop=# shop-# DELETE 1200\nshop=# ")
  })
}

test "with no terminal, no console is started" with scenarios {
  in_scene(() => {
    result = run_command("run psql", input: "delete from orders;\n")
    expect result.exit_code == 2 and result.stderr.contains("needs a terminal")
    expect Wire.take_all().is_empty()
  })
}

test "psql isn't started with a script to run" with scenarios {
  arguments = each(
    "-f fix.sql",
    "shop -c 'select 1'",
    "-Xf fix.sql",
    "-ffix.sql",
    "--file=fix.sql",
    "--comm 'select 1'",
  )
  in_scene(() => {
    process = start_command("run {each("psql", "bin/psql")} {arguments}", has_terminal: true)
    expect process.wait_for_exit(5s) == 2 and Wire.take_all().is_empty()
  })
}

test "a console starts if it only seems to have a script, or isn't psql" with scenarios {
  command = each(
    "psql -Ufred shop",
    "psql -dconfig",
    "psql --csv shop",
    "psql -F -c shop",
    "ssh -c aes128-ctr db psql",
    "my-psql -f",
  )
  in_scene(() => {
    expect User.start("run {command}").enter("select 1;") == ["select 1;"]
  })
}

test "a small change runs once its count has been shown" with scenarios {
  in_scene(() => {
    user = User.start()
    deletion = "delete from orders where id <= 10;"
    expect user.enter(deletion) == ["COUNT FROM orders WHERE id <= 10;", "CATALOG", deletion]
    expect user.screen().ends_with("10 rows of orders to be deleted in shop.\nDELETE 10\nshop=#")
  })
}

test "a large change waits for its exact phrase" with scenarios {
  in_scene(() => {
    user = User.start()
    update = "update orders set total = 0 where id <= 11;"
    expect user.enter(update) == ["COUNT FROM orders WHERE id <= 11;", "CATALOG"]
    expect user.screen() == """
      shop=# {update}
      Held: {update}
      11 rows of orders to be updated in shop.
      That's over the limit of 10.
      No transaction is open, so this can't be undone.
      Type "update 11" to run it, or "no":
      """

    for wrong in ["", "y", "yes", "update", "update 1", "update 111", "delete 11"] {
      expect user.enter(wrong).is_empty()
    }

    expect user.enter("update 11") == ["COUNT FROM orders WHERE id <= 11;", "CATALOG", update]
  })
}

test "a change doesn't run if many more rows came to match during its question" with scenarios {
  in_scene(() => {
    user = User.start()
    Wire.meanwhile("update orders set total = 0 where id <= 33;")
    _ = user.enter("delete from orders where total = 0;")
    Wire.meanwhile("update orders set total = 0 where id <= 96;")
    expect user.enter("delete 33") == ["COUNT FROM orders WHERE total = 0;", "CATALOG"]
    expect user.screen().ends_with("""
      Type "delete 33" to run it, or "no": delete 33
      Held: delete from orders where total = 0;
      The count has grown from 33 to 96.
      No transaction is open, so this can't be undone.
      Type "delete 96 or more" to run it, or "no":
      """)
  })
}

test "a confirmed change runs at once only if its count has grown by no more than the limit"
    with scenarios {
  (verb, change) = each(
    ("delete", "delete from customers where id > 0;"),
    ("update", "update customers set name = 'x';"),
    ("truncate", "truncate customers;"),
  )

  limit = each(0, 10)
  growth = each(-200, -1, 0, limit, limit + 1, 50)
  in_scene(() => {
    user = User.start("--limit {limit} run psql")
    Wire.meanwhile("truncate orders;")
    _ = user.paste("{each("", "begin; ")}{change} select 1;")
    rows = 200 + growth
    Wire.meanwhile("delete from customers where id > {rows};")
    Wire.meanwhile("insert into customers (id) values (1);".repeat(max(growth, 0)))
    var seen = user.enter("{verb} 200")
    expect seen.count(line => line.starts_with("COUNT")) == 1
    expect user.screen().contains("The count is now {rows}.") == (growth != 0 and growth <= limit)
    if growth > limit {
      expect not seen.has(change)
      expect user.screen().contains("The count has grown from 200 to {rows}.")
      expect user.enter("{verb} {rows}").is_empty()
      seen = user.enter("{verb} {rows} or more")
      expect seen.size == 2
    }

    expect seen.last_items(2) == [change, "select 1;"]
  })
}

table Sweeping | options: Str   | text: Str                                     | phrase: Str {
  no_where     | "--limit 9999" | "delete from customers;"                      | "delete 1400"
  truncation   | "--limit 999"  | "truncate customers;"                         | "truncate 200"
  over_limit   | "--limit 0"    | "delete from orders where id = 1;"            | "delete 1"
  cascade      | "--limit 6"    | "delete from customers where id = 1;"         | "delete 7"
  insertion    | "--limit 1"    | "insert into orders (id) values (1), (2);"    | "insert 2"
  unknown_call | ""             | "update orders set total = f() where id = 1;" | "update 1"
  uncounted    | ""             | "delete from orders where nope = 1;"          | "run in shop"
  unrecognized | ""             | "drop table orders;"                          | "run in shop"
}

test "a sweeping change runs if it's confirmed, and never if it's refused" with scenarios {
  sweeping = each(Sweeping.all)
  in_scene(() => {
    user = User.start("{sweeping.options} run psql")
    for refusal in ["no\r", "\u{3}", "\u{4}"] {
      expect user.enter(sweeping.text).all(line => is_count(line))
      expect user.press(refusal).is_empty() and user.screen().ends_with("Not run.\nshop=#")
    }

    counts = user.enter(sweeping.text)
    recounts: List<Text> = if sweeping is :uncounted { [] } else { counts }
    expect user.enter(sweeping.phrase) == recounts + [sweeping.text]
  })
}

test "an INSERT whose values can give several rows is unrecognized" with scenarios {
  insertion = each(
    "insert into log values (generate_series(1, 1000000), 'x');",
    "insert into log (n) values (1 + pg_catalog.UNNEST(array[1, 2]));",
  )

  in_scene(() => {
    user = User.start()
    expect user.enter(insertion).is_empty()
    expect user.screen().contains("its rows can't be counted")
    expect user.screen().ends_with(`Type "run in shop" to run it, or "no":`)
    expect user.enter("no").is_empty()
    expect user.enter(insertion).is_empty()
    expect user.enter("run in shop") == [insertion]
  })
}

test "other statements that mention such a function need no confirmation" with scenarios {
  in_scene(() => {
    user = User.start()
    insertion = "insert into log values (1, lower('generate_series(1, 99)') || now());"
    query = "select * from generate_series(1, 99);"
    expect user.enter("{insertion} {query}") == [insertion, query]

    rows = "orders WHERE id in (select generate_series(11, 13));"
    expect user.enter("delete from {rows}")
      == ["COUNT FROM {rows}", "CATALOG", "delete from {rows}"]
    expect user.screen().ends_with("3 rows of orders to be deleted in shop.\nDELETE 3\nshop=#")
  })
}

test "a phrase that's pasted or typed ahead isn't a confirmation" with scenarios {
  in_scene(() => {
    user = User.start()
    expect user.enter("drop table orders;\rrun in shop").is_empty()
    expect user.paste("run in shop").is_empty()
    expect user.enter("no").is_empty()
  })
}

// Checks that the question is still waiting, and that its phrase works if it's typed now.
fn User.expect_unanswered(self, statement: Str, phrase: Str) {
  _ = tasks.sleep(3m)
  expect not Wire.take_all().has(statement)
  expect @screen().ends_with("Type \"{phrase}\" to run it, or \"no\":")
  seen = @enter(phrase)
  _ = tasks.sleep(1m)  // The second count may be slow.
  expect (seen + @press("")).first_where(line => not is_count(line)) == statement
}

type GapMs = Int where 0 <= it <= 280
type Gaps = List<GapMs> where it.size >= 1

test "a phrase that follows its statement with only short gaps isn't a confirmation" (gaps: Gaps)
    with scenarios {
  in_scene(() => {
    user = User.start()
    user.process.type_text("drop table orders;\r")
    for at, char in "run in shop\rrun in shop\r".char_list() {
      _ = tasks.sleep(Duration.from_ms(gaps[at % gaps.size]))
      user.process.type_text("{char}")
    }

    user.expect_unanswered("drop table orders;", "run in shop")
  })
}

test "a phrase that's sent while the console is busy isn't a confirmation" with scenarios {
  (earlier, held, phrase) = each(
    ("select 'slow';", "drop table orders;", "run in shop"),
    ("", "delete from orders where status <> 'slow';", "delete 1200"),
  )

  in_scene(() => {
    user = User.start()
    _ = user.enter(earlier + held)
    expect user.deliver(phrase, each(Delivery.all)).is_empty()
    user.expect_unanswered(held, phrase)
  })
}

test "a phrase that's begun before the question can't be finished after it" with scenarios {
  (phrase, cut) = ("run in shop", each(1, 10, 11))

  // A marked paste may stall for any time.
  (open, close) = each(("", ""), ("\u{1b}[200~", "\u{1b}[201~"))
  in_scene(() => {
    user = User.start()
    expect user.press("drop table orders;\r{open}{phrase[..cut]}").is_empty()
    expect user.enter("{phrase[cut..]}{close}").is_empty()
    user.expect_unanswered("drop table orders;", phrase)
  })
}

test "each question needs an answer of its own" with scenarios {
  in_scene(() => {
    user = User.start()
    _ = user.enter("drop table orders; drop table customers;")

    // The up arrow doesn't bring back an earlier answer.
    again = each("run in shop\r", "\u{1b}[A\r")
    expect user.press("run in shop\r{again}") == ["drop table orders;"]
    expect user.press("\u{1b}[A\r").is_empty()
    user.expect_unanswered("drop table customers;", "run in shop")
  })
}

test "a function that the user trusts needs no confirmation" with scenarios {
  in_scene(() => {
    expect User.start("--trust Report run psql").enter("select report();") == ["select report();"]
  })
}

// A statement for each way through the gate, with a place for a string.
table Carrier     | text: Str {
  query           | "select ?;"
  sent_by_command | "select ? \\g"
  insertion       | "insert into orders (status) values (?);"
  small           | "update orders set status = ? where id = 1;"
  large           | "delete from orders where status <> ?;"
  cascade         | "delete from customers where name <> ?;"
  uncounted       | "delete from orders where nope = ?;"
  unrecognized    | "comment on table orders is ?;"
}

const backslash_refusal = "Write it as E'…'.\nNot run.\nHolding what came after it: 1 statement."

type Decoys = List<Decoy> where it.size <= 4

test "no plain string with a backslash is typed while the server would take that as an escape" (
  carrier: Carrier,
  front: Decoys,
  back: Decoys,
) with scenarios {
  string = as_string("{decoy_text(front)}\\{decoy_text(back)}", :plain)
  in_scene(() => {
    user = User.start()
    Wire.take_backslashes_as_escapes()
    seen = user.paste("{carrier.text.replace("?", string)}\nselect 1;")
    expect seen.all(line => line.starts_with("SHOW")) and user.screen().contains(backslash_refusal)
  })
}

test "nor is one typed if the server changes its mind during a question or a count" with scenarios {
  (text, phrase) = each(
    (Carrier.large.text, "delete 1200\r"),
    (Carrier.uncounted.text, "run in shop\r"),
    (Carrier.unrecognized.text, "run in shop\r"),
    ("delete from orders where status in ('slow', ?);", ""),
  )

  in_scene(() => {
    user = User.start()
    _ = user.paste("{text.replace("?", `'a\b'`)} select 1;")
    Wire.take_backslashes_as_escapes()
    _ = tasks.sleep(1m)
    expect user.press(phrase).all(line => line.starts_with("SHOW"))
    expect user.screen().contains(backslash_refusal)
  })
}

test "while a backslash is only a backslash, the screen is as it is without one" with scenarios {
  carrier = each(Carrier.all)
  in_scene(() => {
    (seen, screen) = rehearse(carrier.text.replace("?", `'a\b'`), :marked)
    (usual, usual_screen) = rehearse(carrier.text.replace("?", "'a/b'"), :marked)
    expect screen == usual_screen.replace("a/b", `a\b`)
    expect seen.filter(line => line != "SHOW") == usual.map(line => line.replace("a/b", `a\b`))
  })
}

test "a count that fails leaves the transaction as it was" with scenarios {
  in_scene(() => {
    user = User.start()
    _ = user.enter("begin;")
    expect user.enter("delete from orders where nope;") == [
      "SAVEPOINT second_thoughts;",
      "COUNT FROM orders WHERE nope;",
      "ROLLBACK TO SAVEPOINT second_thoughts;",
      "RELEASE SAVEPOINT second_thoughts;",
    ]

    expect user.screen().contains("column \"nope\" does not exist")
    expect user.screen().contains("A transaction is open")
    expect user.enter("no").is_empty() and user.screen().ends_with("shop=*#")
  })
}

test "Ctrl-C during a count refuses the change, and keeps the transaction" with scenarios {
  in_scene(() => {
    user = User.start()
    _ = user.enter("begin; delete from orders where status = 'slow';")
    expect user.press("\u{3}")
      == ["^C", "ROLLBACK TO SAVEPOINT second_thoughts;", "RELEASE SAVEPOINT second_thoughts;"]
    expect user.screen().contains("Not run.") and user.screen().ends_with("shop=*#")
  })
}

test "Ctrl-C during the second count refuses the change, and holds the rest" with scenarios {
  in_scene(() => {
    user = User.start()
    _ = user.enter("delete from orders where status <> 'slow'; select 1;")
    _ = tasks.sleep(1m)
    _ = Wire.take_all()
    expect user.enter("delete 1200") == ["COUNT FROM orders WHERE status <> 'slow';"]
    expect user.press("\u{3}") == ["^C"]
    expect user.screen().contains("Not run.\nHolding what came after it: 1 statement.")
  })
}

test "deleting customers in practice counts their orders, and takes them too" with scenarios {
  in_scene(() => {
    user = User.start()
    deletion = "delete from customers where id <= 2;"
    count: List<Text> = ["COUNT FROM customers WHERE id <= 2;", "CATALOG", "FURTHER"]
    expect user.enter(deletion) == count
    expect user.screen().ends_with("""
      2 rows of customers to be deleted in shop.
      Also 12 rows of orders to be deleted.
      14 rows in all.
      That's over the limit of 10.
      No transaction is open, so this can't be undone.
      Type "delete 14" to run it, or "no":
      """)

    expect user.enter("delete 2").is_empty()
    expect user.enter("delete 14") == count + [deletion]
    _ = user.enter("select count(*) from orders; delete from customers where id = 3;")
    expect user.screen().contains(" 1188\n")
      and user.screen().ends_with("7 rows in all.\nDELETE 1\nshop=#")
    Wire.meanwhile("drop table orders;")
    _ = user.enter("delete from customers where id = 4;")
    expect user.screen().ends_with("to be deleted in shop.\nDELETE 1\nshop=#")
  })
}

test "Ctrl-C during a count's later queries refuses the change, and keeps the transaction"
    with scenarios {
  query = each("CATALOG", "FURTHER")
  in_scene(() => {
    user = User.start()
    Wire.slow_down("{query.lower_ascii()}_")
    expect user.enter("begin; delete from customers where id = 1; commit;").last() == query
    expect user.press("\u{3}")
      == ["^C", "ROLLBACK TO SAVEPOINT second_thoughts;", "RELEASE SAVEPOINT second_thoughts;"]
    expect user.screen().contains("Not run.\nHolding") and user.screen().ends_with("shop=*#")
    expect not user.screen().contains("Type")
  })
}

test "a condition isn't repeated if the server changes its mind while the catalog is read"
    with scenarios {
  in_scene(() => {
    user = User.start()
    Wire.slow_down("catalog_")
    expect user.paste(`delete from customers where name = 'a\b'; select 1;`).last() == "CATALOG"
    Wire.take_backslashes_as_escapes()
    _ = tasks.sleep(1m)
    expect user.press("") == ["SHOW"] and user.screen().contains(backslash_refusal)
  })
}

test "refusing a statement holds the rest of its paste, however that arrives" with scenarios {
  in_scene(() => {
    user = User.start()
    script = "begin;\ndrop table orders; select 1;\nselect 2;\ncommit;"
    expect user.deliver(script, each(Delivery.all)) == ["begin;"]
    expect user.enter("no").is_empty()
    expect user.screen().contains("Holding what came after it: 3 statements.")

    // It stays held while the user does other things, and only Enter sends it on.
    expect user.enter("select 3;") == ["select 3;"]
    expect user.enter("\\held").is_empty()
    expect user.enter("") == ["select 1;", "select 2;", "commit;"]
    expect user.enter("\\held").is_empty() and user.screen().ends_with("Nothing is held.\nshop=#")
  })
}

test "an unfinished statement is held too, and Ctrl-C drops what's recalled" with scenarios {
  in_scene(() => {
    user = User.start()
    expect user.press("drop table orders; select\r1, 2").is_empty()
    expect user.enter("no").is_empty()
    expect user.enter("\\held").is_empty() and user.screen().ends_with("shop=# select\n       1, 2")
    expect user.press("\u{3}select 3;\r") == ["select 3;"]
  })
}

test "an Enter that came before held text was shown doesn't send it" with scenarios {
  in_scene(() => {
    user = User.start()
    _ = user.enter("drop table orders; delete from orders where id = 1;")
    _ = user.enter("no")
    expect user.press("\\held\r\r").is_empty()
  })
}

test "whatever follows a \\held, held text is neither run nor lost" with scenarios {
  in_scene(() => {
    user = User.start()
    for number in 1..=2 {
      _ = user.enter("drop table orders; select {number};")
      _ = user.enter("no")
    }

    rest = each("\\held", "select 3;")
    expect user.deliver("\\held\n{rest}", each(Delivery.marked, :keys, :trickle)).is_empty()
    for text in ["select 2;", rest, "select 1;"] {
      expect user.screen().ends_with("shop=# {text}")
      expect user.press("\u{3}\\held\r").is_empty()
    }
  })
}

test "Ctrl-C during a statement holds the rest" with scenarios {
  in_scene(() => {
    user = User.start()
    expect user.deliver("select 'slow';\nselect 2;", each(Delivery.marked, :keys))
      == ["select 'slow';"]
    expect user.press("\u{3}") == ["^C"]
    expect user.screen().contains("Holding what came after it: 1 statement.")
    expect user.enter("select 3;") == ["select 3;"]
  })
}

test "lines that come during a question are held even if it's confirmed" with scenarios {
  in_scene(() => {
    user = User.start()
    expect user.deliver("drop table orders;\nselect 1;", :line_by_line).is_empty()
    expect user.enter("run in shop") == ["drop table orders;"]
    expect user.screen().contains("Holding what came after it: 1 statement.")
  })
}

test "a \\c that comes during a question stays with the rest of its paste" with scenarios {
  in_scene(() => {
    user = User.start()
    _ = user.deliver("drop table orders;\n\\c staging\nselect 1;", :line_by_line)
    _ = user.enter("no")
    _ = user.enter("\\held")
    expect user.enter("") == ["\\c staging", "select 1;"]
  })
}

test "what's held means the same, however slowly it arrived" with scenarios {
  rest = each(
    "\\x",
    "/*\ndelete from orders where id = 1;\n*/ select 1;",
    "select 'a\nb;';",
    "select $$\n;$$;",
    "select (\n1);",
    "explain\ndelete from orders where id = 1;",
    "select id\nfrom orders\nlimit 1;",
  )

  in_scene(() => {
    seen = [Delivery.marked, :line_by_line].map(delivery => {
      user = User.start()
      _ = user.deliver("drop table orders;\n{rest}", delivery)
      _ = user.enter("no")
      _ = user.enter("\\held")
      user.enter("") + user.press("\u{4}")
    })

    expect seen[0].size > 1 and seen[1] == seen[0]
  })
}

// What the spec asks for each statement. None of them changes what the others count.
table Step | text: Str                                    | count: Str                        | phrase: Str {
  query    | "select 'delete from orders;' -- ;\n;"       | ""                                | ""
  small    | "update orders set total = 1\nwhere id < 4;" | "COUNT FROM orders WHERE id < 4;" | ""
  large    | "update orders /* where id = 1; */ set total = 2;" | "COUNT FROM orders;"        | "update 1200"
  unknown  | "vacuum \"a;b\";"                            | ""                                | "run in shop"
}

type Steps = List<(Step, Bool)> where it.size <= 5

test "a paste runs in order as far as the first refusal" (steps: Steps, is_marked: Bool)
    with scenarios {
  in_scene(() => {
    user = User.start()
    script = steps.map(((step, _)) => step.text).join("\n")
    var seen = user.deliver(script, if is_marked { :marked } else { :keys })
    var expected = List<Text>()
    for (step, approves) in steps {
      if step.count != "" { expected += [copy step.count, "CATALOG"] }
      if step.phrase != "" {
        expect seen == expected
        seen += user.enter(if approves { step.phrase } else { "no" })
        if not approves { break }
        if step.count != "" { expected += [copy step.count, "CATALOG"] }
      }

      for line in step.text.lines() { expected.push(line) }
    }

    expect seen + user.enter("") == expected
  })
}

// What a transaction may have in it. None of these is meant to end it.
table Inside  | text: Str {
  query       | "select 'commit';"
  mistake     | "select nope;"
  insertion   | "insert into orders (id) values (0);"
  small       | "update orders set total = 1 where id < 4;"
  large       | "update orders set total = 2;"
  cascade     | "delete from customers where id <= 2;"
  savepoint   | "savepoint a;"
  partly_back | "rollback to savepoint a;"
}

type Insides = List<Inside> where it.size <= 4

test "wherever a transaction is lost, nothing more reaches the console" (
  insides: Insides,
  commits: Bool,
  is_marked: Bool,
) with scenarios {
  set_time_limit(120s)
  in_scene(() => {
    ending = if commits { "commit;" } else { "rollback;" }
    script = "begin;\n{insides.map(inside => "{inside.text}\n").join("")}{ending}\nselect 1;"
    delivery: Delivery = if is_marked { :marked } else { :keys }
    (whole, _) = rehearse(script, delivery)
    expect whole.last_items(2) == [ending, "select 1;"]

    // These lines include our own counts and savepoints.
    for lost_at in 0..whole.size - 1 {
      (seen, screen) = rehearse(script, delivery, drop_after: lost_at)
      expect seen == whole[..=lost_at]
      warning = if lost_at == 0 { "didn't begin" } else { "is no longer open" }
      after = screen.cut_text("The transaction {warning}.\n").1 else ""
      expect after.starts_with("Not run.") == not script.contains(whole[lost_at])
      expect after.trim_prefix("Not run.\n").starts_with("Holding what came after it")
    }
  })
}

test "a lost transaction holds what was typed ahead" with scenarios {
  in_scene(() => {
    user = User.start()
    expect user.enter("begin; select 'slow'; select 1;") == ["begin;", "select 'slow';"]
    Wire.drop_after(0)
    expect user.enter("select 2;").is_empty()
    _ = tasks.sleep(1m)
    expect Wire.take_all() == ["select 1;"]
    expect user.screen().contains("no longer open.\nHolding what came after it: 1 statement.")
  })
}

test "a \\c that works ends a transaction, and the rest is held" with scenarios {
  in_scene(() => {
    user = User.start()
    switch = each("\\c shop", "\\c staging")
    expect user.paste("begin;\n{switch}\nselect 1;") == ["begin;", switch]
    expect user.screen().contains("no longer open.\nHolding what came after it: 1 statement.")
  })
}

test "a transaction that fails to begin holds the rest, even after an earlier one" with scenarios {
  in_scene(() => {
    user = User.start()
    _ = user.enter("begin; commit;")
    start = each("begin nonsense;", "START TRANSACTION nonsense;")
    expect user.paste("{start} select 1;") == [start]
    expect user.screen().contains("didn't begin.\nHolding what came after it: 1 statement.")
  })
}

test "wherever the connection is lost with no transaction, nothing more reaches the console" (
  insides: Insides,
  is_marked: Bool,
) with scenarios {
  set_time_limit(120s)
  in_scene(() => {
    script = "{insides.map(inside => "{inside.text}\n").join("")}select 'a\\b';\nselect 1;"
    delivery: Delivery = if is_marked { :marked } else { :keys }
    (whole, _) = rehearse(script, delivery)
    expect whole.last() == "select 1;"
    for lost_at in 0..whole.size - 1 {
      (seen, screen) = rehearse(script, delivery, drop_after: lost_at)
      expect seen == whole[..=lost_at]
      said = screen.cut_text("Attempting reset: Succeeded.\n").1 else ""
      verdict = if script.contains(whole[lost_at]) { "" } else { "Not run.\n" }
      expect said.contains("The connection was lost.\n{verdict}Holding what came after it")
      expect not said.contains("Held:")
    }
  })
}

test "a paste stops if it fails to switch databases" with scenarios {
  in_scene(() => {
    user = User.start()
    expect user.paste("\\c stagign\nselect 1;") == ["\\c stagign"]
    expect user.paste("\\c shop\nselect 1;") == ["\\c shop", "select 1;"]
    expect user.paste("\\c staging ann\nselect 1;") == ["\\c staging ann"]
    expect user.enter("coffee") == ["password coffee"]
  })
}

test "a \\c on the same line as \\held isn't skipped" with scenarios {
  in_scene(() => {
    user = User.start()
    expect user.paste("\\held \\c staging\nselect 1;").is_empty()
    expect user.enter("no").is_empty()
    expect user.screen().contains("Holding what came after it: 1 statement.")
  })
}

table Argument | text: Str {
  this         | "shop"
  other        | "staging"
  capitals     | "SHOP"
  user         | "bo"
  default      | "-"
  quoted       | "'bo'"
  quoted_name  | "\"bo\""
  joined       | "shop'_old'"
  variable     | ":host"
  settings     | "host=elsewhere"
  next_command | "\\x"
}

type Arguments = List<Argument> where it.size <= 3

// What may come before a \c on its line. The toy runs none of these, so it stays in shop.
table Lead | text: Str {
  nothing  | ""
  command  | "\\x "
  query    | "select 1 \\g "
  recall   | "\\held "
  quote    | "\\echo 'it\\'s' \"a\\\" \\\\ "
}

test "a paste only goes on after a \\c if it's sure to be where it meant to be" (
  lead: Lead,
  arguments: Arguments,
  is_long: Bool,
) with scenarios {
  in_scene(() => {
    user = User.start()
    name = if is_long { "connect" } else { "c" }
    switch = "{lead.text}\\{name}{arguments.map(argument => " \t{argument.text}").join("")}"
    seen = user.paste("{switch}\nselect 2;") + user.confirm_all()
    is_sure = user.screen().ends_with("staging=#") or (lead is :nothing and arguments == [:this])
    expect seen == if is_sure { [switch, "select 2;"] } else { [switch] }
    expect user.screen().contains("Holding what came after it: 1 statement.") == not is_sure
  })
}
