// Starting the program. The tests of whole sessions are in sessions/, by subject.

import tasks
import server/scenarios { run_command, start_command }
import ./sessions/rig { Delivery, Recording, User, Wire, fake_console, is_count, rehearse }
import ./samples { Decoy, as_string, decoy_text }

with Wire = Recording.new()

pub fn in_scene(scene: fn()) {
  scenarios.run(main, autostart: false, other_programs: name => fake_console(name), scene)
}

test "the toy console runs by itself" with scenarios {
  in_scene(() => {
    result = run_command("toy", input: "delete from\norders;\n\\q\nselect 1;\n")
    expect result.exit_code == 0 and result.stdout.ends_with("shop=# shop-# DELETE 1200\nshop=# ")
  })
}

test "with no terminal, no console is started" with scenarios {
  in_scene(() => {
    result = run_command("run psql", input: "delete from orders;\n")
    expect result.exit_code == 2 and result.stderr.contains("needs a terminal")
    expect Wire.take_all().is_empty()
  })
}

test "psql isn't started with a script to run" with scenarios {
  arguments = each(
    "-f fix.sql",
    "shop -c 'select 1'",
    "-Xf fix.sql",
    "-ffix.sql",
    "--file=fix.sql",
    "--comm 'select 1'",
  )
  in_scene(() => {
    process = start_command("run {each("psql", "bin/psql")} {arguments}", has_terminal: true)
    expect process.wait_for_exit(5s) == 2 and Wire.take_all().is_empty()
  })
}

test "a console starts if it only seems to have a script, or isn't psql" with scenarios {
  command = each(
    "psql -Ufred shop",
    "psql -dconfig",
    "psql --csv shop",
    "psql -F -c shop",
    "ssh -c aes128-ctr db psql",
    "my-psql -f",
  )
  in_scene(() => {
    expect User.start("run {command}").enter("select 1;") == ["select 1;"]
  })
}

// A statement for each way through the gate, with a place for a string.
table Carrier     | text: Str {
  query           | "select ?;"
  sent_by_command | "select ? \\g"
  insertion       | "insert into orders (status) values (?);"
  small           | "update orders set status = ? where id = 1;"
  large           | "delete from orders where status <> ?;"
  cascade         | "delete from customers where name <> ?;"
  uncounted       | "delete from orders where nope = ?;"
  unrecognized    | "comment on table orders is ?;"
}

const backslash_refusal = "Write it as E'…'.\nNot run.\nHolding what came after it: 1 statement."

type Decoys = List<Decoy> where it.size <= 4

test "no plain string with a backslash is typed while the server would take that as an escape" (
  carrier: Carrier,
  front: Decoys,
  back: Decoys,
) with scenarios {
  string = as_string("{decoy_text(front)}\\{decoy_text(back)}", :plain)
  in_scene(() => {
    user = User.start()
    Wire.take_backslashes_as_escapes()
    seen = user.paste("{carrier.text.replace("?", string)}\nselect 1;")
    expect seen.all(line => line.starts_with("SHOW")) and user.screen().contains(backslash_refusal)
  })
}

test "nor is one typed if the server changes its mind during a question or a count" with scenarios {
  (text, phrase) = each(
    (Carrier.large.text, "delete 1200\r"),
    (Carrier.uncounted.text, "run in shop\r"),
    (Carrier.unrecognized.text, "run in shop\r"),
    ("delete from orders where status in ('slow', ?);", ""),
  )

  in_scene(() => {
    user = User.start()
    _ = user.paste("{text.replace("?", `'a\b'`)} select 1;")
    Wire.take_backslashes_as_escapes()
    _ = tasks.sleep(1m)
    expect user.press(phrase).all(line => line.starts_with("SHOW"))
    expect user.screen().contains(backslash_refusal)
  })
}

test "while a backslash is only a backslash, the screen is as it is without one" with scenarios {
  carrier = each(Carrier.all)
  in_scene(() => {
    (seen, screen) = rehearse(carrier.text.replace("?", `'a\b'`), :marked)
    (usual, usual_screen) = rehearse(carrier.text.replace("?", "'a/b'"), :marked)
    expect screen == usual_screen.replace("a/b", `a\b`)
    expect seen.filter(line => line != "SHOW") == usual.map(line => line.replace("a/b", `a\b`))
  })
}

test "a condition isn't repeated if the server changes its mind while the catalog is read"
    with scenarios {
  in_scene(() => {
    user = User.start()
    Wire.slow_down("catalog_")
    expect user.paste(`delete from customers where name = 'a\b'; select 1;`).last() == "CATALOG"
    Wire.take_backslashes_as_escapes()
    _ = tasks.sleep(1m)
    expect user.press("") == ["SHOW"] and user.screen().contains(backslash_refusal)
  })
}

test "refusing a statement holds the rest of its paste, however that arrives" with scenarios {
  in_scene(() => {
    user = User.start()
    script = "begin;\ndrop table orders; select 1;\nselect 2;\ncommit;"
    expect user.deliver(script, each(Delivery.all)) == ["begin;"]
    expect user.enter("no").is_empty()
    expect user.screen().contains("Holding what came after it: 3 statements.")

    // It stays held while the user does other things, and only Enter sends it on.
    expect user.enter("select 3;") == ["select 3;"]
    expect user.enter("\\held").is_empty()
    expect user.enter("") == ["select 1;", "select 2;", "commit;"]
    expect user.enter("\\held").is_empty() and user.screen().ends_with("Nothing is held.\nshop=#")
  })
}

test "an unfinished statement is held too, and Ctrl-C drops what's recalled" with scenarios {
  in_scene(() => {
    user = User.start()
    expect user.press("drop table orders; select\r1, 2").is_empty()
    expect user.enter("no").is_empty()
    expect user.enter("\\held").is_empty() and user.screen().ends_with("shop=# select\n       1, 2")
    expect user.press("\u{3}select 3;\r") == ["select 3;"]
  })
}

test "an Enter that came before held text was shown doesn't send it" with scenarios {
  in_scene(() => {
    user = User.start()
    _ = user.enter("drop table orders; delete from orders where id = 1;")
    _ = user.enter("no")
    expect user.press("\\held\r\r").is_empty()
  })
}

test "whatever follows a \\held, held text is neither run nor lost" with scenarios {
  in_scene(() => {
    user = User.start()
    for number in 1..=2 {
      _ = user.enter("drop table orders; select {number};")
      _ = user.enter("no")
    }

    rest = each("\\held", "select 3;")
    expect user.deliver("\\held\n{rest}", each(Delivery.marked, :keys, :trickle)).is_empty()
    for text in ["select 2;", rest, "select 1;"] {
      expect user.screen().ends_with("shop=# {text}")
      expect user.press("\u{3}\\held\r").is_empty()
    }
  })
}

test "Ctrl-C during a statement holds the rest" with scenarios {
  in_scene(() => {
    user = User.start()
    expect user.deliver("select 'slow';\nselect 2;", each(Delivery.marked, :keys))
      == ["select 'slow';"]
    expect user.press("\u{3}") == ["^C"]
    expect user.screen().contains("Holding what came after it: 1 statement.")
    expect user.enter("select 3;") == ["select 3;"]
  })
}

test "lines that come during a question are held even if it's confirmed" with scenarios {
  in_scene(() => {
    user = User.start()
    expect user.deliver("drop table orders;\nselect 1;", :line_by_line).is_empty()
    expect user.enter("run in shop") == ["drop table orders;"]
    expect user.screen().contains("Holding what came after it: 1 statement.")
  })
}

test "a \\c that comes during a question stays with the rest of its paste" with scenarios {
  in_scene(() => {
    user = User.start()
    _ = user.deliver("drop table orders;\n\\c staging\nselect 1;", :line_by_line)
    _ = user.enter("no")
    _ = user.enter("\\held")
    expect user.enter("") == ["\\c staging", "select 1;"]
  })
}

test "what's held means the same, however slowly it arrived" with scenarios {
  rest = each(
    "\\x",
    "/*\ndelete from orders where id = 1;\n*/ select 1;",
    "select 'a\nb;';",
    "select $$\n;$$;",
    "select (\n1);",
    "explain\ndelete from orders where id = 1;",
    "select id\nfrom orders\nlimit 1;",
  )

  in_scene(() => {
    seen = [Delivery.marked, :line_by_line].map(delivery => {
      user = User.start()
      _ = user.deliver("drop table orders;\n{rest}", delivery)
      _ = user.enter("no")
      _ = user.enter("\\held")
      user.enter("") + user.press("\u{4}")
    })

    expect seen[0].size > 1 and seen[1] == seen[0]
  })
}

// What the spec asks for each statement. None of them changes what the others count.
table Step | text: Str                                    | count: Str                        | phrase: Str {
  query    | "select 'delete from orders;' -- ;\n;"       | ""                                | ""
  small    | "update orders set total = 1\nwhere id < 4;" | "COUNT FROM orders WHERE id < 4;" | ""
  large    | "update orders /* where id = 1; */ set total = 2;" | "COUNT FROM orders;"        | "update 1200"
  unknown  | "vacuum \"a;b\";"                            | ""                                | "run in shop"
}

type Steps = List<(Step, Bool)> where it.size <= 5

test "a paste runs in order as far as the first refusal" (steps: Steps, is_marked: Bool)
    with scenarios {
  in_scene(() => {
    user = User.start()
    script = steps.map(((step, _)) => step.text).join("\n")
    var seen = user.deliver(script, if is_marked { :marked } else { :keys })
    var expected = List<Text>()
    for (step, approves) in steps {
      if step.count != "" { expected += [copy step.count, "CATALOG"] }
      if step.phrase != "" {
        expect seen == expected
        seen += user.enter(if approves { step.phrase } else { "no" })
        if not approves { break }
        if step.count != "" { expected += [copy step.count, "CATALOG"] }
      }

      for line in step.text.lines() { expected.push(line) }
    }

    expect seen + user.enter("") == expected
  })
}

// What a transaction may have in it. None of these is meant to end it.
table Inside  | text: Str {
  query       | "select 'commit';"
  mistake     | "select nope;"
  insertion   | "insert into orders (id) values (0);"
  small       | "update orders set total = 1 where id < 4;"
  large       | "update orders set total = 2;"
  cascade     | "delete from customers where id <= 2;"
  savepoint   | "savepoint a;"
  partly_back | "rollback to savepoint a;"
}

type Insides = List<Inside> where it.size <= 4

test "wherever a transaction is lost, nothing more reaches the console" (
  insides: Insides,
  commits: Bool,
  is_marked: Bool,
) with scenarios {
  set_time_limit(120s)
  in_scene(() => {
    ending = if commits { "commit;" } else { "rollback;" }
    script = "begin;\n{insides.map(inside => "{inside.text}\n").join("")}{ending}\nselect 1;"
    delivery: Delivery = if is_marked { :marked } else { :keys }
    (whole, _) = rehearse(script, delivery)
    expect whole.last_items(2) == [ending, "select 1;"]

    // These lines include our own counts and savepoints.
    for lost_at in 0..whole.size - 1 {
      (seen, screen) = rehearse(script, delivery, drop_after: lost_at)
      expect seen == whole[..=lost_at]
      warning = if lost_at == 0 { "didn't begin" } else { "is no longer open" }
      after = screen.cut_text("The transaction {warning}.\n").1 else ""
      expect after.starts_with("Not run.") == not script.contains(whole[lost_at])
      expect after.trim_prefix("Not run.\n").starts_with("Holding what came after it")
    }
  })
}

test "a lost transaction holds what was typed ahead" with scenarios {
  in_scene(() => {
    user = User.start()
    expect user.enter("begin; select 'slow'; select 1;") == ["begin;", "select 'slow';"]
    Wire.drop_after(0)
    expect user.enter("select 2;").is_empty()
    _ = tasks.sleep(1m)
    expect Wire.take_all() == ["select 1;"]
    expect user.screen().contains("no longer open.\nHolding what came after it: 1 statement.")
  })
}

test "a \\c that works ends a transaction, and the rest is held" with scenarios {
  in_scene(() => {
    user = User.start()
    switch = each("\\c shop", "\\c staging")
    expect user.paste("begin;\n{switch}\nselect 1;") == ["begin;", switch]
    expect user.screen().contains("no longer open.\nHolding what came after it: 1 statement.")
  })
}

test "a transaction that fails to begin holds the rest, even after an earlier one" with scenarios {
  in_scene(() => {
    user = User.start()
    _ = user.enter("begin; commit;")
    start = each("begin nonsense;", "START TRANSACTION nonsense;")
    expect user.paste("{start} select 1;") == [start]
    expect user.screen().contains("didn't begin.\nHolding what came after it: 1 statement.")
  })
}

test "wherever the connection is lost with no transaction, nothing more reaches the console" (
  insides: Insides,
  is_marked: Bool,
) with scenarios {
  set_time_limit(120s)
  in_scene(() => {
    script = "{insides.map(inside => "{inside.text}\n").join("")}select 'a\\b';\nselect 1;"
    delivery: Delivery = if is_marked { :marked } else { :keys }
    (whole, _) = rehearse(script, delivery)
    expect whole.last() == "select 1;"
    for lost_at in 0..whole.size - 1 {
      (seen, screen) = rehearse(script, delivery, drop_after: lost_at)
      expect seen == whole[..=lost_at]
      said = screen.cut_text("Attempting reset: Succeeded.\n").1 else ""
      verdict = if script.contains(whole[lost_at]) { "" } else { "Not run.\n" }
      expect said.contains("The connection was lost.\n{verdict}Holding what came after it")
      expect not said.contains("Held:")
    }
  })
}

test "a paste stops if it fails to switch databases" with scenarios {
  in_scene(() => {
    user = User.start()
    expect user.paste("\\c stagign\nselect 1;") == ["\\c stagign"]
    expect user.paste("\\c shop\nselect 1;") == ["\\c shop", "select 1;"]
    expect user.paste("\\c staging ann\nselect 1;") == ["\\c staging ann"]
    expect user.enter("coffee") == ["password coffee"]
  })
}

test "a \\c on the same line as \\held isn't skipped" with scenarios {
  in_scene(() => {
    user = User.start()
    expect user.paste("\\held \\c staging\nselect 1;").is_empty()
    expect user.enter("no").is_empty()
    expect user.screen().contains("Holding what came after it: 1 statement.")
  })
}

table Argument | text: Str {
  this         | "shop"
  other        | "staging"
  capitals     | "SHOP"
  user         | "bo"
  default      | "-"
  quoted       | "'bo'"
  quoted_name  | "\"bo\""
  joined       | "shop'_old'"
  variable     | ":host"
  settings     | "host=elsewhere"
  next_command | "\\x"
}

type Arguments = List<Argument> where it.size <= 3

// What may come before a \c on its line. The toy runs none of these, so it stays in shop.
table Lead | text: Str {
  nothing  | ""
  command  | "\\x "
  query    | "select 1 \\g "
  recall   | "\\held "
  quote    | "\\echo 'it\\'s' \"a\\\" \\\\ "
}

test "a paste only goes on after a \\c if it's sure to be where it meant to be" (
  lead: Lead,
  arguments: Arguments,
  is_long: Bool,
) with scenarios {
  in_scene(() => {
    user = User.start()
    name = if is_long { "connect" } else { "c" }
    switch = "{lead.text}\\{name}{arguments.map(argument => " \t{argument.text}").join("")}"
    seen = user.paste("{switch}\nselect 2;") + user.confirm_all()
    is_sure = user.screen().ends_with("staging=#") or (lead is :nothing and arguments == [:this])
    expect seen == if is_sure { [switch, "select 2;"] } else { [switch] }
    expect user.screen().contains("Holding what came after it: 1 statement.") == not is_sure
  })
}
