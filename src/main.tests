// Starting the program. The tests of whole sessions are in sessions/, by subject.

import tasks
import server/scenarios { run_command, start_command }
import ./sessions/rig { Delivery, Recording, User, Wire, fake_console, is_count, rehearse }

with Wire = Recording.new()

pub fn in_scene(scene: fn()) {
  scenarios.run(main, autostart: false, other_programs: name => fake_console(name), scene)
}

test "the toy console runs by itself" with scenarios {
  in_scene(() => {
    result = run_command("toy", input: "delete from\norders;\n\\q\nselect 1;\n")
    expect result.exit_code == 0 and result.stdout.ends_with("shop=# shop-# DELETE 1200\nshop=# ")
  })
}

test "with no terminal, no console is started" with scenarios {
  in_scene(() => {
    result = run_command("run psql", input: "delete from orders;\n")
    expect result.exit_code == 2 and result.stderr.contains("needs a terminal")
    expect Wire.take_all().is_empty()
  })
}

test "psql isn't started with a script to run" with scenarios {
  arguments = each(
    "-f fix.sql",
    "shop -c 'select 1'",
    "-Xf fix.sql",
    "-ffix.sql",
    "--file=fix.sql",
    "--comm 'select 1'",
  )
  in_scene(() => {
    process = start_command("run {each("psql", "bin/psql")} {arguments}", has_terminal: true)
    expect process.wait_for_exit(5s) == 2 and Wire.take_all().is_empty()
  })
}

test "a console starts if it only seems to have a script, or isn't psql" with scenarios {
  command = each(
    "psql -Ufred shop",
    "psql -dconfig",
    "psql --csv shop",
    "psql -F -c shop",
    "ssh -c aes128-ctr db psql",
    "my-psql -f",
  )
  in_scene(() => {
    expect User.start("run {command}").enter("select 1;") == ["select 1;"]
  })
}

// What a transaction may have in it. None of these is meant to end it.
table Inside  | text: Str {
  query       | "select 'commit';"
  mistake     | "select nope;"
  insertion   | "insert into orders (id) values (0);"
  small       | "update orders set total = 1 where id < 4;"
  large       | "update orders set total = 2;"
  cascade     | "delete from customers where id <= 2;"
  savepoint   | "savepoint a;"
  partly_back | "rollback to savepoint a;"
}

type Insides = List<Inside> where it.size <= 4

test "wherever a transaction is lost, nothing more reaches the console" (
  insides: Insides,
  commits: Bool,
  is_marked: Bool,
) with scenarios {
  set_time_limit(120s)
  in_scene(() => {
    ending = if commits { "commit;" } else { "rollback;" }
    script = "begin;\n{insides.map(inside => "{inside.text}\n").join("")}{ending}\nselect 1;"
    delivery: Delivery = if is_marked { :marked } else { :keys }
    (whole, _) = rehearse(script, delivery)
    expect whole.last_items(2) == [ending, "select 1;"]

    // These lines include our own counts and savepoints.
    for lost_at in 0..whole.size - 1 {
      (seen, screen) = rehearse(script, delivery, drop_after: lost_at)
      expect seen == whole[..=lost_at]
      warning = if lost_at == 0 { "didn't begin" } else { "is no longer open" }
      after = screen.cut_text("The transaction {warning}.\n").1 else ""
      expect after.starts_with("Not run.") == not script.contains(whole[lost_at])
      expect after.trim_prefix("Not run.\n").starts_with("Holding what came after it")
    }
  })
}

test "a lost transaction holds what was typed ahead" with scenarios {
  in_scene(() => {
    user = User.start()
    expect user.enter("begin; select 'slow'; select 1;") == ["begin;", "select 'slow';"]
    Wire.drop_after(0)
    expect user.enter("select 2;").is_empty()
    _ = tasks.sleep(1m)
    expect Wire.take_all() == ["select 1;"]
    expect user.screen().contains("no longer open.\nHolding what came after it: 1 statement.")
  })
}

test "a \\c that works ends a transaction, and the rest is held" with scenarios {
  in_scene(() => {
    user = User.start()
    switch = each("\\c shop", "\\c staging")
    expect user.paste("begin;\n{switch}\nselect 1;") == ["begin;", switch]
    expect user.screen().contains("no longer open.\nHolding what came after it: 1 statement.")
  })
}

test "a transaction that fails to begin holds the rest, even after an earlier one" with scenarios {
  in_scene(() => {
    user = User.start()
    _ = user.enter("begin; commit;")
    start = each("begin nonsense;", "START TRANSACTION nonsense;")
    expect user.paste("{start} select 1;") == [start]
    expect user.screen().contains("didn't begin.\nHolding what came after it: 1 statement.")
  })
}

test "wherever the connection is lost with no transaction, nothing more reaches the console" (
  insides: Insides,
  is_marked: Bool,
) with scenarios {
  set_time_limit(120s)
  in_scene(() => {
    script = "{insides.map(inside => "{inside.text}\n").join("")}select 'a\\b';\nselect 1;"
    delivery: Delivery = if is_marked { :marked } else { :keys }
    (whole, _) = rehearse(script, delivery)
    expect whole.last() == "select 1;"
    for lost_at in 0..whole.size - 1 {
      (seen, screen) = rehearse(script, delivery, drop_after: lost_at)
      expect seen == whole[..=lost_at]
      said = screen.cut_text("Attempting reset: Succeeded.\n").1 else ""
      verdict = if script.contains(whole[lost_at]) { "" } else { "Not run.\n" }
      expect said.contains("The connection was lost.\n{verdict}Holding what came after it")
      expect not said.contains("Held:")
    }
  })
}

test "a paste stops if it fails to switch databases" with scenarios {
  in_scene(() => {
    user = User.start()
    expect user.paste("\\c stagign\nselect 1;") == ["\\c stagign"]
    expect user.paste("\\c shop\nselect 1;") == ["\\c shop", "select 1;"]
    expect user.paste("\\c staging ann\nselect 1;") == ["\\c staging ann"]
    expect user.enter("coffee") == ["password coffee"]
  })
}

test "a \\c on the same line as \\held isn't skipped" with scenarios {
  in_scene(() => {
    user = User.start()
    expect user.paste("\\held \\c staging\nselect 1;").is_empty()
    expect user.enter("no").is_empty()
    expect user.screen().contains("Holding what came after it: 1 statement.")
  })
}

table Argument | text: Str {
  this         | "shop"
  other        | "staging"
  capitals     | "SHOP"
  user         | "bo"
  default      | "-"
  quoted       | "'bo'"
  quoted_name  | "\"bo\""
  joined       | "shop'_old'"
  variable     | ":host"
  settings     | "host=elsewhere"
  next_command | "\\x"
}

type Arguments = List<Argument> where it.size <= 3

// What may come before a \c on its line. The toy runs none of these, so it stays in shop.
table Lead | text: Str {
  nothing  | ""
  command  | "\\x "
  query    | "select 1 \\g "
  recall   | "\\held "
  quote    | "\\echo 'it\\'s' \"a\\\" \\\\ "
}

test "a paste only goes on after a \\c if it's sure to be where it meant to be" (
  lead: Lead,
  arguments: Arguments,
  is_long: Bool,
) with scenarios {
  in_scene(() => {
    user = User.start()
    name = if is_long { "connect" } else { "c" }
    switch = "{lead.text}\\{name}{arguments.map(argument => " \t{argument.text}").join("")}"
    seen = user.paste("{switch}\nselect 2;") + user.confirm_all()
    is_sure = user.screen().ends_with("staging=#") or (lead is :nothing and arguments == [:this])
    expect seen == if is_sure { [switch, "select 2;"] } else { [switch] }
    expect user.screen().contains("Holding what came after it: 1 statement.") == not is_sure
  })
}
