import tasks
import server/scenarios { run_command }
import ./rig { Recording, User, Wire, fake_console }

with Wire = Recording.new()

fn in_scene(scene: fn()) {
  scenarios.run(main, autostart: false, other_programs: name => fake_console(name), scene)
}

test "the toy console runs by itself" with scenarios {
  in_scene(() => {
    result = run_command("toy", input: "delete from\norders;\n\\q\nselect 1;\n")
    expect result.exit_code == 0 and result.stdout.ends_with("shop=# shop-# DELETE 1200\nshop=# ")
  })
}

test "with no terminal, no console is started" with scenarios {
  in_scene(() => {
    result = run_command("run psql", input: "delete from orders;\n")
    expect result.exit_code == 2 and result.stderr.contains("needs a terminal")
    expect Wire.take_all().is_empty()
  })
}

test "a statement is passed on whole, and the prompts are followed" with scenarios {
  in_scene(() => {
    user = User.start("run {each("psql", "ssh")} --any option")
    expect user.enter("\\c staging") == ["\\c staging"]
    expect user.enter("begin; select 'a;") == ["begin;"]
    expect user.enter("b' = ''").is_empty()
    expect user.enter(";") == ["select 'a;", "b' = ''", ";"]
    expect user.screen() == """
      shop=# \\c staging
      You are now connected to database "staging".
      staging=# begin; select 'a;
      BEGIN
      staging'*# b' = ''
      staging-*# ;
       ?column?
      ----------
       f
      (1 row)

      staging=*#
      """

    expect user.press("\u{4}") == ["\\q"] and user.process.exit_code() == 7
  })
}

test "Ctrl-C forgets an unfinished statement" with scenarios {
  in_scene(() => {
    user = User.start()
    expect user.press("delete from orders\rwhere\u{3}").is_empty()
    expect user.enter("select 1;") == ["select 1;"]
  })
}

test "keys wait while the console is busy" with scenarios {
  in_scene(() => {
    user = User.start()
    expect user.enter("select 'slow';") == ["select 'slow';"]
    expect user.enter("select 2;").is_empty()
    _ = tasks.sleep(1m)
    expect Wire.take_all() == ["select 2;"]
  })
}

test "a console that reads a quote differently is cleared" with scenarios {
  in_scene(() => {
    user = User.start()
    expect user.enter(`select 'a\'; select 2;`) == [`select 'a\';`, "^C"]
    expect user.screen().contains("The console didn't end the statement where we do.")
  })
}

test "nothing is typed at a prompt that isn't psql's" with scenarios {
  in_scene(() => {
    user = User.start("run sqlite3")
    expect user.enter("select 1;").is_empty()
    expect user.screen().starts_with("sqlite>\nThat isn't psql's usual prompt")
    expect user.press("\u{1c}").is_empty() and user.process.exit_code() == 131
  })
}

test "a small change runs once its count has been shown" with scenarios {
  in_scene(() => {
    user = User.start()
    deletion = "delete from orders where id <= 10;"
    expect user.enter(deletion) == ["COUNT FROM orders WHERE id <= 10;", deletion]
    expect user.screen().ends_with("10 rows of orders to be deleted in shop.\nDELETE 10\nshop=#")
  })
}

test "a large change waits for its exact phrase" with scenarios {
  in_scene(() => {
    user = User.start()
    update = "update orders set total = 0 where id <= 11;"
    expect user.enter(update) == ["COUNT FROM orders WHERE id <= 11;"]
    expect user.screen() == """
      shop=# {update}
      Held: {update}
      11 rows of orders to be updated in shop.
      That's over the limit of 10.
      No transaction is open, so this can't be undone.
      Type "update 11" to run it, or "no":
      """

    for wrong in ["", "y", "yes", "update", "update 1", "update 111", "delete 11"] {
      expect user.enter(wrong).is_empty()
    }

    expect user.enter("update 11") == [update]
  })
}

table Sweeping | options: Str  | text: Str                                     | phrase: Str {
  no_where     | "--limit 999" | "delete from customers;"                      | "delete 200"
  truncation   | "--limit 999" | "truncate customers;"                         | "truncate 200"
  over_limit   | "--limit 0"   | "delete from orders where id = 1;"            | "delete 1"
  insertion    | "--limit 1"   | "insert into orders (id) values (1), (2);"    | "insert 2"
  unknown_call | ""            | "update orders set total = f() where id = 1;" | "update 1"
  uncounted    | ""            | "delete from orders where nope = 1;"          | "run in shop"
  unrecognized | ""            | "drop table orders;"                          | "run in shop"
}

test "a sweeping change runs if it's confirmed, and never if it's refused" with scenarios {
  sweeping = each(Sweeping.all)
  in_scene(() => {
    user = User.start("{sweeping.options} run psql")
    for refusal in ["no\r", "\u{3}", "\u{4}"] {
      expect user.enter(sweeping.text).all(line => line.starts_with("COUNT"))
      expect user.press(refusal).is_empty() and user.screen().ends_with("Not run.\nshop=#")
    }

    _ = user.enter(sweeping.text)
    expect user.enter(sweeping.phrase) == [sweeping.text]
  })
}

test "a phrase that's pasted or typed ahead isn't a confirmation" with scenarios {
  in_scene(() => {
    user = User.start()
    expect user.enter("drop table orders;\rrun in shop").is_empty()
    expect user.paste("run in shop").is_empty()
    expect user.enter("no").is_empty()
  })
}

test "a function that the user trusts needs no confirmation" with scenarios {
  in_scene(() => {
    expect User.start("--trust Report run psql").enter("select report();") == ["select report();"]
  })
}

test "what can't be typed safely is never typed" with scenarios {
  in_scene(() => {
    user = User.start()
    expect user.paste(each("select '\u{15}drop table orders; --';", "\\e")).is_empty()
    expect user.screen().ends_with("Not run.\nshop=#")
  })
}

test "a count that fails leaves the transaction as it was" with scenarios {
  in_scene(() => {
    user = User.start()
    _ = user.enter("begin;")
    expect user.enter("delete from orders where nope;") == [
      "SAVEPOINT second_thoughts;",
      "COUNT FROM orders WHERE nope;",
      "ROLLBACK TO SAVEPOINT second_thoughts;",
      "RELEASE SAVEPOINT second_thoughts;",
    ]

    expect user.screen().contains("column \"nope\" does not exist")
    expect user.screen().contains("A transaction is open")
    expect user.enter("no").is_empty() and user.screen().ends_with("shop=*#")
  })
}

test "Ctrl-C during a count refuses the change, and keeps the transaction" with scenarios {
  in_scene(() => {
    user = User.start()
    _ = user.enter("begin; delete from orders where status = 'slow';")
    expect user.press("\u{3}")
      == ["^C", "ROLLBACK TO SAVEPOINT second_thoughts;", "RELEASE SAVEPOINT second_thoughts;"]
    expect user.screen().contains("Not run.") and user.screen().ends_with("shop=*#")
  })
}
