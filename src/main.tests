import tasks
import server/scenarios { run_command }
import ./rig { Recording, User, Wire, fake_console }

with Wire = Recording.new()

fn in_scene(scene: fn()) {
  scenarios.run(main, autostart: false, other_programs: name => fake_console(name), scene)
}

test "the toy console runs by itself" with scenarios {
  in_scene(() => {
    result = run_command("toy", input: "delete from\norders;\n\\q\nselect 1;\n")
    expect result.exit_code == 0 and result.stdout.ends_with("shop=# shop-# DELETE 1200\nshop=# ")
  })
}

test "with no terminal, no console is started" with scenarios {
  in_scene(() => {
    result = run_command("run psql", input: "delete from orders;\n")
    expect result.exit_code == 2 and result.stderr.contains("needs a terminal")
    expect Wire.take_all().is_empty()
  })
}

test "a statement is passed on whole, and the prompts are followed" with scenarios {
  in_scene(() => {
    user = User.start("run {each("psql", "ssh")} --any option")
    expect user.enter("\\c staging") == ["\\c staging"]
    expect user.enter("begin; select 'a;") == ["begin;"]
    expect user.enter("b' = ''").is_empty()
    expect user.enter(";") == ["select 'a;", "b' = ''", ";"]
    expect user.screen() == """
      shop=# \\c staging
      You are now connected to database "staging".
      staging=# begin; select 'a;
      BEGIN
      staging'*# b' = ''
      staging-*# ;
       ?column?
      ----------
       f
      (1 row)

      staging=*#
      """

    expect user.press("\u{4}") == ["\\q"] and user.process.exit_code() == 7
  })
}

test "Ctrl-C forgets an unfinished statement" with scenarios {
  in_scene(() => {
    user = User.start()
    expect user.press("delete from orders\rwhere\u{3}").is_empty()
    expect user.enter("select 1;") == ["select 1;"]
  })
}

test "keys wait while the console is busy" with scenarios {
  in_scene(() => {
    user = User.start()
    expect user.enter("select 'slow';") == ["select 'slow';"]
    expect user.enter("select 2;").is_empty()
    _ = tasks.sleep(1m)
    expect Wire.take_all() == ["select 2;"]
  })
}

test "a console that reads a quote differently is cleared" with scenarios {
  in_scene(() => {
    user = User.start()
    expect user.enter(`select 'a\'; select 2;`) == [`select 'a\';`, "^C"]
    expect user.screen().contains("The console didn't end the statement where we do.")
  })
}

test "nothing is typed at a prompt that isn't psql's" with scenarios {
  in_scene(() => {
    user = User.start("run sqlite3")
    expect user.enter("select 1;").is_empty()
    expect user.screen().starts_with("sqlite>\nThat isn't psql's usual prompt")
    expect user.press("\u{1c}").is_empty() and user.process.exit_code() == 131
  })
}
