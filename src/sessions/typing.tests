// How statements and passwords are typed at the console, and what's never typed.

import tasks
import server/scenarios
import /src/main { in_scene }
import ./rig { Recording, User, Wire, is_count }

with Wire = Recording.new()

fn in_latin_1(text: Str) -> List<u8> { text.bytes.replace("é", [0xe9]) }

test "a statement is passed on whole, and the prompts are followed" with scenarios {
  in_scene(() => {
    user = User.start("run {each("psql", "ssh")} --any option")
    expect user.enter("\\c staging") == ["\\c staging"]
    expect user.enter("begin; select 'a;") == ["begin;"]
    expect user.enter("b' = ''").is_empty()
    expect user.enter(";") == ["select 'a;", "b' = ''", ";"]
    expect user.screen() == """
      shop=# \\c staging
      You are now connected to database "staging".
      staging=# begin; select 'a;
      BEGIN
      staging'*# b' = ''
      staging-*# ;
       ?column?
      ----------
       f
      (1 row)

      staging=*#
      """

    expect user.press("\u{4}") == ["\\q"] and user.process.exit_code() == 7
  })
}

test "Ctrl-C forgets an unfinished statement" with scenarios {
  in_scene(() => {
    user = User.start()
    expect user.press("delete from orders\rwhere\u{3}").is_empty()
    expect user.enter("select 1;") == ["select 1;"]
  })
}

test "keys wait while the console is busy" with scenarios {
  in_scene(() => {
    user = User.start()
    expect user.enter("select 'slow';") == ["select 'slow';"]
    expect user.enter("select 2;").is_empty()
    _ = tasks.sleep(1m)
    expect Wire.take_all() == ["select 2;"]
  })
}

test "a console that reads a quote differently is cleared" with scenarios {
  in_scene(() => {
    user = User.start()
    expect user.enter(`select 'a\'; select 2;`) == ["SHOW", `select 'a\';`, "^C"]
    expect user.screen().contains("The console didn't end the statement where we do.")
  })
}

test "what can't be typed safely is never typed" with scenarios {
  in_scene(() => {
    user = User.start()
    expect user.paste(each("select '\u{15}drop table orders; --';", "\\e")).is_empty()
    expect user.screen().ends_with("Not run.\nshop=#")
  })
}

test "a statement in Latin-1 is refused, and the same in UTF-8 runs" with scenarios {
  update = "update orders set status = 'José' where id = 3;"
  deletion = "delete from orders where status = 'café';"
  (open, close) = each(("", ""), ("\u{1b}[200~", "\u{1b}[201~"))
  keys = "{open}select 1; {update} {deletion}{close}\r"
  refusal = "This has text that isn't UTF-8.\nNot run.\n"
  in_scene(() => {
    user = User.start()
    expect user.press(in_latin_1(keys)) == ["select 1;"]
    expect user.screen().contains("{refusal}Holding what came after it: 1 statement.")
    expect user.enter("\\held").is_empty() and user.enter("").is_empty()
    expect user.screen().ends_with("'caf\u{fffd}';\n{refusal}shop=#")
    expect user.press(keys).filter(line => not is_count(line)) == ["select 1;", update, deletion]
  })
}

test "a byte that isn't UTF-8 stays with the text that was typed ahead" with scenarios {
  in_scene(() => {
    user = User.start()
    _ = user.press(in_latin_1("drop table orders;\rselect 'café"))
    _ = user.press("\u{3}")
    expect user.enter("\\held").is_empty() and user.screen().ends_with("shop=# select 'caf\u{fffd}")
  })
}

test "a password that isn't UTF-8 isn't typed" with scenarios {
  in_scene(() => {
    user = User.start()
    _ = user.enter("\\c staging ann")
    expect user.press(in_latin_1("thé\r")) == ["password \u{3}"]
    expect user.screen().contains("This has text that isn't UTF-8.")
  })
}

test "a password is asked for afresh, and isn't shown" with scenarios {
  in_scene(() => {
    user = User.start()
    expect user.enter("\\c staging ann\rselect 1;") == ["\\c staging ann"]
    expect user.screen().ends_with("Password for user ann:")
    expect (if each(true, false) { user.paste("tea") } else { user.enter("tea") })
      == ["password tea", "select 1;"]
    expect not user.process.terminal_output().contains("tea")
  })
}

test "a password isn't typed once the console has stopped asking" with scenarios {
  in_scene(() => {
    user = User.start()
    _ = user.enter("\\c staging ann")
    _ = tasks.sleep(2m)
    expect user.enter("drop table orders;").is_empty()
  })
}
