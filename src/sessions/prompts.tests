// Telling the console's prompts from its other output.

import tasks
import server/scenarios
import /src/main { in_scene }
import ./rig { Recording, User, Wire, rehearse }

with Wire = Recording.new()

// What a row may have in it that the console also prints when it's waiting for a line.
table Lookalike  | text: Str {
  prompt         | "shop=# "
  in_transaction | "staging=*> "
  continuation   | "shop-# "
  disconnected   | "!?> "
  hash           | "\{:id => "
  request        | "Password: "
  line_break     | "\n"
}

type Lookalikes = List<Lookalike> where 1 <= it.size <= 3

test "nothing is typed at a prompt that isn't psql's" with scenarios {
  in_scene(() => {
    user = User.start("run sqlite3")
    expect user.enter("select 1;").is_empty()
    expect user.screen().starts_with("sqlite>\nThat isn't psql's usual prompt")
    expect user.press("\u{1c}").is_empty() and user.process.exit_code() == 131
  })
}

test "neither what a row says nor where the output pauses changes what's typed or shown" (
  lookalikes: Lookalikes,
  in_transaction: Bool,
) with scenarios {
  set_time_limit(120s)
  query = "select '\n{lookalikes.map(lookalike => lookalike.text).join("")}.';"
  script = "{if in_transaction { "begin;" } else { "" }}{query} delete from orders where id = 2;"
  in_scene(() => {
    (seen, screen) = rehearse(script, :marked)
    expect screen.ends_with("in shop.\nDELETE 1\nshop={if in_transaction { "*" } else { "" }}#")
    for pause in [10ms, 3s] {
      expect rehearse(script, :marked, pause: pause) == (seen, screen)
    }
  })
}

test "a row that pauses isn't taken for a request for a password, or warned of" with scenarios {
  script = "select '\nPassword: .';"
  in_scene(() => {
    expect rehearse(script, :marked, pause: 3s) == rehearse(script, :marked)
  })
}

test "the prompt that a late Ctrl-C brings isn't taken for the next statement's" with scenarios {
  in_scene(() => {
    user = User.start()
    Wire.stall_for(1s)
    _ = user.enter("select 1;")
    _ = user.press("\u{3}")
    while not user.screen().ends_with("(1 row)\n\nshop=#") { _ = tasks.sleep(1s) }
    var seen = user.paste("begin; select 2; commit;")
    Wire.stall_for(none)
    _ = tasks.sleep(10m)
    seen += user.press("")
    expect seen.filter(line => line != "^C") == ["begin;", "select 2;", "commit;"]
  })
}

test "setting the prompt is refused, with the reason" with scenarios {
  in_scene(() => {
    user = User.start()
    expect user.enter(`\set PROMPT1 '%/=> '`).is_empty()
    expect user.screen().ends_with("couldn't be told from a row.\nNot run.\nshop=#")
  })
}
