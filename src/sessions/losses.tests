// A paste stops when its connection or its transaction is lost.

import tasks
import server/scenarios
import /src/main { in_scene }
import ./rig { Delivery, Recording, User, Wire, rehearse }

with Wire = Recording.new()

// What a transaction may have in it. None of these is meant to end it.
table Inside  | text: Str {
  query       | "select 'commit';"
  mistake     | "select nope;"
  insertion   | "insert into orders (id) values (0);"
  small       | "update orders set total = 1 where id < 4;"
  large       | "update orders set total = 2;"
  cascade     | "delete from customers where id <= 2;"
  savepoint   | "savepoint a;"
  partly_back | "rollback to savepoint a;"
}

type Insides = List<Inside> where it.size <= 4

test "wherever a transaction is lost, nothing more reaches the console" (
  insides: Insides,
  commits: Bool,
  is_marked: Bool,
) with scenarios {
  set_time_limit(120s)
  in_scene(() => {
    ending = if commits { "commit;" } else { "rollback;" }
    script = "begin;\n{insides.map(inside => "{inside.text}\n").join("")}{ending}\nselect 1;"
    delivery: Delivery = if is_marked { :marked } else { :keys }
    (whole, _) = rehearse(script, delivery)
    expect whole.last_items(2) == [ending, "select 1;"]

    // These lines include our own counts and savepoints.
    for lost_at in 0..whole.size - 1 {
      (seen, screen) = rehearse(script, delivery, drop_after: lost_at)
      expect seen == whole[..=lost_at]
      warning = if lost_at == 0 { "didn't begin" } else { "is no longer open" }
      after = screen.cut_text("The transaction {warning}.\n").1 else ""
      expect after.starts_with("Not run.") == not script.contains(whole[lost_at])
      expect after.trim_prefix("Not run.\n").starts_with("Holding what came after it")
    }
  })
}

test "a lost transaction holds what was typed ahead" with scenarios {
  in_scene(() => {
    user = User.start()
    expect user.enter("begin; select 'slow'; select 1;") == ["begin;", "select 'slow';"]
    Wire.drop_after(0)
    expect user.enter("select 2;").is_empty()
    _ = tasks.sleep(1m)
    expect Wire.take_all() == ["select 1;"]
    expect user.screen().contains("no longer open.\nHolding what came after it: 1 statement.")
  })
}

test "a \\c that works ends a transaction, and the rest is held" with scenarios {
  in_scene(() => {
    user = User.start()
    switch = each("\\c shop", "\\c staging")
    expect user.paste("begin;\n{switch}\nselect 1;") == ["begin;", switch]
    expect user.screen().contains("no longer open.\nHolding what came after it: 1 statement.")
  })
}

test "a transaction that fails to begin holds the rest, even after an earlier one" with scenarios {
  in_scene(() => {
    user = User.start()
    _ = user.enter("begin; commit;")
    start = each("begin nonsense;", "START TRANSACTION nonsense;")
    expect user.paste("{start} select 1;") == [start]
    expect user.screen().contains("didn't begin.\nHolding what came after it: 1 statement.")
  })
}

test "wherever the connection is lost with no transaction, nothing more reaches the console" (
  insides: Insides,
  is_marked: Bool,
) with scenarios {
  set_time_limit(120s)
  in_scene(() => {
    script = "{insides.map(inside => "{inside.text}\n").join("")}select 'a\\b';\nselect 1;"
    delivery: Delivery = if is_marked { :marked } else { :keys }
    (whole, _) = rehearse(script, delivery)
    expect whole.last() == "select 1;"
    for lost_at in 0..whole.size - 1 {
      (seen, screen) = rehearse(script, delivery, drop_after: lost_at)
      expect seen == whole[..=lost_at]
      said = screen.cut_text("Attempting reset: Succeeded.\n").1 else ""
      verdict = if script.contains(whole[lost_at]) { "" } else { "Not run.\n" }
      expect said.contains("The connection was lost.\n{verdict}Holding what came after it")
      expect not said.contains("Held:")
    }
  })
}
