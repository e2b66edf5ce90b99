// What needs confirmation, and what can give it.

import tasks
import server/scenarios
import /src/main { in_scene }
import ./rig { Delivery, Recording, User, Wire, is_count }

with Wire = Recording.new()

table Sweeping | options: Str   | text: Str                                     | phrase: Str {
  no_where     | "--limit 9999" | "delete from customers;"                      | "delete 1400"
  truncation   | "--limit 999"  | "truncate customers;"                         | "truncate 200"
  over_limit   | "--limit 0"    | "delete from orders where id = 1;"            | "delete 1"
  cascade      | "--limit 6"    | "delete from customers where id = 1;"         | "delete 7"
  insertion    | "--limit 1"    | "insert into orders (id) values (1), (2);"    | "insert 2"
  unknown_call | ""             | "update orders set total = f() where id = 1;" | "update 1"
  uncounted    | ""             | "delete from orders where nope = 1;"          | "run in shop"
  unrecognized | ""             | "drop table orders;"                          | "run in shop"
}

// Checks that the question is still waiting, and that its phrase works if it's typed now.
fn User.expect_unanswered(self, statement: Str, phrase: Str) {
  _ = tasks.sleep(3m)
  expect not Wire.take_all().has(statement)
  expect @screen().ends_with("Type \"{phrase}\" to run it, or \"no\":")
  seen = @enter(phrase)
  _ = tasks.sleep(1m)  // The second count may be slow.
  expect (seen + @press("")).first_where(line => not is_count(line)) == statement
}

type GapMs = Int where 0 <= it <= 280
type Gaps = List<GapMs> where it.size >= 1

test "a large change waits for its exact phrase" with scenarios {
  in_scene(() => {
    user = User.start()
    update = "update orders set total = 0 where id <= 11;"
    expect user.enter(update) == ["COUNT FROM orders WHERE id <= 11;", "CATALOG"]
    expect user.screen() == """
      shop=# {update}
      Held: {update}
      11 rows of orders to be updated in shop.
      That's over the limit of 10.
      No transaction is open, so this can't be undone.
      Type "update 11" to run it, or "no":
      """

    for wrong in ["", "y", "yes", "update", "update 1", "update 111", "delete 11"] {
      expect user.enter(wrong).is_empty()
    }

    expect user.enter("update 11") == ["COUNT FROM orders WHERE id <= 11;", "CATALOG", update]
  })
}

test "a sweeping change runs if it's confirmed, and never if it's refused" with scenarios {
  sweeping = each(Sweeping.all)
  in_scene(() => {
    user = User.start("{sweeping.options} run psql")
    for refusal in ["no\r", "\u{3}", "\u{4}"] {
      expect user.enter(sweeping.text).all(line => is_count(line))
      expect user.press(refusal).is_empty() and user.screen().ends_with("Not run.\nshop=#")
    }

    counts = user.enter(sweeping.text)
    recounts: List<Text> = if sweeping is :uncounted { [] } else { counts }
    expect user.enter(sweeping.phrase) == recounts + [sweeping.text]
  })
}

test "an INSERT whose values can give several rows is unrecognized" with scenarios {
  insertion = each(
    "insert into log values (generate_series(1, 1000000), 'x');",
    "insert into log (n) values (1 + pg_catalog.UNNEST(array[1, 2]));",
  )

  in_scene(() => {
    user = User.start()
    expect user.enter(insertion).is_empty()
    expect user.screen().contains("its rows can't be counted")
    expect user.screen().ends_with(`Type "run in shop" to run it, or "no":`)
    expect user.enter("no").is_empty()
    expect user.enter(insertion).is_empty()
    expect user.enter("run in shop") == [insertion]
  })
}

test "other statements that mention such a function need no confirmation" with scenarios {
  in_scene(() => {
    user = User.start()
    insertion = "insert into log values (1, lower('generate_series(1, 99)') || now());"
    query = "select * from generate_series(1, 99);"
    expect user.enter("{insertion} {query}") == [insertion, query]

    rows = "orders WHERE id in (select generate_series(11, 13));"
    expect user.enter("delete from {rows}")
      == ["COUNT FROM {rows}", "CATALOG", "delete from {rows}"]
    expect user.screen().ends_with("3 rows of orders to be deleted in shop.\nDELETE 3\nshop=#")
  })
}

test "a function that the user trusts needs no confirmation" with scenarios {
  in_scene(() => {
    expect User.start("--trust Report run psql").enter("select report();") == ["select report();"]
  })
}

test "a phrase that's pasted or typed ahead isn't a confirmation" with scenarios {
  in_scene(() => {
    user = User.start()
    expect user.enter("drop table orders;\rrun in shop").is_empty()
    expect user.paste("run in shop").is_empty()
    expect user.enter("no").is_empty()
  })
}

test "a phrase that follows its statement with only short gaps isn't a confirmation" (gaps: Gaps)
    with scenarios {
  in_scene(() => {
    user = User.start()
    user.process.type_text("drop table orders;\r")
    for at, char in "run in shop\rrun in shop\r".char_list() {
      _ = tasks.sleep(Duration.from_ms(gaps[at % gaps.size]))
      user.process.type_text("{char}")
    }

    user.expect_unanswered("drop table orders;", "run in shop")
  })
}

test "a phrase that's sent while the console is busy isn't a confirmation" with scenarios {
  (earlier, held, phrase) = each(
    ("select 'slow';", "drop table orders;", "run in shop"),
    ("", "delete from orders where status <> 'slow';", "delete 1200"),
  )

  in_scene(() => {
    user = User.start()
    _ = user.enter(earlier + held)
    expect user.deliver(phrase, each(Delivery.all)).is_empty()
    user.expect_unanswered(held, phrase)
  })
}

test "a phrase that's begun before the question can't be finished after it" with scenarios {
  (phrase, cut) = ("run in shop", each(1, 10, 11))

  // A marked paste may stall for any time.
  (open, close) = each(("", ""), ("\u{1b}[200~", "\u{1b}[201~"))
  in_scene(() => {
    user = User.start()
    expect user.press("drop table orders;\r{open}{phrase[..cut]}").is_empty()
    expect user.enter("{phrase[cut..]}{close}").is_empty()
    user.expect_unanswered("drop table orders;", phrase)
  })
}

test "each question needs an answer of its own" with scenarios {
  in_scene(() => {
    user = User.start()
    _ = user.enter("drop table orders; drop table customers;")

    // The up arrow doesn't bring back an earlier answer.
    again = each("run in shop\r", "\u{1b}[A\r")
    expect user.press("run in shop\r{again}") == ["drop table orders;"]
    expect user.press("\u{1b}[A\r").is_empty()
    user.expect_unanswered("drop table customers;", "run in shop")
  })
}
