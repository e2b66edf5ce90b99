// Counting a change, and counting it again once it's confirmed.

import tasks
import server/scenarios
import /src/main { in_scene }
import ./rig { Recording, User, Wire }

with Wire = Recording.new()

test "a small change runs once its count has been shown" with scenarios {
  in_scene(() => {
    user = User.start()
    deletion = "delete from orders where id <= 10;"
    expect user.enter(deletion) == ["COUNT FROM orders WHERE id <= 10;", "CATALOG", deletion]
    expect user.screen().ends_with("10 rows of orders to be deleted in shop.\nDELETE 10\nshop=#")
  })
}

test "a change doesn't run if many more rows came to match during its question" with scenarios {
  in_scene(() => {
    user = User.start()
    Wire.meanwhile("update orders set total = 0 where id <= 33;")
    _ = user.enter("delete from orders where total = 0;")
    Wire.meanwhile("update orders set total = 0 where id <= 96;")
    expect user.enter("delete 33") == ["COUNT FROM orders WHERE total = 0;", "CATALOG"]
    expect user.screen().ends_with("""
      Type "delete 33" to run it, or "no": delete 33
      Held: delete from orders where total = 0;
      The count has grown from 33 to 96.
      No transaction is open, so this can't be undone.
      Type "delete 96 or more" to run it, or "no":
      """)
  })
}

test "a confirmed change runs at once only if its count has grown by no more than the limit"
    with scenarios {
  (verb, change) = each(
    ("delete", "delete from customers where id > 0;"),
    ("update", "update customers set name = 'x';"),
    ("truncate", "truncate customers;"),
  )

  limit = each(0, 10)
  growth = each(-200, -1, 0, limit, limit + 1, 50)
  in_scene(() => {
    user = User.start("--limit {limit} run psql")
    Wire.meanwhile("truncate orders;")
    _ = user.paste("{each("", "begin; ")}{change} select 1;")
    rows = 200 + growth
    Wire.meanwhile("delete from customers where id > {rows};")
    Wire.meanwhile("insert into customers (id) values (1);".repeat(max(growth, 0)))
    var seen = user.enter("{verb} 200")
    expect seen.count(line => line.starts_with("COUNT")) == 1
    expect user.screen().contains("The count is now {rows}.") == (growth != 0 and growth <= limit)
    if growth > limit {
      expect not seen.has(change)
      expect user.screen().contains("The count has grown from 200 to {rows}.")
      expect user.enter("{verb} {rows}").is_empty()
      seen = user.enter("{verb} {rows} or more")
      expect seen.size == 2
    }

    expect seen.last_items(2) == [change, "select 1;"]
  })
}

test "a count that fails leaves the transaction as it was" with scenarios {
  in_scene(() => {
    user = User.start()
    _ = user.enter("begin;")
    expect user.enter("delete from orders where nope;") == [
      "SAVEPOINT second_thoughts;",
      "COUNT FROM orders WHERE nope;",
      "ROLLBACK TO SAVEPOINT second_thoughts;",
      "RELEASE SAVEPOINT second_thoughts;",
    ]

    expect user.screen().contains("column \"nope\" does not exist")
    expect user.screen().contains("A transaction is open")
    expect user.enter("no").is_empty() and user.screen().ends_with("shop=*#")
  })
}

test "Ctrl-C during a count refuses the change, and keeps the transaction" with scenarios {
  in_scene(() => {
    user = User.start()
    _ = user.enter("begin; delete from orders where status = 'slow';")
    expect user.press("\u{3}")
      == ["^C", "ROLLBACK TO SAVEPOINT second_thoughts;", "RELEASE SAVEPOINT second_thoughts;"]
    expect user.screen().contains("Not run.") and user.screen().ends_with("shop=*#")
  })
}

test "Ctrl-C during the second count refuses the change, and holds the rest" with scenarios {
  in_scene(() => {
    user = User.start()
    _ = user.enter("delete from orders where status <> 'slow'; select 1;")
    _ = tasks.sleep(1m)
    _ = Wire.take_all()
    expect user.enter("delete 1200") == ["COUNT FROM orders WHERE status <> 'slow';"]
    expect user.press("\u{3}") == ["^C"]
    expect user.screen().contains("Not run.\nHolding what came after it: 1 statement.")
  })
}

test "deleting the toy's customers counts their orders, and takes them too" with scenarios {
  in_scene(() => {
    user = User.start()
    deletion = "delete from customers where id <= 2;"
    count: List<Text> = ["COUNT FROM customers WHERE id <= 2;", "CATALOG", "FURTHER"]
    expect user.enter(deletion) == count
    expect user.screen().ends_with("""
      2 rows of customers to be deleted in shop.
      Also 12 rows of orders to be deleted.
      14 rows in all.
      That's over the limit of 10.
      No transaction is open, so this can't be undone.
      Type "delete 14" to run it, or "no":
      """)

    expect user.enter("delete 2").is_empty()
    expect user.enter("delete 14") == count + [deletion]
    _ = user.enter("select count(*) from orders; delete from customers where id = 3;")
    expect user.screen().contains(" 1188\n")
      and user.screen().ends_with("7 rows in all.\nDELETE 1\nshop=#")
    Wire.meanwhile("drop table orders;")
    _ = user.enter("delete from customers where id = 4;")
    expect user.screen().ends_with("to be deleted in shop.\nDELETE 1\nshop=#")
  })
}

test "Ctrl-C during a count's later queries refuses the change, and keeps the transaction"
    with scenarios {
  query = each("CATALOG", "FURTHER")
  in_scene(() => {
    user = User.start()
    Wire.slow_down("{query.lower_ascii()}_")
    expect user.enter("begin; delete from customers where id = 1; commit;").last() == query
    expect user.press("\u{3}")
      == ["^C", "ROLLBACK TO SAVEPOINT second_thoughts;", "RELEASE SAVEPOINT second_thoughts;"]
    expect user.screen().contains("Not run.\nHolding") and user.screen().ends_with("shop=*#")
    expect not user.screen().contains("Type")
  })
}
