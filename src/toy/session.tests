fn transcript(lines: [Str]) -> Text {
  var session = Session.new(), text = ""
  for line in lines {
    text.add("{session.prompt()}{line}\n")
    text.add(session.enter(line))
  }

  text + session.prompt()
}

test "the prompt follows the database, the transaction and the unfinished statement" {
  expect transcript(["\\c staging", "begin; update customers", "set name = 'a;", "b';", "oops;"])
    == """
      shop=# \\c staging
      You are now connected to database "staging".
      staging=# begin; update customers
      BEGIN
      staging-*# set name = 'a;
      staging'*# b';
      UPDATE 3
      staging=*# oops;
      ERROR:  the toy console doesn't understand this, at or near "oops"
      staging=!#\u{20}
      """
}

fn orders_left_after(line: Str) -> Text {
  var session = Session.new()
  _ = session.enter("begin; delete from orders where id > 100;")
  _ = session.enter(line)
  session.enter("delete from orders;").trim()
}

test orders_left_after {
  "commit;"                                => "DELETE 100"
  "rollback;"                              => "DELETE 1200"
  "\\c shop"                               => "DELETE 1200"
  "oops; commit;"                          => "DELETE 1200"
  "savepoint a; truncate orders; oops; rollback to savepoint a; release a;" => "DELETE 100"
  "savepoint a; release a; rollback to a;" => "ERROR:  current transaction is aborted, commands ignored until end of transaction block"
}
