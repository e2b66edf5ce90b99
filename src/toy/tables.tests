import /src/samples { statement }

fn run(edit database: Database, text: Str) -> Text {
  database.execute(Phrase.of(statement(text))) catch e { e.message }
}

fn on_sample(text: Str) -> Text {
  var database = Database.sample(10)
  run(edit database, text)
}

test on_sample {
  "select * from customers where id > 1 limit 2;" => " id | name | country\n----+------+---------\n 2  | Bo   | DE\n 3  | Cleo | BR\n(2 rows)\n"
  "select count(*) from orders where status = 'paid';" => " count\n-------\n 20\n(1 row)\n"
  "select 1 + 1;"                                 => " ?column?\n----------\n 2\n(1 row)\n"
  "delete from orders where customer_id = 3;"     => "DELETE 6"
  "update customers set name = 'x';"              => "UPDATE 10"
  "insert into customers (id) values (11), (12);" => "INSERT 0 2"
  "insert into customers values (11);"            => "each row needs 3 values"
  "select * from nope;"                           => "relation \"nope\" does not exist"
  "select 1 limit -1;"                            => "LIMIT must be a number of rows"
  "vacuum;"                                       => "the toy console doesn't understand this, at or near \"vacuum\""
}

test "changes stay, and a failed one changes nothing" {
  var database = Database.sample(2)
  _ = run(edit database, "update customers set id = id + 10, country = id where id = 2;")
  expect run(edit database, "select id || country from customers;").contains(" 1US\n 122\n")

  before = copy database
  expect run(edit database, "update customers set id = id + 9223372036854775800;").contains("range")
  expect database == before

  expect run(edit database, "truncate orders;") == "TRUNCATE TABLE"
  expect run(edit database, "delete from orders;") == "DELETE 0"
  expect run(edit database, "drop table orders;") == "DROP TABLE"
  expect not database.describe().contains("orders")
}

fn orders_left(text: Str) -> Int {
  var database = Database.sample(10)
  _ = run(edit database, text)
  database.tables["orders"].rows.size
}

test orders_left {
  "delete from customers where id <= 2;" => 48
  "delete from customers where nope;"    => 60
  "truncate customers cascade;"          => 0
  "truncate customers;"                  => 60
}
