fn meaning(line: Str) -> (Text, Bool, Transaction)? {
  prompt = try parse(line)
  expect prompt.text() == line
  (prompt.database, prompt.is_ready(), prompt.transaction)
}

test meaning {
  "shop=# "        => ("shop", true, :idle)
  "shop=*> "       => ("shop", true, :active)
  "my-shop=!# "    => ("my-shop", true, :failed)
  "ann@db shop=> " => ("ann@db shop", true, :idle)
  "!?> "           => ("", true, :unknown)
  "shop-*# "       => ("shop", false, :active)
  "shop*# "        => ("shop", false, :idle)
  "shop**# "       => ("shop", false, :active)
  "shop'# "        => ("shop", false, :idle)
  "shop^# "        => none
  " shop=# "       => none
  "shop=#"         => none
  "sqlite> "       => none
  "    -> "        => none
  "-> "            => none
  ">> "            => none
  "root@db:~# "    => none
}

fn with_server(line: Str) -> (Text, Text)? {
  prompt = try parse(line.replace("|", separator))
  (prompt.text(), prompt.database)
}

test with_server {
  "|ann@db.example:5432|shop=*> " => ("ann@db.example:5432 shop=*> ", "shop")
  "| a b@[local]:5432|my shop=# " => (" a b@[local]:5432 my shop=# ", "my shop")
  "|@:|!?> "                      => ("!?> ", "")
  "|ann=> "                       => none
}

test asks_for_secret {
  "Password for user ann: " => true
  "ann@db's password: "     => true
  "Enter it again: "        => true
  "password=# "             => false
  " password: "             => false
}

test "each prompt that psql can print with a database is read as it was meant" {
  prompt = Prompt {
    database: "shop",
    mark: each('=', '@', '-', '\'', '"', '$', '(', '*'),
    transaction: each(Transaction.all),
    sign: each('>', '#'),
  }

  expect parse(prompt.text()) == prompt
}
