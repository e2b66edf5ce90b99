#!/usr/bin/env python3
"""Guards a real psql, and checks exactly which queries reach its server."""

import re
from harness import CTRL_D, Server, User, start

SETUP = """
create table orders as with recursive n(id) as (select 1 union all select id + 1 from n where id < 500)
  select id, id % 50 as customer, 'new' as note from n;
create table flags as select customer from orders where customer < 3;
"""


def run_one_more_and_quit(user):
    user.press("select 'all ' || 'done';\n")
    user.see("all done", "shop=>")
    user.quit(CTRL_D)


def check_exact_text(*options, **variables):
    server, user = start(*options, setup=SETUP, variables=variables)
    statements = [
        "select 'a\tb;\n\n é 世界', \"x;\" /* ; /* ' */\n */\nfrom\torders;",
        "select $f$ ; delete from orders; $$\n$f$, E'\\'; delete from orders; ', 'C:\\';",
        "select 1 +\n~~ 2, '\n~.';",
        "select '" + "é\t-" * 4000 + "';",
    ]
    user.paste(" ".join(statements))
    run_one_more_and_quit(user)
    assert server.take_queries()[:-1] == [statements[0], "SHOW standard_conforming_strings ", *statements[1:]]


# With and without a line editor, and in a locale that has no accents.
check_exact_text()
check_exact_text("--no-readline")
check_exact_text(LC_ALL="C")

# The count matches what the change then does, in each of psql's output formats.
server, user = start(setup=SETUP, relay_options=["--trust", "pg_sleep"])
user.press("begin;\n")
for change, rows, output_format in [
    ("delete from orders as o where o.id > 480 -- or true\n and note <> 'where;';", 20, "aligned"),
    ("update orders set note = 'x' from flags where flags.customer = orders.customer;", 29, "csv"),
    ("with old as (select 30 as id) delete from orders where id <= (select id from old);", 30, "html"),
    ("update orders set note = (select 'y' from flags where customer = 1);", 450, "unaligned"),
]:
    user.press(f"\\pset format {output_format}\n\\x\n{change}\n")
    user.see(f"{rows} rows of orders", "A transaction is open")
    user.answer(f"{re.search('delete|update', change)[0]} {rows}\n")
    ending = "</p>" if output_format == "html" else "\n"
    user.see(f"{change.split()[0].upper()} {rows}{ending}", "shop=*>")

# Nothing of a refused statement or of what follows it gets through.
server.take_queries()
user.paste("delete from orders where nope;\ncommit;")
user.see("no such column", "couldn't be counted")
user.answer("no\n")
user.see("Holding", "shop=*>")
SAVED_COUNT = ["SAVEPOINT second_thoughts;", "ROLLBACK TO SAVEPOINT second_thoughts;", "RELEASE SAVEPOINT second_thoughts;"]
assert server.take_queries() == [SAVED_COUNT[0], "COUNT FROM orders WHERE nope;", *SAVED_COUNT[1:]]

# Ctrl-C cancels a slow count at the server, and the transaction survives.
user.paste("delete from orders where pg_sleep(60); commit;")
while len(server.queries) < 2:
    user.exchange()
user.press("\x03")
user.see("Not run.", "Holding", "shop=*>")
assert server.take_queries() == [SAVED_COUNT[0], "COUNT FROM orders WHERE pg_sleep(60);", *SAVED_COUNT[1:]]

# A command that leaves a statement unfinished in psql can't join it to the next one.
user.press("rollback;\ndelete from orders \\timing\n")
user.answer("run in shop\n")
user.see("didn't end the statement", "shop=>")
run_one_more_and_quit(user)
assert server.take_queries() == ["rollback;", "select 'all ' || 'done';"]

# Wherever psql wraps the answer, its first digits aren't taken for the count.
server, user = start(setup=SETUP)
user.press("\\pset format wrapped\n")
for expanded, columns in [("off", range(16, 22)), ("on", range(25, 32))]:
    reaches = set()
    for width in columns:
        user.press(f"\\x {expanded}\n\\pset columns {width}\ndelete from orders where id > 0;\n")
        user.see(f"Target width is {width}.")
        reaches.add(re.search(r"\d+ rows? of orders|couldn't be counted", user.see("in shop"))[0])
        user.answer("no\n")
        user.see("Not run.", "shop=>")
    assert reaches == {"500 rows of orders", "couldn't be counted"}, reaches
user.quit(CTRL_D)
assert server.value("select count(*) from orders") == 500

# With AUTOCOMMIT off, psql begins a transaction for a count. The user isn't left in it.
server, user = start("-v", "AUTOCOMMIT=off", setup=SETUP)
for condition in ["nope", "id > 0"]:
    user.paste(f"delete from orders where {condition};")
    user.answer("no\n")
    user.see("Not run.", "shop=")
    assert user.see(">") == "" and not server.data.in_transaction
user.paste("delete from orders where id = 1; rollback;")
user.see("DELETE 1", "shop=>")
user.quit(CTRL_D)
assert server.value("select count(*) from orders") == 500

# A change gets the same ROW_COUNT as its count did, even though our SAVEPOINT sets that too.
for beginning in ["", "begin;"]:
    server, user = start(setup=SETUP)
    user.paste(f"{beginning} select id from orders limit 495; delete from orders where id > cast(:'ROW_COUNT' as int);")
    assert user.see(" of orders to be deleted").endswith("\n5 rows")
    user.press("commit;\n" if beginning else "")
    run_one_more_and_quit(user)
    assert server.value("select count(*) from orders") == 495

# Passwords, another database, and more rows than a screen, for which psql would start a pager.
server = Server(SETUP, password="t\u00e9 42")
user = User("run", *server.psql, "shop")
user.see("Password for user ann:")
user.press("t\u00e9 42\n")
assert "42" not in user.see("shop=>")
user.press("\\c staging\nselect * from orders;\ndelete from orders where id = 1;\n")
user.see("(500 rows)", "1 row of orders to be deleted in staging.", "DELETE 1\n")
user.paste("\\c shop bo\ndelete from orders where id = 2;")
user.see("Password for user bo:")
user.press("\x03")
user.see("Holding what came after it: 1 statement.", "staging=>")
user.press("quit\n")
assert user.exit_code() == 0
