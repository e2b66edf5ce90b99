#!/usr/bin/env python3
"""Checks that a paste stops when a real psql isn't on the connection that it was meant for."""

import re
from harness import NOTHING_HELD, echo, finish, start

LOST = "The transaction is no longer open."


def start_with_dropped_transaction(*statements):
    server, user = start()
    user.paste(" ".join(["begin;", *statements, echo("all ready")]))
    user.see("all ready")
    server.take_queries()
    server.drop()
    return server, user


# The connection drops during a question.
server, user = start()
user.paste("begin;\ndelete from orders where id between 200 and 300;\ndelete from orders where id = 400;\nrollback;")
user.see("A transaction is open", 'Type "delete 101"')
server.take_queries()
server.drop()
user.answer("delete 101\n")
user.see(LOST, "Not run.", "Holding what came after it: 2 statements.", "shop=>")
user.press("\\held\n")
user.see("Edit this", "delete from orders where id = 400;", "rollback;")
user.press("\x03")
assert finish(server, user) == [] and server.value("select count(*) from orders") == 600

# It drops before a statement, in a transaction that's open or has failed.
for earlier, first in [
    ("savepoint a;", "select 1;"),
    ("select nope;", "select 1;"),
    ("savepoint a;", "rollback to a;"),
    ("savepoint a; select nope;", "rollback transaction to savepoint a;"),
]:
    server, user = start_with_dropped_transaction(earlier)
    user.paste(f"{first} insert into log values (1); rollback;")
    user.see("Attempting reset: Succeeded.", LOST, "Holding what came after it: 2 statements.", "shop=>")
    assert finish(server, user) == [] and server.value("select count(*) from log") == 20

# It drops before a count.
server, user = start_with_dropped_transaction()
user.paste("delete from orders where id = 1; delete from orders where id = 2; rollback;")
assert "Type" not in user.see(LOST)
assert user.see("Not run.").strip() == ""
user.see("Holding what came after it: 2 statements.", "shop=>")
assert finish(server, user) == []

# It drops before the COMMIT, so the copy is lost, and the original has to stay.
server, user = start_with_dropped_transaction("insert into log values (1);")
user.paste(f"commit; delete from orders where id = 1; {NOTHING_HELD}")
assert LOST in user.see(" statements.")
assert finish(server, user) == []

# It drops before the BEGIN, so the prompt never shows the transaction.
server, user = start()
server.drop()
user.paste("begin; delete from orders where id = 400; rollback;")
user.see("The transaction didn't begin.", "Holding what came after it: 2 statements.", "shop=>")
assert finish(server, user) == []

# A BEGIN that works holds nothing, even if the user's own prompt has no %x.
server, user = start("-v", "PROMPT1=%/%R%# ")
user.paste("begin; select 6 * 7;")
user.see("42\n")
assert finish(server, user) == ["begin;", "select 6 * 7;"]

# A transaction that's lost is noticed with such a prompt too.
server, user = start("-v", "PROMPT1=%/%R%# ")
user.paste("begin; select 6 * 7;")
user.see("42\n")
server.drop()
user.paste(f"select 1; delete from orders where id = 1; rollback; {NOTHING_HELD}")
assert LOST in user.see(" statements.")
assert finish(server, user) == ["begin;", "select 6 * 7;"]

# psql can't reconnect.
for first in ["select 1;", "commit;"]:
    server, user = start_with_dropped_transaction()
    server.is_down = True
    user.paste(f"{first}\n\\c shop\ninsert into log values (1);")
    user.see("Attempting reset: Failed.", LOST, "Holding what came after it: 2 statements.", "!?>")
    assert finish(server, user) == []

# Transactions that end as they were meant to hold nothing.
server, user = start()
pastes = [
    ["begin;", "delete from orders where id = 3;", "commit;", "delete from orders where id = 4;"],
    ["begin;", "select nope;", "rollback;", "select 1;"],
    ["begin;", "END TRANSACTION;", "select 6 * 7;"],
]
for paste in pastes:
    user.paste(" ".join(paste))
shown = user.see("42\n")
assert LOST not in shown and "Holding" not in shown
assert [query for query in finish(server, user) if not re.search("COUNT|CATALOG|SAVEPOINT", query)] == sum(pastes, [])

# A \c that leaves the database's name as it was holds the rest, whether or not it worked.
for switch, reply in [
    ("\\c shop ann 127.0.0.1 1", "Previous connection kept"),
    ("\\c shop nobody", "Previous connection kept"),
    ("\\c shop ann", "You are now connected"),
]:
    server, user = start()
    user.paste(f"{switch}\ndelete from orders where id = 5;")
    user.see(reply, "Holding what came after it: 1 statement.", "shop=>")
    assert finish(server, user) == [] and server.value("select count(*) from orders where id = 5") == 1

# The rest goes on if that name was its one argument, or if the name has changed.
for switch in ["\\c shop", "\\c staging ann"]:
    server, user = start()
    user.paste(f"{switch}\nselect 1;")
    user.see("(1 row)")
    assert finish(server, user) == ["select 1;"]

# A \c after another command is noticed too, and with two on a line the prompt can't show which worked.
for switch in ["\\x \\c shop nobody", "\\c staging \\c staging nobody"]:
    server, user = start()
    user.paste(f"{switch}\nselect 1;")
    user.answer("run in shop\n")
    user.see("Previous connection kept", "Holding what came after it: 1 statement.")
    assert finish(server, user) == []

# Output that doesn't end its line isn't part of the database's name.
server, user = start()
user.paste("\\echo -n 'Switching... '\n\\c staging nobody\ndelete from orders where id = 5;")
user.see("Previous connection kept")
assert "Holding what came after it: 1 statement." in user.see("shop=>")
assert finish(server, user) == []
