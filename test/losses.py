#!/usr/bin/env python3
"""Checks that a paste stops when a real psql loses its connection, in a transaction or not."""

import itertools, re
from harness import CTRL_D, NOTHING_HELD, echo, finish, start

ACCOUNTS = "create table acc (id, bal); insert into acc values (1, 100), (2, 100);"
ERROR = "terminating connection due to timeout"
CONNECTION_LOST = "The connection was lost.\n"
TRANSACTION_LOST = "The transaction is no longer open.\n"
HOLDING = "Holding what came after it: "
MANUAL = ["-v", "AUTOCOMMIT=off"]


def start_with_dropped_transaction(*statements):
    server, user = start()
    user.paste(" ".join(["begin;", *statements, echo("all ready")]))
    user.see("all ready")
    server.take_queries()
    server.drop()
    return server, user


# The connection drops during a question.
server, user = start()
user.paste("begin;\ndelete from orders where id between 200 and 300;\ndelete from orders where id = 400;\nrollback;")
user.see("A transaction is open", 'Type "delete 101"')
server.take_queries()
server.drop()
user.answer("delete 101\n")
user.see(TRANSACTION_LOST, "Not run.", HOLDING + "2 statements.", "shop=>")
user.press("\\held\n")
user.see("Edit this", "delete from orders where id = 400;", "rollback;")
user.press("\x03")
assert finish(server, user) == [] and server.value("select count(*) from orders") == 600

# It drops before a statement, in a transaction that's open or has failed.
for earlier, first in [
    ("savepoint a;", "select 1;"),
    ("select nope;", "select 1;"),
    ("savepoint a;", "rollback to a;"),
    ("savepoint a; select nope;", "rollback transaction to savepoint a;"),
]:
    server, user = start_with_dropped_transaction(earlier)
    user.paste(f"{first} insert into log values (1); rollback;")
    user.see("Attempting reset: Succeeded.", TRANSACTION_LOST, HOLDING + "2 statements.", "shop=>")
    assert finish(server, user) == [] and server.value("select count(*) from log") == 20

# It drops before a count.
server, user = start_with_dropped_transaction()
user.paste("delete from orders where id = 1; delete from orders where id = 2; rollback;")
assert "Type" not in user.see(TRANSACTION_LOST)
assert user.see("Not run.").strip() == ""
user.see(HOLDING + "2 statements.", "shop=>")
assert finish(server, user) == []

# It drops before the COMMIT, so the copy is lost, and the original has to stay.
server, user = start_with_dropped_transaction("insert into log values (1);")
user.paste(f"commit; delete from orders where id = 1; {NOTHING_HELD}")
assert TRANSACTION_LOST in user.see(" statements.")
assert finish(server, user) == []

# It drops before the BEGIN, so the prompt never shows the transaction.
server, user = start()
server.drop()
user.paste("begin; delete from orders where id = 400; rollback;")
user.see("The transaction didn't begin.", HOLDING + "2 statements.", "shop=>")
assert finish(server, user) == []

# A BEGIN that works holds nothing, even if the user's own prompt has no %x.
server, user = start("-v", "PROMPT1=%/%R%# ")
user.paste("begin; select 6 * 7;")
user.see("42\n")
assert finish(server, user) == ["begin;", "select 6 * 7;"]

# A transaction that's lost is noticed with such a prompt too.
server, user = start("-v", "PROMPT1=%/%R%# ")
user.paste("begin; select 6 * 7;")
user.see("42\n")
server.drop()
user.paste(f"select 1; delete from orders where id = 1; rollback; {NOTHING_HELD}")
assert TRANSACTION_LOST in user.see(" statements.")
assert finish(server, user) == ["begin;", "select 6 * 7;"]

# psql can't reconnect.
for first in ["select 1;", "commit;"]:
    server, user = start_with_dropped_transaction()
    server.is_down = True
    user.paste(f"{first}\n\\c shop\ninsert into log values (1);")
    user.see("Attempting reset: Failed.", TRANSACTION_LOST, HOLDING + "2 statements.", "!?>")
    assert finish(server, user) == []

# Transactions that end as they were meant to hold nothing.
server, user = start()
pastes = [
    ["begin;", "delete from orders where id = 3;", "commit;", "delete from orders where id = 4;"],
    ["begin;", "select nope;", "rollback;", "select 1;"],
    ["begin;", "END TRANSACTION;", "select 6 * 7;"],
]
for paste in pastes:
    user.paste(" ".join(paste))
shown = user.see("42\n")
assert TRANSACTION_LOST not in shown and "Holding" not in shown
assert [query for query in finish(server, user) if not re.search("COUNT|CATALOG|SAVEPOINT", query)] == sum(pastes, [])

# Nor does a COMMIT AND CHAIN, which leaves a new one open.
server, user = start()
user.paste("begin; delete from orders where id = 1; commit and chain; delete from orders where id = 2; rollback; select count(*) from orders;")
assert not re.search("Held:|Holding|ERROR", user.see(" 599\n(1 row)"))
assert "delete from orders where id = 2;" in finish(server, user)

# With AUTOCOMMIT off, the prompt doesn't show a transaction until its first statement has run.
for first, second in [
    ("update acc set bal = bal - 50 where id = 1;", "update acc set bal = bal + 50 where id = 2;"),
    ("insert into acc values (3, -50);", "insert into acc values (4, 50);"),
]:
    server, user = start(*MANUAL, setup=ACCOUNTS)
    server.drops_at = lambda query: query == first
    user.paste(f"{first} {second} commit;")
    assert CONNECTION_LOST + HOLDING + "2 statements." in user.see(ERROR, "shop=>")
    finish(server, user)
    assert server.data.execute("select bal from acc").fetchall() == [(100,), (100,)]

# The connection drops with no transaction, before a statement or a count.
for paste, verdict, held in [
    ("select 1; delete from orders where id = 1;", "", "delete from orders where id = 1;"),
    ("delete from orders where id = 1; select 1;", "Not run.\n", "select 1;"),
]:
    server, user = start()
    server.drop()
    user.paste(paste)
    assert "Held:" not in user.see(ERROR, CONNECTION_LOST + verdict + HOLDING + "1 statement.")
    user.press("\\held\n")
    user.see("Edit this", held)
    user.press("\x03")
    assert finish(server, user) == []

# Neither an error nor a row is a loss.
REPORT = "The connection to the server was lost."
for first in ["select nope;", f"select '{REPORT}';", f"select '{REPORT} Attempting reset: Succeeded.';"]:
    server, user = start("-At")
    user.paste(f"{first} select 2;")
    user.see("\n2\n")
    assert finish(server, user) == [first, "select 2;"]

# A loss is noticed in any language, and in English even if the server's process id is no help.
for variables, process_ids in [({"LANGUAGE": "de"}, itertools.count(7)), ({}, itertools.repeat(7)), ({}, itertools.repeat(0))]:
    for earlier, first, warning in [("", "select 1;", CONNECTION_LOST), ("begin;", "commit;", TRANSACTION_LOST)]:
        server, user = start(variables=variables, process_ids=process_ids)
        server.drops_at = lambda query: query == first
        user.paste(f"{earlier} {first} select 2;")
        user.see(ERROR, warning + HOLDING + "1 statement.")
        assert "select 2;" not in finish(server, user)

# So is one during a command, or when psql can't reconnect.
for first, is_down in [("\\dt", False), ("select 1;", True)]:
    server, user = start()
    server.is_down = is_down
    server.drop()
    user.paste(f"{first}\n\\c shop\nselect 2;")
    user.see(ERROR, CONNECTION_LOST + HOLDING + "2 statements.")
    assert finish(server, user) == []

# When psql's own BEGIN or SAVEPOINT loses the connection, it doesn't reconnect until the next query.
for reconnects in [True, False]:
    server, user = start(*MANUAL)
    server.drop()
    user.paste("delete from orders where id = 1; select 2;")
    user.see(ERROR, CONNECTION_LOST + "Not run.\n" + HOLDING + "1 statement.", "shop=?>")
    if reconnects:
        user.press("\\c shop\nselect count(*) from orders;\n")
        user.see(" 600\n", "shop=*>")
    assert finish(server, user) == ["BEGIN", "select count(*) from orders;"] * reconnects

server, user = start(*MANUAL)
server.drop()
user.paste("select 1; select 2;")
user.see(CONNECTION_LOST + HOLDING + "1 statement.", "shop=?>")
user.press("\\held\n")
user.see("Edit this", "select 2;")
user.press("\x03")
user.quit(CTRL_D)
assert server.take_queries() == []

server, user = start("-v", "ON_ERROR_ROLLBACK=interactive")
user.press("begin;\n")
user.see("shop=*>")
server.drop()
user.paste("select 1; select 2;")
user.see(ERROR, TRANSACTION_LOST + HOLDING + "1 statement.", "shop=?>")
user.press("select 3;\n")
user.see("Attempting reset: Succeeded.", "shop=>")
user.press("select 4;\n")
user.see(" 4\n(1 row)")
assert finish(server, user) == ["begin;", "select 4;"]


def drop_at(number, paste, options):
    """Drops the query that comes after this many, and returns false if there is none."""
    server, user = start(*options)
    server.drops_at = lambda query: len(server.queries) == number
    user.paste(f"{paste}\n{NOTHING_HELD}")
    shown = user.see("statements.\n", " statement")  # The first ends the paste, as it's shown.
    if shown.endswith("no") and len(server.queries) <= number and ERROR not in shown:
        finish(server, user)
        return False
    assert shown.count(ERROR) == 1 and shown.count(CONNECTION_LOST) + shown.count("no longer open") == 1, shown
    assert HOLDING in shown and not re.search("Held:|usual prompt|_[0-9a-f]{8}", shown), shown
    user.press("\\c shop\nselect 6 * 7;\n")
    user.see(" 42\n")
    assert [query for query in finish(server, user)[number:] if query != "BEGIN"] == ["select 6 * 7;"]
    return True


# Whichever query loses it, the user's, ours or psql's own, the error is shown, the rest is held, and
# the session goes on.
CHANGE = "delete from orders where id = 1 and note <> 'a\\b';"
for paste, options in [
    (CHANGE, []),
    (f"{CHANGE} commit;", MANUAL),
    (f"begin; {CHANGE} commit;", ["-v", "ON_ERROR_ROLLBACK=on"]),
]:
    assert next(number for number in itertools.count() if not drop_at(number, paste, options)) >= 6
