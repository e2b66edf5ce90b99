#!/usr/bin/env python3
"""Checks what a real psql is given while standard_conforming_strings is off, and while it's on."""

from harness import NOTHING_HELD, echo, finish, start

HIDING = r"select 'a\', '; delete from orders; --';"
REFUSAL = "The server may read a backslash in this string as an escape. Write it as E'…'.\n"


def without_shows(queries):
    return [query for query in queries if not query.startswith("SHOW")]


def check_refused(user, statement, also=""):
    user.paste(f"{statement}\n{NOTHING_HELD}")
    assert REFUSAL + also + "Not run.\nHolding what came after it: 1" in user.see(" statement"), statement
    assert user.see(">").startswith(".")


server, user = start(role_strings="off")
check_refused(user, HIDING)
assert without_shows(finish(server, user)) == []

# The setting is followed however it changes.
OTHER_STRINGS = r"select 'a', E'b\\c', $$d\e$$;"
TURN_ON = "set standard_conforming_strings = on;"
for way_back in ["reset all;", "\\c shop", "reload", "reconnect"]:
    server, user = start(role_strings="off")
    user.paste(f"{OTHER_STRINGS} {TURN_ON} {HIDING}")
    user.answer("run in shop\n")
    user.see(" a\\ ", "| ; delete from orders; --\n(1 row)", "shop=>")
    expected = [OTHER_STRINGS, TURN_ON, HIDING]
    if way_back == "reload":
        server.strings = "off"  # psql isn't told until its next query has run.
    elif way_back == "reconnect":
        server.drop()
    else:
        user.paste(f"{way_back}\n{echo('all ready')}")
        user.see("all ready")
        expected += [way_back] * (way_back == "reset all;")
    check_refused(user, HIDING, "The connection was lost.\n" * (way_back == "reconnect"))
    check_refused(user, f"\\copy ({HIDING[:-1]}) to stdout")
    assert without_shows(finish(server, user)) == expected

# It can't be found out in a failed transaction, or with no connection.
server, user = start(role_strings="on")
check_refused(user, f"begin; select nope; {HIDING}")
server.is_down = True
server.drop()
user.paste("rollback;")
user.see("!?>")
check_refused(user, HIDING)
assert without_shows(finish(server, user)) == ["begin;", "select nope;"]

# Nor can it in an inactive \if.
server, user = start()
user.press("\\if false\n")
user.answer("run in shop\n")
user.see("shop@>")
check_refused(user, r"select 'a\b';")
assert server.take_queries() == []
user.press("\\endif\n")
user.answer("run in shop\n")
user.see("shop=>")
user.paste(r"select 'a\b';")
user.see(" a\\b\n(1 row)")
assert without_shows(finish(server, user)) == [r"select 'a\b';"]

# While it's on, asking for it leaves nothing on the screen.
server, user = start(role_strings="on")
user.paste(r"begin; delete from orders where id = 7 and note <> 'C:\'; rollback;")
shown = user.see("BEGIN\n", "ROLLBACK")
assert shown == "1 row of orders to be deleted in shop.\nDELETE 1\n", shown
assert without_shows(finish(server, user))[-1] == "rollback;" and server.value("select count(*) from orders") == 600

# Nor does it leave anything in the output's file, in psql's variables or in the transaction.
server, user = start("--echo-queries", "-At", "-o", "rows.txt", "-v", "AUTOCOMMIT=off")
user.paste(r"select 'a\b' from orders limit 2; select 'c\d', :'ROW_COUNT';" + "\n\\set\n" + echo("all done"))
assert "strings" not in user.see("Held:")
user.answer("run in shop\n")
assert "strings" not in user.see("all done")
assert without_shows(finish(server, user)) == ["BEGIN", "ROLLBACK;", "BEGIN", r"select 'a\b' from orders limit 2;", r"select 'c\d', '2';"]
assert open("rows.txt").read() == "a\\b\na\\b\nc\\d|2\n"
