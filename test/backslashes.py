#!/usr/bin/env python3
"""Checks what a real psql is given while standard_conforming_strings is off, and while it's on."""

from harness import SHOP, Server, User

HIDING = r"select 'a\', '; delete from orders; --';"
REFUSAL = "The server may read a backslash in this string as an escape. Write it as E'…'.\nNot run.\n"


def start(setting, *options):
    server = Server(SHOP)
    server.role_strings = setting
    user = User("run", *server.psql, *options, "shop")
    user.see("shop=>")
    return server, user


def finish(server, user):
    """Returns the queries that the server got, less those about the setting."""
    user.press("\\q\n")
    assert user.exit_code() == 0
    return [query for query in server.take_queries() if not query.startswith("SHOW")]


def check_refused(user, statement):
    user.paste(f"{statement}\n\\echo no'  'statement.")
    assert REFUSAL + "Holding what came after it: 1" in user.see(" statement."), statement
    user.see(">")


server, user = start("off")
check_refused(user, HIDING)
assert finish(server, user) == []
