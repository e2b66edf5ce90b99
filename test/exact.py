#!/usr/bin/env python3
"""Checks that a real psql's server gets exactly the characters that were entered."""

import os
from harness import Server, User

SETUP = "create table t (id, name); insert into t values (1, 'Ann'), (2, 'Bo'), (3, 'O\x92Neil');"


def start(*options, launcher=(), **variables):
    server = Server(SETUP)
    user = User("run", *launcher, *server.psql, *options, "shop", **variables)
    user.see("shop=>")
    return server, user


def finish(server, user):
    user.press("\\q\n")
    assert user.exit_code() == 0
    return [query for query in server.take_queries() if query != "CATALOG"]


def write(path, text):
    with open(path, "w") as file:
        file.write(text)


for inputrc in ['set editing-mode vi\n"jk": vi-movement-mode\n', '"zz": "select"\n', '"(": "\\C-v()\\C-b"\n']:
    write(".inputrc", inputrc)
    server, user = start()
    update, deletion = "update t set name = 'Dijkstra (jazz)' where id = 1;", "delete from t where name = 'Dijkstra (jazz)';"
    user.paste(update)
    assert user.see(f"{update}\n", "UPDATE 1\n") == "1 row of t to be updated in shop.\n"
    assert server.value("select name from t where id = 1") == "Dijkstra (jazz)"
    user.paste(deletion)
    assert user.see(f"{deletion}\n", "DELETE 1\n") == "1 row of t to be deleted in shop.\n"
    assert finish(server, user) == ["COUNT FROM t WHERE id = 1;", update, "COUNT FROM t WHERE name = 'Dijkstra (jazz)';", deletion]
    assert open(".inputrc").read() == inputrc
os.remove(".inputrc")
