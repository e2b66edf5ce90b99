#!/usr/bin/env python3
"""Checks that a real psql's server gets exactly the characters that were entered."""

import os
from harness import finish, start
from link import behind_link

SETUP = "create table t (id, name); insert into t values (1, 'Ann'), (2, 'Bo'), (3, 'O\x92Neil');"


def write(path, text):
    with open(path, "w") as file:
        file.write(text)


for inputrc in ['set editing-mode vi\n"jk": vi-movement-mode\n', '"zz": "select"\n', '"(": "\\C-v()\\C-b"\n']:
    write(".inputrc", inputrc)
    server, user = start(setup=SETUP)
    update, deletion = "update t set name = 'Dijkstra (jazz)' where id = 1;", "delete from t where name = 'Dijkstra (jazz)';"
    user.paste(update)
    assert user.see(f"{update}\n", "UPDATE 1\n") == "1 row of t to be updated in shop.\n"
    assert server.value("select name from t where id = 1") == "Dijkstra (jazz)"
    user.paste(deletion)
    assert user.see(f"{deletion}\n", "DELETE 1\n") == "1 row of t to be deleted in shop.\n"
    assert finish(server, user) == ["COUNT FROM t WHERE id = 1;", "CATALOG", update, "COUNT FROM t WHERE name = 'Dijkstra (jazz)';", "CATALOG", deletion]
    assert open(".inputrc").read() == inputrc
os.remove(".inputrc")

# Each key is bound, including Enter and the Ctrl-V that quotes another, wherever the file is found.
EVERY_KEY = "".join(f'"\\x{key:02x}": backward-delete-char\n' for key in range(1, 256))
QUERY = "select $q$" + "".join(map(chr, range(32, 127))) + "\té\n~世界$q$;"
for mode in ["emacs", "vi"]:
    for path, variables in [(".inputrc", {}), ("elsewhere", {"INPUTRC": "elsewhere"})]:
        write(path, f"set editing-mode {mode}\nset show-mode-in-prompt on\n{EVERY_KEY}")
        for launcher in [[], behind_link("never", 0)]:
            server, user = start(launcher=launcher, variables=variables)
            user.paste(QUERY)
            assert finish(server, user) == [QUERY]
        os.remove(path)

# These come as plain keys.
server, user = start(setup=SETUP)
user.press("delete from t where name like '%\x92%';\ninsert into t values (4, 'a\x85b\x9bc');\n")
assert "1 row of t to be deleted in shop.\nDELETE 1\n" in user.see("INSERT 0 1")
finish(server, user)
assert server.data.execute("select name from t").fetchall() == [("Ann",), ("Bo",), ("a\x85b\x9bc",)]

# With no line editor, psql's terminal gathers lines, and drops what passes 4,095 bytes.
for launcher in [[], behind_link("never", 0)]:
    for options in [[], ["--no-readline"]]:
        server, user = start(*options, launcher=launcher)
        queries = [f"select length('{filler * size}\n');" for filler in "xé" for size in (999, 4095, 6000)]
        user.paste(" ".join(queries))
        assert finish(server, user) == queries, (launcher, options)
