#!/usr/bin/env python3
"""Takes each function that can return several rows from Postgres's own catalog, and checks that an
INSERT of its result is held."""

import os, shutil, subprocess, sys
from harness import CTRL_D, User


def functions_with_several_rows():
    folder = shutil.which("pg_config") and subprocess.check_output(["pg_config", "--sharedir"], text=True).strip()
    if not folder or not os.path.exists(f"{folder}/postgres.bki"):
        open(os.environ["SKIP_FILE"], "w").write("Postgres's catalog isn't installed")
        sys.exit(0)
    table = open(f"{folder}/postgres.bki").read().split("create pg_proc ")[1].split("close pg_proc")[0]
    columns = [line.split()[0] for line in table.split("insert (")[0].splitlines() if " = " in line]
    rows = [dict(zip(columns, row.split())) for row in table.split("insert (")[1:]]
    return sorted({row["proname"] for row in rows if row["proretset"] == "t"})


names = functions_with_several_rows()
assert "generate_series" in names and "lower" not in names

# Each question waits for a pause in the keys, so several users share the work.
users = [User("practice") for _ in range(10)]
for user in users:
    user.see("shop=#")
for start in range(0, len(names), len(users)):
    batch = list(zip(users, names[start:]))
    for user, name in batch:
        user.press(f"insert into orders (id) values ({name}(1));\n")
        user.exchange()
    for user, name in batch:
        user.see(f"its rows can't be counted without calling {name}()", 'Type "run in shop"')
        user.answer("no\n")
        user.exchange()
    for user, _ in batch:
        user.see("Not run.", "shop=#")
for user in users:
    user.quit(CTRL_D)
