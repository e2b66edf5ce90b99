#!/usr/bin/env python3
"""Checks, with a real psql, which answers a question takes, and what it asks when there's no count."""

from harness import finish, start

DELETION = "delete from orders where id <= 11;"
COUNT = ["COUNT FROM orders WHERE id <= 11;", "CATALOG"]
QUESTION = 'Type "delete 11" to run it, or "no":'
UP_ARROW = "\x1b[A"

# A phrase has to be exact, apart from the spaces around it. A refusal may be in capitals.
server, user = start()
user.press(f"{DELETION}\n")
user.see(QUESTION)
for wrong in ["DELETE 11", "delete  11"]:
    user.press(f"{wrong}\n")
    user.see(f"{wrong}\n", QUESTION)
user.press(" N \n")
user.see("Not run.", "shop=>")
user.press(f"{DELETION}\n")
user.answer(" delete 11 \n")
user.see("DELETE 11\n")
assert finish(server, user) == [*COUNT, *COUNT, *COUNT, DELETION]
assert server.value("select count(*) from orders") == 589

# The history has statements, and not answers.
server, user = start()
user.press(f"{DELETION}\n")
user.answer("no\n")
user.see("Not run.", "shop=>")
user.press(UP_ARROW)
user.see(DELETION)
user.press("\n")
user.see(QUESTION)
user.press("no\n")
user.see("Not run.", "shop=>")
assert finish(server, user) == [*COUNT, *COUNT]

# Nothing is counted in a transaction that has failed.
server, user = start()
user.paste("begin; select nope; delete from orders where id = 1; rollback;")
user.see("ERROR", "Its rows couldn't be counted.\nThe open transaction has failed.\n", 'Type "run in shop"')
user.answer("no\n")
user.see("Holding what came after it: 1 statement.", "shop=!>")
assert finish(server, user) == ["begin;", "select nope;"]

# LaTeX escapes the count's label, so its answer can't be read.
server, user = start("-P", "format=latex")
user.press("delete from orders where id = 1;\n")
user.see("Its rows couldn't be counted.", 'Type "run in shop"')
user.answer("no\n")
user.see("Not run.", "shop=>")
assert finish(server, user) == ["COUNT FROM orders WHERE id = 1;"]
