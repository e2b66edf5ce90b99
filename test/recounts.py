#!/usr/bin/env python3
"""Changes a table, as another session would, while a question about it is showing."""

from harness import finish, start

COUNT = ["COUNT FROM log WHERE n = 1;", "CATALOG"]
DELETION = "delete from log where n = 1;"
UPDATE = "update log set note = 'x' where n = 1;"


def ask(paste, meanwhile=""):
    server, user = start()
    user.paste(paste)
    user.see('20" to run it, or "no":')
    server.data.execute(meanwhile)
    return server, user


def add(rows):
    return f"insert into log select 1, '' from orders limit {rows}"


for meanwhile, rows in [(add(10), 30), ("delete from log where rowid <= 5", 15), ("", 20)]:
    server, user = ask(DELETION, meanwhile)
    user.press("delete 20\n")
    said = user.see("delete 20\n", f"DELETE {rows}\n").strip()
    assert said == ("" if rows == 20 else f"The count is now {rows}."), said
    user.see("shop=>")
    assert finish(server, user) == [*COUNT, *COUNT, DELETION]

for answer, reply, queries in [
    ("no", "Holding what came after it: 1 statement.", []),
    ("update 31 or more", "(1 row)", [UPDATE, "select 1;"]),
]:
    server, user = ask(f"{UPDATE} select 1;", add(11))
    user.press("update 20\n")
    user.see("The count has grown from 20 to 31.", 'Type "update 31 or more"')
    user.answer("update 31\n")
    user.see("update 31\n", 'Type "update 31 or more"')
    user.answer(f"{answer}\n")
    user.see(reply, "shop=>")
    assert finish(server, user) == [*COUNT, *COUNT, *queries]

server, user = ask(DELETION, "alter table log rename to journal")
user.press("delete 20\n")
user.see("Its rows couldn't be counted.", 'Type "run in shop"')
user.answer("run in shop\n")
user.see("shop=>")
assert finish(server, user) == [*COUNT, COUNT[0], DELETION]

server, user = ask(f"begin; {DELETION}")
server.take_queries()
server.drop()
user.press("delete 20\n")
assert "Type" not in user.see("delete 20\n", "The transaction is no longer open.")
user.see("Not run.", "shop=>")
assert finish(server, user) == [] and server.value("select count(*) from log") == 20

# The second count leaves psql's variables as they were, too.
server, user = ask("select id from orders limit 3; delete from log where n = :'ROW_COUNT' - 2;")
user.press("delete 20\n")
user.see("shop=>")
assert finish(server, user)[-3:] == ["COUNT FROM log WHERE n = '3' - 2;", "CATALOG", "delete from log where n = '3' - 2;"]
