#!/usr/bin/env python3
"""Sends large pastes and a large result through the relay and a real psql."""

import time
from harness import CTRL_D, start

server, user = start(setup="create table t (id, note);")


def timed(name, keys, *expected):
    start = time.time()
    keys()
    user.see(*expected)
    print(f"{name}: {time.time() - start:.1f} s")


inserts = [f"insert into t values ({n}, 'a;b');" for n in range(1000)]
timed("1,000 statements", lambda: user.paste("\n".join(inserts) + "select (6 * 7) || '!';"), "42!", "shop=>")
assert server.take_queries()[:-1] == inserts

rows = ",\n".join(f"({n}, 'note {n};')" for n in range(10_000))
insert = f"insert into t values\n{rows};"
timed("10,000 lines as keys", lambda: user.press(insert + "\n"), "10,000 rows would be inserted")
timed("and into psql", lambda: user.answer("insert 10000\n"), "INSERT 0 10000", "shop=>")
assert server.take_queries() == [insert]

ids = ", ".join(str(n) for n in range(30_000))
timed("a line of 200 KB", lambda: user.paste(f"delete from t where id in ({ids});"), "11,000 rows of t")
user.answer("no\n")
user.see("Not run.", "shop=>")

tail = "delete from t where id = 1;\n" * 100_000
timed("a paste of 3 MB", lambda: user.paste("drop table t;\n" + tail), "Unrecognized")
timed("and holding it", lambda: user.answer("no\n"), "100,000 statements", "shop=>")
assert [query[:12] for query in server.take_queries()] == ["COUNT FROM t", "CATALOG"]

timed("220,000 rows out", lambda: user.press("select * from t, (select id from t limit 20);\n"), "(220000 rows)", "shop=>")
user.quit(CTRL_D)

# A tree of 300 tables leads to one that has 200,000 rows, and 3,000 partitions with a trigger each.
TREE = (
    "create table t0 (id int primary key); insert into t0 values (1);"
    + "".join(f"create table t{n + 1} (id unique references t{n // 2} (id) on delete cascade); insert into t{n + 1} values (1);" for n in range(300))
    + "".join(f"create table part{n} (id);" for n in range(3000))
    + """create table events (id references t300 (id) on delete cascade);
    with recursive t(n) as (select 1 union all select n + 1 from t where n < 200000) insert into events select 1 from t;"""
)
PARTITIONS = """
create index pg_catalog.children on pg_inherits (inhrelid);
create index pg_catalog.parents on pg_inherits (inhparent);
update pg_class set relkind = iif(relname = 'events', 'p', 'r'), relispartition = relname like 'part%';
insert into pg_inherits select oid, id('events') from pg_class where relispartition;
insert into pg_trigger (oid, tgrelid, tgname, tgfoid, tgtype) values (9000, id('events'), 'audit', 'log', 9);
insert into pg_trigger (tgparentid, tgrelid, tgname, tgfoid, tgtype) select 9000, inhrelid, 'audit', 'log', 9 from pg_inherits;
"""
server, user = start(setup=TREE, catalog=PARTITIONS)
ENDING = "200,301 rows in all.\nIt may fire the trigger audit on events, which calls log().\nThat's over"
timed("3,300 tables", lambda: user.paste("delete from t0 where id = 1;"), ENDING)
user.answer("no\n")
user.see("Not run.", "shop=>")
server.data.execute("delete from events")
timed("and no rows under the trigger", lambda: user.paste("delete from t0 where id = 1;"), "\n301 rows in all.\nThat's over")
user.answer("no\n")
user.see("Not run.", "shop=>")
user.quit(CTRL_D)
