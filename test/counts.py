#!/usr/bin/env python3
"""Runs deletions and updates that join other tables, and checks that each count that's shown is the
number of rows that then change."""

import itertools
from harness import CTRL_D, echo, start

# Some orders match no flag, some match several, and some have nulls or are duplicates.
SETUP = """
create table orders (id, customer, note);
insert into orders values (1, 1, ''), (2, 1, ''), (2, 1, ''), (3, 2, ''), (4, 3, ''), (5, null, ''), (6, 4, '');
create table flags (who, level);
insert into flags values (1, 1), (1, 2), (1, 2), (2, null), (null, 3), (4, 1), (9, 2);
create table levels (level_id, name);
insert into levels values (1, 'low'), (1, 'least'), (3, 'high');
create table nothing_yet (n);
"""
PREFIX = "with recent as (select who, level from flags where level < 3) "
JOINED = [
    "flags",
    "recent",
    "flags, levels",
    "flags, nothing_yet",
    "flags join levels on level = level_id",
    "flags left join levels on level = level_id",
    "(select who, max(level) as level from flags where who > 1 group by who) as top",
]
CONDITIONS = [
    "",
    " where customer = who",
    " where o.customer = who and level = 2 or id = 4",
    " where not (customer = who or level > 1) -- or true\n",
    " where customer is not distinct from who and note <> ' returning '",
    " where customer = who and id in (select id from orders where customer < 3)",
]

server, user = start(setup=SETUP)


def check(change, verb, rows, has_where):
    before = server.data.total_changes
    user.paste(f"begin; {change} rollback; {echo('rolled back')}")
    user.see("BEGIN")
    shown = user.see(" of orders as o to be").split()[-2]
    assert shown == str(rows), (change, shown, rows)
    if not has_where:
        assert server.data.total_changes == before
        user.answer(f"{verb} {rows}\n")
    user.see("rolled back", "shop=>")
    assert server.data.total_changes - before == rows, change


counts = set()
for joined, condition in itertools.product(JOINED, CONDITIONS):
    prefix = PREFIX if joined == "recent" else ""

    # SQLite has no USING. In Postgres it means a join, whose rows of the target are each deleted once.
    reached = f"select o.rowid from orders as o, ({joined}){condition}"
    rows = len(set(server.data.execute(prefix + reached)))
    deletion = f"{prefix}delete from orders as o using {joined}{condition} returning id;"
    server.rewrites[deletion] = f"{prefix}delete from orders where rowid in ({reached}) returning id;"
    check(deletion, "delete", rows, bool(condition))
    update = f"{prefix}update orders as o set note = id is distinct from 1 from {joined}{condition};"
    check(update, "update", rows, bool(condition))
    counts.add(rows)

assert len(counts) >= 6 and {0, 7} <= counts, counts
user.quit(CTRL_D)
