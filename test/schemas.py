#!/usr/bin/env python3
"""Makes up tables and foreign keys. Checks the further rows that are shown for a change against a
model that follows one row at a time, and that no other row changes when SQLite then runs it.
Some of the schemas have triggers, and those that are named are checked against the model too."""

import collections, random, re
from harness import CTRL_D, echo, start

Key = collections.namedtuple("Key", "child columns parent referenced on_delete on_update")
TABLES, COLUMNS = ["t0", "t1", "t2", "t3"], "abcd"
ACTIONS = ["cascade"] * 5 + ["set null", "set null", "set default", "restrict", "no action"]

# Each table has a trigger of each kind, which is named after what it's for.
TRIGGERS = "".join(
    f"insert into pg_trigger (tgrelid, tgname, tgfoid, tgtype) values (id('{table}'), '{verb}_{level}', 'log', {event | bit});"
    for table in TABLES for verb, event in [("delete", 8), ("update", 16)] for level, bit in [("row", 1), ("statement", 0)]
)
chance = random.Random(17)


def make_key(goes_back):
    """Unless it goes back, it refers to an earlier table or its own, and so can't make a circle."""
    parent, child = sorted(chance.choices(TABLES, k=2), reverse=goes_back)
    referenced = chance.choice(["a", "a", "b", "ab", "ba"])
    return Key(child, chance.sample(COLUMNS, len(referenced)), parent, referenced, *chance.choices(ACTIONS, k=2))


def create(keys):
    data.execute("pragma foreign_keys = off")
    for table in TABLES:
        clauses = [
            f", foreign key ({', '.join(key.columns)}) references {key.parent} ({', '.join(key.referenced)})"
            f" on delete {key.on_delete} on update {key.on_update}"
            for key in keys if key.child == table
        ]
        data.execute(f"drop table if exists {table}")
        data.execute(f"create table {table} (a unique, b unique, c, d, unique (a, b){''.join(clauses)})")
        shift = chance.randrange(2)
        for a in range(6):
            others = chance.choices([None, a, (a + 1) % 6, chance.randrange(6)], k=2)
            data.execute(f"insert into {table} values (?, ?, ?, ?)", (a, (a + shift) % 6, *others))
    data.execute("pragma foreign_keys = on")


def snapshot():
    return {(table, row[0]): dict(zip(COLUMNS, row[1:])) for table in TABLES for row in data.execute(f"select rowid, * from {table}")}


def verb(column):
    return "update" if column else "delete"


def model(rows, keys, own, column):
    """Returns the fate of each further row, and the triggers that fire for a row or for a key's action.
    An event is a row and its assigned column, or None if it's deleted."""
    events, fired = [(row, column) for row in own], set()
    for parent, column in events:
        fired.add((f"{verb(column)}_row", parent[0]))
        for key in keys:
            if key.parent != parent[0] or column not in [None, *key.referenced]:
                continue
            action = key.on_update if column else key.on_delete
            if action == "cascade":
                results = [column and key.columns[key.referenced.index(column)]]
            else:
                results = key.columns if action.startswith("set") else []
            fired |= {(f"{verb(result)}_statement", key.child) for result in results}
            wanted = [rows[parent][name] for name in key.referenced]
            children = [row for row in rows if row[0] == key.child and [rows[row][name] for name in key.columns] == wanted]
            events += [(row, result) for row in children for result in results if (row, result) not in events]
    return {row: "deleted" if (row, None) in events else "updated" for row, _ in events if row not in own}, fired


server, user = start(setup="", relay_options=["--limit", "99"])
data = server.data
seen = collections.Counter()
for trial in range(400):
    may_circle = trial % 4 == 0
    keys = [make_key(may_circle and n % 2) for n in range(chance.randint(3, 9))]
    create(keys)
    server.catalog = TRIGGERS if trial % 8 == 1 else ""  # Only some, since a question takes 300 ms.
    before = snapshot()
    table, column, bound = chance.choice(TABLES[:2]), chance.choice([None, None, "a", "b"]), chance.randint(1, 2)
    own = {row for row in before if row[0] == table and before[row]["a"] < bound}
    change = f"update {table} set {column} = {column} + 9" if column else f"delete from {table}"
    user.paste(f"{change} where a < {bound};\n{echo('it ran')}")
    user.see(" in shop.\n")
    if (first := user.see("\n")) == "What it takes with it couldn't be counted.":
        assert may_circle, (change, keys)
        user.answer("no\n")
        user.see("Not run.", "shop=>")
        seen["circles"] += 1
        continue

    text = first + "\n"
    if server.catalog:
        text += user.see('Type "')
        user.answer(user.see('"') + "\n")
    text += user.see("it ran")
    shown = {(name, fate): int(rows) for rows, name, fate in re.findall(r"Also (\d+) rows? of (\w+) to be (\w+)", text)}
    fates, fired = model(before, keys, own, column)
    assert shown == collections.Counter((row[0], fate) for row, fate in fates.items()), (change, keys, shown, fates)
    if server.catalog:
        # None that fires is missed. One that doesn't is only named if its table has rows at stake.
        named = set(re.findall(r"It may fire the trigger (\w+) on (\w+),", text))
        fired.add((f"{verb(column)}_statement", table))
        at_stake = {row[0] for row in [*own, *fates]}
        assert fired <= named, (change, keys, named, fired)

        # The counts don't say which of a row's columns change, so any action ON UPDATE may run.
        acting = [key for key in keys if key.parent in at_stake and key.on_update not in ["restrict", "no action"]]
        in_doubt = {("update_statement", key.child) for key in acting}
        assert all(name in at_stake for _, name in named - fired - in_doubt), (change, keys, named, fired)
        seen["triggers that fire with no rows"] += any(name not in at_stake for _, name in fired)
    after = snapshot()
    changed = {row for row in before if after.get(row) != before[row]} - own
    assert changed <= fates.keys(), (change, keys)
    seen["changes with further rows"] += bool(changed)

assert seen["circles"] >= 5 and seen["changes with further rows"] >= 100, seen
assert seen["triggers that fire with no rows"] >= 5, seen
user.quit(CTRL_D)
