"""Lets the stand-in server run the relay's own queries. It describes an SQLite database in tables
like those of Postgres's catalog, and puts the queries' few Postgres idioms into SQLite's words."""

import json, re, sqlite3

TABLES = {
    "pg_class": "oid, relname, relkind, relispartition default 0, relrowsecurity default 0",
    "pg_inherits": "inhrelid, inhparent",
    "pg_rewrite": "ev_class",
}

IDIOMS = [
    (r"(\w+)::regclass::text", r"shown(\1)"),
    (r"(\w+)::text", r"cast(\1 as text)"),
]


def as_json(value, name=""):
    """A jsonb value is kept as bytes. SQLite's booleans are numbers."""
    if isinstance(value, bytes):
        return json.loads(value)
    return bool(value) if name.startswith("is_") else value


def build_object(*parts):
    return json.dumps({name: as_json(value, name) for name, value in zip(parts[::2], parts[1::2])}).encode()


class ObjectAggregate(list):
    def step(self, *parts):
        self.extend(parts)

    def finalize(self):
        return build_object(*self)


def quoted(name):
    return name if re.fullmatch(r"[a-z_][a-z_0-9]*", name) else '"' + name.replace('"', '""') + '"'


class Catalog:
    """`additions` is SQL that adds what SQLite doesn't have. It can call id('name') for a table's oid."""

    def __init__(self, data, additions):
        self.tables = sqlite3.connect(":memory:", isolation_level=None)
        self.tables.execute("attach ':memory:' as pg_catalog")
        for name, columns in TABLES.items():
            self.tables.execute(f"create table pg_catalog.{name} ({columns})")
        self.names = []
        for schema, name, kind, *_ in sorted(data.execute("pragma table_list")):
            self.add("pg_class", oid=len(self.names), relname=name, relkind="v" if kind == "view" else "r")
            self.names.append(quoted(name) if schema == "main" else f"{quoted(schema)}.{quoted(name)}")
        self.tables.create_function("id", 1, self.id)
        self.tables.executescript(additions)
        secured = dict(self.tables.execute("select oid, relrowsecurity from pg_class"))
        self.tables.create_function("row_security_active", 1, secured.get)
        self.tables.create_function("shown", 1, self.names.__getitem__)
        self.tables.create_function("jsonb_build_object", -1, build_object)
        self.tables.create_aggregate("jsonb_object_agg", 2, ObjectAggregate)

    def add(self, table, **row):
        self.tables.execute(f"insert into {table} ({', '.join(row)}) values (:{', :'.join(row)})", row)

    def id(self, written):
        parts = [inner.replace('""', '"') or bare.lower() for inner, bare in re.findall(r'"((?:[^"]|"")+)"|(\w+)', written)]
        return self.names.index(".".join(quoted(part) for part in parts).removeprefix("main."))

    def answer(self, query):
        literal = re.search(r"E'((?:[^'\\]|''|\\\\)*)'::regclass::oid", query)
        query = query.replace(literal[0], str(self.id(literal[1].replace("''", "'").replace("\\\\", "\\"))))
        for pattern, replacement in IDIOMS:
            query = re.sub(pattern, replacement, query)
        return self.tables.execute(query).fetchone()[0].decode()
