"""Lets the stand-in server run the relay's own queries. It describes an SQLite database in tables
like those of Postgres's catalog, and puts the queries' few Postgres idioms into SQLite's words."""

import json, re, sqlite3

TABLES = {
    "pg_class": "oid, relname, relkind, relispartition default 0, relrowsecurity default 0",
    "pg_inherits": "inhrelid, inhparent",
    "pg_rewrite": "ev_class",
    "pg_attribute": "attrelid, attnum, attname, attgenerated",
    "pg_constraint": """contype default 'f', conparentid default 0, conrelid, confrelid, confdeltype, confupdtype,
        conkey, confkey, conpfeqop, confdelsetcols""",
    "pg_operator": "oid, oprnamespace default 'pg_catalog', oprname, oprleft default 'integer', oprright default 'integer'",
    "pg_trigger": """oid integer primary key, tgrelid, tgname, tgfoid, tgtype, tgenabled default 'O',
        tgparentid default 0, tgisinternal default 0, tgconstraint default 0""",
    "pg_attrdef": "oid, adrelid, adnum",
    "pg_depend": "classid, objid, refclassid, refobjid, refobjsubid",
    "pg_partitioned_table": "partrelid, partattrs",
}
ACTIONS = {"NO ACTION": "a", "RESTRICT": "r", "CASCADE": "c", "SET NULL": "n", "SET DEFAULT": "d"}

# An array is kept as JSON, and a function, a type or a schema as its name.
IDIOMS = [
    (r"= ANY \((\w+)\)", r"in (select value from json_each(\1))"),
    (
        r"unnest\((\w+), (\w+), (\w+)\) AS pair\((\w+), (\w+), (\w+)\)",
        r"json_each(\1) as \4 join json_each(\2) as \5 using (key) join json_each(\3) as \6 using (key)",
    ),
    (r"pair\.(\w+)", r"\1.value"),
    (r"format_type\((\w+), -1\)", r"\1"),
    (r"'pg_catalog\.(\w+)'::regclass", r"'\1'"),
    (r"::regnamespace", ""),
    (r"::regprocedure::text", " || '()'"),
    (r"CAST\((\S+) AS integer\) OPERATOR\(pg_catalog\.=\) CAST\((\S+) AS integer\)", r"\1 = \2"),
    (r"'\[\]'", "cast('[]' as blob)"),
    (r"(\w+)::regclass::text", r"shown(\1)"),
    (r"([\w.]+)::text", r"cast(\1 as text)"),
]


def as_json(value, name=""):
    """A jsonb value is kept as bytes. SQLite's booleans are numbers."""
    if isinstance(value, bytes):
        return json.loads(value)
    return bool(value) if name.startswith("is_") else value


def build_object(*parts):
    return json.dumps({name: as_json(value, name) for name, value in zip(parts[::2], parts[1::2])}).encode()


class ObjectAggregate(list):
    def step(self, *parts):
        self.extend(parts)

    def finalize(self):
        return build_object(*self)


class ArrayAggregate(list):
    def step(self, value):
        self.append(as_json(value))

    def finalize(self):
        return json.dumps(self).encode()


def add_functions(database):
    database.create_function("jsonb_build_object", -1, build_object)
    database.create_aggregate("jsonb_object_agg", 2, ObjectAggregate)
    database.create_aggregate("jsonb_agg", 1, ArrayAggregate)


def value(database, query):
    for pattern, replacement in IDIOMS:
        query = re.sub(pattern, replacement, query)
    return database.execute(query).fetchone()[0].decode()


def quoted(name):
    return name if re.fullmatch(r"[a-z_][a-z_0-9]*", name) else '"' + name.replace('"', '""') + '"'


class Catalog:
    """`additions` is SQL that adds what SQLite doesn't have. It can call id('name') for a table's oid."""

    def __init__(self, data, additions):
        self.tables = sqlite3.connect(":memory:", isolation_level=None)
        self.tables.execute("attach ':memory:' as pg_catalog")
        for name, columns in TABLES.items():
            self.tables.execute(f"create table pg_catalog.{name} ({columns})")
        self.describe(data)
        self.tables.create_function("id", 1, self.id)
        self.tables.executescript(additions)
        secured = dict(self.tables.execute("select oid, relrowsecurity from pg_class"))
        self.tables.create_function("row_security_active", 1, secured.get)
        self.tables.create_function("shown", 1, self.names.__getitem__)
        self.tables.create_function("quote_ident", 1, quoted)
        add_functions(self.tables)

    def describe(self, data):
        listed = sorted(data.execute("select schema, name, type from pragma_table_list"))
        self.names = [f"{quoted(schema)}.{quoted(name)}".removeprefix("main.") for schema, name, _ in listed]
        self.add("pg_operator", oid=0, oprname="=")
        numbers = {}
        for oid, (schema, name, kind) in enumerate(listed):
            self.add("pg_class", oid=oid, relname=name, relkind="v" if kind == "view" else "r")
            for number, column, hidden in data.execute("select cid + 1, name, hidden from pragma_table_xinfo(?, ?)", (name, schema)):
                numbers[oid, column] = number
                self.add("pg_attribute", attrelid=oid, attnum=number, attname=column, attgenerated="s" if hidden else "")
        for oid, (schema, name, _) in enumerate(listed):
            for parent, on_delete, on_update, referring, referenced in data.execute(
                """select "table", on_delete, on_update, json_group_array("from"), json_group_array("to")
                from pragma_foreign_key_list(?, ?) group by id""",
                (name, schema),
            ):
                parent = self.id(f"{quoted(schema)}.{quoted(parent)}")
                conkey = [numbers[oid, column] for column in json.loads(referring)]
                confkey = [numbers[parent, column] for column in json.loads(referenced)]
                self.add(
                    "pg_constraint", conrelid=oid, confrelid=parent, confdeltype=ACTIONS[on_delete], confupdtype=ACTIONS[on_update],
                    conkey=str(conkey), confkey=str(confkey), conpfeqop=str([0] * len(conkey)),
                )
                self.add("pg_trigger", tgrelid=parent, tgname="RI", tgfoid="ri", tgtype=1 | 8 | 16, tgisinternal=1, tgconstraint=1)

    def add(self, table, **row):
        self.tables.execute(f"insert into {table} ({', '.join(row)}) values (:{', :'.join(row)})", row)

    def id(self, written):
        parts = [inner.replace('""', '"') or bare.lower() for inner, bare in re.findall(r'"((?:[^"]|"")+)"|(\w+)', written)]
        return self.names.index(".".join(quoted(part) for part in parts).removeprefix("main."))

    def answer(self, query):
        literal = re.search(r"E'((?:[^'\\]|''|\\\\)*)'::regclass::oid", query)
        query = query.replace(literal[0], str(self.id(literal[1].replace("''", "'").replace("\\\\", "\\"))))
        return value(self.tables, query)

    def tally(self, data, query):
        """Runs the query about further rows, with a constant for each tableoid and a rowid for each ctid."""
        identity = r", (c\.|)tableoid, \1ctid(?=.*? FROM (?:\w+ AS p, .*? AS effect, )?([^ )]+))"
        query = re.sub(identity, lambda found: f", {self.id(found[2])} as tableoid, {found[1]}rowid as ctid", query)
        query = re.sub(r"\S+(?= WHERE tableoid)", lambda table: f"(select {self.id(table[0])} as tableoid from {table[0]})", query)
        return value(data, query)
