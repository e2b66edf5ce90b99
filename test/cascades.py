#!/usr/bin/env python3
"""Checks what's said, through a real psql, about the rows that a change takes with it."""

from harness import Server, User

SHOP = """
pragma foreign_keys = on;
create table numbers as with recursive t(n) as (select 1 union all select n + 1 from t where n < 66) select n from t;
create table customers (id int primary key, name);
create table orders (id int primary key, customer_id references customers (id) on delete cascade on update cascade);
create table items (order_id references orders (id) on delete cascade on update cascade);
create table tickets (id, customer_id references customers (id) on delete set null on update cascade);
insert into customers (id) values (1), (2), (3);
insert into orders select n, 1 + (n > 20) from numbers where n <= 22;
insert into items select (n + 2) / 3 from numbers;
insert into tickets values (1, 1), (2, 1), (3, 2);
"""
ONE_CUSTOMER = "1 row of customers to be deleted in shop."
UNKNOWN = "What it takes with it couldn't be counted."


class Trial:
    def __init__(self, setup="", catalog="", options=(), psql_options=()):
        self.server = Server(SHOP + setup)
        self.server.catalog = catalog
        self.user = User(*options, "run", *self.server.psql, *psql_options, "shop")
        self.user.resize(200, 30)
        self.user.see("shop=>")

    def __enter__(self):
        return self

    def __exit__(self, failure, *_):
        if not failure:
            self.user.press("\\q\n")
            assert self.user.exit_code() == 0

    def asks(self, paste, lines, phrase, answer="no"):
        """Checks a question's lines and its phrase, and returns what was shown before it."""
        self.user.paste(paste)
        before = self.user.see("Held: ")
        shown = self.user.see("\n", '\nType "').splitlines()[:-1]
        assert shown == lines, shown
        assert self.user.see('" to run it') == phrase
        if answer:
            self.user.answer(f"{answer}\n")
        if answer == "no":
            self.after_refusal = self.user.see("Not run.", ">")
        return before

    def runs(self, change, lines):
        """Checks that a change runs unasked, after these lines."""
        self.user.paste(f"\\echo it'  'begins\n{change}\n\\echo it'  'ends")
        *shown, tag = self.user.see("it  begins\n", "it  ends").splitlines()
        assert shown == lines and tag.startswith(change.split()[0].upper()), (shown, tag)


def deletion(customer):
    return f"delete from customers where id = {customer};"


# A change that takes nothing with it adds nothing to the screen.
with Trial("""create table "It's \\ :odd" (id); insert into "It's \\ :odd" values (1);""") as trial:
    trial.runs(deletion(3), [ONE_CUSTOMER])
    trial.runs("""update customers set "name" = 'x' where id = 1;""", ["1 row of customers to be updated in shop."])
    trial.runs("""delete from "It's \\ :odd" where id = 1;""", ["""1 row of "It's \\ :odd" to be deleted in shop."""])

# Some tables hide what a change to them does.
with Trial("create view people as select * from customers;") as trial:
    trial.asks("delete from people where id = 1;", ["1 row of people to be deleted in shop.", UNKNOWN], "run in shop")
    for obstacle in [
        "update pg_class set relrowsecurity = 1 where oid = id('{}')",
        "update pg_class set relkind = 'f' where oid = id('{}')",
        "insert into pg_rewrite values (id('{}'))",
        "insert into pg_inherits values (id('numbers'), id('{}'))",
        "drop table pg_rewrite",  # The query about the catalog fails.
    ]:
        for table in ["customers", "items", "tickets"]:
            trial.server.catalog = obstacle.format(table)
            trial.asks(deletion(3), [ONE_CUSTOMER, UNKNOWN], "run in shop")

    # A parent by INHERITS is no obstacle, and nor is a table that the change doesn't lead to.
    trial.server.catalog = "insert into pg_inherits values (id('customers'), id('numbers')); insert into pg_rewrite values (id('items'))"
    trial.runs("update customers set id = 9 where id = 3;", ["1 row of customers to be updated in shop."])
