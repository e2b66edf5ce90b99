#!/usr/bin/env python3
"""Checks what's said, through a real psql, about the rows that a change takes with it."""

import contextlib, sqlite3
from harness import echo, start

CUSTOMERS = """
pragma foreign_keys = on;
create table numbers as with recursive t(n) as (select 1 union all select n + 1 from t where n < 66) select n from t;
create table customers (id int primary key, name);
create table orders (id int primary key, customer_id references customers (id) on delete cascade on update cascade);
create table items (order_id references orders (id) on delete cascade on update cascade);
create table tickets (id, customer_id references customers (id) on delete set null on update cascade);
insert into customers (id) values (1), (2), (3);
insert into orders select n, 1 + (n > 20) from numbers where n <= 22;
insert into items select (n + 2) / 3 from numbers;
insert into tickets values (1, 1), (2, 1), (3, 2);
"""
ONE_CUSTOMER = "1 row of customers to be deleted in shop."
UNKNOWN = "What it takes with it couldn't be counted."


@contextlib.contextmanager
def customers(more_setup="", psql_options=(), **options):
    """A session on the tables above, in a window that's wide enough for any line."""
    server, user = start(*psql_options, setup=CUSTOMERS + more_setup, columns=200, **options)
    yield server, user
    user.quit()


def check_asks(user, paste, lines, phrase, answer="no"):
    """Checks a question's lines and its phrase, and returns what was shown before it."""
    user.paste(paste)
    before = user.see("Held: ")
    shown = user.see("\n", '\nType "').splitlines()[:-1]
    assert shown == lines, shown
    assert user.see('" to run it') == phrase
    if answer:
        user.answer(f"{answer}\n")
    if answer == "no":
        user.see("Not run.", ">")
    return before


def check_runs(user, change, lines):
    """Checks that a change runs unasked, after these lines."""
    user.paste(f"{echo('it begins')}\n{change}\n{echo('it ends')}")
    *shown, tag = user.see("it begins\n", "it ends").splitlines()
    assert shown == lines and tag.startswith(change.split()[0].upper()), (shown, tag)


def deletion(customer):
    return f"delete from customers where id = {customer};"


# A change that takes nothing with it adds nothing to the screen.
with customers("""create table "It's \\ :odd" (id); insert into "It's \\ :odd" values (1);""") as (server, user):
    check_runs(user, deletion(3), [ONE_CUSTOMER])
    check_runs(user, """update customers set "name" = 'x' where id = 1;""", ["1 row of customers to be updated in shop."])
    check_runs(user, """delete from "It's \\ :odd" where id = 1;""", ["""1 row of "It's \\ :odd" to be deleted in shop."""])

# Some tables hide what a change to them does.
with customers("create view people as select * from customers;") as (server, user):
    check_asks(user, "delete from people where id = 1;", ["1 row of people to be deleted in shop.", UNKNOWN], "run in shop")
    for obstacle in [
        "update pg_class set relrowsecurity = 1 where oid = id('{}')",
        "update pg_class set relkind = 'f' where oid = id('{}')",
        "insert into pg_rewrite values (id('{}'))",
        "insert into pg_inherits values (id('numbers'), id('{}'))",
        "drop table pg_rewrite",  # The query about the catalog fails.
    ]:
        for table in ["customers", "items", "tickets"]:
            server.catalog = obstacle.format(table)
            check_asks(user, deletion(3), [ONE_CUSTOMER, UNKNOWN], "run in shop")

    # A parent by INHERITS is no obstacle, and nor is a table that the change doesn't lead to.
    server.catalog = "insert into pg_inherits values (id('customers'), id('numbers')); insert into pg_rewrite values (id('items'))"
    check_runs(user, "update customers set id = 9 where id = 3;", ["1 row of customers to be updated in shop."])


def also(rows, table, participle="deleted"):
    return f"Also {rows} row{'s' * (rows != 1)} of {table} to be {participle}."


OVER = "That's over the limit of 10."
FIRST = [ONE_CUSTOMER, also(60, "items"), also(20, "orders"), also(2, "tickets", "updated"), "83 rows in all.", OVER]
SECOND = [ONE_CUSTOMER, also(6, "items"), also(2, "orders"), "Also 1 row of tickets to be updated.", "10 rows in all."]
LEFT = "select (select count(*) from orders) || ' ' || (select count(*) from items)"

# The total is what's held to the limit, and what the phrase has.
with customers() as (server, user):
    before = server.data.total_changes
    check_asks(user, f"{deletion(1)} select 1;", FIRST, "delete 83", answer="delete 1")
    user.see("delete 1\n", 'Type "delete 83"')
    user.answer("no\n")
    user.see("Holding what came after it: 1 statement.", "shop=>")
    assert server.take_queries() == ["COUNT FROM customers WHERE id = 1;", "CATALOG", "FURTHER"]
    assert server.data.total_changes == before
    check_asks(user, f"{deletion(1)} select 1;", FIRST, "delete 83", answer="delete 83")
    user.see("DELETE", "(1 row)", "shop=>")
    assert server.value(LEFT) == "2 6"
    check_runs(user, deletion(2), SECOND)

with customers("insert into tickets values (4, 2);") as (server, user):
    check_asks(user, deletion(2), [*SECOND[:3], also(2, "tickets", "updated"), "11 rows in all.", OVER], "delete 11")

# A row counts once, however it's reached. The keys are taken as they stand at each count.
with customers("""
create table staff (id int primary key, boss references staff (id) on delete cascade);
insert into staff select n, nullif(n - 1, 0) from numbers where n <= 15;
""") as (server, user):
    check_asks(user, deletion(1), FIRST, "delete 83")
    server.data.execute("alter table tickets add order_id references orders (id) on delete cascade")
    server.data.execute("update tickets set order_id = 5 where id = 1")
    check_asks(user, deletion(1), [*FIRST[:3], also(1, "tickets"), also(1, "tickets", "updated"), *FIRST[4:]], "delete 83")
    lines = ["2 rows of staff to be deleted in shop.", also(13, "staff"), "15 rows in all.", OVER]
    check_asks(user, "delete from staff where id <= 2;", lines, "delete 15")

# An update reaches the rows that refer to an assigned column, even if its value stays.
with customers() as (server, user):
    for assignment in ["id = 9", '"id" = 9', "(name, ID) = ('x', id)"]:
        lines = ["1 row of customers to be updated in shop.", also(20, "orders", "updated"), also(2, "tickets", "updated")]
        check_asks(user, f"update customers set {assignment} where id = 1;", [*lines, "23 rows in all.", OVER], "update 23")

# The second count is of the total too.
for meanwhile, expected in [
    ("insert into items select 1 from numbers limit 11", ["The count has grown from 83 to 94.", 'Type "delete 94 or more"']),
    ("insert into items select 1 from numbers limit 10", ["The count is now 93.\nDELETE", "shop=>"]),
    ("alter table customers add best references orders (id) on delete cascade", [f"{ONE_CUSTOMER}\n{UNKNOWN}", 'Type "run in shop"']),
]:
    with customers() as (server, user):
        check_asks(user, deletion(1), FIRST, "delete 83", answer=None)
        server.data.execute(meanwhile)
        user.answer("delete 83\n")
        user.see(*expected)
        if "Type" in expected[1]:
            assert server.value("select count(*) from orders") == 22
            user.answer(expected[1].split('"')[1] + "\n")
            user.see("DELETE", "shop=>")
        assert server.value(LEFT) == "2 6"

# A table that can't be read doesn't spoil the transaction.
with customers() as (server, user):
    server.data.set_authorizer(lambda action, table, *_: action == sqlite3.SQLITE_READ and table == "items")
    assert "ERROR:  access to items" in check_asks(user, f"begin; {deletion(2)}", [ONE_CUSTOMER, UNKNOWN], "run in shop")
    user.paste("select 1;")
    user.see("(1 row)", "shop=*>")

# It's the same however psql is set up, and each query gets the variables' values from before the first.
for options in ["--html", "--csv -x", "-P format=wrapped -P columns=30", "--echo-all --echo-queries", "--no-readline", "-v AUTOCOMMIT=off"]:
    with customers(psql_options=options.split()) as (server, user):
        user.paste("select id from customers limit 2;")
        user.paste(deletion(":'ROW_COUNT'"))
        user.see("\n".join(SECOND), "DELETE")


def trigger(table, name, function, events):
    return f"insert into pg_trigger (tgrelid, tgname, tgfoid, tgtype) values (id('{table}'), '{name}', '{function}', {events});"


AUDIT = trigger("orders", "audit", "log_change", events=1 | 8)  # AFTER DELETE … FOR EACH ROW
MAY_FIRE = "It may fire the trigger audit on orders, which calls log_change()."

# A trigger needs the phrase, unless it's trusted or disabled.
for options, alteration, is_named in [
    ([], "", True),
    ([], "update pg_trigger set tgconstraint = 7", True),  # CREATE CONSTRAINT TRIGGER
    (["--trust", "audit"], "", True),
    (["--trust", "log_change"], "", False),
    ([], "update pg_trigger set tgenabled = 'D' where tgname = 'audit'", False),
]:
    with customers(catalog=AUDIT + alteration, relay_options=options) as (server, user):
        if is_named:
            check_asks(user, deletion(2), [*SECOND, MAY_FIRE], "delete 10")
        else:
            check_runs(user, deletion(2), SECOND)
        check_runs(user, "update orders set customer_id = 3 where id = 1;", ["1 row of orders to be updated in shop."])

# A function is trusted by its name as it's shown.
STAMPS = trigger("tickets", "a", '"Stamp"', events=16) + trigger("tickets", "b", "stamp", events=16)
with customers(catalog=STAMPS + AUDIT, relay_options=["--trust", '"Stamp"']) as (server, user):
    triggers = [MAY_FIRE, "It may fire the trigger b on tickets, which calls stamp()."]
    check_asks(user, deletion(3), [ONE_CUSTOMER, triggers[1]], "delete 1")  # A statement trigger needs no rows.
    check_asks(user, deletion(1), [*FIRST[:-1], *triggers, OVER], "delete 83")

BOTH = AUDIT + trigger("tickets", "touch", "log_change", events=1 | 16)  # AFTER UPDATE … FOR EACH ROW
MAY_TOUCH = "It may fire the trigger touch on tickets, which calls log_change()."

# A row trigger is only named if its table has rows at stake.
with customers(catalog=BOTH) as (server, user):
    check_runs(user, deletion(3), [ONE_CUSTOMER])
    check_asks(user, deletion(2), [*SECOND, MAY_FIRE, MAY_TOUCH], "delete 10")
    check_runs(user, "delete from orders where id = 99;", ["0 rows of orders to be deleted in shop."])
    lines = ["1 row of orders to be deleted in shop.", also(3, "items"), "4 rows in all.", MAY_FIRE]
    check_asks(user, "delete from orders where id = 1;", lines, "delete 4")

with customers(catalog=BOTH) as (server, user):
    check_runs(user, "update customers set id = 9 where id = 3;", ["1 row of customers to be updated in shop."])

with customers("insert into tickets values (4, 3);", catalog=BOTH) as (server, user):
    check_asks(user, deletion(3), [ONE_CUSTOMER, also(1, "tickets", "updated"), "2 rows in all.", MAY_TOUCH], "delete 2")

# The other reasons to ask stay.
with customers("delete from tickets where customer_id = 1;", catalog=BOTH) as (server, user):
    check_asks(user, deletion(1), [*FIRST[:3], "81 rows in all.", MAY_FIRE, OVER], "delete 81")

with customers("delete from orders;", catalog=BOTH) as (server, user):
    check_asks(user, "delete from orders;", ["0 rows of orders to be deleted in shop.", "It has no WHERE."], "delete 0")
    lines = ["0 rows of tickets to be updated in shop.", "It also calls mystery(), whose effects aren't known."]
    check_asks(user, "update tickets set id = mystery() where id = 99;", lines, "update 0")

# The server fires a statement trigger even if no row matches, so one that would fire is still named.
with customers(catalog="".join(trigger(table, "audit", "log_change", events=8) for table in ["orders", "items"])) as (server, user):
    check_asks(user, "delete from orders where id = 99;", ["0 rows of orders to be deleted in shop.", MAY_FIRE], "delete 0")
    check_asks(user, deletion(3), [ONE_CUSTOMER, MAY_FIRE], "delete 1")
    check_runs(user, deletion(99), ["0 rows of customers to be deleted in shop."])

# The second count decides afresh which tables have rows at stake.
with customers("delete from tickets where customer_id = 2;", catalog=BOTH) as (server, user):
    check_asks(user, deletion(2), [*SECOND[:3], "9 rows in all.", MAY_FIRE], "delete 9", answer=None)
    server.data.execute("insert into tickets values (3, 2)")
    user.answer("delete 9\n")
    assert user.see("delete 9\n", "DELETE") == f"{MAY_TOUCH}\nThe count is now 10.\n"
    user.see("shop=>")
    assert server.value(LEFT) == "20 60"

# One that's made during the question is named before the change runs.
with customers() as (server, user):
    check_asks(user, deletion(1), FIRST, "delete 83", answer=None)
    server.catalog = AUDIT
    user.answer("delete 83\n")
    user.see(f"{MAY_FIRE}\nDELETE", "shop=>")

# A TRUNCATE with CASCADE empties each table that it reaches, whatever the keys' actions, and even in a circle.
for setup in ["", "alter table customers add best references orders (id); alter table items add buyer references customers (id);"]:
    with customers(setup, catalog=AUDIT) as (server, user):
        own, ending = "3 rows of customers to be deleted in shop.", "It has no WHERE."
        lines = [own, also(66, "items"), also(22, "orders"), also(3, "tickets"), "94 rows in all."]
        check_asks(user, "truncate customers cascade;", [*lines, ending], "truncate 94")
        server.catalog = trigger("orders", "audit", "log_change", events=32)
        check_asks(user, "truncate customers cascade;", [*lines, MAY_FIRE, ending], "truncate 94")
        check_asks(user, "truncate customers;", [own, ending], "truncate 3")

# A table is named with its schema and quotes if it needs them, and a partitioned one counts as one.
with customers("""
attach ':memory:' as crm;
create table crm.leads ("Id" int primary key);
create table crm."Calls" ("a:b" references leads ("Id") on update set default);
insert into crm.leads values (1);
insert into crm."Calls" values (1);
create table visits_old (who references customers (id) on delete cascade);
create table visits_new (who references customers (id) on delete cascade);
insert into visits_old values (3), (3);
insert into visits_new values (3), (2);
create table visits (who);
""", catalog="""
update pg_class set relkind = 'p' where relname = 'visits';
update pg_class set relispartition = 1 where relname like 'visits_%';
insert into pg_inherits select oid, id('visits') from pg_class where relispartition;
insert into pg_partitioned_table values (id('visits'), '[1]');
""" + trigger("visits_old", "audit", "log_change", events=1 | 8)) as (server, user):
    lines = ["1 row of crm.leads to be updated in shop.", also(1, 'crm."Calls"', "updated"), "2 rows in all."]
    check_runs(user, 'update crm.leads set "Id" = 2 where true;', lines)
    on_partition = MAY_FIRE.replace("orders", "visits_old")
    check_asks(user, deletion(3), [ONE_CUSTOMER, also(3, "visits"), "4 rows in all.", on_partition], "delete 4")
    check_runs(user, "update visits set who = 1 where who = 9;", ["0 rows of visits to be updated in shop."])
    server.data.execute("insert into visits values (9)")
    check_asks(user, "update visits set who = 1 where who = 9;", ["1 row of visits to be updated in shop.", on_partition], "update 1")
    check_asks(user, deletion(2), [*SECOND[:4], also(1, "visits"), "11 rows in all.", on_partition, OVER], "delete 11")

# A key may refer to a column that's generated from the one that's assigned.
with customers("""
create table tags (name, code as (lower(name)) stored unique);
create table uses (code references tags (code) on update cascade);
insert into tags values ('A');
insert into uses values ('a');
""", catalog="""
insert into pg_attrdef values (7, id('tags'), 2);
insert into pg_depend values ('pg_attrdef', 7, 'pg_class', id('tags'), 1);
""") as (server, user):
    check_runs(user, "update tags set name = 'B' where true;", ["1 row of tags to be updated in shop.", also(1, "uses", "updated"), "2 rows in all."])

# A name from the catalog isn't typed if the console would take part of it as a key.
with customers("""create table notes ("\x15select 1;" references customers (id) on delete cascade);""") as (server, user):
    check_asks(user, deletion(3), [ONE_CUSTOMER, UNKNOWN], "run in shop")
    assert server.take_queries() == ["COUNT FROM customers WHERE id = 3;", "CATALOG"]

# A console that echoes our long queries, as one behind ssh does, doesn't put them on the screen.
for psql_options in [[], ["--no-readline"]]:
    with customers(launcher=["sh", "-c", 'stty echo cols 80; exec "$@"', "sh"], psql_options=psql_options) as (server, user):
        assert "SELECT" not in check_asks(user, deletion(1), FIRST, "delete 83")
        server.catalog = "drop table pg_rewrite"
        shown = check_asks(user, deletion(1), [ONE_CUSTOMER, UNKNOWN], "run in shop")
        assert "ERROR" in shown and "SELECT" not in shown, shown
