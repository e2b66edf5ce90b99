#!/usr/bin/env python3
"""Checks that the database and the transaction are followed, however a real psql is set up."""

import re, time
from harness import Server, User

SETUP = "create table orders (id); insert into orders values (1);"


def check(*options, launcher=(), disturb=lambda user: None):
    server = Server(SETUP)
    user = User("run", *launcher, *server.psql, *options, "shop")
    user.see("shop=>")

    # A question names the database and the transaction, which a count that fails doesn't spoil.
    user.paste("begin;")
    user.see("shop=*>")
    disturb(user)
    user.paste("delete from orders where nope;")
    question = user.see("to run it")
    assert re.search('A transaction is open.*Type "run in shop"', question, re.S), (options, question)
    user.answer("no\n")
    user.see("Not run.", "shop=*>")

    # A \c that fails isn't taken for one that worked.
    user.paste("rollback;")
    user.see("shop=>")
    disturb(user)
    user.paste("\\c staging nobody\ndelete from orders where id = 1;")
    user.see("Previous connection kept")
    assert "Holding what came after it: 1 statement." in user.see("shop=>"), options
    user.press("\x04")
    assert user.exit_code() == 0 and server.value("select count(*) from orders") == 1


# The second of these fronts is different each time.
for front in ["%n@%m ", "%`date +%N` ", "%[%033[1;31m%]"]:
    for transaction_mark in ["%x", ""]:
        check("-v", f"PROMPT1={front}%/%R{transaction_mark}%# ")


def printing(script):
    def disturb(user):
        user.paste(script)
        user.see("left over")
    return disturb


def resize(user):
    for columns in (90, 100):
        user.resize(columns, 30)
        time.sleep(0.2)


# Whatever shares the prompt's line isn't part of it. Output is still shown.
ECHOING = ["sh", "-c", 'stty echo; exec "$@"', "sh"]  # as a container's terminal does
for options, launcher in [((), ()), (["--no-readline"], ()), ((), ECHOING)]:
    for disturb in [
        printing("\\echo -n left 'over'"),
        printing("\\echo -n ' ' left 'over' x=> ''"),
        printing("\\pset format unaligned\n\\t on\n\\pset recordsep_zero\nselect 'left' || ' over" + "." * 1800 + "';"),
        resize,
    ]:
        check(*options, launcher=launcher, disturb=disturb)
