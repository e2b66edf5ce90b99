#!/usr/bin/env python3
"""Checks that the database and the transaction are followed, however a real psql is set up."""

import ctypes.util, re, time
from harness import CTRL_D, Server, User, start

SETUP = "create table orders (id); insert into orders values (1);"


def check(*options, relay_options=(), launcher=(), disturb=lambda user: None):
    server, user = start(*options, setup=SETUP, relay_options=relay_options, launcher=launcher)

    # A question names the database and the transaction, which a count that fails doesn't spoil.
    user.paste("begin;")
    user.see("shop=*>")
    disturb(user)
    user.paste("delete from orders where nope;")
    question = user.see("to run it")
    assert re.search('A transaction is open.*Type "run in shop"', question, re.S), (options, question)
    user.answer("no\n")
    user.see("Not run.", "shop=*>")

    # A \c that fails isn't taken for one that worked.
    user.paste("rollback;")
    user.see("shop=>")
    disturb(user)
    user.paste("\\c staging nobody\ndelete from orders where id = 1;")
    user.see("Previous connection kept")
    assert "Holding what came after it: 1 statement." in user.see("shop=>"), options
    user.quit(CTRL_D)
    assert server.value("select count(*) from orders") == 1


# The second of these fronts is different each time.
for front in ["%n@%m ", "%`date +%N` ", "%[%033[1;31m%]"]:
    for transaction_mark in ["%x", ""]:
        check("-v", f"PROMPT1={front}%/%R{transaction_mark}%# ")


def printing(script):
    def disturb(user):
        user.paste(script)
        user.see("left over")
    return disturb


def resize(user):
    for columns in (90, 100):
        user.resize(columns, 30)
        time.sleep(0.2)


# Whatever shares the prompt's line isn't part of it. Output is still shown.
ECHOING = ["sh", "-c", 'stty echo; exec "$@"', "sh"]  # as a container's terminal does
for options, launcher in [((), ()), (["--no-readline"], ()), ((), ECHOING)]:
    for disturb in [
        printing("\\echo -n left 'over'"),
        printing("\\echo -n ' ' left 'over' x=> ''"),
        printing("\\pset format unaligned\n\\t on\n\\pset recordsep_zero\nselect 'left' || ' over" + "." * 1800 + "';"),
        resize,
    ]:
        check(*options, launcher=launcher, disturb=disturb)

# Nor is the server, even if it's wider than the console's window. Ours stays wide, so that we
# don't cut the prompt short.
for echo in ["-echo", "echo"]:
    narrow = ["sh", "-c", f'stty {echo} cols 40; LC_ALL=C exec "$@"', "sh"]
    check("-U", "ann of " + "a" * 50, relay_options=["--show-server"], launcher=narrow, disturb=resize)

# With --show-server, each prompt and question follows the connection.
server = Server(SETUP)
address = "127.0.0.1:{}".format(server.listener.getsockname()[1])
user = User("--show-server", "run", *server.psql, "shop")
assert user.see("shop=>").splitlines()[-1] == f"ann@{address} "
user.press("begin;\nrollback\n;\n")
user.see(f"ann@{address} shop=*> rollback\n", f"ann@{address} shop-*> ;\n")
for is_down, name in [(True, "ann"), (False, "bob")]:
    server.is_down = is_down
    user.paste("\\c shop bob\nselect 1;")
    user.see("Holding what came after it: 1 statement.", f"{name}@{address} shop=>")
    user.paste("drop table log;")
    user.see(f"Held: drop table log;\nOn {name}@{address}.\n", 'Type "run in shop"')
    user.answer("no\n")
    user.see("Not run.", "shop=>")

server.is_down = True
server.drop()
user.paste("select 1;")
assert "@" not in user.see("Attempting reset: Failed.", "!?>")
user.paste("drop table log;")
assert "On " not in user.see("Held:", "to run it")
user.answer("no\n")
user.see("Not run.", "!?>")
user.quit(CTRL_D)
assert server.take_queries() == ["begin;", "rollback\n;"]

user = User("--show-server", "practice")
user.paste("drop table orders;")
assert not re.search("@|On ", user.see("to run it"))
user.press("\x1c")
assert user.exit_code() == 131

# A script may set the prompts. After PROMPT1, it takes Ctrl-C to have them sealed again.
for name in ["PROMPT1", "PROMPT2"]:
    open("script.sql", "w").write(f"\\set {name} '%/=> '")
    server, user = start(setup=SETUP)
    user.paste("begin;\n\\i script.sql")
    user.answer("run in shop\n")
    if name == "PROMPT1":
        user.see("That isn't psql's usual prompt")
        user.press("\x03")
    user.see("shop=*>")
    user.paste("select\n6 * 7;")
    user.see("42\n", "shop=*>")
    user.quit(CTRL_D)

# Some builds of psql have libedit in place of readline, which draws a prompt in its own way.
if libedit := ctypes.util.find_library("edit"):
    for echo in ["-echo", "echo"]:
        narrow = ["sh", "-c", f'stty {echo} cols 30; LD_PRELOAD={libedit} exec "$@"', "sh"]
        check(relay_options=["--show-server"], launcher=narrow, disturb=resize)
