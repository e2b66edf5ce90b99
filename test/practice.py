#!/usr/bin/env python3
"""Runs the relay and the toy console on real terminals, with real signals."""

import os, signal, termios
from harness import CTRL_D, User

user = User("practice")
user.see("shop=#")
user.paste("begin;\ndelete from orders\nwhere status = 'canceled';\ndelete from customers;\ncommit;")
user.see("200 rows of orders to be deleted in shop.", "A transaction is open")
user.answer("delete 200\n")
user.see("DELETE 200", "It has no WHERE.")
user.answer("no\n")
user.see("Holding what came after it: 1 statement.", "shop=*#")
user.press("rollback; select count(*) from orders;\n")
user.see("ROLLBACK", " 1200", "shop=#")

user.paste("begin; delete from customers where id <= 2; select count(*) from orders; rollback;")
user.see("2 rows of customers to be deleted in shop.\nAlso 12 rows of orders to be deleted.\n14 rows in all.")
user.answer("delete 14\n")
user.see(" 1188", "ROLLBACK", "shop=#")

# A terminal would cut this line short, and the condition would change.
user.press("delete from orders where id > 0" + " " * 9000 + "and id = 5;\n")
user.see("1 row of orders", "DELETE 1\n", "shop=#")
user.quit(CTRL_D)

# A signal ends the relay, which gives the terminal back as it was.
user = User("practice")
user.see("shop=#")
os.kill(user.pid, signal.SIGTERM)
assert user.exit_code() == -signal.SIGTERM
assert termios.tcgetattr(user.terminal)[3] & termios.ICANON

user = User("run", "sh", "-c", "echo no server; exit 9")
user.see("no server")
assert user.exit_code() == 9

user = User("run", "sh", "-c", "echo bye; kill -9 $$")
user.see("bye")
assert user.exit_code() == 137

# An argument isn't changed if it isn't UTF-8, since psql's -v can put it in a statement.
user = User("run", "sh", "-c", 'printf %s "$0" | od -An -tx1; echo end', b"caf\xe9")
assert user.see("end").split() == ["63", "61", "66", "e9"]
assert user.exit_code() == 0

user = User("run", "no-such-console")
user.see("the console didn't start")
assert user.exit_code() == 1
