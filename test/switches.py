#!/usr/bin/env python3
"""Checks that a paste stops when a real psql may not be where its \\c was meant to take it."""

from harness import finish, start

# A \c that leaves the database's name as it was holds the rest, whether or not it worked.
for switch, reply in [
    ("\\c shop ann 127.0.0.1 1", "Previous connection kept"),
    ("\\c shop nobody", "Previous connection kept"),
    ("\\c shop ann", "You are now connected"),
]:
    server, user = start()
    user.paste(f"{switch}\ndelete from orders where id = 5;")
    user.see(reply, "Holding what came after it: 1 statement.", "shop=>")
    assert finish(server, user) == [] and server.value("select count(*) from orders where id = 5") == 1

# The rest goes on if that name was its one argument, or if the name has changed.
for switch in ["\\c shop", "\\c staging ann"]:
    server, user = start()
    user.paste(f"{switch}\nselect 1;")
    user.see("(1 row)")
    assert finish(server, user) == ["select 1;"]

# A \c after another command is noticed too, and with two on a line the prompt can't show which worked.
for switch in ["\\x \\c shop nobody", "\\c staging \\c staging nobody"]:
    server, user = start()
    user.paste(f"{switch}\nselect 1;")
    user.answer("run in shop\n")
    user.see("Previous connection kept", "Holding what came after it: 1 statement.")
    assert finish(server, user) == []

# Output that doesn't end its line isn't part of the database's name.
server, user = start()
user.paste("\\echo -n 'Switching... '\n\\c staging nobody\ndelete from orders where id = 5;")
user.see("Previous connection kept")
assert "Holding what came after it: 1 statement." in user.see("shop=>")
assert finish(server, user) == []
