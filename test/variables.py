#!/usr/bin/env python3
"""Checks that a change gets the value that each of a real psql's variables had before the count."""

import itertools, re, subprocess
from harness import Server, echo, start

SETUP = "create table orders (id, note); insert into orders (id) values (1), (2), (3);"

listing = subprocess.check_output([*Server(SETUP).psql, "-c", "\\set", "shop"], text=True)
names = re.findall(r"^(\w+) = ", listing, re.M) + ["ERROR", "ROW_COUNT", "SQLSTATE"]  # A query adds these.
assert "LAST_ERROR_MESSAGE" in names

EARLIER = ["select id from orders;", "begin; select id from orders;", "select * from \"it's\\n gone\";"]
for earlier, quote, count_fails in itertools.product(EARLIER, "'\"", [False, True]):
    server, user = start(setup=SETUP)
    values = " || ".join(f":{quote}{name}{quote}" for name in names)
    change = f"update orders set note = {values} where {'nope' if count_fails else 'id = 1'};"
    user.paste(f"{earlier}\n{echo('it reads')} {change}\n{change}")
    expected = user.see("it reads ", "\n")
    if count_fails:
        user.answer("run in shop\n")
    user.quit()
    assert server.queries[-1] == expected, (server.queries[-1], expected)
