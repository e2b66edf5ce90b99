#!/usr/bin/env python3
"""Checks that a real psql's results aren't taken for its prompt when a link pauses in them."""

from harness import SHOP, Server, User, finish, start
from link import behind_link

SETUP = SHOP + """
create table events as select id, '{:id => ' || id || ', :kind => "signup", :plan => "free"}' as payload from orders limit 200;
create table archive (id, payload);
"""

for pause in [0.01, 1]:
    server, user = start("--csv", "-v", "AUTOCOMMIT=off", setup=SETUP, launcher=behind_link(r'100,"\{:id => ', pause))
    user.paste("insert into archive select * from events returning *;\ndelete from events where id > 0;\ncommit;")
    user.answer("run in shop\n")
    rows = "".join(f'{n},"{{:id => {n}, :kind => ""signup"", :plan => ""free""}}"\n' for n in range(1, 201))
    assert user.see("id,payload\n", "Held:") == rows + "INSERT 0 200\n"
    assert "A transaction is open" in user.see('Type "delete 200"')
    user.answer("delete 200\n")
    assert user.see("delete 200\n", "COMMIT") == "DELETE 200\n"
    user.quit()
    assert "ROLLBACK;" not in server.queries
    assert server.value("select count(*) from archive") == 200 and server.value("select count(*) from events") == 0

    server, user = start("-At", setup=SETUP, launcher=behind_link(r"a\r\nshop=> ", pause))
    user.paste("begin; select 'a' || chr(10) || 'shop=' || '> b'; delete from orders where id = 2; commit;")
    assert user.see("BEGIN\n", "COMMIT") == "a\nshop=> b\n1 row of orders to be deleted in shop.\nDELETE 1\n"
    user.quit()
    assert server.value("select count(*) from orders") == 599 and not server.data.in_transaction

    server, user = start("-x", setup=SETUP, launcher=behind_link(r"\{:id => 100, :kind => ", pause))
    user.paste("begin; select * from events; commit;")
    user.see("RECORD 200", "COMMIT")
    user.quit()
    assert server.queries == ["begin;", "select * from events;", "commit;"]


def transcript(link, *options):
    server, user = start(*options, launcher=link)
    user.paste("begin; select 'a' || chr(10) || 'shop=> b' || chr(13) || 'x=# Password: c' as v; delete from log where n = 2; rollback;")
    shown = user.see("BEGIN", "ROLLBACK")
    return shown, finish(server, user)


for output_format in ["aligned", "unaligned", "csv", "html", "asciidoc"]:
    for expanded in ["on", "off"]:
        options = ["-P", f"format={output_format}", "-P", f"expanded={expanded}"]
        assert transcript(behind_link("[>#] ", 0.01), *options) == transcript([], *options), options

assert transcript(behind_link("Password: ", 2.5), "-At") == transcript([], "-At")

# A blank first row isn't taken for the end of the line that was typed.
for link in [[], behind_link(r"\n", 0.01)]:
    for options in [[], ["--no-readline"]]:
        server, user = start("-At", *options, launcher=link)
        user.paste("begin; select '' union all select 'b'; rollback;")
        assert user.see("BEGIN\n", "ROLLBACK") == "\nb\n"
        user.quit()

# A row that comes before the first prompt is shown too.
open("psqlrc", "w").write("select 'staging=*> a' union all select 'b';")
server = Server(SETUP)
psql = [word for word in server.psql if word != "-X"]
user = User("run", *behind_link(r"staging=\*> ", 1), "sh", "-c", 'stty -echo; exec "$@"', "sh", *psql, "-At", "shop", PSQLRC="psqlrc")
user.see("staging=*> a\nb\n", "shop=>")
user.paste("delete from orders where id = 1;")
user.see("1 row of orders to be deleted in shop.\nDELETE 1\n")
user.quit()
