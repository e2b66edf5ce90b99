# Reviews

## 2027-01-08, at 87b0d35
I ran the built program on real terminals, with psql 15.18 and the stand-in server of test/harness.py, and in practice. Nothing ran on a real Postgres, so I only read the queries about the catalog and further rows. I saw no fault in those, or in which triggers are left out.

I tried lost connections with and without AUTOCOMMIT, 34 odd texts inside a string (as a marked paste and as plain keys, with and without readline, and in the C locale), stalled pastes, another session's change during a count, windows down to 1 by 1, and the relay inside itself, which stops at the inner prompt. A line of 1.5 MB took 5 s, and holding 50,000 statements took under a second.

### Bugs, worst first
**1. With AUTOCOMMIT off, half of a lost transaction is committed.** Start with `run psql -v AUTOCOMMIT=off shop`, where accounts 1 and 2 have 100 each. Paste this, and have the server close the connection when it gets the first UPDATE itself, after the count:

    update acc set bal = bal - 50 where id = 1;
    update acc set bal = bal + 50 where id = 2;
    commit;

- Right: `The transaction is no longer open.`, and the other two statements are held, by rule 7. The server had got psql's BEGIN, so a transaction was open and was lost. That's what happens if the paste begins with `begin;`.
- Seen: after psql's `Attempting reset: Succeeded.`, the second update and the commit ran on the new connection, with no warning from the relay. The accounts were left with 100 and 150. Two INSERTs and a commit do the same.

**2. A dropped connection can leave the session stuck for good.** Start with `run psql -v AUTOCOMMIT=off shop`, have the server end the idle session (`Server.drop`), and enter `select 1;`. Or start with `-v ON_ERROR_ROLLBACK=interactive`, enter `begin;`, drop the session, and paste `select 1; select 2;`.
- Right: the prompt comes back, and in the second case I'm told that the transaction has gone, and the rest is held. psql's prompt here is `shop=?> `, which is the relay's own `%/%R%x%# `. Plain psql shows it too, and reconnects at the next statement.
- Seen: `That isn't psql's usual prompt, so nothing will be typed at it.` After that no statement, `\c shop`, `\q`, Ctrl-C or Ctrl-D brings the prompt back. Only Ctrl-\ gets out, which loses all held text. If the first thing entered is a DELETE, the server's error isn't shown either.

**3. Characters such as U+0092 are silently dropped from an unmarked paste, and the altered statement runs.** Table t has the names `Ann`, `Bo` and `O<U+0092>Neil`, as a badly converted Windows apostrophe leaves it. Send `delete from t where name like '%<U+0092>%';` as plain keys, in UTF-8.
- Right: it deletes 1 row, as it does when the paste is marked, or it's refused, as README.md says of a control character. Plain psql passes it on whole.
- Seen: the server got `like '%%'`, and all 3 rows were deleted unasked, after `3 rows of t to be deleted in shop.` U+0085 and U+009B are dropped too, and an INSERT stores the shortened text.

**4. In practice, TRUNCATE … CASCADE isn't counted.** Start `practice`, and enter `truncate customers cascade;`.
- Right: `Also 1,200 rows of orders to be deleted.`, and the phrase `truncate 1400`. README.md says that this is counted, and NOTES.md that the toy's key acts on it.
- Seen: `the toy console can't run \gset here`, then `What it takes with it couldn't be counted.`, and the phrase `run in shop`. Once confirmed, it did empty orders.

### For the owner to decide
I saw each of these. The first three aren't among README.md's limits.
- **A function of yours that shares a built-in's name is taken for the built-in.** With a `reverse(id)` that has effects, `select reverse(7);` ran unasked. `delete from orders where reverse(id) = 1;` called it 600 times in the count, though I refused the deletion. Names such as `log`, `sign` and `translate` are on the same list.
- **Outside a transaction, a paste goes on after psql reconnects.** After `set search_path = staging;` and a dropped connection, `select 1; delete from orders where id = 1;` ran the deletion on the new connection, which never got the SET. The count's line only says `orders`.
- **A notification that comes during a count is never shown.** One that comes with a plain SELECT is.
- **A view's function runs in a count.** A condition on such a view called it 600 times before the question.
- **A small change has no second count.** Another session made 600 rows match just after the count. It said `0 rows`, and then `DELETE 600`, unasked.
- **An INSERT's triggers aren't named.** A one-row INSERT emptied a table of 600 rows, unasked. A trusted trigger emptied one too.
- **An unmarked paste that stalls is taken for typing.** After 0.7 s, its `delete 600` answered the question, and a deletion that followed a refused COPY ran.
- **`-c` isn't seen behind another program.** `run env psql -c 'delete from orders' shop` deleted 600 rows.
- **A psql variable named 2 runs unchecked** in `[a:2]`. One that held a DELETE emptied the table. That takes some contriving.
- **After `\set PROMPT1 '%/=> '`,** an open transaction is reported as `The transaction didn't begin.`, and its counts have no savepoint.

I didn't try the limits that need a real server: a REPEATABLE READ snapshot, a reload of settings, and a trusted function that returns several rows.

## 2027-01-08, second review, at afff8a7
The code hasn't changed since the review above, so I looked elsewhere, and number my bugs on from its four. I ran the built program with psql 15.18 and the stand-in server, and in practice. Again nothing ran on a real Postgres, nor through a real ssh.

I tried a slow link, a console that echoes, psql's own state after a count, a user's .inputrc and language, and keys typed around a question. These gave no trouble: 500 mangled statements in practice, Ctrl-Z during a question, a marked paste that stalls for 12 s, 200,000 rows of output (3 s), and a DELETE of 30,000 lines (2 s).

"Behind a slow link" means that a small script stood in for `ssh -t`. It ran psql on a second pseudo-terminal, put the first in raw mode, and passed psql's output on in reads of up to 1,400 bytes, 10 ms apart.

### Bugs, worst first
**5. Behind a slow link, a row of data is taken for the prompt, and the relay can then roll back my work.** Table events has the ids 1 to 200, each with a payload such as `{:id => 7, :kind => "signup", :plan => "free"}`, and archive is empty. Run `psql --csv -v AUTOCOMMIT=off shop` behind a slow link. Paste this, and confirm both questions:

    insert into archive select * from events returning *;
    delete from events where id > 0;
    commit;

- Right: archive has 200 rows and events has none, as happens without the link. Counting mustn't spoil my transaction (rules 6 and 14).
- Seen, in 4 runs of 4: **both tables ended up empty.** The server got the INSERT, a count, the relay's own `ROLLBACK;`, and later the DELETE and the commit. The question was the usual `delete 200`, and nothing on the screen spoke of a rollback.
- It also shows with AUTOCOMMIT on. With `psql -x` and 300 rows, `begin; select * from events; commit;` said `The transaction is no longer open.` while it was open, and held the commit. With `--csv` and 2,000 rows, a deletion after the SELECT asked for the phrase `run in 214,"{:id`, and a row was shown with its start missing. Whether it happens depends on where the pieces end. I didn't see it with psql's default format, or without the link.

**6. A binding in .inputrc changes a statement after it has been checked.** Give .inputrc the lines `set editing-mode vi` and `"jk": vi-movement-mode`, as many vi users do. Send `update t set name = 'Dijkstra' where id = 1;` as a marked paste.
- Right: the name becomes `Dijkstra`, as it does when the same paste goes to plain psql with that .inputrc.
- Seen: the screen showed `'Dijkstra'` and `UPDATE 1`, but the server got `set name = 'Dtra'`, and stored that. There was no warning.

**7. After a refusal, `\g` or `\gx` repeats one of the relay's hidden statements, and that can abort my transaction.** Enter `begin; insert into log values (5,'x'); select count(*) from orders;`. Then enter `delete from orders;` and refuse it. Enter `\gx`, and confirm that.
- Right: my SELECT runs again, since it's the last statement of mine that ran, or else `\gx` is refused. The transaction isn't spoiled (rule 6).
- Seen: the server got `RELEASE SAVEPOINT second_thoughts;`, which failed. The prompt became `shop=!>`, so the INSERT could no longer be committed.
- Outside a transaction it gives a wrong answer in silence. After a SELECT and a refused DELETE, `\g backup.txt` wrote the relay's JSON about the catalog to the file, in place of my rows.

**8. A count writes in my `\o` file.** Enter `\o out.txt` and confirm it. Enter `select id from orders where id < 3;`, then `begin; delete from orders where id = 1;`, and refuse that.
- Right: the file has only the output of my own statements, since counting changes nothing (rule 6).
- Seen: it also has a table with the row `rows_9fa5916a=1!`, and the tags of the relay's SAVEPOINT, ROLLBACK and RELEASE. The relay said `Its rows couldn't be counted.`, with no reason. README.md and NOTES.md don't mention that limit.

**9. `\g (pager=always)` isn't refused, and leaves the session stuck.** Enter `select * from orders \g (pager=always)`, with less as the pager.
- Right: it's refused, as README.md says of turning on the pager.
- Seen: it asked for `run in shop`, and then less started. No `q`, `\q`, Ctrl-C or Ctrl-D brought the prompt back.

**10. A psql that speaks German can't be given its password.** Start with `LANGUAGE=de`, and a server that wants a password.
- Right: I'm asked for it, as in English. README.md only says that English is needed for noticing a lost COMMIT.
- Seen: `Passwort für Benutzer ann:`, and then `That isn't psql's usual prompt, so nothing will be typed at it.` Typing the password did nothing.

**11. Held text picks up keys that weren't part of it.** In both cases the text is shown again before it can run.
- Send `delete from orders where id < 20;`, `select 1;` and `delete from log where n = 1` as three lines of plain keys, with no line break at the end. Answer `19` by mistake, and then `delete 19`. The last line should still say `n = 1`, but `\held` gave back `delete from log where n = 119`.
- During `select pg_sleep(3);`, type `delete from orders where id = 1`, Ctrl-C, and at once `2;` and Enter. Ctrl-C should end that line, but `\held` gave back `delete from orders where id = 12;`.

**12. Without readline, a result loses its first row if that's blank.** Run `psql -n -At shop`, and enter `select '' union all select 'b';`. Plain psql shows an empty line and then `b`. The relay showed only `b`.

### For the owner to decide
I saw each of these. The first two are limits that README.md or NOTES.md names.
- **A COMMIT that loses its connection isn't noticed in German.** With `LANGUAGE=de`, I dropped the session after an INSERT in a transaction. `commit; delete from orders where id = 1;` then deleted the row, though the INSERT was lost. In English it's held.
- **A paste goes on after an SQL error.** An INSERT that was meant to copy a row failed, and the DELETE of that row ran unasked.
- **Held text doesn't remember where it was held.** A small deletion that was held in a transaction in shop came back by `\held` in staging, with no transaction, and ran at Enter with no word of that.
- **Behind a link, `psql -n` cuts a long line in silence.** A two-line string of 6,004 characters was stored with 4,073. Without the link it's whole. That's the far terminal's limit on a line, but the relay could refuse such a line.

Bugs 1, 2, 3, 5, 6 and 12 have since been fixed, as have the gaps about a paste after psql reconnects, PROMPT1, a COMMIT in German, and a long line behind a link.
