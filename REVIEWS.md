# Reviews

## 2027-01-08, at 87b0d35
I ran the built program on real terminals, with psql 15.18 and the stand-in server of test/harness.py, and in practice. Nothing ran on a real Postgres, so I only read the queries about the catalog and further rows. I saw no fault in those, or in which triggers are left out.

I tried lost connections with and without AUTOCOMMIT, 34 odd texts inside a string (as a marked paste and as plain keys, with and without readline, and in the C locale), stalled pastes, another session's change during a count, windows down to 1 by 1, and the relay inside itself, which stops at the inner prompt. A line of 1.5 MB took 5 s, and holding 50,000 statements took under a second.

### Bugs, worst first
**1. With AUTOCOMMIT off, half of a lost transaction is committed.** Start with `run psql -v AUTOCOMMIT=off shop`, where accounts 1 and 2 have 100 each. Paste this, and have the server close the connection when it gets the first UPDATE itself, after the count:

    update acc set bal = bal - 50 where id = 1;
    update acc set bal = bal + 50 where id = 2;
    commit;

- Right: `The transaction is no longer open.`, and the other two statements are held, by rule 7. The server had got psql's BEGIN, so a transaction was open and was lost. That's what happens if the paste begins with `begin;`.
- Seen: after psql's `Attempting reset: Succeeded.`, the second update and the commit ran on the new connection, with no warning from the relay. The accounts were left with 100 and 150. Two INSERTs and a commit do the same.

**2. A dropped connection can leave the session stuck for good.** Start with `run psql -v AUTOCOMMIT=off shop`, have the server end the idle session (`Server.drop`), and enter `select 1;`. Or start with `-v ON_ERROR_ROLLBACK=interactive`, enter `begin;`, drop the session, and paste `select 1; select 2;`.
- Right: the prompt comes back, and in the second case I'm told that the transaction has gone, and the rest is held. psql's prompt here is `shop=?> `, which is the relay's own `%/%R%x%# `. Plain psql shows it too, and reconnects at the next statement.
- Seen: `That isn't psql's usual prompt, so nothing will be typed at it.` After that no statement, `\c shop`, `\q`, Ctrl-C or Ctrl-D brings the prompt back. Only Ctrl-\ gets out, which loses all held text. If the first thing entered is a DELETE, the server's error isn't shown either.

**3. Characters such as U+0092 are silently dropped from an unmarked paste, and the altered statement runs.** Table t has the names `Ann`, `Bo` and `O<U+0092>Neil`, as a badly converted Windows apostrophe leaves it. Send `delete from t where name like '%<U+0092>%';` as plain keys, in UTF-8.
- Right: it deletes 1 row, as it does when the paste is marked, or it's refused, as README.md says of a control character. Plain psql passes it on whole.
- Seen: the server got `like '%%'`, and all 3 rows were deleted unasked, after `3 rows of t to be deleted in shop.` U+0085 and U+009B are dropped too, and an INSERT stores the shortened text.

**4. In practice, TRUNCATE … CASCADE isn't counted.** Start `practice`, and enter `truncate customers cascade;`.
- Right: `Also 1,200 rows of orders to be deleted.`, and the phrase `truncate 1400`. README.md says that this is counted, and NOTES.md that the toy's key acts on it.
- Seen: `the toy console can't run \gset here`, then `What it takes with it couldn't be counted.`, and the phrase `run in shop`. Once confirmed, it did empty orders.

### For the owner to decide
I saw each of these. The first three aren't among README.md's limits.
- **A function of yours that shares a built-in's name is taken for the built-in.** With a `reverse(id)` that has effects, `select reverse(7);` ran unasked. `delete from orders where reverse(id) = 1;` called it 600 times in the count, though I refused the deletion. Names such as `log`, `sign` and `translate` are on the same list.
- **Outside a transaction, a paste goes on after psql reconnects.** After `set search_path = staging;` and a dropped connection, `select 1; delete from orders where id = 1;` ran the deletion on the new connection, which never got the SET. The count's line only says `orders`.
- **A notification that comes during a count is never shown.** One that comes with a plain SELECT is.
- **A view's function runs in a count.** A condition on such a view called it 600 times before the question.
- **A small change has no second count.** Another session made 600 rows match just after the count. It said `0 rows`, and then `DELETE 600`, unasked.
- **An INSERT's triggers aren't named.** A one-row INSERT emptied a table of 600 rows, unasked. A trusted trigger emptied one too.
- **An unmarked paste that stalls is taken for typing.** After 0.7 s, its `delete 600` answered the question, and a deletion that followed a refused COPY ran.
- **`-c` isn't seen behind another program.** `run env psql -c 'delete from orders' shop` deleted 600 rows.
- **A psql variable named 2 runs unchecked** in `[a:2]`. One that held a DELETE emptied the table. That takes some contriving.
- **After `\set PROMPT1 '%/=> '`,** an open transaction is reported as `The transaction didn't begin.`, and its counts have no savepoint.

I didn't try the limits that need a real server: a REPEATABLE READ snapshot, a reload of settings, and a trusted function that returns several rows.
