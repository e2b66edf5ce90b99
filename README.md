# Second Thoughts at the Console
This program is for people who work in a production database with `psql`. It's a relay between your terminal and that console. Before it passes on a DELETE, an UPDATE or a TRUNCATE, it shows how many rows are at stake. If the change is large, or the relay doesn't recognize a statement, you have to type a phrase to confirm it. If you refuse, the rest of your paste is held too.

## Try it
Build it on Linux, and start it on its toy console, whose data is made up:

    stet release -o out/second-thoughts
    out/second-thoughts practice

A small change runs once its count has been shown, and a large one waits for you:

```text
shop=# delete from orders where id = 100;
1 row of orders to be deleted in shop.
DELETE 1
shop=# delete from orders where status = 'canceled'; select count(*) from orders;
Held: delete from orders where status = 'canceled';
200 rows of orders to be deleted in shop.
That's over the limit of 10.
No transaction is open, so this can't be undone.
Type "delete 200" to run it, or "no": no
Not run.
Holding what came after it: 1 statement. To review that, type \held
```

The count includes the further rows that a change reaches through foreign keys. In the toy console, deleting a customer deletes their orders:

```text
shop=# delete from customers where id <= 2;
Held: delete from customers where id <= 2;
2 rows of customers to be deleted in shop.
Also 12 rows of orders to be deleted.
14 rows in all.
That's over the limit of 10.
No transaction is open, so this can't be undone.
Type "delete 14" to run it, or "no": delete 14
DELETE 2
```

`\held` puts held text back on your line, to edit, send or drop. Ctrl-C refuses or cancels a statement and holds the rest. Ctrl-D quits, and Ctrl-\ quits even if the console is stuck.

## Guard psql
Put `run` before your usual command. This opens a database named shop:

    out/second-thoughts run psql shop

This does the same behind ssh, on a host named db:

    out/second-thoughts run ssh -t db env INPUTRC=/dev/null psql shop

**Don't leave out `env INPUTRC=/dev/null` there.** Without it, a key binding in that host's .inputrc can alter a statement after it has been checked. You can use `psql -n` instead, which turns off psql's line editor.

Options go before `run` or `practice`:
- `--limit ROWS` sets the most rows that may change unasked. It's 10 unless you set it.
- `--trust FUNCTION` names a function of yours that changes nothing, and you can give it more than once. A trigger is left out if you trust its function, by the name that's shown.
- `--show-server` begins each prompt with the user, host and port, as in `ann@db.example:5432 shop=#`, and adds `On ann@db.example:5432.` to each question. Both are left out when there's no connection, and in the toy console.

## What's proved, and what's only tested
The proofs are about what the relay decides, given what it has read. These things are proved:
- A statement is handed to the console only if it was judged harmless, found to be small, or confirmed with its phrase.
- Words and semicolons inside quotes or comments don't change what kind of statement it's judged to be, or end it. That psql agrees on where those end is only tested.
- A recognized deletion or update runs unasked only if it has a WHERE, its count was shown, its total is within the limit, and no untrusted trigger was found.
- Keys that came before a question can't answer it, and nor can a paste that your terminal marks as one.
- Once you refuse a statement, or the relay notices a lost connection or transaction, what has arrived after it is held.

It's only tested that the relay reads psql's prompts correctly, notices each loss and finds every foreign key and trigger. It's also only tested that a count is the number of rows that will change, and that the server gets just the characters that you entered. The tests use a real psql, but **none runs against a real Postgres server, or through a real ssh.**

The rest of this page gives [the details](#how-it-works), [the limits](#limits), and the exact scope of [the proofs](#the-proofs-in-detail) and [the tests](#the-tests-in-detail).

## How it works
| Statement | What happens |
|-|-|
| Queries, transactions, settings, `\d`, `\c` and the like | It goes straight through |
| DELETE, UPDATE, TRUNCATE | Its rows are counted and shown, with those that it changes through foreign keys. Over the limit, with no WHERE, or if it may fire a trigger, you type the verb and the total |
| INSERT … VALUES | Over the limit, you type `insert` and the count |
| An INSERT whose values call `generate_series`, `unnest` or another built-in function that can return several rows, even in a subquery | Its rows can't be counted, so you type `run in` and the database's name |
| Anything else, a call of an unknown function, or a change that couldn't be counted | You type `run in` and the database's name |
| `\e`, `\prompt`, COPY FROM STDIN, turning on the pager, or a control character | It's refused, since the console would take keys that nobody has checked |
| Setting or unsetting PROMPT1 or PROMPT2 | It's refused, since the prompt then couldn't be told from a row |
| Anything with a `�`, which is how bytes that aren't UTF-8 are shown | It's refused, even if the `�` is a real one. `chr(65533)` gives that character |
| A backslash in a plain `'…'`, while `standard_conforming_strings` is off or can't be found out | It's refused, since the server may end the string somewhere else. Write it as `E'…'` |

### Counts
A count repeats a change's table and its condition. The verb, the assignments and the RETURNING list aren't typed before approval.

Foreign keys are followed to any depth, as they stand at each count, and each row counts once. That covers CASCADE, SET NULL and SET DEFAULT, ON DELETE and ON UPDATE, and a TRUNCATE of one table with CASCADE.

If only the change's own rows can be counted, you're told `What it takes with it couldn't be counted.`, and type `run in` and the database's name. That happens if a query fails or times out, if you may not read a table, or if the actions lead in a circle through several tables. It also happens if the change's table, or one that it leads to, is a view or a foreign table, or has a rule, children by INHERITS, or row security that applies to you.

Once you've typed a counted change's phrase, it's counted again. If the total has shrunk, or has grown by no more than the limit, the change runs, after `The count is now 43.` if it differs. If it has grown by more, you're asked for a phrase such as `delete 96 or more`, which runs it with no third count. A second count that fails is treated as a first one is.

### Triggers
A question names each trigger that the change may fire, with its table and its function. A trigger is named if it's enabled for what would be done to its table, and any of the change's own or further rows are in that table, whether deleted or updated. A partitioned table counts as one. So deleting a customer with no orders runs unasked, even if orders has a FOR EACH ROW trigger. A TRUNCATE names its triggers even for an empty table.

A FOR EACH STATEMENT trigger fires even if no row matches. So with no rows at stake it's still named, on the change's own table, and on one whose key acts on rows at stake. Deleting that customer names such a trigger on orders, but not one on a table that only refers to orders.

### Lost connections and transactions
Whenever the connection is lost during a statement or a count, you see psql's error, and the rest of the paste is held, with anything typed ahead. A change that was being counted isn't run or asked about. You're told `The transaction is no longer open.` if the prompt showed one, and otherwise `The connection was lost.` If the prompt is then `shop=?>`, psql hasn't reconnected yet. Use `\c`, or send a statement, which fails and makes it reconnect.

The rest is also held if a transaction disappears from the prompt with no COMMIT, END, ROLLBACK or ABORT, and after a BEGIN that fails.

### Your prompt and your key bindings
Whatever your own prompt is, you see psql's usual one, `%/%R%x%# `. The relay has psql put a random word around each prompt, which you don't see, so no row can pass for one.

Your .inputrc isn't read or changed. The console is started with `INPUTRC=/dev/null`, and `EDITRC=/dev/null` for a psql that has libedit, so that no key binding can alter a statement after it's checked.

## Limits
### What can run unchecked
- ssh, sudo, `docker exec` and a script that resets its environment don't pass INPUTRC on. The far side's .inputrc then applies, and can alter a statement or a count with no warning. Set it there, as in `run ssh -t db env INPUTRC=/dev/null psql shop`, or turn psql's line editor off with `psql -n`.
- A function of yours that has a built-in's name is taken for the built-in. It runs unasked, and in counts.
- What psql runs by itself isn't checked. So a console whose file name is `psql` isn't started if it has a `-c` or a `-f`, however that's spelled. Those options can't be seen behind ssh or a script, and nor can what's in `.psqlrc`.
- `:2` in brackets, as in `a[1:2]`, is taken for a slice, even if psql has a variable named 2, whose text would then run unchecked.
- The server is asked for `standard_conforming_strings` just before each statement or count that depends on it. A reload of its settings in the instant between the two isn't seen. Your text is always split as if the setting were on, so `'it\'s';` leaves a quote open, which Ctrl-C drops.

### What a count can disturb
- After a count, a bare `\g`, `\gx` or `\g file` repeats the relay's own last statement. That can abort a transaction, or write the wrong thing to the file.
- Under `\o`, a count writes in that file, and the change is reported as uncounted.
- A notification that comes during a count isn't shown.

### What a count can miss
- A trigger's work isn't counted or followed. A trusted one can change any number of rows unasked, or assign a column that a key refers to.
- In an INSERT, a trusted function is taken to give one row, however many it really gives.
- INSERT isn't checked for triggers or rules. Nothing is counted for DROP, or for a TRUNCATE of several tables or with RESTART IDENTITY, which are unrecognized.
- Keys and triggers are read from the catalog of Postgres 15. On an older server that query fails, so every change needs `run in`.
- In a REPEATABLE READ or SERIALIZABLE transaction, the catalog is read as of its snapshot. A key or a trigger that another session has added since isn't seen, though the server will act on it.
- The total may be more than what changes, since it includes rows whose values stay the same, and a key may yet refuse the whole change.
- A count leaves out what other sessions do once it has begun, to rows, keys or triggers. It doesn't know that a view or an operator may call a function, or that `a.f` or `(a).f` may call one of yours.
- The toy console can't count what TRUNCATE … CASCADE takes with it.

### Pastes and held text
- A paste goes on after an SQL error, unless the connection or a transaction was lost, or a BEGIN failed.
- If a terminal doesn't mark its pastes, they look like typing. So the phrase does answer a question if it's pasted while the question is showing, or comes later in a paste that stalls for 300 ms or more. And once a statement has been stopped, lines that come after such a stall aren't held. ASCII's control characters in such a paste, other than tabs and line breaks, are taken for keys, and so is what follows an Esc. They edit the line or are ignored.
- Held text can pick up a mistyped answer, or join lines that Ctrl-C parted. It doesn't remember where it was held.

### Connections
- A lost connection is noticed in any language, by the prompt or by the server's new process id. Three kinds are only noticed if psql speaks English: where a proxy gives no process id, where the new id is the same as the old, and on a line that also has a `\c` or `\i`. With the same id, it's missed even then if psql doesn't record a failed query, as it doesn't for `\d`. A line that copies psql's whole report of a loss holds the rest needlessly, if it's in an error's message or there's no process id.
- psql itself may go on after a loss within one line of backslash commands, or one `\gexec`. If the connection is lost at a COMMIT, check whether the commit took effect.
- A switch is judged by the database's name, and not by the server or the user, even with `--show-server`. So after a `\c` or `\connect` that leaves the name as it was, the rest goes on only if that name was the command's one argument. After `\c shop ann` in shop it's held, even if the switch worked.

### Prompts and passwords
- `\g (pager=always)`, `psql -S` and a request for a password in German leave the session stuck. Ctrl-\ quits it.
- The relay only knows psql. Nothing is typed until it has seen a prompt that ends like psql's usual one, with or without the `%x`. If yours has another form, use `psql -X`. If something that `.psqlrc` prints looks like that, the relay only sets the prompts early, though a line of that output may then be left out. If a script that you run by `\i` sets PROMPT1, you're warned, and Ctrl-C brings the prompt back so long as the new one has that form.
- While `\i` or a command that runs a program is at work, a row that pauses after `Password: ` can be taken for a request for one. Ctrl-C declines it.

## The proofs in detail
The numbers are those of the rules in NOTES.md. These limits apply to all of the proofs:
- They're about what the relay decides, says and hands over. They take the prompt as it was read, and say nothing of what psql or the server then does.
- They judge a statement by its tokens: its words, symbols and quotes. It's only tested that the text that's counted and handed over matches those tokens, and is what you typed or pasted.
- Most would also hold of a relay that held everything, or got stuck. It's the tests that show that good statements get through.

### Held statements (1, 3, 11)
- A statement is handed to the console only after it was judged harmless, found to be small, or confirmed with its exact phrase.
- Other lines are typed only by the code that counts, reads the catalog, asks for `standard_conforming_strings`, saves and restores psql's variables, starts up, sets psql's prompts, quits or answers a password prompt.
- No phrase clears a statement that was found to have a control character, to take the keyboard or to set a prompt. Finding those is only tested.
- A statement that has a `�` is neither counted nor handed over. That bytes which aren't UTF-8 always leave one is only tested.
- A statement that begins with DELETE, UPDATE or TRUNCATE is never judged harmless. Nor is an INSERT or a query that has a keyword that writes. The rest of what's harmless, such as an EXPLAIN, is only tested.
- A count repeats only the change's WITH, its table, its joined tables and its whole condition. It has no keyword that writes, no assignment and no RETURNING list. That the queries about the catalog and further rows take nothing else is only tested.
- Once a statement is stopped, the statements and keys that have arrived after it don't run. Waiting for the rest of an unmarked paste, to hold that too, is only tested.
- `\held` only puts text on your line when no key is waiting to send it. That it's the text that was held is only tested.

### Quotes and comments (2, 12)
- Changing the words inside a quote or a comment never changes what kind of statement it's judged to be. That covers `'…'`, `E'…'`, `"…"`, dollar quotes and both kinds of comment. The words can be any text, even with semicolons, so long as they aren't empty, have no mark that could end or nest the quote or comment, and aren't part of a dollar quote's tag.
- No semicolon in a quote or a comment ends a statement. One ends only at a semicolon or a backslash command outside them, or at `help`, `quit` or `exit`.
- Both rest on src/outline.stet, an account of how psql reads SQL, which the relay is proved to follow. It's only tested that psql agrees with it, that a text reads the same a line at a time, and which semicolons are inside parentheses or a routine's body. Quotes in a backslash command's arguments aren't covered.
- The relay does look inside quotes to refuse a control character, a `�` or a backslash, and to read the name of a change's table or of an assigned column.
- A statement with a backslash in a plain string is counted or handed over only if the console has said that `standard_conforming_strings` is on. It has to say so again after each count or question. It's only tested that such strings are found on a command's line, and that asking changes nothing that you see.

### Counts (4, 6, 10, 13, 14)
These rules are about what the relay found. Finding it is only tested: reading the catalog, following the keys, telling which table a partition belongs to, and whether a count is the number of rows that will change. So are the lines that show further rows and triggers.
- A recognized deletion or update runs unasked only if it has a WHERE, its own rows were counted and shown, no untrusted trigger was found, and its total is within the limit. The total has every further row that the console counted.
- If a table has rows at stake, or is truncated, no untrusted trigger for what would be done to it is left out.
- Nor is an untrusted statement trigger on the change's own table, or on one whose key acts on rows at stake. It's only tested that other statement triggers are left out, and that those for a row that moves between partitions are named.
- A deletion or an update names no row trigger of a table with no rows at stake.
- Once you confirm a total, the change runs only if a fresh total is at most the limit above it, or you confirm a second question. It's never counted a third time.
- The number that's first shown is the one that the console printed for the change's own rows. The number in a phrase, and the one that a count is said to have grown to, is that count's total. If a count failed, the question says so.
- In a transaction, each of a count's queries comes after a SAVEPOINT, which is then rolled back and released, unless the transaction or the session has ended. The answer is only used if the prompt is then as it was. Nothing is counted in a failed transaction.
- If a count opens a transaction, a ROLLBACK is typed. It's never typed in a transaction of yours that the prompt shows. That the queries about the catalog and further rows only read, and so fire no trigger, is only tested.
- A change is only counted if no unknown function, and no unsteady one such as `random()`, was found in the parts that the count repeats. Finding them is only tested.

### Answers (5)
- A question begins only once no key has been read for 300 ms, and its warning is shown before an answer is read.
- The answer is made only of keys that came after the question began, and weren't a marked paste. It's only tested that each key is read, and its time noted, as it arrives.

### Transactions and connections (7, 9)
These rules are about the losses that the relay noticed. It's only tested that psql's prompts and reports show each one.
- Once a loss has been noticed during a statement or its counts, that statement isn't handed over or asked about, and the rest is held, transaction or not. The loss isn't forgotten until you're asked for a new line.
- A loss is noticed if a prompt shows no connection where the last had one. So it is if a prompt shows another process id in the same database, unless the statement was found to have a `\c` or to run a script.
- A statement that comes up in a transaction is handed over only if the prompt still shows one.
- If the prompt shows none afterwards, the rest is held. The exception is a COMMIT, END, ROLLBACK or ABORT, without TO or PREPARED, after which the console is connected and no loss was noticed.
- After a `\c` or `\connect`, the rest goes on only if the prompt shows another database, or that name was the command's one argument. It never goes on after two on a line. Finding the commands on a line is only tested.
- If a paste goes on to its end, none of its statements was skipped. A `\held` with no other command on its line is the relay's own, and isn't passed on.

### Insertions (8)
- An INSERT is given a number of rows only if they come from one VALUES list, with no query before it, and no UNION or keyword that writes after it. No row of that list is missed. That number is the one that's held to the limit, and that a question shows and asks for.
- The list doesn't call, by its bare name, a built-in function that's known to return several rows, unless you trust it. It's only tested that all of those are known, and that they're found as `pg_catalog.f(…)`, as `(a).f` or in a column's subscript.

## The tests in detail
`stet prove --thorough` checks the proofs, and `stet test --thorough --scripts` runs all the tests. Besides what's named above, these things are only tested:
- The rest of a paste is held after a failed BEGIN, or an AND CHAIN that leaves no transaction.
- A change and its count get the values that psql's variables had before that count.
- The console receives a line as it was handed over, and the server gets the characters that you entered (11).
- The screen receives each message, and the rest of the wording is right, including what `--show-server` adds.
- Prompts are read correctly, and told from rows (15).
- psql's `-c` and `-f` are refused.
- Nothing panics. If something does, the relay ends and types no more.

The tests in src/ generate statements full of decoys, and those in src/sessions/ run whole sessions against a simulated console. In those, the connection is lost at each line of a paste in turn, rows that look like prompts pause at every byte, and phrases are typed ahead, pasted and split across the start of a question.

The scripts in test/ use real terminals and a real psql, but their server is a stand-in that keeps its data in SQLite. Their shared helpers are in harness.py. These go furthest:
- catalog.py takes the functions that return several rows from Postgres's own catalog.
- counts.py compares the counts of deletions and updates that join other tables with the rows that then change. SQLite has no DELETE … USING, so that's run as the join that Postgres defines it to be.
- arguments.py compares the command lines that are refused with those on which psql runs a script.
- schemas.py makes up 400 sets of foreign keys, and compares the further rows with a model's, and with those that SQLite then changes. For 50 of them it checks the triggers that are named against the model's too.
- pauses.py puts psql behind a link that pauses, losses.py drops the connection at each query in turn, and exact.py binds every key in .inputrc.

The queries about the catalog and further rows run on SQLite, over an imitation of Postgres's catalog, with their casts and arrays reworded (test/postgres.py). So no test shows that Postgres accepts them, or that it fires its triggers as the model does. If it rejects a query, you see its error, and the change needs `run in`.
