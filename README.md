# Second Thoughts at the Console
Sits in front of `psql`, and holds sweeping changes until their reach has been shown. It runs the console on a pseudo-terminal, assembles each statement as you type or paste it, and counts the rows of a DELETE, an UPDATE or a TRUNCATE, with all that it takes with it, before passing it on.

    stet release -o out/second-thoughts       # build it, on Linux
    out/second-thoughts practice              # try it on a toy console with made-up data
    out/second-thoughts run psql shop         # guard a real one; what follows `run` is its command

```text
shop=# delete from orders where id = 7;
1 row of orders to be deleted in shop.
DELETE 1
shop=# delete from orders where status = 'canceled'; select count(*) from orders;
Held: delete from orders where status = 'canceled';
200 rows of orders to be deleted in shop.
That's over the limit of 10.
No transaction is open, so this can't be undone.
Type "delete 200" to run it, or "no": no
Not run.
Holding what came after it: 1 statement. To review that, type \held
```

| Statement | What happens |
|-|-|
| Queries, transactions, settings, `\d`, `\c` and the like | It goes straight through |
| DELETE, UPDATE, TRUNCATE | Its rows are counted and shown, with those that it changes through foreign keys. Over the limit, with no WHERE, or if it may fire a trigger, you type the verb and the total |
| INSERT … VALUES | Over the limit, you type `insert` and the count |
| An INSERT whose values call `generate_series`, `unnest` or another built-in function that can return several rows, even in a subquery | Its rows can't be counted, so you type `run in` and the database's name |
| Anything else, a call of an unknown function, or a change that couldn't be counted | You type `run in` and the database's name |
| `\e`, `\prompt`, COPY FROM STDIN, turning on the pager, or a control character | It's refused, since the console would take keys that nobody has checked |
| Anything with a `�`, which is how bytes that aren't UTF-8 are shown | It's refused, even if the `�` is a real one. `chr(65533)` gives that character |
| A backslash in a plain `'…'`, while `standard_conforming_strings` is off or can't be found out | It's refused, since the server may end the string somewhere else. Write it as `E'…'` |

A count repeats a change's table and its condition. The verb, the assignments and the RETURNING list aren't typed before approval.

Foreign keys are followed to any depth, as they stand at each count, and each row counts once:

```text
shop=# delete from customers where id = 1;
Held: delete from customers where id = 1;
1 row of customers to be deleted in shop.
Also 60 rows of items to be deleted.
Also 20 rows of orders to be deleted.
Also 2 rows of tickets to be updated.
83 rows in all.
It may fire the trigger audit on orders, which calls log_change().
That's over the limit of 10.
No transaction is open, so this can't be undone.
Type "delete 83" to run it, or "no":
```

That covers CASCADE, SET NULL and SET DEFAULT, ON DELETE and ON UPDATE, and a TRUNCATE of one table with CASCADE. In practice, deleting a customer deletes their orders.

A trigger is named if it's enabled for what would be done to its table, and any of the change's own or further rows are in that table, whether deleted or updated. A partitioned table counts as one. So deleting a customer with no orders runs unasked, though orders has a FOR EACH ROW trigger. A TRUNCATE names its triggers even for an empty table.

A FOR EACH STATEMENT trigger fires even if no row matches. So with no rows at stake it's still named, on the change's own table, and on one whose key acts on rows at stake. Deleting that customer names such a trigger on orders, but not one on items.

If only the change's own rows can be counted, you're told `What it takes with it couldn't be counted.`, and type `run in` and the database's name. That happens if a query fails or times out, if you may not read a table, or if the actions lead in a circle through several tables. It also happens if the change's table, or one that it leads to, is a view or a foreign table, or has a rule, children by INHERITS, or row security that applies to you.

Once you've typed a counted change's phrase, it's counted again. If the total has shrunk, or has grown by no more than the limit, the change runs, after `The count is now 43.` if it differs. If it has grown by more, you're asked for a phrase such as `delete 96 or more`, which runs it with no third count. A second count that fails is treated as a first one is.

Options go before `run` or `practice`. `--limit ROWS` is the most rows that may change unasked (10), and each `--trust FUNCTION` names a function of yours that changes nothing. In an INSERT, a trusted function is taken to give one row, however many it really gives. A trigger is left out if you trust its function, by the name that's shown.

`--show-server` begins each prompt with the user, host and port, as in `ann@db.example:5432 shop=#`, and adds `On ann@db.example:5432.` to each question. Both are left out when there's no connection, and in practice.

`\held` puts held text back on your line, to edit, send or drop. Ctrl-C refuses or cancels a statement and holds the rest. Ctrl-D quits, and Ctrl-\ quits even if the console is stuck.

If a transaction disappears from the prompt with no COMMIT, END, ROLLBACK or ABORT, as when psql reconnects, you're told `The transaction is no longer open.` The rest of the paste is held, with anything typed ahead, and a change that was being counted isn't run. The rest is also held after a BEGIN that fails, or if the connection is lost at the COMMIT or ROLLBACK.

## What it can't see
- A trigger's work isn't counted or followed. A trusted one can change any number of rows unasked, or assign a column that a key refers to.
- INSERT isn't checked for triggers or rules. Nothing is counted for DROP, or for a TRUNCATE of several tables or with RESTART IDENTITY, which are unrecognized.
- Keys and triggers are read from the catalog of Postgres 15. On an older server that query fails, so every change needs `run in`.
- In a REPEATABLE READ or SERIALIZABLE transaction, the catalog is read as of its snapshot. A key or a trigger that another session has added since isn't seen, though the server will act on it.
- The total may be more than what changes, since it includes rows whose values stay the same, and a key may yet refuse the whole change.
- A count leaves out what other sessions do once it has begun, to rows, keys or triggers. It doesn't know that a view or an operator may call a function, or that `a.f` or `(a).f` may call one of yours.
- It only knows psql. It replaces your prompt with psql's usual one, `%/%R%x%# `, and relies on that, so don't set PROMPT1 in the session. Nothing is typed until it has seen a prompt that ends like that one, with or without the `%x`. If yours has another form, use `psql -X`. With `--show-server`, a console that echoes, with `TERM=dumb` in the C locale, may draw a prompt that can't be read.
- A connection that's lost at the COMMIT itself looks like a commit at the prompt. It's only noticed if psql says so in English, or can't reconnect. Either way, check whether the commit took effect.
- A switch is judged by the database's name, and not by the server or the user, even with `--show-server`. So after a `\c` or `\connect` that leaves the name as it was, the rest goes on only if that name was the command's one argument. After `\c shop ann` in shop it's held, even if the switch worked.
- If a terminal doesn't mark its pastes, they look like typing. So the phrase does answer a question if it's pasted while the question is showing, or comes later in a paste that stalls for 300 ms or more. And once a statement has been stopped, lines that come after such a stall aren't held.
- `:2` in brackets, as in `a[1:2]`, is taken for a slice, even if psql has a variable named 2, whose text would then run unchecked.
- The server is asked for `standard_conforming_strings` just before each statement or count that depends on it. A reload of its settings in the instant between the two isn't seen. Your text is always split as if the setting were on, so `'it\'s';` leaves a quote open, which Ctrl-C drops.
- What psql runs by itself isn't checked. So a console whose file name is `psql` isn't started if it has a `-c` or a `-f`, however that's spelled. Those options can't be seen behind ssh or a script, and nor can what's in `.psqlrc`.

## What's proved
The numbers are those of the rules in NOTES.md. The proofs are about what the relay decides, says and hands over. They take the prompt as it was read, and say nothing of what psql or the server then does. Most would also hold of a relay that held everything, so it's the tests that show that good statements get through.

**Held statements (1, 3, 11)**
- A statement is handed to the console only by the gate, unchanged, and only after it was judged harmless, found to be small, or confirmed with its exact phrase. No phrase clears one that has a control character, or was judged to take the keyboard. Other lines are typed only by the code that counts, reads the catalog, asks for `standard_conforming_strings`, saves and restores psql's variables around those, starts up, quits or answers a password prompt.
- A statement that has a `�` is neither counted nor handed over. That bytes which aren't UTF-8 always leave one is only tested.
- A statement that begins with DELETE, UPDATE or TRUNCATE is never judged harmless. Nor is one that begins with INSERT, WITH, SELECT, VALUES, TABLE or a parenthesis, and has a keyword that writes. The rest of what's harmless is only tested.
- A count takes from its change only the WITH, the table, the joined tables and the condition. Those have no keyword that writes, none of the assignments and none of the RETURNING list, and the condition is the whole of it. This is proved of tokens. Where each token lies in the text is only tested, and so is that the queries about the catalog and further rows take nothing else.
- Once a statement is stopped, no other from that paste or line is tried, and the statements and keys that were waiting are taken out of line. `\held` only puts text on your line when no key is waiting. That it's the text that was held is only tested.

**Quotes and comments (2, 12)**
- Words inside a `'…'`, an `E'…'`, a `"…"`, a dollar quote, a line comment or a block comment can be swapped for any others, of any length, and the text has the same tokens, and so the same verdict. They may have semicolons and any other text, except for the marks that could end or nest that quote or comment. They can't be empty, or be part of a dollar quote's own tag.
- Statements are made of just those tokens, in order, and end only at a semicolon or a backslash command that's among them, or at `help`, `quit` or `exit`.
- Both rest on the account of psql's reading in src/outline.stet, which the lexer is proved to follow. It's only tested that psql agrees with it, that a text reads the same a line at a time, and which semicolons are inside parentheses or a routine's body. Quotes in a backslash command's arguments aren't covered.
- The refusals of a control character, a `�` and a backslash aren't part of the verdict, and do look inside quotes. So does reading the name of a change's table or of an assigned column.
- A statement with a backslash in a plain string is counted or handed over only if the console said that `standard_conforming_strings` is on, after any earlier count or question about it. It's only tested that such strings are found on a command's line, and that asking changes nothing that you see.

**Counts (4, 6, 10, 13 to 16)**
- A change that's recognized as a deletion or an update runs unconfirmed only if it has a WHERE, its own rows were counted and shown, the catalog was read for it, no untrusted trigger was found, and its total is within the limit. If any key was found to act, that total has every further row that the console's answer gave.
- No untrusted trigger is missed that the catalog lists for what was found to be done to a table, if that same count found rows at stake there, or the change is a TRUNCATE. Nor is a statement trigger for the change itself, or for a key's action that was found to follow from such rows. A deletion or an update lists no row trigger of a table with no rows at stake. It's only tested that the other statement triggers are left out, and that those for a row that moves between partitions are named.
- Reading the catalog, following the keys, telling which table a partition belongs to, and the query that counts further rows are only tested, as are the lines about further rows and triggers.
- If one answer clears a change that was counted in full, a second total came back after that answer, and was at most the limit above the first. If there's a second question, it has to be confirmed too. A change is only counted again once it has been confirmed, and never a third time.
- The number that's first shown is the one that the console printed for the change's own rows, between its label and the closing `!`. The one that a count is said to have grown to, and the one in each phrase, is that count's total. Otherwise the question says that the rows, or what the change takes with it, couldn't be counted. That the count is the number of rows that will change is only tested.
- In a transaction, each of a count's queries comes after a SAVEPOINT, with nothing between but putting back psql's variables. It's followed by a ROLLBACK TO and then a RELEASE, unless the session ends or the prompt shows that the transaction has gone. It's only used if the prompt is then as it was. In a failed transaction, no query or savepoint is typed. If the prompt shows a transaction after a query and showed none before it, a ROLLBACK is typed, and only then. That the queries about the catalog and further rows only read, and so fire no trigger, is only tested.
- A change is only counted if the search for unknown and unsteady functions found none in those parts. That search, and its lists, are only tested.

**Answers (5)**
- A question begins only once no key has been read for 300 ms. Its warning is shown before an answer is read. The answer starts empty, and is made only of keys that came after the question began and weren't a marked paste. It's only tested that each key is read, and its time noted, as it arrives.

**Transactions and connections (7, 9)**
- A statement that comes up while the prompt shows a transaction is handed over only if the prompt still shows one. If it shows none afterwards, the statement counts as stopped, unless it begins with COMMIT, END, ROLLBACK or ABORT and has no TO or PREPARED, and the console is still connected, and no report of a lost connection was noticed. Noticing psql's report is only tested.
- After a `\c` or `\connect`, the rest goes on only if the prompt shows another database, or that name was the command's one argument, and never after two on a line. If a paste goes on to its end, none of its statements was skipped, except a `\held` with no other command on its line. Finding the commands on a line is only tested.

**Insertions (8)**
- An INSERT is given a number of rows only if it has a VALUES list, with no query before it, and no UNION or keyword that writes after it. The number is one more than the commas between the rows, so no row is missed. It's the number that's held to the limit, and that a question shows and asks for.
- That list calls none of the listed built-in functions that return several rows by its bare name, unless it's trusted. It's only tested that none is missing from the listed ones, and that they're found as `pg_catalog.f(…)`, as `(a).f` or in a column's subscript.

## What's only tested
Besides what's named above: asking nothing once a count has lost the transaction, holding the rest after a failed BEGIN or an AND CHAIN, that a change and its count get the variables' values from before that count, which commands take the keyboard, that the console receives a line as it was handed over and the screen a message, the rest of what the messages say, reading prompts, showing the server, refusing `-c` and `-f`, and that nothing panics. If something does, the relay ends and types no more.

src/ has generated statements full of decoys, and whole sessions against a simulated console. In those, the connection is lost at each line of a transaction in turn, and phrases are typed ahead, pasted and split across the start of a question. The scripts in test/ use real terminals and a real psql, but their server is a stand-in that keeps its data in SQLite. One of them takes the functions that return several rows from Postgres's own catalog. Another compares the counts of deletions and updates that join other tables with the rows that then change. SQLite has no DELETE … USING, so there that's run as the join that Postgres defines it to be. A third compares the command lines that are refused with those on which psql runs a script. A fourth makes up 400 sets of foreign keys, and compares the further rows with a model's, and with those that SQLite then changes. For 50 of them it checks the triggers that are named against the model's too.

No test runs against a real Postgres server, or through a real ssh. The queries about the catalog and further rows run on SQLite, over an imitation of Postgres's catalog, with their casts and arrays reworded (test/postgres.py). So no test shows that Postgres accepts them, or that it fires its triggers as the model does. If it rejects a query, you see its error, and the change needs `run in`.
