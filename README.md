# Second Thoughts at the Console
Sits in front of `psql`, and holds sweeping changes until their reach has been shown. It runs the console on a pseudo-terminal, assembles each statement as you type or paste it, and counts the rows of a DELETE, an UPDATE or a TRUNCATE before passing it on.

    stet release -o out/second-thoughts       # build it, on Linux
    out/second-thoughts practice              # try it on a toy console with made-up data
    out/second-thoughts run psql shop         # guard a real one; what follows `run` is its command

```text
shop=# delete from orders where id = 7;
1 row of orders to be deleted in shop.
DELETE 1
shop=# delete from orders where status = 'canceled'; select count(*) from orders;
Held: delete from orders where status = 'canceled';
200 rows of orders to be deleted in shop.
That's over the limit of 10.
No transaction is open, so this can't be undone.
Type "delete 200" to run it, or "no": no
Not run.
Holding what came after it: 1 statement. To review that, type \held
```

| Statement | What happens |
|-|-|
| Queries, transactions, settings, `\d`, `\c` and the like | It goes straight through |
| DELETE, UPDATE, TRUNCATE | Its rows are counted and shown. Over the limit, or with no WHERE, you type the verb and the count |
| INSERT … VALUES | Over the limit, you type `insert` and the count |
| An INSERT whose values call `generate_series`, `unnest` or another built-in function that can return several rows, even in a subquery | Its rows can't be counted, so you type `run in` and the database's name |
| Anything else, a call of an unknown function, or a change that couldn't be counted | You type `run in` and the database's name |
| `\e`, `\prompt`, COPY FROM STDIN, turning on the pager, or a control character | It's refused, since the console would take keys that nobody has checked |

Options go before `run` or `practice`. `--limit ROWS` is the most rows that may change unasked (10), and each `--trust FUNCTION` names a function of yours that changes nothing. In an INSERT, a trusted function is taken to give one row, however many it really gives.

`\held` puts held text back on your line, to edit, send or drop. Ctrl-C refuses or cancels a statement and holds the rest. Ctrl-D quits, and Ctrl-\ quits even if the console is stuck.

If a transaction disappears from the prompt with no COMMIT, END, ROLLBACK or ABORT, as when psql reconnects, you're told `The transaction is no longer open.` The rest of the paste is held, with anything typed ahead, and a change that was being counted isn't run. The rest is also held after a BEGIN that fails.

## What it can't see
- The count is of the named table, at that moment. It leaves out cascades, triggers and what other sessions do while you think. It doesn't know that a view or an operator may call a function, or that `(a).f` may call one of yours.
- It needs psql's usual prompt, `%/%R%x%# `, with any colors. If yours has another form, use `psql -X`. With no `%x`, as before psql 13, it can't see a transaction.
- A connection that's lost at the COMMIT itself looks like a commit at the prompt, so the paste goes on. Read what psql says.
- The prompt shows the database's name, but not the server or the user. So after a `\c` or `\connect` that leaves the name as it was, the rest goes on only if that name was the command's one argument. After `\c shop ann` in shop it's held, even if the switch worked.
- It takes `standard_conforming_strings` to be on, as it is by default. What psql runs by itself, from `-c`, `-f` or `.psqlrc`, isn't checked.

## What's proved
- A statement is handed to the console only by the gate, unchanged, and only after it was judged harmless, found to be small, or confirmed with its exact phrase. Other lines are typed only by the code that counts, starts up, quits or answers a password prompt.
- A change that's recognized as a deletion or an update runs unconfirmed only if it has a WHERE and its count came back within the limit.
- Once a statement is stopped, no other from that paste or line is tried, and the statements and keys that were waiting are taken out of line.
- A statement that comes up while the prompt shows a transaction is handed over only if the prompt still shows one. If it shows none afterwards, the statement counts as stopped, unless it begins with COMMIT, END, ROLLBACK or ABORT and has no TO or PREPARED.
- Only quote marks and backslashes decide where a `'…'` or a `"…"` ends, and only `/*` and `*/` change a block comment's depth.

## What's only tested
The rest of reading SQL, the judging itself (which is given the kinds of tokens, and not what's quoted), that a count matches its change and changes nothing, how many rows an INSERT adds, asking nothing once a count has lost the transaction, holding the rest after a `\c`, a failed BEGIN or an AND CHAIN, that the console receives a line as it was handed over, what the messages say, reading prompts, and keeping pasted or typed-ahead keys from answering a question. src/ has generated statements full of decoys, and whole sessions against a simulated console, which loses its connection at each line of a transaction in turn. The scripts in test/ use real terminals and a real psql, but their server is a stand-in that keeps its data in SQLite. One of them takes the functions that return several rows from Postgres's own catalog. No test runs against a real Postgres server.
