# Notes

## Open questions about the spec
There are none.

## Rules that must always hold
1. No part of a held statement reaches the console before I approve it.
2. Words and semicolons inside quotes or comments never affect the decision. A quoted name only means the table or column that it names.
3. When I refuse one statement in a paste, everything after it is held too.
4. Before a deletion or an update runs, I'm shown how many rows are at stake, or told that they couldn't be counted.
5. A change that's large, uncounted or unrecognized runs only after I type its confirmation. Nothing that I pasted or typed ahead can answer for me. Keys that the terminal doesn't mark as a paste count as typing if they come after the 300 ms pause.
6. Counting a change, and finding what it takes with it, changes nothing, fires no trigger, and doesn't spoil my open transaction.
7. What I pasted never carries on by itself once the connection, or the transaction that it was in, has been lost.
8. An INSERT runs unasked only if it adds no more rows than the limit, trusted functions aside.
9. What I pasted after a `\c` never carries on by itself on a connection that I tried to leave.
10. A change whose count I confirmed runs only if a fresh count is at most the limit above it, or I've confirmed it again. Both counts are totals, with what it changes through foreign keys.
11. A statement reaches the server with exactly the characters that I entered, or not at all, so none runs with bytes that weren't UTF-8 dropped or replaced. In an unmarked paste, ASCII's control characters are keys, as if I had pressed them.
12. A backslash in a string never hides a statement from the checks.
13. A deletion or an update runs unasked only if it has a WHERE, its total is within the limit, and it can fire no trigger that I haven't trusted. Its total, which is also the number in its phrase, has all the rows that it changes through foreign keys.
14. If a table has rows at stake, each untrusted trigger that the change may fire there is named. A partitioned table counts as one.
15. What my data says, and how the output is split or delayed, never change which database or transaction the relay thinks I'm in.

## Other rules
### Statements
- A statement with a psql variable (`:name` or `:1`, but not `:'name'` or the slice in `a[1:2]`) is unrecognized. So is `\g` by itself or with an argument, `\i`, `\gexec`, `\watch` and `\set`.
- A statement with a name in `U&"…"` is unrecognized. A `\pset` is refused if its option's name is quoted or is a variable, since that may be the pager. So is a `\set`, `\unset` or `\getenv`, since that may be a prompt. The prompts' names are refused in lower case too.
- In an INSERT's values, `(a).unnest` counts as a call, and so does `(a)."name"`, since we don't look inside quotes. A column's subscript is among its values, and what follows ON CONFLICT or RETURNING isn't. `--trust` covers a built-in function too.
- We ask for `standard_conforming_strings` with a SHOW, and deal with psql's variables and AUTOCOMMIT as for a count. The setting can't be found out in a failed transaction, with no connection or in an inactive `\if`.
- The string in `N'…'` or `U&'…'` is a plain one, and so is one after `\copy`, `\\` or `\;`. The quotes in another command's arguments are psql's own, and may have backslashes.
- Comments between statements aren't passed on. Those inside one are.

### Counts
- A count is up to three queries: the change's own rows, the catalog, and the further rows if a key's action leads anywhere. The third repeats the change's condition. What's said here of a count holds for each of them.
- A count's savepoint is named second_thoughts.
- If psql wraps a count's answer over two lines, or escapes it for LaTeX, we say that the rows couldn't be counted.
- With AUTOCOMMIT off, a question outside a transaction says that the change can't be undone, though psql will begin one for it.
- If a change has a `:'name'` or a `:"name"`, psql's ROW_COUNT and its variables about errors are put back after the count. Their copies stay, under names that begin with second_thoughts_.
- If a change calls an unknown function only in a part that the count leaves out, it's counted, and needs its verb and total however small it is.

### Foreign keys and triggers
- ON UPDATE CASCADE assigns only the referring columns whose own referenced columns are assigned. SET NULL and SET DEFAULT assign all of the key's, or those that ON DELETE lists. Assigning a column also assigns those that are generated from it.
- If an UPDATE names a column by `:"name"`, and any key of its table has an ON UPDATE action, what it takes with it can't be counted. Nor can it if a name that we'd have to type has a control character, or the catalog's answer has a `�`.
- Further rows of a partition are shown under the topmost partitioned table. If any part of that has row security or a rule, or is a foreign table, they can't be counted. A trigger is named on the partition that has it, unless it's a copy of one that's named on the table above.
- An update of a partition key may move rows, so it may also fire the partitions' row triggers for DELETE and INSERT. If a key with an ON DELETE action refers to just one of those partitions, what it takes with it can't be counted. Where the partition key has an expression, any column counts as part of it.
- In choosing which statement triggers to name, the change's own table is the very one that it names, even among partitions. A key is taken to act on a deletion if any row of the table that it refers to is deleted, and on an update if any row there is at stake.
- If further rows are found, the change's own table has rows at stake, even if its count was 0 a moment before.
- A trigger is enabled unless it's disabled, so one for replicas counts. A key's actions are counted even if the server has been told to skip them.
- `--trust` ignores case outside double quotes, so a function that's shown as `"Stamp"()` needs `--trust '"Stamp"'`.
- When what a change takes with it can't be counted, we show the server's error if there is one, and name no triggers. A trigger that only the second count finds is named then, but doesn't bring another question.
- In the toy console, the key from orders to customers only acts on DELETE and TRUNCATE … CASCADE. It refuses nothing.

### Questions and held text
- A phrase has to be exact, apart from spaces around it. Only `no` or `n` in either case, Ctrl-C or Ctrl-D refuses. Any other answer brings the question again.
- A paste waits for Enter if the terminal marks it. If it comes as plain keys, it's taken to be over after 300 ms with none. Lines of it that come during a question are held even if the statement is confirmed. They're dropped as mistyped answers only if each came alone, and none had a semicolon or a backslash.
- The rest of a paste is held if the console ends a statement somewhere other than we do.
- `\held` gives back the newest held text first, and holds whatever was pasted or typed ahead after it. With another command on its line, it's unrecognized. Held text and the history last only for the session.

### Transactions and connections
- After a BEGIN or START TRANSACTION that the prompt doesn't confirm, we say `The transaction didn't begin.` If it lost the connection, we say that first.
- At `shop=?>`, the statement or count that makes psql reconnect counts as a loss too, so its paste is held. At `!?>`, where psql has given up, a statement just fails.
- A new connection after `\c`, `\i` or `\ir`, or to another database, is only a loss if psql reports one.
- A COMMIT or ROLLBACK with AND CHAIN or PREPARED isn't meant to leave me with no transaction, so if it does, that counts as a loss. So does a `\c` or a PREPARE TRANSACTION that ends one, and a console that's left with no connection.
- To count as a `\c`'s one argument, the name has to be just as the prompt shows it, with no quotes or semicolon, and with no other command on the line.

### The console and the terminal
- At the start we turn psql's pager off and set its PROMPT1, PROMPT2 and second_thoughts_round. We set those three again after Ctrl-C, a resize, a `\c` or an unrecognized command. Its tab completion isn't available.
- A request for a password is only passed on at the start, or after `\c`, `\i`, `\ir`, `\password`, a `:variable`, or a line that runs a program by `\!`, a backquote, PROGRAM or an unquoted `|`. Only there, or after another unrecognized command, do we warn of an unfinished line that has sat for 2 s.
- A password that has a `�` isn't passed on. A typed byte that could begin a character is shown as `�` at the next key, or after a second.
- With `--show-server`, the user, host and port are psql's `%n`, `%M` and `%>`. So the host's name is whole, and a socket is `[local]`. A prompt that's too wide for the window is cut short until its line is entered.
- The exit code is the console's, or 128 plus the number of the signal that killed it. It's 131 after Ctrl-\, 1 if the console didn't start, and 2 if there's no terminal or psql has a `-c` or a `-f`. Those are refused even after an option that would have ended psql first, such as `--help` or one that we don't know.
