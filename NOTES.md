# Notes

## Open questions about the spec
- Should an ASCII control character that edits nothing, such as Ctrl-G or Ctrl-L, be kept when it comes as a plain key? Its statement would then be refused, as in a marked paste, but so would one during which I pressed such a key by habit. For now all of them are keys, so an unmarked paste that has one is edited by it or loses it, short of rule 19.

## Rules that must always hold
1. No part of a held statement reaches the console before I approve it.
2. Words and semicolons inside quotes or comments never affect the decision. A quoted name only means the table or column that it names.
3. When I refuse one statement in a paste, everything after it is held too.
4. Before a deletion or an update runs, I'm shown how many rows are at stake, or told that they couldn't be counted.
5. A change that's large, uncounted or unrecognized runs only after I type its confirmation. Nothing that I pasted or typed ahead can answer for me. Keys that the terminal doesn't mark as a paste count as typing if they come after the 300 ms pause.
6. Counting changes nothing, and doesn't spoil my open transaction.
7. What I pasted inside a transaction never carries on by itself once that transaction has been lost.
8. An INSERT runs unasked only if it adds no more rows than the limit, trusted functions aside.
9. What I pasted after a `\c` never carries on by itself on a connection that I tried to leave.
10. A change whose count I confirmed runs only if a fresh count is at most the limit above it, or I've confirmed it again. Both counts are totals, with what it changes through foreign keys.
11. No statement runs with bytes that weren't UTF-8 dropped or replaced.
12. A backslash in a string never hides a statement from the checks.
13. A deletion or an update runs unasked only if its rows, with all that it changes through foreign keys, are within the limit, and it can fire no trigger that I haven't trusted.
14. Finding that out changes nothing, fires no trigger, and doesn't spoil my open transaction.
15. A change that's over the limit, or has no WHERE, needs its phrase with its whole total, whichever triggers are left out.
16. A table with rows at stake never loses a trigger from the list. A partitioned table counts as one.
17. What my data says, and how the output is split or delayed, never change which database or transaction the relay thinks I'm in.
18. What I pasted never carries on by itself after the connection has been lost.
19. A statement reaches the server with exactly the characters that I entered, or not at all.

## Other rules
- After a BEGIN or START TRANSACTION that the prompt doesn't confirm, we say `The transaction didn't begin.` If it lost the connection, we say that first.
- At `shop=?>`, the statement or count that makes psql reconnect counts as a loss too, so its paste is held. At `!?>`, where psql has given up, a statement just fails.
- A new connection after `\c`, `\i` or `\ir`, or to another database, is only a loss if psql reports one.
- A COMMIT or ROLLBACK with AND CHAIN or PREPARED isn't meant to leave me with no transaction, so if it does, that counts as a loss. So does a `\c` or a PREPARE TRANSACTION that ends one, and a console that's left with no connection.
- In a transaction, the count runs inside a savepoint named second_thoughts. In a failed transaction nothing is counted. If psql wraps a count's answer over two lines, or escapes it for LaTeX, we say that the rows couldn't be counted.
- A count is up to three queries: the change's own rows, the catalog, and the further rows if a key's action leads anywhere. The third repeats the change's condition. What's said here of a count holds for each of them.
- ON UPDATE CASCADE assigns only the referring columns whose own referenced columns are assigned. SET NULL and SET DEFAULT assign all of the key's, or those that ON DELETE lists. Assigning a column also assigns those that are generated from it.
- If an UPDATE names a column by `:"name"`, and any key of its table has an ON UPDATE action, what it takes with it can't be counted. Nor can it if a name that we'd have to type has a control character, or the catalog's answer has a `�`.
- Further rows of a partition are shown under the topmost partitioned table. If any part of that has row security or a rule, or is a foreign table, they can't be counted. A trigger is named on the partition that has it, unless it's a copy of one that's named on the table above.
- An update of a partition key may move rows, so it may also fire the partitions' row triggers for DELETE and INSERT. If a key with an ON DELETE action refers to just one of those partitions, what it takes with it can't be counted. Where the partition key has an expression, any column counts as part of it.
- A deletion or an update leaves out the triggers of a table with no rows at stake, except for a statement trigger that would fire anyway. That's one on the very table that the change names, or on one whose key acts on rows at stake. A key is taken to act on a deletion if any row of the table that it refers to is deleted, and on an update if any row there is at stake.
- If further rows are found, the change's own table has rows at stake, even if its count was 0 a moment before.
- A trigger is enabled unless it's disabled, so one for replicas counts. A key's actions are counted even if the server has been told to skip them.
- `--trust` ignores case outside double quotes, so a function that's shown as `"Stamp"()` needs `--trust '"Stamp"'`.
- When what a change takes with it can't be counted, we show the server's error if there is one, and name no triggers. A trigger that only the second count finds is named then, but doesn't bring another question.
- In practice, the key from orders to customers only acts on DELETE and TRUNCATE … CASCADE. It refuses nothing.
- With AUTOCOMMIT off, a transaction that psql begins for a count is rolled back. The question then says that the change can't be undone, though psql will begin another for it.
- If a change has a `:'name'` or a `:"name"`, psql's ROW_COUNT and its variables about errors are put back after the count. Their copies stay, under names that begin with second_thoughts_.
- A change isn't counted if its table or condition calls an unknown function or an unsteady one, such as random(). An unknown function elsewhere in it makes even a small change need confirmation.
- In an INSERT's values, `(a).unnest` counts as a call, and so does `(a)."name"`, since we don't look inside quotes. A column's subscript is among its values, and what follows ON CONFLICT or RETURNING isn't. `--trust` covers a built-in function too.
- A statement with a psql variable (`:name` or `:1`, but not `:'name'` or the slice in `a[1:2]`) is unrecognized. So is `\g` by itself or with an argument, `\i`, `\gexec`, `\watch` and `\set`.
- A statement with a name in `U&"…"` is unrecognized. A `\pset` is refused if its option's name is quoted or is a variable, since that may be the pager. So is a `\set`, `\unset` or `\getenv`, since that may be a prompt. The prompts' names are refused in lower case too.
- Only `no`, `n`, Ctrl-C or Ctrl-D refuses. Any other wrong answer brings the question again.
- A paste waits for Enter if the terminal marks it. If it comes as plain keys, it's taken to be over after 300 ms with none. Lines of it that come during a question are held even if the statement is confirmed. They're dropped as mistyped answers only if each came alone, and none had a semicolon or a backslash.
- The rest of a paste is also held if the console ends a statement somewhere other than we do. It isn't held after an SQL error, unless the connection or a transaction was lost, or a transaction didn't begin.
- To count as a `\c`'s one argument, the name has to be just as the prompt shows it, with no quotes or semicolon, and with no other command on the line. A line with two `\c` commands always holds the rest.
- `\held` gives back the newest held text first, and holds whatever was pasted or typed ahead after it. With another command on its line, it's unrecognized. Held text and the history last only for the session.
- For a statement with a backslash in a plain string, we type a SHOW of `standard_conforming_strings` before each count and before the statement itself. psql's variables and AUTOCOMMIT are dealt with as for a count. The setting can't be found out in a failed transaction, with no connection or in an inactive `\if`.
- The string in `N'…'` or `U&'…'` is a plain one, and so is one after `\copy`, `\\` or `\;`. The quotes in another command's arguments are psql's own, and may have backslashes.
- A password that has a `�` isn't passed on. A typed byte that could begin a character is shown as `�` at the next key, or after a second.
- Comments between statements aren't passed on. Those inside one are.
- At the start we turn psql's pager off and set its PROMPT1, PROMPT2 and second_thoughts_round. We set those three again after Ctrl-C, a resize, a `\c` or an unrecognized command. Its tab completion isn't available.
- A request for a password is only passed on at the start, or after `\c`, `\i`, `\ir`, `\password`, a `:variable`, or a line that runs a program by `\!`, a backquote, PROGRAM or an unquoted `|`. Only there, or after another unrecognized command, do we warn of an unfinished line that has sat for 2 s.
- With `--show-server`, the user, host and port are psql's `%n`, `%M` and `%>`. So the host's name is whole, and a socket is `[local]`. A prompt that's too wide for the window is cut short until its line is entered.
- The exit code is the console's, 131 after Ctrl-\, 1 if the console didn't start, and 2 if there's no terminal or psql has a `-c` or a `-f`. Those are refused even after an option that would have ended psql first, such as `--help` or one that we don't know.
