# Notes

## Open questions about the spec
- **Does the count query count as "part of a held statement"?** A matching count has to repeat the statement's table and its condition. We take the rule to mean the statement itself: its verb, its assignments and its RETURNING list are never typed before approval, and the count is a SELECT that calls no function we don't know.
- **Which console?** The spec names none. We chose psql, whose prompt shows both the database and the transaction. Any other prompt gets nothing typed at it.
- **How large is "large"?** More than 10 rows, unless `--limit` says otherwise, and any change with no WHERE. A smaller change goes ahead as soon as its count has been shown.

## Rules that must always hold
1. No part of a held statement reaches the console before I approve it.
2. Words and semicolons inside quotes or comments never affect the decision.
3. When I refuse one statement in a paste, everything after it is held too.
4. Before a deletion or an update runs, I'm shown how many rows are at stake, or told that they couldn't be counted.
5. A change that's large, uncounted or unrecognized runs only after I type its confirmation. Nothing that I pasted or typed ahead can answer for me.
6. Counting changes nothing, and doesn't spoil my open transaction.
