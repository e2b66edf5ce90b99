// Finds all that a change reaches: its own rows, the further rows and the triggers.

import ./backslashes { check_backslashes }
import ./cascades
import ./catalog { Catalog }
import ./changes { Change }
import ./losses { has_lost_connection_or_transaction }
import ./names
import ./probes { count_further, count_rows, read_catalog }
import ./reach { Reach, by_table, rows_in_all }
import ./statements { Statement }
import ./station { Station }
import ./tallies { Tally }
import ./triggers { untrusted }

// What came of an attempt to count a change.
pub type Count =
  | whole(Reach)
  | partial(rows: Int)  // its own rows, but not what it takes with it
  | failed
  | abandoned  // The change mustn't run or be asked about.

// A count is abandoned if it loses the connection or the transaction, or if the server may now
// misread the change's strings.
pub fn measure(
  edit station: Station,
  statement: Statement,
  change: Change,
  trusted: [Text],
) -> Count {
  claim before run_queries(_, given, parts, functions) {
    given == statement and parts == change and functions == trusted
  }

  // The result is what the queries found, unless something was lost.
  claim run_queries.calls.size <= 1
  claim if succeeds {
    if station.psql.has_lost_connection()
        or (old station.psql.prompt.transaction.is_open()
          and not station.psql.prompt.transaction.is_open()) {
      result is :abandoned
    } else {
      last run_queries returned found and result == found
    }
  }

  before = station.psql.prompt.transaction
  count = run_queries(edit station, statement, change, trusted)
  if has_lost_connection_or_transaction(station, before) { :abandoned } else { count }
}

// Counts a change's rows, and then what it takes with it. After Ctrl-C it starts no further query.
fn run_queries(
  edit station: Station,
  statement: Statement,
  change: Change,
  trusted: [Text],
) -> Count {
  claim count_rows.calls.size <= 1
  claim if succeeds {
    last count_rows(statement: statement, change: change) returned own and match result {
      :whole(counted) => own == counted.rows
      :partial(counted) => own == counted
      :failed => own is none
      :abandoned => check_backslashes returned false
    }
  }

  // A whole count has all the triggers that were found. If any key acts, it has every further row
  // that the console counted.
  claim if succeeds and result is :whole(counted) {
    (last untrusted returned found and counted.triggers == found)
      and last cascades.follow returned some(followed)
      and if followed.steps.is_empty() {
        counted.further.is_empty()
      } else {
        last count_further returned some(answer)
          and rows_in_all(counted) == counted.rows + answer.sum(tally => tally.rows)
      }
  }

  // Each part is worked out from the catalog that was read for this count.
  claim before cascades.follow(tables, parts, assigned) {
    is_fresh(tables, statement, change)
      and parts == change
      and assigned == names.assigned_columns(statement, change)
  }

  claim before untrusted(tables, plan, _, _, functions) {
    is_fresh(tables, statement, change)
      and functions == trusted
      and last cascades.follow returned some(followed)
      and identical(plan, followed)
  }

  // Triggers are left out by the rows that this count found.
  claim before untrusted(_, plan, own, others, _) {
    last count_rows returned some(counted)
      and own == counted
      and if plan.steps.is_empty() {
        others.is_empty()
      } else {
        last count_further returned some(answer) and others == answer[..]
      }
  }

  claim before count_further(_, given, parts, tables, plan) {
    is_fresh(tables, given, parts)
      and last cascades.follow returned some(followed)
      and identical(plan, followed)
  }

  rows = count_rows(edit station, statement, change) else return :failed
  if station.is_interrupted() { return :partial(rows) }
  if not check_backslashes(edit station, statement) { return :abandoned }
  catalog = read_catalog(edit station, statement, change) else return :partial(rows)
  columns = names.assigned_columns(statement, change)
  cascade = cascades.follow(catalog, change, columns) else return :partial(rows)
  tallies = if cascade.steps.is_empty() {
    List<Tally>()
  } else {
    if station.is_interrupted() { return :partial(rows) }
    if not check_backslashes(edit station, statement) { return :abandoned }
    count_further(edit station, statement, change, catalog, cascade) else return :partial(rows)
  }

  further = by_table(catalog, tallies) else return :partial(rows)
  triggers = untrusted(catalog, cascade, rows, tallies, trusted)
  :whole(Reach { rows, further, triggers })
}

spec fn is_fresh(tables: Catalog, statement: Statement, change: Change) -> Bool {
  last read_catalog(statement: statement, change: change) returned some(found)
    and identical(tables, found)
}
