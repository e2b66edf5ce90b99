// Writes the query that counts the further rows that a change reaches through foreign keys.

import json { Json }
import ./cascades { Cascade, Step }
import ./catalog { Catalog, Oid, Pair }
import ./changes { Change, Verb }
import ./counts
import ./statements { Statement }

// How many further rows are deleted, or are updated, in one table or partition.
pub data Tally is Json { table: Oid, is_deleted: Bool, rows: Size }

// One query of the WITH. It lists the change's own rows, or else all that are deleted from one
// table, or all that are updated in it. Each row has the position of the effect that reached it.
type Stage { name: Text, table: Oid, verb: Verb, effects: List<Size> }

type Writer {
  catalog: read Catalog,
  cascade: read Cascade,
  label: Str,  // Our own names begin with this, so that they can't hide any of the user's.
  stages: List<Stage> = [],
  stage_of: List<Size> = [],  // for each effect
}

// Returns a query whose one value is a list of Tallies in JSON, or none if the actions lead in a
// circle through several tables.
pub fn query(
  statement: Statement,
  change: Change,
  catalog: Catalog,
  cascade: Cascade,
  label: Str,
) -> Text? {
  if change.verb is :truncate { return as_json(count_whole_tables(catalog, cascade)) }
  writer = Writer.new(catalog, cascade, label)
  definitions = (try writer.in_order()).map(at => {
    stage = writer.stages[at]
    rows = if at == 0 {
      counts.selection(statement, change, writer.select_list(stage, "0", qualifier: ""))
    } else {
      writer.rows_of(stage)
    }

    "{stage.name} AS ({rows})"
  })

  "WITH RECURSIVE {definitions.join(", ")} {as_json(writer.count_each_row_once())}"
}

fn as_json(tallies: Str) -> Text {
  tally = "jsonb_build_object('table', tableoid::text, 'is_deleted', is_deleted, 'rows', n)"
  "SELECT coalesce(jsonb_agg({tally}), '[]') AS answer FROM ({tallies}) AS tallies"
}

// UNION counts a partition once, even if it's reached both by itself and with its table.
fn count_whole_tables(catalog: Catalog, cascade: Cascade) -> Text {
  own = catalog.parts(catalog.target).join(", ")
  selections = cascade.effects[1..].map(effect => {
    "SELECT tableoid, true AS is_deleted, count(*) AS n FROM {catalog.name(effect.table)}"
      + " WHERE tableoid NOT IN ({own}) GROUP BY tableoid"
  })

  selections.join(" UNION ")
}

fn Writer.new(catalog: Catalog, cascade: Cascade, label: Str) -> Writer {
  var stages = List<Stage>(), stage_of = List<Size>()
  for index, effect in cascade.effects {
    table = catalog.root(effect.table)
    found = stages.find_last_where(stage => stage.table == table and stage.verb == effect.verb)
    at = if found is some(later) and later > 0 { later } else { stages.size }
    if at == stages.size {
      stages.push(Stage { name: "{label}_{at}", table, verb: effect.verb, effects: [] })
    }

    stages[at].effects.push(index)
    stage_of.push(at)
  }

  Writer { catalog, cascade, label, stages, stage_of }
}

// Returns the stages' positions, with each after the others that lead to it, if that can be done.
fn Writer.in_order(self) -> List<Size>? {
  var done = Set<Size>()
  while done.size < @stages.size {
    var waiting = Set<Size>()
    for step in @cascade.steps {
      (from, to) = (@stage_of[step.from], @stage_of[step.to])
      if from != to and not done.has(from) { waiting.add(to) }
    }

    if done.size + waiting.size == @stages.size { return none }
    for at in 0..@stages.size {
      if not waiting.has(at) { done.add(at) }
    }
  }

  done.keys()
}

// A tableoid and a ctid identify a row. The other columns are those that later steps refer to.
fn Writer.select_list(self, stage: Stage, effect: Str, qualifier: Str = "c.") -> Text {
  var columns = Set<Text>.of(["tableoid", "ctid"])
  for step in @cascade.steps {
    if stage.effects.has(step.from) {
      columns.extend(step.key.pairs.map(pair => quoted(pair.referenced)))
    }
  }

  "{effect} AS {@label}, {columns.map(column => "{qualifier}{column}").join(", ")}"
}

// In each SELECT, c is a row that refers to the row p.
fn Writer.rows_of(self, stage: Stage) -> Text {
  var entries = List<Text>(), loops = List<Text>()
  for step in @cascade.steps {
    if not stage.effects.has(step.to) { continue }
    if stage.effects.has(step.from) {
      loops.push(
        "(effect.column1 = {step.to} AND {@refers(step)}{@only_in("c", step.key.referring)})"
      )
    } else {
      source = @stages[@stage_of[step.from]].name
      entries.push(
        "SELECT {@select_list(stage, "{step.to}")} FROM {@catalog.name(step.key.referring)} AS c"
          + " WHERE EXISTS (SELECT 1 FROM {source} AS p WHERE {@refers(step)})"
      )
    }
  }

  start = entries.join(" UNION ALL ")
  if loops.is_empty() { return start }

  // A recursive query may only name itself once, so a table's keys to itself share one join. UNION
  // drops what has been seen, which ends the search even if rows refer to each other.
  effects = stage.effects.map(effect => "({effect})").join(", ")
  "{start} UNION SELECT {@select_list(stage, "effect.column1")}"
    + " FROM {stage.name} AS p, (VALUES {effects}) AS effect, {@catalog.name(stage.table)} AS c"
    + " WHERE {loops.join(" OR ")}"
}

fn Writer.refers(self, step: Step) -> Text {
  tests = step.key.pairs.map(pair => equality(pair)).join(" AND ")

  // A needless test would have the planner expect far too few rows.
  is_mixed = @stages[@stage_of[step.from]].effects.size > 1
  only_effect = if is_mixed { " AND p.{@label} = {step.from}" } else { "" }
  "{tests}{only_effect}{@only_in("p", step.key.referenced)}"
}

// The server compares them in this way when it carries out the key's action.
fn equality(pair: Pair) -> Text {
  "CAST(p.{quoted(pair.referenced)} AS {pair.referenced_type}) OPERATOR({pair.operator})"
    + " CAST(c.{quoted(pair.referring)} AS {pair.referring_type})"
}

// A key may be about just one partition of a stage's table.
fn Writer.only_in(self, row: Str, table: Oid) -> Text {
  if @catalog.root(table) == table { return "" }
  " AND {row}.tableoid IN ({@catalog.parts(table).join(", ")})"
}

// A row that's reached in several ways has the first of these fates: it's one of the change's own,
// it's deleted, or it's updated.
fn Writer.count_each_row_once(self) -> Text {
  lists = @stages.map(stage => {
    fate = if stage.effects.has(0) { 0 } else if stage.verb is :update { 2 } else { 1 }
    "SELECT tableoid, ctid, {fate} AS fate FROM {stage.name}"
  })

  "SELECT tableoid, fate = 1 AS is_deleted, count(*) AS n"
    + " FROM (SELECT tableoid, min(fate) AS fate FROM ({lists.join(" UNION ALL ")}) AS reached"
    + " GROUP BY tableoid, ctid) AS changed WHERE fate > 0 GROUP BY tableoid, fate"
}

fn quoted(column: Str) -> Text { "\"{column.replace(`"`, `""`)}\"" }
