// Follows a change through the foreign keys, to find what would be done to which tables.

import ./catalog { Catalog, ForeignKey, Oid }
import ./changes { Change, Verb }

// What's done to some of a table's rows.
pub data Effect {
  table: Oid,
  verb: Verb,
  columns: Set<Text> = Set(),  // those that an update assigns
}

// A key's action, which leads from one effect to another. Those are given by their positions.
pub data Step { from: Size, key: ForeignKey, to: Size }

// The first effect is the change's own, and no step leads to it.
pub data Cascade { effects: List<Effect>, steps: List<Step> = [] }

// Returns none if the catalog can't show all that the change would do. `columns` are those that it
// assigns, or none if they aren't known.
pub fn follow(catalog: Catalog, change: Change, columns: List<Text>?) -> Cascade? {
  claim if result is some(found) {
    found.effects.first() is some(first)
      and first.table == catalog.target
      and first.verb == change.verb
  }

  own = effect_on(catalog, catalog.target, change.verb, columns else columns_that_matter(catalog))
  follows_keys = change.verb is not :truncate or change.has_cascade
  cascade = if follows_keys { spread(catalog, own) } else { Cascade { effects: [own] } }
  if columns is none and not cascade.steps.is_empty() { return none }
  if cascade.effects.any(effect => is_uncertain(catalog, effect)) { none } else { cascade }
}

fn columns_that_matter(catalog: Catalog) -> List<Text> {
  catalog.keys.flat_map(key => key.pairs.map(pair => pair.referenced))
    + catalog.partition_keys.map(key => key.column)
}

fn spread(catalog: Catalog, own: Effect) -> Cascade {
  var effects: List<Effect> = [own], steps = List<Step>(), from: Size = 0
  while from < effects.size {
    for key in catalog.keys {
      next = consequence(catalog, effects[from], key) else continue
      to = if effects[1..].find(next) is some(at) { at + 1 } else { effects.size }
      if to == effects.size { effects.push(next) }
      steps.push(Step { from, key, to })
    }

    from += 1
  }

  Cascade { effects, steps }
}

// Returns what a key does to the rows that refer to those of this effect.
fn consequence(catalog: Catalog, effect: Effect, key: ForeignKey) -> Effect? {
  if not catalog.overlaps(effect.table, key.referenced) { return none }
  assigned = key.pairs.filter(pair => effect.columns.has(pair.referenced))
  pairs = match effect.verb {
    :delete => match key.on_delete {
      :cascade => return Effect { table: key.referring, verb: :delete }
      :set_null | :set_default => key.pairs.filter(pair => pair.is_set_on_delete)
      :restrict | :no_action => return none
    }
    :update if assigned.is_empty() => return none
    :update => match key.on_update {
      :cascade => assigned
      :set_null | :set_default => copy key.pairs
      :restrict | :no_action => return none
    }
    :truncate => return Effect { table: key.referring, verb: :truncate }
  }

  effect_on(catalog, key.referring, :update, pairs.map(pair => pair.referring))
}

fn effect_on(catalog: Catalog, table: Oid, verb: Verb, assigned: [Text]) -> Effect {
  var columns = Set.of(assigned)
  for generated in catalog.generated {
    if assigned.has(generated.source) and catalog.is_within(generated.table, table) {
      columns.add(generated.column)
    }
  }

  Effect { table, verb, columns }
}

// Whether this may move rows from one partition to another.
pub fn Effect.moves_rows(self, catalog: Catalog) -> Bool {
  catalog.partition_keys.any(
    key => @columns.has(key.column) and catalog.is_within(key.table, @table)
  )
}

fn is_uncertain(catalog: Catalog, effect: Effect) -> Bool {
  if catalog.is_opaque(effect.table) { return true }

  // To a key that refers to just one partition, a row that moves out of that has been deleted.
  effect.moves_rows(catalog) and catalog.keys.any(key => {
    key.on_delete is not :restrict | :no_action
      and key.referenced != effect.table
      and catalog.is_within(key.referenced, effect.table)
  })
}
