// Tells which tables a change has rows at stake in. A partitioned table counts as one.

import ./cascades { Cascade, Effect }
import ./catalog { Catalog, Oid }
import ./tallies { Tally }

// Each table goes by the topmost one that it's a partition of.
pub data Stakes {
  changed: Set<Oid>,
  deleted: Set<Oid>,  // those with deleted rows, if the change is a deletion
}

pub fn Stakes.new(catalog: Catalog, own_rows: Int, further: [Tally]) -> Stakes {
  var changed = Set.of(further.map(tally => catalog.root(tally.table)))
  var deleted =
    Set.of(further.filter(tally => tally.is_deleted).map(tally => catalog.root(tally.table)))

  // Further rows show that it has rows of its own, even if those came after they were counted.
  if own_rows > 0 or not further.is_empty() {
    changed.add(catalog.root(catalog.target))
    deleted.add(catalog.root(catalog.target))
  }

  Stakes { changed, deleted }
}

pub fn Stakes.are_in(self, catalog: Catalog, table: Str) -> Bool {
  @changed.has(catalog.root(table))
}

// Returns the effects that the server may run a statement for. It runs a key's action for each
// referenced row that changes, whether or not any row refers to that.
pub fn Stakes.attempted(self, catalog: Catalog, cascade: Cascade) -> List<Effect> {
  steps = cascade.steps.filter(step => @may_have_rows(catalog, cascade.effects[step.from]))
  [cascade.effects[0]] + steps.map(step => cascade.effects[step.to])
}

// A row that's counted as deleted may have been updated first.
fn Stakes.may_have_rows(self, catalog: Catalog, effect: Effect) -> Bool {
  table = catalog.root(effect.table)
  if effect.verb is :delete { @deleted.has(table) } else { @changed.has(table) }
}

// Whether any of the change's own rows or further rows are in this table.
pub spec fn has_rows(catalog: Catalog, own_rows: Int, further: [Tally], table: Oid) -> Bool {
  has_own_rows(catalog, own_rows, further, table)
    or any tally in further { catalog.root(tally.table) == catalog.root(table) }
}

// A deletion doesn't reach further rows that are counted as updated.
pub spec fn may_reach_rows(
  catalog: Catalog,
  own_rows: Int,
  further: [Tally],
  effect: Effect,
) -> Bool {
  has_own_rows(catalog, own_rows, further, effect.table) or any tally in further {
    catalog.root(tally.table) == catalog.root(effect.table)
      and (tally.is_deleted or effect.verb is not :delete)
  }
}

spec fn has_own_rows(catalog: Catalog, own_rows: Int, further: [Tally], table: Oid) -> Bool {
  catalog.root(table) == catalog.root(catalog.target) and (own_rows > 0 or further.size > 0)
}
