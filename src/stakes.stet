// Tells which tables a change has rows at stake in. A partitioned table counts as one.

import ./catalog { Catalog, Oid }
import ./tallies { Tally }

// Each table goes by the topmost one that it's a partition of.
pub data Stakes { changed: Set<Oid> }

pub fn Stakes.new(catalog: Catalog, own_rows: Int, further: [Tally]) -> Stakes {
  var changed = Set.of(further.map(tally => catalog.root(tally.table)))

  // Further rows show that it has rows of its own, even if those came after they were counted.
  if own_rows > 0 or not further.is_empty() { changed.add(catalog.root(catalog.target)) }
  Stakes { changed }
}

pub fn Stakes.are_in(self, catalog: Catalog, table: Str) -> Bool {
  @changed.has(catalog.root(table))
}
