// Finds the triggers that a change may fire. Their work can't be counted, so the user is told.

import ./cascades { Cascade, Effect }
import ./catalog { Catalog, Trigger }
import ./changes { Verb }
import ./stakes { Stakes }

// The bits of a trigger's `events`.
const for_each_row: u16 = 1
const on_insert: u16 = 4

table bit_for(verb: Verb) -> u16 {
  :delete   => 8
  :update   => 16
  :truncate => 32
}

// A trigger as the user is told of it.
pub data Mention {
  table: Text,
  name: Text,
  function: Text,
  is_copy: Bool,  // whether it's a partition's copy of another that's mentioned
}

pub fn Mention.line(self) -> Text? {
  if @is_copy { return none }
  "It may fire the trigger {@name} on {@table}, which calls {@function}()."
}

// Returns those whose functions aren't trusted, by table and then by name.
pub fn untrusted(
  catalog: Catalog,
  cascade: Cascade,
  stakes: Stakes,
  trusted: [Text],
) -> List<Mention> {
  // There's none only if each trigger for what's done to a table, or to its partitions, is trusted,
  // or the table has no rows at stake in a deletion or an update.
  claim if result.is_empty() {
    every trigger in catalog.triggers {
      every effect in cascade.effects {
        is_for_it = match effect.verb {
          :delete => (trigger.events & 8) != 0
          :update => (trigger.events & 16) != 0
          :truncate => (trigger.events & 32) != 0
        }

        if is_for_it and catalog.is_within(trigger.table, effect.table) {
          trusted.has(trigger.function)
            or (cascade.effects[0].verb is not :truncate
              and not stakes.are_in(catalog, trigger.table))
        }
      }
    }
  }

  attempted = stakes.attempted(catalog, cascade)
  fired = catalog.triggers.filter(trigger => {
    if trusted.has(trigger.function) { return false }
    if cascade.effects[0].verb is :truncate or stakes.are_in(catalog, trigger.table) {
      cascade.effects.any(effect => may_fire(catalog, effect, trigger))
    } else {
      attempted.any(effect => fires_without_rows(effect, trigger))
    }
  })

  ids = Set.of(fired.map(trigger => trigger.id))
  mentions = fired.map(trigger => Mention {
    table: catalog.name(trigger.table),
    name: trigger.name,
    function: trigger.function,
    is_copy: ids.has(trigger.copy_of),
  })

  mentions.sorted_by(mention => (mention.table[..], mention.name[..]))
}

fn may_fire(catalog: Catalog, effect: Effect, trigger: Trigger) -> Bool {
  if not catalog.is_within(trigger.table, effect.table) { return false }
  if (trigger.events & bit_for(effect.verb)) != 0 { return true }

  // A row that moves is deleted from one partition, and inserted in another.
  (trigger.events & for_each_row) != 0
    and (trigger.events & (bit_for(:delete) | on_insert)) != 0
    and effect.moves_rows(catalog)
}

// A statement trigger fires even if no row matches, but only on the table that the statement names.
fn fires_without_rows(effect: Effect, trigger: Trigger) -> Bool {
  (trigger.events & for_each_row) == 0
    and (trigger.events & bit_for(effect.verb)) != 0
    and trigger.table == effect.table
}
