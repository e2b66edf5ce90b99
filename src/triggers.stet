// Finds the triggers that a change may fire. Their work can't be counted, so the user is told.

import ./cascades { Effect }
import ./catalog { Catalog, Trigger }
import ./changes { Verb }

// The bits of a trigger's `events`.
const for_each_row: u16 = 1
const on_insert: u16 = 4

table bit_for(verb: Verb) -> u16 {
  :delete   => 8
  :update   => 16
  :truncate => 32
}

// A trigger as the user is told of it.
pub data Mention { table: Text, name: Text, function: Text }

pub fn Mention.text(self) -> Text {
  "It may fire the trigger {@name} on {@table}, which calls {@function}()."
}

// Returns those whose functions aren't trusted, by table and then by name.
pub fn untrusted(catalog: Catalog, effects: [Effect], trusted: [Text]) -> List<Mention> {
  fired = catalog.triggers.filter(trigger => {
    not trusted.has(trigger.function) and effects.any(effect => may_fire(catalog, effect, trigger))
  })

  // Each partition has its own copy of a trigger on the table above.
  ids = Set.of(fired.map(trigger => trigger.id))
  originals = fired.filter(trigger => not ids.has(trigger.copy_of))
  mentions = originals.map(trigger => Mention {
    table: catalog.name(trigger.table),
    name: trigger.name,
    function: trigger.function,
  })

  mentions.sorted_by(mention => (mention.table[..], mention.name[..]))
}

fn may_fire(catalog: Catalog, effect: Effect, trigger: Trigger) -> Bool {
  if not catalog.is_within(trigger.table, effect.table) { return false }
  if (trigger.events & bit_for(effect.verb)) != 0 { return true }

  // A row that moves is deleted from one partition, and inserted in another.
  (trigger.events & for_each_row) != 0
    and (trigger.events & (bit_for(:delete) | on_insert)) != 0
    and effect.moves_rows(catalog)
}
