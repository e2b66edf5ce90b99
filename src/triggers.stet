// Finds the triggers that a change may fire. Their work can't be counted, so the user is told.

import ./cascades { Cascade, Effect }
import ./catalog { Catalog, Trigger }
import ./changes { Verb }
import ./stakes { Stakes, has_rows, may_reach_rows }
import ./tallies { Tally }

// The bits of a trigger's `events`.
const for_each_row: u16 = 1
const on_insert: u16 = 4

table bit_for(verb: Verb) -> u16 {
  :delete   => 8
  :update   => 16
  :truncate => 32
}

// A trigger as the user is told of it.
pub data Mention {
  table: Text,
  name: Text,
  function: Text,
  is_copy: Bool,  // whether it's a partition's copy of another that's mentioned
}

pub fn Mention.line(self) -> Text? {
  if @is_copy { return none }
  "It may fire the trigger {@name} on {@table}, which calls {@function}()."
}

// Returns those whose functions aren't trusted, by table and then by name.
pub fn untrusted(
  catalog: Catalog,
  cascade: Cascade,
  own_rows: Int,
  further: [Tally],
  trusted: [Text],
) -> List<Mention> {
  // A table with rows at stake, or one that's truncated, has each trigger for what's done to it.
  claim every trigger in catalog.triggers {
    every effect in cascade.effects {
      if is_for(trigger, effect.verb)
          and catalog.is_within(trigger.table, effect.table)
          and (cascade.effects[0].verb is :truncate
            or has_rows(catalog, own_rows, further, trigger.table)) {
        trusted.has(trigger.function) or is_listed(catalog, trigger, result)
      }
    }
  }

  // A statement trigger fires with no rows, for the change itself and for a key's action.
  claim every trigger in catalog.triggers {
    if is_for_statement(trigger, cascade.effects[0]) {
      trusted.has(trigger.function) or is_listed(catalog, trigger, result)
    }
  }

  claim every trigger in catalog.triggers {
    every step in cascade.steps {
      if cascade.effects.get(step.to) is some(action)
          and is_for_statement(trigger, action)
          and may_reach_rows(catalog, own_rows, further, cascade.effects[step.from]) {
        trusted.has(trigger.function) or is_listed(catalog, trigger, result)
      }
    }
  }

  // No row trigger stops a deletion or an update for a table that it doesn't touch.
  claim if cascade.effects[0].verb is not :truncate {
    every mention in result {
      any trigger in catalog.triggers {
        is_about(catalog, mention, trigger)
          and ((trigger.events & 1) == 0 or has_rows(catalog, own_rows, further, trigger.table))
      }
    }
  }

  stakes = Stakes(catalog, own_rows, further)
  attempted = stakes.attempted(catalog, cascade)
  fired = catalog.triggers.filter(trigger => {
    if trusted.has(trigger.function) { return false }
    if cascade.effects[0].verb is :truncate or stakes.are_in(catalog, trigger.table) {
      cascade.effects.any(effect => may_fire(catalog, effect, trigger))
    } else {
      attempted.any(effect => fires_without_rows(effect, trigger))
    }
  })

  prove if cascade.effects[0].verb is not :truncate {
    every trigger in fired {
      (trigger.events & 1) == 0 or has_rows(catalog, own_rows, further, trigger.table)
    }
  }

  ids = Set.of(fired.map(trigger => trigger.id))
  mentions = fired.map(trigger => Mention {
    table: catalog.name(trigger.table),
    name: trigger.name,
    function: trigger.function,
    is_copy: ids.has(trigger.copy_of),
  })

  prove every at in 0..fired.size { is_about(catalog, mentions[at], fired[at]) }
  mentions.sorted_by(mention => (mention.table[..], mention.name[..]))
}

spec fn is_for(trigger: Trigger, verb: Verb) -> Bool {
  match verb {
    :delete => (trigger.events & 8) != 0
    :update => (trigger.events & 16) != 0
    :truncate => (trigger.events & 32) != 0
  }
}

spec fn is_for_statement(trigger: Trigger, effect: Effect) -> Bool {
  (trigger.events & 1) == 0 and is_for(trigger, effect.verb) and trigger.table == effect.table
}

spec fn is_listed(catalog: Catalog, trigger: Trigger, mentions: [Mention]) -> Bool {
  any mention in mentions { is_about(catalog, mention, trigger) }
}

spec fn is_about(catalog: Catalog, mention: Mention, trigger: Trigger) -> Bool {
  catalog.tables.get(trigger.table) is some(table)
    and mention.table == table.name
    and mention.name == trigger.name
    and mention.function == trigger.function
}

fn may_fire(catalog: Catalog, effect: Effect, trigger: Trigger) -> Bool {
  if not catalog.is_within(trigger.table, effect.table) { return false }
  if (trigger.events & bit_for(effect.verb)) != 0 { return true }

  // A row that moves is deleted from one partition, and inserted in another.
  (trigger.events & for_each_row) != 0
    and (trigger.events & (bit_for(:delete) | on_insert)) != 0
    and effect.moves_rows(catalog)
}

// A statement trigger fires even if no row matches, but only on the table that the statement names.
fn fires_without_rows(effect: Effect, trigger: Trigger) -> Bool {
  (trigger.events & for_each_row) == 0
    and (trigger.events & bit_for(effect.verb)) != 0
    and trigger.table == effect.table
}
