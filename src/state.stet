// The stored data, and the rules that every change to it has to follow.
import server/saved_state { Tx }
import server/store
import ./access
import ./catalog { Catalog }

pub type State { pub catalog: Catalog = Catalog {} }
pub State is store.Tables

pub const database = saved_state.Database<State>.new()

pub State is saved_state.Stored {
  keeps_members = true

  // This runs after every change, whichever route made it. If a rule is broken, nothing is saved.
  fn rules(before: State, after: State, edit tx: Tx) {
    // A new table won't compile until it's listed here.
    State { catalog: Catalog { formats, features, converters } } = after
    is_curator = access.is_curator(tx.role)

    only_curators = formats.all_changes(before.catalog.formats, (_, _, _) => is_curator)
      and features.all_changes(before.catalog.features, (_, _, _) => is_curator)
      and converters.all_changes(before.catalog.converters, (_, _, _) => is_curator)
    tx.guard_rule("only a curator changes the catalog", only_curators)

    nothing_removed = formats.all_changes(before.catalog.formats, (_, _, row) => row is not none)
      and features.all_changes(before.catalog.features, (_, _, row) => row is not none)
      and converters.all_changes(before.catalog.converters, (_, _, row) => row is not none)
    kept_nothing_removed = tx.keeps_rule("nothing leaves the catalog", nothing_removed)
    proved require kept_nothing_removed

    losses_stay = converters.all_changes(before.catalog.converters, (_, old_row, new_row) => {
      match (old_row, new_row) {
        (some(was), some(now)) => now.from == was.from
          and now.to == was.to
          and was.loses.all(feature => now.loses.has(feature))
        else => true
      }
    })

    kept_losses_stay = tx.keeps_rule("a converter keeps its formats and its losses", losses_stay)
    proved require kept_losses_stay

    names_are_known = converters.all_changes(before.catalog.converters, (_, _, row) => {
      converter = row else return true
      formats.has(converter.from)
        and formats.has(converter.to)
        and converter.loses.all(feature => features.has(feature))
    })

    tx.guard_rule("a converter names only what's in the catalog", names_are_known)
  }
}
