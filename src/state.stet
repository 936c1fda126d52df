// The stored data, and the rules that every change to it has to follow.
import server/saved_state { Tx }
import server/store
import ./access
import ./catalog { Catalog }

pub type State { pub catalog: Catalog = Catalog {} }
pub State is store.Tables

pub const database = saved_state.Database<State>.new()

pub State is saved_state.Stored {
  keeps_members = true

  // This runs after every change, whichever route made it. If a rule is broken, nothing is saved.
  fn rules(before: State, after: State, edit tx: Tx) {
    // A new table won't compile until it's listed here.
    State { catalog: Catalog { formats } } = after
    is_curator = access.is_curator(tx.role)

    only_curators = formats.all_changes(before.catalog.formats, (_, _, _) => is_curator)
    tx.guard_rule("only a curator changes the catalog", only_curators)

    nothing_removed = formats.all_changes(before.catalog.formats, (_, _, row) => row is not none)
    kept_nothing_removed = tx.keeps_rule("nothing leaves the catalog", nothing_removed)
    proved require kept_nothing_removed
  }
}
