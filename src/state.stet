// The stored data, and the rules that every change to it has to follow. Each subject's rules are in
// a file of their own, in state/.
part state/marks
part state/catalog_rules, state/original_rules, state/copy_rules
part state/withdrawal_rules, state/damage_rules, state/feature_rules

import error
import server/saved_state { Tx }
import server/store
import ./access
import ./catalog { Catalog }
import ./features { has_feature }
import ./item { File, Item }

pub data ItemIndexes { library: store.Index<Text> }

pub ItemIndexes is store.Indexes<Text, Item> {
  fn add_keys(edit self, _id: Text, item: Item) { @library.add(item.library()) }
}

// Read an item with `State.item`, and save it with `State.put_item`. Its row in `items` may lack
// its newest marks of damage, as state/marks.stet explains.
pub type State {
  pub catalog: Catalog = Catalog {},
  pub readonly items: store.Table<Text, Item, store.InMemory, ItemIndexes> = store.Table(),
  // The store packs a List and not a Set, and marks have to fit even when memory is nearly full.
  new_marks: store.Table<Text, List<Int>> = store.Table(),
}

pub State is store.Tables

pub const database = saved_state.Database<State>.new()

pub fn State.new() -> State { State {} }

pub fn State.item_with_file(self, id: Str, number: Int) -> Item {
  item = @item(id)
  if not item.has_file(number) { fail error.not_found() }
  item
}

pub fn State.insert_item(edit self, id: Str, take item: Item) { @items.insert(id, item) }

// ## The rules

// A repair stores the same bytes anew, so `content` may differ, but not in its size or its hash.
fn is_same_file(was: File, now: File) -> Bool {
  now == File { ..was, content: now.content }
    and now.content.blob.size == was.content.blob.size
    and now.content.sha256 == was.content.sha256
}

// This doesn't call `access.may_manage_copies`, or it would share that function's mistakes.
fn is_library_or_curator(tx: Tx, item: Item) -> Bool {
  access.is_curator(tx.role)
    or (access.is_member(tx.role) and item.original.uploaded_by == tx.user_id)
}

pub State is saved_state.Stored {
  keeps_members = true
  keeps_files = true

  // This runs after every change, whichever route made it. If a rule is broken, nothing is saved.
  fn rules(before: State, after: State, edit tx: Tx) {
    // A new table won't compile until it's listed here, so think about what rules it needs.
    State { catalog: Catalog { formats: _, features: _, converters: _ }, items: _, new_marks: _ } =
      after

    keep_catalog_rules(before, after, edit tx)
    keep_original_rules(before, after, edit tx)
    keep_copy_rules(before, after, edit tx)
    keep_withdrawal_rules(before, after, edit tx)
    keep_damage_rules(before, after, edit tx)
    keep_feature_rules(before, after, edit tx)

    // These have to be here. A function passes its helpers' `proved require` lines on to its
    // callers, which are the routes, only if it has such a line of its own.
    if not tx.skips_proof {
      proved require if before.is_valid() { after.is_valid() }
      proved require if before.is_valid() { items_follow_catalog(before, after) }
    }
  }
}
