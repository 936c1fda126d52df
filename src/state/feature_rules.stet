// The rules for an item's features, and for those that are essential for it.
part of state

fn keep_feature_rules(before: State, after: State, edit tx: Tx) {
  items = after.items
  features = after.catalog.features
  is_curator = access.is_curator(tx.role)

  curated_features = items.all_changes(before.items, (_, old_row, new_row) => {
    is_curator or match (old_row, new_row) {
      (some(was), some(now)) => now.features == was.features
        and now.listed_through == was.listed_through
        and now.marked_essential == was.marked_essential
      (none, some(now)) => now.marked_essential.is_empty()
      (_, none) => true
    }
  })

  kept_curated_features =
    tx.keeps_rule("only a curator changes an item's features", curated_features)
  proved require kept_curated_features

  features_are_known = items.all_new_values(
    before.items,
    item => item.features,
    listed => {
      names = listed else return true
      names.all(name => features.has(name))
    },
  )

  essentials_are_known = items.all_new_values(
    before.items,
    item => item.marked_essential,
    names => { names.all(name => features.has(name)) },
  )

  kept_features_are_known = tx.keeps_rule(
    "an item's features are in the catalog",
    features_are_known and essentials_are_known,
  )
  proved require kept_features_are_known

  lists_are_current = items.all_new_values(
    before.items,
    item => (copy item.features, item.listed_through),
    ((listed, listed_through)) => listed is none or listed_through == features.size(),
  )

  kept_lists_are_current =
    tx.keeps_rule("a list speaks for what's registered when it's saved", lists_are_current)
  proved require kept_lists_are_current

  essentials_fit = items.all_new_values(
    before.items,
    item => (copy item.features, item.listed_through, copy item.marked_essential),
    ((listed, listed_through, essential)) => {
      names = listed else return true
      essential.all(name => {
        names.has(name) or (features.get(name) is some(row) and row.number > listed_through)
      })
    },
  )

  kept_essentials_fit =
    tx.keeps_rule("an item has each feature that's marked essential for it", essentials_fit)
  proved require kept_essentials_fit
}

// ## Rules that are only proved
// A check would have to read every item. `State.rules` requires these two itself.

// No list speaks for a feature that's yet to be registered.
spec fn State.is_valid(self) -> Bool {
  every id: Text {
    if @items.row(id) is some(item) { item.listed_through <= @catalog.features.size() }
  }
}

pub proof fn new_state_is_valid() { claim State {}.is_valid() }

// An item whose list isn't saved again keeps its features, and gains just the newly registered
// ones.
spec fn items_follow_catalog(before: State, after: State) -> Bool {
  every id: Text {
    every name: Text {
      if before.items.row(id) is some(was)
          and after.items.row(id) is some(now)
          and identical(now.features, was.features)
          and now.listed_through == was.listed_through {
        has_feature(after.catalog, now, name)
          == (has_feature(before.catalog, was, name)
            or (before.catalog.features.row(name) is none
              and after.catalog.features.row(name) is not none))
      }
    }
  }
}
