// The stored data, and the rules that every change to it has to follow.
import error
import server/saved_state { Tx }
import server/store
import ./access
import ./catalog { Catalog }
import ./features { has_feature }
import ./item { File, Item }

pub data ItemIndexes { library: store.Index<Text> }

pub ItemIndexes is store.Indexes<Text, Item> {
  fn add_keys(edit self, _id: Text, item: Item) { @library.add(item.library()) }
}

// A change writes the whole of each row that it touches, which for a full item takes longer than a
// download does. So a new mark of damage is saved in `new_marks`, under its item's id, and moves
// into the item when that's next saved. Read an item with `State.item`, which has all of its marks.
pub type State {
  pub catalog: Catalog = Catalog {},
  pub readonly items: store.Table<Text, Item, store.InMemory, ItemIndexes> = store.Table(),
  // The store packs a List and not a Set, and marks have to fit even when memory is nearly full.
  pub readonly new_marks: store.Table<Text, List<Int>> = store.Table(),
}

pub State is store.Tables

pub const database = saved_state.Database<State>.new()

pub fn State.new() -> State { State {} }

pub spec fn State.has_mark(self, id: Text, number: Int) -> Bool {
  (@items.row(id) is some(item) and item.damaged.has(number))
    or (@new_marks.row(id) is some(numbers) and numbers.has(number))
}

fn State.new_marks_of(self, id: Str) -> List<Int> { @new_marks.get(id) else [] }

pub fn State.item(self, id: Str) -> Item {
  claim succeeds == (@items.row(id) is not none)
  claim if succeeds {
    @items.row(id) is some(row)
      and identical(result, Item { ..row, damaged: result.damaged })
      and every number: Int { result.damaged.has(number) == @has_mark(id, number) }
  }

  var item = error.found(@items.get(id))
  item.damaged.extend(@new_marks_of(id))
  item
}

pub fn State.item_with_file(self, id: Str, number: Int) -> Item {
  item = @item(id)
  if not item.has_file(number) { fail error.not_found() }
  item
}

pub fn State.insert_item(edit self, id: Str, take item: Item) { @items.insert(id, item) }

pub fn State.put_item(edit self, id: Str, item: Item) {
  claim every number: Int { @has_mark(id, number) == item.damaged.has(number) }

  @items.put(id, item)
  @new_marks.remove(id)
}

pub fn State.mark(edit self, id: Str, number: Int) {
  var numbers = @new_marks_of(id)
  numbers.push_unique(number)
  @new_marks.put(id, numbers)
}

// No list speaks for a feature that's yet to be registered.
spec fn State.is_valid(self) -> Bool {
  every id: Text {
    if @items.row(id) is some(item) { item.listed_through <= @catalog.features.size() }
  }
}

pub proof fn new_state_is_valid() { claim State {}.is_valid() }

// An item whose list isn't saved again keeps its features, and gains just the newly registered
// ones.
spec fn items_follow_catalog(before: State, after: State) -> Bool {
  every id: Text {
    every name: Text {
      if before.items.row(id) is some(was)
          and after.items.row(id) is some(now)
          and identical(now.features, was.features)
          and now.listed_through == was.listed_through {
        has_feature(after.catalog, now, name)
          == (has_feature(before.catalog, was, name)
            or (before.catalog.features.row(name) is none
              and after.catalog.features.row(name) is not none))
      }
    }
  }
}

// A repair stores the same bytes anew, so `content` may differ, but not in its size or its hash.
fn is_same_file(was: File, now: File) -> Bool {
  now == File { ..was, content: now.content }
    and now.content.blob.size == was.content.blob.size
    and now.content.sha256 == was.content.sha256
}

fn is_stored_anew(was: Item, now: Item, number: Int) -> Bool {
  was.has_file(number)
    and now.has_file(number)
    and now.file(number).content != was.file(number).content
}

pub State is saved_state.Stored {
  keeps_members = true
  keeps_files = true

  // This runs after every change, whichever route made it. If a rule is broken, nothing is saved.
  fn rules(before: State, after: State, edit tx: Tx) {
    // A new table won't compile until it's listed here.
    State { catalog: Catalog { formats, features, converters }, items, new_marks } = after
    is_curator = access.is_curator(tx.role)

    // A change that its route has refused by `guard_rule` still comes here, but is never saved.
    is_refused = tx.broken_rule is not none

    only_curators = formats.all_changes(before.catalog.formats, (_, _, _) => is_curator)
      and features.all_changes(before.catalog.features, (_, _, _) => is_curator)
      and converters.all_changes(before.catalog.converters, (_, _, _) => is_curator)
    kept_only_curators = tx.keeps_rule("only a curator changes the catalog", only_curators)
    proved require kept_only_curators

    nothing_removed = formats.all_changes(before.catalog.formats, (_, _, row) => row is not none)
      and features.all_changes(before.catalog.features, (_, _, row) => row is not none)
      and converters.all_changes(before.catalog.converters, (_, _, row) => row is not none)
    kept_nothing_removed = tx.keeps_rule("nothing leaves the catalog", nothing_removed)
    proved require kept_nothing_removed

    numbers_rise = features.all_changes(before.catalog.features, (_, old_row, new_row) => {
      match (old_row, new_row) {
        (some(was), some(now)) => now.number == was.number
        (none, some(now)) => before.catalog.features.size() < now.number <= features.size()
        (_, none) => true
      }
    })

    kept_numbers_rise =
      tx.keeps_rule("features are numbered in the order that they're registered", numbers_rise)
    proved require kept_numbers_rise

    losses_stay = converters.all_changes(before.catalog.converters, (_, old_row, new_row) => {
      match (old_row, new_row) {
        (some(was), some(now)) => now.from == was.from
          and now.to == was.to
          and was.loses.all(feature => now.loses.has(feature))
        else => true
      }
    })

    kept_losses_stay = tx.keeps_rule("a converter keeps its formats and its losses", losses_stay)
    proved require kept_losses_stay

    names_are_known = converters.all_changes(before.catalog.converters, (_, _, row) => {
      converter = row else return true
      formats.has(converter.from)
        and formats.has(converter.to)
        and converter.loses.all(feature => features.has(feature))
    })

    kept_names_are_known =
      tx.keeps_rule("a converter names only what's in the catalog", names_are_known)
    proved require kept_names_are_known

    originals_stay = items.all_changes(before.items, (_, old_row, new_row) => {
      was = old_row else return true
      new_row is some(now) and is_same_file(was.original, now.original)
    })

    kept_originals_stay = tx.keeps_rule("an original is never replaced or removed", originals_stay)
    proved require kept_originals_stay

    own_deposits = items.all_changes(before.items, (_, old_row, new_row) => {
      item = new_row else return true
      old_row is not none or (access.is_member(tx.role) and item.original.uploaded_by == tx.user_id)
    })

    kept_own_deposits =
      tx.keeps_rule("only a member deposits an item, and in their own name", own_deposits)
    proved require kept_own_deposits

    formats_are_known =
      items.all_new_values(before.items, item => item.original.format, name => formats.has(name))
    kept_formats_are_known =
      tx.keeps_rule("an original's format is in the catalog", formats_are_known)
    proved require kept_formats_are_known

    history_stays = items.all_changes(before.items, (_, old_row, new_row) => {
      was = old_row else return true
      new_row is some(now) and now.copies.size >= was.copies.size and every at, made in was.copies {
        now.copies[at].parent == made.parent
          and now.copies[at].converter == made.converter
          and is_same_file(made.file, now.copies[at].file)
      }
    })

    kept_history_stays = tx.keeps_rule("a copy is never changed or removed", history_stays)
    proved require kept_history_stays

    // This doesn't call `access.may_manage_copies`, or it would share that function's mistakes.
    own_copies = items.all_changes(before.items, (_, old_row, new_row) => {
      item = new_row else return true
      item.copies.size == (old_row?.copies.size else 0)
        or is_curator
        or (access.is_member(tx.role) and item.original.uploaded_by == tx.user_id)
    })

    kept_own_copies = tx.keeps_rule("only an item's library or a curator adds a copy", own_copies)
    proved require kept_own_copies

    copies_are_signed = items.all_changes(before.items, (_, old_row, new_row) => {
      item = new_row else return true
      every at in (old_row?.copies.size else 0)..item.copies.size {
        item.copies[at].file.uploaded_by == tx.user_id
      }
    })

    kept_copies_are_signed =
      tx.keeps_rule("a copy names the account that added it", copies_are_signed)
    proved require kept_copies_are_signed

    // The earlier copies still fit, since the rules above fix them and their converters' formats.
    conversions_fit = items.all_changes(before.items, (_, old_row, new_row) => {
      item = new_row else return true
      every at in (old_row?.copies.size else 0)..item.copies.size {
        converters.get(item.copies[at].converter) is some(converter)
          and converter.from == item.file(item.copies[at].parent).format
          and converter.to == item.copies[at].file.format
      }
    })

    kept_conversions_fit =
      tx.keeps_rule("a copy's converter leads from its parent's format to its own", conversions_fit)
    proved require kept_conversions_fit

    own_withdrawals = items.all_changes(before.items, (_, old_row, new_row) => {
      item = new_row else return true
      item.withdrawals == (old_row?.withdrawals else Map())
        or is_curator
        or (access.is_member(tx.role) and item.original.uploaded_by == tx.user_id)
    })

    kept_own_withdrawals =
      tx.keeps_rule("only an item's library or a curator withdraws or reinstates", own_withdrawals)
    proved require kept_own_withdrawals

    withdrawals_are_signed = items.all_changes(before.items, (_, old_row, new_row) => {
      item = new_row else return true
      item.withdrawals.all((number, withdrawal) => {
        (old_row is some(was) and was.withdrawals.get(number) == some(withdrawal))
          or (1 <= number <= item.copies.size
            and withdrawal.by == tx.user_id
            and withdrawal.was_curator == is_curator)
      })
    })

    kept_withdrawals_are_signed =
      tx.keeps_rule("a withdrawal is of a copy, and says who made it", withdrawals_are_signed)
    proved require kept_withdrawals_are_signed

    curators_prevail = items.all_changes(before.items, (_, old_row, new_row) => {
      was = old_row else return true
      is_curator or was.withdrawals.all((number, withdrawal) => {
        not withdrawal.was_curator
          or (new_row is some(now) and now.withdrawals.get(number) == some(withdrawal))
      })
    })

    kept_curators_prevail =
      tx.keeps_rule("only a curator lifts a curator's withdrawal", curators_prevail)
    proved require kept_curators_prevail

    withdrawn_stay_out = is_refused or items.all_changes(before.items, (_, old_row, new_row) => {
      (some(was), some(now)) = (old_row, new_row) else return true
      is_curator or every added in was.copies.size..now.copies.size {
        every at, made in was.copies {
          was.withdrawals.get(at + 1)?.was_curator != true
            or now.copies[added].parent != made.parent
            or now.copies[added].converter != made.converter
            or now.copies[added].file.content.blob.size != made.file.content.blob.size
            or now.copies[added].file.content.sha256 != made.file.content.sha256
        }
      }
    })

    kept_withdrawn_stay_out =
      tx.keeps_rule("only a curator adds a copy that a curator has withdrawn", withdrawn_stay_out)
    proved require kept_withdrawn_stay_out

    damage_stays = items.all_changes(before.items, (_, old_row, new_row) => {
      was = old_row else return true
      is_curator or was.damaged.all(number => {
        new_row is some(now) and (now.damaged.has(number) or is_stored_anew(was, now, number))
      })
    })

    new_marks_stay = new_marks.all_changes(before.new_marks, (id, old_row, new_row) => {
      marked = old_row else return true
      if is_curator or (new_row is some(numbers) and marked.all(number => numbers.has(number))) {
        return true
      }

      (some(was), some(now)) = (before.items.get(id), items.get(id)) else return false
      marked.all(number => now.damaged.has(number) or is_stored_anew(was, now, number))
    })

    kept_damage_stays = tx.keeps_rule(
      "only a curator clears a mark without a repair",
      damage_stays and new_marks_stay,
    )
    proved require kept_damage_stays

    own_repairs = items.all_changes(before.items, (_, old_row, new_row) => {
      (some(was), some(now)) = (old_row, new_row) else return true
      is_curator
        or (access.is_member(tx.role) and was.original.uploaded_by == tx.user_id)
        or every number in 0..=was.copies.size { not is_stored_anew(was, now, number) }
    })

    kept_own_repairs =
      tx.keeps_rule("only an item's library or a curator repairs a file", own_repairs)
    proved require kept_own_repairs

    repairs_are_needed = items.all_changes(before.items, (id, old_row, new_row) => {
      (some(was), some(now)) = (old_row, new_row) else return true
      every number in 0..=was.copies.size {
        not is_stored_anew(was, now, number)
          or ((was.damaged.has(number) or before.new_marks_of(id).has(number))
            and not (now.damaged.has(number) or after.new_marks_of(id).has(number)))
      }
    })

    kept_repairs_are_needed =
      tx.keeps_rule("a repair is of a marked file, and removes its mark", repairs_are_needed)
    proved require kept_repairs_are_needed

    curated_features = items.all_changes(before.items, (_, old_row, new_row) => {
      is_curator or match (old_row, new_row) {
        (some(was), some(now)) => now.features == was.features
          and now.listed_through == was.listed_through
          and now.marked_essential == was.marked_essential
        (none, some(now)) => now.marked_essential.is_empty()
        (_, none) => true
      }
    })

    kept_curated_features =
      tx.keeps_rule("only a curator changes an item's features", curated_features)
    proved require kept_curated_features

    features_are_known = items.all_new_values(
      before.items,
      item => item.features,
      listed => {
        names = listed else return true
        names.all(name => features.has(name))
      },
    )

    marks_are_known = items.all_new_values(
      before.items,
      item => item.marked_essential,
      names => { names.all(name => features.has(name)) },
    )

    kept_features_are_known =
      tx.keeps_rule("an item's features are in the catalog", features_are_known and marks_are_known)
    proved require kept_features_are_known

    lists_are_current = items.all_new_values(
      before.items,
      item => (copy item.features, item.listed_through),
      ((listed, listed_through)) => listed is none or listed_through == features.size(),
    )

    kept_lists_are_current =
      tx.keeps_rule("a list speaks for what's registered when it's saved", lists_are_current)
    proved require kept_lists_are_current

    marks_fit = items.all_new_values(
      before.items,
      item => (copy item.features, item.listed_through, copy item.marked_essential),
      ((listed, listed_through, marked)) => {
        names = listed else return true
        marked.all(name => {
          names.has(name) or (features.get(name) is some(row) and row.number > listed_through)
        })
      },
    )

    kept_marks_fit =
      tx.keeps_rule("an item has each feature that's marked essential for it", marks_fit)
    proved require kept_marks_fit

    // These are only proved, since a check would have to read every item.
    if not tx.skips_proof {
      proved require if before.is_valid() { after.is_valid() }
      proved require if before.is_valid() { items_follow_catalog(before, after) }
    }
  }
}
