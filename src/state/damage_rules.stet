// The rules for marks of damage, and for repairs.
part of state

fn is_stored_anew(was: Item, now: Item, number: Int) -> Bool {
  was.has_file(number)
    and now.has_file(number)
    and now.file(number).content != was.file(number).content
}

// Each of the item's marks is still there, unless its file has been repaired.
fn marks_stay(before: State, after: State, id: Text) -> Bool {
  still_marked = after.marks_of(id)
  before.marks_of(id).all(number => {
    still_marked.has(number)
      or (before.items.get(id) is some(was)
        and after.items.get(id) is some(now)
        and is_stored_anew(was, now, number))
  })
}

fn keep_damage_rules(before: State, after: State, edit tx: Tx) {
  items = after.items
  is_curator = access.is_curator(tx.role)

  damage_stays = after.all_mark_changes(before, id => is_curator or marks_stay(before, after, id))
  kept_damage_stays = tx.keeps_rule("only a curator clears a mark without a repair", damage_stays)
  proved require kept_damage_stays

  own_repairs = items.all_changes(before.items, (_, old_row, new_row) => {
    (some(was), some(now)) = (old_row, new_row) else return true
    is_library_or_curator(tx, was)
      or every number in 0..=was.copies.size { not is_stored_anew(was, now, number) }
  })

  kept_own_repairs =
    tx.keeps_rule("only an item's library or a curator repairs a file", own_repairs)
  proved require kept_own_repairs

  repairs_are_needed = items.all_changes(before.items, (id, old_row, new_row) => {
    (some(was), some(now)) = (old_row, new_row) else return true
    every number in 0..=was.copies.size {
      not is_stored_anew(was, now, number)
        or (before.marks_of(id).has(number) and not after.marks_of(id).has(number))
    }
  })

  kept_repairs_are_needed =
    tx.keeps_rule("a repair is of a marked file, and removes its mark", repairs_are_needed)
  proved require kept_repairs_are_needed
}
