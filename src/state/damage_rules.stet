// The rules for marks of damage, and for repairs.
part of state

fn is_stored_anew(was: Item, now: Item, number: Int) -> Bool {
  was.has_file(number)
    and now.has_file(number)
    and now.file(number).content != was.file(number).content
}

inline fn keep_damage_rules(before: State, after: State, edit tx: Tx) {
  items = after.items
  new_marks = after.new_marks
  is_curator = access.is_curator(tx.role)

  damage_stays = items.all_changes(before.items, (_, old_row, new_row) => {
    was = old_row else return true
    is_curator or was.damaged.all(number => {
      new_row is some(now) and (now.damaged.has(number) or is_stored_anew(was, now, number))
    })
  })

  new_marks_stay = new_marks.all_changes(before.new_marks, (id, old_row, new_row) => {
    marked = old_row else return true
    if is_curator or (new_row is some(numbers) and marked.all(number => numbers.has(number))) {
      return true
    }

    (some(was), some(now)) = (before.items.get(id), items.get(id)) else return false
    marked.all(number => now.damaged.has(number) or is_stored_anew(was, now, number))
  })

  kept_damage_stays =
    tx.keeps_rule("only a curator clears a mark without a repair", damage_stays and new_marks_stay)
  proved require kept_damage_stays

  own_repairs = items.all_changes(before.items, (_, old_row, new_row) => {
    (some(was), some(now)) = (old_row, new_row) else return true
    is_library_or_curator(tx, was)
      or every number in 0..=was.copies.size { not is_stored_anew(was, now, number) }
  })

  kept_own_repairs =
    tx.keeps_rule("only an item's library or a curator repairs a file", own_repairs)
  proved require kept_own_repairs

  repairs_are_needed = items.all_changes(before.items, (id, old_row, new_row) => {
    (some(was), some(now)) = (old_row, new_row) else return true
    every number in 0..=was.copies.size {
      not is_stored_anew(was, now, number)
        or ((was.damaged.has(number) or before.new_marks_of(id).has(number))
          and not (now.damaged.has(number) or after.new_marks_of(id).has(number)))
    }
  })

  kept_repairs_are_needed =
    tx.keeps_rule("a repair is of a marked file, and removes its mark", repairs_are_needed)
  proved require kept_repairs_are_needed
}
