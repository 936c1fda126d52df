// The rules for originals.
part of state

fn keep_original_rules(before: State, after: State, edit tx: Tx) {
  items = after.items
  formats = after.catalog.formats

  originals_stay = items.all_changes(before.items, (_, old_row, new_row) => {
    was = old_row else return true
    new_row is some(now) and is_same_file(was.original, now.original)
  })

  kept_originals_stay = tx.keeps_rule("an original is never replaced or removed", originals_stay)
  proved require kept_originals_stay

  own_deposits = items.all_changes(before.items, (_, old_row, new_row) => {
    item = new_row else return true
    old_row is not none or (access.is_member(tx.role) and item.original.uploaded_by == tx.user_id)
  })

  kept_own_deposits =
    tx.keeps_rule("only a member deposits an item, and in their own name", own_deposits)
  proved require kept_own_deposits

  formats_are_known =
    items.all_new_values(before.items, item => item.original.format, name => formats.has(name))
  kept_formats_are_known =
    tx.keeps_rule("an original's format is in the catalog", formats_are_known)
  proved require kept_formats_are_known
}
