// The rules for converted copies.
part of state

fn keep_copy_rules(before: State, after: State, edit tx: Tx) {
  items = after.items
  converters = after.catalog.converters

  history_stays = items.all_changes(before.items, (_, old_row, new_row) => {
    was = old_row else return true
    new_row is some(now) and now.copies.size >= was.copies.size and every at, made in was.copies {
      now.copies[at].parent == made.parent
        and now.copies[at].converter == made.converter
        and is_same_file(made.file, now.copies[at].file)
    }
  })

  kept_history_stays = tx.keeps_rule("a copy is never changed or removed", history_stays)
  proved require kept_history_stays

  own_copies = items.all_changes(before.items, (_, old_row, new_row) => {
    item = new_row else return true
    item.copies.size == (old_row?.copies.size else 0) or is_library_or_curator(tx, item)
  })

  kept_own_copies = tx.keeps_rule("only an item's library or a curator adds a copy", own_copies)
  proved require kept_own_copies

  copies_are_signed = items.all_changes(before.items, (_, old_row, new_row) => {
    item = new_row else return true
    every at in (old_row?.copies.size else 0)..item.copies.size {
      item.copies[at].file.uploaded_by == tx.user_id
    }
  })

  kept_copies_are_signed =
    tx.keeps_rule("a copy names the account that added it", copies_are_signed)
  proved require kept_copies_are_signed

  // The earlier copies still fit, since other rules fix them and their converters' formats.
  conversions_fit = items.all_changes(before.items, (_, old_row, new_row) => {
    item = new_row else return true
    every at in (old_row?.copies.size else 0)..item.copies.size {
      converters.get(item.copies[at].converter) is some(converter)
        and converter.from == item.file(item.copies[at].parent).format
        and converter.to == item.copies[at].file.format
    }
  })

  kept_conversions_fit =
    tx.keeps_rule("a copy's converter leads from its parent's format to its own", conversions_fit)
  proved require kept_conversions_fit
}
