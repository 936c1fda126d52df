// The rules for withdrawing and reinstating copies.
part of state

fn keep_withdrawal_rules(before: State, after: State, edit tx: Tx) {
  items = after.items
  is_curator = access.is_curator(tx.role)

  own_withdrawals = items.all_changes(before.items, (_, old_row, new_row) => {
    item = new_row else return true
    item.withdrawals == (old_row?.withdrawals else Map()) or is_library_or_curator(tx, item)
  })

  kept_own_withdrawals =
    tx.keeps_rule("only an item's library or a curator withdraws or reinstates", own_withdrawals)
  proved require kept_own_withdrawals

  withdrawals_are_signed = items.all_changes(before.items, (_, old_row, new_row) => {
    item = new_row else return true
    item.withdrawals.all((number, withdrawal) => {
      (old_row is some(was) and was.withdrawals.get(number) == some(withdrawal))
        or (1 <= number <= item.copies.size
          and withdrawal.by == tx.user_id
          and withdrawal.was_curator == is_curator)
    })
  })

  kept_withdrawals_are_signed =
    tx.keeps_rule("a withdrawal is of a copy, and says who made it", withdrawals_are_signed)
  proved require kept_withdrawals_are_signed

  curators_prevail = items.all_changes(before.items, (_, old_row, new_row) => {
    was = old_row else return true
    is_curator or was.withdrawals.all((number, withdrawal) => {
      not withdrawal.was_curator
        or (new_row is some(now) and now.withdrawals.get(number) == some(withdrawal))
    })
  })

  kept_curators_prevail =
    tx.keeps_rule("only a curator lifts a curator's withdrawal", curators_prevail)
  proved require kept_curators_prevail

  // An upload that `withdrawn_bytes.guard` has refused still comes here with its copy in the item,
  // but is never saved. So the proof shows that the guard catches every such copy.
  is_refused_as_withdrawn_bytes = tx.broken_rule is not none
  withdrawn_stay_out = is_refused_as_withdrawn_bytes
    or items.all_changes(before.items, (_, old_row, new_row) => {
      (some(was), some(now)) = (old_row, new_row) else return true
      is_curator or every added in was.copies.size..now.copies.size {
        every at, made in was.copies {
          was.withdrawals.get(at + 1)?.was_curator != true
            or now.copies[added].parent != made.parent
            or now.copies[added].converter != made.converter
            or now.copies[added].file.content.blob.size != made.file.content.blob.size
            or now.copies[added].file.content.sha256 != made.file.content.sha256
        }
      }
    })

  kept_withdrawn_stay_out =
    tx.keeps_rule("only a curator adds a copy that a curator has withdrawn", withdrawn_stay_out)
  proved require kept_withdrawn_stay_out
}
