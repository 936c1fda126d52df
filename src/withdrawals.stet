// The routes by which a botched copy is withdrawn, and reinstated.
import error
import json { Json }
import server/http { Request, Response }
import server/saved_state { Tx }
import server/verbs { Verbs }
import ./access { Library }
import ./item { Item, Reason, Withdrawal }
import ./lineage { is_withdrawn }
import ./replies
import ./state { database }

pub fn add_routes(edit router: http.Router<Text>) {
  router.write("PUT /items/:id/files/:number/withdrawal", put_withdrawal)
  router.write("DELETE /items/:id/files/:number/withdrawal", delete_withdrawal)
}

spec fn differs_only_in_withdrawal(was: Item, now: Item, number: Int) -> Bool {
  identical(now, Item { ..was, withdrawals: now.withdrawals }) and every other: Int {
    other == number or now.withdrawals.get(other) == was.withdrawals.get(other)
  }
}

// The item as it is once this copy has been withdrawn.
fn withdrawn(tx: Tx, item: Item, number: Int, reason: Reason) -> Item {
  claim if succeeds { differs_only_in_withdrawal(item, result, number) }
  claim if succeeds and item.has_file(number) { is_withdrawn(result, number) }

  access.check_own_item(tx, item, :withdraw_or_reinstate)
  if number == 0 {
    fail error.new(422, "An original can't be withdrawn.", code: "is_original")
  }

  if item.withdrawals.has(number) {
    fail error.conflict("That copy has its own withdrawal already.", code: "already_withdrawn")
  }

  var next = copy item
  next.withdrawals[number] = Withdrawal {
    by: tx.user_id,
    was_curator: access.is_curator(tx.role),
    at: tx.now,
    reason,
  }

  next
}

// The item as it is once this copy's own withdrawal has been lifted.
fn reinstated(tx: Tx, item: Item, number: Int) -> Item {
  claim if succeeds { differs_only_in_withdrawal(item, result, number) }
  claim if succeeds { not result.withdrawals.has(number) }

  access.check_own_item(tx, item, :withdraw_or_reinstate)
  withdrawal = item.withdrawals.get(number)
    else fail error.conflict("That file has no withdrawal of its own.", code: "not_withdrawn")
  access.check_may_lift(tx, withdrawal)

  var next = copy item
  _ = next.withdrawals.swap_remove(number)
  next
}

pub proof fn reinstating_undoes_a_withdrawal(
  first: Tx,
  second: Tx,
  item: Item,
  number: Int,
  reason: Reason,
) {
  claim (reinstated(second, withdrawn(first, item, number, reason), number) catch _ { item })
    == item
}

data WithdrawalBody is Json { reason: Reason }

fn put_withdrawal(
  library: Library,
  request: Request,
  id: Str,
  number: Int,
  body: WithdrawalBody,
) -> Response {
  database.write(request, library.caller, (state, tx) => {
    item = withdrawn(tx, state.item_with_file(id, number), number, body.reason)
    state.put_item(id, item)
    http.json_of(200, replies.item(state.catalog, id, item))
  })
}

fn delete_withdrawal(library: Library, request: Request, id: Str, number: Int) -> Response {
  database.write(request, library.caller, (state, tx) => {
    item = reinstated(tx, state.item_with_file(id, number), number)
    state.put_item(id, item)
    http.json_of(200, replies.item(state.catalog, id, item))
  })
}
