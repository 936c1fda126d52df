// The refusal of a copy that a curator has withdrawn, since adding it again would be as good as
// lifting the withdrawal.
//
// It comes after the quota's refusals. The store makes those once an upload's function has returned
// with the file in its item, and only a guarded rule is judged later than that. So an upload calls
// `guard` and goes on to add its copy, and passes any failure through `with_code`.
import error
import server/saved_state { Tx }
import ./access
import ./item { ConvertedCopy, Item }

const message: Literal = "A curator has withdrawn that same copy."

fn is_same_copy(a: ConvertedCopy, b: ConvertedCopy) -> Bool {
  a.parent == b.parent
    and a.converter == b.converter
    and a.file.content.blob.size == b.file.content.blob.size
    and a.file.content.sha256 == b.file.content.sha256
}

fn is_kept_out(tx: Tx, item: Item, added: ConvertedCopy) -> Bool {
  any at, made in item.copies {
    item.withdrawals.get(at + 1) is some(withdrawal)
      and not access.may_lift(tx, withdrawal)
      and is_same_copy(added, made)
  }
}

// Has the store refuse this change as it ends, if the caller may not add this copy to the item.
pub fn guard(edit tx: Tx, item: Item, added: ConvertedCopy) {
  claim if is_kept_out(old tx, item, added) { tx.broken_rule is not none }

  may_add = not is_kept_out(tx, item, added)
  tx.guard_rule("only a curator adds a copy that a curator has withdrawn", may_add, message)
}

// A rule's refusal has no code of its own. It's a 409 only if the rule has a message for the
// client, and no other rule has one.
pub fn with_code(take failure: error.Error) -> error.Error {
  if failure.server_kind() is :broken_rule and failure.status == 409 {
    error.conflict("{message}", code: "withdrawn_bytes")
  } else {
    failure
  }
}
