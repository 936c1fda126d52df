// Who may do what. A handler's first parameter is `Library`, `Staff` for a curator, or `Anyone`.
import error
import server/saved_state { Tx }
import server/verbs
import ./item { Item, Withdrawal }

// Each role may do all that the ones above it in this table may. `rank` is what an account stores.
pub table Role | rank: Int {
  applicant    | 0
  library      | 1
  curator      | 2
  head_curator | 3
}

// A type's argument can't be read from a table, so this repeats the number.
const library_rank = 1
expect library_rank == Role.library.rank

pub const curator_rank = Role.curator.rank

// A member library, or a curator.
pub type Library = verbs.HasRole<Text, library_rank>

pub fn Role.of_rank(rank: Int) -> Role {
  Role.all.first_where(role => role.rank == rank) else panic("an account's rank is a role's")
}

pub fn is_member(rank: Int) -> Bool { rank >= library_rank }
pub fn is_curator(rank: Int) -> Bool { rank >= curator_rank }

claim every role: Role { is_member(role.rank) == (role is not :applicant) }
claim every role: Role { is_curator(role.rank) == (role is :curator | :head_curator) }

// A proof of `State.rules` can't see a handler's first parameter, so its change calls one of these.
pub fn check_member(tx: Tx) {
  if not is_member(tx.role) { fail error.forbidden() }
}

pub fn check_curator(tx: Tx) {
  if not is_curator(tx.role) { fail error.forbidden() }
}

// If a curator could appoint another, that one could reinstate them after a dismissal.
pub fn check_may_give(tx: Tx, role: Role) {
  if is_curator(role.rank) and tx.role < Role.head_curator.rank {
    fail error.forbidden("Only a head curator can give that role.", code: "outranked")
  }
}

// Readers are served an item's copies, so no other library may add, withdraw or reinstate one, or
// repair any of its files. A curator may, as when the item's library has left.
pub fn may_manage_copies(tx: Tx, item: Item) -> Bool {
  is_curator(tx.role) or (is_member(tx.role) and item.library() == tx.user_id)
}

pub table ItemAction    | words: Literal {
  add_copy              | "add a copy"
  withdraw_or_reinstate | "withdraw or reinstate a copy"
  repair                | "repair a file"
}

pub fn check_own_item(tx: Tx, item: Item, action: ItemAction) {
  if not may_manage_copies(tx, item) {
    fail error.forbidden(
      "Only the item's library or a curator can {action.words}.",
      code: "not_your_item",
    )
  }
}

pub fn may_lift(tx: Tx, withdrawal: Withdrawal) -> Bool {
  is_curator(tx.role) or not withdrawal.was_curator
}

pub fn check_may_lift(tx: Tx, withdrawal: Withdrawal) {
  if not may_lift(tx, withdrawal) {
    fail error.forbidden("Only a curator can lift a curator's withdrawal.", code: "outranked")
  }
}
