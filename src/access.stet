// Who may do what. A handler's first parameter is `Library`, `Staff` for a curator, or `Anyone`.
import server/verbs

// Each role may do all that the ones above it in this table may. `rank` is what an account stores.
pub table Role | rank: Int {
  applicant    | 0
  library      | 1
  curator      | 2
  head_curator | 3
}

// A type's argument can't be read from a table, so this repeats the number.
const library_rank = 1
expect library_rank == Role.library.rank

pub const curator_rank = Role.curator.rank

// A member library, or a curator.
pub type Library = verbs.HasRole<Text, library_rank>

pub fn Role.of_rank(rank: Int) -> Role {
  Role.all.first_where(role => role.rank == rank) else panic("an account's rank is a role's")
}

pub fn is_member(rank: Int) -> Bool { rank >= library_rank }
pub fn is_curator(rank: Int) -> Bool { rank >= curator_rank }
