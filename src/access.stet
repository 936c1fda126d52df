// Who may do what. A handler's first parameter is one of these callers, or `Anyone`.

// Each role may do all that the ones above it in this table may. `rank` is what an account stores.
pub table Role | rank: Int {
  applicant    | 0
  library      | 1
  curator      | 2
  head_curator | 3
}

pub const curator_rank = Role.curator.rank

pub fn Role.of_rank(rank: Int) -> Role {
  Role.all.first_where(role => role.rank == rank) else panic("an account's rank is a role's")
}

pub fn is_curator(rank: Int) -> Bool { rank >= curator_rank }
