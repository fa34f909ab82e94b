// Each account has one role, which is saved as its rank (`user.role`). A higher rank doesn't
// include a lower one's work, so access.stet says what each may do.

pub type Role = viewer | developer | analyst | admin

// The gap is for roles that are added later, since a saved rank can't change its meaning.
pub table Role.rank(self) -> Int {
  :viewer    => 0
  :developer => 1
  :analyst   => 2
  :admin     => 5
}

pub fn with_rank(rank: Int) -> Role {
  // So no two roles share a rank, and a rule that asks for an analyst's keeps developers out.
  claim every role: Role {
    if role.rank() == rank { result == role }
  }

  Role.all.first_where(role => role.rank() == rank) else :viewer
}
