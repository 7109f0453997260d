// Each account has one role, which is saved as its rank (`user.role`).

pub type Role = observer | recruiter | chief

// The gap is for roles that are added later, since a saved rank can't change its meaning.
pub table Role.rank(self) -> Int {
  :observer  => 0
  :recruiter => 1
  :chief     => 5
}

pub fn with_rank(rank: Int) -> Role {
  Role.all.filter(role => role.rank() <= rank).max_by(role => role.rank()) else :observer
}
