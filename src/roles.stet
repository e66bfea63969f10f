// Each account has one role, which is saved as its rank (`user.role`). An export that takes `Staff`
// in place of `User` refuses everyone but the admins.

pub type Role = owner | agent | admin

// A saved rank can't change its meaning, so the gap leaves room for other roles.
pub table Role.rank(self) -> Int {
  :owner => 0
  :agent => 1
  :admin => 5
}

pub fn with_rank(rank: Int) -> Role {
  Role.all.filter(role => role.rank() <= rank).max_by(role => role.rank()) else :owner
}
