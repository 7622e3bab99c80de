// Each account has one role, which is saved as its rank (`user.role`). An export that takes `Staff`
// in place of `User` is for admins. A role gives no sight of listings, since that goes by post.

pub type Role = member | admin

// The gap is for roles that are added later, since a saved rank can't change its meaning.
pub table Role.rank(self) -> Int {
  :member => 0
  :admin  => 5
}

pub fn with_rank(rank: Int) -> Role {
  if rank >= Role.admin.rank() { :admin } else { :member }
}
