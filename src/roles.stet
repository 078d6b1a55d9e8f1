// Each account has one role, which is saved as its rank (`user.role`). An export that takes `Staff`
// in place of `User` refuses anyone whose rank is below a farmhand's.
import calls

// An owner is a horse owner, who buys hay.
pub type Role = owner | farmhand | farmer

// The gap leaves room for new roles, since a saved rank can't change its meaning.
pub table Role.rank(self) -> Int {
  :owner    => 0
  :farmhand => 1
  :farmer   => 5
}

pub fn with_rank(rank: Int) -> Role {
  if rank >= Role.farmer.rank() { return :farmer }
  if rank >= Role.farmhand.rank() { :farmhand } else { :owner }
}

pub fn check_at_least(rank: Int, least: Role) {
  if rank < least.rank() { fail calls.forbidden("You aren't allowed to do that.") }
}
