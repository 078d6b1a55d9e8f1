// Each account has one role, which is saved as its rank (`user.role`). An export that takes `Staff`
// in place of `User` refuses anyone whose rank is below a farmhand's.
import calls

// An owner is a horse owner, who buys hay.
pub type Role = owner | farmhand | farmer

// The gap leaves room for new roles, since a saved rank can't change its meaning.
pub table Role.rank(self) -> Int {
  :owner    => 0
  :farmhand => 1
  :farmer   => 5
}

pub fn with_rank(rank: Int) -> Role {
  if rank >= Role.farmer.rank() { return :farmer }
  if rank >= Role.farmhand.rank() { :farmhand } else { :owner }
}

// The rules and the other claims go by these ranks too, so a slip in one would leave them all true.
// Someone who joins has rank 0.
claim with_rank(0) is :owner
claim every role: Role { with_rank(role.rank()) == role }

pub fn check_at_least(rank: Int, least: Role) {
  if rank < least.rank() { fail calls.forbidden("You aren't allowed to do that.") }
}
