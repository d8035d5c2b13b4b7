// Each account has one role, which is saved as its rank (`user.role`). An export that takes `Staff`
// in place of `User` refuses anyone below a coordinator.
import calls

// Whoever makes an account is a visitor until a coordinator lets them in. Coordinators and admins
// farm too, so each role includes those before it.
pub type Role = visitor | family | coordinator | admin

// The gaps are for later roles, since a saved rank can't change its meaning.
pub table Role.rank(self) -> Int {
  :visitor     => 0
  :family      => 2
  :coordinator => 4
  :admin       => 6
}

pub fn with_rank(rank: Int) -> Role {
  Role.all.filter(role => role.rank() <= rank).max_by(role => role.rank()) else :visitor
}

pub fn check_at_least(rank: Int, least: Role) {
  if rank < least.rank() { fail calls.forbidden("You aren't allowed to do that.") }
}
