// Each account has one role, which is saved as its rank (`user.role`). An export that takes `Staff`
// in place of `User` refuses anyone whose rank is below an assessor's.
import calls

pub type Role = dealer | assessor | admin

// The gap leaves room for another role, since a saved rank can't change its meaning.
pub table Role.rank(self) -> Int {
  :dealer   => 0
  :assessor => 1
  :admin    => 5
}

// Every rule about who may do what compares ranks, so each of them rests on this.
pub proof fn ranks_are_in_order() {
  claim Role.dealer.rank() < Role.assessor.rank() < Role.admin.rank()
}

pub fn with_rank(rank: Int) -> Role {
  Role.all.filter(role => role.rank() <= rank).max_by(role => role.rank()) else :dealer
}

pub fn check_at_least(rank: Int, least: Role) {
  if rank < least.rank() { fail calls.forbidden("You aren't allowed to do that.") }
}
