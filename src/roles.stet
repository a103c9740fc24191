// Each account has one role, which is saved as its rank (`user.role`). An export that takes `Staff`
// in place of `User` refuses anyone whose rank is below an agent's.
import calls

pub table Role | label: Str {
  shopper      | "Shopper"
  agent        | "Agent"
  lead         | "Lead"
  admin        | "Admin"
}

// The gaps are for roles that are added later, since a saved rank can't change its meaning.
pub table Role.rank(self) -> Int {
  :shopper => 0
  :agent   => 1
  :lead    => 3
  :admin   => 5
}

// The rules and the checks both go by these ranks, and someone who joins has the rank 0.
claim 0 == Role.shopper.rank() < Role.agent.rank() < Role.lead.rank() < Role.admin.rank()

pub fn with_rank(rank: Int) -> Role {
  Role.all.filter(role => role.rank() <= rank).max_by(role => role.rank()) else :shopper
}

pub fn check_at_least(rank: Int, least: Role) {
  if rank < least.rank() { fail calls.forbidden("You aren't allowed to do that.") }
}
