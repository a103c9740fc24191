// Who may see and do what. Queries and mutations get their rows from these functions, and don't
// test the user themselves.
import calls
import server/backend { User }
import ./roles { Role }
import ./state { Promotion, State }

pub fn is_team(user: User) -> Bool { user.role >= Role.agent.rank() }
pub fn is_lead(user: User) -> Bool { user.role >= Role.lead.rank() }

// A caller who is on the checkout team. Only this module can make one, so no query can skip the
// check.
pub check Team { pub readonly id: Text, pub readonly is_lead: Bool }

pub fn team(user: User) -> Team {
  claim succeeds == (user.role >= Role.agent.rank())
  claim if succeeds {
    result.id == user.id and result.is_lead == (user.role >= Role.lead.rank())
  }

  if not is_team(user) { fail calls.forbidden("That's only for the checkout team.") }
  Team { id: user.id, is_lead: is_lead(user) }
}

// A shopper has to know a code to learn about it, since some are only sent to a few people.
pub fn all_promotions(db: State, _team: Team) -> List<(Text, Promotion)> {
  db.promotions.all().to_list()
}
