// Proofs that an answer doesn't depend on some tables. Each asks a query twice, and replaces those
// tables with any others in between. Nothing calls these functions.
import server/backend { User }
import ./access
import ./access { Team }
import ./reports
import ./state { State }

// A refusal could give a secret away too, so it's compared as well.
pub type Outcome<T, E> = replied(T) | refused(E)

pub fn outcome<T, E>(ask: fn() -> T fails E) -> Outcome<T, E> {
  :replied(ask() catch failure { return :refused(failure) })
}

fn replace_team_tables(edit db: State, other: State) {
  db.settings = copy other.settings
  db.settings_found = copy other.settings_found
  db.notes = copy other.notes
  db.payouts = copy other.payouts
  db.grants = copy other.grants
}

// The grants may differ in anything but what this shopper is told of their payment. So one that's
// due, one that's in a payout and one whose payment failed all count as the same.
spec fn are_paid_alike(db: State, other: State, user: User) -> Bool {
  every number: Int {
    state.payment_shown(db, user.id, number) == state.payment_shown(other, user.id, number)
  }
}

pub fn explanation_has_no_settings(
  edit db: State,
  other: State,
  user: User,
  number: Int,
) -> ProofOnly<Bool> fails nothing {
  proved require are_paid_alike(db, other, user)
  claim result

  before = outcome(() => reports.one(user, db, number))
  replace_team_tables(edit db, other)
  after = outcome(() => reports.one(user, db, number))
  proof_only(identical(before, after))
}

pub fn own_list_has_no_settings(edit db: State, other: State, user: User) -> ProofOnly<Bool>
    fails nothing {
  proved require are_paid_alike(db, other, user)
  claim result

  before = outcome(() => reports.mine(user, db))
  replace_team_tables(edit db, other)
  after = outcome(() => reports.mine(user, db))
  proof_only(identical(before, after))
}

pub fn finding_ignores_later_settings(
  edit db: State,
  other: State,
  team: Team,
  number: Int,
) -> ProofOnly<Bool> fails nothing {
  claim result

  before = outcome(() => access.case_file(db, team, number).finding())
  db.settings = copy other.settings
  after = outcome(() => access.case_file(db, team, number).finding())
  proof_only(identical(before, after))
}
