// What the claims in payouts.stet mean, and the proofs that no grant is lost or paid twice.
part of payouts

spec fn is_payable(db: State, accounts: Members, lead_id: Str, report: Int) -> Bool {
  db.grant(report) is some(granted)
    and granted.stage is :due
    and may_pay(accounts, lead_id, granted.shopper_id)
}

spec fn may_pay(accounts: Members, lead_id: Str, shopper_id: Str) -> Bool {
  shopper_id != lead_id and accounts.get(shopper_id)?.disabled != true
}

spec fn is_line_due(db: State, shopper_id: Str, line: Line) -> Bool {
  not line.reports.is_empty()
    and db.is_exact_sum(shopper_id, line)
    and every report in line.reports { db.grant(report)?.stage == :due }
}

spec fn is_listed_if_due(db: State, lines: Map<Text, Line>, report: Int) -> Bool {
  if db.grant(report) is some(due) and due.stage is :due {
    lines.get(due.shopper_id) is some(line) and line.reports.has(report)
  } else {
    true
  }
}

// The payout is new and open, and each line has all that was due to its shopper.
spec fn is_drawn_up(before: State, after: State, number: Int) -> Bool {
  drawn = after.payout(number) else return false
  before.payout(number) is none
    and drawn.ending is none
    and is_saved(before, after, :due, number)
    and (every shopper_id, line in drawn.lines { is_line_due(before, shopper_id, line) })
    and every report: Int {
      if before.grant(report) is some(granted) and drawn.lines.has(granted.shopper_id) {
        is_listed_if_due(before, drawn.lines, report)
      }
    }
}

spec fn is_ended(before: State, after: State, number: Int, ending: Ending) -> Bool {
  (some(was), some(now)) = (before.payout(number), after.payout(number)) else return false
  was.ending is none
    and identical(now, Payout { ..was, ending })
    and is_saved(before, after, :in_payout(number), number)
}

// Nothing has changed but that payout, and the grants that it has moved from that stage.
spec fn is_saved(before: State, after: State, from: Stage, number: Int) -> Bool {
  saved = after.payout(number) else return false
  after.payouts.row(number)?.owner == state.team_owner
    and identical(after, State { ..before, grants: after.grants, payouts: after.payouts })
    and after.payouts.differs_only_at(before.payouts, number)
    and every report: Int { has_moved(before, after, report, from, number, saved) }
}

spec fn has_moved(
  before: State,
  after: State,
  report: Int,
  from: Stage,
  number: Int,
  payout: Payout,
) -> Bool {
  if before.grant(report) is some(was) and was.stage == from and payout.lines.has(was.shopper_id) {
    after.grants.row(report)?.owner == state.team_owner
      and after.grant(report) == Grant { ..was, stage: stage_in(number, payout, was.shopper_id) }
  } else {
    identical(after.grants.row(report), before.grants.row(report))
  }
}

// No shopper is told anything new.
spec fn shows_same_payments(before: State, after: State) -> Bool {
  every shopper_id: Text {
    every report: Int {
      state.payment_shown(after, shopper_id, report)
        == state.payment_shown(before, shopper_id, report)
    }
  }
}

proof fn drawing_up_accounts_for_grants(before: State, after: State, number: Int) {
  require is_drawn_up(before, after, number)
  claim if before.accounts_for_grants() { after.accounts_for_grants() }

  if before.accounts_for_grants() {
    prove every report: Int {
      every other: Int {
        other == number or after.hold_on(other, report) == before.hold_on(other, report)
      }
    }

    prove every report: Int { after.accounts_for(report) }
  }
}

proof fn ending_accounts_for_grants(before: State, after: State, number: Int, ending: Ending) {
  require is_ended(before, after, number, ending)
  claim if before.accounts_for_grants() { after.accounts_for_grants() }

  if before.accounts_for_grants() {
    prove every report: Int {
      every other: Int {
        other == number or after.hold_on(other, report) == before.hold_on(other, report)
      }
    }

    prove every report: Int { after.accounts_for(report) }
  }
}
