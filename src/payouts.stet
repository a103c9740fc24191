// Drawing up payouts, and ending them. The app moves no money, and only keeps the record.
part payout_specs

import calls
import server/backend { Tx, User }
import server/members { Members }
import ./access
import ./access { Team }
import ./account
import ./grant { Grant, Stage }
import ./payment_mail
import ./payout { Ending, Line, Outcome, Payout, Reason, Reference }
import ./state { State }

// Returns the payout's number.
export mutation draw_up(user: User, edit db: State, edit tx: Tx) -> Int {
  // The rules would all hold if a payout left out what's due, or none could be drawn up.
  spec accounts = old tx.members
  claim succeeds
    == (access.is_lead(user) and any report: Int { is_payable(old db, accounts, user.id, report) })
  claim if succeeds {
    result == (old db).payouts.size() + 1 and every report: Int {
      (db.grant(report)?.stage == :in_payout(result) and (old db).grant(report)?.stage == :due)
        == is_payable(old db, accounts, user.id, report)
    }
  }

  claim if succeeds {
    is_drawn_up(old db, db, result)
      and db.payout(result) is some(drawn)
      and drawn.author_id == tx.user_id
      and not drawn.lines.has(user.id)
  }

  claim if succeeds { shows_same_payments(old db, db) }
  claim if succeeds and (old db).accounts_for_grants() { db.accounts_for_grants() }

  spec start = db
  team = access.team(user)
  team.check_is_lead()
  lines = payable_lines(db, team, tx.members)
  if lines.is_empty() {
    fail calls.invalid("Nothing is due that you can put in a payout.")
  }

  (number, drawn) = (db.payouts.size() + 1, Payout { author_id: tx.user_id, at: tx.now, lines })
  move_grants(edit db, team, :due, number, drawn)
  db.payouts.insert(number, state.for_team(drawn))
  prove is_drawn_up(start, db, number)
  proof drawing_up_accounts_for_grants(start, db, number)
  number
}

fn payable_lines(db: State, team: Team, accounts: Members) -> Map<Text, Line> {
  claim every shopper_id, line in result {
    is_line_due(db, shopper_id, line) and may_pay(accounts, team.id, shopper_id)
  }

  claim every report: Int {
    if is_payable(db, accounts, team.id, report) { is_listed_if_due(db, result, report) }
  }

  claim result.is_empty() == not (any report: Int { is_payable(db, accounts, team.id, report) })

  lines = lines_due(db, team, accounts)
    .filter((shopper_id, _) => access.left_out(team, accounts, shopper_id) is none)
  prove if not lines.is_empty() {
    is_payable(db, accounts, team.id, lines.value_at(0).reports[0])
  }

  lines
}

// All that's due, by the shopper's id.
pub fn lines_due(db: State, team: Team, accounts: Members) -> Map<Text, Line> {
  claim every shopper_id, line in result { is_line_due(db, shopper_id, line) }
  claim every report: Int { is_listed_if_due(db, result, report) }

  reports = access.grant_numbers(db, team)
  var lines = Map<Text, Line>()
  for done, report in reports {
    invariant every id, line in lines { is_line_due(db, id, line) }
    invariant every _, line in lines {
      every it in line.reports { done > 0 and it <= reports[done - 1] }
    }

    invariant every it in reports[..done] { is_listed_if_due(db, lines, it) }

    Grant { shopper_id, amount, stage } = access.grant(db, team, report)
    if stage is not :due { continue }
    edit line = lines.get_or_insert(shopper_id, empty_line(db, accounts, shopper_id))
    line.amount += amount
    line.reports.push(report)
  }

  lines
}

fn empty_line(db: State, accounts: Members, shopper_id: Str) -> Line {
  shopper = accounts.get(shopper_id) else panic("only an invitation is ever removed")
  Line { email: shopper.name, name: account.name_of(db, shopper_id) }
}

// `failed` has the ids of the shoppers whose payments failed. This and `cancel` take no Seen, since
// a payout's lines never change, and they're refused if it has ended meanwhile.
export mutation settle(
  user: User,
  edit db: State,
  edit tx: Tx,
  number: Int,
  reference: Reference,
  failed: List<Text>,
) {
  // What's saved is what the lead sent.
  claim if succeeds {
    db.payout(number)?.ending is some(ending)
      and is_ended(old db, db, number, ending)
      and ending.author_id == old tx.user_id
      and ending.at == old tx.now
      and ending.outcome is :settled(saved_reference, saved_failed)
      and saved_reference == reference
      and every id: Text { saved_failed.has(id) == failed.has(id) }
  }

  // Each paid line's shopper gets one mail, and nobody else gets any.
  claim never uses payment_mail.announce except [payment_mail.announce_all]
  claim if succeeds {
    payment_mail.announce_all.calls.size == 1
      and every payment_mail.announce_all(_, receipts) returned _ {
        db.payout(number) is some(saved) and payment_mail.are_just_those_paid(receipts, saved)
      }
  }

  // The rules go by these.
  claim if succeeds {
    access.is_lead(user) and db.payout(number) is some(saved) and not saved.lines.has(user.id)
  }

  claim if succeeds and (old db).accounts_for_grants() { db.accounts_for_grants() }
  claim tx.user_id == old tx.user_id and tx.role == old tx.role and tx.now == old tx.now

  settled = end(edit db, access.team(user), tx, number, :settled(reference, Set.of(failed)))
  payment_mail.announce_all(edit tx, payment_mail.receipts_for(settled))
}

export mutation cancel(user: User, edit db: State, edit tx: Tx, number: Int, reason: Reason) {
  claim if succeeds {
    is_ended(old db, db, number, Ending {
      outcome: :cancelled(reason),
      author_id: tx.user_id,
      at: tx.now,
    })
  }

  claim if succeeds { shows_same_payments(old db, db) }

  // The rules go by these.
  claim if succeeds {
    access.is_lead(user) and db.payout(number) is some(saved) and not saved.lines.has(user.id)
  }

  claim if succeeds and (old db).accounts_for_grants() { db.accounts_for_grants() }

  _ = end(edit db, access.team(user), tx, number, :cancelled(reason))
}

fn end(edit db: State, team: Team, tx: Tx, number: Int, outcome: Outcome) -> Payout {
  claim succeeds
    == (team.is_lead
      and (old db).payout(number) is some(was)
      and was.ending is none
      and not was.lines.has(team.id)
      and if outcome is :settled(_, failed) {
        every shopper_id in failed { was.lines.has(shopper_id) }
      })

  claim if succeeds {
    is_ended(old db, db, number, Ending { outcome, author_id: tx.user_id, at: tx.now })
      and identical(db.payout(number), some(result))
  }

  claim if succeeds and (old db).accounts_for_grants() { db.accounts_for_grants() }

  spec start = db
  var saved = access.open_payout(db, team, number)
  if access.obstacle_to_ending(team, saved) is some(reason) { fail calls.forbidden(reason) }

  // The line that was meant would otherwise be marked as paid, for good.
  if outcome is :settled(_, failed) and not failed.all(shopper_id => saved.lines.has(shopper_id)) {
    fail calls.invalid("A line that's ticked as failed isn't in this payout.")
  }

  saved.ending = Ending { outcome, author_id: tx.user_id, at: tx.now }
  move_grants(edit db, team, :in_payout(number), number, saved)
  db.payouts.put(number, state.for_team(copy saved))
  proof ending_accounts_for_grants(start, db, number, Ending {
    outcome,
    author_id: tx.user_id,
    at: tx.now,
  })

  saved
}

// Brings each of this payout's shoppers' grants from that stage into step with it.
fn move_grants(edit db: State, team: Team, from: Stage, number: Int, payout: Payout) {
  claim identical(db, State { ..old db, grants: db.grants })
  claim every report: Int { has_moved(old db, db, report, from, number, payout) }

  reports = access.grant_numbers(db, team)
  spec start = db
  for done, report in reports {
    invariant identical(db, State { ..start, grants: db.grants })
    invariant every other: Int {
      if reports[..done].has(other) {
        has_moved(start, db, other, from, number, payout)
      } else {
        identical(db.grants.row(other), start.grants.row(other))
      }
    }

    prove not reports[..done].has(report)
    granted = access.grant(db, team, report)
    if granted.stage != from or not payout.lines.has(granted.shopper_id) { continue }
    stage = stage_in(number, payout, granted.shopper_id)
    db.grants.put(report, state.for_team(Grant { ..granted, stage }))
  }
}

fn stage_in(number: Int, payout: Payout, shopper_id: Str) -> Stage {
  ending = payout.ending else return :in_payout(number)
  if payout.result_for(shopper_id) is :paid { :paid(ending.at) } else { :due }
}
