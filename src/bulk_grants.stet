// "Grant all", which grants the waiting complaints that one mismatched setting caused.
part bulk_grant_specs

import calls
import time { Date }
import server/backend { Tx, User }
import server/members { Members }
import ../share/checking
import ../share/checking { Condition }
import ../share/terms { Amount, Money }
import ./access
import ./access { Team }
import ./complaint { Comment, Event }
import ./complaint_mail
import ./complaint_mail { Notice }
import ./decisions
import ./grant { Grant }
import ./mismatches
import ./state { contents, database, State }

// What a confirmation covers. `amounts` has what each complaint is owed, by its number.
pub data Batch { code: Text, condition: Condition, amounts: Map<Int, Amount> }

// This needs the accounts too, which a query that takes `db` can't reach.
export query batch(user: User, code: Text, condition: Condition) -> Batch {
  batch_in(database.state(), database.members(), user, code, condition)
}

fn batch_in(db: State, accounts: Members, user: User, code: Str, condition: Condition) -> Batch {
  claim succeeds == (access.is_team(user) and db.promotions.row(code) is not none)
  claim if succeeds {
    result.code == code and result.condition == condition and every number: Int {
      result.amounts.get(number)
        == amount_for(db, accounts, user.id, access.is_lead(user), code, condition, number)
    }
  }

  Batch { code, condition, amounts: grantable(db, accounts, access.team(user), code, condition) }
}

// `waiting` counts the complaints against that setting which are left.
pub data Granted { complaints: Int, total: Money, waiting: Int }

// Every shopper in the batch reads `message`. This takes no Seen, since a complaint that has come
// to qualify meanwhile doesn't stop it, and is just left waiting.
export mutation grant(
  user: User,
  edit db: State,
  edit tx: Tx,
  shown: Batch,
  message: Comment,
) -> Granted {
  spec accounts = old tx.members
  spec step = Event { step: :granted, author_id: old tx.user_id, message, at: old tx.now }

  // It's accepted just if each complaint that was shown still qualifies, for the same amount.
  claim succeeds
    == (access.is_team(user)
      and not shown.amounts.is_empty()
      and every number, amount in shown.amounts {
        amount_for(
          old db,
          accounts,
          user.id,
          access.is_lead(user),
          shown.code,
          shown.condition,
          number,
        ) == amount
      })

  // It grants exactly what was shown, or nothing.
  claim if succeeds {
    has_granted(old db, db, shown.amounts.keys(), step)
  } else {
    identical(db, old db)
  }

  claim if succeeds {
    every number, amount in shown.amounts {
      contents(db.complaints.row(number))?.amount_granted == amount
    }
  }

  // Whatever a caller sends, it changes no complaint but one that this setting wrongly refused.
  claim every number: Int {
    is_untouched(old db, db, number)
      or (contents((old db).complaints.row(number)) is some(was)
        and contents((old db).settings_found.row(number)) is some(settings)
        and was.report.code == shown.code
        and was.status is :waiting
        and was.is_owed()
        and not checking.passes(was.report.basket, settings.terms, shown.condition))
  }

  // Nor does it touch a disabled account's, or a same-day report.
  claim every number: Int {
    is_untouched(old db, db, number)
      or ((old db).complaints.row(number) is some(row)
        and accounts.get(row.owner)?.disabled != true
        and every other: Int {
          if (old db).complaints.row(other)?.owner == row.owner and other != number {
            contents((old db).complaints.row(other)) is some(tried)
              and (tried.status is :withdrawn
                or tried.report.basket.date != contents(some(row))?.report.basket.date)
          }
        })
  }

  claim never uses complaint_mail.announce except [complaint_mail.announce_all]
  claim if succeeds {
    complaint_mail.announce_all.calls.size == 1
      and every complaint_mail.announce_all(_, notices) returned _ {
        are_notices_of(db, shown.amounts.keys(), notices)
      }
  }

  // The rules go by these.
  claim tx.user_id == old tx.user_id and tx.role == old tx.role and tx.now == old tx.now
  claim if succeeds and (old db).accounts_for_grants() { db.accounts_for_grants() }

  team = access.team(user)
  Batch { code, condition, amounts } = shown
  if amounts.is_empty() { fail calls.invalid("There's nothing to grant.") }

  current = grantable(db, tx.members, team, code, condition)
  if not amounts.all((number, amount) => current.get(number) == amount) {
    fail calls.invalid("Some of these complaints have changed, so nothing was granted.")
      .with_code("batch_changed")
  }

  event = Event { step: :granted, author_id: tx.user_id, message, at: tx.now }
  notices = grant_each(edit db, team, amounts.keys(), event)
  complaint_mail.announce_all(edit tx, notices)
  Granted {
    complaints: amounts.size,
    total: amounts.values().sum(amount => Money(amount)),
    waiting: mismatches.waiting_on(db, team, code, condition).size,
  }
}

// Returns the mails to send.
fn grant_each(edit db: State, team: Team, numbers: [Int], event: Event) -> List<Notice> {
  proved require event.step is :granted
  proved require every i, number in numbers {
    db.complaints.row(number) is not none and not numbers[..i].has(number)
  }

  claim succeeds
  claim if succeeds {
    has_granted(old db, db, numbers, event) and are_notices_of(db, numbers, result)
  }

  spec start = db
  var notices = List<Notice>()
  for done, number in numbers {
    invariant has_granted(start, db, numbers[..done], event)
    invariant are_notices_of(db, numbers[..done], notices)

    spec earlier = db
    prove is_untouched(start, db, number)
    file = access.case_file(db, team, number)
    notices.push(decisions.save(edit db, file, event))
    prove is_granted(start, db, number, event)
    prove every other: Int { other == number or is_untouched(earlier, db, other) }
    prove decisions.is_notice_of(db, number, notices[done])
  }

  notices
}

// This leaves out same-day reports, disabled accounts' complaints, and any that this person
// couldn't grant alone.
fn grantable(
  db: State,
  accounts: Members,
  team: Team,
  code: Str,
  condition: Condition,
) -> Map<Int, Amount> {
  claim succeeds == (db.promotions.row(code) is not none)
  claim if succeeds {
    every number: Int {
      result.get(number) == amount_for(db, accounts, team.id, team.is_lead, code, condition, number)
    }
  }

  (promotion, same_day) = (access.promotion(db, team, code), same_day_reports(db, team))
  waiting = mismatches.waiting_on(db, team, code, condition)
  var amounts = Map<Int, Amount>()
  for done, number in waiting {
    invariant every other: Int {
      amounts.get(other)
        == if waiting[..done].has(other) {
          amount_for(db, accounts, team.id, team.is_lead, code, condition, other)
        } else {
          none
        }
    }

    file = access.case_file(db, team, number)
    if same_day.has(number) or access.is_disabled(accounts, file.shopper_id) { continue }
    if access.obstacle(team, file, promotion, :grant) is not none { continue }
    amounts[number] = file.complaint.discount()
  }

  amounts
}

// The complaints that share a shopper and a date with another, leaving aside any that's withdrawn.
// They may be one basket reported twice, even under two codes, so a person should look. This is
// wider than a repeat, which has the same code and total too, and which reports.add turns away.
fn same_day_reports(db: State, team: Team) -> Set<Int> {
  claim succeeds
  claim if succeeds {
    every number: Int { result.has(number) == is_same_day_report(db, number) }
  }

  numbers = access.all_numbers(db, team)
  var firsts = Map<(Text, Date), Int>(), same_day = Set<Int>()
  for done, number in numbers {
    invariant every pair, first in firsts {
      numbers[..done].has(first) and shopper_and_date(db, first) == pair
    }

    invariant every other in same_day { is_same_day_report(db, other) }
    invariant every other in numbers[..done] {
      if shopper_and_date(db, other) is some(pair) {
        firsts.get(pair) is some(first)
          and (first == other or (same_day.has(first) and same_day.has(other)))
      }
    }

    prove not numbers[..done].has(number)
    file = access.case_file(db, team, number)
    if file.complaint.status is :withdrawn { continue }
    pair = (copy file.shopper_id, file.complaint.report.basket.date)
    prove shopper_and_date(db, number) == pair
    if firsts.get(pair) is some(first) {
      prove first != number and shopper_and_date(db, first) == pair
      prove share_shopper_and_date(db, number, first) and share_shopper_and_date(db, first, number)
      same_day.add(first)
      same_day.add(number)
    } else {
      firsts[pair] = number
    }
  }

  same_day
}
