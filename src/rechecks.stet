// A revised advert may cover days that shoppers have already complained about, so their baskets are
// checked again.
import server/backend { Tx }
import server/private_rows { Private }
import ../share/advert { Advert }
import ../share/checking
import ../share/history { History }
import ./access
import ./access { Team }
import ./best_advert
import ./complaint { Complaint }
import ./complaint_mail
import ./complaint_mail { Notice }
import ./state { contents, State }

type Row = Private<Complaint>

// Returns the mails to send.
pub fn recheck_all(
  edit db: State,
  team: Team,
  code: Str,
  adverts: History<Advert>,
  tx: Tx,
) -> List<Notice> {
  // Every complaint about this code is checked again, and nothing else changes.
  claim identical(db, State { ..old db, complaints: db.complaints })
  claim has_rechecked_all(old db, db, code, adverts, tx.user_id)

  // The new row is made without the store, so the settings can't reach a shopper this way.
  claim every number: Int {
    if (old db).complaints.row(number) is some(was) and is_about(was, code) {
      identical(db.complaints.row(number), some(rechecked(team, was, adverts, tx)))
    }
  }

  claim are_just_those_due(result, old db, db)

  numbers = access.numbers_about(db, team, code)
  prove every number: Int {
    numbers.has(number) == is_about(db.complaints.row(number), code)
  }

  spec start = db
  var notices = List<Notice>()
  for done, number in numbers {
    invariant identical(db, State { ..start, complaints: db.complaints })
    invariant every other: Int {
      if numbers[..done].has(other) {
        is_rechecked(start.complaints.row(other), db.complaints.row(other), adverts, tx.user_id)
      } else {
        identical(db.complaints.row(other), start.complaints.row(other))
      }
    }

    invariant every other: Int {
      if numbers[..done].has(other) and start.complaints.row(other) is some(was) {
        identical(db.complaints.row(other), some(rechecked(team, was, adverts, tx)))
      }
    }

    invariant every notice in notices { numbers[..done].has(notice.number) }
    invariant has_one_for_each(notices, start, db)
    invariant every notice in notices { is_made_from(notice, db.complaints.row(notice.number)) }

    prove not numbers[..done].has(number)

    stored = db.complaints.get(number) else panic("the index has just found it")
    checked = rechecked(team, stored, adverts, tx)
    if checked == stored { continue }
    (was, now) = (access.read_for_team(team, stored), access.read_for_team(team, checked))
    prove is_due_mail(stored, checked)
      == (now.status is :waiting and now.amount_owed() != was.amount_owed())
    if now.status is :waiting and now.amount_owed() != was.amount_owed() {
      notices.push(complaint_mail.notice_of_amount(checked.owner, number, now))
    }

    db.complaints.put(number, checked)
  }

  notices
}

fn rechecked(team: Team, stored: Row, adverts: History<Advert>, tx: Tx) -> Row {
  claim is_rechecked(stored, result, adverts, tx.user_id)

  var complaint = copy access.read_for_team(team, stored)
  complaint.recheck(best_advert.for_basket(adverts, complaint.report.basket), tx.user_id, tx.now)
  Private(stored.owner, complaint)
}

pub spec fn has_rechecked_all(
  before: State,
  after: State,
  code: Str,
  adverts: History<Advert>,
  lead_id: Str,
) -> Bool {
  every number: Int {
    (was, now) = (before.complaints.row(number), after.complaints.row(number))
    if is_about(was, code) { is_rechecked(was, now, adverts, lead_id) } else { identical(now, was) }
  }
}

pub spec fn are_just_those_due(notices: [Notice], before: State, after: State) -> Bool {
  has_one_for_each(notices, before, after)
    and every notice in notices { is_made_from(notice, after.complaints.row(notice.number)) }
}

// There's one mail for each complaint that's due one, and none for any other.
spec fn has_one_for_each(notices: [Notice], before: State, after: State) -> Bool {
  every number: Int {
    is_due = is_due_mail(before.complaints.row(number), after.complaints.row(number))
    notices.count(it => it.number == number) == if is_due { 1 } else { 0 }
  }
}

// It goes to the complaint's own shopper, and is made from the row that they may read.
spec fn is_made_from(notice: Notice, row: Row?) -> Bool {
  (some(stored), some(now)) = (row, contents(row)) else return false
  notice == complaint_mail.notice_of_amount(stored.owner, notice.number, now)
}

// It's waiting, and has either become owed or is owed another amount.
spec fn is_due_mail(old_row: Row?, new_row: Row?) -> Bool {
  (some(was), some(now)) = (contents(old_row), contents(new_row)) else return false
  now.status is :waiting
    and now.is_owed()
    and (not was.is_owed() or now.discount() != was.discount())
}

spec fn is_about(row: Row?, code: Str) -> Bool { contents(row)?.report.code == code }

// It's owed if it was before, or if the advert now says so. It takes that advert, unless that would
// take back what's owed. A refusal is reopened if it has become owed, and no other status changes.
spec fn is_rechecked(old_row: Row?, new_row: Row?, adverts: History<Advert>, lead_id: Str) -> Bool {
  (some(was), some(now)) = (contents(old_row), contents(new_row)) else return false
  best = best_advert.for_basket(adverts, was.report.basket)
  is_met = checking.meets(was.report.basket, best.terms)
  is_reopened = was.status is :refused and is_met and not was.is_owed()
  new_row?.owner == old_row?.owner
    and identical(now.report, was.report)
    and now.amount_granted == was.amount_granted
    and now.has_history_since(was, lead_id)
    and now.shows_amounts_since(was)
    and now.status == (if is_reopened { :waiting } else { was.status })
    and now.is_owed() == (was.is_owed() or is_met)
    and (now.is_owed() or best_advert.meets_none(adverts, was.report.basket))
    and now.advert == if was.is_owed() and not is_met { was.advert } else { best }
}
