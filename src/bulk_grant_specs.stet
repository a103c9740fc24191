// What the claims in bulk_grants.stet are about.
part of bulk_grants

// What this person may grant for that complaint from that setting's row, or none if it's left out.
spec fn amount_for(
  db: State,
  accounts: Members,
  user_id: Str,
  is_lead: Bool,
  code: Str,
  condition: Condition,
  number: Int,
) -> Amount? {
  (row, saved) = (try db.complaints.row(number), try contents(db.complaints.row(number)))
  promotion = try db.promotions.row(code)
  wrote_advert = any version in promotion.adverts.versions { version.author_id == row.owner }
  qualifies = mismatches.waits_on(db, code, condition, number)
    and not is_same_day_report(db, number)
    and accounts.get(row.owner)?.disabled != true
    and row.owner != user_id
    and (is_lead or (saved.discount() <= 100 and not wrote_advert))
  if qualifies { saved.discount() } else { none }
}

spec fn is_same_day_report(db: State, number: Int) -> Bool {
  any other: Int { share_shopper_and_date(db, number, other) }
}

spec fn share_shopper_and_date(db: State, number: Int, other: Int) -> Bool {
  other != number
    and shopper_and_date(db, number) is some(pair)
    and shopper_and_date(db, other) == pair
}

// This is none for a complaint that has been withdrawn.
spec fn shopper_and_date(db: State, number: Int) -> (Text, Date)? {
  (row, saved) = (try db.complaints.row(number), try contents(db.complaints.row(number)))
  if saved.status is :withdrawn { return none }
  (row.owner, saved.report.basket.date)
}

// Just these complaints have been granted, and the rest are as they were.
spec fn has_granted(before: State, after: State, numbers: [Int], event: Event) -> Bool {
  identical(after, State { ..before, complaints: after.complaints, grants: after.grants })
    and every number: Int {
      if numbers.has(number) {
        is_granted(before, after, number, event)
      } else {
        is_untouched(before, after, number)
      }
    }
}

spec fn is_untouched(before: State, after: State, number: Int) -> Bool {
  identical(after.complaints.row(number), before.complaints.row(number))
    and identical(after.grants.row(number), before.grants.row(number))
}

// It's granted its discount, by that one step, and is due unless that's nothing.
spec fn is_granted(before: State, after: State, number: Int, event: Event) -> Bool {
  row = before.complaints.row(number) else return false
  (some(was), some(now)) =
    (contents(some(row)), contents(after.complaints.row(number))) else return false
  after.complaints.row(number)?.owner == row.owner
    and identical(now.report, was.report)
    and identical(now.advert, was.advert)
    and now.status is :granted
    and now.amount_granted == was.discount()
    and now.events == was.events + [event]
    and if was.discount() > 0 {
      before.grants.row(number) is none
        and after.grants.row(number)?.owner == state.team_owner
        and after.grant(number) == Grant { shopper_id: row.owner, amount: was.discount() }
    } else {
      identical(after.grants.row(number), before.grants.row(number))
    }
}

// There's one for each of these complaints, to its own shopper, made from the row they may read.
spec fn are_notices_of(db: State, numbers: [Int], notices: [Notice]) -> Bool {
  notices.size == numbers.size
    and every i, notice in notices { decisions.is_notice_of(db, numbers[i], notice) }
}
