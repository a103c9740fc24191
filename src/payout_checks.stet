// What each rule about payouts in rules.stet asks of one row. A row is none before it's added, and
// after it's removed.
part of state

type GrantRow = Private<Grant>

// ## Grants

fn becomes_payable(old_row: ComplaintRow?, new_row: ComplaintRow?) -> Bool {
  now = opened(new_row else return false)
  status_of(old_row) is not :granted and now.status is :granted and now.amount_granted > 0
}

// A grant's row begins just when it's granted, as due, for that shopper and that amount.
fn begins_as_due(before: State, after: State, number: Int) -> Bool {
  complaint = after.complaints.get(number)
  if not becomes_payable(before.complaints.get(number), complaint) {
    return before.grants.has(number) or not after.grants.has(number)
  }

  (some(granted), some(row)) = (complaint, after.grants.get(number)) else return false
  not before.grants.has(number)
    and row.owner == team_owner
    and opened(row) == Grant { shopper_id: granted.owner, amount: opened(granted).amount_granted }
}

fn keeps_grant(old_row: GrantRow?, new_row: GrantRow?) -> Bool {
  was = old_row else return true
  new_row is some(now)
    and now.owner == team_owner
    and opened(now).shopper_id == opened(was).shopper_id
    and opened(now).amount == opened(was).amount
}
