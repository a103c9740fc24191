// What each rule about payouts in rules.stet asks of one row. A row is none before it's added, and
// after it's removed.
part of state

type GrantRow = Private<Grant>
type PayoutRow = Private<Payout>

// ## Grants

fn becomes_payable(old_row: ComplaintRow?, new_row: ComplaintRow?) -> Bool {
  now = opened(new_row else return false)
  status_of(old_row) is not :granted and now.status is :granted and now.amount_granted > 0
}

// A grant's row begins just when it's granted, as due, for that shopper and that amount.
fn begins_as_due(before: State, after: State, number: Int) -> Bool {
  complaint = after.complaints.get(number)
  if not becomes_payable(before.complaints.get(number), complaint) {
    return before.grants.has(number) or not after.grants.has(number)
  }

  (some(granted), some(row)) = (complaint, after.grants.get(number)) else return false
  not before.grants.has(number)
    and row.owner == team_owner
    and opened(row) == Grant { shopper_id: granted.owner, amount: opened(granted).amount_granted }
}

fn keeps_grant(old_row: GrantRow?, new_row: GrantRow?) -> Bool {
  was = old_row else return true
  new_row is some(now)
    and now.owner == team_owner
    and opened(now).shopper_id == opened(was).shopper_id
    and opened(now).amount == opened(was).amount
}

fn follows_payout(
  before: State,
  after: State,
  report: Int,
  old_row: GrantRow?,
  new_row: GrantRow?,
) -> Bool {
  (some(was), some(now)) = (old_row, new_row) else return true
  Grant { shopper_id, stage, .. } = opened(now)
  match (opened(was).stage, stage) {
    (:due, :in_payout(number)) => not before.payouts.has(number)
      and after.payouts.read(number, row => opened(row).has_report(shopper_id, report)) == true
    (:in_payout(number), _) if stage != :in_payout(number) =>
      after.payouts.read(number, row => stage_after(opened(row), shopper_id) == stage) == true
    else => stage == opened(was).stage
  }
}

// Where that payout's ending leaves the shopper's grants. It's none while the payout is open.
fn stage_after(payout: Payout, shopper_id: Str) -> Stage? {
  ending = try payout.ending
  is_paid = ending.outcome is :settled(_, failed) and not failed.has(shopper_id)
  if is_paid { :paid(ending.at) } else { :due }
}

fn stays_paid(old_row: GrantRow?, new_row: GrantRow?) -> Bool {
  (some(was), some(now)) = (old_row, new_row) else return true
  opened(was).stage is not :paid(_) or opened(now).stage == opened(was).stage
}

// ## Payouts

fn is_signed(new_row: PayoutRow?, user_id: Str) -> Bool {
  now = opened(new_row else return true)
  if now.ending is some(ending) { ending.author_id == user_id } else { now.author_id == user_id }
}

fn has_line_for(row: PayoutRow?, user_id: Str) -> Bool {
  row is some(saved) and opened(saved).lines.has(user_id)
}

fn keeps_payout(old_row: PayoutRow?, new_row: PayoutRow?) -> Bool {
  now = new_row else return old_row is none
  if now.owner != team_owner { return false }
  was = opened(old_row else return opened(now).ending is none)
  was.ending is none and was == Payout { ..opened(now), ending: none }
}

fn State.adds_up(self, row: PayoutRow?) -> Bool {
  opened(row else return true).lines.all((shopper_id, line) => @is_sum(shopper_id, line))
}

// Its reports ascend, so none is counted twice.
pub spec fn State.is_exact_sum(self, shopper_id: Str, line: Line) -> Bool {
  (every report in line.reports { @grant(report)?.shopper_id == shopper_id })
    and (every i in 1..line.reports.size { line.reports[i - 1] < line.reports[i] })
    and line.amount.units == line.reports.sum(report => @grant(report)?.amount.units else 0)
}

fn State.is_sum(self, shopper_id: Str, line: Line) -> Bool {
  claim result == @is_exact_sum(shopper_id, line)

  reports = line.reports
  reports.all(report => @shopper_of(report) == shopper_id)
    and (every i in 1..reports.size { reports[i - 1] < reports[i] })
    and line.amount.units == reports.sum(report => @cents_granted(report))
}

fn State.shopper_of(self, report: Int) -> Text? { opened(try @grants.get(report)).shopper_id }

fn State.cents_granted(self, report: Int) -> Int {
  opened(@grants.get(report) else return 0).amount.units
}

fn State.stage_of(self, report: Int) -> Stage? { opened(try @grants.get(report)).stage }

fn takes_grants(before: State, after: State, number: Int, new_row: PayoutRow?) -> Bool {
  opened(new_row else return true).lines.all(
    (_, line) => line.reports.all(
      report => before.stage_of(report) == :due and after.stage_of(report) == :in_payout(number)
    )
  )
}

fn releases_grants(after: State, number: Int, new_row: PayoutRow?) -> Bool {
  now = opened(new_row else return true)
  now.ending is none
    or now.lines.all(
      (shopper_id, line) => line.reports.all(
        report => after.shopper_of(report) != shopper_id
          or after.stage_of(report) != :in_payout(number)
      )
    )
}

// ## What the rules come to

// No grant is lost or paid twice, and none goes to someone else.
pub spec fn State.accounts_for_grants(self) -> Bool {
  (every report: Int { @accounts_for(report) }) and every number: Int {
    if @payout(number) is some(payout) {
      every shopper_id, line in payout.lines {
        every report in line.reports { @grant(report)?.shopper_id == shopper_id }
      }
    }
  }
}

// It's exactly one of due, in one open payout, or paid by one payout.
pub spec fn State.accounts_for(self, report: Int) -> Bool {
  granted = @grant(report) else return true
  match granted.stage {
    :due => every number: Int { @hold_on(number, report) is none }
    :in_payout(number) => @is_only_hold(number, report, :open)
    :paid(_) => any number: Int { @is_only_hold(number, report, :paid) }
  }
}

pub spec fn State.is_only_hold(self, number: Int, report: Int, hold: LineResult) -> Bool {
  @hold_on(number, report) == hold
    and every other: Int { other == number or @hold_on(other, report) is none }
}

// Whether that payout has the grant on a line that's open or was paid, and which.
pub spec fn State.hold_on(self, number: Int, report: Int) -> LineResult? {
  (some(payout), some(granted)) = (@payout(number), @grant(report)) else return none
  result = payout.result_for(granted.shopper_id)
  if payout.has_report(granted.shopper_id, report) and result is :open | :paid {
    result
  } else {
    none
  }
}

// Data from before payouts has neither of these tables.
pub proof fn first_payouts_account_for_grants(db: State) {
  claim State { ..db, grants: State {}.grants, payouts: State {}.payouts }.accounts_for_grants()
}
