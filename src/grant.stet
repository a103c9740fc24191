// A grant that's paid through payouts, as it's saved. One from before there were payouts has no
// such row, and nor has one of $0.00.
import ../share/terms { Amount }

pub type Stage = due | in_payout(number: Int) | paid(at: Moment)

// The team owns this row, since its stage would tell a shopper of a payment that failed.
pub data Grant { shopper_id: Text, amount: Amount, stage: Stage = :due }

// All that its shopper is told.
pub type Payment = to_come | paid(at: Moment)

pub fn Grant.payment(self) -> Payment {
  if @stage is :paid(at) { :paid(at) } else { :to_come }
}

// What the team is told.
pub table PaymentStatus | label: Str {
  due                   | "Due"
  in_payout             | "In a payout"
  paid                  | "Paid"
  paid_by_hand          | "Paid by hand"
}

pub table Stage.status(self) -> PaymentStatus {
  :due          => :due
  :in_payout(_) => :in_payout
  :paid(_)      => :paid
}
