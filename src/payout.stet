// A payout, as it's saved. Only the team may read one.
import ../share/terms { Money }

// One shopper's payment. It has its own copy of their address and name, so the file can't change.
pub data Line { email: Text, name: Text, amount: Money = 0, reports: List<Int> = [] }

// A form shows the message that follows each `where`.
pub type Reference = Text
  where not it.is_blank() and it.char_count() <= 80, "Enter a reference of up to 80 characters."

pub type Reason = Text where not it.is_blank(), "Say why it's being cancelled."

// `failed` has the ids of the shoppers whose payments failed.
pub type Outcome = settled(reference: Reference, failed: Set<Text>) | cancelled(reason: Reason)

pub data Ending { outcome: Outcome, author_id: Text, at: Moment }

pub data Payout {
  author_id: Text,
  at: Moment,
  lines: Map<Text, Line>,  // by the shopper's id
  ending: Ending? = none,
}

pub table PayoutStatus | label: Str {
  open                 | "Open"
  settled              | "Settled"
  cancelled            | "Cancelled"
}

pub fn Payout.status(self) -> PayoutStatus {
  ending = @ending else return :open
  if ending.outcome is :cancelled(_) { :cancelled } else { :settled }
}

pub table LineResult | label: Str {
  open               | "Open"
  paid               | "Paid"
  failed             | "Failed"
  cancelled          | "Cancelled"
}

pub fn Payout.result_for(self, shopper_id: Str) -> LineResult {
  ending = @ending else return :open
  match ending.outcome {
    :settled(_, failed) => if failed.has(shopper_id) { :failed } else { :paid }
    :cancelled(_) => :cancelled
  }
}

pub fn Payout.has_report(self, shopper_id: Str, report: Int) -> Bool {
  @lines.get(shopper_id) is some(line) and line.reports.has(report)
}

pub fn Payout.amount(self) -> Money { @lines.map((_, line) => line.amount).sum() }
