// A payout, as it's saved. Only the team may read one.
import ../share/terms { Money }

// One shopper's payment. It has its own copy of their address and name, so the file can't change.
pub data Line { email: Text, name: Text, amount: Money = 0, reports: List<Int> = [] }

pub data Payout {
  author_id: Text,
  at: Moment,
  lines: Map<Text, Line>,  // by the shopper's id
}

pub fn Payout.has_report(self, shopper_id: Str, report: Int) -> Bool {
  @lines.get(shopper_id) is some(line) and line.reports.has(report)
}

pub fn Payout.amount(self) -> Money { @lines.map((_, line) => line.amount).sum() }
