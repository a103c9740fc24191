// What both screens about payouts show.
import ../../src/payout { PayoutStatus }

pub view PayoutBadge(status: PayoutStatus) {
  <span class="status" class.primary={status is :open} class.success={status is :settled}>
    {status.label}
  </span>
}

pub view ReportLinks(reports: List<Int>) {
  for i, report in reports key report {
    if i > 0 { " " }
    <a href="/complaints/{report}">"#{report}"</a>
  }
}
