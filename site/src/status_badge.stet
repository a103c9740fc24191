import ../../share/terms { Amount }
import ../../src/complaint { Status }
import ../../src/finding { Verdict }
import ../../src/grant { PaymentStatus }
import ./wording

pub view StatusBadge(status: Status, amount: Amount) {
  match status {
    :waiting => <span class="status warning">"Waiting"</span>
    :granted => <span class="status success">"Granted {wording.money(amount)}"</span>
    :refused => <span class="status danger">"Refused"</span>
    :withdrawn => <span class="status">"Withdrawn"</span>
  }
}

pub view PaymentBadge(status: PaymentStatus) {
  <span
    class="badge"
    class.warning={status is :due}
    class.primary={status is :in_payout}
    class.success={status is :paid}
  >
    {status.label}
  </span>
}

pub view VerdictBadge(verdict: Verdict) {
  <span
    class="badge"
    class.success={verdict is :wrong_settings}
    class.primary={verdict is :unexplained}
  >
    {verdict.label}
  </span>
}
