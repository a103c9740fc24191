import ../../share/terms { Amount }
import ../../src/complaint { Status }
import ./wording

pub view StatusBadge(status: Status, amount: Amount) {
  match status {
    :waiting => <span class="status warning">"Waiting"</span>
    :granted => <span class="status success">"Granted {wording.money(amount)}"</span>
    :refused => <span class="status danger">"Refused"</span>
    :withdrawn => <span class="status">"Withdrawn"</span>
  }
}
