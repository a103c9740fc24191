// The two ways to end a payout, neither of which can be undone.
import widgets/dialog
import widgets/toasts
import ../../src/payout { Reference }
import ../../src/payout_records { LineRow, Record }
import ../../src/payouts
import ./layout { Field }
import ./wording

// The ticks may be on other pages of the table, so this says what they come to.
pub view SettleDialog(record: Record, failed: List<Text>, on.close) {
  live unpaid = record.lines.filter(line => failed.has(line.shopper_id))
  live paid = record.lines.filter(line => not failed.has(line.shopper_id))

  action settle(reference: Reference) {
    skip if running

    await Server.payouts.settle(record.number, reference, failed)
    toasts.show("Payout {record.number} has been settled.", kind: :success)
    await on.close()
  }

  <dialog.Dialog aria-label="Settle payout {record.number}" on.close={on.close()}>
    <form class="ending" on.submit={settle(form)}>
      <h2>"Settle payout {record.number}"</h2>
      <p>
        "This records {summary(@paid)} as paid, and mails each of those shoppers. It can't be undone."
      </p>
      if @unpaid.is_empty() {
        <p>"No line is ticked as failed."</p>
      } else {
        <p>"Failed, and so due again: {summary(@unpaid)}."</p>
      }
      <Field label="Payment reference" name="reference" autocomplete="off" autofocus/>
      <footer>
        <button type="button" on.click={on.close()}>"Go back"</button>
        <button class="primary">"Yes, settle"</button>
      </footer>
    </form>
  </dialog.Dialog>
}

fn summary(lines: [LineRow]) -> Text {
  "{wording.money(lines.sum(line => line.amount))} on {lines.size.with_noun("line", "lines")}"
}

pub view CancelDialog(number: Int, on.close) {
  <dialog.Dialog aria-label="Cancel payout {number}" on.close={on.close()}>
    <form
      class="ending"
      on.submit={
        await Server.payouts.cancel(number, form)
        toasts.show("Payout {number} has been cancelled.", kind: :success)
        await on.close()
      }
    >
      <h2>"Cancel payout {number}"</h2>
      <p class="alert warning">
        "All of its grants will be due again. If its file has already been sent, they could be paid twice."
      </p>
      <Field label="Reason" name="reason" autocomplete="off" autofocus/>
      <footer>
        <button type="button" on.click={on.close()}>"Go back"</button>
        <button class="danger">"Yes, cancel it"</button>
      </footer>
    </form>
  </dialog.Dialog>
}
