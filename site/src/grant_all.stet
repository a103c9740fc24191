// The confirmation for "Grant all" on a mismatch.
import widgets/dialog
import ../../share/terms { Money }
import ../../src/bulk_grants { Batch, Granted }
import ../../src/complaint { Comment }
import ./wording

pub view GrantAllDialog(first: Batch, on.granted: Granted, on.close) {
  // This isn't a live query, so that a complaint which arrives meanwhile doesn't join it.
  var batch = first
  var has_changed = false
  live count = @batch.amounts.size.with_noun("complaint", "complaints")
  live total = wording.money(@batch.amounts.values().sum(amount => Money(amount)))

  action grant(message: Comment) {
    skip if running

    granted = await Server.bulk_grants.grant(@batch, message) catch e {
      if e.code != "batch_changed" { fail e }
      @batch = await Server.bulk_grants.batch(@batch.code, @batch.condition)
      @has_changed = true
      return
    }

    await on.granted(granted)
  }

  <dialog.Dialog aria-label="Confirm grants" on.close={on.close()}>
    <form class="grant-all" on.submit={grant(form)}>
      <h2>"Grant all for {wording.setting(@batch.code, @batch.condition)}"</h2>
      if @has_changed {
        <p class="alert warning" role="alert">
          "Some of these complaints have changed, so nothing was granted. This is how they stand now."
        </p>
      }
      if @batch.amounts.is_empty() {
        <p class="figures">"There's nothing to grant."</p>
      } else {
        <p class="figures">"This grants {@count}, for {@total} in all."</p>
      }
      <p class="muted">
        "A complaint is passed over if its shopper has another report with the same basket date that hasn't been withdrawn, if their account is disabled, if it's your own, or if it needs a lead and you aren't one."
      </p>
      if @batch.amounts.is_empty() {
        <footer><button type="button" on.click={on.close()}>"Go back"</button></footer>
      } else {
        <label>
          "Message to the shoppers (optional)"
          <textarea name="message" aria-label="Message to the shoppers" autofocus></textarea>
          <small>
            "They'll each read this, so leave the settings out of it. A grant is final."
          </small>
        </label>
        <footer>
          <button type="button" on.click={on.close()}>"Go back"</button>
          <button class="primary">"Yes, grant {@total}"</button>
        </footer>
      }
    </form>
  </dialog.Dialog>
}
