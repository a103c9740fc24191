// "Grant all" on a mismatch: its button, its confirmation and its outcome.
import widgets/dialog
import ../../share/checking { Condition }
import ../../share/terms { Money }
import ../../src/bulk_grants { Batch, Granted }
import ../../src/complaint { Comment }
import ./desk_filters
import ./wording

pub data Outcome { code: Text, condition: Condition, granted: Granted }

// The screen has one of these, since it has to outlast a row's button, which goes once nothing is
// waiting.
pub helper grant_all() {
  pub var confirming: Batch? = none
  pub var outcome: Outcome? = none

  pub action ask_about(code: Text, condition: Condition) {
    restart if running

    @confirming = await Server.bulk_grants.batch(code, condition)
    @outcome = none
  }

  pub fn finish(done: Outcome) {
    @outcome = done
    @confirming = none
  }

  pub fn go_back() { @confirming = none }
}

pub view GrantAllButton(granting: grant_all, code: Text, condition: Condition) {
  <button
    class="small"
    aria-label="Grant all for {wording.setting(code, condition)}"
    on.click={granting.ask_about(code, condition)}
  >
    "Grant all"
  </button>
}

pub view GrantAllConfirmation(granting: grant_all) {
  if granting.confirming is some(batch) {
    <BatchDialog
      first={batch}
      on.granted={granting.finish(Outcome {
        code: batch.code,
        condition: batch.condition,
        granted: value,
      })}
      on.close={granting.go_back()}
    />
  }
}

view BatchDialog(first: Batch, on.granted: Granted, on.close) {
  // This isn't a live query, so that a complaint which arrives meanwhile doesn't join it.
  var batch = first
  var has_changed = false
  live count = @batch.amounts.size.with_noun("complaint", "complaints")
  live total = wording.money(@batch.amounts.values().sum(amount => Money(amount)))

  action grant(message: Comment) {
    skip if running

    granted = await Server.bulk_grants.grant(@batch, message) catch e {
      if e.code != "batch_changed" { fail e }
      @batch = await Server.bulk_grants.batch(@batch.code, @batch.condition)
      @has_changed = true
      return
    }

    await on.granted(granted)
  }

  <dialog.Dialog aria-label="Confirm grants" on.close={on.close()}>
    <form class="grant-all" on.submit={grant(form)}>
      <h2>"Grant all for {wording.setting(@batch.code, @batch.condition)}"</h2>
      if @has_changed {
        <p class="alert warning" role="alert">
          "Some of these complaints have changed, so nothing was granted. This is how they stand now."
        </p>
      }
      if @batch.amounts.is_empty() {
        <p class="figures">"There's nothing to grant."</p>
      } else {
        <p class="figures">"This grants {@count}, for {@total} in all."</p>
      }
      <p class="muted">
        "A complaint is passed over if its shopper has another report with the same basket date that hasn't been withdrawn, if their account is disabled, if it's your own, or if it needs a lead and you aren't one."
      </p>
      if @batch.amounts.is_empty() {
        <footer><button type="button" on.click={on.close()}>"Go back"</button></footer>
      } else {
        <label>
          "Message to the shoppers (optional)"
          <textarea name="message" aria-label="Message to the shoppers" autofocus></textarea>
          <small>
            "They'll each read this, so leave the settings out of it. A grant is final."
          </small>
        </label>
        <footer>
          <button type="button" on.click={on.close()}>"Go back"</button>
          <button class="primary">"Yes, grant {@total}"</button>
        </footer>
      }
    </form>
  </dialog.Dialog>
}

pub view GrantAllOutcome(granting: grant_all) {
  Outcome { code, condition, granted } = granting.outcome else return
  count = granted.complaints.with_noun("complaint", "complaints")

  // The focus brings this into view, since its row may be far down the screen.
  <p class="alert success outcome" role="status" tabindex="-1" autofocus>
    <span>
      "Granted {count} about {wording.setting(code, condition)}, for {wording.money(granted.total)} in all. "
      if granted.waiting == 0 {
        "None still wait."
      } else {
        <a href="/complaints?tab=waiting&filter={desk_filters.refused_by(code, condition)}">
          {granted.waiting.with_noun("still waits", "still wait")}
        </a>
        "."
      }
    </span>
  </p>
}
