// Where an agent grants or refuses.
import calls
import widgets/dialog
import widgets/toasts
import ../../src/cases { Case }
import ../../src/complaint { Comment }
import ../../src/decisions { Decision }
import ./status_badge { StatusBadge }
import ./wording

pub view DecisionPanel(case: Case) {
  live standing = case.standing
  live deciding = calls.deciding_on(@standing)
  live allowed = case.choices.filter(it => it.obstacle is none).map(it => it.decision)
  live discount = wording.money(@standing.discount)

  action decide(decision: Decision, message: Comment) {
    skip if running

    // A decision that follows the finding takes one press.
    if warning_for(decision, @standing.is_owed) is some(warning) {
      question = "{button_label(decision, @discount)}?"
      if not await dialog.confirm(question, detail: warning, accept: "Yes, {decision.name}") {
        return
      }
    }

    await Server.decisions.decide(@deciding.seen, decision, message)
    toasts.show("#{case.number} has been {past_tense(decision)}.", kind: :success)
  }

  <div class="card stack decision">
    <div class="row">
      <h2>"Decision"</h2>
      <span class="end"><StatusBadge status={@standing.status} amount={case.amount_granted}/></span>
    </div>
    if not @allowed.is_empty() {
      <form key={@standing.status} on.submit={decide(form)}>
        <label>
          "Message to the shopper"
          <textarea name="message" aria-label="Message to the shopper"></textarea>
          <small>"They'll read this, so leave the settings out of it."</small>
        </label>
        <div class="row">
          for decision in @allowed {
            <button
              name="decision"
              value={decision}
              class.primary={follows_finding(decision, @standing.is_owed)}
            >
              {button_label(decision, @discount)}
            </button>
          }
        </div>
      </form>
    }
    if first_obstacle(case) is some(reason) { <small class="muted">{reason}</small> }
  </div>
}

// Why a button that they might look for isn't there.
fn first_obstacle(case: Case) -> Text? {
  is_refused = case.standing.status is :refused
  case.choices
    .filter(it => (it.decision is :reopen) == is_refused)
    .filter_map(it => it.obstacle)
    .first()
}

fn follows_finding(decision: Decision, is_owed: Bool) -> Bool {
  decision == if is_owed { :grant } else { :refuse }
}

table warning_for(decision: Decision, is_owed: Bool) -> Str? {
  :grant  | false => "This basket missed the advertised terms, so this is goodwill. A grant is final."
  :refuse | true  => "This basket met every advertised condition, and will stay marked as owed."
  _       | _     => none
}

fn button_label(decision: Decision, discount: Str) -> Text {
  match decision {
    :grant => "Grant {discount}"
    :refuse => "Refuse"
    :reopen => "Reopen"
  }
}

table past_tense(decision: Decision) -> Str {
  :grant  => "granted"
  :refuse => "refused"
  :reopen => "reopened"
}
