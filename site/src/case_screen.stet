// One complaint, as an agent works on it.
import icons { Icon }
import locale
import ../../src/cases { Case }
import ./basket_facts { BasketFacts }
import ./case_history { CaseHistory }
import ./decision_panel { DecisionPanel }
import ./finding_views { FindingTable, VerdictBanner }
import ./shell { Shell }
import ./status_badge { StatusBadge }
import ./typed { Typed }
import ./wording

view CaseScreen(number: Int) at "/complaints/{number}" in Shell {
  live case = await Server.cases.one(number)
  live email = await Server.cases.shopper_email(number)
  live report = @case.report

  <title>"Complaint {number}"</title>
  <header>
    <hgroup>
      <h1><Typed text={@case.shopper}/>" · #{number}"</h1>
      <p><Typed text={@email} dir="ltr"/>" · Reported {locale.date_time(@report.at)}"</p>
    </hgroup>
    if @case.next_waiting is some(next) {
      <a
        class="button"
        class.primary={@case.standing.status is not :waiting}
        href="/complaints/{next}"
      >
        "Next waiting"
        <Icon name={icons.arrow_right}/>
      </a>
    }
  </header>
  <div class="case">
    <div class="stack">
      <VerdictBanner finding={@case.finding} discount={wording.money(@case.standing.discount)}/>
      if @case.is_advert_outdated {
        <p class="alert warning">
          "The advert has been revised since, and this basket would miss it. It stays owed, because the shopper has been told so."
        </p>
      }
      <p>
        <a class="code" href="/promotions/{@report.code}">{@report.code}</a>
        " "<Typed text={@case.title}/>", {wording.offer(@case.offer)}"
      </p>
      <BasketFacts report={@report}/>
      <FindingTable basket={@report.basket} finding={@case.finding}/>
      <small class="muted">
        "These are the terms and settings of {locale.date(@report.basket.date)}. Fixing the settings won't change this finding."
      </small>
    </div>
    <aside class="stack">
      if is_granted_already(@case) {
        <p class="alert warning">
          <span>
            <Typed text={@case.shopper}/>" has already been granted a discount for this code."
          </span>
        </p>
      }
      <DecisionPanel case={@case}/>
      <CaseHistory case={@case}/>
      if not @case.others.is_empty() { <OtherComplaints case={@case}/> }
    </aside>
  </div>
}

// A shopper who claims twice, or tries again with other details, shows up here.
view OtherComplaints(case: Case) {
  <h2><Typed text={case.shopper}/>"'s other complaints"</h2>
  <ul class="list others">
    for other in case.others {
      <li>
        <div>
          <a href="/complaints/{other.number}">"#{other.number} {other.code}"</a>
          <small>"{wording.money(other.basket.total)} on {locale.date(other.basket.date)}"</small>
        </div>
        <StatusBadge status={other.status} amount={other.amount_granted}/>
      </li>
    }
  </ul>
}

fn is_granted_already(case: Case) -> Bool {
  case.standing.status is :waiting
    and case.others.any(other => other.code == case.report.code and other.status is :granted)
}
