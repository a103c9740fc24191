// One complaint, as an agent works on it.
import locale
import ../../src/cases
import ./basket_facts { BasketFacts }
import ./finding_views { FindingTable, VerdictBanner }
import ./shell { Shell }
import ./wording

view CaseScreen(number: Int) at "/complaints/{number}" in Shell {
  live case = await Server.cases.one(number)
  live email = await Server.cases.shopper_email(number)
  live report = @case.report

  <title>"Complaint {number}"</title>
  <header>
    <hgroup>
      <h1>"{@case.shopper} · #{number}"</h1>
      <p>"{@email} · Reported {locale.date_time(@report.at)}"</p>
    </hgroup>
  </header>
  <div class="case">
    <div class="stack">
      <VerdictBanner finding={@case.finding} discount={wording.money(@case.standing.discount)}/>
      <p>
        <a class="code" href="/promotions/{@report.code}">{@report.code}</a>
        " {@case.title}, {wording.offer(@case.offer)}"
      </p>
      <BasketFacts report={@report}/>
      <FindingTable basket={@report.basket} finding={@case.finding}/>
      <small class="muted">
        "These are the terms and settings of {locale.date(@report.basket.date)}. Fixing the settings won't change this finding."
      </small>
    </div>
  </div>
}
