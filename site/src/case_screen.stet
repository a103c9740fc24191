// One complaint, as an agent works on it.
import locale
import ../../src/cases { Case, CaseEvent }
import ./basket_facts { BasketFacts }
import ./decision_panel { DecisionPanel }
import ./finding_views { FindingTable, VerdictBanner }
import ./shell { Shell }
import ./timeline { TimelineEntry }
import ./wording

view CaseScreen(number: Int) at "/complaints/{number}" in Shell {
  live case = await Server.cases.one(number)
  live email = await Server.cases.shopper_email(number)
  live report = @case.report

  <title>"Complaint {number}"</title>
  <header>
    <hgroup>
      <h1>"{@case.shopper} · #{number}"</h1>
      <p>"{@email} · Reported {locale.date_time(@report.at)}"</p>
    </hgroup>
  </header>
  <div class="case">
    <div class="stack">
      <VerdictBanner finding={@case.finding} discount={wording.money(@case.standing.discount)}/>
      if @case.is_advert_outdated {
        <p class="alert warning">
          "The advert has been revised since, and this basket would miss it. It stays owed, because the shopper has been told so."
        </p>
      }
      <p>
        <a class="code" href="/promotions/{@report.code}">{@report.code}</a>
        " {@case.title}, {wording.offer(@case.offer)}"
      </p>
      <BasketFacts report={@report}/>
      <FindingTable basket={@report.basket} finding={@case.finding}/>
      <small class="muted">
        "These are the terms and settings of {locale.date(@report.basket.date)}. Fixing the settings won't change this finding."
      </small>
    </div>
    <aside class="stack">
      <DecisionPanel case={@case}/>
      <CaseHistory case={@case}/>
    </aside>
  </div>
}

view CaseHistory(case: Case) {
  <h2>"History"</h2>
  <ol class="timeline">
    <TimelineEntry heading="{case.shopper} reported it" at={case.report.at}/>
    for i, event in case.events key i {
      <TimelineEntry heading={heading_for(event)} at={event.at} message={event.message}/>
    }
  </ol>
}

fn heading_for(event: CaseEvent) -> Text {
  match event.step {
    :granted => "{event.author} granted it"
    :refused => "{event.author} refused it"
    :reopened => "{event.author} reopened it"
    :withdrawn => "{event.author} withdrew it"
    :rechecked => "{event.author} revised the advert, so it was checked again"
  }
}
