// One of a shopper's reports, and why their code failed.
import icons { Icon }
import locale
import widgets/dialog
import ../../share/checking
import ../../src/complaint { Step }
import ../../src/reports { Explanation }
import ./basket_facts { BasketFacts }
import ./checklist { Checklist }
import ./shell { Shell }
import ./status_badge { StatusBadge }
import ./timeline { TimelineEntry }
import ./wording

view ReportScreen(number: Int) at "/reports/{number}" in Shell {
  live shown = await Server.reports.one(number)

  <title>"Report {number}"</title>
  <a class="back" href="/reports"><Icon name={icons.arrow_left}/>"Your reports"</a>
  <header>
    <hgroup>
      <h1 class="row"><span class="code">{@shown.report.code}</span>{@shown.title}</h1>
      <p>"{wording.offer(@shown.advert.offer)} · Report {number}"</p>
    </hgroup>
    <StatusBadge status={@shown.status} amount={@shown.amount_granted}/>
  </header>
  <Verdict shown={@shown}/>

  // Once the team has answered, that's what they've come to read.
  if @shown.status is not :waiting { <Progress shown={@shown}/> }
  <section>
    <h2>"Your basket"</h2>
    <BasketFacts report={@shown.report}/>
  </section>
  <section>
    <h2>"The advertised terms on {locale.date(@shown.report.basket.date)}"</h2>
    <Checklist basket={@shown.report.basket} advertised={@shown.advert.terms}/>
  </section>
  if @shown.status is :waiting { <Progress shown={@shown}/> }
}

view Verdict(shown: Explanation) {
  live missed = checking.failed_conditions(shown.report.basket, shown.advert.terms).size

  <div class="verdict" class.owed={shown.is_owed}>
    <Icon name={if shown.is_owed { icons.badge_check } else { icons.circle_alert }}/>
    <div>
      if shown.is_owed {
        <h2>"Owed the discount: {wording.money(shown.discount)}"</h2>
        <p>"Your basket met every advertised condition, so the code should have worked."</p>
        if shown.status is :granted {
          <p>"We've granted {wording.money(shown.amount_granted)}."</p>
        }
      } else {
        <h2>"Your basket missed {@missed.with_noun("condition", "conditions")}"</h2>
        <p>"As it was advertised, the code didn't cover this basket."</p>
      }
    </div>
  </div>
}

view Progress(shown: Explanation) {
  <section>
    <h2>"Where your report stands"</h2>
    <ol class="timeline">
      <TimelineEntry heading="You reported it" at={shown.report.at}/>
      for i, update in shown.updates key i {
        <TimelineEntry
          heading={heading_for(update.step, shown)}
          at={update.at}
          message={update.owed.map(wording.owed_change) else update.message}
        />
      }
    </ol>
    if shown.payment is some(payment) {
      <p class="alert full-width payment" class.success={payment is :paid(_)}>
        "{wording.payment(payment)}."
      </p>
    }
    if shown.status is :waiting {
      <div class="row">
        <p class="muted">"We'll email you when the checkout team has decided."</p>
        <button
          class="end"
          on.click={
            detail = "If you got a detail wrong, you can then report it again."
            if await dialog.confirm(
              "Withdraw this report?",
              detail: detail,
              accept: "Yes, withdraw",
            ) {
              await Server.reports.withdraw(shown.number)
            }
          }
        >
          "Withdraw report"
        </button>
      </div>
    }
  </section>
}

fn heading_for(step: Step, shown: Explanation) -> Text {
  match step {
    :granted => "We granted you {wording.money(shown.amount_granted)}"
    :refused => "We refused the discount"
    :reopened => "We're taking another look"
    :withdrawn => "You withdrew it"
    :rechecked => "We updated our record of the advert, and checked your basket again"
  }
}
