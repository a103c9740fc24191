// One of a shopper's reports, and why their code failed.
import icons { Icon }
import locale
import ../../share/checking
import ../../src/reports { Explanation }
import ./basket_facts { BasketFacts }
import ./checklist { Checklist }
import ./shell { Shell }
import ./wording

view ReportScreen(number: Int) at "/reports/{number}" in Shell {
  live shown = await Server.reports.one(number)

  <title>"Report {number}"</title>
  <a class="back" href="/"><Icon name={icons.arrow_left}/>"Your reports"</a>
  <hgroup>
    <h1 class="row"><span class="code">{@shown.report.code}</span>{@shown.title}</h1>
    <p>"{wording.offer(@shown.advert.offer)} · Report {number}"</p>
  </hgroup>
  <Verdict shown={@shown}/>
  <BasketFacts report={@shown.report}/>
  <section>
    <h2>"The advertised terms on {locale.date(@shown.report.basket.date)}"</h2>
    <Checklist basket={@shown.report.basket} advertised={@shown.advert.terms}/>
  </section>
}

view Verdict(shown: Explanation) {
  live missed = checking.failed_conditions(shown.report.basket, shown.advert.terms).size

  <div class="verdict" class.owed={shown.is_owed}>
    <Icon name={if shown.is_owed { icons.badge_check } else { icons.circle_alert }}/>
    <div>
      if shown.is_owed {
        <h2>"Owed the discount: {wording.money(shown.discount)}"</h2>
        <p>"Your basket met every advertised condition, so the code should have worked."</p>
      } else {
        <h2>"Your basket missed {@missed.with_noun("condition", "conditions")}"</h2>
        <p>"As it was advertised, the code didn't cover this basket."</p>
      }
    </div>
  </div>
}
