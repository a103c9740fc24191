// A shopper's first screen, with the form for a new report and their earlier ones.
import locale
import ../../src/reports { Explanation }
import ./report_form { ReportForm }
import ./shell { Shell }
import ./status_badge { StatusBadge }
import ./wording

view ReportsScreen() at "/reports" in Shell {
  live today = await Server.reports.latest_date()
  live mine = await Server.reports.mine()

  <title>"Report a refused code"</title>
  <hgroup>
    <h1>"Which code was refused?"</h1>
    <p>"Describe your basket, and we'll check it against the terms that we advertised."</p>
  </hgroup>
  <ReportForm today={@today}/>
  <h2>"Your reports"</h2>
  if @mine.is_empty() {
    <p class="empty">"Your reports and our answers will be listed here."</p>
  }
  <ul class="list reports">
    for explanation in @mine { <ReportRow explanation={explanation}/> }
  </ul>
}

view ReportRow(explanation: Explanation) {
  live basket = explanation.report.basket

  <li>
    <div>
      <a href="/reports/{explanation.number}" aria-label="Report {explanation.number}">
        <span class="code">{explanation.report.code}</span>
        " {explanation.title}"
      </a>
      <small>
        "#{explanation.number} · {wording.money(@basket.total)} basket on {locale.date(@basket.date)}"
      </small>
      if explanation.payment is some(payment) {
        <small class="payment">{wording.payment(payment)}</small>
      }
    </div>
    if explanation.is_owed {
      <span class="badge success">"Owed {wording.money(explanation.discount)}"</span>
    } else {
      <span class="badge">"Terms not met"</span>
    }
    <StatusBadge status={explanation.status} amount={explanation.amount_granted}/>
  </li>
}
