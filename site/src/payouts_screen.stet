// What's due, and the payouts that have been drawn up. It's only for leads.
import locale
import router
import extra/data_table { DataTable }
import ../../src/payout_records { DueRow, PaymentTotals, PayoutRow }
import ../../src/payouts
import ./payout_views { PayoutBadge, ReportLinks }
import ./shell { Shell }
import ./wording

view PayoutsScreen() at "/payouts" in Shell {
  live overview = await Server.payout_records.overview()

  <title>"Payouts"</title>
  <header>
    <hgroup>
      <h1>"Payouts"</h1>
      <p>"Draw one up, pay from its file, and then record what was paid."</p>
    </hgroup>
    <button
      class="primary"
      disabled={@overview.due.all(row => row.left_out is not none)}
      on.click={
        number = await Server.payouts.draw_up()
        router.push("/payouts/{number}")
      }
    >
      "Draw up a payout"
    </button>
  </header>
  <Totals totals={@overview.totals}/>
  <section class="stack due">
    <h2>"Due"</h2>
    <DueTable rows={@overview.due}/>
  </section>
  <section class="stack drawn-up">
    <h2>"Drawn up"</h2>
    <PayoutTable rows={@overview.payouts}/>
  </section>
}

view Totals(totals: PaymentTotals) {
  <dl class="stats">
    <div><dt>"Due"</dt><dd>{wording.money(totals.due)}</dd></div>
    <div><dt>"In open payouts"</dt><dd>{wording.money(totals.in_payouts)}</dd></div>
    <div><dt>"Paid"</dt><dd>{wording.money(totals.paid)}</dd></div>
    <div><dt>"Paid by hand"</dt><dd>{wording.money(totals.paid_by_hand)}</dd></div>
  </dl>
}

view DueTable(rows: List<DueRow>) {
  live columns = [
    data_table.column("name", "Shopper", cell_class: "wrap"),
    data_table.column("email", "Email"),
    data_table.column("reports", "Reports", sortable: false, cell_class: "wrap"),
    data_table.column("amount", "Amount"),
  ]

  // Those that are left out come first, so that their reasons aren't on a later page.
  live sorted = rows.sorted_by(row => (row.left_out is none, row.email.lower_ascii()))
  live table = data_table.table(@sorted, row => row.shopper_id, @columns)

  <DataTable table={@table} label="Due" empty="Nothing is due.">
    view cell(row, field) {
      match field {
        "name" => <div>
          {row.name}
          if row.left_out is some(reason) { <small class="left-out warning">{reason}</small> }
        </div>
        "email" => "{row.email}"
        "reports" => <ReportLinks reports={row.reports}/>
        else => "{wording.money(row.amount)}"
      }
    }
  </DataTable>
}

view PayoutTable(rows: List<PayoutRow>) {
  live columns = [
    data_table.column("link", "Payout", sortable: false, also_shows: ["number"], has_data: false),
    data_table.column("at", "Drawn up"),
    data_table.column("author", "By", cell_class: "wrap"),
    data_table.column("status", "Status", filter: true),
    data_table.column("lines", "Lines"),
    data_table.column("amount", "Amount"),
  ]
  live table = data_table.table(rows, row => "{row.number}", @columns)

  <DataTable table={@table} label="Payouts" empty="No payout has been drawn up yet.">
    view cell(row, field) {
      match field {
        "link" => <a class="row-link" href="/payouts/{row.number}">"Payout {row.number}"</a>
        "at" => "{locale.date_time(row.at)}"
        "status" => <PayoutBadge status={row.status}/>
        "amount" => "{wording.money(row.amount)}"
        else => "{@table.cell_text(row, field)}"
      }
    }
  </DataTable>
}
