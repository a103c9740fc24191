// The desk: every complaint, with those that are waiting first.
import extra/data_table { Column, DataTable, FilterOption, Query }
import widgets/relative_time { RelativeTime }
import widgets/tabs
import ../../share/checking
import ../../share/desk_order { default_sort }
import ../../src/complaint { Status }
import ../../src/finding { Verdict }
import ../../src/grant { PaymentStatus }
import ../../src/queue { QueueRow, Totals }
import ./shell { Shell }
import ./status_badge { PaymentBadge, StatusBadge, VerdictBadge }
import ./wording

pub table Tab | label: Str | status: Status? {
  waiting     | "Waiting"  | :waiting
  granted     | "Granted"  | :granted
  refused     | "Refused"  | :refused
  everything  | "All"      | none
}

view QueueScreen(
  edit tab: Tab = :waiting,
  edit search: Text = "",
  edit filter: Text = "",
  edit sort: Text = "",
  edit page: Int = 1,
  edit page_size: Int = 25,
) at "/complaints" in Shell {
  // An awaited query runs before the view is drawn, so it can't use @query, and makes its own.
  live query = query_of(@search, @filter, @sort, @page, @page_size)
  live found =
    await Server.queue.list(@tab.status, query_of(@search, @filter, @sort, @page, @page_size))
  live columns = columns_for(@found.codes)
  live table = data_table.table(
    @found.page.rows,
    row => "{row.number}",
    @columns,
    @query,
    default_sort: default_sort(@tab is :waiting),
    server_total: @found.page.total,
    is_loading: @found.page.query != @query,
    own_filters: ["needs_lead"],
    on.query: (@search, @filter, @sort, @page, @page_size) = value.parts(),
  )

  <title>"Complaints"</title>
  <h1>"Complaints"</h1>
  <QueueTotals totals={@found.totals}/>
  <tabs.Tabs
    id="queue"
    aria-label="Status"
    items={Tab.all}
    selected={@tab}
    on.select={(@tab, @page) = (value, 1)}
  >
    view label(item) { "{item.label}" }
  </tabs.Tabs>
  <tabs.Panel id="queue">
    <DataTable table={@table} label="Complaints" empty={empty_text(@tab)} cell={QueueCell}>
      view filters() {
        <label>
          <input
            type="checkbox"
            checked={not @query.filter_value("needs_lead").is_empty()}
            on.change={@table.show(
              @query.with_filter_value("needs_lead", if checked { "yes" } else { "" })
            )}
          />
          "Needs a lead"
        </label>
      }
    </DataTable>
  </tabs.Panel>
}

fn query_of(search: Str, filter: Str, sort: Str, page: Int, page_size: Int) -> Query {
  Query { search, filter, sort, page, page_size }
}

fn empty_text(tab: Tab) -> Str {
  if tab is :waiting { "Nobody is waiting for a decision." } else { "There are none yet." }
}

fn columns_for(codes: [Text]) -> List<Column> {
  verdicts = Verdict.all.map(it => FilterOption { value: it.name, label: it.label })
  statuses = Status.all.map(it => FilterOption { value: it.name, label: it.label })
  payments = PaymentStatus.all.map(it => FilterOption { value: it.name, label: it.label })
  reasons = checking.all_conditions()
    .map(it => FilterOption { value: it.id(), label: wording.condition(it) })
  [
    data_table.column("complaint", "Complaint", cell_class: "wrap"),
    data_table.column("code", "Code", options: codes.map(code => FilterOption {
      value: code,
      label: code,
    })),
    data_table.column("total", "Basket"),
    data_table.column("verdict", "Finding", options: verdicts),
    data_table.column(
      "reasons",
      "Failed on",
      sortable: false,
      options: reasons,
      cell_class: "wrap",
    ),
    data_table.column("status", "Status", options: statuses),
    data_table.column("payment", "Payment", sortable: false, options: payments, hidden: true),
  ]
}

view QueueCell(row: QueueRow, field: Text) {
  match field {
    "complaint" => <ComplaintLink row={row}/>
    "code" => <span class="code">{row.code}</span>
    "total" => "{wording.money(row.total)}"
    "verdict" => <VerdictBadge verdict={row.verdict}/>
    "reasons" => "{row.reasons.map(wording.condition).join(", ")}"
    "payment" => "{row.payment?.label else ""}"
    else => <span class="standing">
      <StatusBadge status={row.status} amount={row.amount_granted}/>
      if row.needs_lead { <span class="badge warning">"Needs a lead"</span> }
      if row.payment is some(payment) { <PaymentBadge status={payment}/> }
    </span>
  }
}

view ComplaintLink(row: QueueRow) {
  <div class="complaint-link">
    <strong>{row.shopper}</strong>
    <small>
      <a class="row-link" href="/complaints/{row.number}">"#{row.number}"</a>
      " · "
      <RelativeTime at={row.reported_at} is_past={true}/>
    </small>
  </div>
}

view QueueTotals(totals: Totals) {
  <dl class="stats">
    <div><dt>"Waiting"</dt><dd>{totals.waiting.with_commas()}</dd></div>
    <div><dt>"Waiting and owed"</dt><dd>{totals.waiting_owed.with_commas()}</dd></div>
    <div><dt>"Owed, not yet decided"</dt><dd>{wording.money(totals.still_owed)}</dd></div>
    <div><dt>"Granted so far"</dt><dd>{wording.money(totals.granted)}</dd></div>
  </dl>
}
