// One payout: its lines, its file, and how it ended.
import browser
import icons { Icon }
import locale
import extra/data_table { DataTable }
import ../../src/payout_records { LineRow, Record }
import ./ending_dialogs { CancelDialog, SettleDialog }
import ./payout_views { PayoutBadge, ReportLinks }
import ./shell { Shell }
import ./wording

view PayoutScreen(number: Int) at "/payouts/{number}" in Shell {
  live record = await Server.payout_records.one(number)
  live is_open = @record.status is :open
  live may_end = @is_open and @record.obstacle is none
  var failed: List<Text> = []  // The shoppers whose lines are ticked.
  var is_settling = false
  var is_cancelling = false

  <title>"Payout {number}"</title>
  <a class="back" href="/payouts"><Icon name={icons.arrow_left}/>"Payouts"</a>
  <header>
    <hgroup>
      <h1>"Payout {number}"</h1>
      <p>
        "{wording.money(@record.amount)} for {@record.lines.size.with_noun("shopper", "shoppers")}"
      </p>
    </hgroup>
    <div class="row">
      if @is_open {
        <button
          on.click={
            text = await Server.payout_records.file(number)
            Files.download(File([text], "payout-{number}.csv"))
          }
        >
          <Icon name={icons.download}/>"Download CSV"
        </button>
      }
      if @may_end {
        <button on.click={@is_cancelling = true}>"Cancel payout"</button>
        <button class="primary" on.click={@is_settling = true}>"Settle"</button>
      }
    </div>
  </header>
  <PayoutFacts record={@record}/>
  if @may_end {
    <p class="muted">
      "Once you've paid from the file, tick any lines whose payment failed, and then settle it."
    </p>
  } else if @is_open and @record.obstacle is some(reason) {
    <p class="alert warning">{reason}</p>
  }
  <LineTable lines={@record.lines} may_tick={@may_end} failed={edit @failed}/>

  // A dialog stays if someone else ends the payout meanwhile, so that its refusal is read.
  if @is_settling {
    <SettleDialog record={@record} failed={@failed} on.close={@is_settling = false}/>
  }
  if @is_cancelling {
    <CancelDialog number={number} on.close={@is_cancelling = false}/>
  }
}

view PayoutFacts(record: Record) {
  <dl class="facts payout-facts">
    <div><dt>"Status"</dt><dd><PayoutBadge status={record.status}/></dd></div>
    <div>
      <dt>"Drawn up"</dt><dd>"{record.drawn_up.author}, {locale.date_time(record.drawn_up.at)}"</dd>
    </div>
    if record.ended is some(ended) {
      <div>
        <dt>{record.status.label}</dt>
        <dd>"{ended.act.author}, {locale.date_time(ended.act.at)}"</dd>
      </div>
      <div>
        <dt>
          if record.status is :settled { "Reference" } else { "Reason" }
        </dt>
        <dd>{ended.note}</dd>
      </div>
    }
  </dl>
}

view LineTable(lines: List<LineRow>, may_tick: Bool, edit failed: List<Text>) {
  live columns = [
    data_table.column("name", "Shopper", cell_class: "wrap"),
    data_table.column("email", "Email"),
    data_table.column("reports", "Reports", sortable: false, cell_class: "wrap"),
    data_table.column("amount", "Amount"),
    data_table.column("result", "Result", sortable: not may_tick, filter: not may_tick),
  ]
  live table = data_table.table(lines, line => line.shopper_id, @columns)

  <DataTable table={@table} label="Lines">
    view cell(line, field) {
      match field {
        "name" => "{line.name}"
        "email" => "{line.email}"
        "reports" => <ReportLinks reports={line.reports}/>
        "amount" => "{wording.money(line.amount)}"
        else => if may_tick {
          <label class="tick">
            <input
              type="checkbox"
              aria-label="Payment failed for {line.email}"
              checked={@failed.has(line.shopper_id)}
              on.change={
                @failed.retain(id => id != line.shopper_id)
                if checked { @failed.push(line.shopper_id) }
              }
            />
            "Payment failed"
          </label>
        } else {
          <span
            class="badge"
            class.success={line.result is :paid}
            class.danger={line.result is :failed}
          >
            {line.result.label}
          </span>
        }
      }
    }
  </DataTable>
}
