// One payout: its lines, its file, and how it ended.
import browser
import icons { Icon }
import json { Json }
import locale
import storage
import extra/data_table { DataTable }
import ../../src/account
import ../../src/payout_records { LineRow, Record }
import ./ending_dialogs { CancelDialog, SettleDialog }
import ./payout_views { PayoutBadge, ReportLinks }
import ./shell { Shell }
import ./typed { Typed }
import ./wording

// `failed` has the shoppers whose lines are ticked.
data Ticks { failed: List<Text> = [] }
Ticks is Json

view PayoutScreen(number: Int) at "/payouts/{number}" in Shell {
  live record = await Server.payout_records.one(number)
  live me = await Server.account.me()
  live is_open = @record.status is :open
  live may_end = @is_open and @record.obstacle is none
  var is_settling = false
  var is_cancelling = false

  // The area :session would lose these at a sign-out, so the key names the account instead.
  live ticks = storage.slot("ticks/{@me.id}/{number}", Ticks {}, area: :tab)
  live failed = @ticks.value.failed

  fn set_tick(shopper_id: Text, is_ticked: Bool) {
    @ticks.change(it => {
      it.failed.retain(id => id != shopper_id)
      if is_ticked { it.failed.push(shopper_id) }
    })
  }

  task forget_ticks {
    run while not @is_open and not @failed.is_empty()

    @ticks.set(Ticks {})
  }

  <title>"Payout {number}"</title>
  <a class="back" href="/payouts"><Icon name={icons.arrow_left}/>"Payouts"</a>
  <header>
    <hgroup>
      <h1>"Payout {number}"</h1>
      <p>
        "{wording.money(@record.amount)} for {@record.lines.size.with_noun("shopper", "shoppers")}"
      </p>
    </hgroup>
    <div class="row">
      if @is_open {
        <button
          on.click={
            text = await Server.payout_records.file(number)
            Files.download(File([text], "payout-{number}.csv"))
          }
        >
          <Icon name={icons.download}/>"Download CSV"
        </button>
      }
      if @may_end {
        <button on.click={@is_cancelling = true}>"Cancel payout"</button>
        <button class="primary" on.click={@is_settling = true}>"Settle"</button>
      }
    </div>
  </header>
  <PayoutFacts record={@record}/>
  if @may_end {
    <p class="muted">
      "Once you've paid from the file, tick any lines whose payment failed, and then settle it."
    </p>
  } else if @is_open and @record.obstacle is some(reason) {
    <p class="alert warning">{reason}</p>
  }
  <LineTable
    lines={@record.lines}
    may_tick={@may_end}
    failed={@failed}
    on.tick={set_tick(value.0, value.1)}
  />

  // A dialog stays if someone else ends the payout meanwhile, so that its refusal is read.
  if @is_settling {
    <SettleDialog record={@record} failed={@failed} on.close={@is_settling = false}/>
  }
  if @is_cancelling {
    <CancelDialog number={number} on.close={@is_cancelling = false}/>
  }
}

view PayoutFacts(record: Record) {
  <dl class="facts payout-facts">
    <div><dt>"Status"</dt><dd><PayoutBadge status={record.status}/></dd></div>
    <div>
      <dt>"Drawn up"</dt>
      <dd><Typed text={record.drawn_up.author}/>", {locale.date_time(record.drawn_up.at)}"</dd>
    </div>
    if record.ended is some(ended) {
      <div>
        <dt>{record.status.label}</dt>
        <dd><Typed text={ended.act.author}/>", {locale.date_time(ended.act.at)}"</dd>
      </div>
      <div>
        <dt>
          if record.status is :settled { "Reference" } else { "Reason" }
        </dt>
        <dd>{ended.note}</dd>
      </div>
    }
  </dl>
}

view LineTable(lines: List<LineRow>, may_tick: Bool, failed: List<Text>, on.tick: (Text, Bool)) {
  live columns = [
    data_table.column("name", "Shopper", cell_class: "wrap"),
    data_table.column("email", "Email"),
    data_table.column("reports", "Reports", sortable: false, cell_class: "wrap"),
    data_table.column("amount", "Amount"),
    data_table.column("result", "Result", sortable: not may_tick, filter: not may_tick),
  ]
  live table = data_table.table(lines, line => line.shopper_id, @columns)

  <DataTable table={@table} label="Lines">
    view cell(line, field) {
      match field {
        "name" => "{line.name}"
        "email" => "{line.email}"
        "reports" => <ReportLinks reports={line.reports}/>
        "amount" => "{wording.money(line.amount)}"
        else => if may_tick {
          <label class="tick">
            <input
              type="checkbox"
              aria-label="Payment failed for {line.email}"
              checked={failed.has(line.shopper_id)}
              on.change={on.tick((line.shopper_id, checked))}
            />
            "Payment failed"
          </label>
        } else {
          <span
            class="badge"
            class.success={line.result is :paid}
            class.danger={line.result is :failed}
          >
            {line.result.label}
          </span>
        }
      }
    }
  </DataTable>
}
