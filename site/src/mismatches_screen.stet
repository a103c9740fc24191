// The settings that differ from their adverts, ranked by the complaints that they've caused.
import fields
import extra/data_table
import ../../share/checking { Condition }
import ../../share/terms { Money }
import ../../src/bulk_grants { Batch, Granted }
import ../../src/complaint { Status }
import ../../src/mismatches { Effect, Mismatch }
import ./grant_all { GrantAllDialog }
import ./shell { Shell }
import ./wording

view MismatchesScreen() at "/mismatches" in Shell {
  live ranking = await Server.mismatches.ranking()

  // These outlast the row's button, which goes once nothing is waiting.
  var confirming: Batch? = none
  var outcome: Outcome? = none

  action ask_about(row: MismatchRow) {
    restart if running

    @confirming = await Server.bulk_grants.batch(row.code, row.condition)
    @outcome = none
  }

  <title>"Mismatches"</title>
  <hgroup>
    <h1>"Mismatches"</h1>
    <p>"Where the checkout doesn't do what we advertised."</p>
  </hgroup>
  if @outcome is some(outcome) { <OutcomeAlert outcome={outcome}/> }
  <section class="ranked">
    <hgroup>
      <h2>"Causing the most complaints"</h2>
      <p>
        "A complaint counts against each setting that refused a basket which met the advert. Withdrawn ones don't count."
      </p>
    </hgroup>
    <MismatchTable
      mismatches={@ranking.ranked}
      has_complaints={true}
      label="Ranked mismatches"
      empty="No setting has caused a complaint."
      on.grant_all={ask_about(value)}
    />
  </section>
  <section class="unreported">
    <hgroup>
      <h2>"Not reported yet"</h2>
      <p>"Fix these before a shopper finds them."</p>
    </hgroup>
    <MismatchTable
      mismatches={@ranking.unreported}
      has_complaints={false}
      label="Unreported mismatches"
      empty="There are no others."
    />
  </section>
  if @confirming is some(batch) {
    <GrantAllDialog
      first={batch}
      on.granted={
        @outcome = Outcome { code: batch.code, condition: batch.condition, granted: value }
        @confirming = none
      }
      on.close={@confirming = none}
    />
  }
}

data Outcome { code: Text, condition: Condition, granted: Granted }

view OutcomeAlert(outcome: Outcome) {
  live granted = outcome.granted
  live count = @granted.complaints.with_noun("complaint", "complaints")

  // The focus brings this into view, since its row may be far down the screen.
  <p class="alert success outcome" role="status" tabindex="-1" autofocus>
    <span>
      "Granted {@count} about {wording.setting(outcome.code, outcome.condition)}, for {wording.money(@granted.total)} in all. "
      if @granted.waiting == 0 {
        "None still wait."
      } else {
        <a href="/complaints?tab=waiting&filter={filter_for(outcome.code, outcome.condition)}">
          {@granted.waiting.with_noun("still waits", "still wait")}
        </a>
        "."
      }
    </span>
  </p>
}

// Narrows the desk to the owed complaints that this setting refused.
fn filter_for(code: Str, condition: Condition) -> Text {
  "code:{code},verdict:wrong_settings,reasons:{condition.id()}"
}

pub data MismatchRow {
  code: Text,
  condition: Condition,
  setting: Text,
  advertised: Text,
  set_up: Text,
  complaints: Int,
  waiting: Int,
  recent: Int,
  discounts: Money,
  effect: Effect,
}

pub MismatchRow is fields.Fields

fn row_for(mismatch: Mismatch) -> MismatchRow {
  MismatchRow {
    code: mismatch.code,
    condition: mismatch.condition,
    setting: wording.condition(mismatch.condition),
    advertised: wording.term(mismatch.advertised, mismatch.condition),
    set_up: wording.term(mismatch.settings, mismatch.condition),
    complaints: mismatch.complaints,
    waiting: mismatch.waiting,
    recent: mismatch.recent,
    discounts: mismatch.discounts,
    effect: mismatch.effect,
  }
}

fn columns_for(has_complaints: Bool) -> List<data_table.Column> {
  [
    data_table.column("setting", "Setting", cell_class: "wrap"),
    data_table.column("advertised", "Advertised", sortable: false),
    data_table.column("set_up", "Set up", sortable: false),
    data_table.column("complaints", "Complaints", hidden: not has_complaints),
    data_table.column("recent", "Last 7 days", hidden: not has_complaints),
    data_table.column("discounts", "Discounts", hidden: not has_complaints),
    data_table.column("effect", "Today"),
    data_table.Column {
      ..data_table.actions_column("Actions", width: 104),
      hidden: not has_complaints,
    },
  ]
}

view MismatchTable(
  mismatches: [Mismatch],
  has_complaints: Bool,
  label: Str,
  empty: Str,
  on.grant_all: MismatchRow,
) {
  live most = mismatches.map(mismatch => mismatch.complaints).max() else 0
  live columns = columns_for(has_complaints)
  live table =
    data_table.table(mismatches.map(row_for), row => "{row.code} {row.condition.id()}", @columns)

  <data_table.Table table={@table} label={label} empty={empty}>
    view cell(row, field) {
      match field {
        "setting" => <a class="setting" href="/promotions/{row.code}">
          <span class="code">{row.code}</span>" {row.setting}"
        </a>
        "complaints" => <ComplaintBar row={row} most={@most}/>
        "discounts" => "{wording.money(row.discounts)}"
        "effect" => <EffectBadge effect={row.effect}/>
        "actions" => if row.waiting > 0 {
          <button
            class="small"
            aria-label="Grant all for {row.code} {row.setting}"
            on.click={on.grant_all(row)}
          >
            "Grant all"
          </button>
        }
        else => "{@table.cell_text(row, field)}"
      }
    }
  </data_table.Table>
  if @table.page_count > 1 { <data_table.Footer table={@table} label={label}/> }
}

view ComplaintBar(row: MismatchRow, most: Int) {
  live counted =
    Status.all.filter(it => it is not :withdrawn).map(it => "status:{it.name}").join(",")
  live filter = "{filter_for(row.code, row.condition)},{@counted}"

  <a
    class="bar"
    href="/complaints?tab=everything&filter={@filter}"
    aria-label="Complaints about {row.code} {row.setting}: {row.complaints}"
  >
    <span><span style.width="{row.complaints * 100 / max(most, 1)}%"></span></span>
    "{row.complaints}"
  </a>
}

view EffectBadge(effect: Effect) {
  match effect {
    :too_strict => <span class="badge danger">"Too strict"</span>
    :too_generous => <span class="badge warning">"Too generous"</span>
    :fixed => <span class="badge success">"Fixed"</span>
    :over => <span class="badge">"Expired"</span>
  }
}
