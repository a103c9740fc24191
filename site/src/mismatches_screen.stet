// The settings that differ from their adverts, ranked by the complaints that they've caused.
import fields
import extra/data_table
import ../../share/terms { Money }
import ../../src/complaint { Status }
import ../../src/mismatches { Effect, Mismatch }
import ./shell { Shell }
import ./wording

view MismatchesScreen() at "/mismatches" in Shell {
  live ranking = await Server.mismatches.ranking()

  <title>"Mismatches"</title>
  <hgroup>
    <h1>"Mismatches"</h1>
    <p>"Where the checkout doesn't do what we advertised."</p>
  </hgroup>
  <section class="ranked">
    <hgroup>
      <h2>"Causing the most complaints"</h2>
      <p>
        "A complaint counts against each setting that refused a basket which met the advert. Withdrawn ones don't count."
      </p>
    </hgroup>
    <MismatchTable
      mismatches={@ranking.ranked}
      has_complaints={true}
      label="Ranked mismatches"
      empty="No setting has caused a complaint."
    />
  </section>
  <section class="unreported">
    <hgroup>
      <h2>"Not reported yet"</h2>
      <p>"Fix these before a shopper finds them."</p>
    </hgroup>
    <MismatchTable
      mismatches={@ranking.unreported}
      has_complaints={false}
      label="Unreported mismatches"
      empty="There are no others."
    />
  </section>
}

pub data MismatchRow {
  code: Text,
  condition_id: Text,
  setting: Text,
  advertised: Text,
  set_up: Text,
  complaints: Int,
  recent: Int,
  discounts: Money,
  effect: Effect,
}

pub MismatchRow is fields.Fields

fn row_for(mismatch: Mismatch) -> MismatchRow {
  MismatchRow {
    code: mismatch.code,
    condition_id: mismatch.condition.id(),
    setting: wording.condition(mismatch.condition),
    advertised: wording.term(mismatch.advertised, mismatch.condition),
    set_up: wording.term(mismatch.settings, mismatch.condition),
    complaints: mismatch.complaints,
    recent: mismatch.recent,
    discounts: mismatch.discounts,
    effect: mismatch.effect,
  }
}

fn columns_for(has_complaints: Bool) -> List<data_table.Column> {
  [
    data_table.column("setting", "Setting", cell_class: "wrap"),
    data_table.column("advertised", "Advertised", sortable: false),
    data_table.column("set_up", "Set up", sortable: false),
    data_table.column("complaints", "Complaints", hidden: not has_complaints),
    data_table.column("recent", "Last 7 days", hidden: not has_complaints),
    data_table.column("discounts", "Discounts", hidden: not has_complaints),
    data_table.column("effect", "Today"),
  ]
}

view MismatchTable(mismatches: [Mismatch], has_complaints: Bool, label: Str, empty: Str) {
  live most = mismatches.map(mismatch => mismatch.complaints).max() else 0
  live columns = columns_for(has_complaints)
  live table =
    data_table.table(mismatches.map(row_for), row => "{row.code} {row.condition_id}", @columns)

  <data_table.Table table={@table} label={label} empty={empty}>
    view cell(row, field) {
      match field {
        "setting" => <a class="setting" href="/promotions/{row.code}">
          <span class="code">{row.code}</span>" {row.setting}"
        </a>
        "complaints" => <ComplaintBar row={row} most={@most}/>
        "discounts" => "{wording.money(row.discounts)}"
        "effect" => <EffectBadge effect={row.effect}/>
        else => "{@table.cell_text(row, field)}"
      }
    }
  </data_table.Table>
  if @table.page_count > 1 { <data_table.Footer table={@table} label={label}/> }
}

view ComplaintBar(row: MismatchRow, most: Int) {
  live counted =
    Status.all.filter(it => it is not :withdrawn).map(it => "status:{it.name}").join(",")
  live filter = "code:{row.code},verdict:wrong_settings,reasons:{row.condition_id},{@counted}"

  <a
    class="bar"
    href="/complaints?tab=everything&filter={@filter}"
    aria-label="Complaints about {row.code} {row.setting}: {row.complaints}"
  >
    <span><span style.width="{row.complaints * 100 / max(most, 1)}%"></span></span>
    "{row.complaints}"
  </a>
}

view EffectBadge(effect: Effect) {
  match effect {
    :too_strict => <span class="badge danger">"Too strict"</span>
    :too_generous => <span class="badge warning">"Too generous"</span>
    :fixed => <span class="badge success">"Fixed"</span>
    :over => <span class="badge">"Expired"</span>
  }
}
