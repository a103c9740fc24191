// The settings that differ from their adverts, ranked by the complaints that they've caused.
import fields
import extra/data_table
import ../../share/checking { Condition }
import ../../share/terms { Money }
import ../../src/complaint { Status }
import ../../src/mismatches { Effect, Mismatch }
import ./desk_filters
import ./grant_all { grant_all, GrantAllButton, GrantAllConfirmation, GrantAllOutcome }
import ./shell { Shell }
import ./wording

view MismatchesScreen() at "/mismatches" in Shell {
  live ranking = await Server.mismatches.ranking()
  live granting = grant_all()

  <title>"Mismatches"</title>
  <hgroup>
    <h1>"Mismatches"</h1>
    <p>"Where the checkout doesn't do what we advertised."</p>
  </hgroup>
  <GrantAllOutcome granting={@granting}/>
  <section class="ranked">
    <hgroup>
      <h2>"Causing the most complaints"</h2>
      <p>
        "A complaint counts against each setting that refused a basket which met the advert. Withdrawn ones don't count."
      </p>
    </hgroup>
    <RankedTable mismatches={@ranking.ranked} granting={@granting}/>
  </section>
  <section class="unreported">
    <hgroup>
      <h2>"Not reported yet"</h2>
      <p>"Fix these before a shopper finds them."</p>
    </hgroup>
    <UnreportedTable mismatches={@ranking.unreported}/>
  </section>
  <GrantAllConfirmation granting={@granting}/>
}

pub data MismatchRow {
  code: Text,
  condition: Condition,
  setting: Text,
  advertised: Text,
  set_up: Text,
  complaints: Int,
  waiting: Int,
  recent: Int,
  discounts: Money,
  effect: Effect,
}

pub MismatchRow is fields.Fields

fn row_for(mismatch: Mismatch) -> MismatchRow {
  MismatchRow {
    code: mismatch.code,
    condition: mismatch.condition,
    setting: wording.condition(mismatch.condition),
    advertised: wording.term(mismatch.advertised, mismatch.condition),
    set_up: wording.term(mismatch.settings, mismatch.condition),
    complaints: mismatch.complaints,
    waiting: mismatch.waiting,
    recent: mismatch.recent,
    discounts: mismatch.discounts,
    effect: mismatch.effect,
  }
}

fn MismatchRow.id(self) -> Text { "{@code} {@condition.id()}" }

fn all_columns() -> List<data_table.Column> {
  [
    data_table.column("setting", "Setting", cell_class: "wrap"),
    data_table.column("advertised", "Advertised", sortable: false),
    data_table.column("set_up", "Set up", sortable: false),
    data_table.column("complaints", "Complaints"),
    data_table.column("recent", "Last 7 days"),
    data_table.column("discounts", "Discounts"),
    data_table.column("effect", "Today"),
    data_table.actions_column("Actions", width: 104),
  ]
}

view RankedTable(mismatches: [Mismatch], granting: grant_all) {
  live most = mismatches.map(mismatch => mismatch.complaints).max() else 0
  live columns = all_columns()
  live table = data_table.table(mismatches.map(row_for), row => row.id(), @columns)

  <data_table.Table
    table={@table}
    label="Ranked mismatches"
    empty="No setting has caused a complaint."
  >
    view cell(row, field) {
      match field {
        "setting" => <SettingLink row={row}/>
        "complaints" => <ComplaintBar row={row} most={@most}/>
        "discounts" => "{wording.money(row.discounts)}"
        "effect" => <EffectBadge effect={row.effect}/>
        "actions" => if row.waiting > 0 {
          <GrantAllButton granting={granting} code={row.code} condition={row.condition}/>
        }
        else => "{@table.cell_text(row, field)}"
      }
    }
  </data_table.Table>
  if @table.page_count > 1 {
    <data_table.Footer table={@table} label="Ranked mismatches"/>
  }
}

view UnreportedTable(mismatches: [Mismatch]) {
  live columns = all_columns().map(column => data_table.Column {
    ..column,
    hidden: column.field is "complaints" | "recent" | "discounts" | "actions",
  })

  live table = data_table.table(mismatches.map(row_for), row => row.id(), @columns)

  <data_table.Table table={@table} label="Unreported mismatches" empty="There are no others.">
    view cell(row, field) {
      match field {
        "setting" => <SettingLink row={row}/>
        "effect" => <EffectBadge effect={row.effect}/>
        else => "{@table.cell_text(row, field)}"
      }
    }
  </data_table.Table>
  if @table.page_count > 1 {
    <data_table.Footer table={@table} label="Unreported mismatches"/>
  }
}

view SettingLink(row: MismatchRow) {
  <a class="setting" href="/promotions/{row.code}">
    <span class="code">{row.code}</span>" {row.setting}"
  </a>
}

view ComplaintBar(row: MismatchRow, most: Int) {
  live counted =
    Status.all.filter(it => it is not :withdrawn).map(it => "status:{it.name}").join(",")
  live filter = "{desk_filters.refused_by(row.code, row.condition)},{@counted}"

  <a
    class="bar"
    href="/complaints?tab=everything&filter={@filter}"
    aria-label="Complaints about {row.code} {row.setting}: {row.complaints}"
  >
    <span><span style.width="{row.complaints * 100 / max(most, 1)}%"></span></span>
    "{row.complaints}"
  </a>
}

view EffectBadge(effect: Effect) {
  match effect {
    :too_strict => <span class="badge danger">"Too strict"</span>
    :too_generous => <span class="badge warning">"Too generous"</span>
    :fixed => <span class="badge success">"Fixed"</span>
    :over => <span class="badge">"Expired"</span>
  }
}
