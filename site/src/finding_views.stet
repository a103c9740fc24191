// The team's view of a finding.
import fields
import icons { Icon }
import locale
import extra/data_table
import ../../share/checking
import ../../share/checking { Condition }
import ../../share/basket { Basket }
import ../../src/finding { Finding, Verdict }
import ./checklist { Mark }
import ./wording

pub view VerdictBanner(finding: Finding, discount: Str) {
  live is_owed = finding.verdict is not :terms_not_met

  <div class="verdict" class.owed={@is_owed}>
    <Icon name={if @is_owed { icons.badge_check } else { icons.circle_alert }}/>
    <div>
      <h2>
        if @is_owed { "Owed the discount: {discount}" } else { "Not owed the discount" }
      </h2>
      <p>{summary(finding)}</p>
    </div>
  </div>
}

fn summary(finding: Finding) -> Text {
  match finding.verdict {
    :wrong_settings =>
      "The basket met the advert. The settings refused it on: {names(finding.causes)}."
    :unexplained => "The basket met both the advert and the settings, so something else refused it."
    :terms_not_met => "The basket missed the advert on: {names(finding.failed_as_advertised)}."
  }
}

fn names(conditions: [Condition]) -> Text {
  conditions.map(condition => wording.condition(condition).lower_ascii()).join(", ")
}

pub data CheckedRow {
  condition: Text,
  basket: Text,
  advertised: Text,
  settings: Text,
  is_met_as_advertised: Bool,
  is_met_as_set_up: Bool,
  is_cause: Bool,
}

pub CheckedRow is fields.Fields

// This is none for goods that weren't in the basket, since those can't fail.
fn row_for(basket: Basket, finding: Finding, condition: Condition) -> CheckedRow? {
  CheckedRow {
    condition: wording.condition(condition),
    basket: match condition {
      :first_day | :last_day => locale.date(basket.date)
      :minimum => wording.money(basket.total)
      :goods(kind) => if basket.goods.has(kind) { "Included" } else { return none }
    },
    advertised: wording.term(finding.advertised, condition),
    settings: wording.term(finding.settings, condition),
    is_met_as_advertised: not finding.failed_as_advertised.has(condition),
    is_met_as_set_up: not finding.failed_as_set_up.has(condition),
    is_cause: finding.causes.has(condition),
  }
}

pub view FindingTable(basket: Basket, finding: Finding) {
  live rows = checking.all_conditions().filter_map(condition => row_for(basket, finding, condition))
  live columns = [
    data_table.column("condition", "Condition", sortable: false),
    data_table.column("basket", "This basket", sortable: false),
    data_table.column("advertised", "As advertised", sortable: false),
    data_table.column("settings", "As set up", sortable: false),
  ]
  live table = data_table.table(@rows, row => row.condition, @columns)

  <data_table.Table table={@table} label="Conditions" class="comparison">
    view cell(row, field) {
      match field {
        "advertised" => <span class="checked">
          <Mark is_met={row.is_met_as_advertised}/>{row.advertised}
        </span>
        "settings" => <span class="checked" class.cause={row.is_cause}>
          <Mark is_met={row.is_met_as_set_up}/>{row.settings}
        </span>
        else => "{@table.cell_text(row, field)}"
      }
    }
  </data_table.Table>
}
