// An advert's terms and the settings, side by side.
import fields
import extra/data_table
import ../../share/checking
import ../../share/checking { Condition, Gap }
import ../../share/terms { Terms }
import ./wording

pub data ComparedRow { condition: Text, advertised: Text, settings: Text, gap: Gap }

pub ComparedRow is fields.Fields

// Goods that both sides allow would only be noise.
fn is_mentioned(condition: Condition, advertised: Terms, settings: Terms) -> Bool {
  :goods(kind) = condition else return true
  advertised.excluded.has(kind) or settings.excluded.has(kind)
}

pub view Comparison(advertised: Terms, settings: Terms) {
  live rows = checking.all_conditions()
    .filter(condition => is_mentioned(condition, advertised, settings))
    .map(condition => ComparedRow {
      condition: wording.condition(condition),
      advertised: wording.term(advertised, condition),
      settings: wording.term(settings, condition),
      gap: checking.gap(advertised, settings, condition),
    })

  live columns = [
    data_table.column("condition", "Condition", sortable: false),
    data_table.column("advertised", "As advertised", sortable: false),
    data_table.column("settings", "As set up", sortable: false),
    data_table.column("gap", "Effect", sortable: false),
  ]
  live table = data_table.table(@rows, row => row.condition, @columns)

  <data_table.Table table={@table} label="Advert and settings" class="comparison">
    view cell(row, field) {
      if field == "gap" { <GapBadge gap={row.gap}/> } else { "{@table.cell_text(row, field)}" }
    }
  </data_table.Table>
}

pub view GapBadge(gap: Gap) {
  match gap {
    :same => <span class="muted">"Matches"</span>
    :stricter => <span class="badge danger">"Stricter than advertised"</span>
    :looser => <span class="badge warning">"Looser than advertised"</span>
  }
}
