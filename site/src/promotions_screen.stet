// Every promotion that the team has recorded, as it stands today.
import fields
import icons { Icon }
import time { Date }
import extra/data_table { DataTable }
import ../../share/checking
import ../../src/account
import ../../src/promotions { Phase, Summary }
import ./shell { Shell }
import ./wording

pub data PromotionRow {
  code: Text,
  title: Text,
  offer: Text,
  starts: Date,
  dates: Text,
  phase: Phase,
  mismatches: Int,
}

pub PromotionRow is fields.Fields

fn row_for(promotion: Summary) -> PromotionRow {
  PromotionRow {
    code: promotion.code,
    title: promotion.title,
    offer: wording.offer(promotion.advert.offer),
    starts: promotion.advert.terms.starts,
    dates: wording.dates(promotion.advert.terms),
    phase: promotion.phase,
    mismatches: checking.mismatches(promotion.advert.terms, promotion.settings).size,
  }
}

view PromotionsScreen() at "/promotions" in Shell {
  live me = await Server.account.me()
  live listed = await Server.promotions.list()
  live columns = [
    data_table.column("code", "Code"),
    data_table.column("title", "Name"),
    data_table.column("offer", "Offer", sortable: false),
    data_table.column("starts", "Advertised dates"),
    data_table.column("phase", "Status", filter: true),
    data_table.column("mismatches", "Settings"),
  ]
  live table =
    data_table.table(@listed.map(row_for), row => row.code, @columns, default_sort: "-starts")

  <title>"Promotions"</title>
  <header>
    <hgroup>
      <h1>"Promotions"</h1>
      <p>"Each is recorded twice: as it was advertised, and as it was set up."</p>
    </hgroup>
    if @me.is_lead {
      <a class="button primary" href="/new-promotion">
        <Icon name={icons.plus}/>"Record a promotion"
      </a>
    }
  </header>
  <DataTable table={@table} label="Promotions" empty="No promotions have been recorded yet.">
    view cell(row, field) {
      match field {
        "code" => <a class="row-link code" href="/promotions/{row.code}">{row.code}</a>
        "starts" => "{row.dates}"
        "phase" => <PhaseBadge phase={row.phase}/>
        "mismatches" => <MismatchCount count={row.mismatches}/>
        else => "{@table.cell_text(row, field)}"
      }
    }
  </DataTable>
}

pub view PhaseBadge(phase: Phase) {
  match phase {
    :running => <span class="status success">"Running"</span>
    :upcoming => <span class="status primary">"Upcoming"</span>
    :ended => <span class="status">"Ended"</span>
  }
}

view MismatchCount(count: Int) {
  if count == 0 {
    <span class="badge success">"Match the advert"</span>
  } else {
    <span class="badge danger">{count.with_noun("mismatch", "mismatches")}</span>
  }
}
