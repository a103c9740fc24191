// The team's list of complaints, a page at a time.
import fields
import text_search
import extra/data_table
import extra/data_table { Query }
import server/backend { User }
import ../share/checking { Condition }
import ../share/desk_order { default_sort }
import ../share/terms { Amount, Money }
import ./access
import ./access { CaseFile, Team }
import ./account
import ./complaint { Complaint, Status }
import ./finding { Verdict }
import ./grant { PaymentStatus }
import ./state { Promotion, State }

pub data QueueRow {
  key number: Int,
  shopper: Text,
  code: Text,
  total: Amount,
  verdict: Verdict,
  reasons: List<Condition>,
  status: Status,
  needs_lead: Bool,  // It's waiting, and only a lead can grant it.
  amount_granted: Amount,
  payment: PaymentStatus?,
  reported_at: Moment,
}

pub QueueRow is fields.Fields

// These are about every complaint, whatever the list is narrowed to.
pub data Totals { waiting: Int, waiting_owed: Int, still_owed: Money, granted: Money }

pub data Queue { page: data_table.ServerPage<QueueRow>, totals: Totals, codes: List<Text> }

// With no `status`, this lists them all.
export query list(user: User, db: State, status: Status?, query: Query) -> Queue {
  (team, order) = (access.team(user), query.order(default_sort(status == :waiting)))
  codes = access.all_codes(db, team)
  promotions = Map.of(codes, code => (copy code, access.promotion(db, team, code)))
  var places = List<Place>()
  var totals = Totals { waiting: 0, waiting_owed: 0, still_owed: 0, granted: 0 }
  for number in access.all_numbers(db, team) {
    file = access.case_file(db, team, number)
    totals.add(file.complaint)
    if status is some(wanted) and wanted != file.complaint.status { continue }
    row = row_for(db, team, promotions, file)
    if is_match(row, query) { places.push(place_of(row, order.field)) }
  }

  places.sort()
  if order.is_descending { places.reverse() }
  found = query.page_of(places)
  rows =
    found.rows.map(place => row_for(db, team, promotions, access.case_file(db, team, place.number)))
  Queue {
    page: data_table.ServerPage { rows, total: found.total, query: found.query },
    totals,
    codes,
  }
}

fn row_for(db: State, team: Team, promotions: Map<Text, Promotion>, file: CaseFile) -> QueueRow {
  (saved, found) = (file.complaint, file.finding())
  promotion = promotions.get(saved.report.code) else panic("one with complaints isn't deleted")
  QueueRow {
    number: file.number,
    shopper: account.name_of(db, file.shopper_id),
    code: saved.report.code,
    total: saved.report.basket.total,
    verdict: found.verdict,
    reasons: if found.verdict is :terms_not_met {
      found.failed_as_advertised
    } else {
      found.causes
    },
    status: saved.status,
    needs_lead: saved.status is :waiting and access.lead_reason(file, promotion) is not none,
    amount_granted: saved.amount_granted,
    payment: access.payment_status(db, team, file),
    reported_at: saved.report.at,
  }
}

fn is_match(row: QueueRow, query: Query) -> Bool {
  searched = "#{row.number} {row.shopper} {row.code}"
  query.search_words().all(word => text_search.contains(searched, word))
    and passes_filter(query, "code", [row.code])
    and passes_filter(query, "verdict", [Text(row.verdict.name)])
    and passes_filter(query, "status", [Text(row.status.name)])
    and passes_filter(query, "payment", [Text(row.payment?.name else "")])
    and (row.needs_lead or query.filter_value("needs_lead").is_empty())
    and passes_filter(query, "reasons", row.reasons.map(condition => condition.id()))
}

fn passes_filter(query: Query, field: Str, values: [Text]) -> Bool {
  checked = query.filter_values(field)
  checked.is_empty() or values.any(value => checked.has(value))
}

// Where a complaint comes in the list, which is all that's kept of one that isn't on the page. Ties
// are in the order that they were reported in.
data Place { code: Text = "", rank: Int = 0, number: Int }
Place is Ordered

fn place_of(row: QueueRow, sorted_by: Str) -> Place {
  match sorted_by {
    "code" => Place { code: row.code, number: row.number }
    "total" => Place { rank: row.total.units, number: row.number }
    "verdict" => Place { rank: Int(row.verdict), number: row.number }
    "status" => Place { rank: Int(row.status), number: row.number }
    else => Place { number: row.number }
  }
}

fn Totals.add(edit self, saved: Complaint) {
  @granted += saved.amount_granted
  if saved.status is not :waiting { return }
  @waiting += 1
  if saved.is_owed() {
    @waiting_owed += 1
    @still_owed += saved.discount()
  }
}
