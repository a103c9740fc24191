// The team's list of complaints, a page at a time.
import fields
import text_search
import extra/data_table
import extra/data_table { Query }
import server/backend { User }
import ../share/checking { Condition }
import ../share/terms { Amount, Money }
import ./access
import ./access { CaseFile }
import ./account
import ./complaint { Status }
import ./finding { Verdict }
import ./state { State }

pub data QueueRow {
  key number: Int,
  shopper: Text,
  code: Text,
  total: Amount,
  verdict: Verdict,
  reasons: List<Condition>,
  status: Status,
  amount_granted: Amount,
  reported_at: Moment,
}

pub QueueRow is fields.Fields

// These are about every complaint, whatever the list is narrowed to.
pub data Totals { waiting: Int, waiting_owed: Int, still_owed: Money, granted: Money }

pub data Queue { page: data_table.ServerPage<QueueRow>, totals: Totals, codes: List<Text> }

// With no `status`, this lists them all.
export query list(user: User, db: State, status: Status?, query: Query) -> Queue {
  team = access.team(user)
  files = access.all_case_files(db, team)
  var rows = files
    .filter(file => (status else file.complaint.status) == file.complaint.status)
    .map(file => row_for(db, file))
    .filter(row => is_match(row, query))
  sort(edit rows, query.order(default_sort(status)))
  Queue { page: query.page_of(rows), totals: totals_of(files), codes: access.all_codes(db, team) }
}

// Whoever has waited longest comes first.
fn default_sort(status: Status?) -> Str {
  if status == :waiting { "complaint" } else { "-complaint" }
}

fn row_for(db: State, file: CaseFile) -> QueueRow {
  (saved, found) = (file.complaint, file.finding())
  QueueRow {
    number: file.number,
    shopper: account.name_of(db, file.shopper_id),
    code: saved.report.code,
    total: saved.report.basket.total,
    verdict: found.verdict,
    reasons: if found.verdict is :terms_not_met {
      found.failed_as_advertised
    } else {
      found.causes
    },
    status: saved.status,
    amount_granted: saved.amount_granted,
    reported_at: saved.report.at,
  }
}

fn is_match(row: QueueRow, query: Query) -> Bool {
  searched = "#{row.number} {row.shopper} {row.code}"
  query.search_words().all(word => text_search.contains(searched, word))
    and passes_filter(query, "code", [row.code])
    and passes_filter(query, "verdict", [Text(row.verdict.name)])
    and passes_filter(query, "reasons", row.reasons.map(condition => condition.id()))
}

fn passes_filter(query: Query, field: Str, values: [Text]) -> Bool {
  checked = query.filter_values(field)
  checked.is_empty() or values.any(value => checked.has(value))
}

// The rows come in the order of their numbers, which is also the order that they were reported in.
fn sort(edit rows: List<QueueRow>, order: data_table.Sort) {
  match order.field {
    "code" => rows.sort_by(row => row.code)
    "total" => rows.sort_by(row => row.total)
    "verdict" => rows.sort_by(row => Int(row.verdict))
    "status" => rows.sort_by(row => Int(row.status))
    else => {}
  }

  if order.is_descending { rows.reverse() }
}

fn totals_of(files: [CaseFile]) -> Totals {
  var totals = Totals { waiting: 0, waiting_owed: 0, still_owed: 0, granted: 0 }
  for file in files {
    saved = file.complaint
    totals.granted += saved.amount_granted
    if saved.status is not :waiting { continue }
    totals.waiting += 1
    if saved.is_owed() {
      totals.waiting_owed += 1
      totals.still_owed += saved.discount()
    }
  }

  totals
}
