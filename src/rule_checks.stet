// What each rule in rules.stet asks of one row. A row is none before it's added, and after it's
// removed.
part of state

type SettingsRow = Private<History<Terms>>
type ComplaintRow = Private<Complaint>

// The rules have to see every row. main.stet stops any other code from calling this.
fn opened<T>(row: Private<T>) -> read T {
  from row

  row.read(private_rows.read_as(row.owner)) else panic("its owner can read it")
}

// ## Promotions

fn keeps_adverts(old_row: Promotion?, new_row: Promotion?) -> Bool {
  (some(was), some(now)) = (old_row, new_row) else return true
  now.adverts.has_grown_from(was.adverts)
}

fn keeps_settings(old_row: SettingsRow?, new_row: SettingsRow?) -> Bool {
  (some(was), some(now)) = (old_row, new_row) else return true
  opened(now).has_grown_from(opened(was))
}

fn stays_paired(before: State, after: State, code: Str) -> Bool {
  after.is_paired(code) or not before.is_paired(code)
}

fn State.is_paired(self, code: Str) -> Bool { @promotions.has(code) == @settings.has(code) }

// ## Reports

fn keeps_report(old_row: ComplaintRow?, new_row: ComplaintRow?) -> Bool {
  was = old_row else return true
  new_row is some(now) and now.owner == was.owner and opened(now).report == opened(was).report
}

// ## Findings

fn keeps_copy(before: State, after: State, number: Int) -> Bool {
  after.has_both_rows(number) or not before.has_both_rows(number)
}

// A copy with no complaint is as bad, since the next report would find its number taken.
fn State.has_both_rows(self, number: Int) -> Bool {
  @complaints.has(number) == @settings_found.has(number)
}

fn State.has_settings_of_its_date(self, number: Int) -> Bool {
  (some(row), some(found)) =
    (@complaints.get(number), @settings_found.get(number)) else return false
  Report { code, basket, .. } = opened(row).report
  settings = @settings.get(code) else return false
  opened(found).terms == finding.settings_at_checkout(opened(settings), basket)
}

// A complaint's copy of the advert only changes along with its promotion's adverts.
fn keeps_advert(
  before: State,
  after: State,
  old_row: ComplaintRow?,
  new_row: ComplaintRow?,
) -> Bool {
  (some(was), some(now)) = (old_row, new_row) else return true
  code = opened(was).report.code
  opened(now).advert == opened(was).advert or after.advert_count(code) > before.advert_count(code)
}

fn State.advert_count(self, code: Str) -> Int {
  @promotions.get(code)?.adverts.versions.size else 0
}

// This is about a new complaint, and one whose copy has changed.
fn copies_best_advert(after: State, old_row: ComplaintRow?, new_row: ComplaintRow?) -> Bool {
  now = opened(new_row else return true)
  if old_row is some(was) and opened(was).advert == now.advert { return true }
  after.best_advert_for(now.report) == now.advert
}

// An invariant keeps every copy up to date, but a proof starts from any rows at all.
fn ignores_other_dates(
  before: State,
  after: State,
  number: Int,
  old_row: ComplaintRow?,
  new_row: ComplaintRow?,
) -> Bool {
  (some(was), some(now)) = (old_row, new_row) else return true
  report = opened(was).report
  opened(now).advert == opened(was).advert
    or after.best_advert_for(report) != before.best_advert_for(report)
    or not before.is_up_to_date(number)
}

fn stays_up_to_date(before: State, after: State, number: Int) -> Bool {
  after.is_up_to_date(number) or not before.is_up_to_date(number)
}

// A complaint only keeps an older advert if the best of its day would take back what's owed.
fn State.is_up_to_date(self, number: Int) -> Bool {
  row = @complaints.get(number) else return true
  saved = opened(row)
  best = @best_advert_for(saved.report) else return false
  saved.advert == best or (saved.is_owed() and not checking.meets(saved.report.basket, best.terms))
}

fn State.best_advert_for(self, report: Report) -> Advert? {
  promotion = try @promotions.get(report.code)
  best_advert.for_basket(promotion.adverts, report.basket)
}

fn stays_owed(old_row: ComplaintRow?, new_row: ComplaintRow?) -> Bool {
  (some(was), some(now)) = (old_row, new_row) else return true
  opened(now).is_owed() or not opened(was).is_owed()
}

fn stays_fair(before: State, after: State, number: Int) -> Bool {
  after.is_fair(number) or not before.is_fair(number)
}

// Whether the complaint's promotion exists, and the complaint is owed if any advert of its day
// says so.
fn State.is_fair(self, number: Int) -> Bool {
  row = @complaints.get(number) else return true
  Report { code, basket, .. } = opened(row).report
  promotion = @promotions.get(code) else return false
  opened(row).is_owed() or not best_advert.meets_any(promotion.adverts, basket)
}

// ## Decisions

// A new complaint counts as having been waiting, so it can't begin with a decision.
fn status_of(row: ComplaintRow?) -> Status {
  if row is some(saved) { opened(saved).status } else { :waiting }
}

fn may_move(old_row: ComplaintRow?, new_row: ComplaintRow?, user_id: Str, rank: Int) -> Bool {
  now = new_row else return true
  (was, is_theirs) = (status_of(old_row), now.owner == user_id)
  if opened(now).status == was { return true }
  match opened(now).status {
    :granted | :refused => was is :waiting and rank >= Role.agent.rank() and not is_theirs
    :withdrawn => was is :waiting and is_theirs
    :waiting => was is :refused
      and rank >= Role.lead.rank()
      and (not is_theirs or becomes_owed(old_row, new_row))
  }
}

// The other rules only let a new version of the advert do this.
fn becomes_owed(old_row: ComplaintRow?, new_row: ComplaintRow?) -> Bool {
  (some(was), some(now)) = (old_row, new_row) else return false
  opened(now).is_owed() and not opened(was).is_owed()
}

fn drops_outdated_refusal(old_row: ComplaintRow?, new_row: ComplaintRow?) -> Bool {
  not (becomes_owed(old_row, new_row) and status_of(new_row) is :refused)
}

fn refuses_owed(old_row: ComplaintRow?, new_row: ComplaintRow?) -> Bool {
  now = opened(new_row else return false)
  status_of(old_row) is not :refused and now.status is :refused and now.is_owed()
}

fn grants_over_limit(old_row: ComplaintRow?, new_row: ComplaintRow?) -> Bool {
  now = opened(new_row else return false)
  status_of(old_row) is not :granted and now.status is :granted and now.amount_granted > 100
}

fn decides_for_author(after: State, old_row: ComplaintRow?, new_row: ComplaintRow?) -> Bool {
  now = new_row else return false
  opened(now).status != status_of(old_row)
    and opened(now).status is :granted | :refused
    and after.promotions.get(opened(now).report.code) is some(promotion)
    and promotion.adverts.versions.any(version => version.author_id == now.owner)
}

fn pays_once(old_row: ComplaintRow?, new_row: ComplaintRow?) -> Bool {
  now = opened(new_row else return true)
  paid_before: Amount = if old_row is some(was) { opened(was).amount_granted } else { 0 }
  is_new_grant = status_of(old_row) is not :granted and now.status is :granted
  now.amount_granted == if is_new_grant { now.discount() } else { paid_before }
}

// ## History

// A change adds to the history in the name of whoever made it, and leaves the rest as it was.
fn is_in_history(old_row: ComplaintRow?, new_row: ComplaintRow?, user_id: Str) -> Bool {
  now = opened(new_row else return true)
  was = opened(old_row else return now.events.is_empty())
  now.has_history_since(was, user_id)
}

fn shows_amounts(old_row: ComplaintRow?, new_row: ComplaintRow?) -> Bool {
  (some(was), some(now)) = (old_row, new_row) else return true
  opened(now).shows_amounts_since(opened(was))
}
