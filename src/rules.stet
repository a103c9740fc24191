// The rules about saved data. They run after every change, whichever mutation or job made it, and
// if one is broken, nothing is saved. state.tests breaks each of them on purpose.
part of state

pub State is saved_state.Stored {
  keeps_members = true
  keeps_jobs = true
  staff_role = Role.agent.rank()  // The lowest rank for an export that takes `Staff`.

  fn rules(before: State, after: State, edit tx: saved_state.Tx) {
    // A new table won't compile until it's listed here.
    State { names, promotions, settings, complaints, settings_found, notes } = after
    is_team = tx.role >= Role.agent.rank()
    is_lead = tx.role >= Role.lead.rank()

    only_own_name = names.all_changes(before.names, (member_id, _, _) => member_id == tx.user_id)
    tx.guard_rule("only the team can set someone else's name", only_own_name or is_team)

    same_promotions = promotions.all_changes(before.promotions, (_, _, _) => false)
      and settings.all_changes(before.settings, (_, _, _) => false)
    tx.guard_rule("only a lead records promotions", same_promotions or is_lead)

    only_grows = promotions.all_changes(before.promotions, (_, old_row, new_row) => {
      (some(was), some(now)) = (old_row, new_row) else return true
      now.adverts.has_grown_from(was.adverts)
    })
      and settings.all_changes(before.settings, (_, old_row, new_row) => {
        (some(was), some(now)) = (old_row, new_row) else return true
        opened(now).has_grown_from(opened(was))
      })

    tx.guard_rule("no version of an advert or of the settings is rewritten", only_grows)

    is_own = complaints.all_new_values(before.complaints, row => row.owner, id => id == tx.user_id)
    tx.guard_rule("nobody reports in someone else's name", is_own)

    same_reports = complaints.all_changes(before.complaints, (_, old_row, new_row) => {
      was = old_row else return true
      new_row is some(now) and now.owner == was.owner and opened(now).report == opened(was).report
    })

    tx.guard_rule("what a shopper reported is never changed or deleted", same_reports)

    // A finding is a complaint's copies of an advert and of the settings.
    same_findings = settings_found.all_old_rows(before.settings_found, _ => false)
      and complaints.all_changes(before.complaints, (_, old_row, new_row) => {
        (some(was), some(now)) = (old_row, new_row) else return true
        code = opened(was).report.code
        opened(now).advert == opened(was).advert
          or promotions.get(code)?.adverts != before.promotions.get(code)?.adverts
      })

    tx.guard_rule("fixing the settings never changes an earlier finding", same_findings)

    stays_owed = complaints.all_changes(before.complaints, (_, old_row, new_row) => {
      (some(was), some(now)) = (old_row, new_row) else return true
      opened(now).is_owed() or not opened(was).is_owed()
    })

    tx.guard_rule("a complaint that's owed stays owed", stays_owed)

    by_right_person = complaints.all_changes(before.complaints, (_, old_row, new_row) => {
      now = new_row else return true
      was = status_of(old_row)
      is_theirs = now.owner == tx.user_id
      was == opened(now).status or match opened(now).status {
        :granted | :refused => was is :waiting and is_team and not is_theirs
        :withdrawn => was is :waiting and is_theirs
        :waiting => was is :refused and is_lead
      }
    })

    tx.guard_rule(
      "only the right person decides, withdraws or reopens a complaint",
      by_right_person,
    )

    refuses_none_owed = complaints.all_changes(before.complaints, (_, old_row, new_row) => {
      now = opened(new_row else return true)
      status_of(old_row) is :refused or now.status is not :refused or not now.is_owed()
    })

    tx.guard_rule("only a lead can refuse a discount that's owed", refuses_none_owed or is_lead)

    pays_once = complaints.all_changes(before.complaints, (_, old_row, new_row) => {
      now = opened(new_row else return true)
      paid_before: Amount = if old_row is some(was) { opened(was).amount_granted } else { 0 }
      is_new_grant = status_of(old_row) is not :granted and now.status is :granted
      now.amount_granted == if is_new_grant { now.discount() } else { paid_before }
    })

    tx.guard_rule("a grant is for the advertised discount, and its amount is final", pays_once)

    only_team_notes = notes.all_changes(before.notes, (_, old_row, new_row) => {
      is_team and old_row is none and new_row?.owner == team_owner
    })

    tx.guard_rule(
      "only the team adds notes, which are private and are never changed",
      only_team_notes,
    )
  }

  // These are about all the rows, so a new release tests them on what it finds too.
  fn invariants(before: State, after: State, edit checks: saved_state.Checks) {
    State { promotions, settings, complaints, settings_found, .. } = after

    is_paired = promotions.all_changes(before.promotions, (code, _, _) => after.is_paired(code))
      and settings.all_changes(before.settings, (code, _, _) => after.is_paired(code))
    checks.guard_rule("a promotion is recorded both as advertised and as set up", is_paired)

    is_hidden = settings.all_new_values(before.settings, row => row.owner, id => id == team_owner)
      and settings_found.all_new_values(
        before.settings_found,
        row => row.owner,
        id => id == team_owner,
      )
    checks.guard_rule("no shopper owns a record of the settings", is_hidden)

    // This can be broken by saving a complaint, or by changing the advert that it's about.
    is_fair = complaints.all_changes(before.complaints, (number, _, _) => after.is_fair(number))
      and promotions.all_changes(before.promotions, (code, _, _) => {
        complaints.all_with_key(it => it.code, code).keys().all(number => after.is_fair(number))
      })

    checks.guard_rule("a basket that meets the advert in force on its date is owed", is_fair)
  }
}

fn State.is_paired(self, code: Str) -> Bool { @promotions.has(code) == @settings.has(code) }

// Whether the complaint's promotion exists, and the complaint is owed if its advert says so.
fn State.is_fair(self, number: Int) -> Bool {
  row = @complaints.get(number) else return true
  Report { code, basket, .. } = opened(row).report
  promotion = @promotions.get(code) else return false
  opened(row).is_owed() or not checking.meets(basket, promotion.adverts.on(basket.date).terms)
}

// A new complaint counts as having been waiting, so it can't begin with a decision.
fn status_of(row: Private<Complaint>?) -> Status {
  if row is some(saved) { opened(saved).status } else { :waiting }
}

// The rules have to see every row. main.stet stops any other code from calling this.
fn opened<T>(row: Private<T>) -> read T {
  from row

  row.read(private_rows.read_as(row.owner)) else panic("its owner can read it")
}
