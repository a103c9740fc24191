// The rules about saved data. They run after every change, whichever mutation or job made it, and
// if one is broken, nothing is saved. `stet prove` shows that no mutation breaks a `keeps_rule`,
// and state.tests breaks each of them on purpose. The headings are those of NOTES.md.
part of state

pub State is saved_state.Stored {
  keeps_members = true
  keeps_jobs = true
  staff_role = Role.agent.rank()  // The lowest rank for an export that takes `Staff`.

  fn rules(before: State, after: State, edit tx: saved_state.Tx) {
    // A new table won't compile until it's listed here.
    State { names, promotions, settings, complaints, settings_found, notes, grants, payouts } =
      after
    is_team = tx.role >= Role.agent.rank()
    is_lead = tx.role >= Role.lead.rank()

    // ## Accounts

    sets_only_own_name = is_team or names.all_changes(before.names, (id, _, _) => id == tx.user_id)
    kept_sets_only_own_name =
      tx.keeps_rule("only the team can set someone else's name", sets_only_own_name)
    proved require kept_sets_only_own_name

    // This one isn't proved, since a proof doesn't know that a change begins with no new roles.
    admin_sets_roles = tx.role >= Role.admin.rank() or tx.members.new_roles().is_empty()
    tx.guard_rule("only an admin sets a role", admin_sets_roles)

    // ## Promotions

    lead_records_promotions = is_lead
      or (promotions.all_changes(before.promotions, (_, _, _) => false)
        and settings.all_changes(before.settings, (_, _, _) => false))
    kept_lead_records_promotions =
      tx.keeps_rule("only a lead records promotions", lead_records_promotions)
    proved require kept_lead_records_promotions

    versions_stay = promotions.all_changes(
      before.promotions,
      (_, was, now) => keeps_adverts(was, now),
    ) and settings.all_changes(before.settings, (_, was, now) => keeps_settings(was, now))
    kept_versions_stay =
      tx.keeps_rule("no version of an advert or of the settings is rewritten", versions_stay)
    proved require kept_versions_stay

    // ## Reports

    reports_in_own_name =
      complaints.all_new_values(before.complaints, row => row.owner, id => id == tx.user_id)
    kept_reports_in_own_name =
      tx.keeps_rule("nobody reports in someone else's name", reports_in_own_name)
    proved require kept_reports_in_own_name

    reports_stay =
      complaints.all_changes(before.complaints, (_, was, now) => keeps_report(was, now))
    kept_reports_stay =
      tx.keeps_rule("what a shopper reported is never changed or deleted", reports_stay)
    proved require kept_reports_stay

    // ## Findings

    copies_right_settings = settings_found.all_changes(
      before.settings_found,
      (number, was, _) => was is not none or after.has_settings_of_its_date(number),
    )
    kept_copies_right_settings = tx.keeps_rule(
      "a new complaint copies the settings that its basket ran into",
      copies_right_settings,
    )
    proved require kept_copies_right_settings

    // A finding comes from a complaint's copies of the settings and of an advert.
    findings_stay = settings_found.all_old_rows(before.settings_found, _ => false)
      and complaints.all_changes(
        before.complaints,
        (_, was, now) => keeps_advert(before, after, was, now),
      )
    kept_findings_stay =
      tx.keeps_rule("fixing the settings never changes an earlier finding", findings_stay)
    proved require kept_findings_stay

    owed_stays_owed =
      complaints.all_changes(before.complaints, (_, was, now) => stays_owed(was, now))
    kept_owed_stays_owed = tx.keeps_rule("a complaint that's owed stays owed", owed_stays_owed)
    proved require kept_owed_stays_owed

    other_dates_are_ignored = complaints.all_changes(
      before.complaints,
      (number, was, now) => ignores_other_dates(before, after, number, was, now),
    )
    kept_other_dates_are_ignored = tx.keeps_rule(
      "an advert for other dates leaves a complaint's copy alone",
      other_dates_are_ignored,
    )
    proved require kept_other_dates_are_ignored

    copies_right_advert = complaints.all_changes(
      before.complaints,
      (_, was, now) => copies_best_advert(after, was, now),
    )
    kept_copies_right_advert =
      tx.keeps_rule("a complaint only copies the best advert of its day", copies_right_advert)
    proved require kept_copies_right_advert

    // ## Decisions

    right_person_acts = complaints.all_changes(
      before.complaints,
      (_, was, now) => may_move(was, now, tx.user_id, tx.role),
    )
    kept_right_person_acts =
      tx.keeps_rule("only the right person decides, withdraws or reopens", right_person_acts)
    proved require kept_right_person_acts

    lead_refuses_owed = is_lead
      or complaints.all_changes(before.complaints, (_, was, now) => not refuses_owed(was, now))
    kept_lead_refuses_owed =
      tx.keeps_rule("only a lead can refuse a discount that's owed", lead_refuses_owed)
    proved require kept_lead_refuses_owed

    lead_grants_over_limit = is_lead
      or complaints.all_changes(before.complaints, (_, was, now) => not grants_over_limit(was, now))
    kept_lead_grants_over_limit =
      tx.keeps_rule("only a lead grants more than 100 dollars", lead_grants_over_limit)
    proved require kept_lead_grants_over_limit

    lead_decides_for_author = is_lead
      or complaints.all_changes(
        before.complaints,
        (_, was, now) => not decides_for_author(after, was, now),
      )
    kept_lead_decides_for_author =
      tx.keeps_rule("only a lead decides for someone who wrote the advert", lead_decides_for_author)
    proved require kept_lead_decides_for_author

    owed_refusal_is_reopened =
      complaints.all_changes(before.complaints, (_, was, now) => drops_outdated_refusal(was, now))
    kept_owed_refusal_is_reopened = tx.keeps_rule(
      "a refusal is reopened when its complaint becomes owed",
      owed_refusal_is_reopened,
    )
    proved require kept_owed_refusal_is_reopened

    grants_are_final =
      complaints.all_changes(before.complaints, (_, was, now) => pays_once(was, now))
    kept_grants_are_final =
      tx.keeps_rule("a grant is for the advertised discount, and is final", grants_are_final)
    proved require kept_grants_are_final

    // ## History and notes

    // Whoever decides a complaint goes by this to see who revised its advert.
    history_names_author = complaints.all_changes(
      before.complaints,
      (_, was, now) => is_in_history(was, now, tx.user_id),
    )
    kept_history_names_author =
      tx.keeps_rule("a complaint's history says who made each change", history_names_author)
    proved require kept_history_names_author

    history_has_amounts =
      complaints.all_changes(before.complaints, (_, was, now) => shows_amounts(was, now))
    kept_history_has_amounts =
      tx.keeps_rule("a recheck records what was owed before and after", history_has_amounts)
    proved require kept_history_has_amounts

    team_adds_notes = notes.all_changes(
      before.notes,
      (_, was, now) => is_team and was is none and now?.owner == team_owner,
    )
    kept_team_adds_notes =
      tx.keeps_rule("only the team adds notes, and they stay as they are", team_adds_notes)
    proved require kept_team_adds_notes

    // ## Payouts

    new_grants_are_due = complaints.all_changes(
      before.complaints,
      (number, _, _) => begins_as_due(before, after, number),
    ) and grants.all_changes(before.grants, (number, _, _) => begins_as_due(before, after, number))
    kept_new_grants_are_due = tx.keeps_rule(
      "a new grant above zero is due, and nothing else becomes so",
      new_grants_are_due,
    )
    proved require kept_new_grants_are_due

    grants_keep_amount = grants.all_changes(before.grants, (_, was, now) => keeps_grant(was, now))
    kept_grants_keep_amount =
      tx.keeps_rule("a grant keeps its shopper and its amount", grants_keep_amount)
    proved require kept_grants_keep_amount

    lead_signs_payouts =
      payouts.all_changes(before.payouts, (_, _, now) => is_lead and is_signed(now, tx.user_id))
    kept_lead_signs_payouts =
      tx.keeps_rule("only a lead draws up or ends a payout, in their own name", lead_signs_payouts)
    proved require kept_lead_signs_payouts

    nobody_pays_themselves =
      payouts.all_changes(before.payouts, (_, _, now) => not has_line_for(now, tx.user_id))
    kept_nobody_pays_themselves =
      tx.keeps_rule("nobody draws up or ends a payout that pays them", nobody_pays_themselves)
    proved require kept_nobody_pays_themselves

    payouts_stay = payouts.all_changes(before.payouts, (_, was, now) => keeps_payout(was, now))
    kept_payouts_stay =
      tx.keeps_rule("a payout stays as it was drawn up, and ends only once", payouts_stay)
    proved require kept_payouts_stay

    lines_add_up =
      payouts.all_changes(before.payouts, (_, was, now) => was is not none or before.adds_up(now))
    kept_lines_add_up =
      tx.keeps_rule("a line is exactly the sum of its shopper's grants in it", lines_add_up)
    proved require kept_lines_add_up

    takes_only_due = payouts.all_changes(
      before.payouts,
      (number, was, now) => was is not none or takes_grants(before, after, number, now),
    )
    kept_takes_only_due =
      tx.keeps_rule("a payout takes only what's due, which is then in it", takes_only_due)
    proved require kept_takes_only_due

    ending_releases_grants =
      payouts.all_changes(before.payouts, (number, _, now) => releases_grants(after, number, now))
    kept_ending_releases_grants =
      tx.keeps_rule("no grant stays in a payout that has ended", ending_releases_grants)
    proved require kept_ending_releases_grants

    paid_stays_paid = grants.all_changes(before.grants, (_, was, now) => stays_paid(was, now))
    kept_paid_stays_paid = tx.keeps_rule("a grant that's paid stays paid", paid_stays_paid)
    proved require kept_paid_stays_paid

    grants_follow_payout = grants.all_changes(
      before.grants,
      (report, was, now) => follows_payout(before, after, report, was, now),
    )
    kept_grants_follow_payout =
      tx.keeps_rule("a grant only moves along with its payout", grants_follow_payout)
    proved require kept_grants_follow_payout

    // This is about all the rows at once, so it's only proved. The rules above guard it.
    if not tx.skips_proof {
      proved require if before.accounts_for_grants() { after.accounts_for_grants() }
    }
  }

  // These are about all the rows, so a new release tests them on what it finds too. Each is true of
  // an empty State, and says that a change can't make it false.
  fn invariants(before: State, after: State, edit checks: saved_state.Checks) {
    State { promotions, settings, complaints, settings_found, .. } = after

    // ## Promotions

    records_are_paired = promotions.all_changes(
      before.promotions,
      (code, _, _) => stays_paired(before, after, code),
    ) and settings.all_changes(before.settings, (code, _, _) => stays_paired(before, after, code))
    kept_records_are_paired =
      checks.keeps_rule("a promotion has both an advert and settings", records_are_paired)
    proved require kept_records_are_paired

    // ## Findings

    // The desk reads every complaint's copy, so one that's missing would stop it for everyone.
    settings_are_copied = complaints.all_changes(
      before.complaints,
      (number, _, _) => keeps_copy(before, after, number),
    )
      and settings_found.all_changes(
        before.settings_found,
        (number, _, _) => keeps_copy(before, after, number),
      )
    kept_settings_are_copied =
      checks.keeps_rule("each complaint has its own copy of the settings", settings_are_copied)
    proved require kept_settings_are_copied

    team_owns_settings = settings.all_new_values(
      before.settings,
      row => row.owner,
      id => id == team_owner,
    )
      and settings_found.all_new_values(
        before.settings_found,
        row => row.owner,
        id => id == team_owner,
      )
    kept_team_owns_settings =
      checks.keeps_rule("no shopper owns a record of the settings", team_owns_settings)
    proved require kept_team_owns_settings

    // This can be broken by saving a complaint, or by changing the advert that it's about.
    meeting_advert_is_owed = complaints.all_changes(
      before.complaints,
      (number, _, _) => stays_fair(before, after, number),
    )
      and promotions.all_changes(before.promotions, (code, _, _) => {
        complaints
          .all_with_key(it => it.code, code)
          .keys()
          .all(number => stays_fair(before, after, number))
      })

    kept_meeting_advert_is_owed =
      checks.keeps_rule("a basket that meets any advert of its day is owed", meeting_advert_is_owed)
    proved require kept_meeting_advert_is_owed

    // The offer in a complaint's copy sets the amount that's granted.
    adverts_are_current = complaints.all_changes(
      before.complaints,
      (number, _, _) => stays_up_to_date(before, after, number),
    )
      and promotions.all_changes(before.promotions, (code, _, _) => {
        complaints
          .all_with_key(it => it.code, code)
          .keys()
          .all(number => stays_up_to_date(before, after, number))
      })

    kept_adverts_are_current =
      checks.keeps_rule("a complaint's copy of the advert is up to date", adverts_are_current)
    proved require kept_adverts_are_current
  }
}
