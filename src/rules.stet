// The rules about saved data. They run after every change, whichever mutation or job made it, and
// if one is broken, nothing is saved. `stet prove` shows that no mutation breaks a `keeps_rule`,
// and state.tests breaks each of them on purpose.
part of state

pub State is saved_state.Stored {
  keeps_members = true
  keeps_jobs = true
  staff_role = Role.agent.rank()  // The lowest rank for an export that takes `Staff`.

  fn rules(before: State, after: State, edit tx: saved_state.Tx) {
    // A new table won't compile until it's listed here.
    State { names, promotions, settings, complaints, settings_found, notes, grants, payouts } =
      after
    is_team = tx.role >= Role.agent.rank()
    is_lead = tx.role >= Role.lead.rank()

    own_name = is_team or names.all_changes(before.names, (id, _, _) => id == tx.user_id)
    kept_own_name = tx.keeps_rule("only the team can set someone else's name", own_name)
    proved require kept_own_name

    // This one isn't proved, since a proof doesn't know that a change begins with no new roles.
    by_admin = tx.role >= Role.admin.rank() or tx.members.new_roles().is_empty()
    tx.guard_rule("only an admin sets a role", by_admin)

    by_lead = is_lead
      or (promotions.all_changes(before.promotions, (_, _, _) => false)
        and settings.all_changes(before.settings, (_, _, _) => false))
    kept_by_lead = tx.keeps_rule("only a lead records promotions", by_lead)
    proved require kept_by_lead

    grows = promotions.all_changes(before.promotions, (_, was, now) => keeps_adverts(was, now))
      and settings.all_changes(before.settings, (_, was, now) => keeps_settings(was, now))
    kept_grows = tx.keeps_rule("no version of an advert or of the settings is rewritten", grows)
    proved require kept_grows

    is_own = complaints.all_new_values(before.complaints, row => row.owner, id => id == tx.user_id)
    kept_is_own = tx.keeps_rule("nobody reports in someone else's name", is_own)
    proved require kept_is_own

    reports = complaints.all_changes(before.complaints, (_, was, now) => keeps_report(was, now))
    kept_reports = tx.keeps_rule("what a shopper reported is never changed or deleted", reports)
    proved require kept_reports

    copies_settings = settings_found.all_changes(
      before.settings_found,
      (number, was, _) => was is not none or after.has_settings_of_its_date(number),
    )
    kept_copies_settings =
      tx.keeps_rule("a new complaint copies the settings that its basket ran into", copies_settings)
    proved require kept_copies_settings

    // A finding comes from a complaint's copies of the settings and of an advert.
    findings = settings_found.all_old_rows(before.settings_found, _ => false)
      and complaints.all_changes(
        before.complaints,
        (_, was, now) => keeps_advert(before, after, was, now),
      )
    kept_findings = tx.keeps_rule("fixing the settings never changes an earlier finding", findings)
    proved require kept_findings

    owed = complaints.all_changes(before.complaints, (_, was, now) => stays_owed(was, now))
    kept_owed = tx.keeps_rule("a complaint that's owed stays owed", owed)
    proved require kept_owed

    undisturbed = complaints.all_changes(
      before.complaints,
      (number, was, now) => ignores_other_dates(before, after, number, was, now),
    )
    kept_undisturbed =
      tx.keeps_rule("an advert for other dates leaves a complaint's copy alone", undisturbed)
    proved require kept_undisturbed

    copies_advert = complaints.all_changes(
      before.complaints,
      (_, was, now) => copies_best_advert(after, was, now),
    )
    kept_copies_advert =
      tx.keeps_rule("a complaint only copies the best advert of its day", copies_advert)
    proved require kept_copies_advert

    moves = complaints.all_changes(
      before.complaints,
      (_, was, now) => may_move(was, now, tx.user_id, tx.role),
    )
    kept_moves = tx.keeps_rule("only the right person decides, withdraws or reopens", moves)
    proved require kept_moves

    refusals = is_lead
      or complaints.all_changes(before.complaints, (_, was, now) => not refuses_owed(was, now))
    kept_refusals = tx.keeps_rule("only a lead can refuse a discount that's owed", refusals)
    proved require kept_refusals

    small = is_lead
      or complaints.all_changes(before.complaints, (_, was, now) => not grants_over_limit(was, now))
    kept_small = tx.keeps_rule("only a lead grants more than 100 dollars", small)
    proved require kept_small

    impartial = is_lead
      or complaints.all_changes(
        before.complaints,
        (_, was, now) => not decides_for_author(after, was, now),
      )
    kept_impartial =
      tx.keeps_rule("only a lead decides for someone who wrote the advert", impartial)
    proved require kept_impartial

    reopened =
      complaints.all_changes(before.complaints, (_, was, now) => drops_outdated_refusal(was, now))
    kept_reopened = tx.keeps_rule("a refusal is reopened when its complaint becomes owed", reopened)
    proved require kept_reopened

    final = complaints.all_changes(before.complaints, (_, was, now) => pays_once(was, now))
    kept_final = tx.keeps_rule("a grant is for the advertised discount, and is final", final)
    proved require kept_final

    // Whoever decides a complaint goes by this to see who revised its advert.
    logged = complaints.all_changes(
      before.complaints,
      (_, was, now) => is_in_history(was, now, tx.user_id),
    )
    kept_logged = tx.keeps_rule("a complaint's history says who made each change", logged)
    proved require kept_logged

    amounts = complaints.all_changes(before.complaints, (_, was, now) => shows_amounts(was, now))
    kept_amounts = tx.keeps_rule("a recheck records what was owed before and after", amounts)
    proved require kept_amounts

    by_team = notes.all_changes(
      before.notes,
      (_, was, now) => is_team and was is none and now?.owner == team_owner,
    )
    kept_by_team = tx.keeps_rule("only the team adds notes, and they stay as they are", by_team)
    proved require kept_by_team

    due = complaints.all_changes(
      before.complaints,
      (number, _, _) => begins_as_due(before, after, number),
    ) and grants.all_changes(before.grants, (number, _, _) => begins_as_due(before, after, number))
    kept_due = tx.keeps_rule("a new grant above zero is due, and nothing else becomes so", due)
    proved require kept_due

    whole = grants.all_changes(before.grants, (_, was, now) => keeps_grant(was, now))
    kept_whole = tx.keeps_rule("a grant keeps its shopper and its amount", whole)
    proved require kept_whole

    signed =
      payouts.all_changes(before.payouts, (_, _, now) => is_lead and is_signed(now, tx.user_id))
    kept_signed = tx.keeps_rule("only a lead draws up or ends a payout, in their own name", signed)
    proved require kept_signed

    for_others =
      payouts.all_changes(before.payouts, (_, _, now) => not has_line_for(now, tx.user_id))
    kept_for_others = tx.keeps_rule("nobody draws up or ends a payout that pays them", for_others)
    proved require kept_for_others

    fixed = payouts.all_changes(before.payouts, (_, was, now) => keeps_payout(was, now))
    kept_fixed = tx.keeps_rule("a payout stays as it was drawn up, and ends only once", fixed)
    proved require kept_fixed

    sums =
      payouts.all_changes(before.payouts, (_, was, now) => was is not none or before.adds_up(now))
    kept_sums = tx.keeps_rule("a line is exactly the sum of its shopper's grants in it", sums)
    proved require kept_sums

    takes_due = payouts.all_changes(
      before.payouts,
      (number, was, now) => was is not none or takes_grants(before, after, number, now),
    )
    kept_takes_due = tx.keeps_rule("a payout takes only what's due, which is then in it", takes_due)
    proved require kept_takes_due

    released =
      payouts.all_changes(before.payouts, (number, _, now) => releases_grants(after, number, now))
    kept_released = tx.keeps_rule("no grant stays in a payout that has ended", released)
    proved require kept_released

    paid = grants.all_changes(before.grants, (_, was, now) => stays_paid(was, now))
    kept_paid = tx.keeps_rule("a grant that's paid stays paid", paid)
    proved require kept_paid

    in_step = grants.all_changes(
      before.grants,
      (report, was, now) => follows_payout(before, after, report, was, now),
    )
    kept_in_step = tx.keeps_rule("a grant only moves along with its payout", in_step)
    proved require kept_in_step

    // This is about all the rows at once, so it's only proved. The rules above guard it.
    if not tx.skips_proof {
      proved require if before.accounts_for_grants() { after.accounts_for_grants() }
    }
  }

  // These are about all the rows, so a new release tests them on what it finds too. Each is true of
  // an empty State, and says that a change can't make it false.
  fn invariants(before: State, after: State, edit checks: saved_state.Checks) {
    State { promotions, settings, complaints, settings_found, .. } = after

    paired = promotions.all_changes(
      before.promotions,
      (code, _, _) => stays_paired(before, after, code),
    ) and settings.all_changes(before.settings, (code, _, _) => stays_paired(before, after, code))
    kept_paired = checks.keeps_rule("a promotion has both an advert and settings", paired)
    proved require kept_paired

    // The desk reads every complaint's copy, so one that's missing would stop it for everyone.
    copied = complaints.all_changes(
      before.complaints,
      (number, _, _) => keeps_copy(before, after, number),
    )
      and settings_found.all_changes(
        before.settings_found,
        (number, _, _) => keeps_copy(before, after, number),
      )
    kept_copied = checks.keeps_rule("each complaint has its own copy of the settings", copied)
    proved require kept_copied

    hidden = settings.all_new_values(before.settings, row => row.owner, id => id == team_owner)
      and settings_found.all_new_values(
        before.settings_found,
        row => row.owner,
        id => id == team_owner,
      )
    kept_hidden = checks.keeps_rule("no shopper owns a record of the settings", hidden)
    proved require kept_hidden

    // This can be broken by saving a complaint, or by changing the advert that it's about.
    fair = complaints.all_changes(
      before.complaints,
      (number, _, _) => stays_fair(before, after, number),
    )
      and promotions.all_changes(before.promotions, (code, _, _) => {
        complaints
          .all_with_key(it => it.code, code)
          .keys()
          .all(number => stays_fair(before, after, number))
      })

    kept_fair = checks.keeps_rule("a basket that meets any advert of its day is owed", fair)
    proved require kept_fair

    // The offer in a complaint's copy sets the amount that's granted.
    current = complaints.all_changes(
      before.complaints,
      (number, _, _) => stays_up_to_date(before, after, number),
    )
      and promotions.all_changes(before.promotions, (code, _, _) => {
        complaints
          .all_with_key(it => it.code, code)
          .keys()
          .all(number => stays_up_to_date(before, after, number))
      })

    kept_current = checks.keeps_rule("a complaint's copy of the advert is up to date", current)
    proved require kept_current
  }
}
