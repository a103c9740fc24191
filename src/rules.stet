// The rules about saved data. They run after every change, whichever mutation or job made it, and
// if one is broken, nothing is saved. state.tests breaks each of them on purpose.
part of state

pub State is saved_state.Stored {
  keeps_members = true
  keeps_jobs = true
  staff_role = Role.agent.rank()  // The lowest rank for an export that takes `Staff`.

  fn rules(before: State, after: State, edit tx: saved_state.Tx) {
    // A new table won't compile until it's listed here.
    State { names, promotions, settings } = after
    is_team = tx.role >= Role.agent.rank()
    is_lead = tx.role >= Role.lead.rank()

    only_own_name = names.all_changes(before.names, (member_id, _, _) => member_id == tx.user_id)
    tx.guard_rule("only the team can set someone else's name", only_own_name or is_team)

    same_promotions = promotions.all_changes(before.promotions, (_, _, _) => false)
      and settings.all_changes(before.settings, (_, _, _) => false)
    tx.guard_rule("only a lead records promotions", same_promotions or is_lead)
  }

  // These are about all the rows, so a new release tests them on what it finds too.
  fn invariants(before: State, after: State, edit checks: saved_state.Checks) {
    State { promotions, settings, .. } = after

    is_paired = promotions.all_changes(before.promotions, (code, _, _) => after.is_paired(code))
      and settings.all_changes(before.settings, (code, _, _) => after.is_paired(code))
    checks.guard_rule("a promotion is recorded both as advertised and as set up", is_paired)

    is_hidden = settings.all_new_values(before.settings, row => row.owner, id => id == team_owner)
    checks.guard_rule("no shopper owns a record of the settings", is_hidden)
  }
}

fn State.is_paired(self, code: Str) -> Bool { @promotions.has(code) == @settings.has(code) }
