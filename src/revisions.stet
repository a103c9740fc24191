// Changing or correcting a promotion's two records. Each adds a version, and rewrites none.
import calls
import calls { Edit }
import time { Date }
import server/backend { ServerZone, Tx, User }
import ../share/advert { Advert }
import ../share/history { History, Version }
import ../share/terms { Terms }
import ./access
import ./access { Team }
import ./rechecks
import ./state { State }
import ./today

// A correction mends our record of one period, which it names by its `since`. A change is something
// that happened, and it begins from the latest version. The access test only finds a request for
// both cases if they're in this order.
pub type Revision = correction_of(Date?) | change_from(Date)

export mutation revise_settings(
  user: User,
  zone: ServerZone,
  edit db: State,
  edit tx: Tx,
  code: Text,
  revision: Revision,
  change: Edit<Terms>,
) -> Terms {
  // A finding is worked out from these two tables alone.
  claim identical(db.complaints, old db.complaints)
  claim identical(db.settings_found, old db.settings_found)

  // Nor do the settings go anywhere that a shopper can read.
  claim identical(db, State { ..old db, settings: db.settings })

  team = access.team(user)
  team.check_is_lead()
  if revision is :change_from(day) and day > today.in_shop(tx.now, zone) {
    fail calls.invalid("That date hasn't come yet. Record a change once it's live at the checkout.")
  }

  var settings = access.settings(db, team, code)
  version = next_version(settings, revision, change, tx)
  settings.versions.push(Version { ..version, began_during_day: revision is :change_from(_) })
  db.settings.put(code, state.for_team(settings))
  version.value
}

export mutation revise_advert(
  user: User,
  edit db: State,
  edit tx: Tx,
  code: Text,
  revision: Revision,
  change: Edit<Advert>,
) -> Advert {
  team = access.team(user)
  team.check_is_lead()
  var promotion = access.promotion(db, team, code)
  version = next_version(promotion.adverts, revision, change, tx)
  promotion.adverts.versions.push(version)
  db.promotions.put(code, promotion)
  rechecks.recheck_all(edit db, team, code, promotion.adverts, tx)
  version.value
}

fn next_version<T: Owned + Copy + Equal>(
  history: History<T>,
  revision: Revision,
  change: Edit<T>,
  tx: Tx,
) -> Version<T> {
  (since, value, replaced) = match revision {
    :change_from(day) => (some(day), change.over(history.latest()), history.on(day))
    :correction_of(start) => {
      recorded =
        history.beginning_on(start) else fail calls.not_found("No version begins on that date.")
      (start, change.over(recorded), recorded)
    }
  }

  if value == replaced {
    fail calls.invalid("That's the same as what's already recorded.")
  }

  Version { since, value, author_id: tx.user_id, recorded_at: tx.now }
}
