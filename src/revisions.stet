// Changing or correcting a promotion's two records. Each adds a version, and rewrites none.
import calls
import calls { Edit }
import time { Date }
import server/backend { ServerZone, Tx, User }
import ../share/advert { Advert }
import ../share/history { History, Version }
import ../share/terms { Terms }
import ./access
import ./access { Team }
import ./complaint_mail
import ./rechecks
import ./state { State }
import ./today

// A correction mends our record of one period, which it names by its `since`. A change is something
// that happened, and it begins from the version in force on its date. The access test only finds a
// request for both cases if they're in this order.
pub type Revision = correction_of(Date?) | change_from(Date)

export mutation revise_settings(
  user: User,
  zone: ServerZone,
  edit db: State,
  edit tx: Tx,
  code: Text,
  revision: Revision,
  change: Edit<Terms>,
) -> Terms {
  // A finding is worked out from these two tables alone.
  claim identical(db.complaints, old db.complaints)
  claim identical(db.settings_found, old db.settings_found)

  // Nor do the settings go anywhere that a shopper can read.
  claim identical(db, State { ..old db, settings: db.settings })
  claim db.settings.differs_only_at(old db.settings, code)

  claim if succeeds {
    state.contents((old db).settings.row(code)) is some(was)
      and state.contents(db.settings.row(code)) is some(now)
      and is_revised(was, now, revision, change, result)
      and now.versions.last()?.began_during_day == (revision is :change_from(_))
  }

  team = access.team(user)
  team.check_is_lead()
  if revision is :change_from(day) and day > today.in_shop(tx.now, zone) {
    fail calls.invalid("That date hasn't come yet. Record a change once it's live at the checkout.")
  }

  var settings = access.settings(db, team, code)
  version = next_version(settings, revision, change, tx, zone)
  spec (recorded, typed) = (settings, version.value)
  settings.versions.push(version)
  prove is_revised(recorded, settings, revision, change, typed)
  db.settings.put(code, state.for_team(settings))
  version.value
}

export mutation revise_advert(
  user: User,
  zone: ServerZone,
  edit db: State,
  edit tx: Tx,
  code: Text,
  revision: Revision,
  change: Edit<Advert>,
) -> Advert {
  claim if succeeds {
    (old db).promotions.row(code) is some(was)
      and db.promotions.row(code) is some(now)
      and is_revised(was.adverts, now.adverts, revision, change, result)
      and now.adverts.versions.last()?.began_during_day
        == (revision is :change_from(day) and day <= today.in_shop(old tx.now, zone))
  }

  claim if succeeds { access.is_lead(user) }

  // No complaint about this code is left behind, and no other is touched.
  claim if succeeds {
    db.promotions.row(code) is some(now)
      and rechecks.has_rechecked_all(old db, db, code, now.adverts, old tx.user_id)
  }

  // What a waiting shopper is owed doesn't change without a mail, and nobody else gets one.
  claim never uses complaint_mail.announce except [complaint_mail.announce_all]
  claim if succeeds {
    complaint_mail.announce_all.calls.size == 1
      and every complaint_mail.announce_all(_, notices) returned _ {
        rechecks.are_just_those_due(notices, old db, db)
      }
  }

  claim identical(db, State { ..old db, promotions: db.promotions, complaints: db.complaints })
  claim db.promotions.differs_only_at(old db.promotions, code)

  // Queueing the mail edits `tx`, and the rules go by these.
  claim tx.user_id == old tx.user_id and tx.role == old tx.role and tx.now == old tx.now

  team = access.team(user)
  team.check_is_lead()
  var promotion = access.promotion(db, team, code)
  version = next_version(promotion.adverts, revision, change, tx, zone)
  promotion.adverts.versions.push(version)
  db.promotions.put(code, promotion)
  notices = rechecks.recheck_all(edit db, team, code, promotion.adverts, tx)
  complaint_mail.announce_all(edit tx, notices)
  version.value
}

// One version is added, from the date that was asked for. Any day that it alters ended with just
// what the lead was shown, and now ends with just what they typed.
spec fn is_revised<T: Owned + Copy + Equal>(
  was: History<T>,
  now: History<T>,
  revision: Revision,
  change: Edit<T>,
  saved: T,
) -> Bool {
  asked_for: Date? = match revision {
    :change_from(day) => day
    :correction_of(since) => since
  }

  now.has_grown_from(was)
    and now.versions.size == was.versions.size + 1
    and now.versions[was.versions.size].since == asked_for
    and now.versions[was.versions.size].value == saved
    and every day: Date {
      now.on(day) == was.on(day) or typed_over(change, was.on(day)) == now.on(day)
    }
}

// This is none if the lead was shown something else.
spec fn typed_over<T: Owned + Copy + Equal>(change: Edit<T>, recorded: T) -> T? {
  change.over(recorded) catch _ { return none }
}

fn next_version<T: Owned + Copy + Equal>(
  history: History<T>,
  revision: Revision,
  change: Edit<T>,
  tx: Tx,
  zone: ServerZone,
) -> Version<T> {
  (since, replaced) = match revision {
    :change_from(day) => (some(day), history.on(day))
    :correction_of(start) => (
      start,
      history.beginning_on(start) else fail calls.not_found("No version begins on that date."),
    )
  }

  value = change.over(replaced)
  if value == replaced {
    fail calls.invalid("That's the same as what's already recorded.")
  }

  // Only a change that's recorded before its date takes over at midnight.
  began_during_day = revision is :change_from(day) and day <= today.in_shop(tx.now, zone)
  Version { since, value, author_id: tx.user_id, recorded_at: tx.now, began_during_day }
}
