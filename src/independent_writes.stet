// Proofs that the settings and the team's notes don't reach a shopper by way of a mutation. Each
// runs one on two stores that differ in just those. The replies or refusals have to be the same,
// and the stores may still differ in nothing else. Nothing calls these functions.
import calls { Edit, Seen }
import server/backend { ServerZone, Tx, User }
import ../share/advert { Advert }
import ./bulk_grants
import ./bulk_grants { Batch }
import ./complaint { Comment }
import ./decisions
import ./decisions { Decision, Standing }
import ./independence { outcome }
import ./reports
import ./reports { NewReport }
import ./revisions
import ./revisions { Revision }
import ./state { State }

// Only the team's tables are left out.
spec fn look_alike(db: State, twin: State) -> Bool {
  identical(db, State {
    ..twin,
    settings: db.settings,
    settings_found: db.settings_found,
    notes: db.notes,
  })
}

pub fn reporting_has_no_settings(
  edit db: State,
  edit twin: State,
  edit tx: Tx,
  user: User,
  zone: ServerZone,
  new: NewReport,
) -> ProofOnly<Bool> fails nothing {
  proved require look_alike(db, twin)
  claim result

  first = outcome(() => reports.add(user, zone, edit db, edit tx, new))
  second = outcome(() => reports.add(user, zone, edit twin, edit tx, new))
  proof_only(identical(first, second) and look_alike(db, twin))
}

pub fn withdrawing_has_no_settings(
  edit db: State,
  edit twin: State,
  edit tx: Tx,
  user: User,
  number: Int,
) -> ProofOnly<Bool> fails nothing {
  proved require look_alike(db, twin)
  claim result

  first = outcome(() => reports.withdraw(user, edit db, edit tx, number))
  second = outcome(() => reports.withdraw(user, edit twin, edit tx, number))
  proof_only(identical(first, second) and look_alike(db, twin))
}

pub fn deciding_has_no_settings(
  edit db: State,
  edit twin: State,
  edit tx: Tx,
  user: User,
  seen: Seen<Standing>,
  decision: Decision,
  message: Comment,
) -> ProofOnly<Bool> fails nothing {
  proved require look_alike(db, twin)
  claim result

  first = outcome(() => decisions.decide(user, edit db, edit tx, seen, decision, message))
  second = outcome(() => decisions.decide(user, edit twin, edit tx, seen, decision, message))
  prove identical(first, second)
  proof_only(identical(first, second) and look_alike(db, twin))
}

// This one is only for the team, and the settings say which complaints qualify, so the replies may
// differ. What's saved is the same, if both stores accept the batch or both refuse it.
pub fn granting_all_has_no_settings(
  edit db: State,
  edit twin: State,
  edit tx: Tx,
  user: User,
  shown: Batch,
  message: Comment,
) -> ProofOnly<Bool> fails nothing {
  proved require look_alike(db, twin)
  claim result

  first = outcome(() => bulk_grants.grant(user, edit db, edit tx, shown, message))
  second = outcome(() => bulk_grants.grant(user, edit twin, edit tx, shown, message))
  proof_only(
    if (first is :replied(_)) == (second is :replied(_)) {
      look_alike(db, State { ..twin, complaints: db.complaints, grants: db.grants })
        and every number: Int {
          db.complaints.row(number)?.owner == twin.complaints.row(number)?.owner
            and state.contents(db.complaints.row(number))
              == state.contents(twin.complaints.row(number))
            and db.grant(number) == twin.grant(number)
        }
    }
  )
}

pub fn revising_advert_has_no_settings(
  edit db: State,
  edit twin: State,
  edit tx: Tx,
  user: User,
  zone: ServerZone,
  code: Text,
  revision: Revision,
  change: Edit<Advert>,
) -> ProofOnly<Bool> fails nothing {
  proved require look_alike(db, twin)
  claim result

  first =
    outcome(() => revisions.revise_advert(user, zone, edit db, edit tx, code, revision, change))
  second =
    outcome(() => revisions.revise_advert(user, zone, edit twin, edit tx, code, revision, change))

  // These steps keep the search short.
  prove identical(first, second)
  prove look_alike(db, State { ..twin, complaints: db.complaints })

  // A loop has edited the complaints, so they're compared a row at a time.
  proof_only(
    identical(first, second)
      and look_alike(db, State { ..twin, complaints: db.complaints })
      and every number: Int {
        identical(db.complaints.row(number), twin.complaints.row(number))
      }
  )
}
