import calls { Edit, Seen }
import server/access_test { Customer }
import server/scenarios { TestClient, anonymous }
import server/two_worlds
import ../share/advert { Advert, Offer }
import ../share/terms { Amount, Terms }
import ./account { joined, signed_in }
import ./bulk_grants { Batch }
import ./decisions { Standing }
import ./fixtures {
  Cast, add_promotion, day, decide, draw_up, lead_with_save20, new_promotion, new_report, report,
  revise_advert, save20, set_up, three_grants,
}
import ./main { play }
import ./notes
import ./payouts
import ./people { id_of, invited }
import ./promotions
import ./reports { NewReport }
import ./revisions { Revision }

// This fails if a user can see or change what's another's, or use what's only for staff. It finds
// each export by itself. What the app is meant to share is listed here.
test "each route keeps users apart" with scenarios {
  set_time_limit(5m)
  access_test.run(play, set_up_users, [
    :shared("/_calls/account/join"),
    :shared("/_calls/reset/*"),
    :shared_input("/_calls/reports/add", "code"),  // Any shopper may report any code.
  ])
}

// The test above lets a `:shared` route send anything. This one plays a scene twice, changing only
// a secret, and fails if any route then sends an outsider something different.
test "only staff can tell what a member's email address is" with scenarios {
  set_time_limit(5m)
  two_worlds.run(play, worlds => {
    (admin, (bo, _)) = (signed_in("admin"), invited("bo"))
    add_promotion(admin, "SAVE20")
    number = report(bo, 45)
    _ = worlds.secretly_either(
      owner: admin,
      outsiders: [copy bo, anonymous()],
      () => admin.post_call(Server.people.invite("Ann", "ann@example.com", :shopper)),
      () => admin.post_call(Server.people.invite("Ann", "amy@example.com", :shopper)),
    )
    expect try_to_grant(bo, number) == 403 and try_to_grant(anonymous(), number) == 401
    expect try_to_pay(bo) == 403 and try_to_pay(anonymous()) == 401
  })
}

test "a shopper can't tell what the settings are, even from their own complaint" with scenarios {
  set_time_limit(5m)
  two_worlds.run(play, worlds => {
    (admin, ann) = (signed_in("admin"), joined("ann"))
    wrong = new_promotion(settings: set_up(also_excluding: :shoes))
    right = new_promotion(settings: save20().terms)
    _ = worlds.secretly_either(
      owner: admin,
      outsiders: [copy ann, anonymous()],
      () => admin.post_call(Server.promotions.add(wrong)),
      () => admin.post_call(Server.promotions.add(right)),
    )
    number = report(ann, 45)
    expect try_to_grant(ann, number) == 403 and try_to_grant(anonymous(), number) == 401
    expect try_to_pay(ann) == 403 and try_to_pay(anonymous()) == 401

    // This has a visitor set a password, by a link that works.
    _ = invited("bo")
  })
}

test "a shopper can't tell what the settings became, from a recheck or a decision" with scenarios {
  set_time_limit(5m)
  two_worlds.run(play, worlds => {
    (lee, ann) = (lead_with_save20(), joined("ann"))
    _ = report(ann, 30)
    corrections = [set_up(minimum: 10), set_up(minimum: 90)].map(
      now => Server.revisions.revise_settings(
        "SAVE20",
        :correction_of(none),
        Edit.of(set_up(), now),
      )
    )
    _ = worlds.secretly_either(
      owner: lee,
      outsiders: [copy ann],
      () => lee.post_call(corrections[0]),
      () => lee.post_call(corrections[1]),
    )
    number = report(ann, 45)
    decide(lee, 1001, :refuse)
    lower = Advert { ..save20(minimum: 25), offer: :amount_off(5) }
    revise_advert(lee, :correction_of(none), save20(), lower)
    decide(lee, 1001, :grant)
    expect try_to_grant(ann, number) == 403
    ann.send(Server.reports.withdraw(number))
    _ = ann.post_call(Server.reports.withdraw(number))
  })
}

test "a shopper can't tell what the team has noted about their complaint" with scenarios {
  set_time_limit(5m)
  two_worlds.run(play, worlds => {
    (lee, ann) = (lead_with_save20(), joined("ann"))
    number = report(ann, 45)
    _ = worlds.secretly(
      owner: lee,
      outsiders: [copy ann, anonymous()],
      () => lee.post_call(Server.notes.add(number, "This looks invented.")),
    )
    expect try_to_grant(ann, number) == 403 and try_to_grant(anonymous(), number) == 401
    expect try_to_pay(ann) == 403 and try_to_pay(anonymous()) == 401
  })
}

test "a shopper can't tell whether their payment failed or was cancelled, or why" with scenarios {
  set_time_limit(5m)
  two_worlds.run(play, worlds => {
    Cast { lee, bo, .. } = three_grants()
    (number, everyone) = (draw_up(lee), [id_of(lee, "ann"), id_of(lee, "bo")])
    _ = worlds.secretly_either(
      owner: lee,
      outsiders: [copy bo],
      () => lee.post_call(Server.payouts.settle(number, "BANK-17", everyone)),
      () => lee.post_call(Server.payouts.cancel(number, "The bank was shut.")),
    )
    expect try_to_grant(bo, 1003) == 403 and try_to_pay(bo) == 403
  })
}

test "a shopper can't tell that their grant is in a payout" with scenarios {
  set_time_limit(5m)
  two_worlds.run(play, worlds => {
    Cast { lee, bo, .. } = three_grants()
    _ = worlds.secretly(
      owner: lee,
      outsiders: [copy bo],
      () => lee.post_call(Server.payouts.draw_up()),
    )
    expect try_to_grant(bo, 1003) == 403 and try_to_pay(bo) == 403
  })
}

// two_worlds can't make up a Seen or a Batch. These are right for a new complaint about 45 dollars
// of toys.
fn try_to_grant(outsider: TestClient, number: Int) -> Int {
  standing = Standing { number, status: :waiting, is_owed: true, discount: 9, revision: 0 }
  status = outsider.post_call(Server.decisions.decide(Seen.of(standing), :grant, "")).status()
  amounts = Map.of([number], it => (it, Amount(9)))
  batch = Batch { code: "SAVE20", condition: :minimum, amounts }
  expect outsider.post_call(Server.bulk_grants.batch("SAVE20", :minimum)).status() == status
  expect outsider.post_call(Server.bulk_grants.grant(batch, "")).status() == status
  status
}

// Nor can it find a call about payouts that works, while nothing is due.
fn try_to_pay(outsider: TestClient) -> Int {
  status = outsider.post_call(Server.payouts.draw_up()).status()
  expect outsider.post_call(Server.payouts.settle(1, "BANK-17", [])).status() == status
  expect outsider.post_call(Server.payouts.cancel(1, "No reason.")).status() == status
  status
}

test "only a lead revises either record, by a change or by a correction" with scenarios {
  play(() => {
    (lee, ann, (gus, _)) = (lead_with_save20(), joined("ann"), invited("gus", :agent))
    (since, outsiders) = (day("2027-02-27"), [anonymous(), ann, gus])
    var advert = save20(), settings = set_up()
    for revision in [Revision.correction_of(none), :change_from(since), :correction_of(since)] {
      for offer in [Offer.amount_off(5), :percent_off(25)] {
        terms = Terms { ..settings, minimum: settings.minimum + 1 }
        revising_advert = Server.revisions.revise_advert(
          "SAVE20",
          revision,
          Edit.of(advert, Advert { offer, terms }),
        )
        revising_settings =
          Server.revisions.revise_settings("SAVE20", revision, Edit.of(settings, terms))
        expect outsiders.map(it => it.post_call(revising_advert).status()) == [401, 403, 403]
        expect outsiders.map(it => it.post_call(revising_settings).status()) == [401, 403, 403]
        (advert, settings) = (lee.send(revising_advert), lee.send(revising_settings))
      }
    }

    shown = gus.send(Server.promotions.one("SAVE20"))
    expect shown.advert == advert and shown.settings.minimum == 56
  })
}

// List what a lower role may use after `except`, so that a route that's added later is refused too.
const not_for_agents = """
  /_calls/people/* /_calls/promotions/* /_calls/revisions/*
  /_calls/payouts/* /_calls/payout_records/* except
  /_calls/people/list /_calls/people/invite /_calls/people/withdraw /_calls/people/set_disabled
  /_calls/promotions/list /_calls/promotions/one /_calls/promotions/try_basket
  """

// This is called for each of two users, on one server. If the test can't make an export work, it
// prints a line to add here, and a release waits for that.
fn set_up_users(name: Str) -> Customer {
  (user, signed_out, admin) = (joined(name), joined("old-{name}"), signed_in("admin"))
  expect signed_out.post("/_calls/sign_out", "").status() == 204
  ((clerk, _), (leaver, leaver_id)) =
    (invited("clerk-{name}", :agent), invited("left-{name}", :agent))
  work_on_complaint(name, user, admin)
  Customer {
    people: [user],
    staff: [copy admin, copy clerk],  // They may see every user's data.
    staff_only: [
      "/_calls/people/*", "/_calls/promotions/*", "/_calls/cases/*", "/_calls/decisions/*",
      "/_calls/mismatches/*", "/_calls/notes/*", "/_calls/queue/*", "/_calls/revisions/*",
      "/_calls/versions/*", "/_calls/payouts/*", "/_calls/payout_records/*",
      "/_calls/bulk_grants/*",
    ],
    refused: [(signed_out, "/_calls/account/me"), (clerk, not_for_agents)],
    leavers: [(leaver, admin.new_call(Server.people.set_disabled(leaver_id, true)))],
  }
}

// These are the test's examples of the calls that it couldn't make up by itself. Don't add a
// revision, since the test would copy its Edit, and then couldn't try the other cases.
fn work_on_complaint(name: Str, shopper: TestClient, admin: TestClient) {
  code = admin.send(Server.promotions.add(new_promotion(code: "CODE-{name}")))
  commented = NewReport { ..new_report(30, code: code), comment: "Said by {name}" }
  number = shopper.send(Server.reports.add(commented))
  decide(admin, number, :refuse)
  decide(admin, number, :reopen)

  // One grant is in an open payout, and another is due.
  decide(admin, report(shopper, 41, code: code), :grant)
  _ = draw_up(admin)
  decide(admin, report(shopper, 42, code: code), :grant)

  _ = report(shopper, 43, on: "2027-02-26", code: code)
  _ = admin.send(Server.bulk_grants.grant(admin.send(Server.bulk_grants.batch(code, :minimum)), ""))
}
