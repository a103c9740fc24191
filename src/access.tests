import calls { Edit }
import server/access_test { Customer }
import server/scenarios { TestClient, anonymous }
import server/two_worlds
import ../share/advert { Advert }
import ../share/terms { Terms }
import ./account { joined, signed_in }
import ./fixtures {
  day, decide, lead_with_sale, report_of, spring_advert, spring_sale, spring_settings, toys,
}
import ./main { play }
import ./notes
import ./people { invited }
import ./promotions { NewPromotion }
import ./reports { NewReport }
import ./revisions { Revision }

// This fails if a user can see or change what's another's, or use what's only for staff. It finds
// each export by itself. What the app is meant to share is listed here.
test "each route keeps users apart" with scenarios {
  set_time_limit(5m)
  access_test.run(play, set_up_users, [
    :shared("/_calls/account/join"),
    :shared("/_calls/reset/*"),
    :shared_input("/_calls/reports/add", "code"),  // Any shopper may report any code.
  ])
}

// The test above lets a `:shared` route send anything. This one plays a scene twice, changing only
// a secret, and fails if any route then sends an outsider something different.
test "only staff can tell what a member's email address is" with scenarios {
  set_time_limit(5m)
  two_worlds.run(play, worlds => {
    (admin, (bo, _)) = (signed_in("admin"), invited("bo"))
    _ = worlds.secretly_either(
      owner: admin,
      outsiders: [bo, anonymous()],
      () => admin.post_call(Server.people.invite("Ann", "ann@example.com", :shopper)),
      () => admin.post_call(Server.people.invite("Ann", "amy@example.com", :shopper)),
    )
  })
}

test "a shopper can't tell what the settings are, even from their own complaint" with scenarios {
  set_time_limit(5m)
  two_worlds.run(play, worlds => {
    (admin, ann) = (signed_in("admin"), joined("ann"))
    set_up_right = NewPromotion { ..spring_sale(), settings: spring_advert().terms }
    _ = worlds.secretly_either(
      owner: admin,
      outsiders: [copy ann, anonymous()],
      () => admin.post_call(Server.promotions.add(spring_sale())),
      () => admin.post_call(Server.promotions.add(set_up_right)),
    )
    _ = ann.send(Server.reports.add(report_of(toys(45))))
  })
}

test "a shopper can't tell what the team has noted about their complaint" with scenarios {
  set_time_limit(5m)
  two_worlds.run(play, worlds => {
    (lee, ann) = (lead_with_sale(), joined("ann"))
    number = ann.send(Server.reports.add(report_of(toys(45))))
    _ = worlds.secretly(
      owner: lee,
      outsiders: [ann, anonymous()],
      () => lee.post_call(Server.notes.add(number, "This looks invented.")),
    )
  })
}

// List what a lower role may use after `except`, so that a route that's added later is refused too.
const not_for_agents = """
  /_calls/people/* /_calls/promotions/* /_calls/revisions/* except
  /_calls/people/list /_calls/people/invite /_calls/people/withdraw /_calls/people/set_disabled
  /_calls/promotions/list /_calls/promotions/one /_calls/promotions/try_basket
  """

// This is called for each of two users, on one server. If the test can't make an export work, it
// prints a line to add here, and a release waits for that.
fn set_up_users(name: Str) -> Customer {
  (user, signed_out, admin) = (joined(name), joined("old-{name}"), signed_in("admin"))
  expect signed_out.post("/_calls/sign_out", "").status() == 204
  ((clerk, _), (leaver, leaver_id)) =
    (invited("clerk-{name}", :agent), invited("left-{name}", :agent))
  work_on_complaint(name, user, admin)
  Customer {
    people: [user],
    staff: [copy admin, copy clerk],  // They may see every user's data.
    staff_only: [
      "/_calls/people/*", "/_calls/promotions/*", "/_calls/cases/*", "/_calls/decisions/*",
      "/_calls/mismatches/*", "/_calls/notes/*", "/_calls/queue/*", "/_calls/revisions/*",
      "/_calls/versions/*",
    ],
    refused: [(signed_out, "/_calls/account/me"), (clerk, not_for_agents)],
    leavers: [(leaver, admin.new_call(Server.people.set_disabled(leaver_id, true)))],
  }
}

// These are the test's examples of the calls that it couldn't make up by itself.
fn work_on_complaint(name: Str, shopper: TestClient, admin: TestClient) {
  code = admin.send(Server.promotions.add(NewPromotion { ..spring_sale(), code: "CODE-{name}" }))
  report = NewReport { ..report_of(toys(30), code: code), comment: "Said by {name}" }
  number = shopper.send(Server.reports.add(report))
  decide(admin, number, :refuse)
  decide(admin, number, :reopen)

  var advert = spring_advert(), settings = spring_settings()
  for revision in [Revision.correction_of(none), Revision.change_from(day("2027-02-27"))] {
    new_advert = Advert {
      offer: :amount_off(5),
      terms: Terms { ..advert.terms, minimum: advert.terms.minimum + 1 },
    }

    advert = admin.send(Server.revisions.revise_advert(code, revision, Edit.of(advert, new_advert)))
    new_settings = Terms { ..settings, minimum: settings.minimum + 1 }
    settings =
      admin.send(Server.revisions.revise_settings(code, revision, Edit.of(settings, new_settings)))
  }
}
