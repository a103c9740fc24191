import calls { Seen }
import tasks
import test_tabs { css }
import server/scenarios { checkpoint, kill, start, wait }
import ./account { joined, signed_in }
import ./cases
import ./decisions
import ./fixtures {
  answer, day, decide, is_owed, lead_with_save20, mails_to, news_for, report, revise_advert, save20,
}
import ./main { play }
import ./people { invited }
import ./reports

// ## What a revision makes owed

test "correcting the advert makes a complaint owed, and reopens its refusal" with scenarios {
  play(() => {
    (lee, ann) = (lead_with_save20(), joined("ann"))
    expect not is_owed(ann, report(ann, 35, on: "2027-02-25"))
      and not is_owed(ann, report(ann, 20, on: "2027-02-25"))
    for number in [1001, 1002] { decide(lee, number, :refuse) }
    revise_advert(lee, :correction_of(none), save20(), save20(minimum: 30))
    shown = ann.send(Server.reports.mine())
    expect shown.map(it => (it.number, it.is_owed, it.status.name))
      == [(1002, false, "refused"), (1001, true, "waiting")]
    expect shown.all(it => it.advert.terms.minimum == 30)
    expect lee.send(Server.cases.one(1001)).events.map(it => "{it.author} {it.step.name}")
      == ["lee refused", "lee rechecked", "lee reopened"]
  })
}

test "a lead's correction reopens their own refusal, but someone else has to decide it"
    with scenarios {
  play(() => {
    (lee, (mo, _)) = (lead_with_save20(), invited("mo", :lead))
    expect not is_owed(lee, report(lee, 35, on: "2027-02-25"))
    decide(mo, 1001, :refuse)
    expect decide(lee, 1001, :reopen) fails e
      and e.message.starts_with("This is your own complaint")
    revise_advert(lee, :correction_of(none), save20(), save20(minimum: 38))
    expect lee.send(Server.reports.one(1001)).status is :refused

    revise_advert(lee, :correction_of(none), save20(minimum: 38), save20(minimum: 30))
    expect lee.send(Server.reports.one(1001)).status is :waiting
    expect decide(lee, 1001, :grant) fails e and e.message.starts_with("This is your own complaint")
    decide(mo, 1001, :grant)
  })
}

test "correcting the advert doesn't take back what's owed, or undo a lead's refusal"
    with scenarios {
  play(() => {
    (lee, ann) = (lead_with_save20(), joined("ann"))
    expect is_owed(ann, report(ann, 45, on: "2027-02-25"))
      and is_owed(ann, report(ann, 90, on: "2027-02-25"))
    decide(lee, 1002, :refuse, message: "We can't find this order.")
    revise_advert(lee, :correction_of(none), save20(), save20(minimum: 60))
    expect ann.send(Server.reports.mine()).map(it => (it.is_owed, it.status.name))
      == [(true, "refused"), (true, "waiting")]
    expect [1001, 1002].map(it => lee.send(Server.cases.one(it)).is_advert_outdated)
      == [true, false]
  })
}

test "the shopper and the team both see what was owed before and after each revision"
    with scenarios, test_tabs {
  play(() => {
    (lee, ann) = (lead_with_save20(), joined("ann"))
    number = report(ann, 35)
    adverts = [
      save20(),
      save20(minimum: 38),
      save20(minimum: 30),
      save20(percent: 10, minimum: 30),
      save20(percent: 10, minimum: 20),
    ]
    for i in 1..adverts.size {
      revise_advert(lee, :correction_of(none), adverts[i - 1], adverts[i])
    }

    kill()
    start([])
    for tab in [ann.open_tab("/reports/{number}"), lee.open_tab("/complaints/{number}")] {
      expect tab.texts(css(".timeline p")) == [
        "It still wasn't owed.",
        "It went from not owed to owed $7.00.",
        "The amount owed went from $7.00 to $3.50.",
        "The amount owed stayed at $3.50.",
      ]
    }
  })
}

// ## Who is mailed

test "a corrected offer mails the shopper who is waiting, and nobody else"
    with scenarios, test_tabs {
  play(() => {
    (lee, ann, bo, cy) = (lead_with_save20(), joined("ann"), joined("bo"), joined("cy"))
    for shopper in [ann, bo, cy] { _ = report(shopper, 50) }
    decide(lee, 1002, :grant)
    cy.send(Server.reports.withdraw(1003))
    wait(10s)

    since = checkpoint()
    revise_advert(lee, :correction_of(none), save20(), save20(percent: 10))
    expect answer(ann, 1001) == "owed 5.00, minimum 40.00"
    expect ann.open_tab("/reports/1001").is_visible("The amount owed went from $10.00 to $5.00.")
    expect bo.send(Server.reports.one(1002)).amount_granted == 10
    wait(10s)

    var longer = save20(percent: 10)
    longer.terms.ends = day("2027-04-08")
    revise_advert(lee, :correction_of(none), save20(percent: 10), longer)
    expect news_for("bo", since).is_empty() and news_for("cy", since).is_empty()
    expect mails_to("ann", since) == [
      "You're now owed $5.00 for your SAVE20 discount.||The details are in report 1001:|https://app.example/reports/1001",
    ]
  })
}

test "a refusal that a correction reopens gets one mail, even if the server is then killed"
    with scenarios {
  is_killed = each(false, true)
  play(() => {
    (lee, ann, bo) = (lead_with_save20(), joined("ann"), joined("bo"))
    (anns, bos) = (report(ann, 35), report(bo, 25))
    decide(lee, anns, :refuse)
    wait(10s)

    since = checkpoint()
    revise_advert(lee, :correction_of(none), save20(), save20(minimum: 30))
    if is_killed {
      kill()
      start([])
      wait(1m)
    }

    expect ann.send(Server.reports.one(anns)).status is :waiting
    expect answer(ann, anns) == "owed 7.00, minimum 30.00"
    expect answer(bo, bos) == "not owed, minimum 30.00"
    expect news_for("ann", since) == ["You're now owed $7.00 for your SAVE20 discount."]
    expect news_for("bo", since).is_empty()
  })
}

test "a basket that becomes owed is mailed, even if its discount rounds to nothing" with scenarios {
  play(() => {
    (lee, ann) = (lead_with_save20(), joined("ann"))
    _ = report(ann, 0.01)
    since = checkpoint()
    revise_advert(lee, :change_from(day("2027-03-01")), save20(), save20(minimum: 0))
    expect news_for("ann", since) == ["You're now owed $0.00 for your SAVE20 discount."]
  })
}

// ## Races

test "a report that races a correction of the advert ends up owed" with scenarios {
  set_time_limit(5m)
  play(() => {
    (lee, ann) = (lead_with_save20(), joined("ann"))
    simulate(only: [], () => {
      (number, _) = tasks.all(
        () => report(ann, 35),
        () => revise_advert(lee, :correction_of(none), save20(), save20(minimum: 30)),
      )
      expect is_owed(ann, number)
    })
  })
}

test "a grant that races a correction is for the amount that was shown, or else isn't made"
    with scenarios {
  set_time_limit(5m)
  play(() => {
    (lee, ann, admin) = (lead_with_save20(), joined("ann"), signed_in("admin"))
    seen = Seen.of(admin.send(Server.cases.one(report(ann, 50))).standing)
    since = checkpoint()
    simulate(only: [], () => {
      (granting, _) = tasks.all(
        () => admin.post_call(Server.decisions.decide(seen, :grant, "")),
        () => revise_advert(lee, :correction_of(none), save20(), save20(percent: 10)),
      )
      outcome = (ann.send(Server.reports.one(1001)).amount_granted, news_for("ann", since))
      if granting.status() < 300 {
        expect outcome == (10, ["We've granted your SAVE20 discount."])
      } else {
        expect outcome == (0, ["You're now owed $5.00 for your SAVE20 discount."])
      }
    })
  })
}
