import tasks
import test_tabs { css }
import server/scenarios { TestClient, becomes_true, kill, start, wait }
import ../share/basket { Total }
import ./account { joined, signed_in }
import ./cases
import ./fixtures {
  Cast, add_promotion, answer, cast_with_save20, day, decide, lead_with_save20, report,
  revise_advert, revise_settings, save20, set_up,
}
import ./main { play }
import ./people { invited }
import ./reports

const owed = 1001
const not_owed = 1002

// Returns Ann, who has made those two complaints, Gus the agent and Lee the lead.
fn open_desk() -> (TestClient, TestClient, TestClient) {
  (lee, ann, (gus, _)) = (lead_with_save20(), joined("ann"), invited("gus", :agent))
  for total in [Total(45), 30] { _ = report(ann, total) }
  (ann, gus, lee)
}

test "a grant reaches the shopper, lasts through a restart and is final" with scenarios {
  play(() => {
    (ann, gus, lee) = open_desk()
    decide(gus, owed, :grant, message: "Sorry about that.")
    kill()
    start([])
    shown = ann.send(Server.reports.one(owed))
    expect shown.status is :granted and shown.amount_granted == 9
    expect shown.updates.map(update => update.message) == ["Sorry about that."]
    for decision in Decision.all {
      expect decide(lee, owed, decision) fails e
        and e.message == "This has been granted, which is final."
    }

    expect ann.send(Server.reports.withdraw(owed)) fails e
      and e.message == "This report has already been granted."
  })
}

test "refusing what's owed takes a lead and a reason, and it stays marked as owed" with scenarios {
  play(() => {
    (ann, gus, lee) = open_desk()
    expect decide(gus, owed, :refuse, message: "No.") fails e
      and e.message == "Only a lead can refuse a discount that's owed."
    expect decide(lee, owed, :refuse, message: " ") fails e
      and e.message.starts_with("Tell the shopper why")
    decide(lee, owed, :refuse, message: "This was refunded by phone.")
    shown = ann.send(Server.reports.one(owed))
    expect shown.status is :refused and shown.is_owed and shown.amount_granted == 0
  })
}

test "a lead reopens a refusal, which can then be granted as goodwill" with scenarios {
  play(() => {
    (ann, gus, lee) = open_desk()
    before_refusal = Seen.of(gus.send(Server.cases.one(not_owed)).standing)
    decide(gus, not_owed, :refuse)
    expect decide(gus, not_owed, :reopen) fails e
      and e.message == "Only a lead can reopen a refusal."
    decide(lee, not_owed, :reopen)
    expect gus.send(Server.decisions.decide(before_refusal, :refuse, "")) fails e
      and e.message.starts_with("This complaint has changed")

    decide(gus, not_owed, :grant)
    shown = ann.send(Server.reports.one(not_owed))
    expect shown.amount_granted == 6 and not shown.is_owed
  })
}

test "nobody decides their own complaint, and a shopper decides none" with scenarios {
  play(() => {
    (ann, gus, lee) = open_desk()
    own = report(lee, 45)
    expect decide(lee, own, :grant) fails e and e.message.starts_with("This is your own complaint")
    seen = Seen.of(gus.send(Server.cases.one(own)).standing)
    expect ann.send(Server.decisions.decide(seen, :grant, "")) fails e and e.kind is :forbidden
    decide(signed_in("admin"), own, :grant)
  })
}

test "a withdrawn complaint can't be granted, and its basket can be reported again" with scenarios {
  play(() => {
    (ann, gus, _) = open_desk()
    seen = Seen.of(gus.send(Server.cases.one(owed)).standing)
    expect gus.send(Server.reports.withdraw(owed)) fails e and e.kind is :not_found
    ann.send(Server.reports.withdraw(owed))
    expect gus.send(Server.decisions.decide(seen, :grant, "")) fails e
      and e.message == "The shopper has just withdrawn this."
    expect report(ann, 45) == 1003
  })
}

test "of a grant, a refusal and a withdrawal at once, just one happens" with scenarios {
  set_time_limit(5m)
  play(() => {
    (ann, gus, lee) = open_desk()
    seen = Seen.of(gus.send(Server.cases.one(not_owed)).standing)
    simulate(only: [], () => {
      (granting, refusing, withdrawing) = tasks.all(
        () => gus.post_call(Server.decisions.decide(seen, :grant, "")),
        () => lee.post_call(Server.decisions.decide(seen, :refuse, "")),
        () => ann.post_call(Server.reports.withdraw(not_owed)),
      )
      has_worked = [granting, refusing, withdrawing].map(reply => reply.status() < 300)
      shown = ann.send(Server.reports.one(not_owed))
      expect has_worked == [Status.granted, :refused, :withdrawn].map(it => it == shown.status)
      expect shown.updates.size == 1
    })
  })
}

// ## Decisions that need a lead

const too_large = "Only a lead can grant more than $100.00."

const by_author =
  "This shopper has written the promotion's advert, so only another lead can grant or refuse this."

test "only a lead grants more than 100 dollars, whether it's owed or not" with scenarios {
  play(() => {
    (lee, ann, (gus, _)) = (lead_with_save20(), joined("ann"), invited("gus", :agent))
    decide(gus, report(ann, 500.02), :grant)
    large = report(ann, 500.03)
    expect decide(gus, large, :grant) fails e and e.message == too_large
    decide(lee, large, :grant)

    invented = report(ann, 1_000_000, of: [:electronics])
    expect decide(gus, invented, :grant) fails e and e.message == too_large
    decide(gus, invented, :refuse)
    expect ann.send(Server.reports.mine()).map(it => "{it.status.name} {it.amount_granted}")
      == ["refused 0.00", "granted 100.01", "granted 100.00"]
  })
}

test "only another lead decides for someone who has corrected the advert" with scenarios {
  (reports_first, decision) = (each(true, false), each(Decision.grant, Decision.refuse))
  play(() => {
    (lee, (gus, _)) = (lead_with_save20(), invited("gus", :agent))
    var free = save20(percent: 100)
    free.terms.excluded = []
    if reports_first { _ = report(lee, 60, of: [:electronics]) }
    revise_advert(lee, :correction_of(none), save20(), free)
    if not reports_first { _ = report(lee, 60, of: [:electronics]) }
    revise_advert(lee, :correction_of(none), free, save20())
    expect answer(lee, 1001) == "owed 60.00, minimum 40.00"

    expect decide(lee, 1001, decision, message: "Sorry.") fails e
      and e.message.starts_with("This is your own complaint")
    expect decide(gus, 1001, decision, message: "Sorry.") fails e and e.message == by_author
    decide(signed_in("admin"), 1001, decision, message: "Sorry.")
  })
}

test "recording or scheduling the advert counts too, even if it leaves the complaint alone"
    with scenarios {
  decision = each(Decision.grant, Decision.refuse)
  play(() => {
    (lee, admin, (gus, _)) = (lead_with_save20(), signed_in("admin"), invited("gus", :agent))
    expect decide(gus, report(admin, 30), decision) fails e and e.message == by_author

    seen = Seen.of(gus.send(Server.cases.one(report(lee, 30))).standing)
    revise_advert(lee, :change_from(day("2027-03-20")), save20(), save20(percent: 25))
    expect gus.send(Server.decisions.decide(seen, decision, "")) fails e and e.message == by_author
  })
}

test "an agent decides for a lead who only wrote the settings, or another promotion's advert"
    with scenarios {
  play(() => {
    (lee, (gus, _)) = (lead_with_save20(), invited("gus", :agent))
    revise_settings(lee, :correction_of(none), set_up(), set_up(minimum: 40))
    add_promotion(lee, "AUTUMN")
    decide(gus, report(lee, 60, of: [:electronics]), :refuse)
    decide(gus, report(lee, 45), :grant)

    // The grant stands once he has written this advert too.
    revise_advert(lee, :correction_of(none), save20(), save20(percent: 50))
    expect lee.send(Server.reports.one(1002)).amount_granted == 9
  })
}

// ## Through the page

test "an agent is told why a complaint needs a lead, and its shopper isn't"
    with scenarios, test_tabs {
  play(() => {
    (_, ann, (gus, _)) = (lead_with_save20(), joined("ann"), invited("gus", :agent))
    desk = gus.open_tab("/complaints/{report(ann, 500.03)}")
    expect desk.is_visible(too_large) and desk.count(css(".decision button")) == 0
    expect not ann.open_tab("/reports/1001").screen().contains("lead")

    desk.visit("/complaints/{report(ann, 1_000_000, of: [:electronics])}")
    expect desk.is_visible(too_large) and desk.texts(css(".decision button")) == ["Refuse"]
    desk.visit("/complaints/{report(signed_in("admin"), 30)}")
    expect desk.is_visible(by_author) and desk.count(css(".decision button")) == 0
  })
}

test "an agent grants in one press, and the shopper's open page follows" with scenarios, test_tabs {
  play(() => {
    (ann, gus, _) = open_desk()
    (anns, desk) = (ann.open_tab("/reports/1001"), gus.open_tab("/complaints/1001"))
    expect desk.texts(css(".decision button")) == ["Grant $9.00"]
    expect desk.is_visible("Only a lead can refuse a discount that's owed.")
    desk.type("Message to the shopper", "It's on its way.")
    desk.click("Grant $9.00")
    expect desk.texts(css(".timeline strong")) == ["ann reported it", "gus granted it"]
    expect desk.count(css(".decision button")) == 0

    expect becomes_true(10s, () => anns.is_visible("We granted you $9.00"))
    expect anns.is_visible("It's on its way.") and not anns.screen().contains("gus")
    expect anns.is_visible("We've granted $9.00.") and not anns.is_visible("Withdraw report")
    anns.click("Your reports")
    expect anns.texts(css(".reports .status")) == ["Waiting", "Granted $9.00"]
    expect anns.texts(css(".reports .badge")) == ["Terms not met", "Owed $9.00"]
  })
}

test "a decision against the finding is asked about first" with scenarios, test_tabs {
  play(() => {
    (ann, _, lee) = open_desk()
    desk = lee.open_tab("/complaints/1002")
    desk.click("Grant $6.00")
    desk.click("Cancel")
    expect ann.send(Server.reports.one(not_owed)).status is :waiting

    desk.visit("/complaints/1001")
    desk.click("Refuse")
    desk.click("Yes, refuse")
    expect desk.is_visible("Tell the shopper why a discount that they're owed is refused.")
    desk.type("Message to the shopper", "We can't find this order.")
    desk.click("Refuse")
    desk.click("Yes, refuse")
    expect desk.is_visible("Owed the discount: $9.00")
      and desk.value("Message to the shopper") == ""
    desk.click("Reopen")
    expect desk.texts(css(".decision .status")) == ["Waiting"]
  })
}

test "after a correction, what's owed keeps its offer, and goodwill takes the new one"
    with scenarios, test_tabs {
  play(() => {
    Cast { lee, gus, ann, bo, .. } = cast_with_save20()
    expect report(ann, 30) == 1001 and report(bo, 45) == 1002
    revise_advert(lee, :correction_of(none), save20(), save20(percent: 10, minimum: 48))
    desk = gus.open_tab("/complaints/1002")
    expect desk.has_text(css(".case .alert"), "The advert has been revised since")
    expect desk.texts(css(".decision button")) == ["Grant $9.00"]

    desk.visit("/complaints/1001")
    desk.click("Grant $3.00")
    expect desk.screen().contains("so this is goodwill")
    desk.click("Yes, grant")
    anns = ann.open_tab("/reports/1001")
    for text in ["Your basket missed 1 condition", "We granted you $3.00", "Payment is to come."] {
      expect anns.is_visible(text)
    }
  })
}

test "an agent whose screen is out of date is told what happened" with scenarios, test_tabs {
  play(() => {
    (ann, gus, lee) = open_desk()
    desk = gus.open_tab("/complaints/1002")
    desk.set_network(:late_request(5s))
    desk.click("Refuse")
    decide(lee, not_owed, :grant)
    desk.set_network(:ok)
    expect becomes_true(20s, () => desk.screen().contains("Someone else has just granted this."))
    wait(10s)  // The late refusal has arrived by now.
    expect ann.send(Server.reports.one(not_owed)).status is :granted
  })
}
