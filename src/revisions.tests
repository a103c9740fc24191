import tasks
import server/scenarios { kill, start }
import ./account { joined }
import ./cases
import ./fixtures {
  day, lead_with_save20, report, revise_advert, revise_settings, save20, set_up, toys,
}
import ./main { play }
import ./mismatches
import ./people { invited }
import ./promotions
import ./reports

test "fixing the settings leaves an earlier finding alone, even if it's backdated" with scenarios {
  revision = each(Revision.change_from(day("2027-02-11")), Revision.correction_of(none))
  play(() => {
    (lee, ann) = (lead_with_save20(), joined("ann"))
    number = report(ann, 45, on: "2027-02-25")
    (case, explanation) = (lee.send(Server.cases.one(number)), ann.send(Server.reports.one(number)))
    revise_settings(lee, revision, set_up(), set_up(minimum: 40))
    kill()
    start([])
    expect case.finding.verdict is :wrong_settings
    expect lee.send(Server.cases.one(number)) == case
    expect ann.send(Server.reports.one(number)) == explanation
  })
}

test "a complaint that comes after a fix is checked against the settings of its date"
    with scenarios {
  play(() => {
    (lee, ann) = (lead_with_save20(), joined("ann"))
    revise_settings(lee, :change_from(day("2027-02-26")), set_up(), set_up(minimum: 40))
    verdicts = ["2027-02-25", "2027-02-26", "2027-02-27"].map(date => {
      number = report(ann, 45, on: date)
      lee.send(Server.cases.one(number)).finding.verdict.name
    })

    expect verdicts == ["wrong_settings", "wrong_settings", "unexplained"]
  })
}

test "settings that were broken and mended within a day are blamed for that day" with scenarios {
  play(() => {
    (right, wrong) = (save20().terms, set_up(also_excluding: :shoes))
    (lee, ann) = (lead_with_save20(settings: right), joined("ann"))
    revise_settings(lee, :change_from(day("2027-03-01")), right, wrong)
    revise_settings(lee, :change_from(day("2027-03-01")), wrong, right)

    number = report(ann, 45)
    expect lee.send(Server.cases.one(number)).finding.verdict is :wrong_settings
    expect lee.send(Server.mismatches.ranking()).ranked.map(it => it.condition.id()) == ["minimum"]
  })
}

test "an earlier basket keeps the offer and the settings of its date" with scenarios {
  play(() => {
    (lee, ann, since) = (lead_with_save20(), joined("ann"), day("2027-02-27"))
    number = report(ann, 45, on: "2027-02-25")
    revise_advert(lee, :change_from(since), save20(), save20(percent: 50))
    revise_settings(lee, :change_from(since), set_up(), set_up(minimum: 40))
    case = lee.send(Server.cases.one(number))
    expect case.offer == :percent_off(20) and case.standing.discount == 9 and case.events.is_empty()
    tried = lee.send(Server.promotions.try_basket("SAVE20", toys(45, on: "2027-02-25")))
    expect tried.settings.minimum == 50
  })
}

test "a revision that makes no sense, or isn't a lead's, is refused in words" with scenarios {
  play(() => {
    (lee, (gus, _)) = (lead_with_save20(), invited("gus", :agent))
    (was, now) = (set_up(), set_up(minimum: 40))
    expect revise_settings(gus, :correction_of(none), was, now) fails e
      and e.message == "Only a lead can do that."
    expect revise_advert(gus, :correction_of(none), save20(), save20(minimum: 1)) fails e
      and e.kind is :forbidden
    expect revise_settings(lee, :change_from(day("2027-03-02")), was, now) fails e
      and e.message.starts_with("That date hasn't come yet.")
    expect revise_settings(lee, :correction_of(day("2027-02-20")), was, now) fails e
      and e.message == "No version begins on that date."
    expect revise_advert(lee, :correction_of(none), save20(), save20()) fails e
      and e.message == "That's the same as what's already recorded."

    revise_advert(lee, :correction_of(none), save20(), save20(minimum: 30))
    expect revise_advert(lee, :correction_of(none), save20(), save20(minimum: 20)) fails _
    expect lee.send(Server.promotions.one("SAVE20")).advert.terms.minimum == 30
  })
}
