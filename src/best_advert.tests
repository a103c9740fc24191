import test_tabs { css }
import server/scenarios { checkpoint, kill, start, wait }
import ./account { joined, signed_in }
import ./cases
import ./fixtures {
  answer, day, is_owed, lead_with_save20, mails_to, report, revise_advert, save20, toys,
}
import ./main { play }
import ./promotions

test "a basket is judged by the advert that was in force on its date" with scenarios {
  play(() => {
    (lee, ann) = (lead_with_save20(), joined("ann"))
    revise_advert(lee, :change_from(day("2027-02-20")), save20(), save20(minimum: 60))
    revise_advert(lee, :change_from(day("2027-03-10")), save20(minimum: 60), save20(minimum: 10))
    expect is_owed(ann, report(ann, 45, on: "2027-02-19"))
      and is_owed(ann, report(ann, 45, on: "2027-02-20"))
    expect not is_owed(ann, report(ann, 45, on: "2027-02-21")) and not is_owed(ann, report(ann, 45))
    expect lee.send(Server.promotions.one("SAVE20")).advert.terms.minimum == 60
  })
}

test "a basket that met the morning's advert is owed, whenever it's reported" with scenarios {
  play(() => {
    (lee, ann, bo) = (lead_with_save20(), joined("ann"), joined("bo"))
    since = checkpoint()
    anns = report(ann, 45)
    revise_advert(lee, :change_from(day("2027-03-01")), save20(), save20(minimum: 50))
    expect answer(ann, anns) == "owed 9.00, minimum 40.00"
    expect answer(bo, report(bo, 45)) == "owed 9.00, minimum 40.00"
    expect answer(bo, report(bo, 39.99)) == "not owed, minimum 50.00"

    wait(24h)
    expect answer(bo, report(bo, 45, on: "2027-03-02")) == "not owed, minimum 50.00"
    expect mails_to("ann", since).is_empty() and mails_to("bo", since).is_empty()
  })
}

test "an advert that was scheduled takes over at midnight, even if it's corrected later"
    with scenarios {
  play(() => {
    (lee, bo, since) = (lead_with_save20(), joined("bo"), day("2027-03-02"))
    revise_advert(lee, :change_from(since), save20(), save20(minimum: 50))
    wait(24h)
    number = report(bo, 45, on: "2027-03-02")
    expect answer(bo, number) == "not owed, minimum 50.00"
    expect answer(bo, report(bo, 45, on: "2027-03-01")) == "owed 9.00, minimum 40.00"

    revise_advert(lee, :correction_of(since), save20(minimum: 50), save20(minimum: 55))
    expect answer(bo, number) == "not owed, minimum 55.00"
  })
}

test "an advert that was scheduled takes over, even if the promotion has ended meanwhile"
    with scenarios {
  play(() => {
    (lee, _) = (lead_with_save20(), joined("ann"))
    revise_advert(lee, :change_from(day("2027-03-20")), save20(), save20(percent: 50))
    var shortened = save20()
    shortened.terms.ends = day("2027-03-10")
    revise_advert(lee, :change_from(day("2027-03-01")), save20(), shortened)

    wait(20 * 24h)
    ann = signed_in("ann")
    expect [10, 19, 20].map(date => answer(ann, report(ann, 45, on: "2027-03-{date}")))
      == ["owed 9.00, minimum 40.00", "not owed, minimum 40.00", "owed 22.50, minimum 40.00"]
  })
}

test "a basket takes the largest discount of its day, but not one that was corrected"
    with scenarios, test_tabs {
  play(() => {
    (lee, ann, today) = (lead_with_save20(), joined("ann"), day("2027-03-01"))
    revise_advert(lee, :change_from(today), save20(), save20(percent: 10))
    revise_advert(lee, :change_from(today), save20(percent: 10), save20(percent: 30, minimum: 60))
    revise_advert(
      lee,
      :correction_of(today),
      save20(percent: 30, minimum: 60),
      save20(percent: 25, minimum: 60),
    )
    kill()
    start([])
    expect answer(ann, report(ann, 50)) == "owed 10.00, minimum 40.00"
    expect answer(ann, report(ann, 60)) == "owed 15.00, minimum 60.00"
    expect lee.open_tab("/promotions/SAVE20").texts(css(".advert-record .badge"))
      == ["In force", "Corrected", "Changed again that day"]
  })
}

test "of two adverts that give as much it's the later, even if the earlier was corrected since"
    with scenarios {
  play(() => {
    (lee, ann) = (lead_with_save20(), joined("ann"))
    revise_advert(lee, :change_from(day("2027-03-01")), save20(), save20(minimum: 50))
    revise_advert(lee, :correction_of(none), save20(), save20(minimum: 30))
    expect answer(ann, report(ann, 60)) == "owed 12.00, minimum 50.00"
    expect answer(ann, report(ann, 35)) == "owed 7.00, minimum 30.00"
  })
}

test "the team sees the morning's advert too, and isn't told that it's out of date" with scenarios {
  play(() => {
    lee = lead_with_save20()
    revise_advert(lee, :change_from(day("2027-03-01")), save20(), save20(minimum: 50))
    case = lee.send(Server.cases.one(report(joined("ann"), 45)))
    expect case.finding.verdict is :wrong_settings and not case.is_advert_outdated
    expect lee.send(Server.promotions.try_basket("SAVE20", toys(45))) == case.finding
  })
}
