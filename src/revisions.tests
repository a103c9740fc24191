import tasks
import test_tabs { BrowserTab, css }
import server/scenarios { checkpoint, kill, start, wait }
import ../share/terms { Terms }
import ./account { joined, signed_in }
import ./cases
import ./fixtures {
  answer, day, decide, is_owed, lead_with_save20, mails_to, report, revise_advert, revise_settings,
  save20, set_up, table_rows, toys,
}
import ./main { play }
import ./mismatches
import ./people { invited }
import ./promotions
import ./reports
import ./versions

test "fixing the settings leaves an earlier finding alone, even if it's backdated" with scenarios {
  revision = each(Revision.change_from(day("2027-02-11")), Revision.correction_of(none))
  play(() => {
    (lee, ann) = (lead_with_save20(), joined("ann"))
    number = report(ann, 45, on: "2027-02-25")
    (case, explanation) = (lee.send(Server.cases.one(number)), ann.send(Server.reports.one(number)))
    revise_settings(lee, revision, set_up(), set_up(minimum: 40))
    kill()
    start([])
    expect case.finding.verdict is :wrong_settings
    expect lee.send(Server.cases.one(number)) == case
    expect ann.send(Server.reports.one(number)) == explanation
  })
}

test "a complaint that comes after a fix is checked against the settings of its date"
    with scenarios {
  play(() => {
    (lee, ann) = (lead_with_save20(), joined("ann"))
    revise_settings(lee, :change_from(day("2027-02-26")), set_up(), set_up(minimum: 40))
    verdicts = ["2027-02-25", "2027-02-26", "2027-02-27"].map(date => {
      number = report(ann, 45, on: date)
      lee.send(Server.cases.one(number)).finding.verdict.name
    })

    expect verdicts == ["wrong_settings", "wrong_settings", "unexplained"]
  })
}

test "settings that were broken and mended within a day are blamed for that day" with scenarios {
  play(() => {
    (right, wrong) = (save20().terms, set_up(also_excluding: :shoes))
    (lee, ann) = (lead_with_save20(settings: right), joined("ann"))
    revise_settings(lee, :change_from(day("2027-03-01")), right, wrong)
    revise_settings(lee, :change_from(day("2027-03-01")), wrong, right)

    number = report(ann, 45)
    expect lee.send(Server.cases.one(number)).finding.verdict is :wrong_settings
    expect lee.send(Server.mismatches.ranking()).ranked.map(it => it.condition.id()) == ["minimum"]
  })
}

test "a basket is judged by the advert that was in force on its date" with scenarios {
  play(() => {
    (lee, ann) = (lead_with_save20(), joined("ann"))
    revise_advert(lee, :change_from(day("2027-02-20")), save20(), save20(minimum: 60))
    revise_advert(lee, :change_from(day("2027-03-10")), save20(minimum: 60), save20(minimum: 10))
    expect is_owed(ann, report(ann, 45, on: "2027-02-19"))
      and is_owed(ann, report(ann, 45, on: "2027-02-20"))
    expect not is_owed(ann, report(ann, 45, on: "2027-02-21")) and not is_owed(ann, report(ann, 45))
    expect lee.send(Server.promotions.one("SAVE20")).advert.terms.minimum == 60
  })
}

test "a basket that met the morning's advert is owed, whenever it's reported" with scenarios {
  play(() => {
    (lee, ann, bo) = (lead_with_save20(), joined("ann"), joined("bo"))
    since = checkpoint()
    anns = report(ann, 45)
    revise_advert(lee, :change_from(day("2027-03-01")), save20(), save20(minimum: 50))
    expect answer(ann, anns) == "owed 9.00, minimum 40.00"
    expect answer(bo, report(bo, 45)) == "owed 9.00, minimum 40.00"
    expect answer(bo, report(bo, 39.99)) == "not owed, minimum 50.00"

    wait(24h)
    expect answer(bo, report(bo, 45, on: "2027-03-02")) == "not owed, minimum 50.00"
    expect mails_to("ann", since).is_empty() and mails_to("bo", since).is_empty()
  })
}

test "an earlier basket keeps the offer and the settings of its date" with scenarios {
  play(() => {
    (lee, ann, since) = (lead_with_save20(), joined("ann"), day("2027-02-27"))
    number = report(ann, 45, on: "2027-02-25")
    revise_advert(lee, :change_from(since), save20(), save20(percent: 50))
    revise_settings(lee, :change_from(since), set_up(), set_up(minimum: 40))
    case = lee.send(Server.cases.one(number))
    expect case.offer == :percent_off(20) and case.standing.discount == 9 and case.events.is_empty()
    tried = lee.send(Server.promotions.try_basket("SAVE20", toys(45, on: "2027-02-25")))
    expect tried.settings.minimum == 50
  })
}

test "correcting the advert makes a complaint owed, and reopens its refusal" with scenarios {
  play(() => {
    (lee, ann) = (lead_with_save20(), joined("ann"))
    expect not is_owed(ann, report(ann, 35, on: "2027-02-25"))
      and not is_owed(ann, report(ann, 20, on: "2027-02-25"))
    for number in [1001, 1002] { decide(lee, number, :refuse) }
    revise_advert(lee, :correction_of(none), save20(), save20(minimum: 30))
    shown = ann.send(Server.reports.mine())
    expect shown.map(it => (it.number, it.is_owed, it.status.name))
      == [(1002, false, "refused"), (1001, true, "waiting")]
    expect shown.all(it => it.advert.terms.minimum == 30)
    expect lee.send(Server.cases.one(1001)).events.map(it => "{it.author} {it.step.name}")
      == ["lee refused", "lee rechecked", "lee reopened"]
  })
}

test "a lead's correction reopens their own refusal, but someone else has to decide it"
    with scenarios {
  play(() => {
    (lee, (mo, _)) = (lead_with_save20(), invited("mo", :lead))
    expect not is_owed(lee, report(lee, 35, on: "2027-02-25"))
    decide(mo, 1001, :refuse)
    expect decide(lee, 1001, :reopen) fails e
      and e.message.starts_with("This is your own complaint")
    revise_advert(lee, :correction_of(none), save20(), save20(minimum: 38))
    expect lee.send(Server.reports.one(1001)).status is :refused

    revise_advert(lee, :correction_of(none), save20(minimum: 38), save20(minimum: 30))
    expect lee.send(Server.reports.one(1001)).status is :waiting
    expect decide(lee, 1001, :grant) fails e and e.message.starts_with("This is your own complaint")
    decide(mo, 1001, :grant)
  })
}

test "correcting the advert doesn't take back what's owed, or undo a lead's refusal"
    with scenarios {
  play(() => {
    (lee, ann) = (lead_with_save20(), joined("ann"))
    expect is_owed(ann, report(ann, 45, on: "2027-02-25"))
      and is_owed(ann, report(ann, 90, on: "2027-02-25"))
    decide(lee, 1002, :refuse, message: "We can't find this order.")
    revise_advert(lee, :correction_of(none), save20(), save20(minimum: 60))
    expect ann.send(Server.reports.mine()).map(it => (it.is_owed, it.status.name))
      == [(true, "refused"), (true, "waiting")]
    expect [1001, 1002].map(it => lee.send(Server.cases.one(it)).is_advert_outdated)
      == [true, false]
  })
}

test "a revision that makes no sense, or isn't a lead's, is refused in words" with scenarios {
  play(() => {
    (lee, (gus, _)) = (lead_with_save20(), invited("gus", :agent))
    (was, now) = (set_up(), set_up(minimum: 40))
    expect revise_settings(gus, :correction_of(none), was, now) fails e
      and e.message == "Only a lead can do that."
    expect revise_advert(gus, :correction_of(none), save20(), save20(minimum: 1)) fails e
      and e.kind is :forbidden
    expect revise_settings(lee, :change_from(day("2027-03-02")), was, now) fails e
      and e.message.starts_with("That date hasn't come yet.")
    expect revise_settings(lee, :correction_of(day("2027-02-20")), was, now) fails e
      and e.message == "No version begins on that date."
    expect revise_advert(lee, :correction_of(none), save20(), save20()) fails e
      and e.message == "That's the same as what's already recorded."

    revise_advert(lee, :correction_of(none), save20(), save20(minimum: 30))
    expect revise_advert(lee, :correction_of(none), save20(), save20(minimum: 20)) fails _
    expect lee.send(Server.promotions.one("SAVE20")).advert.terms.minimum == 30
  })
}

test "a report that races a correction of the advert ends up owed" with scenarios {
  set_time_limit(5m)
  play(() => {
    (lee, ann) = (lead_with_save20(), joined("ann"))
    simulate(only: [], () => {
      (number, _) = tasks.all(
        () => report(ann, 35),
        () => revise_advert(lee, :correction_of(none), save20(), save20(minimum: 30)),
      )
      expect is_owed(ann, number)
    })
  })
}

// ## Through the page

test "a lead fixes the settings, and the old ones stay on record" with scenarios, test_tabs {
  play(() => {
    tab = lead_with_save20(settings: set_up(also_excluding: :shoes)).open_tab("/promotions/save20")
    expect tab.count(css(".comparison .badge")) == 2
    tab.click("Record new settings")
    tab.type("In force from", "2027-03-02")
    tab.click("Copy from the advert")
    tab.click("Save settings")
    expect tab.has_text(css("dialog.revision"), "That date hasn't come yet.")
    tab.type("In force from", "2027-02-28")
    tab.click("Save settings")
    expect tab.count(css("dialog.revision")) == 0 and tab.count(css(".comparison .badge")) == 0
    expect tab.texts(css(".settings-record :is(strong, .badge, p)")) == [
      "From Feb 28, 2027",
      "In force",
      "Feb 1, 2027 to Apr 1, 2027 · Spend $40.00 · Excludes electronics",
      "From the beginning",
      "Feb 1, 2027 to Apr 1, 2027 · Spend $50.00 · Excludes shoes, electronics",
    ]
  })
}

test "settings that were changed again the same day aren't listed as a mistake"
    with scenarios, test_tabs {
  play(() => {
    tab = lead_with_save20().open_tab("/promotions/SAVE20")
    for (button, minimum) in [
      ("Record new settings", "60"),
      ("Record new settings", "4"),
      ("Correct settings: From Mar 1, 2027", "40"),
    ] {
      tab.click(button)
      tab.type("Set up minimum spend", minimum)
      tab.click("Save settings")
    }

    expect tab.texts(css(".settings-record .badge"))
      == ["In force", "Corrected", "Changed again that day"]
  })
}

test "a lead schedules a new advert, and then corrects the first" with scenarios, test_tabs {
  play(() => {
    tab = lead_with_save20().open_tab("/promotions/SAVE20")
    tab.click("Record a new advert")
    tab.type("In force from", "2027-03-10")
    tab.type("Percent off", "25")
    tab.click("Save advert")
    tab.click("Correct advert: From the beginning")
    expect tab.value("Percent off") == "20"
    tab.type("Advertised minimum spend", "35")
    tab.click("Save advert")
    expect tab.texts(css(".advert-record .badge")) == ["Scheduled", "In force", "Corrected"]
    expect table_rows(tab)[2] == "Minimum spend | $35.00 | $50.00 | Stricter than advertised"
    tab.click("Correct advert: From the beginning")
    expect tab.value("Advertised minimum spend") == "35.00"
  })
}

test "a change to today's advert doesn't bring a scheduled one forward" with scenarios, test_tabs {
  play(() => {
    (lee, ann) = (lead_with_save20(), joined("ann"))
    revise_advert(lee, :change_from(day("2027-03-10")), save20(), save20(minimum: 10))
    expect not is_owed(ann, report(ann, 15))
    tab = lee.open_tab("/promotions/SAVE20")
    tab.click("Record a new advert")
    tab.click("Advertised to exclude Alcohol")
    tab.click("Save advert")
    shown = ann.send(Server.reports.one(1001))
    expect not shown.is_owed and shown.advert.terms.excluded.has(:alcohol)
  })
}

test "an agent sees both records, and no way to revise them" with scenarios, test_tabs {
  play(() => {
    _ = lead_with_save20()
    tab = invited("gus", :agent).0.open_tab("/promotions/SAVE20")
    expect tab.count(css(".versions li")) == 2
      and tab.count(css(".advert-record button, .settings-record button")) == 0
  })
}

test "a lead's open form doesn't undo another lead's fix" with scenarios, test_tabs {
  play(() => {
    wrong = set_up(also_excluding: :shoes)
    (lee, (mo, _)) = (lead_with_save20(settings: wrong), invited("mo", :lead))
    tab = mo.open_tab("/promotions/SAVE20")
    tab.click("Record new settings")
    tab.type("Set up last day", "2027-03-25")
    revise_settings(lee, :change_from(day("2027-03-01")), wrong, save20().terms)
    wait(5s)
    tab.click("Save settings")  // This press is stopped, to show Lee's change.
    tab.click("Save settings")
    expect lee.send(Server.promotions.one("SAVE20")).settings
      == Terms { ..save20().terms, ends: day("2027-03-25") }
  })
}

test "nor does it undo another lead's change while an advert is scheduled"
    with scenarios, test_tabs {
  play(() => {
    (lee, (mo, _)) = (lead_with_save20(), invited("mo", :lead))
    revise_advert(lee, :change_from(day("2027-03-10")), save20(), save20(minimum: 10))
    (first, second) = (lee.open_tab("/promotions/SAVE20"), mo.open_tab("/promotions/SAVE20"))
    for tab in [first, second] { tab.click("Record a new advert") }
    first.type("Advertised last day", "2027-03-25")
    second.type("Percent off", "25")
    first.click("Save advert")
    wait(5s)
    second.click("Save advert")  // This press is stopped, to show Lee's change.
    expect second.count(css("dialog.revision")) == 1
    expect second.value("Advertised last day") == "2027-03-25"
    second.click("Save advert")
    expect lee.send(Server.promotions.one("SAVE20")).advert == Advert {
      offer: :percent_off(25),
      terms: Terms { ..save20().terms, ends: day("2027-03-25") },
    }
  })
}

test "a new version begins from the terms of its own date, and keeps what's typed"
    with scenarios, test_tabs {
  (date, minimum) = each(("2027-02-19", "40.00"), ("2027-02-20", "30.00"), ("2027-03-10", "10.00"))
  types_first = each(false, true)
  play(() => {
    lee = lead_with_save20()
    revise_advert(lee, :change_from(day("2027-02-20")), save20(), save20(minimum: 30))
    revise_advert(lee, :change_from(day("2027-03-10")), save20(minimum: 30), save20(minimum: 10))
    tab = lee.open_tab("/promotions/SAVE20")
    tab.click("Record a new advert")
    if types_first { tab.type("Percent off", "25") }
    tab.type("In force from", date)
    if not types_first { tab.type("Percent off", "25") }
    expect tab.value("Advertised minimum spend") == minimum and tab.value("Percent off") == "25"
    tab.click("Save advert")

    // They're asked to look again if the date has changed the fields.
    is_asked = tab.screen().contains("Please check it and try again.")
    expect is_asked == (date != "2027-02-20")
    if is_asked { tab.click("Save advert") }
    saved = lee.send(Server.versions.of("SAVE20")).adverts.first_where(it => it.position == 3)
    expect saved is some(new)
      and new.since == day(date)
      and new.value.offer == :percent_off(25)
      and "{new.value.terms.minimum}" == minimum
  })
}

// ## What a lead has entered, when the date changes

// SAVE20 is 50% off from February 20, and Lee is recording a new advert.
fn new_advert_after_a_rise() -> BrowserTab {
  lee = lead_with_save20()
  revise_advert(signed_in("admin"), :change_from(day("2027-02-20")), save20(), save20(percent: 50))
  tab = lee.open_tab("/promotions/SAVE20")
  tab.click("Record a new advert")
  tab
}

fn newest_advert(tab: BrowserTab) -> List<Text> {
  tab.texts(css(".advert-record li:first-child :is(strong, p)"))
}

fn from_march_15(percent: Int, minimum: Int) -> List<Text> {
  [
    "From Mar 15, 2027",
    "{percent}% off · Feb 1, 2027 to Apr 1, 2027 · Spend ${minimum}.00 · Excludes electronics",
  ]
}

test "what's typed stays, though the date passes a version that has the same value"
    with scenarios, test_tabs {
  types_first = each(true, false)
  play(() => {
    tab = new_advert_after_a_rise()
    dates = ["2027-02-10", "2027-03-15"]
    if not types_first {
      for date in dates { tab.type("In force from", date) }
    }

    tab.type("Percent off", "20")
    tab.type("Advertised minimum spend", "30")
    if types_first {
      for date in dates {
        tab.type("In force from", date)
        expect tab.value("Percent off") == "20" and tab.value("Advertised minimum spend") == "30"
      }
    }

    tab.click("Save advert")
    expect newest_advert(tab) == from_march_15(20, 30)
  })
}

test "what isn't typed follows the date" with scenarios, test_tabs {
  (field, typed, percent, minimum) =
    each(("Percent off", "20", 20, 40), ("Advertised minimum spend", "30", 50, 30))
  play(() => {
    tab = new_advert_after_a_rise()
    tab.type(field, typed)
    tab.type("In force from", "2027-02-10")
    expect tab.value("Percent off") == "20"
    tab.type("In force from", "2027-03-15")
    expect tab.value("Percent off") == "{percent}"
    tab.click("Save advert")
    expect newest_advert(tab) == from_march_15(percent, minimum)
  })
}

test "what's copied from the advert stays when the date changes" with scenarios, test_tabs {
  play(() => {
    (first, second) = (set_up(minimum: 40, also_excluding: :toys), set_up(also_excluding: :toys))
    lee = lead_with_save20(settings: first)
    revise_settings(signed_in("admin"), :change_from(day("2027-02-20")), first, second)
    tab = lee.open_tab("/promotions/SAVE20")
    tab.click("Record new settings")
    tab.click("Copy from the advert")
    for date in ["2027-02-15", "2027-02-25"] { tab.type("In force from", date) }
    tab.click("Save settings")
    expect tab.texts(css(".settings-record li:first-child :is(strong, p)"))
      == ["From Feb 25, 2027", "Feb 1, 2027 to Apr 1, 2027 · Spend $40.00 · Excludes electronics"]
  })
}

// On its way to February 25, the field reads February 1 and February 2.
test "what's typed stays while a date is typed key by key" with scenarios, test_tabs {
  play(() => {
    tab = new_advert_after_a_rise()
    tab.type("Percent off", "20")
    tab.type("Advertised minimum spend", "30")
    tab.focus("In force from")
    for key in "02252027".chars { tab.press("{key}") }
    expect tab.value("In force from") == "2027-02-25" and tab.value("Percent off") == "20"
    tab.click("Save advert")
    expect newest_advert(tab) == ["From Feb 25, 2027", from_march_15(20, 30)[1]]
  })
}

test "an entry that's blank or doesn't read stays too, and stops the save"
    with scenarios, test_tabs {
  typed = each("", "2o")
  play(() => {
    tab = new_advert_after_a_rise()
    tab.type("Percent off", typed)
    for date in ["2027-02-10", "2027-03-15"] { tab.type("In force from", date) }
    tab.click("Save advert")
    expect tab.value("Percent off") == typed and tab.count(css(".advert-record li")) == 2
  })
}

test "setting the date doesn't hide or undo another lead's change" with scenarios, test_tabs {
  play(() => {
    tab = new_advert_after_a_rise()
    tab.type("Percent off", "20")
    tab.type("In force from", "2027-02-10")
    (was, now) = (save20(percent: 50), save20(percent: 50, minimum: 35))
    revise_advert(signed_in("admin"), :change_from(day("2027-03-01")), was, now)
    wait(5s)
    tab.type("In force from", "2027-03-15")
    tab.click("Save advert")  // This press is stopped, to show the admin's change.
    expect tab.count(css("dialog.revision")) == 1
    tab.click("Save advert")
    expect newest_advert(tab) == from_march_15(20, 35)
  })
}
