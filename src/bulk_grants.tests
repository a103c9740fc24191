import tasks
import test_tabs { BrowserTab, css }
import extra/data_table { Query }
import server/scenarios { anonymous, checkpoint, kill, start, TestClient, wait }
import ../share/basket { Total }
import ./account { joined, signed_in }
import ./cases
import ./complaint { Status }
import ./fixtures {
  Cast, add_promotion, cast_with_save20, day, decide, draw_up, is_owed, lead_with_save20, lines_of,
  news_for, on_desk, report, revise_advert, revise_settings, save20, set_disabled, set_up,
  table_rows,
}
import ./main { play }
import ./payout_records
import ./people { id_of, invited }
import ./queue
import ./reports

// The settings exclude toys by mistake too. The minimum refused 1001 and 1002, and toys 1002 and
// 1003. 1004 isn't owed, and nothing explains 1005.
fn five_reports() -> Cast {
  cast = cast_with_save20(settings: set_up(also_excluding: :toys))
  _ = report(cast.ann, 45, of: [:books])
  _ = report(cast.bo, 46, of: [:toys])
  _ = report(cast.cy, 60, of: [:toys])
  _ = report(joined("di"), 30, of: [:books])
  _ = report(joined("ed"), 70, of: [:books])
  cast
}

const yesterday = "2027-02-28"

fn batch_for(agent: TestClient, condition: Condition = :minimum) -> Batch {
  agent.send(Server.bulk_grants.batch("SAVE20", condition))
}

// Each is like "1001 9.00".
fn covered(agent: TestClient, condition: Condition = :minimum) -> List<Text> {
  batch_for(agent, condition: condition).amounts.map((number, amount) => "{number} {amount}")
}

fn confirm(agent: TestClient, shown: Batch, message: Str = "") -> Granted {
  agent.send(Server.bulk_grants.grant(shown, message))
}

const granted_mail = "We've granted your SAVE20 discount."

fn waiting(agent: TestClient) -> List<Int> {
  agent.send(Server.queue.list(:waiting, Query {})).page.rows.map(row => row.number)
}

const for_minimum = "Grant all for SAVE20 Minimum spend"
const for_toys = "Grant all for SAVE20 Toys"

fn figures(tab: BrowserTab) -> Text { tab.texts(css("dialog .figures")).join("|") }
fn outcome(tab: BrowserTab) -> Text { tab.texts(css(".outcome")).join("|") }

// ## What a confirmation covers

test "a batch has just the waiting, owed complaints that its own setting refused" with scenarios {
  play(() => {
    Cast { lee, gus, ann, .. } = five_reports()

    // This has the same shopper and fault as 1001, but another code.
    add_promotion(lee, "AUTUMN", settings: set_up(also_excluding: :toys))
    _ = report(ann, 45, on: "2027-02-27", code: "AUTUMN")

    // The settings refuse these toys, but the basket misses the advert anyway.
    _ = report(ann, 30, on: yesterday, of: [:toys])
    expect covered(gus) == ["1001 9.00", "1002 9.20"]
    expect covered(gus, condition: :goods(:toys)) == ["1002 9.20", "1003 12.00"]
    expect covered(gus, condition: :last_day).is_empty()
    expect gus.send(Server.bulk_grants.batch("NONE", :minimum)) fails e and e.kind is :not_found
  })
}

test "a batch leaves out what that person couldn't grant by itself" with scenarios {
  play(() => {
    Cast { lee, gus, ann, bo, .. } = five_reports()
    totals: [Total] = [55, 65, 75, 500, 500.05]
    for i, shopper in [gus, lee, signed_in("admin"), ann, bo] {
      _ = report(shopper, totals[i], on: yesterday, of: [:toys])
    }

    // The admin wrote the advert. The limit of $100.00 is on each complaint, and not on the total.
    expect covered(gus, condition: :goods(:toys))[2..] == ["1007 13.00", "1009 100.00"]
    expect covered(lee, condition: :goods(:toys))[2..]
      == ["1006 11.00", "1008 15.00", "1009 100.00", "1010 100.01"]
  })
}

test "a complaint is passed over unless each other of that day is withdrawn, whatever its code"
    with scenarios {
  (status, total, code) = (each(Status.all), each(Total(30), 70), each("SAVE20", "AUTUMN"))
  play(() => {
    Cast { lee, ann, .. } = five_reports()
    add_promotion(lee, "AUTUMN", settings: set_up(also_excluding: :toys))
    other = report(ann, total, of: [:books], code: code)
    match status {
      :waiting => {}
      :granted => decide(lee, other, :grant)
      :refused => decide(lee, other, :refuse, message: "We can't find this order.")
      :withdrawn => ann.send(Server.reports.withdraw(other))
    }

    expect covered(lee)
      == if status is :withdrawn { ["1001 9.00", "1002 9.20"] } else { ["1002 9.20"] }
  })
}

test "a complaint is left if its shopper was refused for that day, but not if they withdrew"
    with scenarios, test_tabs {
  is_withdrawn = each(false, true)
  play(() => {
    Cast { lee, gus, ann, bo, .. } = cast_with_save20()
    first = report(ann, 45)
    if is_withdrawn {
      ann.send(Server.reports.withdraw(first))
    } else {
      decide(lee, first, :refuse, message: "No such order")
    }

    expect report(ann, 45.01) == 1002 and report(bo, 46) == 1003
    tab = gus.open_tab("/mismatches")
    tab.click(for_minimum)
    if is_withdrawn {
      expect figures(tab) == "This grants 2 complaints, for $18.20 in all."
      return
    }

    expect figures(tab) == "This grants 1 complaint, for $9.20 in all."
    expect tab.has_text(
      css("dialog"),
      "has another report with the same basket date that hasn't been withdrawn, if their account is disabled",
    )
    tab.click("Yes, grant $9.20")
    expect outcome(tab)
      == "Granted 1 complaint about SAVE20 Minimum spend, for $9.20 in all. 1 still waits."
    expect on_desk(gus, :due) == [1003]
    tab.visit("/complaints/1002")
    tab.click("Grant $9.00")
    expect on_desk(gus, :due) == [1002, 1003]
  })
}

test "one day's reports under several codes are all left" with scenarios, test_tabs {
  play(() => {
    Cast { lee, gus, ann, .. } = cast_with_save20()
    for code in ["HALF1", "HALF2", "HALF3"] {
      add_promotion(lee, code, advert: save20(percent: 50))
    }

    reported: [(Str, Total, Str)] = [
      ("HALF1", 45, "2027-03-01"),
      ("HALF2", 45, "2027-03-01"),
      ("HALF3", 45.01, "2027-03-01"),
      ("HALF1", 45, yesterday),
    ]
    for (code, total, date) in reported { _ = report(ann, total, on: date, code: code) }

    tab = gus.open_tab("/mismatches")
    expect table_rows(tab, within: ".ranked")[0]
      == "HALF1 Minimum spend | $40.00 | $50.00 | 2 | 2 | $45.00 | Too strict | Grant all"
    for is_one_granted in [false, true] {
      if is_one_granted { decide(gus, 1001, :grant) }
      wait(1m)
      offers = ["HALF1", "HALF2", "HALF3"].map(code => {
        tab.click("Grant all for {code} Minimum spend")
        offer = figures(tab)
        tab.click("Go back")
        offer
      })

      expect offers == [
        "This grants 1 complaint, for $22.50 in all.",
        "There's nothing to grant.",
        "There's nothing to grant.",
      ]
    }

    tab.click("Grant all for HALF1 Minimum spend")
    expect not is_owed(ann, report(ann, 30, on: yesterday))
    wait(1m)
    tab.click("Yes, grant $22.50")
    expect on_desk(gus, :due) == [1001] and figures(tab) == "There's nothing to grant."
  })
}

test "same-day reports are left waiting, and linked to" with scenarios, test_tabs {
  play(() => {
    Cast { gus, ann, bo, .. } = five_reports()
    expect report(ann, 45.01, of: [:books]) == 1006
      and report(bo, 48, on: yesterday, of: [:books]) == 1007
    tab = gus.open_tab("/mismatches")
    tab.click(for_minimum)
    tab.click("Yes, grant $18.80")
    expect on_desk(gus, :due) == [1002, 1007]
    expect outcome(tab)
      == "Granted 2 complaints about SAVE20 Minimum spend, for $18.80 in all. 2 still wait."
    expect tab.is_focused(css(".outcome"))
    tab.click("2 still wait")
    expect tab.texts(css("tbody .row-link")) == ["#1001", "#1006"]

    tab.back()
    tab.click(for_minimum)
    expect figures(tab) == "There's nothing to grant."
    expect tab.texts(css("dialog button")) == ["Go back"]
  })
}

test "a disabled account's complaint is left until it's enabled" with scenarios, test_tabs {
  play(() => {
    (Cast { gus, ann, bo, .. }, admin) = (cast_with_save20(), signed_in("admin"))
    expect report(ann, 45) == 1001 and report(bo, 46) == 1002
    tab = gus.open_tab("/mismatches")
    tab.click(for_minimum)
    set_disabled(admin, "bo", true)
    wait(1m)
    tab.click("Yes, grant $18.20")
    expect on_desk(gus, :due).is_empty() and tab.screen().contains("nothing was granted")
    expect figures(tab) == "This grants 1 complaint, for $9.00 in all."
    wait(1s)
    tab.click("Yes, grant $9.00")
    expect on_desk(gus, :due) == [1001]

    set_disabled(admin, "bo", false)
    wait(1m)
    tab.click(for_minimum)
    expect figures(tab) == "This grants 1 complaint, for $9.20 in all."
  })
}

test "a disabled account's complaint stays owed and ranked, and can be granted alone"
    with scenarios {
  play(() => {
    Cast { gus, bo, .. } = cast_with_save20()
    number = report(bo, 46)
    set_disabled(gus, "bo", true)
    expect covered(gus).is_empty() and waiting(gus) == [number]
    expect gus.send(Server.mismatches.ranking()).ranked.map(it => it.discounts) == [9.20]
    decide(gus, number, :grant)
    expect on_desk(gus, :due) == [number]
  })
}

// ## Confirming

test "a grant in a batch is just like one that's made alone, even across a crash" with scenarios {
  play(() => {
    Cast { gus, ann, .. } = five_reports()
    (alone, since) = (report(ann, 45, on: yesterday, of: [:books]), checkpoint())
    decide(gus, alone, :grant, message: "Sorry.")
    expect news_for("ann", since) == [granted_mail]
    expect confirm(gus, batch_for(gus), message: "Sorry.")
      == Granted { complaints: 2, total: 18.20, waiting: 0 }
    kill()
    start([])
    wait(1m)
    for number in [1001, alone] {
      case = gus.send(Server.cases.one(number))
      expect case.amount_granted == 9 and case.standing.status is :granted
      expect case.events.map(it => "{it.step.name} {it.author} {it.message}")
        == ["granted gus Sorry."]
      expect ann.send(Server.reports.one(number)).payment == :to_come
    }

    expect on_desk(gus, :due) == [1001, 1002, alone]
    expect news_for("ann", since) == [granted_mail, granted_mail]
      and news_for("bo", since) == [granted_mail]
  })
}

type Upset = granted | refused | withdrawn | same_day | owed_less | owed_more | no_longer_lead

test "nothing is granted if one that's covered no longer qualifies or is owed another amount"
    with scenarios {
  upset = each(Upset.all)
  play(() => {
    (Cast { lee, gus, bo, .. }, admin) = (five_reports(), signed_in("admin"))
    _ = report(admin, 41, on: yesterday)
    shown = batch_for(lee)
    match upset {
      :granted => decide(gus, 1002, :grant)
      :refused => decide(admin, 1002, :refuse, message: "We can't find this order.")
      :withdrawn => bo.send(Server.reports.withdraw(1002))
      :same_day => _ = report(bo, 99, of: [:books])
      :owed_less => revise_advert(admin, :correction_of(none), save20(), save20(percent: 10))
      :owed_more => revise_advert(admin, :correction_of(none), save20(), save20(percent: 30))
      :no_longer_lead => admin.send(Server.people.set_role(id_of(admin, "lee"), :agent))
    }

    wait(10s)
    since = checkpoint()
    expect confirm(signed_in("lee"), shown) fails e and e.code == "batch_changed"
    expect on_desk(gus, :due) == if upset is :granted { [1002] } else { [] }
    expect news_for("ann", since).is_empty()
  })
}

test "a complaint that's reopened after the confirmation opens is left, and stops nothing"
    with scenarios {
  play(() => {
    Cast { lee, gus, .. } = five_reports()
    decide(lee, 1001, :refuse, message: "We can't find this order.")
    shown = batch_for(gus)
    decide(lee, 1001, :reopen)
    expect confirm(gus, shown) == Granted { complaints: 1, total: 9.20, waiting: 1 }
    expect on_desk(gus, :due) == [1002]
  })
}

test "a made-up batch grants nothing" with scenarios {
  play(() => {
    Cast { gus, .. } = five_reports()
    (shown, own) = (batch_for(gus), report(gus, 45, of: [:books]))

    // These are another row's, not owed, unexplained, his own, unknown, and for the wrong amount.
    extras: [(Int, Amount)] = [(1003, 12), (1004, 6), (1005, 14), (own, 9), (77, 9), (1001, 9.01)]
    for (number, amount) in extras {
      var forged = copy shown
      forged.amounts[number] = amount
      expect confirm(gus, forged) fails e and e.code == "batch_changed"
    }

    // The count and the total are right here.
    var swapped = copy shown
    swapped.amounts[1001] = 9.20
    swapped.amounts[1002] = 9
    expect confirm(gus, swapped) fails e and e.code == "batch_changed"
    expect confirm(gus, batch_for(gus, condition: :last_day)) fails e
      and e.message == "There's nothing to grant."
    expect on_desk(gus, :due).is_empty()
  })
}

test "a batch may have a grant of nothing, or come to more than any one amount" with scenarios {
  play(() => {
    Cast { lee, ann, .. } = five_reports()
    revise_advert(lee, :correction_of(none), save20(), save20(minimum: 0))
    tiny = report(ann, 0.01, on: yesterday)
    for date in 10..16 { _ = report(ann, 1_000_000, on: "2027-02-{date}") }
    expect confirm(lee, batch_for(lee, condition: :goods(:toys)))
      == Granted { complaints: 9, total: 1_200_021.20, waiting: 0 }
    expect ann.send(Server.reports.one(tiny)).status is :granted
    expect not on_desk(lee, :due).has(tiny)
  })
}

test "of two overlapping batches that are confirmed at once, just one takes effect" with scenarios {
  play(() => {
    Cast { lee, gus, .. } = five_reports()
    (by_minimum, by_toys) = (batch_for(gus), batch_for(lee, condition: :goods(:toys)))
    wait(1m)
    simulate(only: [], () => {
      since = checkpoint()
      (first, second) = tasks.all(
        () => gus.post_call(Server.bulk_grants.grant(by_minimum, "")),
        () => lee.post_call(Server.bulk_grants.grant(by_toys, "")),
      )
      expect [first.status(), second.status()].sorted() == [200, 400]
      expect on_desk(gus, :due) == if first.status() == 200 { [1001, 1002] } else { [1002, 1003] }
      expect gus.send(Server.cases.one(1002)).events.size == 1
      expect news_for("bo", since) == [granted_mail]
    })
  })
}

test "a batch that races a disabling or a second report grants all of it or none" with scenarios {
  is_disabled = each(false, true)
  play(() => {
    Cast { lee, gus, ann, bo, .. } = cast_with_save20()
    expect report(ann, 45) == 1001 and report(bo, 46) == 1002
    shown = batch_for(gus)
    wait(1m)
    simulate(only: [], () => {
      (reply, _) = tasks.all(
        () => gus.post_call(Server.bulk_grants.grant(shown, "")),
        () => if is_disabled { set_disabled(lee, "bo", true) } else { _ = report(bo, 47) },
      )
      expect (reply.status(), on_desk(gus, :due), covered(gus))
        == if reply.status() == 200 { (200, [1001, 1002], []) } else { (400, [], ["1001 9.00"]) }
    })
  })
}

test "only the team gets a confirmation's figures, or confirms one" with scenarios {
  play(() => {
    Cast { gus, ann, .. } = five_reports()
    shown = batch_for(gus)
    for (outsider, status) in [(ann, 403), (anonymous(), 401)] {
      expect outsider.post_call(Server.bulk_grants.batch("SAVE20", :minimum)).status() == status
      expect outsider.post_call(Server.bulk_grants.grant(shown, "")).status() == status
    }

    expect on_desk(gus, :due).is_empty()
  })
}

// ## The screen

test "an agent grants a row's complaints, after going back once" with scenarios, test_tabs {
  play(() => {
    Cast { lee, gus, ann, bo, .. } = five_reports()
    (tab, since) = (gus.open_tab("/mismatches"), checkpoint())
    tab.click(for_minimum)
    expect figures(tab) == "This grants 2 complaints, for $18.20 in all."
    tab.click("Go back")
    expect waiting(gus).size == 5 and figures(tab) == "" and outcome(tab) == ""

    tab.click(for_minimum)
    tab.type("Message to the shoppers", "Sorry about that.")
    tab.click("Yes, grant $18.20")
    expect outcome(tab)
      == "Granted 2 complaints about SAVE20 Minimum spend, for $18.20 in all. None still wait."
    expect table_rows(tab, within: ".ranked") == [
      "SAVE20 Toys | Allowed | Excluded | 2 | 2 | $21.20 | Too strict | Grant all",
      "SAVE20 Minimum spend | $40.00 | $50.00 | 2 | 2 | $18.20 | Too strict | ",
    ]

    cases = [1001, 1002].map(number => gus.send(Server.cases.one(number)))
    expect cases.map(it => "{it.amount_granted}") == ["9.00", "9.20"]
    for case in cases {
      expect case.events.map(it => "{it.author}: {it.message}") == ["gus: Sorry about that."]
    }

    expect news_for("ann", since) == [granted_mail] and news_for("bo", since) == [granted_mail]
    expect lee.send(Server.payout_records.overview()).totals.due == 18.20
    expect waiting(gus) == [1003, 1004, 1005]
    expect bo.open_tab("/reports/1002").is_visible("Sorry about that.")
    expect ann.open_tab("/reports").texts(css(".reports small"))
      == ["#1001 · $45.00 basket on Mar 1, 2027", "Payment is to come"]
  })
}

test "a complaint on two rows is granted and paid once" with scenarios, test_tabs {
  play(() => {
    lee = five_reports().lee
    tab = lee.open_tab("/mismatches")
    tab.click(for_toys)
    expect figures(tab) == "This grants 2 complaints, for $21.20 in all."
    tab.type("Message to the shoppers", "Sorry about the toys.")
    tab.click("Yes, grant $21.20")
    tab.click(for_minimum)
    expect figures(tab) == "This grants 1 complaint, for $9.00 in all."
    tab.click("Yes, grant $9.00")
    expect lee.send(Server.cases.one(1001)).events.map(it => copy it.message) == [""]
    expect lines_of(lee, draw_up(lee)) == ["Ann 9.00 1001", "Bo 9.20 1002", "Cy 12.00 1003"]
    expect lee.send(Server.payout_records.one(1)).amount == 30.20
  })
}

test "a row has its button just while one waits, even once it's fixed" with scenarios, test_tabs {
  play(() => {
    Cast { lee, bo, .. } = five_reports()
    decide(lee, 1001, :refuse, message: "We can't find this order.")
    bo.send(Server.reports.withdraw(1002))
    tab = lee.open_tab("/mismatches")
    expect tab.is_visible(for_toys) and not tab.is_visible(for_minimum)

    decide(lee, 1001, :reopen)
    (was, now) = (set_up(also_excluding: :toys), set_up(minimum: 40, also_excluding: :toys))
    revise_settings(lee, :change_from(day("2027-03-01")), was, now)
    tab.reload()
    expect table_rows(tab, within: ".ranked")[1]
      == "SAVE20 Minimum spend | $40.00 | $50.00 | 1 | 1 | $9.00 | Fixed | Grant all"
    tab.click(for_minimum)
    tab.click("Yes, grant $9.00")
    expect on_desk(lee, :due) == [1001]
  })
}

test "a complaint that arrives after the confirmation opens isn't included"
    with scenarios, test_tabs {
  play(() => {
    Cast { gus, cy, .. } = five_reports()
    tab = gus.open_tab("/mismatches")
    tab.click(for_minimum)
    _ = report(cy, 41, on: yesterday, of: [:books])
    wait(1m)
    expect figures(tab) == "This grants 2 complaints, for $18.20 in all."
    tab.click("Yes, grant $18.20")
    expect on_desk(gus, :due) == [1001, 1002]
    tab.click("1 still waits")
    expect tab.texts(css("tbody .row-link")) == ["#1006"]
  })
}

test "a corrected offer stops the grant, and shows the new figures" with scenarios, test_tabs {
  play(() => {
    Cast { lee, gus, .. } = five_reports()
    tab = gus.open_tab("/mismatches")
    tab.click(for_minimum)
    tab.type("Message to the shoppers", "Sorry.")
    revise_advert(lee, :correction_of(none), save20(), save20(percent: 10))
    wait(1m)

    // The second click mustn't confirm figures that he hasn't read.
    tab.double_click("Yes, grant $18.20")
    expect on_desk(gus, :due).is_empty() and tab.screen().contains("nothing was granted")
    expect figures(tab) == "This grants 2 complaints, for $9.10 in all."

    tab.click("Yes, grant $9.10")
    cases = [1001, 1002].map(number => gus.send(Server.cases.one(number)))
    expect cases.map(it => "{it.amount_granted} {it.events[1].message}")
      == ["4.50 Sorry.", "4.60 Sorry."]
  })
}

test "a confirmation stays open when someone else grants all that it covers"
    with scenarios, test_tabs {
  play(() => {
    Cast { lee, gus, .. } = five_reports()
    tab = gus.open_tab("/mismatches")
    tab.click(for_minimum)
    _ = confirm(lee, batch_for(lee))
    wait(1m)
    tab.click("Yes, grant $18.20")
    expect tab.screen().contains("nothing was granted") and outcome(tab) == ""
    expect figures(tab) == "There's nothing to grant."
  })
}

test "a lost reply doesn't hide what was granted" with scenarios, test_tabs {
  play(() => {
    tab = five_reports().gus.open_tab("/mismatches")
    tab.click(for_minimum)
    tab.set_network(:lost_reply(1))
    tab.click("Yes, grant $18.20")
    wait(1m)
    expect outcome(tab).starts_with("Granted 2 complaints")
  })
}

test "a message that's left in one row's confirmation isn't put in another's"
    with scenarios, test_tabs {
  play(() => {
    tab = five_reports().gus.open_tab("/mismatches")
    tab.click(for_toys)
    tab.type("Message to the shoppers", "Sorry about the toys.")
    tab.reload()
    tab.click(for_minimum)
    expect tab.value("Message to the shoppers") == ""
  })
}

// ## At size

// test/grant_all.py times as many on the built server, and counts its mail.
test "the screen confirms and grants 5,000 complaints" with scenarios, test_tabs {
  set_time_limit(5m)
  play(() => {
    lee = lead_with_save20()
    for i in 0..250 {
      shopper = invited("s{i}").0
      for date in 1..=20 { _ = report(shopper, 45, on: "2027-02-{date.zero_pad(2)}") }
    }

    tab = lee.open_tab("/mismatches")
    tab.click(for_minimum)
    expect figures(tab) == "This grants 5,000 complaints, for $45,000.00 in all."
    tab.click("Yes, grant $45,000.00")
    expect outcome(tab)
      == "Granted 5,000 complaints about SAVE20 Minimum spend, for $45,000.00 in all. None still wait."
  })
}
