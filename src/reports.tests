import test_tabs { BrowserTab, css, open_tab }
import server/scenarios { anonymous, becomes_true, kill, start, wait }
import ./account { join_by_form, joined, signed_in }
import ./fixtures { lead_with_sale, report_of, spring_advert, toys }
import ./main { play }

test "a basket that met the advert is owed, though the settings refuse it" with scenarios {
  play(() => {
    (_, ann) = (lead_with_sale(), joined("ann"))
    number = ann.send(Server.reports.add(NewReport { ..report_of(toys(45)), code: " spring20" }))
    shown = ann.send(Server.reports.one(number))
    expect number == 1001 and shown.is_owed and shown.discount == 9
    expect shown.advert == spring_advert() and shown.report.code == "SPRING20"
  })
}

test "a basket that missed an advertised condition isn't owed" with scenarios {
  play(() => {
    (_, ann) = (lead_with_sale(), joined("ann"))
    with_gift_card = Basket { ..toys(80), goods: [:toys, :gift_cards] }
    for basket in [toys(39.99), toys(60, on: "2027-02-09"), with_gift_card] {
      number = ann.send(Server.reports.add(report_of(basket)))
      expect not ann.send(Server.reports.one(number)).is_owed
    }

    expect ann.send(Server.reports.mine()).map(shown => shown.number) == [1003, 1002, 1001]
  })
}

test "an unknown code, a date to come and a repeat are each refused in words" with scenarios {
  play(() => {
    (_, ann) = (lead_with_sale(), joined("ann"))
    expect ann.send(Server.reports.add(NewReport {
      ..report_of(toys(45)),
      code: "SPRING2O",
    })) fails e and e.message.starts_with("We have no promotion with the code SPRING2O.")

    expect ann.send(Server.reports.add(report_of(toys(45, on: "2027-03-02")))) fails e
      and e.message == "That date hasn't come yet."

    reporting = Server.reports.add(report_of(toys(45, on: "2027-03-01")))
    _ = ann.send(reporting)
    expect ann.send(reporting) fails e
      and e.message == "You've already reported this basket. It's number 1001."
    expect joined("bo").send(reporting) == 1002
  })
}

test "one account makes at most twenty reports in a day" with scenarios {
  play(() => {
    (_, ann) = (lead_with_sale(), joined("ann"))
    reporting = Server.reports.add(report_of(toys(45)))
    for _ in 0..20 { ann.send(Server.reports.withdraw(ann.send(reporting))) }
    expect ann.send(reporting) fails e and e.message.starts_with("You've made 20 reports")
    wait(24h)
    expect signed_in("ann").send(reporting) == 1021
  })
}

test "nobody else can read a shopper's report" with scenarios {
  play(() => {
    (_, ann, bo) = (lead_with_sale(), joined("ann"), joined("bo"))
    number = ann.send(Server.reports.add(report_of(toys(45))))
    expect bo.send(Server.reports.one(number)) fails e and e.kind is :not_found
    expect bo.send(Server.reports.mine()).is_empty()
    expect anonymous().send(Server.reports.one(number)) fails e and e.kind is :signed_out
  })
}

test "a report is saved once, even if it's sent again after the server is killed" with scenarios {
  play(() => {
    (_, ann) = (lead_with_sale(), joined("ann"))
    same_call = ann.with_header("idempotency-key", "k1")
    expect same_call.send(Server.reports.add(report_of(toys(45)))) == 1001
    kill()
    start([])
    expect same_call.send(Server.reports.add(report_of(toys(45)))) == 1001
    expect ann.send(Server.reports.mine()).map(shown => shown.is_owed) == [true]
  })
}

// ## Through the page

fn report_by_form(tab: BrowserTab, date: Str, total: Str, goods: [Str]) {
  tab.type("Discount code", "spring20")
  tab.type("Date you tried it", date)
  tab.type("Basket total ($)", total)
  for kind in goods { tab.click(kind) }
  tab.click("Check my basket")
}

test "a visitor joins, and arrives at the form for a report" with scenarios, test_tabs {
  play(() => {
    tab = open_tab("/")
    join_by_form(tab, "ann")
    expect tab.is_visible("Which code was refused?") and not tab.is_visible("Complaints")
    expect tab.is_visible("Your reports and our answers will be listed here.")
  })
}

test "a shopper who is owed sees the advertised terms and no settings" with scenarios, test_tabs {
  play(() => {
    (_, tab) = (lead_with_sale(), joined("ann").open_tab("/"))
    expect tab.value("Date you tried it") == "2027-03-01"
    report_by_form(tab, "2027-02-25", "47.50", [])
    expect tab.is_visible("Tick at least one kind of goods.")
    report_by_form(tab, "2027-02-25", "47.50", ["Shoes", "Books"])
    expect tab.is_visible("Owed the discount: $9.50")
    expect tab.texts(css(".facts dd")) == ["Feb 25, 2027", "$47.50", "Shoes, Books"]
    expect tab.texts(css(".checklist strong")) == [
      "Starts on Feb 10, 2027",
      "Ends on Mar 20, 2027",
      "Spend at least $40.00",
      "Excludes gift cards",
    ]
    expect tab.count(css(".checklist .failed")) == 0 and not tab.screen().contains("$50")

    tab.click("Your reports")
    expect tab.texts(css(".reports small")) == ["#1001 · $47.50 basket on Feb 25, 2027"]
    expect tab.is_visible("Owed $9.50") and tab.value("Discount code") == ""
  })
}

test "a shopper who isn't owed is told every condition that they missed" with scenarios, test_tabs {
  play(() => {
    (_, tab) = (lead_with_sale(), joined("ann").open_tab("/"))
    report_by_form(tab, "2027-02-07", "32.25", ["Shoes", "Gift cards"])
    expect tab.is_visible("Your basket missed 3 conditions")
    expect tab.texts(css(".checklist li.failed p")) == [
      "You tried the code on Feb 7, 2027, 3 days too early.",
      "Your basket came to $32.25, which is $7.75 short.",
      "Your basket included gift cards.",
    ]
  })
}

test "a code is owed on its last day, and not on the next" with scenarios, test_tabs {
  play(() => {
    (_, _) = (lead_with_sale(), joined("ann"))
    wait(20 * 24h)
    tab = signed_in("ann").open_tab("/")
    report_by_form(tab, "2027-03-21", "60", ["Toys"])
    expect tab.texts(css(".checklist li.failed p"))
      == ["You tried the code on Mar 21, 2027, 1 day too late."]
    tab.click("Your reports")
    report_by_form(tab, "2027-03-20", "60", ["Toys"])
    expect tab.is_visible("Owed the discount: $12.00")
  })
}

test "a report whose reply is lost is saved once" with scenarios, test_tabs {
  play(() => {
    (_, ann) = (lead_with_sale(), joined("ann"))
    tab = ann.open_tab("/")
    tab.set_network(:lost_reply(1))
    report_by_form(tab, "2027-02-25", "45", ["Toys"])
    expect becomes_true(1m, () => tab.address() == "/reports/1001")
    expect ann.send(Server.reports.mine()).size == 1
  })
}
