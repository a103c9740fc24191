import test_tabs { BrowserTab, css, open_tab }
import server/scenarios { anonymous, becomes_true, kill, start, wait }
import ./account { join_by_form, joined, signed_in }
import ./fixtures { is_owed, lead_with_save20, report, save20, set_up }
import ./main { play }

test "a basket that met the advert is owed, though the settings refuse it" with scenarios {
  play(() => {
    (_, ann) = (lead_with_save20(), joined("ann"))
    number = report(ann, 45, code: " save20")
    shown = ann.send(Server.reports.one(number))
    expect number == 1001 and shown.is_owed and shown.discount == 9
    expect shown.advert == save20() and shown.report.code == "SAVE20"
  })
}

test "a basket that missed an advertised condition isn't owed" with scenarios {
  play(() => {
    (_, ann) = (lead_with_save20(), joined("ann"))
    numbers = [
      report(ann, 39.99),
      report(ann, 60, on: "2027-01-31"),
      report(ann, 80, of: [:toys, :electronics]),
    ]
    for number in numbers { expect not is_owed(ann, number) }

    expect ann.send(Server.reports.mine()).map(shown => shown.number) == [1003, 1002, 1001]
  })
}

test "an unknown code, a date to come and a repeat are each refused in words" with scenarios {
  play(() => {
    (_, ann) = (lead_with_save20(), joined("ann"))
    expect report(ann, 45, code: "SAVE2O") fails e
      and e.message.starts_with("We have no promotion with the code SAVE2O.")

    expect report(ann, 45, on: "2027-03-02") fails e and e.message == "That date hasn't come yet."

    _ = report(ann, 45)
    expect report(ann, 45) fails e
      and e.message == "You've already reported this basket. It's number 1001."
    expect report(joined("bo"), 45) == 1002
  })
}

test "one account makes at most twenty reports in a day" with scenarios {
  play(() => {
    (_, ann) = (lead_with_save20(), joined("ann"))
    date = "2027-02-25"  // What counts is when a report is made, and not its basket's date.
    for _ in 0..20 { ann.send(Server.reports.withdraw(report(ann, 45, on: date))) }
    expect report(ann, 45, on: date) fails e and e.message.starts_with("You've made 20 reports")
    wait(24h)
    expect report(signed_in("ann"), 45, on: date) == 1021
  })
}

test "nobody else can read a shopper's report" with scenarios {
  play(() => {
    (_, ann, bo) = (lead_with_save20(), joined("ann"), joined("bo"))
    number = report(ann, 45)
    expect bo.send(Server.reports.one(number)) fails e and e.kind is :not_found
    expect bo.send(Server.reports.mine()).is_empty()
    expect anonymous().send(Server.reports.one(number)) fails e and e.kind is :signed_out
  })
}

test "a report is saved once, even if it's sent again after the server is killed" with scenarios {
  play(() => {
    (_, ann) = (lead_with_save20(), joined("ann"))
    same_call = ann.with_header("idempotency-key", "k1")
    expect report(same_call, 45) == 1001
    kill()
    start([])
    expect report(same_call, 45) == 1001
    expect ann.send(Server.reports.mine()).map(shown => shown.is_owed) == [true]
  })
}

// ## Through the page

fn report_by_form(tab: BrowserTab, date: Str, total: Str, goods: [Str]) {
  tab.type("Discount code", "save20")
  tab.type("Date you tried it", date)
  tab.type("Basket total ($)", total)
  for kind in goods { tab.click(kind) }
  tab.click("Check my basket")
}

test "a visitor joins, and arrives at the form for a report" with scenarios, test_tabs {
  play(() => {
    tab = open_tab("/")
    join_by_form(tab, "ann")
    expect tab.is_visible("Which code was refused?") and not tab.is_visible("Complaints")
    expect tab.is_visible("Your reports and our answers will be listed here.")
  })
}

test "a shopper who is owed sees the advertised terms and no settings" with scenarios, test_tabs {
  play(() => {
    _ = lead_with_save20(settings: set_up(also_excluding: :shoes))
    tab = joined("ann").open_tab("/")
    expect tab.value("Date you tried it") == "2027-03-01"
    report_by_form(tab, "2027-02-25", "47.50", [])
    expect tab.is_visible("Tick at least one kind of goods.")
    report_by_form(tab, "2027-02-25", "47.50", ["Shoes", "Books"])
    expect tab.is_visible("Owed the discount: $9.50")
    expect tab.texts(css(".facts dd")) == ["Feb 25, 2027", "$47.50", "Shoes, Books"]
    expect tab.texts(css(".checklist strong")) == [
      "Starts on Feb 1, 2027",
      "Ends on Apr 1, 2027",
      "Spend at least $40.00",
      "Excludes electronics",
    ]
    expect tab.count(css(".checklist .failed")) == 0 and not tab.screen().contains("$50")

    tab.click("Your reports")
    expect tab.texts(css(".reports small")) == ["#1001 · $47.50 basket on Feb 25, 2027"]
    expect tab.is_visible("Owed $9.50") and tab.value("Discount code") == ""
  })
}

test "a shopper who isn't owed is told every condition that they missed" with scenarios, test_tabs {
  play(() => {
    _ = lead_with_save20(settings: set_up(also_excluding: :shoes))
    tab = joined("ann").open_tab("/")
    report_by_form(tab, "2027-01-29", "32.25", ["Shoes", "Electronics"])
    expect tab.is_visible("Your basket missed 3 conditions")
    expect tab.texts(css(".checklist li.failed p")) == [
      "You tried the code on Jan 29, 2027, 3 days too early.",
      "Your basket came to $32.25, which is $7.75 short.",
      "Your basket included electronics.",
    ]
  })
}

test "a code is owed on its last day, and not on the next" with scenarios, test_tabs {
  play(() => {
    (_, _) = (lead_with_save20(), joined("ann"))
    wait(32 * 24h)
    tab = signed_in("ann").open_tab("/")
    report_by_form(tab, "2027-04-02", "60", ["Toys"])
    expect tab.texts(css(".checklist li.failed p"))
      == ["You tried the code on Apr 2, 2027, 1 day too late."]
    tab.click("Your reports")
    report_by_form(tab, "2027-04-01", "60", ["Toys"])
    expect tab.is_visible("Owed the discount: $12.00")
  })
}

test "a report whose reply is lost is saved once" with scenarios, test_tabs {
  play(() => {
    (_, ann) = (lead_with_save20(), joined("ann"))
    tab = ann.open_tab("/")
    tab.set_network(:lost_reply(1))
    report_by_form(tab, "2027-02-25", "45", ["Toys"])
    expect becomes_true(1m, () => tab.address() == "/reports/1001")
    expect ann.send(Server.reports.mine()).size == 1
  })
}

test "a shopper withdraws a report" with scenarios, test_tabs {
  play(() => {
    (_, ann) = (lead_with_save20(), joined("ann"))
    tab = ann.open_tab("/reports/{report(ann, 30)}")
    tab.click("Withdraw report")
    tab.click("Yes, withdraw")
    expect tab.texts(css(".timeline strong")) == ["You reported it", "You withdrew it"]
  })
}
