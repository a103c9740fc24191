import csv
import test_tabs { BrowserTab, css }
import server/scenarios { TestClient, becomes_true, kill, start, wait }
import ./account { joined, signed_in }
import ./earlier_release
import ./fixtures {
  Cast, cancel, decide, draw_up, lead_with_save20, lines_of, report, set_disabled, settle,
  table_rows, three_grants,
}
import ./main { play }
import ./people { invited }

// The file's rows, as a spreadsheet would read them.
fn file_rows(lead: TestClient, number: Int) -> List<Text> {
  csv.rows(lead.send(Server.payout_records.file(number)), ',').map(cells => cells.join("|"))
}

test "a payout's file has a row for each line, and is the same every time" with scenarios {
  play(() => {
    Cast { lee, gus, cy, .. } = three_grants()
    decide(gus, report(cy, 30), :grant)
    waiting = report(cy, 41)
    expect file_rows(lee, draw_up(lee)) == [
      "payout|email|name|amount|reports",
      "1|ann@example.com|Ann|18.60|1001 1002",
      "1|bo@example.com|Bo|9.20|1003",
      "1|cy@example.com|Cy|6.00|1004",
    ]

    first = lee.send(Server.payout_records.file(1))
    decide(gus, waiting, :grant)
    expect file_rows(lee, draw_up(lee))[1..] == ["2|cy@example.com|Cy|8.20|1005"]
    set_disabled(gus, "ann", true)
    kill()
    start([])
    expect lee.send(Server.payout_records.file(1)) == first and first.starts_with("\u{feff}")
  })
}

test "a line can be for more than any one grant" with scenarios {
  play(() => {
    Cast { lee, ann, .. } = three_grants()
    for day in 10..16 {
      decide(lee, report(ann, 1_000_000, on: "2027-02-{day}"), :grant)
    }

    expect file_rows(lee, draw_up(lee))[1]
      == "1|ann@example.com|Ann|1200018.60|1001 1002 1004 1005 1006 1007 1008 1009"
  })
}

test "a name or an address stays in one cell, and can't run as a formula" with scenarios {
  play(() => {
    Cast { lee, gus, .. } = three_grants()
    _ = draw_up(lee)
    for (address, name) in [
      ("di", "=SUM(1,2)"),
      ("jo", `Núñez, "Jo"`),
      ("kit", "  @SUM(1)"),
      ("mo", "Mo\n+1+A1"),
      ("=1+2", "-A1"),
    ] {
      decide(gus, report(joined(address, called: name), 45), :grant)
    }

    expect file_rows(lee, draw_up(lee))[1..] == [
      "2|'=1+2@example.com|'-A1|9.00|1008",
      "2|di@example.com|'=SUM(1,2)|9.00|1004",
      `2|jo@example.com|Núñez, "Jo"|9.00|1005`,
      "2|kit@example.com|'@SUM(1)|9.00|1006",
      "2|mo@example.com|Mo\n'+1+A1|9.00|1007",
    ]
  })
}

// ## The Payouts screen

fn totals_in(tab: BrowserTab) -> List<Text> { tab.texts(css(".stats dd")) }

test "the screen lists what's due by shopper, and the payouts, newest first"
    with scenarios, test_tabs {
  play(() => {
    Cast { lee, .. } = three_grants()
    tab = lee.open_tab("/complaints")
    tab.click("Payouts")
    expect totals_in(tab) == ["$27.80", "$0.00", "$0.00", "$0.00"]
    expect table_rows(tab, within: ".due")
      == ["Ann | ann@example.com | #1001 #1002 | $18.60", "Bo | bo@example.com | #1003 | $9.20"]

    cancel(lee, draw_up(lee))
    settle(lee, draw_up(lee), failed: ["bo"])
    expect becomes_true(10s, () => totals_in(tab) == ["$9.20", "$0.00", "$18.60", "$0.00"])
    tab.click("Draw up a payout")
    expect tab.address() == "/payouts/3"
    tab.visit("/payouts")
    expect totals_in(tab) == ["$0.00", "$9.20", "$18.60", "$0.00"]
    expect table_rows(tab, within: ".drawn-up") == [
      "Payout 3 | Mar 1, 2027, 9:00 AM | lee | Open | 1 | $9.20",
      "Payout 2 | Mar 1, 2027, 9:00 AM | lee | Settled | 2 | $27.80",
      "Payout 1 | Mar 1, 2027, 9:00 AM | lee | Cancelled | 2 | $27.80",
    ]
  })
}

test "the screen says why a grant is still due" with scenarios, test_tabs {
  play(() => {
    Cast { lee, gus, .. } = three_grants()
    decide(gus, report(lee, 45), :grant)
    set_disabled(gus, "bo", true)
    _ = draw_up(lee)
    tab = lee.open_tab("/payouts")
    expect table_rows(tab, within: ".due") == [
      "Bo Their account is disabled, so this waits until it's enabled. | bo@example.com | #1003 | $9.20",
      "lee This is yours, so someone else has to draw it up. | lee@example.com | #1004 | $9.00",
    ]
    expect tab.is_disabled("Draw up a payout")
    expect not signed_in("admin").open_tab("/payouts").is_disabled("Draw up a payout")
  })
}

test "an earlier grant and one of nothing enter no payout, and the totals add up"
    with scenarios, test_tabs {
  earlier_release.play(() => {
    Cast { lee, gus, cy, .. } = three_grants(cy: signed_in("cy"))
    decide(gus, report(cy, 0.01), :grant)
    expect lines_of(lee, draw_up(lee)) == ["Ann 18.60 1002 1003", "Bo 9.20 1004"]
    expect totals_in(lee.open_tab("/payouts")) == ["$0.00", "$27.80", "$0.00", "$9.00"]
    expect totals_in(lee.open_tab("/complaints")).last() == "$36.80"
  })
}

test "the screen begins empty, and isn't offered to an agent" with scenarios, test_tabs {
  play(() => {
    tab = lead_with_save20().open_tab("/payouts")
    expect tab.is_visible("Nothing is due.") and tab.is_visible("No payout has been drawn up yet.")
    expect tab.is_disabled("Draw up a payout")
    desk = invited("gus", :agent).0.open_tab("/complaints")
    expect not desk.is_visible("Payouts")
    desk.visit("/payouts")
    expect desk.is_visible("Only a lead can do that.")
  })
}

// ## A payout's screen

fn facts_in(tab: BrowserTab) -> List<Text> { tab.texts(css(".payout-facts dd")) }

test "a lead downloads a payout, ticks the line that failed, and settles it"
    with scenarios, test_tabs {
  play(() => {
    Cast { lee, ann, bo, .. } = three_grants()
    tab = lee.open_tab("/payouts/{draw_up(signed_in("admin"))}")
    expect tab.is_visible("$27.80 for 2 shoppers")
    tab.click("Download CSV")
    expect tab.downloads().map(it => (copy it.name, it.body))
      == [("payout-1.csv", lee.send(Server.payout_records.file(1)).into_bytes())]

    wait(1h)
    for name in ["ann", "bo", "ann"] { tab.click("Payment failed for {name}@example.com") }
    tab.click("Settle")
    expect tab.texts(css("dialog p")) == [
      "This records $18.60 on 1 line as paid, and mails each of those shoppers. It can't be undone.",
      "Failed, and so due again: $9.20 on 1 line.",
    ]
    tab.click("Yes, settle")
    expect tab.is_visible("Enter a reference of up to 80 characters.")
    tab.type("Payment reference", "BANK-17")
    tab.click("Yes, settle")
    expect facts_in(tab)
      == ["Settled", "Admin, Mar 1, 2027, 9:00 AM", "lee, Mar 1, 2027, 10:00 AM", "BANK-17"]
    expect table_rows(tab) == [
      "Ann | ann@example.com | #1001 #1002 | $18.60 | Paid",
      "Bo | bo@example.com | #1003 | $9.20 | Failed",
    ]
    expect tab.count(css("main > header button")) == 0

    expect ann.open_tab("/reports/1001").texts(css(".payment"))
      == ["Paid on Mar 1, 2027, 10:00 AM."]
    expect bo.open_tab("/reports/1003").texts(css(".payment")) == ["Payment is to come."]
  })
}

test "cancelling comes with a warning, and takes a reason" with scenarios, test_tabs {
  play(() => {
    Cast { lee, .. } = three_grants()
    tab = lee.open_tab("/payouts/{draw_up(lee)}")
    tab.click("Cancel payout")
    expect tab.has_text(css("dialog .alert"), "has already been sent, they could be paid twice")
    tab.click("Yes, cancel it")
    expect tab.is_visible("Say why it's being cancelled.")
    tab.type("Reason", "The bank was shut.")
    tab.click("Yes, cancel it")
    expect facts_in(tab) == [
      "Cancelled",
      "lee, Mar 1, 2027, 9:00 AM",
      "lee, Mar 1, 2027, 9:00 AM",
      "The bank was shut.",
    ]
    expect table_rows(tab) == [
      "Ann | ann@example.com | #1001 #1002 | $18.60 | Cancelled",
      "Bo | bo@example.com | #1003 | $9.20 | Cancelled",
    ]
  })
}

test "a lead who is settling is told if someone else has just cancelled" with scenarios, test_tabs {
  play(() => {
    Cast { lee, .. } = three_grants()
    tab = lee.open_tab("/payouts/{draw_up(lee)}")
    tab.click("Settle")
    tab.type("Payment reference", "BANK-17")
    cancel(signed_in("admin"), 1)
    wait(5s)
    tab.click("Yes, settle")
    expect tab.has_text(css("dialog"), "Payout 1 has already been cancelled.")
  })
}

test "a lead who has a line in a payout is told why they can't end it" with scenarios, test_tabs {
  play(() => {
    Cast { lee, gus, .. } = three_grants()
    decide(gus, report(lee, 45), :grant)
    tab = lee.open_tab("/payouts/{draw_up(signed_in("admin"))}")
    expect tab.is_visible(
      "This payout has a line for you, so someone else has to settle or cancel it."
    )
    expect tab.texts(css("main > header button")) == ["Download CSV"]
    expect tab.texts(css("tbody .badge")) == ["Open", "Open", "Open"]
  })
}
