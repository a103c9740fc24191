import csv
import test_tabs { BrowserTab, css }
import server/scenarios { TestClient, becomes_true, kill, start }
import ./account { joined, signed_in }
import ./earlier_release
import ./fixtures {
  Cast, cancel, decide, draw_up, lead_with_save20, lines_of, report_save20, set_disabled, settle,
  table_rows, three_grants,
}
import ./main { play }
import ./people { invited }

// The file's rows, as a spreadsheet would read them.
fn file_rows(lead: TestClient, number: Int) -> List<Text> {
  csv.rows(lead.send(Server.payout_records.file(number)), ',').map(cells => cells.join("|"))
}

test "a payout's file has a row for each line, and is the same every time" with scenarios {
  play(() => {
    Cast { lee, gus, cy, .. } = three_grants()
    decide(gus, report_save20(cy, 30), :grant)
    waiting = report_save20(cy, 41)
    expect file_rows(lee, draw_up(lee)) == [
      "payout|email|name|amount|reports",
      "1|ann@example.com|Ann|18.60|1001 1002",
      "1|bo@example.com|Bo|9.20|1003",
      "1|cy@example.com|Cy|6.00|1004",
    ]

    first = lee.send(Server.payout_records.file(1))
    decide(gus, waiting, :grant)
    expect file_rows(lee, draw_up(lee))[1..] == ["2|cy@example.com|Cy|8.20|1005"]
    set_disabled(gus, "ann", true)
    kill()
    start([])
    expect lee.send(Server.payout_records.file(1)) == first and first.starts_with("\u{feff}")
  })
}

test "a line can be for more than any one grant" with scenarios {
  play(() => {
    Cast { lee, ann, .. } = three_grants()
    for day in 10..16 {
      decide(lee, report_save20(ann, 1_000_000, on: "2027-02-{day}"), :grant)
    }

    expect file_rows(lee, draw_up(lee))[1]
      == "1|ann@example.com|Ann|1200018.60|1001 1002 1004 1005 1006 1007 1008 1009"
  })
}

test "a name or an address stays in one cell, and can't run as a formula" with scenarios {
  play(() => {
    Cast { lee, gus, .. } = three_grants()
    _ = draw_up(lee)
    for (address, name) in [
      ("di", "=SUM(1,2)"),
      ("jo", `Núñez, "Jo"`),
      ("kit", "  @SUM(1)"),
      ("mo", "Mo\n+1+A1"),
      ("=1+2", "-A1"),
    ] {
      decide(gus, report_save20(joined(address, called: name), 45), :grant)
    }

    expect file_rows(lee, draw_up(lee))[1..] == [
      "2|'=1+2@example.com|'-A1|9.00|1008",
      "2|di@example.com|'=SUM(1,2)|9.00|1004",
      `2|jo@example.com|Núñez, "Jo"|9.00|1005`,
      "2|kit@example.com|'@SUM(1)|9.00|1006",
      "2|mo@example.com|Mo\n'+1+A1|9.00|1007",
    ]
  })
}

// ## The Payouts screen

fn totals_in(tab: BrowserTab) -> List<Text> { tab.texts(css(".stats dd")) }

test "the screen lists what's due by shopper, and the payouts, newest first"
    with scenarios, test_tabs {
  play(() => {
    Cast { lee, .. } = three_grants()
    tab = lee.open_tab("/complaints")
    tab.click("Payouts")
    expect totals_in(tab) == ["$27.80", "$0.00", "$0.00", "$0.00"]
    expect table_rows(tab, within: ".due")
      == ["Ann | ann@example.com | #1001 #1002 | $18.60", "Bo | bo@example.com | #1003 | $9.20"]

    cancel(lee, draw_up(lee))
    settle(lee, draw_up(lee), failed: ["bo"])
    expect becomes_true(10s, () => totals_in(tab) == ["$9.20", "$0.00", "$18.60", "$0.00"])
    tab.click("Draw up a payout")
    expect tab.address() == "/payouts/3"
    tab.visit("/payouts")
    expect totals_in(tab) == ["$0.00", "$9.20", "$18.60", "$0.00"]
    expect table_rows(tab, within: ".drawn-up") == [
      "Payout 3 | Mar 1, 2027, 9:00 AM | lee | Open | 1 | $9.20",
      "Payout 2 | Mar 1, 2027, 9:00 AM | lee | Settled | 2 | $27.80",
      "Payout 1 | Mar 1, 2027, 9:00 AM | lee | Cancelled | 2 | $27.80",
    ]
  })
}

test "the screen says why a grant is still due" with scenarios, test_tabs {
  play(() => {
    Cast { lee, gus, .. } = three_grants()
    decide(gus, report_save20(lee, 45), :grant)
    set_disabled(gus, "bo", true)
    _ = draw_up(lee)
    tab = lee.open_tab("/payouts")
    expect table_rows(tab, within: ".due") == [
      "Bo Their account is disabled, so this waits until it's enabled. | bo@example.com | #1003 | $9.20",
      "lee This is yours, so someone else has to draw it up. | lee@example.com | #1004 | $9.00",
    ]
    expect tab.is_disabled("Draw up a payout")
    expect not signed_in("admin").open_tab("/payouts").is_disabled("Draw up a payout")
  })
}

test "an earlier grant and one of nothing enter no payout, and the totals add up"
    with scenarios, test_tabs {
  earlier_release.play(() => {
    Cast { lee, gus, cy, .. } = three_grants(cy: signed_in("cy"))
    decide(gus, report_save20(cy, 0.01), :grant)
    expect lines_of(lee, draw_up(lee)) == ["Ann 18.60 1002 1003", "Bo 9.20 1004"]
    expect totals_in(lee.open_tab("/payouts")) == ["$0.00", "$27.80", "$0.00", "$9.00"]
    expect totals_in(lee.open_tab("/complaints")).last() == "$36.80"
  })
}

test "the screen begins empty, and isn't offered to an agent" with scenarios, test_tabs {
  play(() => {
    tab = lead_with_save20().open_tab("/payouts")
    expect tab.is_visible("Nothing is due.") and tab.is_visible("No payout has been drawn up yet.")
    expect tab.is_disabled("Draw up a payout")
    desk = invited("gus", :agent).0.open_tab("/complaints")
    expect not desk.is_visible("Payouts")
    desk.visit("/payouts")
    expect desk.is_visible("Only a lead can do that.")
  })
}
