import test_tabs { BrowserTab, css }
import server/scenarios { TestClient, becomes_true }
import ../share/basket { Total }
import ./account { joined }
import ./fixtures {
  Cast, add_promotion, cast_with_save20, day, decide, lead_with_save20, report, revise_advert,
  save20, set_up, table_rows,
}
import ./main { play }
import ./people { invited }
import ./reports

// Returns Lee. Of seven complaints, 1001 to 1004 are waiting, and 1003 alone of those isn't owed.
fn busy_desk() -> TestClient {
  lee = lead_with_save20(settings: set_up(also_excluding: :shoes))
  (ann, bo) = (joined("ann"), joined("bo"))
  _ = report(ann, 45)
  _ = report(ann, 80, of: [:shoes])
  _ = report(ann, 30)
  for total in [Total(60), 41, 20, 49] { _ = report(bo, total) }
  decide(lee, 1005, :grant)
  decide(lee, 1006, :refuse)
  bo.send(Server.reports.withdraw(1007))
  lee
}

fn numbers(agent: TestClient, status: Status?, query: Query) -> List<Int> {
  agent.send(Server.queue.list(status, query)).page.rows.map(row => row.number)
}

fn listed(tab: BrowserTab) -> List<Text> { tab.texts(css("tbody .row-link")) }

test "the list is searched, filtered, sorted and paged" with scenarios {
  play(() => {
    lee = busy_desk()
    expect numbers(lee, none, Query { search: "BO save" }) == [1007, 1006, 1005, 1004]
    expect numbers(lee, none, Query { search: "#1003" }) == [1003]
    expect numbers(lee, none, Query { filter: "code:OTHER" }).is_empty()
    expect numbers(lee, :waiting, Query { filter: "reasons:minimum" }) == [1001, 1003]
    expect numbers(lee, :waiting, Query { filter: "reasons:minimum,verdict:wrong_settings" })
      == [1001]
    expect numbers(lee, :waiting, Query { sort: "-total" }) == [1002, 1004, 1001, 1003]
    expect numbers(lee, none, Query { sort: "complaint", page: 2, page_size: 5 }) == [1006, 1007]
  })
}

test "the list is sorted by code, finding or status, and narrowed to one code" with scenarios {
  play(() => {
    lee = busy_desk()
    add_promotion(lee, "AUTUMN")
    _ = report(joined("cy"), 45, code: "AUTUMN")
    expect numbers(lee, :waiting, Query { sort: "code" }) == [1008, 1001, 1002, 1003, 1004]
    expect numbers(lee, :waiting, Query { sort: "verdict" }) == [1001, 1002, 1008, 1004, 1003]
    expect numbers(lee, none, Query { sort: "-status", page_size: 4 }) == [1007, 1006, 1005, 1008]
    expect numbers(lee, none, Query { filter: "code:AUTUMN" }) == [1008]
  })
}

test "the desk shows who is waiting, why, and what they're owed" with scenarios, test_tabs {
  play(() => {
    tab = busy_desk().open_tab("/")
    expect tab.address() == "/complaints"
    expect tab.texts(css(".stats dd")) == ["4", "3", "$37.00", "$8.20"]
    expect table_rows(tab) == [
      "ann #1001 · now | SAVE20 | $45.00 | Owed: wrong settings | Minimum spend | Waiting",
      "ann #1002 · now | SAVE20 | $80.00 | Owed: wrong settings | Shoes | Waiting",
      "ann #1003 · now | SAVE20 | $30.00 | Not owed | Minimum spend | Waiting",
      "bo #1004 · now | SAVE20 | $60.00 | Owed: cause unknown |  | Waiting",
    ]

    tab.click(css("[role=tab]", text: "Granted"))
    expect listed(tab) == ["#1005"] and tab.is_visible("Granted $8.20")
    tab.click(css("[role=tab]", text: "Refused"))
    expect listed(tab) == ["#1006"]
    tab.click(css("[role=tab]", text: "All"))
    expect listed(tab) == ["#1007", "#1006", "#1005", "#1004", "#1003", "#1002", "#1001"]
  })
}

test "the desk marks the waiting complaints that only a lead can grant, and lists just those"
    with scenarios, test_tabs {
  play(() => {
    (lee, ann, (gus, _)) = (lead_with_save20(), joined("ann"), invited("gus", :agent))
    for total in [Total(500.02), 500.03, 600] { _ = report(ann, total) }
    _ = report(ann, 1_000_000, of: [:electronics])
    _ = report(lee, 45)
    decide(lee, 1003, :grant)

    tab = gus.open_tab("/complaints")
    expect tab.texts(css("tr:has(.standing .badge) .row-link")) == ["#1002", "#1004"]
    expect tab.texts(css(".standing .badge")) == ["Needs a lead", "Needs a lead"]
    tab.click("Needs a lead")
    expect listed(tab) == ["#1002", "#1004"]

    revise_advert(lee, :change_from(day("2027-03-20")), save20(), save20(percent: 25))
    tab.click(css("[role=tab]", text: "All"))
    expect listed(tab) == ["#1005", "#1004", "#1002"]
    tab.click("Needs a lead")
    expect listed(tab).size == 5
  })
}

test "the desk's page lasts through a reload, and another tab begins at its first"
    with scenarios, test_tabs {
  play(() => {
    Cast { gus, ann, bo, .. } = cast_with_save20()
    for shopper in [ann, bo] {
      for date in 1..=15 { _ = report(shopper, 45, on: "2027-02-{date.zero_pad(2)}") }
    }

    tab = gus.open_tab("/complaints")
    expect listed(tab) == List.filled_by(25, i => "#{1001 + i}")
    tab.click("Next page")
    expect listed(tab) == ["#1026", "#1027", "#1028", "#1029", "#1030"]
    tab.reload()
    expect listed(tab) == ["#1026", "#1027", "#1028", "#1029", "#1030"]
    tab.click(css("[role=tab]", text: "All"))
    expect listed(tab) == List.filled_by(25, i => "#{1030 - i}")
  })
}

test "a new complaint appears on an open desk" with scenarios, test_tabs {
  play(() => {
    tab = lead_with_save20().open_tab("/complaints")
    expect tab.is_visible("Nobody is waiting for a decision.")
    _ = report(joined("ann"), 45)
    expect becomes_true(10s, () => listed(tab) == ["#1001"])
  })
}

test "a shopper who opens the desk is told that it isn't for them" with scenarios, test_tabs {
  play(() => {
    expect joined("ann").open_tab("/complaints").is_visible("That's only for the checkout team.")
  })
}
