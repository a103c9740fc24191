import test_tabs { css }
import server/scenarios
import ./account { signed_in }
import ./earlier_release
import ./fixtures { Cast, decide, on_desk, report, three_grants }
import ./main { play }
import ./reports

test "a new grant is due, and its report says that payment is to come" with scenarios, test_tabs {
  play(() => {
    Cast { gus, ann, .. } = three_grants()
    waiting = report(ann, 41)
    expect on_desk(gus, :due) == [1001, 1002, 1003] and on_desk(gus, :paid_by_hand).is_empty()
    expect ann.open_tab("/reports/1001").texts(css(".payment")) == ["Payment is to come."]
    expect ann.open_tab("/reports/{waiting}").count(css(".payment")) == 0
    expect ann.open_tab("/reports").texts(css(".payment"))
      == ["Payment is to come", "Payment is to come"]
  })
}

test "a grant of nothing needs no payment" with scenarios, test_tabs {
  play(() => {
    Cast { gus, cy, .. } = three_grants()
    decide(gus, report(cy, 0.01), :grant)
    expect cy.send(Server.reports.one(1004)).payment is none
    tab = gus.open_tab("/complaints?tab=granted")
    expect tab.texts(css(".standing"))
      == ["Granted $0.00", "Granted $9.20 Due", "Granted $9.60 Due", "Granted $9.00 Due"]
    tab.click("Filter by Payment")
    tab.click("Due")
    expect tab.texts(css("tbody .row-link")) == ["#1003", "#1002", "#1001"]
  })
}

test "a grant from before payouts is paid by hand, and its report reads as it did"
    with scenarios, test_tabs {
  earlier_release.play(() => {
    Cast { gus, cy, .. } = three_grants(cy: signed_in("cy"))
    expect on_desk(gus, :paid_by_hand) == [1001] and on_desk(gus, :due) == [1002, 1003, 1004]
    expect gus.open_tab("/complaints?tab=granted").texts(css(".standing")) == [
      "Granted $9.20 Due",
      "Granted $9.60 Due",
      "Granted $9.00 Due",
      "Granted $9.00 Paid by hand",
    ]
    tab = cy.open_tab("/reports/1001")
    expect tab.is_visible("We granted you $9.00") and tab.count(css(".payment")) == 0
  })
}
