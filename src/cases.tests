import test_tabs { css }
import server/scenarios
import ../share/basket { Basket }
import ./account { joined }
import ./fixtures { lead_with_sale, report_of, table_rows, toys }
import ./main { play }
import ./people { invited }
import ./reports

test "a shopper can't open the team's view, even of their own complaint" with scenarios {
  play(() => {
    (_, ann) = (lead_with_sale(), joined("ann"))
    number = ann.send(Server.reports.add(report_of(toys(45))))
    expect ann.send(Server.cases.one(number)) fails e and e.kind is :forbidden
  })
}

test "an agent sees the basket against both records, and the settings to blame"
    with scenarios, test_tabs {
  play(() => {
    (_, ann) = (lead_with_sale(), joined("ann"))
    _ = ann.send(Server.reports.add(report_of(Basket { ..toys(45), goods: [:toys, :shoes] })))
    tab = invited("gus", :agent).0.open_tab("/complaints/1001")
    expect tab.has_text(css("hgroup"), "ann@example.com")
    expect tab.texts(css(".verdict h2, .verdict p")) == [
      "Owed the discount: $9.00",
      "The basket met the advert. The settings refused it on: minimum spend, shoes.",
    ]
    expect table_rows(tab) == [
      "First day | Feb 25, 2027 | Feb 10, 2027 | Feb 10, 2027",
      "Last day | Feb 25, 2027 | Mar 20, 2027 | Mar 20, 2027",
      "Minimum spend | $45.00 | $40.00 | $50.00",
      "Shoes | Included | Allowed | Excluded",
      "Toys | Included | Allowed | Allowed",
    ]
    expect tab.texts(css(".checked:has(.failed)")) == ["$50.00", "Excluded"]
  })
}

test "a basket that missed the advert doesn't blame a setting for that" with scenarios, test_tabs {
  play(() => {
    (lee, ann) = (lead_with_sale(), joined("ann"))
    _ = ann.send(Server.reports.add(report_of(toys(30))))
    tab = lee.open_tab("/complaints/1001")
    expect tab.texts(css(".verdict h2, .verdict p"))
      == ["Not owed the discount", "The basket missed the advert on: minimum spend."]
    expect tab.texts(css(".checked:has(.failed)")) == ["$40.00", "$50.00"]
    expect tab.count(css(".cause")) == 0
  })
}
