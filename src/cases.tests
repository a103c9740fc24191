import test_tabs { css }
import server/scenarios
import ../share/basket { Total }
import ./account { joined, signed_in }
import ./fixtures {
  Cast, add_promotion, cancel, decide, draw_up, lead_with_save20, report, set_up, settle,
  table_rows, three_grants,
}
import ./main { play }
import ./people { invited }
import ./notes

test "a shopper can't open the team's view, even of their own complaint" with scenarios {
  play(() => {
    (_, ann) = (lead_with_save20(), joined("ann"))
    number = report(ann, 45)
    expect ann.send(Server.cases.one(number)) fails e and e.kind is :forbidden
  })
}

test "an agent sees the basket against both records, and the settings to blame"
    with scenarios, test_tabs {
  play(() => {
    _ = lead_with_save20(settings: set_up(also_excluding: :shoes))
    _ = report(joined("ann"), 45, on: "2027-02-25", of: [:toys, :shoes])
    tab = invited("gus", :agent).0.open_tab("/complaints/1001")
    expect tab.has_text(css("hgroup"), "ann@example.com")
    expect tab.texts(css(".verdict h2, .verdict p")) == [
      "Owed the discount: $9.00",
      "The basket met the advert. The settings refused it on: minimum spend, shoes.",
    ]
    expect table_rows(tab) == [
      "First day | Feb 25, 2027 | Feb 1, 2027 | Feb 1, 2027",
      "Last day | Feb 25, 2027 | Apr 1, 2027 | Apr 1, 2027",
      "Minimum spend | $45.00 | $40.00 | $50.00",
      "Shoes | Included | Allowed | Excluded",
      "Toys | Included | Allowed | Allowed",
    ]
    expect tab.texts(css(".checked:has(.failed)")) == ["$50.00", "Excluded"]
  })
}

test "a basket that missed the advert doesn't blame a setting for that" with scenarios, test_tabs {
  play(() => {
    (lee, ann) = (lead_with_save20(), joined("ann"))
    _ = report(ann, 30)
    tab = lee.open_tab("/complaints/1001")
    expect tab.texts(css(".verdict h2, .verdict p"))
      == ["Not owed the discount", "The basket missed the advert on: minimum spend."]
    expect tab.texts(css(".checked:has(.failed)")) == ["$40.00", "$50.00"]
    expect tab.count(css(".cause")) == 0
  })
}

test "notes and decisions are listed in the order that they happened" with scenarios, test_tabs {
  play(() => {
    (lee, ann) = (lead_with_save20(), joined("ann"))
    for total in [Total(45), 46] { _ = report(ann, total) }
    lee.send(Server.notes.add(1002, "This is about another complaint."))
    tab = invited("gus", :agent).0.open_tab("/complaints/1001")
    tab.click("Add note")
    expect tab.is_visible("Enter a note of up to 1,000 characters.")
    tab.type("Note for the team", "I found the order.")
    tab.click("Add note")
    tab.click("Grant $9.00")
    expect tab.texts(css(".timeline :is(strong, p)"))
      == ["ann reported it", "gus left a team note", "I found the order.", "gus granted it"]
  })
}

test "an agent goes on to the next complaint, and is warned of a second claim"
    with scenarios, test_tabs {
  play(() => {
    (lee, ann, bo) = (lead_with_save20(), joined("ann"), joined("bo"))
    for total in [Total(45), 46] { _ = report(ann, total, on: "2027-02-25") }
    _ = report(bo, 47)
    decide(lee, 1001, :grant)

    warning = "ann has already been granted a discount for this code."
    tab = lee.open_tab("/complaints/1001")
    expect not tab.is_visible(warning)
    tab.click("Next waiting")
    expect tab.address() == "/complaints/1002" and tab.is_visible(warning)
    expect tab.texts(css(".others :is(a, small, .status)"))
      == ["#1001 SAVE20", "$45.00 on Feb 25, 2027", "Granted $9.00"]
    tab.click("Next waiting")
    expect tab.address() == "/complaints/1003" and tab.count(css(".others")) == 0
    tab.click("Next waiting")
    expect tab.address() == "/complaints/1002"
  })
}

test "a grant for another code brings no warning" with scenarios, test_tabs {
  play(() => {
    (lee, ann) = (lead_with_save20(), joined("ann"))
    add_promotion(lee, "AUTUMN")
    for code in ["AUTUMN", "SAVE20"] { _ = report(ann, 45, code: code) }

    decide(lee, 1001, :grant)
    tab = lee.open_tab("/complaints/1002")
    expect tab.is_visible("#1001 AUTUMN") and tab.count(css(".case .alert")) == 0
  })
}

test "an agent sees each payout that a grant was in, who acted and the result"
    with scenarios, test_tabs {
  play(() => {
    (Cast { lee, gus, bo, .. }, admin) = (three_grants(), signed_in("admin"))
    settle(lee, draw_up(lee), failed: ["bo"])
    cancel(admin, draw_up(lee))
    _ = draw_up(admin)
    decide(gus, report(bo, 41), :grant)
    _ = draw_up(lee)
    settle(lee, 3)
    expect gus.open_tab("/complaints/1003").texts(css(".timeline :is(strong, p)")) == [
      "Bo reported it",
      "gus granted it",
      "lee put it in payout 1",
      "lee settled payout 1",
      "Its payment failed, so it was due again.",
      "lee put it in payout 2",
      "Admin cancelled payout 2",
      "It was due again.",
      "Admin put it in payout 3",
      "lee settled payout 3",
      "It was paid.",
    ]
    expect gus.open_tab("/complaints/1004").texts(css(".timeline :is(strong, p)"))
      == ["Bo reported it", "gus granted it", "lee put it in payout 4"]

    reply = gus.post_call(Server.cases.one(1003))
    expect not reply.contains("BANK-17") and not reply.contains("The bank was shut.")
  })
}
