import test_tabs { css }
import server/scenarios { TestClient, anonymous, wait }
import ../share/terms { Amount }
import ./account { joined }
import ./fixtures {
  add_promotion, day, lead_with_sale, spring_advert, spring_sale, spring_settings, table_rows,
}
import ./main { play }
import ./people { invited }
import ./reports
import ./revisions { Revision }

test "only the team can list the promotions" with scenarios {
  play(() => {
    listing = Server.promotions.list()
    expect invited("gus", :agent).0.send(listing).is_empty()
    expect joined("ann").send(listing) fails e and e.message == "That's only for the checkout team."
    expect anonymous().send(listing) fails e and e.kind is :signed_out
  })
}

test "a promotion is recorded twice, under a code in capitals" with scenarios {
  play(() => {
    (lee, _) = invited("lee", :lead)
    new = NewPromotion { ..spring_sale(), code: " spring20 " }
    expect lee.send(Server.promotions.add(new)) == "SPRING20"
    saved = lee.send(Server.promotions.one("Spring20"))
    expect saved.advert == spring_advert() and saved.settings == spring_settings()
    expect lee.send(Server.promotions.add(new)) fails e
      and e.message == "SPRING20 has already been recorded."
  })
}

test "an agent can read a promotion, but not record one" with scenarios {
  play(() => {
    (_, (gus, _)) = (lead_with_sale(), invited("gus", :agent))
    expect gus.send(Server.promotions.one("SPRING20")).settings.minimum == 50
    expect gus.send(Server.promotions.add(NewPromotion { ..spring_sale(), code: "NEW" })) fails e
      and e.message == "Only a lead can do that."
  })
}

test "a promotion is running from its first day through its last" {
  phases = ["2027-02-09", "2027-02-10", "2027-03-20", "2027-03-21"].map(
    text => phase_on(day(text), spring_advert().terms)
  )
  expect phases == [Phase.upcoming, :running, :running, :ended]
}

test "only a lead renames or deletes, and a promotion with a complaint stays" with scenarios {
  play(() => {
    (lee, (gus, _)) = (lead_with_sale(), invited("gus", :agent))
    deleting = Server.promotions.delete(Seen.of(lee.send(Server.promotions.one("SPRING20"))))
    renaming = Server.promotions.rename("SPRING20", Edit.of("Spring sale", "Sale"))
    expect gus.send(deleting) fails e and e.kind is :forbidden
    expect gus.send(renaming) fails e and e.kind is :forbidden

    _ = joined("ann").send(Server.reports.add(fixtures.report_of(fixtures.toys(45))))
    expect lee.send(deleting) fails e
      and e.message == "Shoppers have complained about SPRING20, so it has to stay on record."
  })
}

test "a lead doesn't delete an advert that another has just scheduled" with scenarios {
  play(() => {
    (lee, (mo, _)) = (lead_with_sale(), invited("mo", :lead))
    seen = Seen.of(lee.send(Server.promotions.one("SPRING20")))
    better = Edit.of(spring_advert(), Advert { ..spring_advert(), offer: :percent_off(50) })
    _ = mo.send(Server.revisions.revise_advert("SPRING20", :change_from(day("2027-03-10")), better))
    expect lee.send(Server.promotions.delete(seen)) fails e and e.code == "changed_elsewhere"
  })
}

// Lowers the minimum in one of the spring sale's records, where it's as it was first recorded.
fn lower_minimum(lead: TestClient, is_advert: Bool, revision: Revision, minimum: Amount) {
  var advert = spring_advert(), settings = spring_settings()
  (advert.terms.minimum, settings.minimum) = (minimum, minimum)
  if is_advert {
    _ = lead.send(
      Server.revisions.revise_advert("SPRING20", revision, Edit.of(spring_advert(), advert))
    )
  } else {
    _ = lead.send(
      Server.revisions.revise_settings("SPRING20", revision, Edit.of(spring_settings(), settings))
    )
  }
}

test "a promotion is only deleted by someone who has seen all of its versions" with scenarios {
  is_advert = each(true, false)
  revision = each(Revision.correction_of(none), Revision.change_from(day("2027-02-15")))
  is_in_force_today = each(true, false)
  play(() => {
    (lee, (mo, _)) = (lead_with_sale(), invited("mo", :lead))
    if not is_in_force_today {
      lower_minimum(lee, is_advert, :change_from(day("2027-02-20")), 30)
    }

    seen = Seen.of(lee.send(Server.promotions.one("SPRING20")))
    lower_minimum(mo, is_advert, revision, 20)
    expect lee.send(Server.promotions.delete(seen)) fails e and e.code == "changed_elsewhere"
    lee.send(Server.promotions.delete(Seen.of(lee.send(Server.promotions.one("SPRING20")))))
  })
}

// ## Through the page

test "a lead records a promotion, and sees where its two records differ" with scenarios, test_tabs {
  play(() => {
    tab = invited("lee", :lead).0.open_tab("/promotions")
    expect tab.is_visible("No promotions have been recorded yet.")
    tab.click("Record a promotion")
    tab.type("Code", "ten")
    tab.type("Name that shoppers see", "Ten off")
    tab.type("Kind of discount", "amount_off")
    tab.type("Amount off ($)", "10")
    tab.type("Advertised first day", "2027-03-05")
    tab.type("Advertised last day", "2027-03-04")
    tab.type("Advertised minimum spend", "25")
    tab.click("Advertised to exclude Alcohol")
    tab.type("Set up first day", "2027-03-05")
    tab.click("Record promotion")
    expect tab.has_text(css("form"), "The last day can't be before the first.")

    tab.type("Advertised last day", "2027-03-31")
    tab.click("Copy from the advert")
    tab.type("Set up last day", "2027-03-30")
    tab.click("Set up to exclude Alcohol")
    tab.click("Record promotion")
    expect tab.address() == "/promotions/TEN"
    expect table_rows(tab) == [
      "First day | Mar 5, 2027 | Mar 5, 2027 | Matches",
      "Last day | Mar 31, 2027 | Mar 30, 2027 | Stricter than advertised",
      "Minimum spend | $25.00 | $25.00 | Matches",
      "Alcohol | Excluded | Allowed | Looser than advertised",
    ]

    tab.click("Promotions")
    expect table_rows(tab)
      == ["TEN | Ten off | $10.00 off | Mar 5, 2027 to Mar 31, 2027 | Upcoming | 2 mismatches"]
  })
}

test "a lead renames a promotion, and then deletes it" with scenarios, test_tabs {
  play(() => {
    tab = lead_with_sale().open_tab("/promotions/SPRING20")
    tab.click("More")
    tab.click("Rename")
    tab.type("Name that shoppers see", "Spring days")
    tab.click("Save name")
    expect tab.has_text(css("h1"), "Spring days")
    tab.click("More")
    tab.click("Delete")
    tab.click("Yes, delete")
    expect tab.is_visible("No promotions have been recorded yet.")
  })
}

test "an agent tries a basket without making a complaint" with scenarios, test_tabs {
  play(() => {
    _ = lead_with_sale()
    tab = invited("gus", :agent).0.open_tab("/promotions/SPRING20")
    tab.click("Books")
    outcomes = ["39.99", "49.99", "50"].map(total => {
      tab.type("Basket total ($)", total)
      tab.click("Try it")
      tab.texts(css(".trial .alert")).join("")
    })

    expect outcomes == [
      "The advert and the checkout both refuse it.",
      "The advert promises the discount, but the checkout refuses it.",
      "The advert and the checkout both accept it.",
    ]
    tab.click("Complaints")
    expect tab.is_visible("Nobody is waiting for a decision.")
  })
}

test "the list counts each promotion's mismatches" with scenarios, test_tabs {
  play(() => {
    lee = lead_with_sale()
    add_promotion(lee, "NEARLY", advert: spring_advert(), settings: Terms {
      ..spring_advert().terms,
      minimum: 41,
    })

    add_promotion(lee, "RIGHT", advert: spring_advert(), settings: spring_advert().terms)
    expect lee.open_tab("/promotions").texts(css("tbody :is(.code, .badge)"))
      == ["NEARLY", "1 mismatch", "RIGHT", "Match the advert", "SPRING20", "2 mismatches"]
  })
}

test "a lead who is renaming is shown another lead's new name, once" with scenarios, test_tabs {
  play(() => {
    lee = lead_with_sale()
    tab = invited("mo", :lead).0.open_tab("/promotions/SPRING20")
    tab.click("More")
    tab.click("Rename")
    tab.type("Name that shoppers see", "Mine")
    expect not tab.screen().contains("while you were editing")
    _ = lee.send(Server.promotions.rename("SPRING20", Edit.of("Spring sale", "Theirs")))
    wait(5s)
    tab.click("Save name")
    expect tab.texts(css("dialog .field-error"))
      == ["This changed to “Theirs” while you were editing. Keep mine Use theirs"]
    tab.click("Keep mine")
    tab.click("Save name")
    expect lee.send(Server.promotions.one("SPRING20")).title == "Mine"
  })
}
