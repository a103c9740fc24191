import test_tabs { css }
import server/scenarios { anonymous, wait }
import ./account { joined }
import ./fixtures {
  add_promotion, day, lead_with_save20, new_promotion, report, revise_advert, revise_settings,
  save20, set_up, table_rows, try_basket,
}
import ./main { play }
import ./people { invited }
import ./revisions { Revision }

test "only the team can list the promotions" with scenarios {
  play(() => {
    listing = Server.promotions.list()
    expect invited("gus", :agent).0.send(listing).is_empty()
    expect joined("ann").send(listing) fails e and e.message == "That's only for the checkout team."
    expect anonymous().send(listing) fails e and e.kind is :signed_out
  })
}

test "a promotion is recorded twice, under a code in capitals" with scenarios {
  play(() => {
    (lee, _) = invited("lee", :lead)
    new = new_promotion(code: " save20 ")
    expect lee.send(Server.promotions.add(new)) == "SAVE20"
    saved = lee.send(Server.promotions.one("Save20"))
    expect saved.advert == save20() and saved.settings == set_up()
    expect lee.send(Server.promotions.add(new)) fails e
      and e.message == "SAVE20 has already been recorded."
  })
}

test "an agent can read a promotion, but not record one" with scenarios {
  play(() => {
    (_, (gus, _)) = (lead_with_save20(), invited("gus", :agent))
    expect gus.send(Server.promotions.one("SAVE20")).settings.minimum == 50
    expect add_promotion(gus, "NEW") fails e and e.message == "Only a lead can do that."
  })
}

test "a promotion is running from its first day through its last" {
  phases = ["2027-01-31", "2027-02-01", "2027-04-01", "2027-04-02"].map(
    text => phase_on(day(text), save20().terms)
  )
  expect phases == [Phase.upcoming, :running, :running, :ended]
}

test "only a lead renames or deletes, and a promotion with a complaint stays" with scenarios {
  play(() => {
    (lee, (gus, _)) = (lead_with_save20(), invited("gus", :agent))
    deleting = Server.promotions.delete(Seen.of(lee.send(Server.promotions.one("SAVE20"))))
    renaming = Server.promotions.rename("SAVE20", Edit.of("Save 20", "Sale"))
    expect gus.send(deleting) fails e and e.kind is :forbidden
    expect gus.send(renaming) fails e and e.kind is :forbidden

    _ = report(joined("ann"), 45)
    expect lee.send(deleting) fails e
      and e.message == "Shoppers have complained about SAVE20, so it has to stay on record."
  })
}

test "a lead doesn't delete an advert that another has just scheduled" with scenarios {
  play(() => {
    (lee, (mo, _)) = (lead_with_save20(), invited("mo", :lead))
    seen = Seen.of(lee.send(Server.promotions.one("SAVE20")))
    revise_advert(mo, :change_from(day("2027-03-10")), save20(), save20(percent: 50))
    expect lee.send(Server.promotions.delete(seen)) fails e and e.code == "changed_elsewhere"
  })
}

test "a promotion is only deleted by someone who has seen all of its versions" with scenarios {
  is_advert = each(true, false)
  revision = each(Revision.correction_of(none), Revision.change_from(day("2027-02-15")))
  is_in_force_today = each(true, false)
  play(() => {
    (lee, (mo, _)) = (lead_with_save20(), invited("mo", :lead))
    later = Revision.change_from(day("2027-02-20"))
    if not is_in_force_today {
      if is_advert {
        revise_advert(lee, later, save20(), save20(minimum: 30))
      } else {
        revise_settings(lee, later, set_up(), set_up(minimum: 30))
      }
    }

    seen = Seen.of(lee.send(Server.promotions.one("SAVE20")))
    if is_advert {
      revise_advert(mo, revision, save20(), save20(minimum: 20))
    } else {
      revise_settings(mo, revision, set_up(), set_up(minimum: 20))
    }

    expect lee.send(Server.promotions.delete(seen)) fails e and e.code == "changed_elsewhere"
    lee.send(Server.promotions.delete(Seen.of(lee.send(Server.promotions.one("SAVE20")))))
  })
}

// ## Through the page

test "a lead records a promotion, and sees where its two records differ" with scenarios, test_tabs {
  play(() => {
    tab = invited("lee", :lead).0.open_tab("/promotions")
    expect tab.is_visible("No promotions have been recorded yet.")
    tab.click("Record a promotion")
    tab.type("Code", "ten")
    tab.type("Name that shoppers see", "Ten off")
    tab.type("Kind of discount", "amount_off")
    tab.type("Amount off ($)", "10")
    tab.type("Advertised first day", "2027-03-05")
    tab.type("Advertised last day", "2027-03-04")
    tab.type("Advertised minimum spend", "25")
    tab.click("Advertised to exclude Alcohol")
    tab.type("Set up first day", "2027-03-05")
    tab.click("Record promotion")
    expect tab.has_text(css("form"), "The last day can't be before the first.")

    tab.type("Advertised last day", "2027-03-31")
    tab.click("Copy from the advert")
    tab.type("Set up last day", "2027-03-30")
    tab.click("Set up to exclude Alcohol")
    tab.click("Record promotion")
    expect tab.address() == "/promotions/TEN"
    expect table_rows(tab) == [
      "First day | Mar 5, 2027 | Mar 5, 2027 | Matches",
      "Last day | Mar 31, 2027 | Mar 30, 2027 | Stricter than advertised",
      "Minimum spend | $25.00 | $25.00 | Matches",
      "Alcohol | Excluded | Allowed | Looser than advertised",
    ]

    tab.click("Promotions")
    expect table_rows(tab)
      == ["TEN | Ten off | $10.00 off | Mar 5, 2027 to Mar 31, 2027 | Upcoming | 2 mismatches"]
  })
}

test "a lead renames a promotion, and then deletes it" with scenarios, test_tabs {
  play(() => {
    tab = lead_with_save20().open_tab("/promotions/SAVE20")
    tab.click("More")
    tab.click("Rename")
    tab.type("Name that shoppers see", "Spring sale")
    tab.click("Save name")
    expect tab.has_text(css("h1"), "Spring sale")
    tab.click("More")
    tab.click("Delete")
    tab.click("Yes, delete")
    expect tab.is_visible("No promotions have been recorded yet.")
  })
}

test "an agent tries a basket without making a complaint" with scenarios, test_tabs {
  play(() => {
    _ = lead_with_save20()
    tab = invited("gus", :agent).0.open_tab("/promotions/SAVE20")
    tab.click("Books")
    expect ["39.99", "49.99", "50"].map(total => try_basket(tab, total)) == [
      "The advert and the checkout both refuse it.",
      "The advert promises the discount, but the checkout refuses it.",
      "The advert and the checkout both accept it.",
    ]
    tab.click("Complaints")
    expect tab.is_visible("Nobody is waiting for a decision.")
  })
}

test "the list counts each promotion's mismatches" with scenarios, test_tabs {
  play(() => {
    lee = lead_with_save20(settings: set_up(also_excluding: :shoes))
    add_promotion(lee, "NEARLY", settings: set_up(minimum: 41))
    add_promotion(lee, "RIGHT", settings: save20().terms)
    expect lee.open_tab("/promotions").texts(css("tbody :is(.code, .badge)"))
      == ["NEARLY", "1 mismatch", "RIGHT", "Match the advert", "SAVE20", "2 mismatches"]
  })
}

test "a lead who is renaming is shown another lead's new name, once" with scenarios, test_tabs {
  play(() => {
    lee = lead_with_save20()
    tab = invited("mo", :lead).0.open_tab("/promotions/SAVE20")
    tab.click("More")
    tab.click("Rename")
    tab.type("Name that shoppers see", "Mine")
    expect not tab.screen().contains("while you were editing")
    _ = lee.send(Server.promotions.rename("SAVE20", Edit.of("Save 20", "Theirs")))
    wait(5s)
    tab.click("Save name")
    expect tab.texts(css("dialog .field-error"))
      == ["This changed to “Theirs” while you were editing. Keep mine Use theirs"]
    tab.click("Keep mine")
    tab.click("Save name")
    expect lee.send(Server.promotions.one("SAVE20")).title == "Mine"
  })
}
