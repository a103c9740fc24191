import test_tabs { css }
import server/scenarios { TestClient, wait }
import ../share/basket { Total }
import ./account { joined, signed_in }
import ./cases
import ./complaint { Status }
import ./fixtures {
  add_promotion, answer, day, decide, lead_with_save20, report, revise_settings, save20, set_up,
  table_rows, try_basket,
}
import ./main { play }
import ./reports

// The settings exclude shoes by mistake too.
fn lead_with_two_mismatches() -> TestClient {
  lead_with_save20(settings: set_up(also_excluding: :shoes))
}

// Shoes cause three complaints and the minimum two, since the basket of 45 counts against both.
fn complain(ann: TestClient) {
  _ = report(ann, 42)
  for total in [Total(45), 70, 100] { _ = report(ann, total, of: [:shoes]) }

  // None of these counts: one missed the advert, one met the settings, and one is withdrawn.
  _ = report(ann, 30, of: [:shoes])
  _ = report(ann, 60)
  ann.send(Server.reports.withdraw(report(ann, 48)))
}

test "a mismatch only has an effect while its dates last" {
  advertised = save20().terms
  late_start = Terms { ..advertised, starts: day("2027-02-12") }
  expect effect_on(day("2027-02-11"), advertised, late_start, :first_day) is :too_strict
  expect effect_on(day("2027-02-12"), advertised, late_start, :first_day) is :over

  early_end = Terms { ..advertised, ends: day("2027-03-15") }
  expect effect_on(day("2027-04-01"), advertised, early_end, :last_day) is :too_strict
  expect effect_on(day("2027-04-02"), advertised, early_end, :last_day) is :over
  expect effect_on(day("2030-01-01"), advertised, Terms { ..advertised, ends: none }, :last_day)
    is :too_generous
}

test "settings are ranked by their complaints, and each links to them" with scenarios, test_tabs {
  play(() => {
    lee = lead_with_two_mismatches()
    lax = Terms { ..save20().terms, ends: day("2027-03-31"), minimum: 0 }
    add_promotion(lee, "LAX", settings: lax)
    complain(joined("ann"))
    tab = lee.open_tab("/mismatches")
    expect table_rows(tab, within: ".ranked") == [
      "SAVE20 Shoes | Allowed | Excluded | 3 | 3 | $43.00 | Too strict | Grant all",
      "SAVE20 Minimum spend | $40.00 | $50.00 | 2 | 2 | $17.40 | Too strict | Grant all",
    ]
    expect tab.attribute(css(".ranked tbody tr:nth-child(2) .bar span span"), "style")
        ?.contains("66%")
      == true
    expect table_rows(tab, within: ".unreported") == [
      "LAX Last day | Apr 1, 2027 | Mar 31, 2027 | Too strict",
      "LAX Minimum spend | $40.00 | No minimum | Too generous",
    ]

    tab.click("Complaints about SAVE20 Shoes: 3")
    expect tab.texts(css("tbody .row-link")) == ["#1004", "#1003", "#1002"]
    tab.back()
    tab.click("Complaints about SAVE20 Minimum spend: 2")
    expect tab.texts(css("tbody .row-link")) == ["#1002", "#1001"]
  })
}

test "each count links to just that many complaints, whatever has become of them"
    with scenarios, test_tabs {
  status = each(Status.all)
  play(() => {
    (lee, ann) = (lead_with_two_mismatches(), joined("ann"))
    add_promotion(lee, "AUTUMN", settings: set_up(also_excluding: :shoes))
    for code in ["SAVE20", "AUTUMN"] {
      for total in [Total(45), 46, 30, 70] { _ = report(ann, total, of: [:shoes], code: code) }
      _ = report(ann, 60, code: code)
    }

    match status {
      :waiting => {}
      :granted => decide(lee, 1001, :grant)
      :refused => decide(lee, 1001, :refuse, message: "We can't find this order.")
      :withdrawn => ann.send(Server.reports.withdraw(1001))
    }

    tab = lee.open_tab("/mismatches")
    counts = tab.texts(css(".ranked .bar"))
    expect counts.size == 4
    for row, count in counts {
      tab.click(css(".ranked tbody tr:nth-child({row + 1}) .bar"))
      expect "{tab.count(css("tbody .row-link"))}" == count
      tab.back()
    }
  })
}

test "a fixed setting keeps its count, and shows what it used to be" with scenarios, test_tabs {
  play(() => {
    lee = lead_with_two_mismatches()
    complain(joined("ann"))
    was = set_up(also_excluding: :shoes)
    revise_settings(lee, :change_from(day("2027-03-01")), was, save20().terms)
    wait(8 * 24h)
    _ = report(joined("bo"), 40, on: "2027-02-25")
    expect table_rows(signed_in("lee").open_tab("/mismatches"), within: ".ranked") == [
      "SAVE20 Shoes | Allowed | Excluded | 3 | 0 | $43.00 | Fixed | Grant all",
      "SAVE20 Minimum spend | $40.00 | $50.00 | 3 | 1 | $25.40 | Fixed | Grant all",
    ]
  })
}

test "many small complaints outrank a large one, and a part fix shows today's setting"
    with scenarios {
  play(() => {
    (lee, ann) = (lead_with_two_mismatches(), joined("ann"))
    for total in [Total(41), 42] { _ = report(ann, total, on: "2027-02-25") }
    _ = report(ann, 900, on: "2027-02-25", of: [:shoes])
    (was, now) = (set_up(also_excluding: :shoes), set_up(minimum: 45, also_excluding: :shoes))
    revise_settings(lee, :change_from(day("2027-03-01")), was, now)
    ranked = lee.send(Server.mismatches.ranking()).ranked
    expect ranked.map(it => it.condition.id()) == ["minimum", "shoes"]
    expect ranked[0].settings.minimum == 45 and ranked[0].effect is :too_strict
  })
}

test "a setting that's lowered too far is too generous, and is still blamed for that day"
    with scenarios, test_tabs {
  play(() => {
    lee = lead_with_save20()
    revise_settings(lee, :change_from(day("2027-03-01")), set_up(), set_up(minimum: 30))
    tab = lee.open_tab("/promotions/SAVE20")
    tab.click("Toys")
    expect try_basket(tab, "35")
      == "The checkout gives the discount, though the advert doesn't offer it."
    expect try_basket(tab, "45") == "The advert and the checkout both accept it."

    ann = joined("ann")
    expect answer(ann, report(ann, 45)) == "owed 9.00, minimum 40.00"
    expect lee.send(Server.cases.one(1001)).finding.causes == [:minimum]
    tab.click("Mismatches")
    expect table_rows(tab, within: ".ranked")
      == ["SAVE20 Minimum spend | $40.00 | $30.00 | 1 | 1 | $9.00 | Too generous | Grant all"]
  })
}

test "a mismatch expires with its promotion, and its complaints can still be granted"
    with scenarios, test_tabs {
  (days, effect, phase) = each((31, "Too strict", "Running"), (32, "Expired", "Ended"))
  play(() => {
    _ = lead_with_save20()
    _ = report(joined("ann"), 45)
    wait(days * 24h)
    tab = signed_in("lee").open_tab("/promotions")
    expect tab.has_text(css("tbody"), phase)
    tab.click("Mismatches")
    expect table_rows(tab, within: ".ranked")
      == ["SAVE20 Minimum spend | $40.00 | $50.00 | 1 | 0 | $9.00 | {effect} | Grant all"]
    tab.click("Grant all for SAVE20 Minimum spend")
    expect tab.is_visible("This grants 1 complaint, for $9.00 in all.")
  })
}

test "with no mismatches, the screen says so" with scenarios, test_tabs {
  play(() => {
    tab = signed_in("admin").open_tab("/mismatches")
    expect tab.is_visible("No setting has caused a complaint.")
      and tab.is_visible("There are no others.")
  })
}
