import calls { Edit }
import test_tabs { css }
import server/scenarios { TestClient, wait }
import ../share/basket { Basket, Total }
import ./account { joined, signed_in }
import ./complaint { Status }
import ./fixtures {
  add_promotion, day, decide, fix_settings, lead_with_sale, report_of, spring_advert, spring_sale,
  spring_settings, table_rows, toys,
}
import ./main { play }
import ./promotions { NewPromotion }
import ./reports
import ./revisions

fn shoes(total: Total) -> Basket { Basket { ..toys(total), goods: [:shoes] } }

// Shoes cause three complaints and the minimum two, since the basket of 45 counts against both.
fn complain(ann: TestClient) {
  for basket in [toys(42), shoes(45), shoes(70), shoes(100)] {
    _ = ann.send(Server.reports.add(report_of(basket)))
  }

  // None of these counts: one missed the advert, one met the settings, and one is withdrawn.
  for basket in [shoes(30), toys(60), toys(48)] {
    _ = ann.send(Server.reports.add(report_of(basket)))
  }

  ann.send(Server.reports.withdraw(1007))
}

test "a mismatch only has an effect while its dates last" {
  advertised = spring_advert().terms
  late_start = Terms { ..advertised, starts: day("2027-02-12") }
  expect effect_on(day("2027-02-11"), advertised, late_start, :first_day) is :too_strict
  expect effect_on(day("2027-02-12"), advertised, late_start, :first_day) is :over

  early_end = Terms { ..advertised, ends: day("2027-03-15") }
  expect effect_on(day("2027-03-20"), advertised, early_end, :last_day) is :too_strict
  expect effect_on(day("2027-03-21"), advertised, early_end, :last_day) is :over
  expect effect_on(day("2030-01-01"), advertised, Terms { ..advertised, ends: none }, :last_day)
    is :too_generous
}

test "settings are ranked by their complaints, and each links to them" with scenarios, test_tabs {
  play(() => {
    lee = lead_with_sale()
    lax = Terms { ..spring_advert().terms, ends: day("2027-03-19"), minimum: 0 }
    _ = lee.send(Server.promotions.add(NewPromotion {
      ..spring_sale(),
      code: "LAX",
      settings: lax,
    }))

    complain(joined("ann"))
    tab = lee.open_tab("/mismatches")
    expect table_rows(tab, within: ".ranked") == [
      "SPRING20 Shoes | Allowed | Excluded | 3 | 3 | $43.00 | Too strict | Grant all",
      "SPRING20 Minimum spend | $40.00 | $50.00 | 2 | 2 | $17.40 | Too strict | Grant all",
    ]
    expect tab.attribute(css(".ranked tbody tr:nth-child(2) .bar span span"), "style")
        ?.contains("66%")
      == true
    expect table_rows(tab, within: ".unreported") == [
      "LAX Last day | Mar 20, 2027 | Mar 19, 2027 | Too strict",
      "LAX Minimum spend | $40.00 | No minimum | Too generous",
    ]

    tab.click("Complaints about SPRING20 Shoes: 3")
    expect tab.texts(css("tbody .row-link")) == ["#1004", "#1003", "#1002"]
    tab.back()
    tab.click("Complaints about SPRING20 Minimum spend: 2")
    expect tab.texts(css("tbody .row-link")) == ["#1002", "#1001"]
  })
}

test "each count links to just that many complaints, whatever has become of them"
    with scenarios, test_tabs {
  status = each(Status.all)
  play(() => {
    (lee, ann) = (lead_with_sale(), joined("ann"))
    add_promotion(lee, "AUTUMN", advert: spring_advert(), settings: spring_settings())
    for code in ["SPRING20", "AUTUMN"] {
      for basket in [shoes(45), shoes(46), shoes(30), shoes(70), toys(60)] {
        _ = ann.send(Server.reports.add(report_of(basket, code: code)))
      }
    }

    match status {
      :waiting => {}
      :granted => decide(lee, 1001, :grant)
      :refused => decide(lee, 1001, :refuse, message: "We can't find this order.")
      :withdrawn => ann.send(Server.reports.withdraw(1001))
    }

    tab = lee.open_tab("/mismatches")
    counts = tab.texts(css(".ranked .bar"))
    expect counts.size == 4
    for row, count in counts {
      tab.click(css(".ranked tbody tr:nth-child({row + 1}) .bar"))
      expect "{tab.count(css("tbody .row-link"))}" == count
      tab.back()
    }
  })
}

test "a fixed setting keeps its count, and shows what it used to be" with scenarios, test_tabs {
  play(() => {
    lee = lead_with_sale()
    complain(joined("ann"))
    fix_settings(lee, :change_from(day("2027-03-01")))
    wait(8 * 24h)
    _ = joined("bo").send(Server.reports.add(report_of(toys(40))))
    expect table_rows(signed_in("lee").open_tab("/mismatches"), within: ".ranked") == [
      "SPRING20 Shoes | Allowed | Excluded | 3 | 0 | $43.00 | Fixed | Grant all",
      "SPRING20 Minimum spend | $40.00 | $50.00 | 3 | 1 | $25.40 | Fixed | Grant all",
    ]
  })
}

test "many small complaints outrank a large one, and a part fix shows today's setting"
    with scenarios {
  play(() => {
    (lee, ann) = (lead_with_sale(), joined("ann"))
    for basket in [toys(41), toys(42), shoes(900)] {
      _ = ann.send(Server.reports.add(report_of(basket)))
    }

    part_fix = Edit.of(spring_settings(), Terms { ..spring_settings(), minimum: 45 })
    _ = lee.send(
      Server.revisions.revise_settings("SPRING20", :change_from(day("2027-03-01")), part_fix)
    )
    ranked = lee.send(Server.mismatches.ranking()).ranked
    expect ranked.map(it => it.condition.id()) == ["minimum", "shoes"]
    expect ranked[0].settings.minimum == 45 and ranked[0].effect is :too_strict
  })
}

test "with no mismatches, the screen says so" with scenarios, test_tabs {
  play(() => {
    tab = signed_in("admin").open_tab("/mismatches")
    expect tab.is_visible("No setting has caused a complaint.")
      and tab.is_visible("There are no others.")
  })
}
