import server/scenarios { TestClient, anonymous }
import ../share/advert { Advert, Percent }
import ../share/basket { Total }
import ../share/terms { Terms }
import ./account { joined, signed_in }
import ./complaint { Status }
import ./fixtures {
  Cast, add_promotion, day, decide, report_of, report_save20, revise_save20, save20, toys,
}
import ./main { play }
import ./people { invited }
import ./promotions { NewPromotion }
import ./reports
import ./revisions

// SAVE20's advert, with nothing excluded.
fn advert(percent: Percent = 20) -> Advert {
  var advertised = save20(percent: percent)
  advertised.terms.excluded = []
  advertised
}

fn set_up(minimum: Amount = 50) -> Terms { Terms { ..advert().terms, minimum, excluded: [:toys] } }

// The minimum refused 1001 and 1002, and toys 1002 and 1003. 1004 isn't owed, and nothing explains
// 1005.
fn five_reports() -> Cast {
  new = NewPromotion { code: "SAVE20", title: "Save 20", advert: advert(), settings: set_up() }
  _ = signed_in("admin").send(Server.promotions.add(new))
  (ann, bo, cy) = (joined("ann"), joined("bo"), joined("cy"))
  _ = books(ann, 45)
  _ = report_save20(bo, 46, of: :toys)
  _ = report_save20(cy, 60, of: :toys)
  _ = books(joined("di"), 30)
  _ = books(joined("ed"), 70)
  Cast { lee: invited("lee", :lead).0, gus: invited("gus", :agent).0, ann, bo, cy }
}

fn books(shopper: TestClient, total: Total, on: Str = "2027-03-01") -> Int {
  report_save20(shopper, total, on: on, of: :books)
}

const yesterday = "2027-02-28"

fn batch_for(agent: TestClient, condition: Condition = :minimum) -> Batch {
  agent.send(Server.bulk_grants.batch("SAVE20", condition))
}

// Each is like "1001 9.00".
fn covered(agent: TestClient, condition: Condition = :minimum) -> List<Text> {
  batch_for(agent, condition: condition).amounts.map((number, amount) => "{number} {amount}")
}

// ## What a confirmation covers

test "a batch has just the waiting, owed complaints that its own setting refused" with scenarios {
  play(() => {
    Cast { lee, gus, ann, .. } = five_reports()

    // This has the same shopper, date and fault as 1001, but another code.
    add_promotion(lee, "SPRING20", set_up())
    _ = ann.send(Server.reports.add(report_of(toys(45, on: "2027-03-01"))))

    // The settings refuse these toys, but the basket misses the advert anyway.
    _ = report_save20(ann, 30, on: yesterday, of: :toys)
    expect covered(gus) == ["1001 9.00", "1002 9.20"]
    expect covered(gus, condition: :goods(:toys)) == ["1002 9.20", "1003 12.00"]
    expect covered(gus, condition: :last_day).is_empty()
    expect gus.send(Server.bulk_grants.batch("NONE", :minimum)) fails e and e.kind is :not_found
  })
}

test "a complaint is passed over if another of that day is waiting or granted, owed or not"
    with scenarios {
  (status, total) = (each(Status.all), each(Total(30), 70))
  play(() => {
    Cast { lee, ann, .. } = five_reports()
    other = books(ann, total)
    match status {
      :waiting => {}
      :granted => decide(lee, other, :grant)
      :refused => decide(lee, other, :refuse, message: "We can't find this order.")
      :withdrawn => ann.send(Server.reports.withdraw(other))
    }

    expect covered(lee)
      == if status is :waiting | :granted { ["1002 9.20"] } else { ["1001 9.00", "1002 9.20"] }
  })
}

test "a batch leaves out what that person couldn't grant by itself" with scenarios {
  play(() => {
    Cast { lee, gus, ann, bo, .. } = five_reports()
    totals: [Total] = [55, 65, 75, 500, 500.05]
    for i, shopper in [gus, lee, signed_in("admin"), ann, bo] {
      _ = report_save20(shopper, totals[i], on: yesterday, of: :toys)
    }

    // The admin wrote the advert. The limit of $100.00 is on each complaint, and not on the total.
    expect covered(gus, condition: :goods(:toys))[2..] == ["1007 13.00", "1009 100.00"]
    expect covered(lee, condition: :goods(:toys))[2..]
      == ["1006 11.00", "1008 15.00", "1009 100.00", "1010 100.01"]
  })
}

test "only the team gets a confirmation's figures" with scenarios {
  play(() => {
    ann = five_reports().ann
    expect ann.post_call(Server.bulk_grants.batch("SAVE20", :minimum)).status() == 403
    expect anonymous().post_call(Server.bulk_grants.batch("SAVE20", :minimum)).status() == 401
  })
}
