import server/scenarios { anonymous, kill, start }
import ./account { joined }
import ./fixtures { lead_with_sale, report_of, spring_advert, toys }
import ./main { play }

test "a basket that met the advert is owed, though the settings refuse it" with scenarios {
  play(() => {
    (_, ann) = (lead_with_sale(), joined("ann"))
    number = ann.send(Server.reports.add(NewReport { ..report_of(toys(45)), code: " spring20" }))
    shown = ann.send(Server.reports.one(number))
    expect number == 1001 and shown.is_owed and shown.discount == 9
    expect shown.advert == spring_advert() and shown.report.code == "SPRING20"
  })
}

test "a basket that missed an advertised condition isn't owed" with scenarios {
  play(() => {
    (_, ann) = (lead_with_sale(), joined("ann"))
    with_gift_card = Basket { ..toys(80), goods: [:toys, :gift_cards] }
    for basket in [toys(39.99), toys(60, on: "2027-02-09"), with_gift_card] {
      number = ann.send(Server.reports.add(report_of(basket)))
      expect not ann.send(Server.reports.one(number)).is_owed
    }

    expect ann.send(Server.reports.mine()).map(shown => shown.number) == [1003, 1002, 1001]
  })
}

test "an unknown code, a date to come and a repeat are each refused in words" with scenarios {
  play(() => {
    (_, ann) = (lead_with_sale(), joined("ann"))
    expect ann.send(Server.reports.add(NewReport {
      ..report_of(toys(45)),
      code: "SPRING2O",
    })) fails e and e.message.starts_with("We have no promotion with the code SPRING2O.")

    expect ann.send(Server.reports.add(report_of(toys(45, on: "2027-03-02")))) fails e
      and e.message == "That date hasn't come yet."

    reporting = Server.reports.add(report_of(toys(45, on: "2027-03-01")))
    _ = ann.send(reporting)
    expect ann.send(reporting) fails e
      and e.message == "You've already reported this basket. It's number 1001."
    expect joined("bo").send(reporting) == 1002
  })
}

test "nobody else can read a shopper's report" with scenarios {
  play(() => {
    (_, ann, bo) = (lead_with_sale(), joined("ann"), joined("bo"))
    number = ann.send(Server.reports.add(report_of(toys(45))))
    expect bo.send(Server.reports.one(number)) fails e and e.kind is :not_found
    expect bo.send(Server.reports.mine()).is_empty()
    expect anonymous().send(Server.reports.one(number)) fails e and e.kind is :signed_out
  })
}

test "a report is saved once, even if it's sent again after the server is killed" with scenarios {
  play(() => {
    (_, ann) = (lead_with_sale(), joined("ann"))
    same_call = ann.with_header("idempotency-key", "k1")
    expect same_call.send(Server.reports.add(report_of(toys(45)))) == 1001
    kill()
    start([])
    expect same_call.send(Server.reports.add(report_of(toys(45)))) == 1001
    expect ann.send(Server.reports.mine()).map(shown => shown.is_owed) == [true]
  })
}
