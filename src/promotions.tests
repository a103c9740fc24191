import server/scenarios { anonymous, wait }
import ./account { joined }
import ./fixtures { lead_with_sale, spring_advert, spring_sale, spring_settings }
import ./main { play }
import ./people { invited }

test "only the team can list the promotions" with scenarios {
  play(() => {
    listing = Server.promotions.list()
    expect invited("gus", :agent).0.send(listing).is_empty()
    expect joined("ann").send(listing) fails e and e.message == "That's only for the checkout team."
    expect anonymous().send(listing) fails e and e.kind is :signed_out
  })
}

test "a promotion is recorded twice, under a code in capitals" with scenarios {
  play(() => {
    (lee, _) = invited("lee", :lead)
    new = NewPromotion { ..spring_sale(), code: " spring20 " }
    expect lee.send(Server.promotions.add(new)) == "SPRING20"
    saved = lee.send(Server.promotions.one("Spring20"))
    expect saved.advert == spring_advert() and saved.settings == spring_settings()
    expect lee.send(Server.promotions.add(new)) fails e
      and e.message == "SPRING20 has already been recorded."
  })
}

test "an agent can read a promotion, but not record one" with scenarios {
  play(() => {
    (_, (gus, _)) = (lead_with_sale(), invited("gus", :agent))
    expect gus.send(Server.promotions.one("SPRING20")).settings.minimum == 50
    expect gus.send(Server.promotions.add(NewPromotion { ..spring_sale(), code: "NEW" })) fails e
      and e.message == "Only a lead can do that."
  })
}

test "a promotion is running from its first day through its last" {
  phases = ["2027-02-09", "2027-02-10", "2027-03-20", "2027-03-21"].map(
    text => phase_on(fixtures.day(text), spring_advert().terms)
  )
  expect phases == [Phase.upcoming, :running, :running, :ended]
}
