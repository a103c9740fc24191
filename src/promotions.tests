import server/scenarios { anonymous }
import ./account { joined }
import ./main { play }
import ./people { invited }

test "only the team can list the promotions" with scenarios {
  play(() => {
    listing = Server.promotions.list()
    expect invited("gus", :agent).0.send(listing).is_empty()
    expect joined("ann").send(listing) fails e and e.message == "That's only for the checkout team."
    expect anonymous().send(listing) fails e and e.kind is :signed_out
  })
}
