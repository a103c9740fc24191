// A payout's "Payment failed" ticks, which its tab keeps until the payout ends.
import test_tabs { BrowserTab, css }
import server/scenarios { wait }
import ./account { joined, sign_in_by_form }
import ./fixtures {
  Cast, decide, draw_up, lead_with_save20, report, settle_by_form, table_rows, three_grants,
}
import ./main { play }
import ./payout_records
import ./people { invited }

type Shopper = ann | bo

fn Shopper.box(self) -> Text { "Payment failed for {@name}@example.com" }

fn ticked(tab: BrowserTab) -> List<Shopper> { Shopper.all.filter(it => tab.is_checked(it.box())) }

test "a tick is kept while its line is out of sight" with scenarios, test_tabs {
  play(() => {
    Cast { lee, .. } = three_grants()
    tab = lee.open_tab("/payouts/{draw_up(lee)}")
    tab.click("Payment failed for bo@example.com")
    tab.type("Search", "ann")
    wait(1s)
    expect table_rows(tab).size == 1
    settle_by_form(tab)
    expect lee.send(Server.payout_records.one(1)).lines.map(line => line.result) == [:paid, :failed]
  })
}

test "a tick lasts until its payout ends, and isn't another payout's or another lead's"
    with scenarios, test_tabs {
  play(() => {
    (lee, gus) = (lead_with_save20(), invited("gus", :agent).0)
    for number in [report(joined("ann"), 45), report(joined("bo"), 46)] {
      decide(gus, number, :grant)
    }

    tab = lee.open_tab("/payouts/{draw_up(lee)}")
    for name in ["ann", "bo", "ann"] { tab.click("Payment failed for {name}@example.com") }
    tab.reload()
    expect ticked(tab) == [:bo]
    tab.click("#1002")
    tab.back()
    expect ticked(tab) == [:bo]
    tab.click(css("nav a", text: "Payouts"))
    tab.click("Payout 1")
    expect ticked(tab) == [:bo]
    expect lee.send(Server.payout_records.one(1)).lines.map(line => line.result) == [:open, :open]

    settle_by_form(tab)
    tab.click(css("nav a", text: "Payouts"))
    expect tab.texts(css(".stats dd")) == ["$9.20", "$0.00", "$9.00", "$0.00"]

    bos = "Payment failed for bo@example.com"
    tab.click("Draw up a payout")
    expect tab.address() == "/payouts/2" and not tab.is_checked(bos)
    tab.click(bos)
    tab.click("Sign out")
    sign_in_by_form(tab, "admin", "a-password")
    tab.visit("/payouts/2")
    expect not tab.is_checked(bos)
  })
}

test "a tick that the browser can't store is still settled" with scenarios, test_tabs {
  play(() => {
    Cast { lee, .. } = three_grants()
    tab = lee.open_tab("/payouts/{draw_up(lee)}")
    tab.set_storage_full(true)
    tab.click("Payment failed for bo@example.com")
    expect tab.has_text(css("#notices"), "couldn't be saved on this device")
    expect ticked(tab) == [:bo]
    settle_by_form(tab)
    expect tab.texts(css("tbody .badge")) == ["Paid", "Failed"]
  })
}

// ## Any walk through a tab

// These tests move about in generated orders, ticking lines as failed. Wherever a lead has been
// meanwhile, a payout has to show just the ticks that they left on it, and settling records those.

type Lead = lee | admin
type Number = Int where 1 <= it <= 2  // Both payouts have a line for each shopper.

type Step =
  | toggle(Shopper)
  | open(Number)
  | load(Number)
  | open_report
  | reload
  | back
  | back_and_forward
  | sign_in_as(Lead)

type Steps = List<Step> where it.size <= 12

fn payout_in(tab: BrowserTab) -> Int? { try tab.address().strip_prefix("/payouts/")?.to_int() }

fn move_about(steps: [Step]) {
  play(() => {
    Cast { lee, gus, ann, bo, .. } = three_grants()
    _ = draw_up(lee)
    for shopper in [ann, bo] { decide(gus, report(shopper, 41), :grant) }
    _ = draw_up(lee)

    tab = lee.open_tab("/account")  // There's no going back from here, so no step stays here.
    tab.visit("/payouts/1")
    var lead = Lead.lee, ticks = Set<(Lead, Int, Shopper)>()
    for step in steps {
      match step {
        :toggle(shopper) => if payout_in(tab) is some(number) {
          tab.click(shopper.box())
          tick = (lead, number, shopper)
          if ticks.has(tick) { _ = ticks.swap_remove(tick) } else { ticks.add(tick) }
        }
        :open(number) => {
          tab.click(css("nav a", text: "Payouts"))
          tab.click("Payout {number}")
        }
        :load(number) => tab.visit("/payouts/{number}")
        :open_report => if payout_in(tab) is not none { tab.click(css("tbody tr:last-child a")) }
        :reload => tab.reload()
        :back | :back_and_forward => {
          tab.back()
          if step is :back_and_forward or tab.address() == "/account" { tab.forward() }
        }
        :sign_in_as(next) => {
          tab.click("Sign out")
          sign_in_by_form(tab, next.name, "a-password")
          lead = next
        }
      }

      number = payout_in(tab) else continue
      expect ticked(tab) == Shopper.all.filter(it => ticks.has((lead, number, it)))
    }

    for number in 1..=2 {
      tab.visit("/payouts/{number}")
      settle_by_form(tab)
      expect tab.texts(css("tbody .badge")) == Shopper.all.map(
        it => Text(if ticks.has((lead, number, it)) { "Failed" } else { "Paid" })
      )
    }
  })
}

test "a payout shows and settles just the ticks that its lead left on it" (steps: Steps)
    with scenarios, test_tabs {
  set_time_limit(5m)
  move_about([Step.toggle(:bo)] + steps)
}

// A browser, and the page itself, may put back the fields of a screen that's returned to.
test "going back doesn't bring back the ticks as they used to be" with scenarios, test_tabs {
  away: List<Step> = each([Step.load(2), :load(1)], [Step.open(1)])
  move_about(
    [Step.toggle(:bo)] + away + [Step.toggle(:bo), :toggle(:ann), :back, :back, :sign_in_as(:lee)]
  )
}
