// Moves about in one tab in generated orders, ticking lines as failed. Wherever a lead has been
// meanwhile, a payout has to show just the ticks that they left on it, and settling records those.
import test_tabs { BrowserTab, css }
import server/scenarios
import ./account { sign_in_by_form }
import ./fixtures { Cast, decide, draw_up, report, settle_by_form, three_grants }
import ./main { play }

type Shopper = ann | bo
type Lead = lee | admin
type Number = Int where 1 <= it <= 2  // Both payouts have a line for each shopper.

type Step =
  | toggle(Shopper)
  | open(Number)
  | load(Number)
  | open_report
  | reload
  | back
  | back_and_forward
  | sign_in_as(Lead)

type Steps = List<Step> where it.size <= 12

fn Shopper.box(self) -> Text { "Payment failed for {@name}@example.com" }

fn payout_in(tab: BrowserTab) -> Int? { try tab.address().strip_prefix("/payouts/")?.to_int() }

fn move_about(steps: [Step]) {
  play(() => {
    Cast { lee, gus, ann, bo, .. } = three_grants()
    _ = draw_up(lee)
    for shopper in [ann, bo] { decide(gus, report(shopper, 41), :grant) }
    _ = draw_up(lee)

    tab = lee.open_tab("/account")  // There's no going back from here, so no step stays here.
    tab.visit("/payouts/1")
    var lead = Lead.lee, ticks = Set<(Lead, Int, Shopper)>()
    for step in steps {
      match step {
        :toggle(shopper) => if payout_in(tab) is some(number) {
          tab.click(shopper.box())
          tick = (lead, number, shopper)
          if ticks.has(tick) { _ = ticks.swap_remove(tick) } else { ticks.add(tick) }
        }
        :open(number) => {
          tab.click(css("nav a", text: "Payouts"))
          tab.click("Payout {number}")
        }
        :load(number) => tab.visit("/payouts/{number}")
        :open_report => if payout_in(tab) is not none { tab.click(css("tbody tr:last-child a")) }
        :reload => tab.reload()
        :back | :back_and_forward => {
          tab.back()
          if step is :back_and_forward or tab.address() == "/account" { tab.forward() }
        }
        :sign_in_as(next) => {
          tab.click("Sign out")
          sign_in_by_form(tab, next.name, "a-password")
          lead = next
        }
      }

      number = payout_in(tab) else continue
      expect Shopper.all.map(it => tab.is_checked(it.box()))
        == Shopper.all.map(it => ticks.has((lead, number, it)))
    }

    for number in 1..=2 {
      tab.visit("/payouts/{number}")
      settle_by_form(tab)
      expect tab.texts(css("tbody .badge")) == Shopper.all.map(
        it => Text(if ticks.has((lead, number, it)) { "Failed" } else { "Paid" })
      )
    }
  })
}

test "a payout shows and settles just the ticks that its lead left on it" (steps: Steps)
    with scenarios, test_tabs {
  set_time_limit(5m)
  move_about([Step.toggle(:bo)] + steps)
}

// A browser, and the page itself, may put back the fields of a screen that's returned to.
test "going back doesn't bring back the ticks as they used to be" with scenarios, test_tabs {
  away: List<Step> = each([Step.load(2), :load(1)], [Step.open(1)])
  move_about(
    [Step.toggle(:bo)] + away + [Step.toggle(:bo), :toggle(:ann), :back, :back, :sign_in_as(:lee)]
  )
}
