// What the tests share. A scene starts on 2027-03-01, while SAVE20 is running. Unless a test says
// otherwise, that's its promotion, and its baskets are toys with that date.
import calls { Edit, Seen }
import test_tabs { BrowserTab, css }
import time { Date }
import extra/data_table { Query }
import server/scenarios { Checkpoint, TestClient, wait }
import ../share/advert { Advert, Percent }
import ../share/basket { Basket, Contents, Total }
import ../share/codes { TypedCode }
import ../share/terms { Amount, Goods, Terms }
import ./account { joined, signed_in }
import ./decisions { Decision }
import ./grant { PaymentStatus }
import ./people { id_of, invited }
import ./promotions { NewPromotion }
import ./reports { NewReport }
import ./revisions { Revision }
import ./cases
import ./payout_records
import ./payouts
import ./queue

pub fn day(text: Str) -> Date { Date.parse(text) else panic("that isn't a date") }

// ## Promotions

// SAVE20 as it's advertised.
pub fn save20(percent: Percent = 20, minimum: Amount = 40) -> Advert {
  terms = Terms {
    starts: day("2027-02-01"),
    ends: day("2027-04-01"),
    minimum,
    excluded: [:electronics],
  }

  Advert { offer: :percent_off(percent), terms }
}

// SAVE20 as it's set up, which is the same but for too high a minimum.
pub fn set_up(minimum: Amount = 50, also_excluding: Goods? = none) -> Terms {
  var settings = save20(minimum: minimum).terms
  if also_excluding is some(kind) { settings.excluded.push(kind) }
  settings
}

pub fn new_promotion(
  code: Str = "SAVE20",
  advert: Advert = save20(),
  settings: Terms = set_up(),
) -> NewPromotion {
  NewPromotion { code: TypedCode(code), title: "Save 20", advert, settings }
}

pub fn add_promotion(
  lead: TestClient,
  code: Str,
  advert: Advert = save20(),
  settings: Terms = set_up(),
) {
  _ = lead.send(
    Server.promotions.add(new_promotion(code: code, advert: advert, settings: settings))
  )
}

// `was` is what the lead's form began from.
pub fn revise_advert(
  lead: TestClient,
  revision: Revision,
  was: Advert,
  now: Advert,
  code: Str = "SAVE20",
) {
  _ = lead.send(Server.revisions.revise_advert(code, revision, Edit.of(was, now)))
}

pub fn revise_settings(
  lead: TestClient,
  revision: Revision,
  was: Terms,
  now: Terms,
  code: Str = "SAVE20",
) {
  _ = lead.send(Server.revisions.revise_settings(code, revision, Edit.of(was, now)))
}

// ## People

// The admin records SAVE20. Returns Lee, who is a lead.
pub fn lead_with_save20(settings: Terms = set_up()) -> TestClient {
  add_promotion(signed_in("admin"), "SAVE20", settings: settings)
  invited("lee", :lead).0
}

// Lee is a lead, Gus is an agent, and the rest are shoppers.
pub data Cast { lee: TestClient, gus: TestClient, ann: TestClient, bo: TestClient, cy: TestClient }

// Pass Cy if they already have an account.
pub fn cast_with_save20(settings: Terms = set_up(), cy: TestClient? = none) -> Cast {
  Cast {
    lee: lead_with_save20(settings: settings),
    gus: invited("gus", :agent).0,
    ann: joined("ann", called: "Ann"),
    bo: joined("bo", called: "Bo"),
    cy: cy else joined("cy", called: "Cy"),
  }
}

pub fn set_disabled(staff: TestClient, name: Str, is_disabled: Bool) {
  staff.send(Server.people.set_disabled(id_of(staff, name), is_disabled))
}

// ## Complaints

pub fn toys(total: Total, on: Str = "2027-03-01") -> Basket {
  Basket { date: day(on), total, goods: [:toys] }
}

pub fn new_report(
  total: Total,
  on: Str = "2027-03-01",
  of: [Goods] = [:toys],
  code: Str = "SAVE20",
) -> NewReport {
  NewReport { code: TypedCode(code), date: day(on), total, goods: Contents(of), comment: "" }
}

// Returns the complaint's number.
pub fn report(
  shopper: TestClient,
  total: Total,
  on: Str = "2027-03-01",
  of: [Goods] = [:toys],
  code: Str = "SAVE20",
) -> Int {
  shopper.send(Server.reports.add(new_report(total, on: on, of: of, code: code)))
}

pub fn is_owed(shopper: TestClient, number: Int) -> Bool {
  shopper.send(Server.reports.one(number)).is_owed
}

// What the shopper is shown, as in "owed 9.00, minimum 40.00".
pub fn answer(shopper: TestClient, number: Int) -> Text {
  shown = shopper.send(Server.reports.one(number))
  verdict = if shown.is_owed { "owed {shown.discount}" } else { "not owed" }
  "{verdict}, minimum {shown.advert.terms.minimum}"
}

pub fn decide(agent: TestClient, number: Int, decision: Decision, message: Str = "") {
  seen = Seen.of(agent.send(Server.cases.one(number)).standing)
  agent.send(Server.decisions.decide(seen, decision, message))
}

// ## Payouts

// Gus has granted Ann $9.00 (1001) and $9.60 (1002), and Bo $9.20 (1003).
pub fn three_grants(cy: TestClient? = none) -> Cast {
  cast = cast_with_save20(cy: cy)
  for number in [report(cast.ann, 45), report(cast.ann, 48), report(cast.bo, 46)] {
    decide(cast.gus, number, :grant)
  }

  cast
}

// The complaints that the desk lists under that payment status.
pub fn on_desk(agent: TestClient, status: PaymentStatus) -> List<Int> {
  query = Query { filter: "payment:{status.name}", sort: "complaint", page_size: 100 }
  agent.send(Server.queue.list(none, query)).page.rows.map(row => row.number)
}

pub fn draw_up(lead: TestClient) -> Int { lead.send(Server.payouts.draw_up()) }

// Each is like "Ann 18.60 1001 1002".
pub fn lines_of(lead: TestClient, number: Int) -> List<Text> {
  lead.send(Server.payout_records.one(number)).lines
    .map(line => "{line.name} {line.amount} {line.reports.map(it => "{it}").join(" ")}")
}

// `failed` has the names of the shoppers whose payments failed.
pub fn settle(lead: TestClient, number: Int, failed: [Str] = []) {
  lead.send(Server.payouts.settle(number, "BANK-17", failed.map(name => id_of(lead, name))))
}

pub fn settle_by_form(tab: BrowserTab) {
  tab.click("Settle")
  tab.type("Payment reference", "BANK-17")
  tab.click("Yes, settle")
}

pub fn cancel(lead: TestClient, number: Int) {
  lead.send(Server.payouts.cancel(number, "The bank was shut."))
}

// ## Mail

// Each mail that they've been sent since then, with "|" between its lines. This first gives the
// queue time to empty.
pub fn mails_to(name: Str, since: Checkpoint) -> List<Text> {
  wait(10s)
  since.outgoing_calls("MAIL {name}@example.com").map(it => it.body.lines().join("|"))
}

// The first line of each of those.
pub fn news_for(name: Str, since: Checkpoint) -> List<Text> {
  mails_to(name, since).map(mail => Text(mail.cut('|').0))
}

// ## Screens

// The cells of a table, with a text for each row.
pub fn table_rows(tab: BrowserTab, within: Str = "main") -> List<Text> {
  width = tab.count(css("{within} thead th"))
  tab.texts(css("{within} tbody :is(td, th)")).chunks(width).map(cells => cells.join(" | "))
}

// What "Try a basket" says of that total, on a promotion's screen where some goods are ticked.
pub fn try_basket(tab: BrowserTab, total: Str) -> Text {
  tab.type("Basket total ($)", total)
  tab.click("Try it")
  tab.texts(css(".trial .alert")).join("")
}
