// The promotion that most tests use. A scene starts on 2027-03-01, in the middle of it.
import calls { Edit, Seen }
import test_tabs { BrowserTab, css }
import time { Date }
import server/scenarios { TestClient }
import ../share/advert { Advert }
import ../share/basket { Basket, Total }
import ../share/terms { Terms }
import ./decisions { Decision }
import ./people { invited }
import ./promotions { NewPromotion }
import ./reports { NewReport }
import ./revisions { Revision }
import ./cases

pub fn day(text: Str) -> Date { Date.parse(text) else panic("that isn't a date") }

pub fn spring_advert() -> Advert {
  terms = Terms {
    starts: day("2027-02-10"),
    ends: day("2027-03-20"),
    minimum: 40,
    excluded: [:gift_cards],
  }

  Advert { offer: :percent_off(20), terms }
}

// The minimum is too high, and shoes are excluded by mistake.
pub fn spring_settings() -> Terms {
  Terms { ..spring_advert().terms, minimum: 50, excluded: [:shoes, :gift_cards] }
}

pub fn spring_sale() -> NewPromotion {
  NewPromotion {
    code: "SPRING20",
    title: "Spring sale",
    advert: spring_advert(),
    settings: spring_settings(),
  }
}

// Neither the advert nor the settings exclude toys.
pub fn toys(total: Total, on: Str = "2027-02-25") -> Basket {
  Basket { date: day(on), total, goods: [:toys] }
}

pub fn report_of(basket: Basket, code: Str = "SPRING20") -> NewReport {
  NewReport { code, date: basket.date, total: basket.total, goods: basket.goods, comment: "" }
}

// Returns Lee, who is a lead and has recorded the spring sale.
pub fn lead_with_sale() -> TestClient {
  (lee, _) = invited("lee", :lead)
  _ = lee.send(Server.promotions.add(spring_sale()))
  lee
}

// Records a promotion like the spring sale, but with its own code and settings.
pub fn add_promotion(lead: TestClient, code: Str, settings: Terms) {
  _ = lead.send(Server.promotions.add(NewPromotion { ..spring_sale(), code, settings }))
}

pub fn decide(agent: TestClient, number: Int, decision: Decision, message: Str = "") {
  seen = Seen.of(agent.send(Server.cases.one(number)).standing)
  agent.send(Server.decisions.decide(seen, decision, message))
}

// Makes the spring sale's settings match its advert.
pub fn fix_settings(lead: TestClient, revision: Revision) {
  fix = Edit.of(spring_settings(), spring_advert().terms)
  _ = lead.send(Server.revisions.revise_settings("SPRING20", revision, fix))
}

// The cells of a table, with a text for each row.
pub fn table_rows(tab: BrowserTab, within: Str = "main") -> List<Text> {
  width = tab.count(css("{within} thead th"))
  tab.texts(css("{within} tbody :is(td, th)")).chunks(width).map(cells => cells.join(" | "))
}
