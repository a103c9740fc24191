// These tests break each rule in rules.stet on purpose. The mutations never do, so nothing else
// would notice if a rule were weakened or removed.
import ./fixtures { spring_advert }

// Returns the name of the rule that stops `user_id` from making this edit, or none if none does.
fn broken_rule(user_id: Str, role: Role, make_edit: fn(edit State)) -> Text? {
  before = sample_state()
  var after = copy before, tx = saved_state.fake_tx(user_id, Moment.epoch(), role.rank())
  make_edit(edit after)
  saved_state.run_rules(before, after, edit tx)
  tx.broken_rule.map(rule => "{rule.text()}")
}

fn sample_state() -> State {
  var sample = State {}
  sample.promotions.insert("SPRING20", spring_sale())
  sample
}

fn spring_sale() -> Promotion {
  Promotion { title: "Spring sale", adverts: History(spring_advert(), "lee", Moment.epoch()) }
}

test "only the team can set someone else's name" {
  expect broken_rule("ann", :shopper, db => db.names.put("ann", "Ann")) is none
  expect broken_rule("gus", :agent, db => db.names.put("ann", "Ann")) is none
  expect broken_rule("bo", :shopper, db => db.names.put("ann", "Ann"))
    == "only the team can set someone else's name"
}

test "only a lead records promotions" {
  expect broken_rule("lee", :lead, db => db.promotions.put("NEW", spring_sale())) is none
  expect broken_rule("gus", :agent, db => db.promotions.put("NEW", spring_sale()))
    == "only a lead records promotions"
}
