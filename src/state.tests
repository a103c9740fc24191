// These tests break each rule in rules.stet on purpose. The mutations never do, so nothing else
// would notice if a rule were weakened or removed.
import ./fixtures { spring_advert, spring_settings }

// Returns the name of the rule that stops `user_id` from making this edit, or none if none does.
fn broken_rule(user_id: Str, role: Role, make_edit: fn(edit State)) -> Text? {
  before = sample_state()
  var after = copy before, tx = saved_state.fake_tx(user_id, Moment.epoch(), role.rank())
  make_edit(edit after)
  saved_state.run_rules(before, after, edit tx)
  tx.broken_rule.map(rule => "{rule.text()}")
}

fn sample_state() -> State {
  var sample = State {}
  add_promotion(edit sample, "SPRING20")
  sample
}

fn add_promotion(edit db: State, code: Str) {
  adverts = History(spring_advert(), "lee", Moment.epoch())
  db.promotions.put(code, Promotion { title: "Spring sale", adverts })
  db.settings.put(code, for_team(History(spring_settings(), "lee", Moment.epoch())))
}

test "only the team can set someone else's name" {
  expect broken_rule("ann", :shopper, db => db.names.put("ann", "Ann")) is none
  expect broken_rule("gus", :agent, db => db.names.put("ann", "Ann")) is none
  expect broken_rule("bo", :shopper, db => db.names.put("ann", "Ann"))
    == "only the team can set someone else's name"
}

test "only a lead records promotions" {
  expect broken_rule("lee", :lead, db => add_promotion(edit db, "NEW")) is none
  expect broken_rule("gus", :agent, db => add_promotion(edit db, "NEW"))
    == "only a lead records promotions"
}

test "a promotion is recorded both as advertised and as set up" {
  rule = "a promotion is recorded both as advertised and as set up"
  expect broken_rule("lee", :lead, db => db.settings.remove("SPRING20")) == rule
  expect broken_rule("lee", :lead, db => db.promotions.remove("SPRING20")) == rule
}

test "no shopper owns a record of the settings" {
  anns = Private("ann", History(spring_settings(), "lee", Moment.epoch()))
  expect broken_rule("lee", :lead, db => db.settings.put("SPRING20", anns))
    == "no shopper owns a record of the settings"
}
