// These tests break each rule in rules.stet on purpose. The mutations never do, so nothing else
// would notice if a rule were weakened or removed.
import time { Date }
import ../share/basket { Basket }
import ../share/history { Version }
import ./complaint { Event, OwedChange, Step }
import ./payout { Ending, Outcome }
import ./fixtures { day, save20, set_up, toys }

// Returns the name of the rule that stops `user_id` from making this edit, or none if none does.
fn broken_rule(user_id: Str, role: Role, make_edit: fn(edit State)) -> Text? {
  broken_from(sample_state(), user_id, role, make_edit)
}

fn broken_from(before: State, user_id: Str, role: Role, make_edit: fn(edit State)) -> Text? {
  var after = copy before, tx = saved_state.fake_tx(user_id, Moment.epoch(), role.rank())
  make_edit(edit after)
  saved_state.run_rules(before, after, edit tx)
  tx.broken_rule.map(rule => "{rule.text()}")
}

// Ann's complaint, number 1, is owed. Bo's, number 2, is under the minimum.
fn sample_state() -> State {
  var sample = State {}
  add_promotion(edit sample, "SAVE20")
  add_complaint(edit sample, 1, "ann", complaint_about(toys(45)))
  add_complaint(edit sample, 2, "bo", complaint_about(toys(30)))
  sample
}

fn complaint_about(basket: Basket) -> Complaint {
  report = Report { code: "SAVE20", basket, comment: "", at: Moment.epoch() }
  Complaint { report, advert: save20() }
}

fn add_complaint(edit db: State, number: Int, shopper_id: Str, complaint: Complaint) {
  db.complaints.put(number, Private(shopper_id, complaint))
  db.settings_found.put(number, for_team(SettingsFound { terms: set_up() }))
}

fn edit_complaint(edit db: State, number: Int, make_edit: fn(edit Complaint)) {
  row = db.complaints.get(number) else panic("the sample has it")
  var complaint = copy opened(row)
  make_edit(edit complaint)
  db.complaints.put(number, Private(row.owner, complaint))
}

fn take_step(edit db: State, number: Int, step: Step, by: Str = "lee") {
  event = Event { step, author_id: by, at: Moment.epoch() }
  edit_complaint(edit db, number, complaint => complaint.record(event))
  row = db.complaints.get(number) else panic("the sample has it")
  amount = opened(row).amount_granted
  if step is :granted and amount > 0 {
    db.grants.put(number, for_team(Grant { shopper_id: row.owner, amount }))
  }
}

fn state_after(number: Int, step: Step) -> State {
  var db = sample_state()
  take_step(edit db, number, step)
  db
}

// Adds a version of the advert, and leaves its complaints alone.
fn advertise(edit db: State, since: Date?, advert: Advert, began_during_day: Bool = false) {
  version = Version {
    since,
    value: advert,
    author_id: "lee",
    recorded_at: Moment.epoch(),
    began_during_day,
  }

  _ = db.promotions.update("SAVE20", promotion => promotion.adverts.versions.push(version))
}

// Corrects the advert, along with both complaints' copies.
fn correct_minimum(edit db: State, minimum: Amount, by: Str = "lee") {
  advertise(edit db, none, save20(minimum: minimum))
  copy_advert(edit db, [1, 2], save20(minimum: minimum), by: by)
}

fn copy_advert(edit db: State, numbers: [Int], advert: Advert, by: Str = "lee") {
  for number in numbers {
    edit_complaint(edit db, number, complaint => {
      before = complaint.amount_owed()
      complaint.advert = copy advert
      owed = OwedChange { before, after: complaint.amount_owed() }
      complaint.record(Event { step: :rechecked, author_id: by, at: Moment.epoch(), owed })
    })
  }
}

fn add_promotion(edit db: State, code: Str) {
  adverts = History(save20(), "lee", Moment.epoch())
  db.promotions.put(code, Promotion { title: "Save 20", adverts })
  db.settings.put(code, for_team(History(set_up(), "lee", Moment.epoch())))
}

// ## Accounts

test "only the team can set someone else's name" {
  expect broken_rule("ann", :shopper, db => db.names.put("ann", "Ann")) is none
  expect broken_rule("gus", :agent, db => db.names.put("ann", "Ann")) is none
  expect broken_rule("bo", :shopper, db => db.names.put("ann", "Ann"))
    == "only the team can set someone else's name"
}

test "only an admin sets a role" {
  role = each(Role.agent, Role.lead, Role.admin)
  var tx = saved_state.fake_tx("lee", Moment.epoch(), role.rank())
  gus = members.add_account(edit tx, "gus@example.com", members.no_password(), database)
  members.set_role(edit tx, gus.id, Role.agent.rank(), members.allowed_by_app(), database)
  saved_state.run_rules(State {}, State {}, edit tx)
  expect tx.broken_rule.map(rule => "{rule.text()}")
    == if role is :admin { none } else { some("only an admin sets a role") }
}

// ## Promotions

test "only a lead records promotions" {
  expect broken_rule("lee", :lead, db => add_promotion(edit db, "NEW")) is none
  expect broken_rule("gus", :agent, db => add_promotion(edit db, "NEW"))
    == "only a lead records promotions"
}

test "no version of an advert or of the settings is rewritten" {
  rule = "no version of an advert or of the settings is rewritten"
  rewritten = for_team(History(save20().terms, "lee", Moment.epoch()))
  expect broken_rule("lee", :lead, db => db.settings.put("SAVE20", rewritten)) == rule
  expect broken_rule("lee", :lead, db => {
    _ = db.promotions.update("SAVE20", it => it.adverts.versions[0].value.terms.minimum = 41)
  }) == rule

  expect broken_rule("lee", :lead, db => correct_minimum(edit db, 41)) is none
}

test "a promotion has both an advert and settings" {
  rule = "a promotion has both an advert and settings"
  expect broken_rule("lee", :lead, db => db.settings.remove("SAVE20")) == rule
  expect broken_rule("lee", :lead, db => db.promotions.remove("SAVE20")) == rule
}

test "a promotion that has complaints isn't deleted" {
  expect broken_rule("lee", :lead, db => {
    db.promotions.remove("SAVE20")
    db.settings.remove("SAVE20")
  }) == "a basket that meets any advert of its day is owed"
}

// ## Reports

test "nobody reports in someone else's name" {
  complaint = complaint_about(toys(60))
  expect broken_rule("cy", :shopper, db => add_complaint(edit db, 3, "cy", complaint)) is none
  expect broken_rule("lee", :lead, db => add_complaint(edit db, 3, "cy", complaint))
    == "nobody reports in someone else's name"
}

test "what a shopper reported is never changed or deleted" {
  rule = "what a shopper reported is never changed or deleted"
  expect broken_rule("bo", :admin, db => db.complaints.remove(2)) == rule
  expect broken_rule("bo", :admin, db => {
    edit_complaint(edit db, 2, complaint => complaint.report.basket.total = 45)
  }) == rule
}

// ## Findings

test "each complaint has its own copy of the settings" {
  expect broken_rule("cy", :shopper, db => {
    db.complaints.put(3, Private("cy", complaint_about(toys(45))))
  }) == "each complaint has its own copy of the settings"
}

test "a new complaint copies the settings that its basket ran into" {
  rule = "a new complaint copies the settings that its basket ran into"
  as_advertised = for_team(SettingsFound { terms: save20().terms })
  expect broken_rule("cy", :shopper, db => {
    add_complaint(edit db, 3, "cy", complaint_about(toys(45)))
    db.settings_found.put(3, as_advertised)
  }) == rule

  expect broken_rule("cy", :shopper, db => db.settings_found.put(3, as_advertised)) == rule
}

test "no shopper owns a record of the settings" {
  anns = Private("ann", History(set_up(), "lee", Moment.epoch()))
  expect broken_rule("lee", :lead, db => db.settings.put("SAVE20", anns))
    == "no shopper owns a record of the settings"
}

test "no shopper owns a complaint's copy of the settings" {
  expect broken_rule("cy", :shopper, db => {
    add_complaint(edit db, 3, "cy", complaint_about(toys(45)))
    db.settings_found.put(3, Private("cy", SettingsFound { terms: set_up() }))
  }) == "no shopper owns a record of the settings"
}

test "fixing the settings never changes an earlier finding" {
  rule = "fixing the settings never changes an earlier finding"
  fixed = for_team(SettingsFound { terms: save20().terms })
  expect broken_rule("lee", :lead, db => db.settings_found.put(1, fixed)) == rule
  expect broken_rule("lee", :lead, db => db.settings_found.remove(1)) == rule
  expect broken_rule("lee", :lead, db => {
    edit_complaint(edit db, 2, complaint => complaint.advert.terms.minimum = 0)
  }) == rule
}

test "a complaint that's owed stays owed" {
  expect broken_rule("lee", :lead, db => {
    advertise(edit db, none, save20(minimum: 50))
    edit_complaint(edit db, 1, complaint => complaint.advert.terms.minimum = 50)
  }) == "a complaint that's owed stays owed"
}

const only_the_best = "a complaint only copies the best advert of its day"

test "a basket that meets any advert of its day is owed" {
  rule = "a basket that meets any advert of its day is owed"
  var judged_by_settings = complaint_about(toys(45))
  judged_by_settings.advert.terms = set_up()
  expect broken_rule("cy", :shopper, db => add_complaint(edit db, 3, "cy", judged_by_settings))
    == only_the_best

  // A change is stopped by that rule first, but a start would still have to find such a row.
  var unfair = sample_state()
  add_complaint(edit unfair, 3, "cy", judged_by_settings)
  expect unfair.is_fair(1) and unfair.is_fair(2) and not unfair.is_fair(3)

  expect broken_rule("lee", :lead, db => advertise(edit db, none, save20(minimum: 30))) == rule
  expect broken_rule("lee", :lead, db => correct_minimum(edit db, 30)) is none
}

test "a basket that only met the morning's advert is owed too" {
  var (db, tightened) = (sample_state(), complaint_about(toys(45)))
  tightened.advert.terms.minimum = 50
  advertise(edit db, day("2027-03-01"), tightened.advert, began_during_day: true)
  add_complaint(edit db, 3, "cy", tightened)
  expect db.is_fair(1) and db.is_fair(2) and not db.is_fair(3)
}

test "a complaint doesn't lose the morning's offer to a smaller one" {
  meaner = save20(percent: 10)
  expect broken_rule("lee", :lead, db => {
    advertise(edit db, day("2027-03-01"), meaner, began_during_day: true)
    copy_advert(edit db, [1, 2], meaner)
  }) == "an advert for other dates leaves a complaint's copy alone"
}

test "a new complaint can't have another offer, or be owed when it missed the advert" {
  advert = each(save20(percent: 50), save20(minimum: 0))
  complaint = Complaint { ..complaint_about(toys(30)), advert }
  expect broken_rule("cy", :shopper, db => add_complaint(edit db, 3, "cy", complaint))
    == only_the_best
}

test "a new version of the advert only reaches the complaints for its dates" {
  (their_date, day_after) = (day("2027-03-01"), day("2027-03-02"))
  expect broken_rule("lee", :lead, db => advertise(edit db, day_after, save20(percent: 50))) is none
  expect broken_rule("lee", :lead, db => {
    advertise(edit db, day_after, save20(percent: 50))
    copy_advert(edit db, [1], save20(percent: 50))
  }) == "an advert for other dates leaves a complaint's copy alone"

  expect broken_rule("lee", :lead, db => {
    advertise(edit db, their_date, save20(percent: 50))
    copy_advert(edit db, [1, 2], save20(percent: 50))
  }) is none

  expect broken_rule("lee", :lead, db => {
    advertise(edit db, their_date, save20(percent: 50))
    copy_advert(edit db, [1, 2], save20(percent: 99))
  }) == only_the_best
}

test "a complaint's copy of the advert is up to date" {
  left_behind = each(1, 2)
  expect broken_rule("lee", :lead, db => {
    advertise(edit db, none, save20(percent: 50))
    copy_advert(edit db, [3 - left_behind], save20(percent: 50))
  }) == "a complaint's copy of the advert is up to date"
}

// ## Decisions

const right_person = "only the right person decides, withdraws or reopens"

test "only the team decides, and nobody decides their own complaint" {
  step = each(Step.granted, Step.refused)
  expect broken_rule("gus", :agent, db => take_step(edit db, 2, step, by: "gus")) is none
  expect broken_rule("ann", :shopper, db => take_step(edit db, 2, step)) == right_person
  expect broken_rule("bo", :admin, db => take_step(edit db, 2, step)) == right_person
}

test "only its shopper withdraws a complaint, and only a lead reopens one" {
  expect broken_rule("bo", :shopper, db => take_step(edit db, 2, :withdrawn, by: "bo")) is none
  expect broken_rule("lee", :lead, db => take_step(edit db, 2, :withdrawn)) == right_person
  refused = state_after(2, :refused)
  expect broken_from(refused, "lee", :lead, db => take_step(edit db, 2, :reopened)) is none
  expect broken_from(refused, "gus", :agent, db => take_step(edit db, 2, :reopened)) == right_person
}

test "a lead's own refusal is only reopened by an advert that makes it owed" {
  refused = state_after(2, :refused)
  expect broken_from(refused, "bo", :admin, db => take_step(edit db, 2, :reopened)) == right_person
  expect broken_from(refused, "bo", :lead, db => {
    correct_minimum(edit db, 35)
    take_step(edit db, 2, :reopened)
  }) == right_person

  expect broken_from(refused, "bo", :lead, db => {
    correct_minimum(edit db, 30, by: "bo")
    take_step(edit db, 2, :reopened, by: "bo")
  }) is none

  // Ann's was owed all along.
  expect broken_from(state_after(1, :refused), "ann", :lead, db => {
    correct_minimum(edit db, 35)
    take_step(edit db, 1, :reopened)
  }) == right_person
}

test "a refusal is reopened when its complaint becomes owed" {
  expect broken_from(state_after(2, :refused), "lee", :lead, db => correct_minimum(edit db, 30))
    == "a refusal is reopened when its complaint becomes owed"
}

test "only a lead can refuse a discount that's owed" {
  expect broken_rule("lee", :lead, db => take_step(edit db, 1, :refused)) is none
  expect broken_rule("gus", :agent, db => take_step(edit db, 1, :refused))
    == "only a lead can refuse a discount that's owed"
}

test "only a lead grants more than 100 dollars" {
  var desk = sample_state()
  add_complaint(edit desk, 3, "cy", complaint_about(toys(500.02)))
  add_complaint(edit desk, 4, "cy", complaint_about(toys(500.03)))
  expect broken_from(desk, "gus", :agent, db => take_step(edit db, 3, :granted, by: "gus")) is none
  expect broken_from(desk, "lee", :lead, db => take_step(edit db, 4, :granted)) is none
  expect broken_from(desk, "gus", :agent, db => take_step(edit db, 4, :granted, by: "gus"))
    == "only a lead grants more than 100 dollars"
}

test "only a lead decides for someone who wrote the advert" {
  step = each(Step.granted, Step.refused)
  var desk = sample_state()
  add_complaint(edit desk, 3, "lee", complaint_about(toys(30)))
  expect broken_from(desk, "mo", :lead, db => take_step(edit db, 3, step, by: "mo")) is none
  expect broken_from(desk, "gus", :agent, db => take_step(edit db, 3, step, by: "gus"))
    == "only a lead decides for someone who wrote the advert"
}

test "a grant is final, and is for the advertised discount" {
  granted = state_after(1, :granted)
  step = each(Step.reopened, Step.refused, Step.withdrawn)
  expect broken_from(granted, each("lee", "ann"), :admin, db => take_step(edit db, 1, step))
    == right_person

  rule = "a grant is for the advertised discount, and is final"
  expect broken_from(granted, "lee", :lead, db => {
    edit_complaint(edit db, 1, complaint => complaint.amount_granted = 18)
  }) == rule

  expect broken_rule("lee", :lead, db => {
    take_step(edit db, 1, :granted)
    edit_complaint(edit db, 1, complaint => complaint.amount_granted = 8)
  }) == rule
}

// ## History and notes

test "a complaint's history says who made each change" {
  rule = "a complaint's history says who made each change"
  expect broken_rule("gus", :agent, db => take_step(edit db, 1, :granted, by: "lee")) == rule
  expect broken_rule("gus", :agent, db => {
    take_step(edit db, 2, :refused, by: "gus")
    edit_complaint(edit db, 2, complaint => complaint.events.clear())
  }) == rule

  expect broken_from(state_after(2, :refused), "lee", :lead, db => {
    edit_complaint(edit db, 2, complaint => complaint.events[0].author_id = "gus")
  }) == rule

  expect broken_rule("lee", :lead, db => {
    correct_minimum(edit db, 30)
    edit_complaint(edit db, 2, complaint => complaint.events.clear())
  }) == rule
}

test "a recheck records what was owed before and after" {
  owed: OwedChange? = each(
    none,
    some(OwedChange { before: 9, after: 9 }),
    some(OwedChange { before: none, after: 22.50 }),
  )
  expect broken_rule("lee", :lead, db => {
    advertise(edit db, none, save20(percent: 50))
    copy_advert(edit db, [1, 2], save20(percent: 50))
    edit_complaint(edit db, 1, complaint => complaint.events[0].owed = owed)
  }) == "a recheck records what was owed before and after"
}

test "only the team adds notes, and they stay as they are" {
  rule = "only the team adds notes, and they stay as they are"
  note = Note { text: "No such order.", author_id: "gus", at: Moment.epoch() }
  expect broken_rule("gus", :agent, db => db.notes.put((1, "a"), for_team(note))) is none
  expect broken_rule("ann", :shopper, db => db.notes.put((1, "a"), for_team(note))) == rule
  expect broken_rule("gus", :agent, db => db.notes.put((1, "a"), Private("ann", note))) == rule

  var noted = sample_state()
  noted.notes.put((1, "a"), for_team(note))
  expect broken_from(noted, "gus", :admin, db => db.notes.remove((1, "a"))) == rule
}

// ## Payouts

fn edit_grant(edit db: State, number: Int, make_edit: fn(edit Grant)) {
  row = db.grants.get(number) else panic("it has been granted")
  var granted = copy opened(row)
  make_edit(edit granted)
  db.grants.put(number, for_team(granted))
}

test "a new grant above zero is due, and nothing else becomes so" {
  rule = "a new grant above zero is due, and nothing else becomes so"
  anns = Grant { shopper_id: "ann", amount: 9 }
  wrong = each(
    for_team(Grant { ..anns, amount: 8 }),
    for_team(Grant { ..anns, shopper_id: "bo" }),
    for_team(Grant { ..anns, stage: :paid(Moment.epoch()) }),
    Private("ann", anns),
  )
  expect broken_rule("lee", :lead, db => {
    take_step(edit db, 1, :granted)
    db.grants.put(1, wrong)
  }) == rule

  expect broken_rule("lee", :lead, db => {
    take_step(edit db, 1, :granted)
    db.grants.remove(1)
  }) == rule

  var by_hand = state_after(1, :granted)
  by_hand.grants.remove(1)
  expect broken_from(by_hand, "lee", :lead, db => db.grants.put(1, for_team(anns))) == rule

  var tiny = sample_state()
  add_complaint(edit tiny, 3, "ann", complaint_about(toys(0.01)))
  expect broken_from(tiny, "lee", :lead, db => take_step(edit db, 3, :granted)) is none
  expect broken_from(tiny, "lee", :lead, db => {
    take_step(edit db, 3, :granted)
    db.grants.put(3, for_team(Grant { ..anns, amount: 0 }))
  }) == rule
}

test "a grant keeps its shopper and its amount" {
  (rule, granted) = ("a grant keeps its shopper and its amount", state_after(1, :granted))
  expect broken_from(granted, "lee", :lead, db => db.grants.remove(1)) == rule
  expect broken_from(granted, "lee", :lead, db => edit_grant(edit db, 1, it => it.amount = 8))
    == rule
  expect broken_from(
    granted,
    "lee",
    :lead,
    db => edit_grant(edit db, 1, it => it.shopper_id = "bo"),
  ) == rule
}

// Ann is due $9.00 and $9.60 on 1 and 3, and Bo $6.00 on 2.
fn all_granted() -> State {
  var db = sample_state()
  add_complaint(edit db, 3, "ann", complaint_about(toys(48)))
  for number in 1..=3 { take_step(edit db, number, :granted) }
  db
}

fn anns_line() -> Line {
  Line { email: "ann@example.com", name: "Ann", amount: 18.60, reports: [1, 3] }
}

fn draw_up(edit db: State, number: Int = 1, line: Line = anns_line(), by: Str = "lee") {
  var drawn = Payout { author_id: by, at: Moment.epoch(), lines: Map() }
  drawn.lines["ann"] = line
  db.payouts.put(number, for_team(drawn))
  for report in line.reports { move_grant(edit db, report, :in_payout(number)) }
}

fn move_grant(edit db: State, report: Int, stage: Stage) {
  edit_grant(edit db, report, granted => granted.stage = stage)
}

fn edit_payout(edit db: State, make_edit: fn(edit Payout)) {
  row = db.payouts.get(1) else panic("it has been drawn up")
  var saved = copy opened(row)
  make_edit(edit saved)
  db.payouts.put(1, for_team(saved))
}

fn drawn_up() -> State {
  var db = all_granted()
  draw_up(edit db)
  db
}

const paid_now = Stage.paid(Moment.epoch())

fn all_paid() -> Outcome { :settled("BANK-17", Set()) }

// Ends payout 1, and moves Ann's grants to that stage.
fn end(edit db: State, outcome: Outcome = all_paid(), stage: Stage = paid_now, by: Str = "lee") {
  edit_payout(edit db, it => it.ending = Ending { outcome, author_id: by, at: Moment.epoch() })
  for report in [1, 3] { move_grant(edit db, report, stage) }
}

fn settled() -> State {
  var db = drawn_up()
  end(edit db)
  db
}

test "only a lead draws up or ends a payout, in their own name" {
  rule = "only a lead draws up or ends a payout, in their own name"
  expect broken_from(all_granted(), "lee", :lead, db => draw_up(edit db)) is none
  expect broken_from(all_granted(), "lee", :agent, db => draw_up(edit db)) == rule
  expect broken_from(all_granted(), "mo", :lead, db => draw_up(edit db)) == rule
  expect broken_from(drawn_up(), "mo", :lead, db => end(edit db, by: "mo")) is none
  expect broken_from(drawn_up(), "mo", :agent, db => end(edit db, by: "mo")) == rule
  expect broken_from(drawn_up(), "mo", :lead, db => end(edit db)) == rule
}

test "nobody draws up or ends a payout that pays them" {
  rule = "nobody draws up or ends a payout that pays them"
  expect broken_from(all_granted(), "ann", :admin, db => draw_up(edit db, by: "ann")) == rule
  expect broken_from(drawn_up(), "ann", :admin, db => end(edit db, by: "ann")) == rule
}

test "a payout stays as it was drawn up, and ends only once" {
  rule = "a payout stays as it was drawn up, and ends only once"
  expect broken_from(drawn_up(), "lee", :lead, db => db.payouts.remove(1)) == rule
  expect broken_from(settled(), "lee", :lead, db => end(edit db, outcome: :cancelled("Oops.")))
    == rule
  expect broken_from(settled(), "lee", :lead, db => edit_payout(edit db, it => it.ending = none))
    == rule
  expect broken_from(
    drawn_up(),
    "lee",
    :lead,
    db => edit_payout(edit db, it => it.lines["ann"].email = "lee@example.com"),
  ) == rule
}

test "a line is exactly the sum of its shopper's grants in it" {
  line = each(
    Line { ..anns_line(), amount: 18.61 },
    Line { ..anns_line(), amount: 24.60, reports: [1, 2, 3] },
    Line { ..anns_line(), amount: 27.60, reports: [1, 1, 3] },
  )
  expect broken_from(all_granted(), "lee", :lead, db => draw_up(edit db, line: line))
    == "a line is exactly the sum of its shopper's grants in it"
}

test "a payout takes only what's due, which is then in it" {
  rule = "a payout takes only what's due, which is then in it"
  expect broken_from(drawn_up(), "lee", :lead, db => draw_up(edit db, number: 2)) == rule
  expect broken_from(all_granted(), "lee", :lead, db => {
    draw_up(edit db)
    move_grant(edit db, 3, :due)
  }) == rule
}

test "no grant stays in a payout that has ended" {
  expect broken_from(drawn_up(), "lee", :lead, db => {
    end(edit db)
    move_grant(edit db, 3, :in_payout(1))
  }) == "no grant stays in a payout that has ended"
}

test "a grant that's paid stays paid, and is never in another payout" {
  expect broken_from(settled(), "lee", :lead, db => move_grant(edit db, 1, :due))
    == "a grant that's paid stays paid"
  expect broken_from(settled(), "lee", :lead, db => draw_up(edit db, number: 2))
    == "a payout takes only what's due, which is then in it"
}

test "an ending pays just the lines that were settled and didn't fail" {
  rule = "a grant only moves along with its payout"
  unpaid = each(Outcome.settled("BANK-17", Set.of([Text("ann")])), Outcome.cancelled("Oops."))
  expect broken_from(drawn_up(), "lee", :lead, db => end(edit db, outcome: unpaid, stage: :due))
    is none
  expect broken_from(drawn_up(), "lee", :lead, db => end(edit db, outcome: unpaid)) == rule
  expect broken_from(drawn_up(), "lee", :lead, db => end(edit db, stage: :due)) == rule
}

test "a grant only moves along with its payout" {
  rule = "a grant only moves along with its payout"
  (report, stage) = each(
    (1, Stage.due),
    (1, Stage.paid(Moment.epoch())),
    (2, Stage.in_payout(1)),
    (2, Stage.paid(Moment.epoch())),
  )
  expect broken_from(drawn_up(), "lee", :lead, db => move_grant(edit db, report, stage)) == rule
  expect broken_from(all_granted(), "lee", :lead, db => {
    draw_up(edit db)
    move_grant(edit db, 2, :in_payout(1))
  }) == rule
}
