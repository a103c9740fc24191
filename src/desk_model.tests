// Plays generated histories on the real server and on a plain model, and compares what shoppers and
// the team are shown. The model is written from NOTES.md and README.md, and calls none of the app's
// own checks.
import calls { Edit }
import time
import extra/data_table { Query }
import server/scenarios { Checkpoint, TestClient, checkpoint, wait }
import ../share/advert { Advert, Offer }
import ../share/checking { Condition }
import ../share/terms { Amount, Money, Terms }
import ./account { joined, signed_in }
import ./bulk_grants { Batch, Granted }
import ./cases
import ./complaint { Status }
import ./decisions { Decision }
import ./fixtures {
  cancel, day, decide, draw_up, is_owed, on_desk, report, set_disabled, set_up, settle,
}
import ./grant { PaymentStatus }
import ./main { play }
import ./mismatches
import ./payout_records
import ./people { invited }
import ./promotions { NewPromotion }
import ./queue
import ./reports { NewReport }
import ./revisions { Revision }

// Everything has only a few values, so that ties and limits come up often.
type Day = Int where 2 <= it <= 5    // of March
type Level = Int where 1 <= it <= 4  // in hundreds of dollars
type Code = spring | summer
type Person = ann | gus | lee | admin  // a shopper, an agent, a lead and an admin

data Cart { date: Day, total: Level, has_shoes: Bool }

data Limits { starts_late: Bool, ends_early: Bool, minimum: Level, excludes_shoes: Bool }

data Record { limits: Limits, is_half_price: Bool }

// How a version is recorded for a day that already has one.
type Repeat = correction | further_change

type Action =
  | report(Person, Code, Cart)
  | withdraw(Person, which: u8)
  | decide(Person, which: u8, Decision)
  | advertise(Code, since: Day?, Repeat, Record)
  | set_up(Code, since: Day?, Repeat, Limits)
  | pay(Person, Paying)
  | open_grant_all(Person, Code, Setting, is_ann_disabled: Bool)
  | confirm_grant_all(Person, is_ann_disabled: Bool)

type Setting = first_day | last_day | minimum | shoes

// `failing` picks the line that failed, if it's less than the number of lines.
type Paying = draw_up(is_ann_disabled: Bool) | settle(which: u8, failing: Level) | cancel(which: u8)

// ## The model

data Filed {
  by: Person,
  code: Code,
  cart: Cart,
  advert: Record,
  settings: Limits,
  status: Status = :waiting,
  dollars_granted: Int = 0,
  rechecks: List<(Int?, Int?)> = [],  // the dollars owed before and after each
  mails: Int = 0,
}

// Each record has a value for the end of every day, and the days on which a version began.
data Calendar<T: Owned> {
  on: Map<Int, T>,
  first_days: List<Int> = [1],
  midnights: List<Int> = [],         // the days whose first version was recorded ahead
  short_lived: List<(Int, T)> = [],  // what was changed again on the day that it began
}

fn calendar<T: Owned + Copy>(value: T) -> Calendar<T> {
  var on = Map<Int, T>()
  for date in 1..=5 { on[date] = copy value }
  Calendar { on }
}

// Returns false if that's no change.
fn Calendar.set_from<T: Owned + Copy + Equal>(
  edit self,
  first: Int,
  repeat: Repeat,
  value: T,
  today: Int,
) -> Bool {
  if @on[first] == value { return false }
  if first > today {
    @midnights.push(first)
  } else if repeat is :further_change and first > 1 and @first_days.has(first) {
    @short_lived.push((first, copy @on[first]))
  }

  for date in first..=5 {
    if date > first and @first_days.has(date) { break }
    @on[date] = copy value
  }

  @first_days.push(first)
  true
}

// All that was in force on that day, from morning to night.
fn Calendar.during<T: Owned + Copy>(self, date: Int) -> List<T> {
  var values = List<T>()
  if not @midnights.has(date) { values.push(@on[date - 1]) }
  for (its_date, value) in @short_lived {
    if its_date == date { values.push(value) }
  }

  values.push(@on[date])
  values
}

data Model {
  adverts: List<Calendar<Record>>,
  settings: List<Calendar<Limits>>,
  today: Int = 1,
  revised_by_lee: List<Code> = [],  // The admin recorded them all.
  filed: List<Filed> = [],
  payouts: List<Drawn> = [],
  confirmations: Map<Int, Confirmation> = Map(),  // the last that each person opened
}

// `covered` has the position of each complaint, and its dollars.
data Confirmation { code: Code, setting: Setting, covered: List<(Int, Int)> }

// `results` has a word for each person who has a line, in order of address.
data Drawn { positions: List<Int>, results: List<(Person, Text)> }

fn missed(cart: Cart, limits: Limits) -> List<Text> {
  var names = List<Text>()
  if limits.starts_late and cart.date == 2 { names.push("first_day") }
  if limits.ends_early and cart.date == 5 { names.push("last_day") }
  if cart.total < limits.minimum { names.push("minimum") }
  if cart.has_shoes and limits.excludes_shoes { names.push("shoes") }
  names
}

fn Filed.is_owed(self) -> Bool { missed(@cart, @advert.limits).is_empty() }

// The other offer is 150 dollars off.
fn Record.dollars_off(self, cart: Cart) -> Int {
  if @is_half_price { cart.total * 50 } else { min(150, cart.total * 100) }
}

fn Filed.dollars_off(self) -> Int { @advert.dollars_off(@cart) }

fn Filed.dollars_owed(self) -> Int? {
  if @is_owed() { @dollars_off() } else { none }
}

// Of the day's adverts that it meets, it takes the last of the most generous, or else the day's
// last.
fn Model.advert_for(self, code: Code, cart: Cart) -> Record {
  met = @adverts[Int(code)].during(cart.date).filter(it => missed(cart, it.limits).is_empty())
  most = met.map(it => it.dollars_off(cart)).max()
  met.last_where(it => it.dollars_off(cart) == most) else @adverts[Int(code)].on[cart.date]
}

// Returns false if the action should be refused.
fn Model.apply(edit self, action: Action) -> Bool {
  match action {
    :report(by, code, cart) => @report(by, code, cart)
    :withdraw(by, which) => {
      edit filed = @filed[which % @filed.size]
      if filed.by != by or filed.status is not :waiting { return false }
      filed.status = :withdrawn
      true
    }
    :decide(by, which, decision) => {
      is_by_author = @is_by_author(@filed[which % @filed.size])
      @filed[which % @filed.size].decide(by, decision, is_by_author)
    }
    :advertise(code, since, repeat, record) => @advertise(code, since else 1, repeat, record)
    :set_up(code, since, repeat, limits) =>
      @settings[Int(code)].set_from(since else 1, repeat, limits, @today)
    :pay(by, paying) => by is :lee | :admin and @pay(by, paying)
    :open_grant_all(by, code, setting, is_ann_disabled) => {
      if by is :ann { return false }
      @confirmations[Int(by)] = @confirmation(by, code, setting, is_ann_disabled)
      true
    }
    :confirm_grant_all(by, is_ann_disabled) => @grant_all(by, is_ann_disabled)
  }
}

fn Model.report(edit self, by: Person, code: Code, cart: Cart) -> Bool {
  if @filed.count(it => it.by == by) >= 20 { return false }
  for it in @filed {
    is_same = (it.by, it.code, it.cart.date, it.cart.total) == (by, code, cart.date, cart.total)
    if is_same and it.status is not :withdrawn { return false }
  }

  // Of all the settings that were live that day, it ran into the last that would refuse it.
  set_up = @settings[Int(code)]
  that_day = set_up.during(cart.date)
  settings = that_day.last_where(it => not missed(cart, it).is_empty()) else set_up.on[cart.date]
  @filed.push(Filed { by, code, cart, advert: @advert_for(code, cart), settings })
  true
}

fn Model.is_by_author(self, filed: Filed) -> Bool {
  filed.by is :admin or (filed.by is :lee and @revised_by_lee.has(filed.code))
}

fn Filed.decide(edit self, by: Person, decision: Decision, is_by_author: Bool) -> Bool {
  is_lead = by is :lee | :admin
  if by is :ann or by == @by or (is_by_author and not is_lead) { return false }
  match (decision, @status) {
    (:grant, :waiting) if is_lead or @dollars_off() <= 100 =>
      (@status, @dollars_granted) = (:granted, @dollars_off())
    (:refuse, :waiting) if is_lead or not @is_owed() => @status = :refused
    (:reopen, :refused) if is_lead => @status = :waiting
    else => return false
  }

  @mails += 1
  true
}

fn Filed.waits_on(self, code: Code, setting: Setting) -> Bool {
  @code == code
    and @status is :waiting
    and @is_owed()
    and missed(@cart, @settings).has(setting.name)
}

fn Model.confirmation(
  self,
  by: Person,
  code: Code,
  setting: Setting,
  is_ann_disabled: Bool,
) -> Confirmation {
  var covered = List<(Int, Int)>()
  for i, filed in @filed {
    that_day = @filed.count(
      it => (it.by, it.cart.date) == (filed.by, filed.cart.date) and it.status is not :withdrawn
    )
    var alone = copy filed
    if filed.waits_on(code, setting)
        and that_day == 1
        and not (is_ann_disabled and filed.by is :ann)
        and alone.decide(by, :grant, @is_by_author(filed)) {
      covered.push((i, alone.dollars_granted))
    }
  }

  Confirmation { code, setting, covered }
}

fn Model.grant_all(edit self, by: Person, is_ann_disabled: Bool) -> Bool {
  Confirmation { code, setting, covered } = copy @confirmations[Int(by)]
  now = @confirmation(by, code, setting, is_ann_disabled).covered
  if covered.is_empty() or not covered.all(it => now.has(it)) { return false }
  for (i, amount) in covered {
    edit filed = @filed[i]
    (filed.status, filed.dollars_granted) = (:granted, amount)
    filed.mails += 1
  }

  true
}

fn Model.advertise(edit self, code: Code, first: Int, repeat: Repeat, record: Record) -> Bool {
  if not @adverts[Int(code)].set_from(first, repeat, record, @today) { return false }
  @revised_by_lee.push(code)
  adverts = @filed.map(it => @advert_for(it.code, it.cart))
  for i, edit filed in @filed {
    if filed.code != code { continue }
    revised = Filed { ..filed, advert: adverts[i] }
    if filed.is_owed() and not revised.is_owed() { continue }
    if revised.is_owed() and not filed.is_owed() and filed.status is :refused {
      filed.status = :waiting
    }

    (before, after) = (filed.dollars_owed(), revised.dollars_owed())
    if filed.advert != revised.advert { filed.rechecks.push((before, after)) }
    if filed.status is :waiting and before != after { filed.mails += 1 }
    filed.advert = revised.advert
  }

  true
}

// The result of each payout that this complaint was in.
fn Model.results_of(self, position: Int) -> List<Text> {
  @payouts
    .filter(drawn => drawn.positions.has(position))
    .flat_map(drawn => drawn.results.filter(it => it.0 == @filed[position].by).map(it => copy it.1))
}

fn Model.payment_of(self, position: Int) -> PaymentStatus? {
  if @filed[position].dollars_granted == 0 { return none }
  results = @results_of(position)
  if results.has("paid") { :paid } else if results.has("open") { :in_payout } else { :due }
}

fn Model.positions(self, status: PaymentStatus) -> List<Int> {
  List.filled_by(@filed.size, i => i).filter(i => @payment_of(i) == status)
}

// One of the numbers that this gives is of no payout.
fn Model.payout_number(self, which: u8) -> Int { 1 + Int(which) % (@payouts.size + 1) }

fn Model.pay(edit self, by: Person, paying: Paying) -> Bool {
  match paying {
    :draw_up(is_ann_disabled) => {
      positions = @positions(:due)
        .filter(i => @filed[i].by != by and not (is_ann_disabled and @filed[i].by is :ann))
      if positions.is_empty() { return false }
      people = [Person.admin, :ann, :gus, :lee].filter(it => positions.any(i => @filed[i].by == it))
      @payouts.push(Drawn { positions, results: people.map(it => (it, Text("open"))) })
      true
    }
    :settle(which, failing) =>
      @end(by, which, line => if line == failing - 1 { "failed" } else { "paid" })
    :cancel(which) => @end(by, which, _ => "cancelled")
  }
}

fn Model.end(edit self, by: Person, which: u8, result_of: fn(Int) -> Text) -> Bool {
  number = @payout_number(which)
  if number > @payouts.size { return false }
  edit results = @payouts[number - 1].results
  if results.any(it => it.0 == by or it.1 != "open") { return false }
  for line, edit result in results { result.1 = result_of(line) }
  true
}

// ## The server

fn march(date: Int) -> time.Date { day("2027-03-0{date}") }

fn dollars(count: Int) -> Amount { Money.units(count * 100) }

fn Code.text(self) -> Text { @name.upper_ascii() }

fn Limits.terms(self) -> Terms {
  Terms {
    starts: march(if @starts_late { 3 } else { 2 }),
    ends: march(if @ends_early { 4 } else { 5 }),
    minimum: dollars(@minimum * 100),
    excluded: if @excludes_shoes { [:shoes] } else { [] },
  }
}

fn Record.advert(self) -> Advert {
  offer: Offer = if @is_half_price { :percent_off(50) } else { :amount_off(150) }
  Advert { offer, terms: @limits.terms() }
}

table Setting.condition(self) -> Condition {
  :first_day => :first_day
  :last_day  => :last_day
  :minimum   => :minimum
  :shoes     => :goods(:shoes)
}

fn Confirmation.batch(self) -> Batch {
  amounts = Map.of(@covered, it => (1001 + it.0, dollars(it.1)))
  Batch { code: @code.text(), condition: @setting.condition(), amounts }
}

// Returns the revision that sets a record from that day, and the value that its form begins from.
fn Calendar.revising<T: Owned + Copy>(self, since: Day?, repeat: Repeat) -> (Revision, T) {
  first = since else return (:correction_of(none), @on[1])
  if repeat is :correction and @first_days.has(first) {
    return (:correction_of(march(first)), @on[first])
  }

  (:change_from(march(first)), @on[first])
}

// `model` is from before the action.
fn send(clients: [TestClient], model: Model, action: Action) {
  lee = clients[Int(Person.lee)]
  match action {
    :report(by, code, cart) => {
      _ = clients[Int(by)].send(Server.reports.add(NewReport {
        code: code.text(),
        date: march(cart.date),
        total: dollars(cart.total * 100),
        goods: if cart.has_shoes { [:shoes, :toys, :shoes] } else { [:toys] },
        comment: "",
      }))
    }
    :withdraw(by, which) =>
      clients[Int(by)].send(Server.reports.withdraw(1001 + Int(which) % model.filed.size))
    :decide(by, which, decision) =>
      decide(clients[Int(by)], 1001 + Int(which) % model.filed.size, decision, message: "Because.")
    :advertise(code, since, repeat, record) => {
      (revision, shown) = model.adverts[Int(code)].revising(since, repeat)
      change = Edit.of(shown.advert(), record.advert())
      _ = lee.send(Server.revisions.revise_advert(code.text(), revision, change))
    }
    :set_up(code, since, repeat, limits) => {
      (revision, shown) = model.settings[Int(code)].revising(since, repeat)
      change = Edit.of(shown.terms(), limits.terms())
      _ = lee.send(Server.revisions.revise_settings(code.text(), revision, change))
    }
    :pay(by, :draw_up(_)) => _ = draw_up(clients[Int(by)])
    :pay(by, :settle(which, failing)) => {
      number = model.payout_number(which)
      failed = model.payouts.get(number - 1)?.results.get(failing - 1).map(it => it.0)
      settle(clients[Int(by)], number, failed: if failed is some(it) { [it.name] } else { [] })
    }
    :pay(by, :cancel(which)) => cancel(clients[Int(by)], model.payout_number(which))
    :open_grant_all(by, code, setting, is_ann_disabled) => {
      shown = clients[Int(by)].send(Server.bulk_grants.batch(code.text(), setting.condition()))
      expect shown == model.confirmation(by, code, setting, is_ann_disabled).batch()
    }
    :confirm_grant_all(by, _) => {
      shown = model.confirmations[Int(by)]
      granted = clients[Int(by)].send(Server.bulk_grants.grant(shown.batch(), "Sorry."))
      expect granted == Granted {
        complaints: shown.covered.size,
        total: dollars(shown.covered.sum(it => it.1)),
        waiting: model.filed.count(it => it.waits_on(shown.code, shown.setting))
          - shown.covered.size,
      }
    }
  }
}

// A failure of the server's own isn't a refusal.
fn is_accepted(clients: [TestClient], model: Model, action: Action) -> Bool {
  send(clients, model, action) catch e {
    expect e.kind is :invalid | :forbidden | :not_found
    return false
  }

  true
}

// ## Comparing them

fn compare_reports(client: TestClient, person: Person, model: Model) {
  shown = client.send(Server.reports.mine()).reversed()
  own = model.filed.filter(it => it.by == person)
  expect shown.map(it => (copy it.advert, it.is_owed, it.discount, it.status, it.amount_granted))
    == own.map(
      it => (
        it.advert.advert(),
        it.is_owed(),
        dollars(it.dollars_off()),
        it.status,
        dollars(it.dollars_granted),
      )
    )

  for i, filed in own {
    expect shown[i].updates.filter_map(it => it.owed).map(it => (it.before, it.after))
      == filed.rechecks.map(it => (it.0.map(dollars), it.1.map(dollars)))
  }
}

fn compare_mails(since: Checkpoint, model: Model) {
  for i, filed in model.filed {
    sent = since.outgoing_calls("MAIL {filed.by.name}@example.com")
    expect sent.count(it => it.contains("/reports/{1001 + i}")) == filed.mails
  }
}

fn compare_findings(agent: TestClient, model: Model) {
  for i, filed in model.filed {
    found = agent.send(Server.cases.one(1001 + i)).finding
    refused_on = missed(filed.cart, filed.settings)
    expect found.settings == filed.settings.terms()
    expect found.failed_as_advertised.map(it => it.id()) == missed(filed.cart, filed.advert.limits)
    expect found.failed_as_set_up.map(it => it.id()) == refused_on
    expect found.verdict.name == match (filed.is_owed(), refused_on.is_empty()) {
      (false, _) => "terms_not_met"
      (true, false) => "wrong_settings"
      (true, true) => "unexplained"
    }
  }
}

fn compare_ranking(agent: TestClient, model: Model) {
  var expected = List<(Int, Int, Text, Text, Int)>()
  for code in Code.all {
    counted =
      model.filed.filter(it => it.code == code and it.is_owed() and it.status is not :withdrawn)
    for name in ["first_day", "last_day", "minimum", "shoes"] {
      caused = counted.filter(it => missed(it.cart, it.settings).has(name))
      cents = caused.sum(it => it.dollars_off() * 100)
      waiting = caused.count(it => it.status is :waiting)
      if not caused.is_empty() {
        expected.push((caused.size, cents, code.text(), name, waiting))
      }
    }
  }

  ranked = agent.send(Server.mismatches.ranking()).ranked
  expect ranked.map(
    it => (it.complaints, it.discounts.units, copy it.code, it.condition.id(), it.waiting)
  ) == expected.sorted_by(it => (-it.0, -it.1))
}

fn compare_marks(agent: TestClient, model: Model) {
  var expected = List<Int>()
  for i, filed in model.filed {
    if filed.status is :waiting and (filed.dollars_off() > 100 or model.is_by_author(filed)) {
      expected.push(1001 + i)
    }
  }

  query = Query { filter: "needs_lead:yes", sort: "complaint", page_size: 100 }
  expect agent.send(Server.queue.list(none, query)).page.rows.map(it => it.number) == expected
}

fn compare_totals(agent: TestClient, model: Model) {
  totals = agent.send(Server.queue.list(none, Query {})).totals
  waiting = model.filed.filter(it => it.status is :waiting)
  owed = waiting.filter(it => it.is_owed())
  expect totals.waiting == waiting.size and totals.waiting_owed == owed.size
  expect totals.still_owed == dollars(owed.sum(it => it.dollars_off()))
  expect totals.granted == dollars(model.filed.sum(it => it.dollars_granted))
}

fn compare_payments(clients: [TestClient], since: Checkpoint, model: Model) {
  (gus, lee) = (clients[Int(Person.gus)], clients[Int(Person.lee)])
  for status in PaymentStatus.all {
    expect on_desk(gus, status) == model.positions(status).map(i => 1001 + i)
  }

  totals = lee.send(Server.payout_records.overview()).totals
  expect [totals.due, totals.in_payouts, totals.paid, totals.paid_by_hand].map(it => it.units)
    == PaymentStatus.all.map(
      it => model.positions(it).sum(i => model.filed[i].dollars_granted * 100)
    )

  for i, filed in model.filed {
    told = clients[Int(filed.by)].send(Server.reports.one(1001 + i)).payment
    expect told.map(it => it is :paid(_)) == model.payment_of(i).map(it => it is :paid)
    steps = gus.send(Server.cases.one(1001 + i)).payouts.map(it => Text(it.result.name))
    expect steps == model.results_of(i)
      .flat_map(it => if it == "open" { [copy it] } else { [Text("open"), copy it] })
  }

  var receipts = List<(Person, Text)>()
  for i, drawn in model.payouts {
    lines = lee.send(Server.payout_records.one(1 + i)).lines
    expect lines.size == drawn.results.size
    for at, (person, result) in drawn.results {
      own = drawn.positions.filter(it => model.filed[it].by == person)
      sum = own.sum(it => model.filed[it].dollars_granted)
      expect lines[at].email == "{person.name}@example.com" and lines[at].result.name == result
      expect lines[at].amount.units == sum * 100 and lines[at].reports == own.map(it => 1001 + it)
      if result == "paid" { receipts.push((person, "We've paid you ${sum}.00")) }
    }
  }

  for person in Person.all {
    subjects =
      since.outgoing_calls("MAIL {person.name}@example.com").map(it => it.header("subject"))
    expect subjects.filter(it => it.contains("paid")).sorted()
      == receipts.filter(it => it.0 == person).map(it => copy it.1).sorted()
  }
}

// Ann is disabled just while that action is taken, unless she's the one to take it.
fn Action.disables_ann(self) -> Bool {
  match self {
    :pay(by, :draw_up(true)) | :open_grant_all(by, _, _, true) | :confirm_grant_all(by, true) =>
      by is not :ann
    else => false
  }
}

// The adverts in `scheduled` are recorded on the 1st, and all the rest happens on the 5th.
fn play_both(advert: Record, settings: Limits, scheduled: Scheduled, actions: [Action]) {
  play(() => {
    var clients = [
      joined("ann"),
      invited("gus", :agent).0,
      invited("lee", :lead).0,
      signed_in("admin"),
    ]
    var model = Model { adverts: [], settings: [] }
    for code in Code.all {
      new = NewPromotion {
        code: code.text(),
        title: "Sale",
        advert: advert.advert(),
        settings: settings.terms(),
      }

      _ = clients[Int(Person.admin)].send(Server.promotions.add(new))
      model.adverts.push(calendar(advert))
      model.settings.push(calendar(settings))
    }

    for (code, since, repeat, record) in scheduled {
      action = Action.advertise(code, since, repeat, record)
      was_accepted = is_accepted(clients, model, action)
      expect was_accepted == model.apply(action)
    }

    wait(4 * 24h)
    model.today = 5
    start = checkpoint()
    for action in actions {
      if action is :withdraw(_, _) | :decide(_, _, _) and model.filed.is_empty() { continue }
      if action is :confirm_grant_all(by, _) and not model.confirmations.has(Int(by)) { continue }
      is_ann_disabled = action.disables_ann()
      if is_ann_disabled { set_disabled(clients[Int(Person.gus)], "ann", true) }
      was_accepted = is_accepted(clients, model, action)
      if is_ann_disabled {
        set_disabled(clients[Int(Person.gus)], "ann", false)
        clients[Int(Person.ann)] = signed_in("ann")
      }

      expect was_accepted == model.apply(action)
      for person in Person.all { compare_reports(clients[Int(person)], person, model) }
      compare_ranking(clients[Int(Person.gus)], model)
      wait(10s)
      compare_mails(start, model)
    }

    compare_findings(clients[Int(Person.gus)], model)
    compare_marks(clients[Int(Person.gus)], model)
    compare_totals(clients[Int(Person.gus)], model)
    compare_payments(clients, start, model)
  })
}

type Scheduled = List<(Code, Day, Repeat, Record)> where it.size <= 3
type Actions = List<Action> where it.size <= 20

test "the server agrees with a plain model of the desk" (
  advert: Record,
  settings: Limits,
  scheduled: Scheduled,
  actions: Actions,
) with scenarios {
  set_time_limit(5m)

  // The second time through brings repeats, and decisions about what has been revised.
  play_both(advert, settings, scheduled, actions + actions)
}

type Changes = List<(Repeat, Limits)> where it.size <= 5

// A history of any actions seldom has several changes on one day.
test "a complaint blames settings that refused it at any time on its day" (
  settings: Limits,
  changes: Changes,
) with scenarios {
  set_time_limit(5m)
  var actions = changes.map(((repeat, limits)) => Action.set_up(:spring, 3, repeat, limits))
  for date in 3..=4 {
    actions.push(:report(:ann, :spring, Cart { date, total: 2, has_shoes: false }))
    actions.push(:report(:ann, :spring, Cart { date, total: 3, has_shoes: true }))
  }

  open_to_all = Limits { starts_late: false, ends_early: false, minimum: 1, excludes_shoes: false }
  play_both(Record { limits: open_to_all, is_half_price: true }, settings, [], actions)
}

type AdvertChanges = List<(Repeat, Record)> where it.size <= 5

test "a basket takes the best advert of its day, whether it's reported before a change or after" (
  advert: Record,
  scheduled: Record?,
  changes: AdvertChanges,
) with scenarios {
  set_time_limit(5m)
  date: Day = each(3, 5)
  carts = [Level(2), 3, 4].map(total => Cart { date, total, has_shoes: total == 4 })
  actions = carts.map(cart => Action.report(:ann, :spring, cart))
    + changes.map(((repeat, record)) => Action.advertise(:spring, date, repeat, record))
    + carts.map(cart => Action.report(:gus, :spring, cart))

  var ahead: Scheduled = []
  if scheduled is some(record) { ahead = [(:spring, date, :further_change, record)] }
  play_both(advert, advert.limits, ahead, actions)
}

// Someone is granted a new complaint, and then the admin or Lee acts on the payouts.
data Round { shopper: Person, date: Day, total: Level, is_by_admin: Bool, payings: Payings }
type Payings = List<Paying> where it.size <= 3
type Rounds = List<Round> where it.size <= 6

// A history of any actions seldom gets as far as a grant.
test "each grant is due, in one payout or paid, as the model says" (rounds: Rounds) with scenarios {
  set_time_limit(5m)
  var actions = List<Action>()
  for i, round in rounds {
    by: Person = if round.is_by_admin { :admin } else { :lee }
    actions.push(:report(round.shopper, :spring, Cart {
      date: round.date,
      total: round.total,
      has_shoes: false,
    }))

    actions.push(:decide(if round.shopper is :lee { :admin } else { :lee }, u8(i), :grant))
    for paying in round.payings { actions.push(:pay(by, paying)) }
  }

  open_to_all = Limits { starts_late: false, ends_early: false, minimum: 1, excludes_shoes: false }
  play_both(Record { limits: open_to_all, is_half_price: true }, open_to_all, [], actions + actions)
}

// A report may be refused or withdrawn at once.
type Fate = waits | refused | withdrawn
type Reports = List<(Person, Code, Cart, Fate)> where it.size <= 8

// Something may happen between someone's opening a confirmation and confirming it.
data Attempt { by: Person, setting: Setting, meanwhile: Action?, is_ann_disabled: (Bool, Bool) }
type Attempts = List<Attempt> where it.size <= 4

// A history of any actions seldom has a confirmation that covers anything.
test "a confirmation covers and grants what the model says" (
  reports: Reports,
  attempts: Attempts,
  is_half_price: Bool,
) with scenarios {
  set_time_limit(5m)
  first = Cart { date: 2, total: 1, has_shoes: true }
  var actions: List<Action> = [:report(:ann, :spring, first)]
  for i, (by, code, cart, fate) in reports {
    actions.push(:report(by, code, cart))
    match fate {
      :waits => {}
      :refused => actions.push(:decide(if by is :lee { :admin } else { :lee }, u8(i + 1), :refuse))
      :withdrawn => actions.push(:withdraw(by, u8(i + 1)))
    }
  }

  for attempt in attempts {
    actions.push(:open_grant_all(attempt.by, :spring, attempt.setting, attempt.is_ann_disabled.0))
    if attempt.meanwhile is some(action) { actions.push(action) }
    actions.push(:confirm_grant_all(attempt.by, attempt.is_ann_disabled.1))
  }

  open_to_all = Limits { starts_late: false, ends_early: false, minimum: 1, excludes_shoes: false }
  strict = Limits { starts_late: true, ends_early: true, minimum: 4, excludes_shoes: true }
  play_both(Record { limits: open_to_all, is_half_price }, strict, [], actions + actions)
}
