// Who may see and do what. Queries and mutations get their rows from these functions, and don't
// test the user themselves.
import calls
import server/backend { User }
import server/members { Members }
import server/private_rows
import server/private_rows { Private }
import ../share/basket { Basket }
import ../share/history { History }
import ../share/terms { Amount, Terms }
import ./complaint { Complaint, Status }
import ./finding
import ./finding { Finding }
import ./grant { Grant, Payment, PaymentStatus }
import ./payout { LineResult, Payout }
import ./roles { Role }
import ./state { Note, Promotion, SettingsFound, State }

pub fn is_team(user: User) -> Bool { user.role >= Role.agent.rank() }
pub fn is_lead(user: User) -> Bool { user.role >= Role.lead.rank() }

pub fn is_disabled(accounts: Members, user_id: Str) -> Bool {
  accounts.get(user_id)?.disabled == true
}

// A caller who is on the checkout team. Only this module can make one, so no query can skip the
// check.
pub check Team { pub readonly id: Text, pub readonly is_lead: Bool }

pub fn team(user: User) -> Team {
  claim succeeds == (user.role >= Role.agent.rank())
  claim if succeeds {
    result.id == user.id and result.is_lead == (user.role >= Role.lead.rank())
  }

  if not is_team(user) { fail calls.forbidden("That's only for the checkout team.") }
  Team { id: user.id, is_lead: is_lead(user) }
}

pub fn Team.check_is_lead(self) {
  if not @is_lead { fail calls.forbidden("Only a lead can do that.") }
}

// The team may read every private row.
pub fn read_for_team<T>(_team: Team, stored: Private<T>) -> read T {
  from stored

  stored.read(private_rows.read_as(stored.owner)) else panic("its owner can read it")
}

// ## Promotions

// A shopper has to know a code to learn about it, since some are only sent to a few people.
pub fn all_codes(db: State, _team: Team) -> List<Text> { db.promotions.all().keys() }

pub fn promotion(db: State, _team: Team, code: Str) -> Promotion {
  db.promotions.get(code) else fail no_such_promotion()
}

pub fn settings(db: State, team: Team, code: Str) -> History<Terms> {
  claim if succeeds {
    identical(some(result), state.contents(db.settings.row(code)))
  }

  stored = db.settings.get(code) else fail no_such_promotion()
  read_for_team(team, stored)
}

fn no_such_promotion() -> calls.CallError {
  calls.not_found("There's no promotion with that code.")
}

// A new complaint needs a copy of the settings, but it's a shopper who makes it. So the copy comes
// back in a row that only the team can open.
pub fn sealed_settings(db: State, code: Str, basket: Basket) -> Private<SettingsFound> {
  claim result.owner == state.team_owner
  claim if state.contents(db.settings.row(code)) is some(recorded) {
    state.contents(some(result))?.terms == finding.settings_at_checkout(recorded, basket)
  }

  stored = db.settings.get(code) else panic("every promotion has settings")
  history = stored.read(private_rows.read_as(stored.owner)) else panic("its owner can read it")
  terms = finding.settings_at_checkout(history, basket)
  prove if state.contents(db.settings.row(code)) is some(recorded) {
    identical(terms, finding.settings_at_checkout(recorded, basket))
  }

  state.for_team(SettingsFound { terms })
}

// ## A shopper's own complaints

// The oldest comes first.
pub fn own_numbers(db: State, user: User) -> List<Int> {
  db.complaints.all_with_key(it => it.shopper, user.id).keys()
}

// Someone else's complaint gets the same answer as one that doesn't exist.
pub fn own_complaint(db: State, user: User, number: Int) -> Complaint {
  claim succeeds == (db.complaints.row(number) is some(row) and row.owner == user.id)
  claim if succeeds {
    identical(some(result), state.contents(db.complaints.row(number)))
  }

  stored = db.complaints.get(number) else fail no_such_report()
  stored.read(private_rows.read_as(user.id)) else fail no_such_report()
}

// The row is the team's, so just this much of it comes back. It's none if no payout will pay it.
pub fn own_payment(db: State, user: User, number: Int) -> Payment? {
  claim result == state.payment_shown(db, user.id, number)

  stored = try db.grants.get(number)
  granted = stored.read(private_rows.read_as(stored.owner)) else panic("its owner can read it")
  if granted.shopper_id == user.id { granted.payment() } else { none }
}

fn no_such_report() -> calls.CallError { calls.not_found("You have no report with that number.") }

// ## The team's view of complaints

// Everything that's saved about one complaint.
pub data CaseFile { number: Int, shopper_id: Text, complaint: Complaint, settings: Terms }

pub fn CaseFile.finding(self) -> Finding {
  // The team and the shopper are never told different things.
  claim (result.verdict is not :terms_not_met) == @complaint.is_owed()
  claim identical(result, finding.of(@complaint.report.basket, @complaint.advert.terms, @settings))

  finding.of(@complaint.report.basket, @complaint.advert.terms, @settings)
}

pub fn case_file(db: State, team: Team, number: Int) -> CaseFile {
  claim if succeeds {
    result.number == number
      and db.complaints.row(number)?.owner == result.shopper_id
      and identical(some(result.complaint), state.contents(db.complaints.row(number)))
      and state.contents(db.settings_found.row(number))?.terms == result.settings
  }

  stored =
    db.complaints.get(number) else fail calls.not_found("There's no complaint with that number.")
  found = db.settings_found.get(number) else panic("it's saved along with the complaint")
  CaseFile {
    number,
    shopper_id: stored.owner,
    complaint: read_for_team(team, stored),
    settings: read_for_team(team, found).terms,
  }
}

// The oldest comes first. Open them one at a time, since they may not all fit in a request's
// memory.
pub fn all_numbers(db: State, _team: Team) -> List<Int> { db.complaints.all().keys() }

pub fn numbers_about(db: State, _team: Team, code: Str) -> List<Int> {
  db.complaints.all_with_key(it => it.code, code).keys()
}

pub fn numbers_by(db: State, _team: Team, shopper_id: Str) -> List<Int> {
  db.complaints.all_with_key(it => it.shopper, shopper_id).keys()
}

pub fn waiting_numbers(db: State, _team: Team) -> List<Int> {
  db.complaints.all_with_key(it => it.status, Status.waiting.name).keys()
}

pub fn notes(db: State, team: Team, number: Int) -> List<Note> {
  db.notes.all().under(number).values().map(stored => copy read_for_team(team, stored))
}

// This is none if there's nothing to pay.
pub fn payment_status(db: State, team: Team, file: CaseFile) -> PaymentStatus? {
  if file.complaint.amount_granted == 0 { return none }
  stored = db.grants.get(file.number) else return :paid_by_hand
  read_for_team(team, stored).stage.status()
}

// ## Decisions

pub type Decision = grant | refuse | reopen

// The most that an agent may grant on one complaint. The claims and the rules state it themselves,
// so that they'd notice a mistake here.
const agent_limit: Amount = 100
const over_the_limit = "Only a lead can grant more than ${agent_limit}."

// Why an agent may not grant a complaint. With `wrote_advert`, they may not refuse it either.
pub type LeadReason = wrote_advert | large_grant

// `promotion` is the one that the complaint is about.
pub fn lead_reason(file: CaseFile, promotion: Promotion) -> LeadReason? {
  if promotion.adverts.has_author(file.shopper_id) { return :wrote_advert }
  if file.complaint.discount() > agent_limit { :large_grant } else { none }
}

// Returns why they may not make this decision, or none if they may. The page is told this too, so
// it offers only what the server would allow.
pub fn obstacle(team: Team, file: CaseFile, promotion: Promotion, decision: Decision) -> Str? {
  // The rules would all hold if nothing could be decided, so this says what's allowed too.
  spec status = file.complaint.status
  spec wrote_advert = any version in promotion.adverts.versions {
    version.author_id == file.shopper_id
  }

  claim (result is none)
    == (file.shopper_id != team.id and match decision {
      :grant => status is :waiting
        and (team.is_lead or (file.complaint.discount() <= 100 and not wrote_advert))
      :refuse =>
        status is :waiting and (team.is_lead or not (file.complaint.is_owed() or wrote_advert))
      :reopen => status is :refused and team.is_lead
    })

  by = decider(team, file, promotion)
  obstacles(by, decision, file.complaint.status, is_owed: file.complaint.is_owed())
}

// Who would be deciding a complaint. Someone on the team may be its shopper too.
type Decider = its_shopper | agent(LeadReason?) | lead

fn decider(team: Team, file: CaseFile, promotion: Promotion) -> Decider {
  if file.shopper_id == team.id { return :its_shopper }
  if team.is_lead { :lead } else { :agent(lead_reason(file, promotion)) }
}

// Every reason that a decision can't be made. The first row that matches wins.
table obstacles(by: Decider, decision: Decision, status: Status, is_owed: Bool) -> Str? {
  :its_shopper                | _       | _          | _    => "This is your own complaint, so someone else has to decide it."
  _                           | _       | :granted   | _    => "This has been granted, which is final."
  _                           | _       | :withdrawn | _    => "The shopper has withdrawn this."
  :lead                       | :reopen | :refused   | _    => none
  :agent(_)                   | :reopen | :refused   | _    => "Only a lead can reopen a refusal."
  _                           | :reopen | :waiting   | _    => "This is already waiting for a decision."
  _                           | _       | :refused   | _    => "This has been refused. A lead can reopen it."
  :agent(some(:wrote_advert)) | _       | :waiting   | _    => "This shopper has written the promotion's advert, so only another lead can grant or refuse this."
  :agent(some(:large_grant))  | :grant  | :waiting   | _    => over_the_limit
  :agent(_)                   | :refuse | :waiting   | true => "Only a lead can refuse a discount that's owed."
  _                           | _       | :waiting   | _    => none
}

// ## Payouts

// The oldest comes first.
pub fn grant_numbers(db: State, _team: Team) -> List<Int> { db.grants.all().keys() }

pub fn grant(db: State, team: Team, number: Int) -> Grant {
  claim db.grant(number) == result

  read_for_team(team, db.grants.get(number) else panic("a grant is never removed"))
}

// A payout's taking a grant, whose `result` is then :open, or its ending.
pub data PayoutStep { payout: Int, result: LineResult, author_id: Text, at: Moment }

// This is all that an agent may read of payouts. The oldest comes first.
pub fn payout_steps(db: State, team: Team, file: CaseFile) -> List<PayoutStep> {
  var steps = List<PayoutStep>()
  for row in db.payouts.all() {
    (number, saved) = (row.key(), read_for_team(team, row.value()))
    if not saved.has_report(file.shopper_id, file.number) { continue }
    steps.push(PayoutStep {
      payout: number,
      result: :open,
      author_id: saved.author_id,
      at: saved.at,
    })

    ending = saved.ending else continue
    result = saved.result_for(file.shopper_id)
    steps.push(PayoutStep { payout: number, result, author_id: ending.author_id, at: ending.at })
  }

  steps
}

// The oldest comes first.
pub fn payout_numbers(db: State, team: Team) -> List<Int> {
  team.check_is_lead()
  db.payouts.all().keys()
}

pub fn payout(db: State, team: Team, number: Int) -> Payout {
  claim succeeds == (team.is_lead and db.payouts.row(number) is not none)
  claim if succeeds { identical(some(result), db.payout(number)) }

  team.check_is_lead()
  stored = db.payouts.get(number) else fail calls.not_found("There's no payout with that number.")
  read_for_team(team, stored)
}

pub fn open_payout(db: State, team: Team, number: Int) -> Payout {
  saved = payout(db, team, number)
  if saved.ending is none { return saved }
  fail calls.invalid("Payout {number} has already been {saved.status().name}.")
}

// Returns why they may not end this open payout, or none if they may. The page is told this too.
pub fn obstacle_to_ending(team: Team, saved: Payout) -> Str? {
  if not saved.lines.has(team.id) { return none }
  "This payout has a line for you, so someone else has to settle or cancel it."
}

// Why a shopper's grants are left out of a payout that this person draws up.
pub table LeftOut | text: Str {
  own             | "This is yours, so someone else has to draw it up."
  disabled        | "Their account is disabled, so this waits until it's enabled."
}

pub fn left_out(team: Team, accounts: Members, shopper_id: Str) -> LeftOut? {
  if shopper_id == team.id { return :own }
  if is_disabled(accounts, shopper_id) { :disabled } else { none }
}
