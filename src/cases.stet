// A complaint as the team sees it, checked against both the advert and the settings.
import server/backend { User }
import ../share/advert { Offer }
import ../share/basket { Basket }
import ../share/terms { Amount }
import ./access
import ./access { CaseFile, Team }
import ./account
import ./best_advert
import ./complaint { Complaint, OwedChange, Report, Status, Step }
import ./decisions
import ./decisions { Decision, Standing }
import ./finding { Finding }
import ./payout { LineResult }
import ./state { database, State }

pub data Case {
  key number: Int,
  shopper: Text,
  title: Text,
  report: Report,
  offer: Offer,
  finding: Finding,
  is_advert_outdated: Bool,  // It's only owed by an advert that has since been corrected.
  standing: Standing,
  amount_granted: Amount,
  choices: List<Choice>,
  events: List<CaseEvent>,
  payouts: List<PayoutEvent>,
  notes: List<CaseNote>,
  others: List<OtherComplaint>,
  next_waiting: Int?,
}

// A decision, and why this person can't make it, if they can't.
pub data Choice { key decision: Decision, obstacle: Text? }

pub data CaseEvent { step: Step, author: Text, message: Text, at: Moment, owed: OwedChange? }

// `result` is :open for the payout's being drawn up.
pub data PayoutEvent { payout: Int, result: LineResult, author: Text, at: Moment }

pub data CaseNote { author: Text, text: Text, at: Moment }

// Another complaint by the same shopper.
pub data OtherComplaint {
  key number: Int,
  code: Text,
  basket: Basket,
  status: Status,
  amount_granted: Amount,
}

export query one(user: User, db: State, number: Int) -> Case {
  team = access.team(user)
  file = access.case_file(db, team, number)
  saved = file.complaint
  promotion = access.promotion(db, team, saved.report.code)
  Case {
    number,
    shopper: account.name_of(db, file.shopper_id),
    title: promotion.title,
    report: saved.report,
    offer: saved.advert.offer,
    finding: file.finding(),
    is_advert_outdated: saved.advert
      != best_advert.for_basket(promotion.adverts, saved.report.basket),
    standing: decisions.standing(number, saved),
    amount_granted: saved.amount_granted,
    choices: Decision.all.map(decision => Choice {
      decision,
      obstacle: access.obstacle(team, file, promotion, decision).map(reason => Text(reason)),
    }),
    events: saved.events.map(event => CaseEvent {
      step: event.step,
      author: account.name_of(db, event.author_id),
      message: event.message,
      at: event.at,
      owed: event.owed,
    }),
    payouts: access.payout_steps(db, team, file).map(step => PayoutEvent {
      payout: step.payout,
      result: step.result,
      author: account.name_of(db, step.author_id),
      at: step.at,
    }),
    notes: access.notes(db, team, number).map(note => CaseNote {
      author: account.name_of(db, note.author_id),
      text: note.text,
      at: note.at,
    }),
    others: others_by_same_shopper(db, team, file),
    next_waiting: next_waiting(db, team, number),
  }
}

// The newest comes first.
fn others_by_same_shopper(db: State, team: Team, file: CaseFile) -> List<OtherComplaint> {
  numbers = access.numbers_by(db, team, file.shopper_id).filter(number => number != file.number)
  numbers.reversed().map(number => {
    Complaint { report, status, amount_granted, .. } = access.case_file(db, team, number).complaint
    OtherComplaint { number, code: report.code, basket: report.basket, status, amount_granted }
  })
}

// After the newest, this goes round to the oldest.
fn next_waiting(db: State, team: Team, current: Int) -> Int? {
  waiting = access.waiting_numbers(db, team).filter(number => number != current)
  waiting.min_by(number => (number < current, number))
}

// An agent looks up the order by this. It's with the accounts, which `one` can't reach.
export query shopper_email(user: User, number: Int) -> Text {
  file = access.case_file(database.state(), access.team(user), number)
  database.members().get(file.shopper_id)?.name else ""
}
