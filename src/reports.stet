// The shopper's side: reporting a refused code, and reading why it failed.
import calls
import time { Date }
import server/backend { Now, ServerZone, Tx, User }
import server/private_rows { Private }
import ../share/advert { Advert }
import ../share/basket { Basket, Contents, Total }
import ../share/codes
import ../share/codes { TypedCode }
import ../share/terms { Amount }
import ./access
import ./complaint { Comment, Complaint, Event, Report, Status, Step }
import ./state { State }
import ./today

pub data NewReport { code: TypedCode, date: Date, total: Total, goods: Contents, comment: Comment }

// A complaint as its shopper sees it.
pub data Explanation {
  key number: Int,
  title: Text,
  report: Report,
  advert: Advert,
  is_owed: Bool,
  discount: Amount,
  status: Status,
  amount_granted: Amount,
  updates: List<Update>,
}

// A shopper isn't told who on the team did what.
pub data Update { step: Step, message: Text, at: Moment }

fn explain(db: State, number: Int, saved: Complaint) -> Explanation {
  claim result.is_owed == saved.is_owed() and result.discount == saved.discount()
  claim identical(result.report, saved.report) and identical(result.advert, saved.advert)
  claim result.status == saved.status and result.amount_granted == saved.amount_granted

  Explanation {
    number,
    title: db.promotions.get(saved.report.code)?.title else "",
    report: saved.report,
    advert: saved.advert,
    is_owed: saved.is_owed(),
    discount: saved.discount(),
    status: saved.status,
    amount_granted: saved.amount_granted,
    updates: saved.events.map(event => Update {
      step: event.step,
      message: event.message,
      at: event.at,
    }),
  }
}

// The newest comes first.
export query mine(user: User, db: State) -> List<Explanation> {
  access.own_numbers(db, user)
    .reversed()
    .map(number => { explain(db, number, access.own_complaint(db, user, number)) })
}

export query one(user: User, db: State, number: Int) -> Explanation {
  explain(db, number, access.own_complaint(db, user, number))
}

export query latest_date(_user: User, now: Now, zone: ServerZone) -> Date {
  today.in_shop(now, zone)
}

// Returns the complaint's number.
export mutation add(
  user: User,
  zone: ServerZone,
  edit db: State,
  edit tx: Tx,
  new: NewReport,
) -> Int {
  // What's saved is what the shopper sent, with the advert of its date.
  claim if succeeds {
    spec sent = Report {
      code: codes.normalized(new.code),
      basket: Basket { date: new.date, total: new.total, goods: new.goods },
      comment: new.comment,
      at: tx.now,
    }

    db.promotions.row(sent.code) is some(recorded)
      and identical(
        state.contents(db.complaints.row(result)),
        some(Complaint { report: sent, advert: recorded.adverts.on(new.date) }),
      )
  }

  code = codes.normalized(new.code)
  promotion = db.promotions.get(code) else fail calls.invalid(
    "We have no promotion with the code {code}. Check its spelling, such as O for 0 or I for 1.",
    field: "code",
  )
  if new.date > today.in_shop(tx.now, zone) {
    fail calls.invalid("That date hasn't come yet.", field: "date")
  }

  basket = Basket { date: new.date, total: new.total, goods: new.goods }
  report = Report { code, basket, comment: new.comment, at: tx.now }
  check_against_earlier(mine(user, db), report)

  number = state.first_number + db.complaints.size()
  complaint = Complaint { report, advert: promotion.adverts.on(basket.date) }
  db.complaints.insert(number, Private(tx.user_id, complaint))
  db.settings_found.insert(number, access.sealed_settings(db, code, basket))
  number
}

// This takes no Seen, since it's refused if the team has decided meanwhile.
export mutation withdraw(user: User, edit db: State, edit tx: Tx, number: Int) {
  var saved = access.own_complaint(db, user, number)
  if saved.status is not :waiting {
    fail calls.invalid("This report has already been {saved.status.name}.")
  }

  saved.record(Event { step: :withdrawn, author_id: tx.user_id, at: tx.now })
  db.complaints.put(number, Private(tx.user_id, saved))
}

// Anyone can join, so this keeps one account from burying the desk.
const most_per_day = 20

fn check_against_earlier(earlier: [Explanation], report: Report) {
  // Two complaints about one basket could each be granted.
  repeated = earlier.first_where(
    it => it.status is not :withdrawn and it.report.is_about_same_basket(report)
  )
  if repeated is some(first) {
    fail calls.invalid("You've already reported this basket. It's number {first.number}.")
  }

  if earlier.count(it => report.at - it.report.at < 24h) >= most_per_day {
    fail calls.invalid(
      "You've made {most_per_day} reports in the last day. Please try again tomorrow."
    )
  }
}
