// The shopper's side: reporting a refused code, and reading why it failed.
import calls
import time { Date }
import server/backend { Now, ServerZone, Tx, User }
import server/private_rows { Private }
import ../share/advert { Advert }
import ../share/basket { Basket, Contents, Total }
import ../share/codes
import ../share/codes { TypedCode }
import ../share/terms { Amount }
import ./access
import ./best_advert
import ./complaint { Comment, Complaint, Event, OwedChange, Report, Status, Step }
import ./grant { Payment }
import ./state { State }
import ./today

pub data NewReport { code: TypedCode, date: Date, total: Total, goods: Contents, comment: Comment }

// A complaint as its shopper sees it.
pub data Explanation {
  key number: Int,
  title: Text,
  report: Report,
  advert: Advert,
  is_owed: Bool,
  discount: Amount,
  status: Status,
  amount_granted: Amount,
  payment: Payment?,
  updates: List<Update>,
}

// A shopper isn't told who on the team did what.
pub data Update { step: Step, message: Text, at: Moment, owed: OwedChange? }

fn explain(db: State, user: User, number: Int, saved: Complaint) -> Explanation {
  claim result.is_owed == saved.is_owed() and result.discount == saved.discount()
  claim identical(result.report, saved.report) and identical(result.advert, saved.advert)
  claim result.status == saved.status and result.amount_granted == saved.amount_granted
  claim result.payment == state.payment_shown(db, user.id, number)

  Explanation {
    number,
    title: db.promotions.get(saved.report.code)?.title else "",
    report: saved.report,
    advert: saved.advert,
    is_owed: saved.is_owed(),
    discount: saved.discount(),
    status: saved.status,
    amount_granted: saved.amount_granted,
    payment: access.own_payment(db, user, number),
    updates: saved.events.map(event => Update {
      step: event.step,
      message: event.message,
      at: event.at,
      owed: event.owed,
    }),
  }
}

// The newest comes first.
export query mine(user: User, db: State) -> List<Explanation> {
  // It has every report of theirs, and nobody else's.
  claim succeeds
  claim if succeeds {
    every shown in result { is_own(db, user, shown) }
  }

  claim if succeeds {
    every number: Int {
      if db.complaints.row(number)?.owner == user.id {
        any shown in result { shown.number == number }
      }
    }
  }

  access.own_numbers(db, user).reversed().map(number => {
    explain(db, user, number, access.own_complaint(db, user, number))
  })
}

spec fn is_own(db: State, user: User, shown: Explanation) -> Bool {
  db.complaints.row(shown.number)?.owner == user.id
    and state.contents(db.complaints.row(shown.number)) is some(saved)
    and identical(shown.report, saved.report)
    and identical(shown.advert, saved.advert)
    and shown.is_owed == saved.is_owed()
    and shown.status == saved.status
    and shown.payment == state.payment_shown(db, user.id, shown.number)
}

export query one(user: User, db: State, number: Int) -> Explanation {
  claim succeeds == (db.complaints.row(number)?.owner == user.id)
  claim if succeeds { result.number == number and is_own(db, user, result) }

  explain(db, user, number, access.own_complaint(db, user, number))
}

export query latest_date(_user: User, now: Now, zone: ServerZone) -> Date {
  today.in_shop(now, zone)
}

// Returns the complaint's number.
export mutation add(
  user: User,
  zone: ServerZone,
  edit db: State,
  edit tx: Tx,
  new: NewReport,
) -> Int {
  spec sent = Report {
    code: codes.normalized(new.code),
    basket: Basket { date: new.date, total: new.total, goods: new.goods },
    comment: new.comment,
    at: old tx.now,
  }

  // The rules would all hold if every report were turned away.
  claim succeeds
    == ((old db).promotions.row(sent.code) is not none
      and new.date <= today.in_shop(sent.at, zone)
      and not has_reported(old db, user.id, sent)
      and reports_in_last_day(old db, user, sent.at) < 20)

  // What's saved is what the shopper sent, with the best advert of its day.
  claim if succeeds {
    db.promotions.row(sent.code) is some(recorded)
      and identical(
        state.contents(db.complaints.row(result)),
        some(Complaint {
          report: sent,
          advert: best_advert.for_basket(recorded.adverts, sent.basket),
        }),
      )
  }

  code = codes.normalized(new.code)
  promotion = db.promotions.get(code) else fail calls.invalid(
    "We have no promotion with the code {code}. Check its spelling, such as O for 0 or I for 1.",
    field: "code",
  )
  if new.date > today.in_shop(tx.now, zone) {
    fail calls.invalid("That date hasn't come yet.", field: "date")
  }

  basket = Basket { date: new.date, total: new.total, goods: new.goods }
  report = Report { code, basket, comment: new.comment, at: tx.now }
  earlier = mine(user, db)
  prove has_reported(db, user.id, report) == any it in earlier {
    it.status is not :withdrawn and it.report.is_about_same_basket(report)
  }

  prove reports_in_last_day(db, user, report.at)
    == earlier.count(it => report.at - it.report.at < 24h)
  check_against_earlier(earlier, report)

  number = state.first_number + db.complaints.size()
  complaint = Complaint { report, advert: best_advert.for_basket(promotion.adverts, basket) }
  db.complaints.insert(number, Private(tx.user_id, complaint))
  db.settings_found.insert(number, access.sealed_settings(db, code, basket))
  number
}

spec fn has_reported(db: State, shopper_id: Str, report: Report) -> Bool {
  any number: Int {
    db.complaints.row(number)?.owner == shopper_id
      and state.contents(db.complaints.row(number)) is some(earlier)
      and earlier.status is not :withdrawn
      and earlier.report.code == report.code
      and earlier.report.basket.date == report.basket.date
      and earlier.report.basket.total == report.basket.total
  }
}

spec fn reports_in_last_day(db: State, user: User, now: Moment) -> Int {
  access.own_numbers(db, user).count(
    number => state.contents(db.complaints.row(number)) is some(earlier)
      and now - earlier.report.at < 24h
  )
}

// This takes no Seen, since it's refused if the team has decided meanwhile.
export mutation withdraw(user: User, edit db: State, edit tx: Tx, number: Int) {
  spec was = (old db).complaints.row(number)
  claim succeeds == (was?.owner == user.id and state.contents(was)?.status == :waiting)
  claim if succeeds {
    state.contents(was) is some(earlier)
      and state.contents(db.complaints.row(number)) is some(now)
      and now.status is :withdrawn
      and identical(now.report, earlier.report)
      and identical(now.advert, earlier.advert)
      and now.is_owed() == earlier.is_owed()
      and now.amount_granted == earlier.amount_granted
      and now.has_history_since(earlier, old tx.user_id)
  }

  claim identical(db, State { ..old db, complaints: db.complaints })
  claim db.complaints.differs_only_at(old db.complaints, number)

  var saved = access.own_complaint(db, user, number)
  if saved.status is not :waiting {
    fail calls.invalid("This report has already been {saved.status.name}.")
  }

  saved.record(Event { step: :withdrawn, author_id: tx.user_id, at: tx.now })
  db.complaints.put(number, Private(tx.user_id, saved))
}

// Anyone can join, so this keeps one account from burying the desk.
const most_per_day = 20

fn check_against_earlier(earlier: [Explanation], report: Report) {
  claim succeeds
    == (earlier.count(it => report.at - it.report.at < 24h) < 20 and every it in earlier {
      it.status is :withdrawn or not it.report.is_about_same_basket(report)
    })

  // Two complaints about one basket could each be granted.
  repeated = earlier.first_where(
    it => it.status is not :withdrawn and it.report.is_about_same_basket(report)
  )
  if repeated is some(first) {
    fail calls.invalid("You've already reported this basket. It's number {first.number}.")
  }

  if earlier.count(it => report.at - it.report.at < 24h) >= most_per_day {
    fail calls.invalid(
      "You've made {most_per_day} reports in the last day. Please try again tomorrow."
    )
  }
}
