// Granting, refusing and reopening. access.stet says who may.
import calls
import calls { Seen }
import server/backend { Tx, User }
import server/private_rows { Private }
import ../share/terms { Amount }
import ./access
import ./access { CaseFile }
import ./complaint { Comment, Complaint, Event, Status, Step }
import ./complaint_mail
import ./complaint_mail { Notice }
import ./grant { Grant }
import ./state { State }

pub type Decision = access.Decision

// All that a decision depends on. The page passes it back, so nobody decides on a screen that's out
// of date. `revision` tells a complaint that has been reopened from one that was never decided.
pub data Standing {
  key number: Int,
  status: Status,
  is_owed: Bool,
  discount: Amount,
  revision: Int,
}

pub fn standing(number: Int, saved: Complaint) -> Standing {
  Standing {
    number,
    status: saved.status,
    is_owed: saved.is_owed(),
    discount: saved.discount(),
    revision: saved.events.size,
  }
}

// The shopper reads `message`.
export mutation decide(
  user: User,
  edit db: State,
  edit tx: Tx,
  seen: Seen<Standing>,
  decision: Decision,
  message: Comment,
) {
  // What's saved is the decision that was asked for, and the finding is left alone.
  spec decided = seen.value.number
  claim if succeeds {
    state.contents((old db).complaints.row(decided)) is some(was)
      and state.contents(db.complaints.row(decided)) is some(now)
      and identical(now.report, was.report)
      and identical(now.advert, was.advert)
      and now.is_owed() == was.is_owed()
      and now.has_history_since(was, old tx.user_id)
      and now.amount_granted
        == (if decision is :grant { now.discount() } else { was.amount_granted })
      and match decision {
        :grant => now.status is :granted and was.status is :waiting
        :refuse => now.status is :refused and (access.is_lead(user) or not was.is_owed())
        :reopen => now.status is :waiting
      }
  }

  // One mail goes to the complaint's own shopper, and is made from the row that they may read.
  claim if succeeds {
    complaint_mail.announce.calls.size == 1
      and every complaint_mail.announce(_, notice) returned _ { is_notice_of(db, decided, notice) }
  }

  (team, number) = (access.team(user), seen.value.number)
  file = access.case_file(db, team, number)
  saved = file.complaint
  seen.check_unchanged(standing(number, saved), message: changed_to(saved.status))
  promotion = access.promotion(db, team, saved.report.code)
  if access.obstacle(team, file, promotion, decision) is some(reason) {
    fail calls.forbidden(reason)
  }

  // Any other refusal is explained by the conditions that the basket missed.
  if decision is :refuse and saved.is_owed() and message.is_blank() {
    fail calls.invalid(
      "Tell the shopper why a discount that they're owed is refused.",
      field: "message",
    )
  }

  event = Event { step: step_for(decision), author_id: tx.user_id, message, at: tx.now }
  complaint_mail.announce(edit tx, save(edit db, file, event))
}

// Saves a decision that access.obstacle allows, and returns the mail to send about it.
pub fn save(edit db: State, file: CaseFile, event: Event) -> Notice {
  var saved = copy file.complaint
  saved.record(event)
  if event.step is :granted and saved.amount_granted > 0 {
    due = Grant { shopper_id: file.shopper_id, amount: saved.amount_granted }
    db.grants.insert(file.number, state.for_team(due))
  }

  notice = complaint_mail.notice_of_decision(file.shopper_id, file.number, saved)
  db.complaints.put(file.number, Private(file.shopper_id, saved))
  notice
}

pub spec fn is_notice_of(db: State, number: Int, notice: Notice) -> Bool {
  row = db.complaints.row(number) else return false
  saved = state.contents(some(row)) else return false
  notice == complaint_mail.notice_of_decision(row.owner, number, saved)
}

table step_for(decision: Decision) -> Step {
  :grant  => :granted
  :refuse => :refused
  :reopen => :reopened
}

table changed_to(status: Status) -> Str {
  :waiting   => "This complaint has changed since you saw it. Look at it again before you decide."
  :granted   => "Someone else has just granted this."
  :refused   => "Someone else has just refused this."
  :withdrawn => "The shopper has just withdrawn this."
}
