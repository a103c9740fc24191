// "Grant all", which grants the waiting complaints that one mismatched setting caused.
import calls
import calls { Seen }
import time { Date }
import server/backend { Tx, User }
import ../share/checking { Condition }
import ../share/terms { Amount, Money }
import ./access
import ./access { Team }
import ./complaint { Comment, Event }
import ./decision_mail
import ./decision_mail { Notice }
import ./decisions
import ./mismatches
import ./state { State }

// What a confirmation covers. `amounts` has what each complaint is owed, by its number.
pub data Batch { code: Text, condition: Condition, amounts: Map<Int, Amount> }

export query batch(user: User, db: State, code: Text, condition: Condition) -> Batch {
  Batch { code, condition, amounts: grantable(db, access.team(user), code, condition) }
}

// `waiting` counts the complaints against that setting which are left.
pub data Granted { complaints: Int, total: Money, waiting: Int }

// Every shopper in the batch reads `message`.
export mutation grant(
  user: User,
  edit db: State,
  edit tx: Tx,
  seen: Seen<Batch>,
  message: Comment,
) -> Granted {
  team = access.team(user)
  Batch { code, condition, amounts } = seen.value
  if amounts.is_empty() { fail calls.invalid("There's nothing to grant.") }

  // One that has come to qualify since wasn't shown, so it's left waiting.
  current = grantable(db, team, code, condition).filter((number, _) => amounts.has(number))
  seen.check_unchanged(
    Batch { code, condition, amounts: current },
    message: "Some of these complaints have changed, so nothing was granted.",
  )

  event = Event { step: :granted, author_id: tx.user_id, message, at: tx.now }
  notices = grant_each(edit db, team, current.keys(), event)
  decision_mail.announce_all(edit tx, notices)
  Granted {
    complaints: current.size,
    total: current.values().sum(amount => Money(amount)),
    waiting: mismatches.waiting_on(db, team, code, condition).size,
  }
}

// Returns the mails to send.
fn grant_each(edit db: State, team: Team, numbers: [Int], event: Event) -> List<Notice> {
  var notices = List<Notice>()
  for number in numbers {
    file = access.case_file(db, team, number)
    notices.push(decisions.save(edit db, file, event))
  }

  notices
}

// This leaves out any complaint that they couldn't grant by itself, such as their own.
fn grantable(db: State, team: Team, code: Str, condition: Condition) -> Map<Int, Amount> {
  (promotion, repeats) = (access.promotion(db, team, code), possible_repeats(db, team, code))
  var amounts = Map<Int, Amount>()
  for number in mismatches.waiting_on(db, team, code, condition) {
    file = access.case_file(db, team, number)
    if repeats.has(number) or access.obstacle(team, file, promotion, :grant) is not none {
      continue
    }

    amounts[number] = file.complaint.discount()
  }

  amounts
}

// The waiting or granted complaints that share a shopper and a date with another. They may be one
// basket reported twice, so a person should look.
fn possible_repeats(db: State, team: Team, code: Str) -> Set<Int> {
  var firsts = Map<(Text, Date), Int>(), repeats = Set<Int>()
  for number in access.numbers_about(db, team, code) {
    file = access.case_file(db, team, number)
    if file.complaint.status is not :waiting | :granted { continue }
    visit = (copy file.shopper_id, file.complaint.report.basket.date)
    if firsts.get(visit) is some(first) {
      repeats.add(first)
      repeats.add(number)
    } else {
      firsts[visit] = number
    }
  }

  repeats
}
