// "Grant all", which grants the waiting complaints that one mismatched setting caused.
import time { Date }
import server/backend { User }
import ../share/checking { Condition }
import ../share/terms { Amount }
import ./access
import ./access { Team }
import ./mismatches
import ./state { State }

// What a confirmation covers. `amounts` has what each complaint is owed, by its number.
pub data Batch { code: Text, condition: Condition, amounts: Map<Int, Amount> }

export query batch(user: User, db: State, code: Text, condition: Condition) -> Batch {
  Batch { code, condition, amounts: grantable(db, access.team(user), code, condition) }
}

// This leaves out any complaint that they couldn't grant by itself, such as their own.
fn grantable(db: State, team: Team, code: Str, condition: Condition) -> Map<Int, Amount> {
  (promotion, repeats) = (access.promotion(db, team, code), possible_repeats(db, team, code))
  var amounts = Map<Int, Amount>()
  for number in mismatches.waiting_on(db, team, code, condition) {
    file = access.case_file(db, team, number)
    if repeats.has(number) or access.obstacle(team, file, promotion, :grant) is not none {
      continue
    }

    amounts[number] = file.complaint.discount()
  }

  amounts
}

// The waiting or granted complaints that share a shopper and a date with another. They may be one
// basket reported twice, so a person should look.
fn possible_repeats(db: State, team: Team, code: Str) -> Set<Int> {
  var firsts = Map<(Text, Date), Int>(), repeats = Set<Int>()
  for number in access.numbers_about(db, team, code) {
    file = access.case_file(db, team, number)
    if file.complaint.status is not :waiting | :granted { continue }
    visit = (copy file.shopper_id, file.complaint.report.basket.date)
    if firsts.get(visit) is some(first) {
      repeats.add(first)
      repeats.add(number)
    } else {
      firsts[visit] = number
    }
  }

  repeats
}
