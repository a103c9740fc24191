// What leads read about payouts.
import csv
import fields
import unicode
import server/backend { User }
import ../share/terms { Money }
import ./access
import ./access { Team }
import ./account
import ./payout { Ending, LineResult, Payout, PayoutStatus }
import ./payouts
import ./state { database, State }

// ## All of them

// These add up to the desk's "Granted so far".
pub data PaymentTotals {
  due: Money = 0,
  in_payouts: Money = 0,
  paid: Money = 0,
  paid_by_hand: Money = 0,
}

pub data DueRow {
  key shopper_id: Text,
  email: Text,
  name: Text,
  amount: Money,
  reports: List<Int>,
  left_out: Text?,  // Why it wouldn't be in this person's payout, if it wouldn't.
}

pub DueRow is fields.Fields

pub data PayoutRow {
  key number: Int,
  status: PayoutStatus,
  lines: Int,
  amount: Money,
  author: Text,
  at: Moment,
}

pub PayoutRow is fields.Fields

// The newest payout comes first.
pub data Overview { totals: PaymentTotals, due: List<DueRow>, payouts: List<PayoutRow> }

// This needs the accounts too, which a query that takes `db` can't reach.
export query overview(user: User) -> Overview {
  (team, db, accounts) = (access.team(user), database.state(), database.members())
  numbers = access.payout_numbers(db, team)
  Overview {
    totals: totals(db, team),
    due: payouts.lines_due(db, team, accounts).map((shopper_id, line) => DueRow {
      shopper_id,
      email: line.email,
      name: line.name,
      amount: line.amount,
      reports: line.reports,
      left_out: access.left_out(team, accounts, shopper_id).map(reason => Text(reason.text)),
    }),
    payouts: numbers.reversed().map(number => {
      saved = access.payout(db, team, number)
      PayoutRow {
        number,
        status: saved.status(),
        lines: saved.lines.size,
        amount: saved.amount(),
        author: account.name_of(db, saved.author_id),
        at: saved.at,
      }
    }),
  }
}

fn totals(db: State, team: Team) -> PaymentTotals {
  var sums = PaymentTotals {}
  for number in access.all_numbers(db, team) {
    file = access.case_file(db, team, number)
    amount = file.complaint.amount_granted
    status = access.payment_status(db, team, file) else continue
    match status {
      :due => sums.due += amount
      :in_payout => sums.in_payouts += amount
      :paid => sums.paid += amount
      :paid_by_hand => sums.paid_by_hand += amount
    }
  }

  sums
}

// ## One payout

// Who did something, and when.
pub data Act { author: Text, at: Moment }

pub data LineRow {
  key shopper_id: Text,
  email: Text,
  name: Text,
  amount: Money,
  reports: List<Int>,
  result: LineResult,
}

pub LineRow is fields.Fields

// `note` is the payment's reference, or the reason for cancelling.
pub data Ended { note: Text, act: Act }

pub data Record {
  key number: Int,
  status: PayoutStatus,
  amount: Money,
  drawn_up: Act,
  ended: Ended?,
  lines: List<LineRow>,
  obstacle: Text?,  // Why this person can't end it, if they can't.
}

export query one(user: User, db: State, number: Int) -> Record {
  team = access.team(user)
  saved = access.payout(db, team, number)
  Record {
    number,
    status: saved.status(),
    amount: saved.amount(),
    drawn_up: Act { author: account.name_of(db, saved.author_id), at: saved.at },
    ended: saved.ending.map(ending => ended(db, ending)),
    lines: rows_of(saved),
    obstacle: access.obstacle_to_ending(team, saved).map(reason => Text(reason)),
  }
}

fn ended(db: State, ending: Ending) -> Ended {
  act = Act { author: account.name_of(db, ending.author_id), at: ending.at }
  match ending.outcome {
    :settled(reference, _) => Ended { note: reference, act }
    :cancelled(reason) => Ended { note: reason, act }
  }
}

// The text of the CSV file to pay from.
export query file(user: User, db: State, number: Int) -> Text {
  var sheet = csv.Writer.for_people(',', [:general, :words, :words])
  sheet.write_row(["payout", "email", "name", "amount", "reports"])
  for row in rows_of(access.open_payout(db, access.team(user), number)) {
    // A spreadsheet that drops spaces as it opens the file could find a formula behind them.
    name = unicode.trim(row.name)
    reports = row.reports.map(report => "{report}").join(" ")
    sheet.write_row(["{number}", row.email, name, "{row.amount}", reports])
  }

  // Excel needs this mark to show letters outside ASCII.
  "\u{feff}{sheet.take_text()}"
}

// They're in order of address, whatever its capitals.
fn rows_of(saved: Payout) -> List<LineRow> {
  rows = saved.lines.map((shopper_id, line) => LineRow {
    shopper_id,
    email: line.email,
    name: line.name,
    amount: line.amount,
    reports: line.reports,
    result: saved.result_for(shopper_id),
  })

  rows.sorted_by(row => unicode.lower(row.email))
}
