// What leads read about payouts.
import csv
import fields
import unicode
import server/backend { User }
import ../share/terms { Money }
import ./access
import ./account
import ./payout { Ending, LineResult, Payout }
import ./state { State }

// Who did something, and when.
pub data Act { author: Text, at: Moment }

pub data LineRow {
  key shopper_id: Text,
  email: Text,
  name: Text,
  amount: Money,
  reports: List<Int>,
  result: LineResult,
}

pub LineRow is fields.Fields

// `note` is the payment's reference, or the reason for cancelling.
pub data Ended { is_settled: Bool, note: Text, act: Act }

pub data Record {
  key number: Int,
  amount: Money,
  drawn_up: Act,
  ended: Ended?,
  lines: List<LineRow>,
  obstacle: Text?,  // Why this person can't end it, if they can't.
}

export query one(user: User, db: State, number: Int) -> Record {
  team = access.team(user)
  saved = access.payout(db, team, number)
  Record {
    number,
    amount: saved.amount(),
    drawn_up: Act { author: account.name_of(db, saved.author_id), at: saved.at },
    ended: saved.ending.map(ending => ended(db, ending)),
    lines: rows_of(saved),
    obstacle: access.obstacle_to_ending(team, saved).map(reason => Text(reason)),
  }
}

fn ended(db: State, ending: Ending) -> Ended {
  act = Act { author: account.name_of(db, ending.author_id), at: ending.at }
  match ending.outcome {
    :settled(reference, _) => Ended { is_settled: true, note: reference, act }
    :cancelled(reason) => Ended { is_settled: false, note: reason, act }
  }
}

// The text of the CSV file to pay from.
export query file(user: User, db: State, number: Int) -> Text {
  var sheet = csv.Writer.for_people(',', [:general, :words, :words])
  sheet.write_row(["payout", "email", "name", "amount", "reports"])
  for row in rows_of(access.open_payout(db, access.team(user), number)) {
    // A spreadsheet that drops spaces as it opens the file could find a formula behind them.
    name = unicode.trim(row.name)
    reports = row.reports.map(report => "{report}").join(" ")
    sheet.write_row(["{number}", row.email, name, "{row.amount}", reports])
  }

  // Excel needs this mark to show letters outside ASCII.
  "\u{feff}{sheet.take_text()}"
}

// They're in order of address, whatever its capitals.
fn rows_of(saved: Payout) -> List<LineRow> {
  rows = saved.lines.map((shopper_id, line) => LineRow {
    shopper_id,
    email: line.email,
    name: line.name,
    amount: line.amount,
    reports: line.reports,
    result: saved.result_for(shopper_id),
  })

  rows.sorted_by(row => unicode.lower(row.email))
}
