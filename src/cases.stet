// A complaint as the team sees it, checked against both the advert and the settings.
import server/backend { User }
import ../share/advert { Offer }
import ../share/terms { Amount }
import ./access
import ./account
import ./complaint { Report }
import ./finding { Finding }
import ./state { database, State }

pub data Case {
  key number: Int,
  shopper: Text,
  title: Text,
  report: Report,
  offer: Offer,
  discount: Amount,
  finding: Finding,
}

export query one(user: User, db: State, number: Int) -> Case {
  team = access.team(user)
  file = access.case_file(db, team, number)
  saved = file.complaint
  Case {
    number,
    shopper: account.name_of(db, file.shopper_id),
    title: access.promotion(db, team, saved.report.code).title,
    report: saved.report,
    offer: saved.advert.offer,
    discount: saved.discount(),
    finding: file.finding(),
  }
}

// An agent looks up the order by this. It's with the accounts, which `one` can't reach.
export query shopper_email(user: User, number: Int) -> Text {
  file = access.case_file(database.state(), access.team(user), number)
  database.members().get(file.shopper_id)?.name else ""
}
