// The team's two records of each promotion: as it was advertised, and as it was set up.
import calls
import calls { Edit, Seen }
import time { Date }
import server/backend { Now, ServerZone, Tx, User }
import ../share/advert { Advert }
import ../share/basket { Basket }
import ../share/codes
import ../share/codes { TypedCode }
import ../share/history { History }
import ../share/terms { Terms }
import ./access
import ./access { Team }
import ./best_advert
import ./finding
import ./finding { Finding }
import ./state { Promotion, State }
import ./today

pub type Title = state.Title

pub data NewPromotion { code: TypedCode, title: Title, advert: Advert, settings: Terms }

// A promotion as it stands today. `version_count` shows a change to any other date too, so that
// nobody deletes one that they haven't seen.
pub data Summary {
  key code: Text,
  title: Title,
  advert: Advert,
  settings: Terms,
  phase: Phase,
  version_count: Int,
}

// Where today falls among the advertised dates.
pub type Phase = running | upcoming | ended

fn phase_on(day: Date, terms: Terms) -> Phase {
  if day < terms.starts { return :upcoming }
  if terms.has_ended(day) { :ended } else { :running }
}

pub fn summary(db: State, team: Team, code: Str, day: Date) -> Summary {
  claim if succeeds { result.code == code }

  (promotion, settings) = (access.promotion(db, team, code), access.settings(db, team, code))
  advert = promotion.adverts.on(day)
  Summary {
    code,
    title: promotion.title,
    advert,
    settings: settings.on(day),
    phase: phase_on(day, advert.terms),
    version_count: promotion.adverts.versions.size + settings.versions.size,
  }
}

export query list(user: User, now: Now, zone: ServerZone, db: State) -> List<Summary> {
  team = access.team(user)
  access.all_codes(db, team).map(code => summary(db, team, code, today.in_shop(now, zone)))
}

export query one(user: User, now: Now, zone: ServerZone, db: State, code: Text) -> Summary {
  summary(db, access.team(user), codes.normalized(code), today.in_shop(now, zone))
}

// What both records say about a basket, on its date.
export query try_basket(user: User, db: State, code: Text, basket: Basket) -> Finding {
  team = access.team(user)
  advert = best_advert.for_basket(access.promotion(db, team, code).adverts, basket)
  finding.of(basket, advert.terms, access.settings(db, team, code).on(basket.date))
}

// Returns the code as it was saved.
export mutation add(user: User, edit db: State, edit tx: Tx, new: NewPromotion) -> Text {
  // Shoppers are shown the title and the advert, so the two records mustn't be mixed up.
  claim identical(db, State { ..old db, promotions: db.promotions, settings: db.settings })
  claim if succeeds {
    db.promotions.differs_only_at(old db.promotions, result)
      and db.promotions.row(result)
        == Promotion { title: new.title, adverts: History(new.advert, tx.user_id, tx.now) }
      and state.contents(db.settings.row(result)) == History(new.settings, tx.user_id, tx.now)
  }

  access.team(user).check_is_lead()
  code = codes.normalized(new.code)
  if db.promotions.has(code) {
    fail calls.invalid("{code} has already been recorded.", field: "code")
  }

  adverts = History(new.advert, tx.user_id, tx.now)
  db.promotions.insert(code, Promotion { title: new.title, adverts })
  db.settings.insert(code, state.for_team(History(new.settings, tx.user_id, tx.now)))
  code
}

export mutation rename(user: User, edit db: State, code: Text, change: Edit<Title>) -> Title {
  team = access.team(user)
  team.check_is_lead()
  promotion = access.promotion(db, team, code)
  title = change.over(promotion.title)
  db.promotions.put(code, Promotion { ..promotion, title })
  title
}

// This is for one that was recorded by mistake, as with a misspelled code.
export mutation delete(
  user: User,
  zone: ServerZone,
  edit db: State,
  edit tx: Tx,
  seen: Seen<Summary>,
) {
  (team, code) = (access.team(user), seen.value.code)
  team.check_is_lead()
  seen.check_unchanged(summary(db, team, code, today.in_shop(tx.now, zone)))
  if not access.numbers_about(db, team, code).is_empty() {
    fail calls.invalid("Shoppers have complained about {code}, so it has to stay on record.")
  }

  db.promotions.remove(code)
  db.settings.remove(code)
}
