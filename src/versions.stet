// The history of a promotion's two records, as the team reads it.
import time { Date }
import server/backend { Now, ServerZone, User }
import ../share/advert { Advert }
import ../share/codes
import ../share/history { History }
import ../share/terms { Terms }
import ./access
import ./account
import ./state { State }
import ./today

// One that was `changed_again` was only in force for part of its first day.
pub type Validity = scheduled | current | past | changed_again | corrected

pub data ListedVersion<T: Owned> {
  key position: Int,
  since: Date?,
  value: T,
  validity: Validity,
  author: Text,
  recorded_at: Moment,
}

// In each list, the version that begins last comes first, and a correction is before its original.
pub data Versions {
  today: Date,
  adverts: List<ListedVersion<Advert>>,
  settings: List<ListedVersion<Terms>>,
}

export query of(user: User, now: Now, zone: ServerZone, db: State, code: Text) -> Versions {
  (team, saved_code, day) = (access.team(user), codes.normalized(code), today.in_shop(now, zone))
  Versions {
    today: day,
    adverts: list(db, access.promotion(db, team, saved_code).adverts, day),
    settings: list(db, access.settings(db, team, saved_code), day),
  }
}

fn list<T: Owned + Copy>(db: State, history: History<T>, day: Date) -> List<ListedVersion<T>> {
  var listed = List<ListedVersion<T>>()
  for position, version in history.versions {
    listed.push(ListedVersion {
      position,
      since: version.since,
      value: version.value,
      validity: validity(history, position, day),
      author: account.name_of(db, version.author_id),
      recorded_at: version.recorded_at,
    })
  }

  listed.sorted_by(it => history.versions[it.position].first_day()).reversed()
}

fn validity<T: Owned>(history: History<T>, position: Size, day: Date) -> Validity {
  version = history.versions[position]
  if history.is_corrected(position) { return :corrected }
  if history.versions[position + 1..].any(later => later.since == version.since) {
    return :changed_again
  }

  if position == history.position_on(day) { return :current }
  if version.first_day() > day.day_number() { :scheduled } else { :past }
}
