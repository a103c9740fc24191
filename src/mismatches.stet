// Which mismatched settings are causing the most complaints.
import time { Date }
import server/backend { Now, ServerZone, User }
import ../share/checking
import ../share/checking { Condition }
import ../share/terms { Money, Terms }
import ./access
import ./access { CaseFile }
import ./promotions
import ./promotions { Summary }
import ./state { State }
import ./today

// What a mismatch is doing today. One that's `over` was never fixed, but its dates have passed.
pub type Effect = too_strict | too_generous | fixed | over

// The terms are today's, or once it has been fixed, those of its latest complaint.
pub data Mismatch {
  code: Text,
  condition: Condition,
  advertised: Terms,
  settings: Terms,
  effect: Effect,
  complaints: Int = 0,
  recent: Int = 0,
  discounts: Money = 0,
}

// `ranked` has the most complaints first. Nobody has complained about those in `unreported`.
pub data Ranking { ranked: List<Mismatch>, unreported: List<Mismatch> }

const recent_time = 7 * 24h

export query ranking(user: User, now: Now, zone: ServerZone, db: State) -> Ranking {
  (team, day) = (access.team(user), today.in_shop(now, zone))
  var found = Ranking { ranked: [], unreported: [] }
  for code in access.all_codes(db, team) {
    promotion = promotions.summary(db, team, code, day)
    files = access.numbers_about(db, team, code).map(number => access.case_file(db, team, number))
    blamed = blamed_settings(files)
    for condition in checking.all_conditions() {
      current = as_it_stands(promotion, condition, day)
      if blamed.get(condition.id()) is some(caused) {
        found.ranked.push(with_complaints(current, caused, now))
      } else if current.effect is :too_strict | :too_generous {
        found.unreported.push(current)
      }
    }
  }

  found.ranked.sort_by(mismatch => (-mismatch.complaints, -mismatch.discounts.units))
  found.unreported.sort_by(mismatch => Int(mismatch.effect))
  found
}

// The complaints that each condition caused, by its id. A basket that missed the advert would have
// been refused anyway, so it blames none.
fn blamed_settings(files: [CaseFile]) -> Map<Text, List<CaseFile>> {
  var blamed = Map<Text, List<CaseFile>>()
  for file in files {
    found = file.finding()
    if found.verdict is not :wrong_settings or file.complaint.status is :withdrawn { continue }
    for condition in found.causes { blamed.get_or_insert(condition.id(), []).push(file) }
  }

  blamed
}

fn as_it_stands(promotion: Summary, condition: Condition, day: Date) -> Mismatch {
  Mismatch {
    code: promotion.code,
    condition,
    advertised: promotion.advert.terms,
    settings: promotion.settings,
    effect: effect_on(day, promotion.advert.terms, promotion.settings, condition),
  }
}

fn effect_on(day: Date, advertised: Terms, settings: Terms, condition: Condition) -> Effect {
  both_have_started =
    condition is :first_day and day >= advertised.starts and day >= settings.starts
  match checking.gap(advertised, settings, condition) {
    :same => :fixed
    :stricter => if both_have_started or advertised.has_ended(day) { :over } else { :too_strict }
    :looser => if both_have_started or settings.has_ended(day) { :over } else { :too_generous }
  }
}

fn with_complaints(take current: Mismatch, caused: [CaseFile], now: Moment) -> Mismatch {
  var mismatch = current
  if mismatch.effect is :fixed and caused.last() is some(latest) {
    (mismatch.advertised, mismatch.settings) = (latest.complaint.advert.terms, latest.settings)
  }

  mismatch.complaints = caused.size
  mismatch.recent = caused.count(file => now - file.complaint.report.at < recent_time)
  mismatch.discounts = caused.sum(file => Money(file.complaint.discount()))
  mismatch
}
