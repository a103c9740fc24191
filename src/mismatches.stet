// Which mismatched settings are causing the most complaints.
import time { Date }
import server/backend { Now, ServerZone, User }
import ../share/checking
import ../share/checking { Condition }
import ../share/terms { Money, Terms }
import ./access
import ./access { CaseFile }
import ./promotions
import ./promotions { Summary }
import ./state { State }
import ./today

// What a mismatch is doing today. One that's `over` was never fixed, but its dates have passed.
pub type Effect = too_strict | too_generous | fixed | over

// The terms are today's, or once it has been fixed, those of its latest complaint.
pub data Mismatch {
  code: Text,
  condition: Condition,
  advertised: Terms,
  settings: Terms,
  effect: Effect,
  complaints: Int = 0,
  recent: Int = 0,
  discounts: Money = 0,
}

// `ranked` has the most complaints first. Nobody has complained about those in `unreported`.
pub data Ranking { ranked: List<Mismatch>, unreported: List<Mismatch> }

const recent_time = 7 * 24h

export query ranking(user: User, now: Now, zone: ServerZone, db: State) -> Ranking {
  claim if succeeds {
    every i in 1..result.ranked.size {
      result.ranked[i - 1].complaints >= result.ranked[i].complaints
    }
  }

  (team, day) = (access.team(user), today.in_shop(now, zone))
  var found = Ranking { ranked: [], unreported: [] }
  for code in access.all_codes(db, team) {
    promotion = promotions.summary(db, team, code, day)
    files = access.numbers_about(db, team, code).map(number => access.case_file(db, team, number))
    blamed = blamed_settings(files)
    for condition in checking.all_conditions() {
      current = as_it_stands(promotion, condition, day)
      if blamed.get(condition.id()) is some(caused) {
        found.ranked.push(with_complaints(current, caused, now))
      } else if current.effect is :too_strict | :too_generous {
        found.unreported.push(current)
      }
    }
  }

  found.ranked.sort_by(mismatch => (-mismatch.complaints, -mismatch.discounts.units))
  found.unreported.sort_by(mismatch => Int(mismatch.effect))
  found
}

// The complaints that each condition caused, by its id. A basket that missed the advert would have
// been refused anyway, so it blames none.
fn blamed_settings(files: [CaseFile]) -> Map<Text, List<CaseFile>> {
  claim every condition: Condition { lists_caused(result, files, condition) }

  var blamed = Map<Text, List<CaseFile>>()
  for done, file in files {
    invariant every condition: Condition { lists_caused(blamed, files[..done], condition) }

    found = file.finding()
    if found.verdict is not :wrong_settings or file.complaint.status is :withdrawn { continue }
    prove every condition: Condition {
      found.causes.count(it => it == condition)
        == if counts_against(file, condition) { 1 } else { 0 }
    }

    for at, cause in found.causes {
      invariant every condition: Condition {
        if found.causes[..at].has(condition) {
          lists_caused(blamed, files[..done + 1], condition)
        } else {
          lists_caused(blamed, files[..done], condition)
        }
      }

      blamed.get_or_insert(cause.id(), []).push(file)
    }
  }

  blamed
}

// A condition that caused no complaints has no entry.
spec fn lists_caused(
  blamed: Map<Text, List<CaseFile>>,
  files: [CaseFile],
  condition: Condition,
) -> Bool {
  caused = files.filter(file => counts_against(file, condition))
  listed = blamed.get(condition.id()) else return caused.is_empty()
  listed == caused and not caused.is_empty()
}

// An owed complaint counts against each setting that refused it, unless it has been withdrawn.
spec fn counts_against(file: CaseFile, condition: Condition) -> Bool {
  file.complaint.is_owed()
    and file.complaint.status is not :withdrawn
    and not checking.passes(file.complaint.report.basket, file.settings, condition)
}

fn as_it_stands(promotion: Summary, condition: Condition, day: Date) -> Mismatch {
  Mismatch {
    code: promotion.code,
    condition,
    advertised: promotion.advert.terms,
    settings: promotion.settings,
    effect: effect_on(day, promotion.advert.terms, promotion.settings, condition),
  }
}

fn effect_on(day: Date, advertised: Terms, settings: Terms, condition: Condition) -> Effect {
  both_have_started =
    condition is :first_day and day >= advertised.starts and day >= settings.starts
  match checking.gap(advertised, settings, condition) {
    :same => :fixed
    :stricter => if both_have_started or advertised.has_ended(day) { :over } else { :too_strict }
    :looser => if both_have_started or settings.has_ended(day) { :over } else { :too_generous }
  }
}

fn with_complaints(take current: Mismatch, caused: [CaseFile], now: Moment) -> Mismatch {
  claim result.code == current.code and result.condition == current.condition
  claim result.complaints == caused.size

  var mismatch = current
  if mismatch.effect is :fixed and caused.last() is some(latest) {
    (mismatch.advertised, mismatch.settings) = (latest.complaint.advert.terms, latest.settings)
  }

  mismatch.complaints = caused.size
  mismatch.recent = caused.count(file => now - file.complaint.report.at < recent_time)
  mismatch.discounts = caused.sum(file => Money(file.complaint.discount()))
  mismatch
}
