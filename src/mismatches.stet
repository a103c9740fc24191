// Which mismatched settings are causing the most complaints.
import time { Date }
import server/backend { Now, ServerZone, User }
import ../share/checking
import ../share/checking { Condition }
import ../share/terms { Money, Terms }
import ./access
import ./access { CaseFile, Team }
import ./promotions
import ./promotions { Summary }
import ./state { State }
import ./today

// What a mismatch is doing today. One that's `over` was never fixed, but its dates have passed.
pub type Effect = too_strict | too_generous | fixed | over

// The terms are today's, or once it has been fixed, those of its latest complaint.
pub data Mismatch {
  code: Text,
  condition: Condition,
  advertised: Terms,
  settings: Terms,
  effect: Effect,
  complaints: Int = 0,
  waiting: Int = 0,
  recent: Int = 0,
  discounts: Money = 0,
}

// `ranked` has the most complaints first. Nobody has complained about those in `unreported`.
pub data Ranking { ranked: List<Mismatch>, unreported: List<Mismatch> }

const recent_time = 7 * 24h

export query ranking(user: User, now: Now, zone: ServerZone, db: State) -> Ranking {
  claim if succeeds {
    every i in 1..result.ranked.size {
      result.ranked[i - 1].complaints >= result.ranked[i].complaints
    }
  }

  // Each count is of that promotion's own complaints, and no setting that caused one is left out.
  claim if succeeds { has_right_counts(result.ranked, db) }
  claim if succeeds {
    every code in db.promotions.all().keys() {
      every condition: Condition { is_ranked_if_due(result.ranked, db, code, condition) }
    }
  }

  (team, day) = (access.team(user), today.in_shop(now, zone))
  var found = Ranking { ranked: [], unreported: [] }
  codes = access.all_codes(db, team)
  for done, code in codes {
    invariant has_right_counts(found.ranked, db)
    invariant every earlier in codes[..done] {
      every condition: Condition { is_ranked_if_due(found.ranked, db, earlier, condition) }
    }

    promotion = promotions.summary(db, team, code, day)
    tallies = tally_causes(db, team, access.numbers_about(db, team, code), now)
    conditions = checking.all_conditions()
    for at, condition in conditions {
      invariant has_right_counts(found.ranked, db)
      invariant every earlier in codes[..done] {
        every other: Condition { is_ranked_if_due(found.ranked, db, earlier, other) }
      }

      invariant every other in conditions[..at] { is_ranked_if_due(found.ranked, db, code, other) }

      current = as_it_stands(promotion, condition, day)
      if tallies.get(condition.id()) is some(tally) {
        found.ranked.push(with_complaints(current, tally, access.case_file(db, team, tally.latest)))
      } else if current.effect is :too_strict | :too_generous {
        found.unreported.push(current)
      }
    }
  }

  found.ranked.sort_by(mismatch => (-mismatch.complaints, -mismatch.discounts.units))
  found.unreported.sort_by(mismatch => Int(mismatch.effect))
  found
}

spec fn has_right_counts(ranked: [Mismatch], db: State) -> Bool {
  every shown in ranked {
    shown.complaints == count_against(db, shown.code, shown.condition)
  }
}

spec fn is_ranked_if_due(ranked: [Mismatch], db: State, code: Str, condition: Condition) -> Bool {
  count_against(db, code, condition) == 0
    or any shown in ranked { shown.code == code and shown.condition == condition }
}

// What the complaints that one setting caused add up to. `latest` is the number of the last.
data Tally {
  complaints: Int = 0,
  waiting: Int = 0,
  recent: Int = 0,
  discounts: Money = 0,
  latest: Int,
}

// There's a tally for each condition that caused any of these complaints, by its id. A basket that
// missed the advert would have been refused anyway, so it blames none.
fn tally_causes(db: State, team: Team, numbers: [Int], now: Moment) -> Map<Text, Tally> {
  claim if succeeds {
    every condition: Condition { has_counted(result, db, numbers, condition) }
  }

  var tallies = Map<Text, Tally>()
  for done, number in numbers {
    invariant every condition: Condition { has_counted(tallies, db, numbers[..done], condition) }

    file = access.case_file(db, team, number)
    found = file.finding()
    if found.verdict is not :wrong_settings or file.complaint.status is :withdrawn { continue }
    prove every condition: Condition {
      found.causes.count(it => it == condition)
        == if counts_against(db, number, condition) { 1 } else { 0 }
    }

    for at, cause in found.causes {
      invariant every condition: Condition {
        if found.causes[..at].has(condition) {
          has_counted(tallies, db, numbers[..done + 1], condition)
        } else {
          has_counted(tallies, db, numbers[..done], condition)
        }
      }

      edit tally = tallies.get_or_insert(cause.id(), Tally { latest: number })
      tally.complaints += 1
      if file.complaint.status is :waiting { tally.waiting += 1 }
      if now - file.complaint.report.at < recent_time { tally.recent += 1 }
      tally.discounts += file.complaint.discount()
      tally.latest = number
    }
  }

  tallies
}

// The waiting complaints that count against that setting. The oldest comes first.
pub fn waiting_on(db: State, team: Team, code: Str, condition: Condition) -> List<Int> {
  claim succeeds
  claim if succeeds {
    every number: Int { result.has(number) == waits_on(db, code, condition, number) }
  }

  numbers = access.numbers_about(db, team, code)
  prove every number: Int {
    numbers.has(number) == (state.contents(db.complaints.row(number))?.report.code == code)
  }

  var waiting = List<Int>()
  for done, number in numbers {
    invariant every other: Int {
      waiting.has(other) == (numbers[..done].has(other) and waits_on(db, code, condition, other))
    }

    file = access.case_file(db, team, number)
    found = file.finding()
    if file.complaint.status is not :waiting or found.verdict is not :wrong_settings { continue }
    if found.causes.has(condition) { waiting.push(number) }
  }

  waiting
}

pub spec fn waits_on(db: State, code: Str, condition: Condition, number: Int) -> Bool {
  state.contents(db.complaints.row(number)) is some(saved)
    and saved.report.code == code
    and saved.status is :waiting
    and counts_against(db, number, condition)
}

spec fn count_against(db: State, code: Str, condition: Condition) -> Int {
  db.complaints
    .all_with_key(it => it.code, code)
    .keys()
    .count(number => counts_against(db, number, condition))
}

// A condition that caused no complaints has no tally.
spec fn has_counted(
  tallies: Map<Text, Tally>,
  db: State,
  numbers: [Int],
  condition: Condition,
) -> Bool {
  caused = numbers.count(number => counts_against(db, number, condition))
  tally = tallies.get(condition.id()) else return caused == 0
  tally.complaints == caused and caused > 0
}

// An owed complaint counts against each setting that refused it, unless it has been withdrawn.
spec fn counts_against(db: State, number: Int, condition: Condition) -> Bool {
  state.contents(db.complaints.row(number)) is some(saved)
    and state.contents(db.settings_found.row(number)) is some(settings)
    and saved.is_owed()
    and saved.status is not :withdrawn
    and not checking.passes(saved.report.basket, settings.terms, condition)
}

fn as_it_stands(promotion: Summary, condition: Condition, day: Date) -> Mismatch {
  Mismatch {
    code: promotion.code,
    condition,
    advertised: promotion.advert.terms,
    settings: promotion.settings,
    effect: effect_on(day, promotion.advert.terms, promotion.settings, condition),
  }
}

fn effect_on(day: Date, advertised: Terms, settings: Terms, condition: Condition) -> Effect {
  both_have_started =
    condition is :first_day and day >= advertised.starts and day >= settings.starts
  match checking.gap(advertised, settings, condition) {
    :same => :fixed
    :stricter => if both_have_started or advertised.has_ended(day) { :over } else { :too_strict }
    :looser => if both_have_started or settings.has_ended(day) { :over } else { :too_generous }
  }
}

fn with_complaints(take current: Mismatch, tally: Tally, latest: CaseFile) -> Mismatch {
  claim result.code == current.code and result.condition == current.condition
  claim result.complaints == tally.complaints

  var mismatch = current
  if mismatch.effect is :fixed {
    (mismatch.advertised, mismatch.settings) = (latest.complaint.advert.terms, latest.settings)
  }

  mismatch.complaints = tally.complaints
  mismatch.waiting = tally.waiting
  mismatch.recent = tally.recent
  mismatch.discounts = tally.discounts
  mismatch
}
