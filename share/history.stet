// A record that changes over time, such as a promotion's advert. Versions are only ever added, so
// it's always possible to say what was in force on a day, and who said so.
import time { Date }

// `since` is the first day on which it's in force, or none if that's from the beginning.
pub data Version<T: Owned> {
  since: Date?,
  value: T,
  author_id: Text,
  recorded_at: Moment,
  began_during_day: Bool = false,  // so what it replaced was in force earlier that day
}

// The versions are in the order that they were recorded. Each lasts until a later `since` comes.
// If two have the same `since`, the second takes the place of the first. It's a correction, unless
// it began during that day.
pub data History<T: Owned> { versions: List<Version<T>> }
  where versions.size > 0 and versions[0].since is none

pub fn History.new<T: Owned>(take value: T, author_id: Str, recorded_at: Moment) -> History<T> {
  History { versions: [Version { since: none, value, author_id, recorded_at }] }
}

// The number of the version's first day. The beginning is before every date.
pub fn Version.first_day<T: Owned>(self) -> Int {
  if @since is some(day) { day.day_number() } else { Int.min_value() }
}

// The position of the version that's in force at the end of `day`.
pub fn History.position_on<T: Owned>(self, day: Date) -> Size {
  claim result < @versions.size and @versions[result].first_day() <= day.day_number()
  claim if @versions[result].since is some(first) { first <= day }

  // No version that has begun by that day began later, or is a correction of this one.
  claim every i, other in @versions {
    if other.first_day() <= day.day_number() {
      other.first_day() < @versions[result].first_day()
        or (other.first_day() == @versions[result].first_day() and i <= result)
    }
  }

  // The same in plain dates, in case `first_day` is wrong.
  claim every i, other in @versions {
    match (other.since, @versions[result].since) {
      (some(began), some(first)) => began > day or began < first or (began == first and i <= result)
      (some(began), none) => began > day
      (none, some(_)) => true
      (none, none) => i <= result
    }
  }

  var found: Size = 0
  for i, version in @versions {
    if @versions[found].first_day() <= version.first_day() <= day.day_number() { found = i }
  }

  found
}

pub fn History.on<T: Owned + Copy>(self, day: Date) -> T {
  // The rules and the code both call this, so only this claim would notice a mistake in it.
  claim identical(result, @versions[@position_on(day)].value)

  @versions[@position_on(day)].value
}

// Whether that version was a mistake in our record, and so was never really in force.
pub fn History.is_corrected<T: Owned>(self, position: Size) -> Bool {
  require position < @versions.size

  since = @versions[position].since
  @versions[position + 1..].first_where(later => later.since == since)?.began_during_day == false
}

// The positions of the versions that were in force for any part of `day`.
pub fn History.positions_on<T: Owned>(self, day: Date) -> List<Size> {
  claim every position in result { @was_in_force(position, day) }
  claim every i in 0..@versions.size {
    if @was_in_force(i, day) { result.has(i) }
  }

  var positions: List<Size> = []
  if @versions.first_where(version => version.since == day)?.began_during_day != false {
    positions.push(@position_on(day.plus_days(-1) else day))
  }

  for position, version in @versions {
    if version.since == day and not @is_corrected(position) { positions.push(position) }
  }

  positions
}

// It either began that day and wasn't a mistake, or was left from the night before, with nothing
// to take over from it at midnight.
pub spec fn History.was_in_force<T: Owned>(self, position: Int, day: Date) -> Bool {
  has_midnight_change = any i, version in @versions {
    version.since == day
      and not version.began_during_day
      and every earlier in 0..i { @versions[earlier].since != day }
  }

  0 <= position < @versions.size
    and ((@versions[position].since == day and not @is_corrected(position))
      or (position == @position_on(day.plus_days(-1) else day) and not has_midnight_change))
}

pub fn History.beginning_on<T: Owned + Copy>(self, since: Date?) -> T? {
  @versions.last_where(version => version.since == since)?.value
}

// A version that was corrected or is only scheduled counts too.
pub fn History.has_author<T: Owned>(self, user_id: Str) -> Bool {
  @versions.any(version => version.author_id == user_id)
}

pub fn History.has_grown_from<T: Owned + Equal>(self, earlier: History<T>) -> Bool {
  // The rule that no version is rewritten is only as strong as this.
  claim result
    == (earlier.versions.size <= @versions.size
      and every i, version in earlier.versions { @versions[i] == version })

  earlier.versions.size <= @versions.size and @versions[..earlier.versions.size] == earlier.versions
}
