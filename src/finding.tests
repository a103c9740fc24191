import ../share/history { Version }
import ./fixtures { day, save20, set_up, toys }

// The minimum of 50 became `minimum` on February 20.
fn changed_to(minimum: terms.Amount) -> History<Terms> {
  var settings = History(set_up(), "lee", Moment.epoch())
  settings.versions.push(Version {
    since: day("2027-02-20"),
    value: Terms { ..set_up(), minimum },
    author_id: "lee",
    recorded_at: Moment.epoch(),
  })

  settings
}

test "a basket that was refused on the day of a fix ran into the old settings" {
  minimums = ["2027-02-19", "2027-02-20", "2027-02-21"].map(
    date => settings_at_checkout(changed_to(40), toys(45, on: date)).minimum
  )
  expect minimums == [50, 50, 40]
}

test "a basket that was refused on the day that the settings got stricter ran into the new ones" {
  expect settings_at_checkout(changed_to(60), toys(each(45, 55), on: "2027-02-20")).minimum == 60
}

test "a basket that both records accept is owed, with no setting to blame" {
  found = of(toys(60), save20().terms, set_up())
  expect found.verdict is :unexplained and found.causes.is_empty()
}

test "settings that would accept a basket don't make it owed" {
  lax = Terms { ..set_up(), minimum: 0 }
  expect of(toys(30), save20().terms, lax).verdict is :terms_not_met
}
