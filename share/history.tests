fn march(day: Int) -> Date { Date.of(2027, 3, day) else panic("March has that day") }

fn history_of(first: Text, later: [(Date?, Text)]) -> History<Text> {
  var history = History(first, "lee", Moment.epoch())
  for (since, value) in later {
    history.versions.push(Version { since, value, author_id: "lee", recorded_at: Moment.epoch() })
  }

  history
}

test "a version is in force from its own first day until the next one's" {
  history = history_of("first", [(march(20), "third"), (march(10), "second")])
  in_force = [9, 10, 19, 20, 31].map(day => history.on(march(day)))
  expect in_force == ["first", "second", "second", "third", "third"]
}

test "a correction replaces one period, and leaves the others alone" {
  history = history_of("typo", [(march(10), "second"), (none, "first")])
  expect history.on(march(9)) == "first" and history.on(march(10)) == "second"
  expect history.beginning_on(none) == "first"
}

test "a history has grown if it still begins with all of its earlier versions" {
  earlier = history_of("first", [(march(10), "second")])
  expect earlier.has_grown_from(earlier)
  expect history_of("first", [(march(10), "second"), (none, "third")]).has_grown_from(earlier)
  expect not history_of("first", []).has_grown_from(earlier)
  expect not history_of("first", [(march(11), "second"), (none, "third")]).has_grown_from(earlier)
}

test "a version is only corrected by the next one from its date" {
  var history =
    history_of("first", [(march(10), "typo"), (march(12), "other"), (march(10), "morning")])
  for (value, began_during_day) in [("typo", true), ("evening", false)] {
    history.versions.push(Version { ..history.versions[1], value, began_during_day })
  }

  expect [0, 1, 2, 3, 4, 5].filter(position => history.is_corrected(position)) == [1, 4]
}

test "a day begins with the night's version, unless another took over at midnight" {
  var history = history_of("typo", [(march(10), "scheduled"), (none, "first")])
  for (day, began_during_day) in [(10, true), (20, true), (20, false), (20, true)] {
    history.versions.push(Version { ..history.versions[0], since: march(day), began_during_day })
  }

  expect history.positions_on(march(9)) == [2]
  expect history.positions_on(march(10)) == [1, 3] and history.positions_on(march(19)) == [3]
  expect history.positions_on(march(20)) == [3, 5, 6] and history.positions_on(march(21)) == [6]
}
