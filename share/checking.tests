import time { Date }
import ./basket { Total }

fn march(day: Int) -> Date { Date.of(2027, 3, day) else panic("March has that day") }

fn sale() -> Terms {
  Terms { starts: march(10), ends: march(20), minimum: 40, excluded: [:alcohol, :gift_cards] }
}

fn shoes(day: Int, total: Total) -> Basket { Basket { date: march(day), total, goods: [:shoes] } }

test "the first day, the last day and the exact minimum all pass" {
  expect meets(shoes(each(10, 20), 40), sale())
}

test "a day or a cent the wrong side fails just that condition" {
  expect failed_conditions(shoes(9, 40), sale()) == [:first_day]
  expect failed_conditions(shoes(21, 40), sale()) == [:last_day]
  expect failed_conditions(shoes(15, 39.99), sale()) == [:minimum]
}

test "every failed condition is listed once, and in order" {
  basket = Basket { date: march(21), total: 5, goods: [:gift_cards, :toys, :alcohol, :gift_cards] }
  expect failed_conditions(basket, sale())
    == [:last_day, :minimum, :goods(:alcohol), :goods(:gift_cards)]
}

test "terms with no last day never run out" {
  far_off = Date.of(9999, 12, 31) else panic("that's a date")
  expect meets(Basket { ..shoes(10, 40), date: far_off }, Terms { ..sale(), ends: none })
}

test "a setting is only a cause if the basket met that condition as advertised" {
  settings = Terms { ..sale(), minimum: 50, excluded: [:shoes] }
  expect causes(shoes(15, 45), sale(), settings) == [:minimum, :goods(:shoes)]
  expect causes(shoes(15, 30), sale(), settings) == [:goods(:shoes)]
  expect causes(shoes(21, 45), sale(), sale()).is_empty()
}

test "a mismatch is stricter or looser, and the order of exclusions doesn't matter" {
  settings = Terms { starts: march(11), ends: none, minimum: 40, excluded: [:toys, :alcohol] }
  found = mismatches(sale(), settings).map(it => (copy it, gap(sale(), settings, it)))
  expect found == [
    (:first_day, :stricter),
    (:last_day, :looser),
    (:goods(:toys), :stricter),
    (:goods(:gift_cards), :looser),
  ]
  expect mismatches(sale(), Terms { ..sale(), excluded: [:gift_cards, :alcohol] }).is_empty()
}

test "terms with no mismatch give every basket the same answer" (basket: Basket, terms: Terms) {
  other = Terms { ..terms, excluded: terms.excluded.reversed() }
  expect mismatches(terms, other).is_empty()
  expect failed_conditions(basket, terms) == failed_conditions(basket, other)
}
