// The promotion that most tests use. A scene starts on 2027-03-01, in the middle of it.
import time { Date }
import ../share/advert { Advert }
import ../share/terms { Terms }

pub fn day(text: Str) -> Date { Date.parse(text) else panic("that isn't a date") }

pub fn spring_advert() -> Advert {
  terms = Terms {
    starts: day("2027-02-10"),
    ends: day("2027-03-20"),
    minimum: 40,
    excluded: [:gift_cards],
  }

  Advert { offer: :percent_off(20), terms }
}
