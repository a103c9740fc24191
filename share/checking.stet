// Checks a basket against a set of terms, and one set of terms against another.
import ./basket { Basket }
import ./terms { Goods, Terms }

// Each kind of goods is a condition of its own, so that the team can tell which exclusion is wrong.
pub type Condition = first_day | last_day | minimum | goods(Goods)

// How it's written in an address.
pub fn Condition.id(self) -> Text {
  match self {
    :first_day => "first_day"
    :last_day => "last_day"
    :minimum => "minimum"
    :goods(kind) => kind.name
  }
}

// In the order that they're shown.
pub fn all_conditions() -> List<Condition> {
  claim every condition: Condition { result.count(it => it == condition) == 1 }

  var conditions: List<Condition> = [:first_day, :last_day, :minimum]
  for kind in Goods.all { conditions.push(:goods(kind)) }
  conditions
}

pub fn passes(basket: Basket, terms: Terms, condition: Condition) -> Bool {
  match condition {
    :first_day => basket.date >= terms.starts
    :last_day => basket.date <= (terms.ends else basket.date)
    :minimum => basket.total >= terms.minimum
    :goods(kind) => not (basket.goods.has(kind) and terms.excluded.has(kind))
  }
}

pub fn failed_conditions(basket: Basket, terms: Terms) -> List<Condition> {
  claim result.has(:first_day) == (basket.date < terms.starts)
  claim result.has(:last_day) == (terms.ends is some(last) and basket.date > last)
  claim result.has(:minimum) == (basket.total < terms.minimum)
  claim every kind: Goods {
    result.has(:goods(kind)) == (basket.goods.has(kind) and terms.excluded.has(kind))
  }

  all_conditions().filter(condition => not passes(basket, terms, condition))
}

pub fn meets(basket: Basket, terms: Terms) -> Bool {
  // The terms as a shopper would read them.
  claim result
    == (terms.starts <= basket.date
      and (if terms.ends is some(last) { basket.date <= last })
      and basket.total >= terms.minimum
      and every kind in basket.goods { not terms.excluded.has(kind) })

  failed_conditions(basket, terms).is_empty()
}

// The conditions that the basket met as they were advertised, and failed as they were set up.
pub fn causes(basket: Basket, advertised: Terms, settings: Terms) -> List<Condition> {
  claim every condition: Condition {
    result.has(condition)
      == (passes(basket, advertised, condition) and not passes(basket, settings, condition))
  }

  // A broken promise always has a setting to blame.
  claim if meets(basket, advertised) and not meets(basket, settings) { not result.is_empty() }

  failed_conditions(basket, settings).filter(condition => passes(basket, advertised, condition))
}

// How a setting compares with the advert. A stricter one turns shoppers away, and a looser one
// gives away discounts that were never offered.
pub type Gap = same | stricter | looser

pub fn gap(advertised: Terms, settings: Terms, condition: Condition) -> Gap {
  // A setting that isn't flagged as stricter can't turn away a basket that the advert lets in.
  claim if result is not :stricter {
    every basket: Basket {
      if passes(basket, advertised, condition) { passes(basket, settings, condition) }
    }
  }

  // Nor can one that isn't flagged as looser let in a basket that the advert turns away.
  claim if result is not :looser {
    every basket: Basket {
      if passes(basket, settings, condition) { passes(basket, advertised, condition) }
    }
  }

  // The team isn't sent to fix a setting that's right.
  claim (result is :same) == match condition {
    :first_day => settings.starts == advertised.starts
    :last_day => settings.ends == advertised.ends
    :minimum => settings.minimum == advertised.minimum
    :goods(kind) => settings.excluded.has(kind) == advertised.excluded.has(kind)
  }

  if asks_more(settings, advertised, condition) { return :stricter }
  if asks_more(advertised, settings, condition) { :looser } else { :same }
}

fn asks_more(terms: Terms, other: Terms, condition: Condition) -> Bool {
  match condition {
    :first_day => terms.starts > other.starts
    :last_day => terms.ends is some(last) and (other.ends.map(day => last < day) else true)
    :minimum => terms.minimum > other.minimum
    :goods(kind) => terms.excluded.has(kind) and not other.excluded.has(kind)
  }
}

pub fn mismatches(advertised: Terms, settings: Terms) -> List<Condition> {
  all_conditions().filter(condition => gap(advertised, settings, condition) is not :same)
}
