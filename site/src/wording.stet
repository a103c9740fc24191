// How terms, offers and baskets are put into words, so that every screen says them the same way.
import locale
import ../../share/advert { Offer }
import ../../share/checking { Condition }
import ../../share/terms { currency, Goods, Money, Terms }
import ../../src/complaint { OwedChange }
import ../../src/grant { Payment }

pub fn money(amount: Money) -> Text { locale.money(amount, currency) }

pub fn offer(offered: Offer) -> Text {
  match offered {
    :percent_off(percent) => "{percent}% off"
    :amount_off(saving) => "{money(saving)} off"
  }
}

pub fn owed_change(change: OwedChange) -> Text {
  match (change.before, change.after) {
    (none, none) => "It still wasn't owed."
    (none, some(after)) => "It went from not owed to owed {money(after)}."
    (some(before), none) => "It went from owed {money(before)} to not owed."
    (some(before), some(after)) if before == after => "The amount owed stayed at {money(after)}."
    (some(before), some(after)) => "The amount owed went from {money(before)} to {money(after)}."
  }
}

pub fn payment(told: Payment) -> Text {
  match told {
    :to_come => "Payment is to come"
    :paid(at) => "Paid on {locale.date_time(at)}"
  }
}

// Lists them once each, and in the usual order.
pub fn goods(kinds: [Goods]) -> Text {
  if kinds.is_empty() { return "None" }
  Goods.all.filter(kind => kinds.has(kind)).map(kind => Text(kind.label)).join(", ")
}

pub fn dates(terms: Terms) -> Text {
  last = terms.ends else return "From {locale.date(terms.starts)}"
  "{locale.date(terms.starts)} to {locale.date(last)}"
}

pub fn summary(terms: Terms) -> Text {
  var parts: List<Text> = [dates(terms)]
  if terms.minimum > 0 { parts.push("Spend {money(terms.minimum)}") }
  if not terms.excluded.is_empty() { parts.push("Excludes {goods(terms.excluded).lower_ascii()}") }
  parts.join(" · ")
}

pub fn condition(named: Condition) -> Text {
  match named {
    :first_day => "First day"
    :last_day => "Last day"
    :minimum => "Minimum spend"
    :goods(kind) => kind.label
  }
}

pub fn setting(code: Str, named: Condition) -> Text { "{code} {condition(named)}" }

// What the terms say about one condition.
pub fn term(terms: Terms, named: Condition) -> Text {
  match named {
    :first_day => locale.date(terms.starts)
    :last_day => terms.ends.map(last => locale.date(last)) else "No end"
    :minimum => if terms.minimum == 0 { "No minimum" } else { money(terms.minimum) }
    :goods(kind) => if terms.excluded.has(kind) { "Excluded" } else { "Allowed" }
  }
}
