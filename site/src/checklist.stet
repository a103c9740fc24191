// A shopper's explanation: each advertised condition, and whether their basket met it.
import icons { Icon }
import locale
import time
import ../../share/basket { Basket }
import ../../share/checking
import ../../share/checking { Condition }
import ../../share/terms { Goods, Terms }
import ./wording

pub view Checklist(basket: Basket, advertised: Terms) {
  <ul class="checklist">
    for condition in checking.all_conditions() key condition.id() {
      rule = rule_for(advertised, condition) else continue
      is_met = checking.passes(basket, advertised, condition)
      <li class.failed={not is_met}>
        <Mark is_met={is_met}/>
        <div><strong>{rule}</strong><p>{reason(basket, advertised, condition, is_met)}</p></div>
      </li>
    }
  </ul>
}

pub view Mark(is_met: Bool) {
  <span
    class="mark"
    class.failed={not is_met}
    role="img"
    aria-label={if is_met { "Met" } else { "Failed" }}
  >
    <Icon name={if is_met { icons.check } else { icons.x }}/>
  </span>
}

// This is none if the advert asked nothing about that condition.
fn rule_for(terms: Terms, condition: Condition) -> Text? {
  match condition {
    :first_day => "Starts on {locale.date(terms.starts)}"
    :last_day => terms.ends.map(last => "Ends on {locale.date(last)}")
    :minimum => if terms.minimum > 0 {
      "Spend at least {wording.money(terms.minimum)}"
    } else {
      none
    }
    :goods(kind) => if terms.excluded.has(kind) { "Excludes {noun(kind)}" } else { none }
  }
}

fn reason(basket: Basket, terms: Terms, condition: Condition, is_met: Bool) -> Text {
  tried = "You tried the code on {locale.date(basket.date)}"
  came_to = "Your basket came to {wording.money(basket.total)}"
  match (condition, is_met) {
    (:first_day, true) => "It had started when you tried it."
    (:first_day, false) => "{tried}, {days(basket.date, terms.starts)} too early."
    (:last_day, true) => "It hadn't ended when you tried it."
    (:last_day, false) => "{tried}, {days(terms.ends else basket.date, basket.date)} too late."
    (:minimum, true) => "{came_to}."
    (:minimum, false) => "{came_to}, which is {wording.money(terms.minimum - basket.total)} short."
    (:goods(_), true) => "Your basket had none."
    (:goods(kind), false) => "Your basket included {noun(kind)}."
  }
}

fn days(from: time.Date, to: time.Date) -> Text {
  time.days_between(from, to).with_noun("day", "days")
}

fn noun(kind: Goods) -> Text { kind.label.lower_ascii() }
