// What the settings have to do with a complaint. Only the team sees any of this.
import ../share/basket { Basket }
import ../share/checking
import ../share/history { History }
import ../share/terms { Terms }

// The settings that the basket ran into. On the day of a change the checkout had two, and a report
// doesn't give the time. The shopper was refused, so if only the older ones would have done that,
// it was those.
pub fn settings_at_checkout(settings: History<Terms>, basket: Basket) -> Terms {
  that_day = settings.on(basket.date)
  day_before = settings.on(basket.date.plus_days(-1) else basket.date)
  if checking.meets(basket, that_day) and not checking.meets(basket, day_before) {
    return day_before
  }

  that_day
}
