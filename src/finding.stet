// What the settings have to do with a complaint. Only the team sees any of this.
import ../share/basket { Basket }
import ../share/checking
import ../share/checking { Condition }
import ../share/history { History }
import ../share/terms { Terms }

// A basket that's `unexplained` met the settings too, so something else must have refused it.
pub table Verdict | label: Str {
  wrong_settings  | "Owed: wrong settings"
  unexplained     | "Owed: cause unknown"
  terms_not_met   | "Not owed"
}

pub data Finding {
  verdict: Verdict,
  advertised: Terms,
  settings: Terms,
  failed_as_advertised: List<Condition>,
  failed_as_set_up: List<Condition>,
  causes: List<Condition>,
}

pub fn of(basket: Basket, advertised: Terms, settings: Terms) -> Finding {
  // Whatever the settings are, they can't stop a basket from being owed.
  claim (result.verdict is :terms_not_met) == not checking.meets(basket, advertised)

  // The cause is only unknown if the settings would have let the basket through.
  claim (result.verdict is :unexplained)
    == (checking.meets(basket, advertised) and checking.meets(basket, settings))
  claim if result.verdict is :wrong_settings { not result.causes.is_empty() }
  claim identical(result.advertised, advertised) and identical(result.settings, settings)
  claim every condition: Condition {
    result.failed_as_advertised.has(condition) != checking.passes(basket, advertised, condition)
      and result.failed_as_set_up.has(condition) != checking.passes(basket, settings, condition)
  }

  // The ranking counts these, so none may be there twice.
  claim every condition: Condition {
    spec is_cause = checking.passes(basket, advertised, condition)
      and not checking.passes(basket, settings, condition)
    result.causes.count(it => it == condition) == if is_cause { 1 } else { 0 }
  }

  // A setting that's just as it was advertised, or looser, is never blamed.
  claim every cause in result.causes { checking.gap(advertised, settings, cause) is :stricter }

  Finding {
    verdict: verdict(checking.meets(basket, advertised), checking.meets(basket, settings)),
    advertised,
    settings,
    failed_as_advertised: checking.failed_conditions(basket, advertised),
    failed_as_set_up: checking.failed_conditions(basket, settings),
    causes: checking.causes(basket, advertised, settings),
  }
}

table verdict(meets_advert: Bool, meets_settings: Bool) -> Verdict {
  true  | false => :wrong_settings
  true  | true  => :unexplained
  false | _     => :terms_not_met
}

// The settings that the basket ran into. On the day of a change the checkout had several, and a
// report doesn't give the time. The shopper was refused, so it was the last that would have done
// so.
pub fn settings_at_checkout(settings: History<Terms>, basket: Basket) -> Terms {
  spec current = settings.on(basket.date)
  spec overnight = settings.on(basket.date.plus_days(-1) else basket.date)

  // Settings that refuse the basket on its own date are never passed over.
  claim if not checking.meets(basket, current) { identical(result, current) }

  // Otherwise it's the last that went live that day and refuse it, or else the day before's.
  claim if checking.meets(basket, current) {
    every i, version in settings.versions {
      if refused_for_a_while(settings, i, basket) and every later in i + 1..settings.versions.size {
        not refused_for_a_while(settings, later, basket)
      } {
        identical(result, version.value)
      }
    }
  }

  claim if checking.meets(basket, current)
      and every i in 0..settings.versions.size { not refused_for_a_while(settings, i, basket) } {
    identical(result, if checking.meets(basket, overnight) { current } else { overnight })
  }

  // The cause is never unknown if settings that were live for part of that day refuse the basket.
  claim every i in 0..settings.versions.size {
    if refused_for_a_while(settings, i, basket) { not checking.meets(basket, result) }
  }

  // Settings that had been replaced before that day are never blamed.
  claim identical(result, current)
    or any version in settings.versions { version.since == basket.date }

  that_day = settings.on(basket.date)
  if not checking.meets(basket, that_day) { return that_day }
  for position, version in reverse settings.versions {
    if version.since == basket.date
        and not settings.is_corrected(position)
        and not checking.meets(basket, version.value) {
      return version.value
    }
  }

  day_before = settings.on(basket.date.plus_days(-1) else basket.date)
  if checking.meets(basket, day_before) { that_day } else { day_before }
}

// Whether that version went live on the basket's date, and would refuse it.
spec fn refused_for_a_while(settings: History<Terms>, position: Int, basket: Basket) -> Bool {
  0 <= position < settings.versions.size
    and settings.versions[position].since == basket.date
    and not settings.is_corrected(position)
    and not checking.meets(basket, settings.versions[position].value)
}
