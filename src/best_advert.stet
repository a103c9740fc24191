// Which advert a basket is judged by. A day can have several, and a report doesn't give the time.
import ../share/advert { Advert }
import ../share/basket { Basket }
import ../share/checking
import ../share/history { History }
import ../share/terms { Amount }

pub fn for_basket(adverts: History<Advert>, basket: Basket) -> Advert {
  // No advert that the shopper could have gone by would have given them more.
  claim every i in 0..adverts.versions.size {
    if is_met(adverts, i, basket) {
      checking.meets(basket, result.terms)
        and result.offer.discount_on(basket.total) >= discount(adverts, i, basket)
    }
  }

  // Only an advert of its day makes it owed, and of two that give as much it's the later.
  claim if checking.meets(basket, result.terms) {
    any i in 0..adverts.versions.size {
      is_best(adverts, i, basket) and identical(result, adverts.versions[i].value)
    }
  }

  claim if not checking.meets(basket, result.terms) { identical(result, adverts.on(basket.date)) }

  versions = adverts.versions
  met = adverts.positions_on(basket.date)
    .filter(position => checking.meets(basket, versions[position].value.terms))
  best = met.max_by(position => {
    version = versions[position]
    (version.value.offer.discount_on(basket.total).units, version.first_day(), position)
  })

  versions[best else adverts.position_on(basket.date)].value
}

// The rule about what's owed asks this, so that it doesn't rest on `for_basket`.
pub fn meets_any(adverts: History<Advert>, basket: Basket) -> Bool {
  claim result != meets_none(adverts, basket)

  adverts.positions_on(basket.date)
    .any(position => checking.meets(basket, adverts.versions[position].value.terms))
}

pub spec fn meets_none(adverts: History<Advert>, basket: Basket) -> Bool {
  every i in 0..adverts.versions.size { not is_met(adverts, i, basket) }
}

// Whether that version was in force during the basket's date, and the basket meets it.
spec fn is_met(adverts: History<Advert>, position: Int, basket: Basket) -> Bool {
  adverts.was_in_force(position, basket.date)
    and checking.meets(basket, adverts.versions[position].value.terms)
}

spec fn is_best(adverts: History<Advert>, position: Int, basket: Basket) -> Bool {
  is_met(adverts, position, basket) and every other in 0..adverts.versions.size {
    if is_met(adverts, other, basket) {
      (most, its) = (discount(adverts, position, basket), discount(adverts, other, basket))
      (began, its_day) =
        (adverts.versions[position].first_day(), adverts.versions[other].first_day())
      its < most or (its == most and (its_day < began or (its_day == began and other <= position)))
    }
  }
}

spec fn discount(adverts: History<Advert>, position: Int, basket: Basket) -> Amount {
  adverts.versions[position].value.offer.discount_on(basket.total)
}
