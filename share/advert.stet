// What shoppers were promised.
import ./terms { Amount, Money, Terms }

pub type Percent = Int where 1 <= it <= 100, "Enter a whole number from 1 to 100."
pub type Saving = Money where 0 < it <= 1_000_000, "Enter an amount from 0.01 to 1,000,000."

pub type Offer = percent_off(Percent) | amount_off(Saving)

pub data Advert { offer: Offer, terms: Terms }

// A share is rounded to the nearest cent, and half a cent goes to the shopper.
pub fn Offer.discount_on(self, total: Amount) -> Amount {
  claim result <= total
  claim match self {
    :percent_off(percent) => -50 < result.units * 100 - total.units * percent <= 50
    :amount_off(saving) => result == if saving < total { saving } else { total }
  }

  match self {
    :percent_off(percent) => Money.units((total.units * percent + 50) / 100)
    :amount_off(saving) => if saving < total { saving } else { total }
  }
}

expect Offer.percent_off(15).discount_on(64.90) == 9.74
expect Offer.percent_off(10).discount_on(0.04) == 0
expect Offer.percent_off(100).discount_on(12.34) == 12.34
expect Offer.amount_off(10).discount_on(80) == 10
expect Offer.amount_off(10).discount_on(7.50) == 7.50
