// What a promotion asks of a basket. An advert and the checkout's settings each have a set of these
// terms. A form shows the message that follows each `where`.
import time { Date }

pub const currency = "USD"

pub type Money = Decimal(2)

pub type Amount = Money where 0 <= it <= 1_000_000, "Enter an amount from 0 to 1,000,000."

pub table Goods | label: Str {
  clothing      | "Clothing"
  shoes         | "Shoes"
  beauty        | "Beauty"
  electronics   | "Electronics"
  home          | "Home and garden"
  toys          | "Toys"
  books         | "Books"
  groceries     | "Groceries"
  alcohol       | "Alcohol"
  gift_cards    | "Gift cards"
  sale_items    | "Sale items"
  other         | "Other goods"
}

pub type Kinds = List<Goods> where it.size <= Goods.all.size, "Choose each kind of goods once."

// Both dates are days on which the code works. With no `ends`, it never runs out.
pub data Terms { starts: Date, ends: Date? = none, minimum: Amount = 0, excluded: Kinds = [] }
  where (ends else starts) >= starts, "The last day can't be before the first."

pub fn Terms.has_ended(self, day: Date) -> Bool { @ends is some(last) and day > last }
