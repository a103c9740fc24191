// A shopper's complaint, as it's saved. The shopper may read all of it, so it has nothing from the
// settings.
import ../share/advert { Advert }
import ../share/basket { Basket }
import ../share/checking
import ../share/terms { Amount }

pub type Comment = Text where it.char_count() <= 1_000, "Keep this to 1,000 characters."

// What the shopper told us.
pub data Report { code: Text, basket: Basket, comment: Comment, at: Moment }

pub fn Report.is_about_same_basket(self, other: Report) -> Bool {
  @code == other.code and @basket.date == other.basket.date and @basket.total == other.basket.total
}

pub table Status | label: Str {
  waiting        | "Waiting"
  granted        | "Granted"
  refused        | "Refused"
  withdrawn      | "Withdrawn"
}

pub type Step = granted | refused | reopened | withdrawn | rechecked

// What was owed on either side of a recheck. An amount is none if the complaint wasn't owed.
pub data OwedChange { before: Amount?, after: Amount? }

// Something that has happened to a complaint since it was reported. `message` is for the shopper.
pub data Event {
  step: Step,
  author_id: Text,
  message: Comment = "",
  at: Moment,
  owed: OwedChange? = none,  // Only a recheck has this, and not one that an early release saved.
}

// `advert` is a copy of the one that the basket was checked against.
pub data Complaint {
  report: Report,
  advert: Advert,
  status: Status = :waiting,
  amount_granted: Amount = 0,
  events: List<Event> = [],
} where amount_granted <= report.basket.total

// The settings have no say in this.
pub fn Complaint.is_owed(self) -> Bool {
  // The rules and the code both call this, so only this claim would notice a mistake in it.
  spec basket = @report.basket
  spec advertised = @advert.terms
  claim result
    == (advertised.starts <= basket.date
      and (if advertised.ends is some(last) { basket.date <= last })
      and basket.total >= advertised.minimum
      and every kind in basket.goods { not advertised.excluded.has(kind) })

  checking.meets(@report.basket, @advert.terms)
}

// What the code would have taken off the basket.
pub fn Complaint.discount(self) -> Amount {
  // The rule about grants calls this too, so the claims work the amount out for themselves.
  spec total = @report.basket.total
  claim result <= total
  claim match @advert.offer {
    :percent_off(percent) => -50 < result.units * 100 - total.units * percent <= 50
    :amount_off(saving) => result == if saving < total { saving } else { total }
  }

  @advert.offer.discount_on(@report.basket.total)
}

pub fn Complaint.amount_owed(self) -> Amount? {
  // The rule about the history calls this too, so only this claim would notice a mistake in it.
  claim if result is some(amount) { @is_owed() and amount == @discount() } else { not @is_owed() }

  if @is_owed() { @discount() } else { none }
}

// Whether the history says what was owed before and after, if the advert has changed since
// `earlier`.
pub fn Complaint.shows_amounts_since(self, earlier: Complaint) -> Bool {
  @advert == earlier.advert
    or @events.get(earlier.events.size)?.owed
      == OwedChange { before: earlier.amount_owed(), after: @amount_owed() }
}

// Whether the history has only grown since `earlier`, by that person's steps, and has grown if the
// status or the advert has changed.
pub fn Complaint.has_history_since(self, earlier: Complaint, author_id: Str) -> Bool {
  kept = earlier.events.size
  kept <= @events.size
    and @events[..kept] == earlier.events
    and @events[kept..].all(event => event.author_id == author_id)
    and (kept < @events.size or (@status == earlier.status and @advert == earlier.advert))
}

pub fn Complaint.record(edit self, event: Event) {
  if event.step is :granted { @amount_granted = @discount() }
  @status = match event.step {
    :granted => :granted
    :refused => :refused
    :reopened => :waiting
    :withdrawn => :withdrawn
    :rechecked => @status
  }

  @events.push(event)
}

// Checks the basket again, against what's now known to have been advertised on its date. A shopper
// who has been told that they're owed doesn't lose that.
pub fn Complaint.recheck(edit self, advert: Advert, author_id: Str, at: Moment) {
  claim @is_owed() == (old @is_owed() or checking.meets(@report.basket, advert.terms))
  claim @advert
    == if old @is_owed() and not checking.meets(@report.basket, advert.terms) {
      old @advert
    } else {
      advert
    }

  claim @has_history_since(old self, author_id) and @shows_amounts_since(old self)
  claim identical(@report, old @report) and @amount_granted == old @amount_granted
  claim @status
    == if old @status is :refused and @is_owed() and not old @is_owed() {
      :waiting
    } else {
      old @status
    }

  (was_owed, is_owed) = (@is_owed(), checking.meets(@report.basket, advert.terms))
  if advert == @advert or (was_owed and not is_owed) { return }
  before = @amount_owed()
  @advert = advert
  @record(Event {
    step: :rechecked,
    author_id,
    at,
    owed: OwedChange { before, after: @amount_owed() },
  })

  // The refusal rested on the old finding.
  if is_owed and not was_owed and @status is :refused {
    @record(Event { step: :reopened, author_id, at })
  }
}
