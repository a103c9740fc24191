// Which fields of a revision a lead has entered. The others follow its date. A draft can't tell by
// itself, since it takes any field that equals the version it began from to be untouched.
import editing { Draft }
import ../../share/advert { Advert }
import ../../share/checking { Condition }
import ../../share/terms { Terms }

pub type OfferField = kind | percent_off | amount_off

// The terms have a field for each condition.
pub data Entries { offer: Set<OfferField> = Set(), terms: Set<Condition> = Set() }

// Gives each field that wasn't entered its value in `recorded`.
pub fn fill_advert(edit draft: Draft<Advert>, recorded: Advert, entered: Entries) {
  // A number that was typed keeps its kind of discount too.
  if entered.offer.is_empty() {
    draft.offer.set(recorded.offer)
  } else {
    match recorded.offer {
      :percent_off(percent) => if not entered.offer.has(:percent_off) {
        draft.offer.percent_off.set(percent)
      }
      :amount_off(saving) => if not entered.offer.has(:amount_off) {
        draft.offer.amount_off.set(saving)
      }
    }
  }

  fill_terms(edit draft.terms, recorded.terms, entered)
}

pub fn fill_terms(edit draft: Draft<Terms>, recorded: Terms, entered: Entries) {
  if not entered.terms.has(:first_day) { draft.starts.set(recorded.starts) }
  if not entered.terms.has(:last_day) { draft.ends.set(recorded.ends) }
  if not entered.terms.has(:minimum) { draft.minimum.set(recorded.minimum) }

  ticked = draft.excluded.value() else panic("any set of ticks is valid")
  var excluded =
    recorded.excluded.filter(kind => ticked.has(kind) or not entered.terms.has(:goods(kind)))
  for kind in ticked {
    if entered.terms.has(:goods(kind)) and not excluded.has(kind) { excluded.push(kind) }
  }

  draft.excluded.set(excluded)
}
