// Which fields of a revision a lead has entered. The others follow its date. A draft can't tell by
// itself, since it takes any field that equals the version it began from to be untouched.
import editing { Draft }
import ../../share/advert { Advert }
import ../../share/terms { Goods, Terms }

pub type Entry = kind | percent_off | amount_off | first_day | last_day | minimum | goods(Goods)

pub fn all_terms() -> List<Entry> {
  [Entry.first_day, :last_day, :minimum] + Goods.all.map(kind => Entry.goods(kind))
}

// Gives each field that wasn't entered its value in `recorded`.
pub fn fill_advert(edit draft: Draft<Advert>, recorded: Advert, entered: Set<Entry>) {
  // A number that was typed keeps its kind of discount too.
  if not entered.any(entry => entry is :kind | :percent_off | :amount_off) {
    draft.offer.set(recorded.offer)
  } else {
    match recorded.offer {
      :percent_off(percent) => if not entered.has(:percent_off) {
        draft.offer.percent_off.set(percent)
      }
      :amount_off(saving) => if not entered.has(:amount_off) { draft.offer.amount_off.set(saving) }
    }
  }

  fill_terms(edit draft.terms, recorded.terms, entered)
}

pub fn fill_terms(edit draft: Draft<Terms>, recorded: Terms, entered: Set<Entry>) {
  if not entered.has(:first_day) { draft.starts.set(recorded.starts) }
  if not entered.has(:last_day) { draft.ends.set(recorded.ends) }
  if not entered.has(:minimum) { draft.minimum.set(recorded.minimum) }

  ticked = draft.excluded.value() else panic("any set of ticks is valid")
  var excluded = recorded.excluded.filter(kind => ticked.has(kind) or not entered.has(:goods(kind)))
  for kind in ticked {
    if entered.has(:goods(kind)) and not excluded.has(kind) { excluded.push(kind) }
  }

  draft.excluded.set(excluded)
}
