// The fields of an advert and of the settings, which several forms share.
import editing { Draft }
import ../../share/advert { Offer }
import ../../share/checking { Condition }
import ../../share/terms { Goods, Terms }
import ./entries { OfferField }
import ./layout { Field }

// `side` begins each field's name for a screen reader, since a form may have two sets of these.
pub view TermsFields(side: Str, edit terms: Draft<Terms>, on.enter: Condition) {
  <div class="field-row">
    <Field
      label="First day"
      aria-label="{side} first day"
      type="date"
      value={edit @terms.starts}
      on.input={on.enter(:first_day)}
    />
    <Field
      label="Last day (if any)"
      aria-label="{side} last day"
      type="date"
      value={edit @terms.ends}
      on.input={on.enter(:last_day)}
    />
    <Field
      label="Minimum spend ($)"
      aria-label="{side} minimum spend"
      inputmode="decimal"
      value={edit @terms.minimum}
      on.input={on.enter(:minimum)}
    />
  </div>
  <fieldset class="chips">
    <legend>"Excluded goods"</legend>
    for kind in Goods.all {
      <label>
        <input
          type="checkbox"
          aria-label="{side} to exclude {kind.label}"
          value={kind}
          checked={edit @terms.excluded}
          on.change={on.enter(:goods(kind))}
        />
        {kind.label}
      </label>
    }
  </fieldset>
}

pub view OfferFields(edit offer: Draft<Offer>, on.enter: OfferField) {
  <div class="field-row">
    <label>
      "Kind of discount"
      <select value={edit @offer} on.change={on.enter(:kind)}>
        <option value="percent_off">"A percentage"</option>
        <option value="amount_off">"A fixed amount"</option>
      </select>
    </label>
    if @offer.amount_off.is_on() {
      <Field
        label="Amount off ($)"
        inputmode="decimal"
        value={edit @offer.amount_off}
        on.input={on.enter(:amount_off)}
      />
    } else {
      <Field
        label="Percent off"
        inputmode="numeric"
        value={edit @offer.percent_off}
        on.input={on.enter(:percent_off)}
      />
    }
  </div>
}
