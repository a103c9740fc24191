// The named fields that make a Basket. `children` goes at the start of their first row.
import time { Date }
import ../../share/terms { Goods }
import ./layout { Field }

pub view BasketFields(date_label: Str, today: Date, latest: Date? = none, children: view()) {
  <div class="field-row">
    children()
    <Field label={date_label} name="date" type="date" value={today} max={latest} required/>
    <Field label="Basket total ($)" name="total" inputmode="decimal" required autocomplete="off"/>
  </div>
  <fieldset class="chips" name="goods">
    <legend>"What's in the basket? Tick all that apply."</legend>
    for kind in Goods.all {
      <label><input type="checkbox" name="goods" value={kind}/>{kind.label}</label>
    }
  </fieldset>
}
