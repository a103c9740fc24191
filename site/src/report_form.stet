// Where a shopper reports a refused code.
import router
import time { Date }
import ../../share/terms { Goods }
import ../../src/reports
import ./layout { Field }

pub view ReportForm(today: Date) {
  <form
    class="card full-width"
    on.submit={
      number = await Server.reports.add(form)
      form.reset()
      router.push("/reports/{number}")
    }
  >
    <div class="field-row">
      <Field label="Discount code" name="code" class="code-field" required autocomplete="off"/>
      <Field label="Date you tried it" name="date" type="date" value={today} max={today} required/>
      <Field label="Basket total ($)" name="total" inputmode="decimal" required autocomplete="off"/>
    </div>
    <fieldset class="chips" name="goods">
      <legend>"What was in the basket? Tick all that apply."</legend>
      for kind in Goods.all {
        <label><input type="checkbox" name="goods" value={kind}/>{kind.label}</label>
      }
    </fieldset>
    <label>
      "Anything else? (optional)"
      <textarea
        name="comment"
        placeholder="Your order number, or what the checkout said"
      ></textarea>
    </label>
    <footer><button class="primary">"Check my basket"</button></footer>
  </form>
}
