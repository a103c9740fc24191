// Where a shopper reports a refused code.
import router
import time { Date }
import ../../src/reports
import ./basket_fields { BasketFields }
import ./layout { Field }

pub view ReportForm(today: Date) {
  // allow(unchecked-edit): This only adds a report, and suggests today's date for it.
  <form
    class="card full-width"
    on.submit={
      number = await Server.reports.add(form)
      form.reset()
      router.push("/reports/{number}")
    }
  >
    <BasketFields date_label="Date you tried it" today={today} latest={today}>
      <Field label="Discount code" name="code" class="code-field" required autocomplete="off"/>
    </BasketFields>
    <label>
      "Anything else? (optional)"
      <textarea
        name="comment"
        placeholder="Your order number, or what the checkout said"
      ></textarea>
    </label>
    <footer><button class="primary">"Check my basket"</button></footer>
  </form>
}
