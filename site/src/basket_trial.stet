// Tries a basket against a promotion without making a complaint, as when a shopper is on the phone.
import time { Date }
import ../../share/basket { Basket }
import ../../src/promotions
import ./basket_fields { BasketFields }
import ./finding_views { FindingTable }

pub view BasketTrial(code: Text, today: Date) {
  var tried: Basket? = none

  fn show(basket: Basket) { @tried = basket }

  <section class="trial">
    <hgroup>
      <h2>"Try a basket"</h2>
      <p>"See what the advert and the checkout would each say. Nothing is saved."</p>
    </hgroup>
    <div class="columns">
      <form on.submit={show(form)}>
        <BasketFields date_label="Date" today={today}/>
        <div><button>"Try it"</button></div>
      </form>
      <div class="stack result">
        if @tried is some(basket) {
          <TrialResult code={code} basket={basket}/>
        } else {
          <p class="empty">"Each condition will be listed here."</p>
        }
      </div>
    </div>
  </section>
}

view TrialResult(code: Text, basket: Basket) {
  live found = Server.promotions.try_basket(code, basket)

  if @found is some(finding) {
    (by_advert, by_settings) =
      (finding.failed_as_advertised.is_empty(), finding.failed_as_set_up.is_empty())
    <p role="status" class="alert" class.danger={by_advert != by_settings}>
      {outcome(by_advert, by_settings)}
    </p>
    <FindingTable basket={basket} finding={finding}/>
  }
}

table outcome(meets_advert: Bool, meets_settings: Bool) -> Str {
  true  | true  => "The advert and the checkout both accept it."
  true  | false => "The advert promises the discount, but the checkout refuses it."
  false | true  => "The checkout gives the discount, though the advert doesn't offer it."
  false | false => "The advert and the checkout both refuse it."
}
