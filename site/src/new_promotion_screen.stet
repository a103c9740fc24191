// Where a lead records a promotion twice, side by side.
import editing { Draft }
import router
import ../../src/account
import ../../src/promotions { NewPromotion }
import ./layout { Field }
import ./shell { Shell }
import ./terms_fields { OfferFields, TermsFields }

view NewPromotionScreen() at "/new-promotion" in Shell {
  live me = await Server.account.me()

  <title>"Record a promotion"</title>
  <h1>"Record a promotion"</h1>
  if @me.is_lead { <NewPromotionForm/> } else { <p class="alert">"Only a lead can do that."</p> }
}

view NewPromotionForm() {
  var draft =
    Draft<NewPromotion>.blank().preset((edit new) => new.advert.offer.set(:percent_off(10)))
  live advertised = @draft.advert.terms.value()

  <form
    class="full-width"
    edits={edit @draft}
    key={1}
    on.submit={
      code = await Server.promotions.add(form)
      form.reset()
      router.push("/promotions/{code}")
    }
  >
    <div class="columns">
      <div class="field-row">
        <Field label="Code" class="code-field" autocomplete="off" value={edit @draft.code}/>
        <Field label="Name that shoppers see" autocomplete="off" value={edit @draft.title}/>
      </div>
      <OfferFields offer={edit @draft.advert.offer}/>
    </div>
    <div class="columns">
      <div class="card stack">
        <hgroup>
          <h2>"As advertised"</h2>
          <p>"Take these from the email, banner or leaflet. Shoppers see them."</p>
        </hgroup>
        <TermsFields side="Advertised" terms={edit @draft.advert.terms}/>
      </div>
      <div class="card stack">
        <hgroup>
          <h2>"As set up"</h2>
          <p>"Take these from the checkout, even if they're wrong. Only the team sees them."</p>
        </hgroup>
        <TermsFields side="Set up" terms={edit @draft.settings}/>
        <div>
          <button
            type="button"
            class="small"
            disabled={@advertised is none}
            on.click={if @advertised is some(terms) { @draft.settings.set(terms) }}
          >
            "Copy from the advert"
          </button>
        </div>
      </div>
    </div>
    <footer>
      <button type="button" on.click={router.push("/promotions")}>"Cancel"</button>
      <button class="primary">"Record promotion"</button>
    </footer>
  </form>
}
