// One promotion, with its advert beside its settings.
import ../../src/account
import ../../src/promotions
import ../../src/versions
import ./basket_trial { BasketTrial }
import ./comparison { Comparison }
import ./promotion_menu { PromotionMenu }
import ./promotion_records { PromotionRecords }
import ./promotions_screen { PhaseBadge }
import ./shell { Shell }
import ./wording

view PromotionScreen(code: Text) at "/promotions/{code}" in Shell {
  live promotion = await Server.promotions.one(code)
  live history = await Server.versions.of(code)
  live me = await Server.account.me()

  <title>{@promotion.code}</title>
  <header>
    <hgroup>
      <h1 class="row"><span class="code">{@promotion.code}</span>{@promotion.title}</h1>
      <p class="row">
        <span>{wording.offer(@promotion.advert.offer)}</span>
        <PhaseBadge phase={@promotion.phase}/>
      </p>
    </hgroup>
    if @me.is_lead { <PromotionMenu promotion={@promotion}/> }
  </header>
  <Comparison advertised={@promotion.advert.terms} settings={@promotion.settings}/>
  <PromotionRecords
    code={@promotion.code}
    versions={@history}
    advertised={@promotion.advert.terms}
    is_lead={@me.is_lead}
  />
  <BasketTrial code={@promotion.code} today={@history.today}/>
}
