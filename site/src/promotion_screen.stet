// One promotion, with its advert beside its settings.
import ../../src/promotions
import ./comparison { Comparison }
import ./promotions_screen { PhaseBadge }
import ./shell { Shell }
import ./wording

view PromotionScreen(code: Text) at "/promotions/{code}" in Shell {
  live promotion = await Server.promotions.one(code)

  <title>{@promotion.code}</title>
  <header>
    <hgroup>
      <h1 class="row"><span class="code">{@promotion.code}</span>{@promotion.title}</h1>
      <p class="row">
        <span>{wording.offer(@promotion.advert.offer)}</span>
        <PhaseBadge phase={@promotion.phase}/>
      </p>
    </hgroup>
  </header>
  <Comparison advertised={@promotion.advert.terms} settings={@promotion.settings}/>
}
