// The team's records of its promotions.
import server/backend { Now, ServerZone, User }
import ../share/advert { Advert }
import ./access
import ./state { State }
import ./today

// `advert` is the one that's in force today.
pub data ListedPromotion { key code: Text, title: Text, advert: Advert }

export query list(user: User, now: Now, zone: ServerZone, db: State) -> List<ListedPromotion> {
  day = today.in_shop(now, zone)
  access.all_promotions(db, access.team(user)).map(((code, promotion)) => ListedPromotion {
    code,
    title: promotion.title,
    advert: promotion.adverts.on(day),
  })
}
