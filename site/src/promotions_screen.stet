// Every promotion that the team has recorded.
import ../../src/promotions
import ./shell { Shell }

view PromotionsScreen() at "/promotions" in Shell {
  live listed = await Server.promotions.list()

  <title>"Promotions"</title>
  <h1>"Promotions"</h1>
  if @listed.is_empty() { <p class="empty">"No promotions have been recorded yet."</p> }
  <ul class="list">
    for promotion in @listed { <li>"{promotion.code}: {promotion.title}"</li> }
  </ul>
}
