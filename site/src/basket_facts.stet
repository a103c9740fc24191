// What a shopper reported, as both they and the team see it.
import locale
import ../../src/complaint { Report }
import ./wording

pub view BasketFacts(report: Report) {
  <dl class="facts">
    <div><dt>"Tried on"</dt><dd>{locale.date(report.basket.date)}</dd></div>
    <div><dt>"Basket total"</dt><dd>{wording.money(report.basket.total)}</dd></div>
    <div><dt>"Goods"</dt><dd>{wording.goods(report.basket.goods)}</dd></div>
  </dl>
  if not report.comment.is_blank() { <blockquote class="said">{report.comment}</blockquote> }
}
