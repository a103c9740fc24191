#!/usr/bin/env python3
# Fills the built server with the largest complaints that it accepts, all about one code, and then
# tries every query, corrects the offer, and grants and pays them all. A request has limits on its
# memory and on how much it saves, and complaints can't be deleted, so a route that went over one
# would be lost for good. Run `stet build` first.
import csv, re, sys
from pathlib import Path

sys.path.insert(0, str(Path(__file__).resolve().parents[1] / "test"))
from built_server import PROJECT, called, logged, running, signed_in
from fixtures import TERMS, add_promotion, as_new_shoppers, report

SHOPPERS, REPORTS_EACH = 1_600, 20
COMPLAINTS = SHOPPERS * REPORTS_EACH
NUMBERS = list(range(1001, 1001 + COMPLAINTS))


def mailed_numbers(words, count):
    return sorted(map(int, logged(words + r".*?/reports/(\d+)", count)))


def complain(shopper):
    for i in range(REPORTS_EACH):
        report(shopper, "SALE", 45 + i, day=2 + i, goods=["toys", "shoes"], comment="😀" * 1_000)


def check_desk(admin):
    add_promotion(admin, "SALE", offer={"amount_off": 5}, minimum=500, excluded=["toys", "shoes"])
    as_new_shoppers(admin, SHOPPERS, "😀" * 100, complain)

    admin, shopper = signed_in("admin@example.com"), signed_in("s0@example.com")
    assert admin.call("queue/list", query={})["page"]["total"] == COMPLAINTS
    for order in ["code", "-total", "verdict", "status"]:
        found = admin.call("queue/list", status="waiting", query={"search": "sale", "sort": order})
        assert found["page"]["total"] == COMPLAINTS
    assert admin.call("queue/list", query={"filter": "needs_lead:yes"})["page"]["total"] == 0
    assert [it["complaints"] for it in admin.call("mismatches/ranking")["ranked"]] == [COMPLAINTS] * 3
    assert len(admin.call("people/list")) == SHOPPERS + 1
    assert len(shopper.call("reports/mine")) == REPORTS_EACH

    number = shopper.call("reports/mine")[0]["number"]
    shopper.call("reports/one", number=number)
    for path in ["cases/one", "cases/shopper_email"]:
        admin.call(path, number=number)
    for path in ["account/me", "promotions/list", "reports/latest_date"]:
        admin.call(path)
    for path in ["promotions/one", "versions/of"]:
        admin.call(path, code="SALE")
    admin.call("promotions/try_basket", code="SALE", basket={"date": "2020-01-02", "total": 1, "goods": ["toys"]})

    # This, "Grant all" and the payouts are the mutations that save more than a few rows.
    change = {"was": {"offer": {"amount_off": 5}, "terms": TERMS}, "now": {"offer": {"amount_off": 6}, "terms": TERMS}}
    admin.call("revisions/revise_advert", code="SALE", revision={"correction_of": None}, change=change)
    assert admin.call("queue/list", query={})["totals"]["still_owed"] == 6 * COMPLAINTS
    assert mailed_numbers(r"now owed \$6\.00", COMPLAINTS) == NUMBERS
    check_grants()
    check_payouts()
    assert all_queries() <= called, f"try these here too: {all_queries() - called}"


# One is granted alone, and the rest in one go, with the longest message.
def check_grants():
    timed = signed_in("admin@example.com").timed
    standing = {"number": 1001, "status": "waiting", "is_owed": True, "discount": 6, "revision": 1}
    timed("decisions/decide", seen=standing, decision="grant", message="")
    shown = timed("bulk_grants/batch", code="SALE", condition="minimum")
    granted = timed("bulk_grants/grant", shown=shown, message="😀" * 1_000)
    assert granted == {"complaints": COMPLAINTS - 1, "total": 6 * (COMPLAINTS - 1), "waiting": 0}
    assert mailed_numbers("granted your SALE", COMPLAINTS) == NUMBERS


def check_payouts():
    timed = signed_in("admin@example.com").timed
    due = timed("payout_records/overview")
    assert len(due["due"]) == SHOPPERS and due["totals"]["due"] == 6 * COMPLAINTS
    timed("payouts/cancel", number=timed("payouts/draw_up"), reason="A trial.")
    failed = [it["shopper_id"] for it in due["due"]]
    timed("payouts/settle", number=timed("payouts/draw_up"), reference="BANK-16", failed=failed)

    assert timed("payouts/draw_up") == 3 and len(timed("payout_records/one", number=3)["lines"]) == SHOPPERS
    rows = list(csv.DictReader(timed("payout_records/file", number=3).splitlines()))
    assert [it["email"] for it in rows] == sorted(f"s{i}@example.com" for i in range(SHOPPERS))
    assert {it["amount"] for it in rows} == {"120.00"}
    timed("payouts/settle", number=3, reference="BANK-17", failed=[])
    assert timed("payout_records/overview")["totals"]["paid"] == 6 * COMPLAINTS
    assert timed("queue/list", query={"filter": "payment:paid"})["page"]["total"] == COMPLAINTS
    assert len(timed("cases/one", number=1001)["payouts"]) == 6
    paid = logged(r"paid you \$120\.00.*?for reports ([\d, ]+):", SHOPPERS)
    assert sorted(it.split(", ") for it in paid) == sorted(it["reports"].split() for it in rows)


def all_queries():
    sources = (PROJECT / "src").glob("*.stet")
    return {f"{it.stem}/{name}" for it in sources for name in re.findall(r"export query (\w+)", it.read_text("utf-8"))}


with running() as admin:
    check_desk(admin)
print(f"Every query works with {COMPLAINTS:,} complaints, a correction mails each one, and all are granted and paid.")
