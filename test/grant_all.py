#!/usr/bin/env python3
# Shoppers each report $45 of books on 19 days, and one reports a day again under another code.
# A lead grants all but those same-day reports in good time. slow/grant_all_in_full.py has more.
from built_server import logged, running, signed_in
from fixtures import add_promotion, as_new_shoppers, invited, report

DAYS = 19


def complain(shopper):
    for day in range(1, 1 + DAYS):
        report(shopper, "SAVE20", 45, day=day)


def check_grant_all(admin, shoppers, count, total):
    for code, percent in [("SAVE20", 20), ("HALF1", 50)]:
        add_promotion(admin, code, offer={"percent_off": percent}, excluded=["toys"])
    invited(admin, "lee@example.com", "Lee", "lead")
    as_new_shoppers(admin, shoppers, "A shopper", complain)

    shopper = signed_in("s7@example.com")
    same_day = shopper.call("reports/mine")[0]["number"]
    report(shopper, "HALF1", 45, day=DAYS)
    numbers = [it for it in range(1001, 1001 + shoppers * DAYS) if it != same_day]

    lee = signed_in("lee@example.com")
    assert lee.timed("bulk_grants/batch", code="HALF1", condition="minimum")["amounts"] == []
    shown = lee.timed("bulk_grants/batch", code="SAVE20", condition="minimum")
    assert shown["amounts"] == [[number, 9] for number in numbers]
    granted = lee.timed("bulk_grants/grant", shown=shown, message="Sorry about that.")
    assert granted == {"complaints": count, "total": total, "waiting": 1}
    assert lee.call("payout_records/overview")["totals"]["due"] == total
    assert sorted(map(int, logged(r"granted your SAVE20.*?/reports/(\d+)", count))) == numbers


if __name__ == "__main__":
    with running() as admin:
        check_grant_all(admin, shoppers=270, count=5_129, total=46_161)
