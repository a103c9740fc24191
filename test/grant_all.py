#!/usr/bin/env python3
# Shoppers each report $45 of books on 19 days, and one reports a day again under another code.
# A lead grants all but that pair in good time. slow/grant_all_in_full.py does this with more.
from built_server import PASSWORD, Client, as_new_shoppers, logged, running, signed_in

DAYS = 19


def report(shopper, code, day):
    basket = {"date": f"2020-01-{day:02}", "total": 45, "goods": ["books"]}
    shopper.call("reports/add", new={**basket, "code": code, "comment": ""})


def complain(shopper):
    for day in range(1, 1 + DAYS):
        report(shopper, "SAVE20", day)


def check_grant_all(admin, shoppers, count, total):
    terms = {"starts": "2020-01-01", "minimum": 40, "excluded": []}
    settings = {**terms, "minimum": 50, "excluded": ["toys"]}
    for code, percent in [("SAVE20", 20), ("HALF1", 50)]:
        advert = {"offer": {"percent_off": percent}, "terms": terms}
        admin.call("promotions/add", new={"code": code, "title": "Sale", "advert": advert, "settings": settings})
    admin.call("people/invite", name="Lee", email="lee@example.com", role="lead")
    Client().call("reset/set_password", code=logged(r"/reset#([\w.-]+)", 1)[0], password=PASSWORD)
    as_new_shoppers(admin, shoppers, "A shopper", complain)

    repeater = signed_in("s7@example.com")
    doubtful = repeater.call("reports/mine")[0]["number"]
    report(repeater, "HALF1", DAYS)
    numbers = [it for it in range(1001, 1001 + shoppers * DAYS) if it != doubtful]

    lee = signed_in("lee@example.com")
    assert lee.timed("bulk_grants/batch", code="HALF1", condition="minimum")["amounts"] == []
    shown = lee.timed("bulk_grants/batch", code="SAVE20", condition="minimum")
    assert shown["amounts"] == [[number, 9] for number in numbers]
    granted = lee.timed("bulk_grants/grant", shown=shown, message="Sorry about that.")
    assert granted == {"complaints": count, "total": total, "waiting": 1}
    assert lee.call("payout_records/overview")["totals"]["due"] == total
    assert sorted(map(int, logged(r"granted your SAVE20.*?/reports/(\d+)", count))) == numbers


if __name__ == "__main__":
    with running() as admin:
        check_grant_all(admin, shoppers=270, count=5_129, total=46_161)
