#!/usr/bin/env python3
# 250 shoppers each report $45 of books on 20 days, and a lead grants them all in good time.
from built_server import PASSWORD, Client, as_new_shoppers, logged, running, signed_in

SHOPPERS, DAYS = 250, 20
NUMBERS = list(range(1001, 1001 + SHOPPERS * DAYS))


def complain(shopper):
    for day in range(1, 1 + DAYS):
        basket = {"date": f"2020-01-{day:02}", "total": 45, "goods": ["books"]}
        shopper.call("reports/add", new={**basket, "code": "SAVE20", "comment": ""})


with running() as admin:
    terms = {"starts": "2020-01-01", "minimum": 40, "excluded": []}
    advert = {"offer": {"percent_off": 20}, "terms": terms}
    settings = {**terms, "minimum": 50, "excluded": ["toys"]}
    admin.call("promotions/add", new={"code": "SAVE20", "title": "Save 20", "advert": advert, "settings": settings})
    admin.call("people/invite", name="Lee", email="lee@example.com", role="lead")
    Client().call("reset/set_password", code=logged(r"/reset#([\w.-]+)", 1)[0], password=PASSWORD)
    as_new_shoppers(admin, SHOPPERS, "A shopper", complain)

    lee = signed_in("lee@example.com")
    shown = lee.timed("bulk_grants/batch", code="SAVE20", condition="minimum")
    assert shown["amounts"] == [[number, 9] for number in NUMBERS]
    granted = lee.timed("bulk_grants/grant", shown=shown, message="Sorry about that.")
    assert granted == {"complaints": 5_000, "total": 45_000, "waiting": 0}
    assert lee.call("payout_records/overview")["totals"]["due"] == 45_000
    assert sorted(map(int, logged(r"granted your SAVE20.*?/reports/(\d+)", 5_000))) == NUMBERS
