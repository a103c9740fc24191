# The people, promotions and reports that the scripts here and in slow/ put on the built server.
from concurrent.futures import ThreadPoolExecutor

from built_server import PASSWORD, Client, logged, signed_in

TERMS = {"starts": "2020-01-01", "minimum": 40, "excluded": []}


def accept_invitation(email, code):
    Client().call("reset/set_password", code=code, password=PASSWORD)
    return signed_in(email)


def invited(admin, email, name, role):
    admin.call("people/invite", name=name, email=email, role=role)
    return accept_invitation(email, logged(email + r".*?/reset#([\w.-]+)", 1)[0])


# Invites s0@example.com and so on, and has each of them sign in and act.
def as_new_shoppers(admin, count, name, act):
    for i in range(count):
        admin.call("people/invite", name=name, email=f"s{i}@example.com", role="shopper")
    codes = dict(logged(r"(s\d+@example\.com).*?/reset#([\w.-]+)", count))
    with ThreadPoolExecutor(4) as pool:
        list(pool.map(lambda email: act(accept_invitation(email, codes[email])), codes))


# It's advertised with TERMS, and set up with this minimum and these excluded goods.
def add_promotion(lead, code, title="Sale", offer={"percent_off": 20}, minimum=50, excluded=[]):
    advert, settings = {"offer": offer, "terms": TERMS}, {**TERMS, "minimum": minimum, "excluded": excluded}
    lead.call("promotions/add", new={"code": code, "title": title, "advert": advert, "settings": settings})


# `day` is of January 2020. Returns the complaint's number.
def report(shopper, code, total, day=2, goods=["books"], comment=""):
    basket = {"date": f"2020-01-{day:02}", "total": total, "goods": goods}
    return shopper.call("reports/add", new={**basket, "code": code, "comment": comment})
