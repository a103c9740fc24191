#!/usr/bin/env python3
# Fills the built server with the largest complaints that it accepts, all about one code, and then
# tries every query, corrects the offer, and grants and pays them all. A request has limits on its
# memory and on how much it saves, and complaints can't be deleted, so a route that went over one
# would be lost for good. Run `stet build` first.
import csv, http.client, json, os, re, subprocess, tempfile, time, uuid
from concurrent.futures import ThreadPoolExecutor
from pathlib import Path

PROJECT, PORT = Path(__file__).resolve().parents[1], int(os.environ.get("PORT", 8099))
SHOPPERS, REPORTS_EACH, PASSWORD = 1_600, 20, "a-long-password"
COMPLAINTS = SHOPPERS * REPORTS_EACH
called = set()


class Client:
    def __init__(self):
        self.connection = http.client.HTTPConnection("127.0.0.1", PORT, timeout=60)
        self.cookies = {}

    def call(self, path, **arguments):
        called.add(path)
        headers = {
            "content-type": "application/json",
            "idempotency-key": uuid.uuid4().hex,
            "cookie": "; ".join(self.cookies.values()),
        }
        body = json.dumps(arguments, ensure_ascii=False).encode()
        self.connection.request("POST", f"/_calls/{path}", body, headers)
        reply = self.connection.getresponse()
        text = reply.read()
        assert reply.status < 300, f"{path}: {reply.status} {text[:200]}"
        for cookie in reply.headers.get_all("set-cookie", []):
            self.cookies[cookie.split("=")[0]] = cookie.split(";")[0]
        return json.loads(text or "null")


def signed_in(email):
    client = Client()
    client.call("account/sign_in", email=email, password=PASSWORD)
    return client


def eventually(attempt):
    for _ in range(600):
        try:
            if result := attempt():
                return result
        except ConnectionError:
            pass
        time.sleep(0.1)
    raise TimeoutError("the server didn't get there in a minute")


def invitations():
    with open("server.log") as log:
        found = dict(re.findall(r"(s\d+@example\.com).*?/reset#([\w.-]+)", log.read(), re.S))
    return found if len(found) == SHOPPERS else None


def mailed_numbers():
    with open("server.log") as log:
        found = re.findall(r"now owed \$6\.00.*?/reports/(\d+)", log.read(), re.S)
    return sorted(map(int, found)) if len(found) >= COMPLAINTS else None


def paid_numbers():
    with open("server.log") as log:
        found = re.findall(r"paid you \$120\.00.*?for reports ([\d, ]+):", log.read(), re.S)
    return [it.split(", ") for it in found] if len(found) >= SHOPPERS else None


def complain(email, code):
    Client().call("reset/set_password", code=code, password=PASSWORD)
    shopper = signed_in(email)
    for total in range(45, 45 + REPORTS_EACH):
        basket = {"date": "2020-01-02", "total": total, "goods": ["toys", "shoes"]}
        shopper.call("reports/add", new={**basket, "code": "SALE", "comment": "😀" * 1_000})


def check_desk():
    admin = eventually(lambda: signed_in("admin@example.com"))
    terms = {"starts": "2020-01-01", "minimum": 40, "excluded": []}
    advert = {"offer": {"amount_off": 5}, "terms": terms}
    settings = {**terms, "minimum": 500, "excluded": ["toys", "shoes"]}
    admin.call("promotions/add", new={"code": "SALE", "title": "Sale", "advert": advert, "settings": settings})
    for i in range(SHOPPERS):
        admin.call("people/invite", name="😀" * 100, email=f"s{i}@example.com", role="shopper")
    with ThreadPoolExecutor(4) as pool:
        list(pool.map(complain, *zip(*eventually(invitations).items())))

    admin, shopper = signed_in("admin@example.com"), signed_in("s0@example.com")
    assert admin.call("queue/list", query={})["page"]["total"] == COMPLAINTS
    for order in ["code", "-total", "verdict", "status"]:
        found = admin.call("queue/list", status="waiting", query={"search": "sale", "sort": order})
        assert found["page"]["total"] == COMPLAINTS
    assert admin.call("queue/list", query={"filter": "needs_lead:yes"})["page"]["total"] == 0
    assert [it["complaints"] for it in admin.call("mismatches/ranking")["ranked"]] == [COMPLAINTS] * 3
    assert len(admin.call("people/list")) == SHOPPERS + 1
    assert len(shopper.call("reports/mine")) == REPORTS_EACH

    number = shopper.call("reports/mine")[0]["number"]
    shopper.call("reports/one", number=number)
    for path in ["cases/one", "cases/shopper_email"]:
        admin.call(path, number=number)
    for path in ["account/me", "promotions/list", "reports/latest_date"]:
        admin.call(path)
    for path in ["promotions/one", "versions/of"]:
        admin.call(path, code="SALE")
    admin.call("promotions/try_basket", code="SALE", basket={"date": "2020-01-02", "total": 1, "goods": ["toys"]})

    # This and the payouts are the mutations that save more than a few rows.
    change = {"was": advert, "now": {**advert, "offer": {"amount_off": 6}}}
    admin.call("revisions/revise_advert", code="SALE", revision={"correction_of": None}, change=change)
    assert admin.call("queue/list", query={})["totals"]["still_owed"] == 6 * COMPLAINTS
    assert eventually(mailed_numbers) == list(range(1001, 1001 + COMPLAINTS))
    check_payouts()
    assert all_queries() <= called, f"try these here too: {all_queries() - called}"


def grant_all(numbers):
    admin = signed_in("admin@example.com")
    for number in numbers:
        standing = {"number": number, "status": "waiting", "is_owed": True, "discount": 6, "revision": 1}
        admin.call("decisions/decide", seen=standing, decision="grant", message="")


def check_payouts():
    numbers = range(1001, 1001 + COMPLAINTS)
    with ThreadPoolExecutor(8) as pool:
        list(pool.map(grant_all, [numbers[i::8] for i in range(8)]))

    admin = signed_in("admin@example.com")

    def timed(path, **arguments):
        began = time.monotonic()
        result = admin.call(path, **arguments)
        seconds = time.monotonic() - began
        print(f"{path} took {seconds:.2f} s")
        assert seconds < 10
        return result

    due = timed("payout_records/overview")
    assert len(due["due"]) == SHOPPERS and due["totals"]["due"] == 6 * COMPLAINTS
    timed("payouts/cancel", number=timed("payouts/draw_up"), reason="A trial.")
    failed = [it["shopper_id"] for it in due["due"]]
    timed("payouts/settle", number=timed("payouts/draw_up"), reference="BANK-16", failed=failed)

    assert timed("payouts/draw_up") == 3 and len(timed("payout_records/one", number=3)["lines"]) == SHOPPERS
    rows = list(csv.DictReader(timed("payout_records/file", number=3).splitlines()))
    assert [it["email"] for it in rows] == sorted(f"s{i}@example.com" for i in range(SHOPPERS))
    assert {it["amount"] for it in rows} == {"120.00"}
    timed("payouts/settle", number=3, reference="BANK-17", failed=[])
    assert timed("payout_records/overview")["totals"]["paid"] == 6 * COMPLAINTS
    assert timed("queue/list", query={"filter": "payment:paid"})["page"]["total"] == COMPLAINTS
    assert len(timed("cases/one", number=1001)["payouts"]) == 6
    assert sorted(eventually(paid_numbers)) == sorted(it["reports"].split() for it in rows)


def all_queries():
    sources = (PROJECT / "src").glob("*.stet")
    return {f"{it.stem}/{name}" for it in sources for name in re.findall(r"export query (\w+)", it.read_text("utf-8"))}


server_settings = {
    "PORT": str(PORT),
    "DATA": "data",
    "ADMIN_EMAIL": "admin@example.com",
    "ADMIN_PASSWORD": PASSWORD,
    "SMTP": "log",
    "MAIL_FROM": "app@example.com",
    "SITE_URL": "https://app.example",
}
with tempfile.TemporaryDirectory() as folder:
    os.chdir(folder)
    with open("server.log", "w") as log:
        server = subprocess.Popen([PROJECT / "tmp/main"], env={**os.environ, **server_settings}, stdout=log, stderr=log)
    try:
        check_desk()
    finally:
        server.terminate()
        server.wait()
print(f"Every query works with {COMPLAINTS:,} complaints, a correction mails each one, and a payout pays them all.")
