#!/usr/bin/env python3
# Whatever people have typed, the desk's own words read forwards. This measures where Chromium draws
# each character, since a screen's text is in the right order even when it's drawn backwards.
from built_server import PASSWORD, Client, logged, running, signed_in
from chromium import new_tab

# Gives each line of the matching blocks as its visible characters, both in the document's order and
# as they're drawn from left to right.
LINES = r"""selector => {
  const blocks = new Map(), range = new Range()
  const texts = document.createTreeWalker(document.body, NodeFilter.SHOW_TEXT)
  for (let text; text = texts.nextNode();) {
    let block = text.parentElement
    while (/^(inline|contents)/.test(getComputedStyle(block).display)) block = block.parentElement
    if (!block.closest(selector)) continue
    if (!blocks.has(block)) blocks.set(block, [])
    for (const {0: character, index} of text.data.matchAll(/[^\s\p{C}]/gu)) {
      range.setStart(text, index)
      range.setEnd(text, index + character.length)
      const {left, right, top, bottom} = range.getBoundingClientRect(), lines = blocks.get(block)
      if (left == right) continue
      if (!lines.length || (top + bottom) / 2 > lines.at(-1)[0].bottom) lines.push([])
      lines.at(-1).push({character, x: left + right, bottom})
    }
  }
  const spell = line => line.map(it => it.character).join("")
  return [...blocks.values()].flat().map(line => [spell(line), spell(line.sort((a, b) => a.x - b.x))])
}"""


def lines(tab, selector):
    return tab.run(f"({LINES})({selector!r})")


def invited(admin, email, name, role):
    admin.call("people/invite", name=name, email=email, role=role)
    code = logged(email + r".*?/reset#([\w.-]+)", 1)[0]
    Client().call("reset/set_password", code=code, password=PASSWORD)
    return signed_in(email)


def add_promotion(lead, code, title):
    terms = {"starts": "2020-01-01", "minimum": 40, "excluded": []}
    advert, settings = {"offer": {"percent_off": 20}, "terms": terms}, {**terms, "minimum": 50}
    lead.call("promotions/add", new={"code": code, "title": title, "advert": advert, "settings": settings})


def report(shopper, code, total, comment=""):
    basket = {"date": "2020-01-02", "total": total, "goods": ["books"]}
    return shopper.call("reports/add", new={**basket, "code": code, "comment": comment})


def grant(lead, number, message=""):
    seen = lead.call("cases/one", number=number)["standing"]
    lead.call("decisions/decide", seen=seen, decision="grant", message=message)


def check_second_claim(tab, admin):
    add_promotion(admin, "SAVE20", "Save 20")
    names = {"Eve\u202e": "Eve", "Eve\u2067": "Eve", "Eve\u2069\u202e": "Eve", "שרה": "הרש"}
    for i, (name, drawn) in enumerate(names.items()):
        shopper = invited(admin, f"eve{i}@example.com", name, "shopper")
        grant(admin, report(shopper, "SAVE20", 45))
        number = report(shopper, "SAVE20", 45.01)
        tab.resize(1280)
        tab.visit(admin, f"/complaints/{number}")
        for selector, expected in {
            "h1": f"{drawn} · #{number}",
            "aside .alert": f"{drawn} has already been granted a discount for this code.",
            ".timeline li": f"{drawn} reported it",
            "h2:has(+ .others)": f"{drawn}'s other complaints",
        }.items():
            seen = "".join(as_drawn for _, as_drawn in lines(tab, selector))
            assert seen.startswith(expected.replace(" ", "")), f"{name!a}: {selector} reads {seen}"


with running() as admin, new_tab() as tab:
    check_second_claim(tab, admin)
