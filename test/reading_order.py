#!/usr/bin/env python3
# Whatever people have typed, the desk's own words read forwards. This measures where Chromium draws
# each character, since a screen's text is in the right order even when it's drawn backwards.
import re
from built_server import PROJECT, eventually, running
from chromium import new_tab
from fixtures import add_promotion, invited, report

# Gives each line of the matching blocks as its visible characters, both in the document's order and
# as they're drawn from left to right.
LINES = r"""selector => {
  const blocks = new Map(), range = new Range()
  const texts = document.createTreeWalker(document.body, NodeFilter.SHOW_TEXT)
  for (let text; text = texts.nextNode();) {
    let block = text.parentElement
    while (/^(inline|contents)/.test(getComputedStyle(block).display)) block = block.parentElement
    if (!block.closest(selector)) continue
    if (!blocks.has(block)) blocks.set(block, [])
    for (const {0: character, index} of text.data.matchAll(/[^\s\p{C}]/gu)) {
      range.setStart(text, index)
      range.setEnd(text, index + character.length)
      const {left, right, top, bottom} = range.getBoundingClientRect(), lines = blocks.get(block)
      if (left == right) continue
      if (!lines.length || (top + bottom) / 2 > lines.at(-1)[0].bottom) lines.push([])
      lines.at(-1).push({character, x: left + right, bottom})
    }
  }
  const spell = line => line.map(it => it.character).join("")
  return [...blocks.values()].flat().map(line => [spell(line), spell(line.sort((a, b) => a.x - b.x))])
}"""


def lines(tab, selector):
    return tab.run(f"({LINES})({selector!r})")


def grant(lead, number, message=""):
    seen = lead.call("cases/one", number=number)["standing"]
    lead.call("decisions/decide", seen=seen, decision="grant", message=message)


def check_second_claim(tab, admin):
    add_promotion(admin, "SAVE20")
    names = {"Eve\u202e": "Eve", "Eve\u2067": "Eve", "Eve\u2069\u202e": "Eve", "שרה": "הרש"}
    for i, (name, drawn) in enumerate(names.items()):
        shopper = invited(admin, f"eve{i}@example.com", name, "shopper")
        grant(admin, report(shopper, "SAVE20", 45))
        number = report(shopper, "SAVE20", 45.01)
        tab.resize(1280)
        tab.visit(admin, f"/complaints/{number}")
        for selector, expected in {
            "h1": f"{drawn} · #{number}",
            "aside .alert": f"{drawn} has already been granted a discount for this code.",
            ".timeline li": f"{drawn} reported it",
            "h2:has(+ .others)": f"{drawn}'s other complaints",
        }.items():
            seen = "".join(as_drawn for _, as_drawn in lines(tab, selector))
            assert seen.startswith(expected.replace(" ", "")), f"{name!a}: {selector} reads {seen}"


# An override, an embedding, an isolate and a mark that run from right to left. Then an override that
# follows the end of an isolate or of a paragraph, and so would get out of one. Then Hebrew and Arabic.
CONTROLS = ["\u202e", "\u202b", "\u2067", "\u200f", "\u2069\u202e", "\u2029\u202e"]
TEXTS = [f"Eve{it}" for it in CONTROLS] + ["שרה לוי", "سارة"]

# These show nothing that anyone has typed, outside a field.
PLAIN_SCREENS = {"/", "/forgot-password", "/reset"}


# Returns the screens to look at, once that text is in everything that people can type.
def type_everywhere(admin, i, text):
    lead, shopper = (invited(admin, f"{role}{i}@example.com", text, role) for role in ["lead", "shopper"])
    code = f"{i}00"
    add_promotion(lead, code, title=text)
    first, second = (report(shopper, code, total, comment=text) for total in [45, 46])
    grant(lead, first, text)
    lead.call("notes/add", number=first, text=text)
    cancelled = lead.call("payouts/draw_up")
    lead.call("payouts/cancel", number=cancelled, reason=text)
    settled = lead.call("payouts/draw_up")
    lead.call("payouts/settle", number=settled, reference=text, failed=[])
    grant(lead, report(shopper, code, 47))
    return [(shopper, path) for path in ["/reports", f"/reports/{first}", "/account"]] + [
        (lead, path)
        for path in [
            *(f"/complaints/{it}" for it in [first, second]),
            *(f"/payouts/{it}" for it in [cancelled, settled]),
            *["/complaints", "/payouts", "/people", "/promotions", "/mismatches", "/new-promotion"],
            f"/promotions/{code}",
        ]
    ]


# Only the letters of Hebrew and Arabic may be drawn out of the document's order.
def misdrawn(tab):
    found = set()
    for width in [390, 1280]:
        tab.resize(width)
        for written, drawn in lines(tab, "body"):
            if drawn != re.sub("[\u05d0-\u064a]+", lambda word: word[0][::-1], written):
                found.add(drawn)
    return found


# The form quotes the other lead's name for it.
def rename_twice(tab, admin, code, was, now):
    for label in ["More", "Rename"]:
        tab.press(label)
    tab.wait_for("dialog input:focus")
    tab.ask("Input.insertText", text="Mine")
    admin.call("promotions/rename", code=code, change={"was": was, "now": now})
    eventually(lambda: "Theirs" in tab.run("document.querySelector('h1').textContent"))
    tab.press("Save name")
    tab.wait_for(".field-error button")


def check_every_screen(tab, admin):
    faults, visited = set(), set()
    for i, text in enumerate(TEXTS):
        for client, path in type_everywhere(admin, i, text):
            tab.visit(client, path)
            screen = re.sub(r"\d+", "*", path)
            faults |= {(screen, it) for it in misdrawn(tab)}
            visited.add(screen)
        rename_twice(tab, admin, f"{i}00", text, f"Theirs {text}")
        faults |= {("Rename", it) for it in misdrawn(tab)}

    assert not faults, "".join(f"\n{screen} reads {drawn}" for screen, drawn in sorted(faults))
    sources = "".join(it.read_text("utf-8") for it in (PROJECT / "site/src").glob("*.stet"))
    screens = {re.sub(r"\{\w+\}", "*", it) for it in re.findall(r'\) at "(.*?)"', sources)}
    assert screens - PLAIN_SCREENS == visited, f"try these here too: {screens - PLAIN_SCREENS - visited}"


with running() as admin, new_tab() as tab:
    check_every_screen(tab, admin)
    check_second_claim(tab, admin)
