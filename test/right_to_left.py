#!/usr/bin/env python3
"""Gives everything an Arabic or Hebrew name, and measures each screen, question and notice in Chromium.

On every line, the words, numbers, arrows and names have to be drawn in the order they're written.
"""
import contextlib
import pathlib

from browser import Browser
from built_server import URL, add_department, listed, pair, pledge, running_server, set_price

MISORDERED = (pathlib.Path(__file__).parent / "misordered.js").read_text()
DEPARTMENTS = ["אזור 7", "الفعاليات", "جمع التبرعات"]
PEOPLE = ["ليلى علي", "فاطمة حسن", "שרה כהן", "عمر خالد"]
TITLES = {
    "map": "خريطة الداعمين", "finder": "جدول المتطوعين", "atlas": "אטלס תורמים", "building": "نموذج التسجيل",
    "queued": "بطاقات الأسماء", "closed": "مزاد صامت", "abandoned": "بوابة المانحين", "unpriced": "رسائل نصية",
}

# A number right after a name is the likeliest thing to move. So the clock is ahead, for "2 minutes
# ago", and the reader is British, for "9 Jan". The page has taken over once it calls the server.
BEFORE_EACH_PAGE = """{
  const [now, send] = [Date.now, fetch];
  Date.now = () => now() + 150_000;
  Object.defineProperties(navigator, { language: { value: "en-GB" }, languages: { value: ["en-GB"] } });
  window.fetch = (...request) => (window.isLive = true, send(...request));
}"""

PRESS = """label => {
  const controls = (document.querySelector("dialog[open]") ?? document).querySelectorAll("button, [role=option]");
  const control = [...controls].find(it => (it.ariaLabel ?? it.innerText).trim().startsWith(label));
  control?.click();
  return Boolean(control);
}"""


def invite_everyone(server):
    """Returns two heads, and another lead, who has invited someone to head the second's department too."""
    fay, eve = (server.new_head(20, PEOPLE[i], DEPARTMENTS[i]) for i in range(2))
    add_department(server.lead, DEPARTMENTS[2], 20)  # This one is shown with no head.
    other_lead, position = server.new_person("lead", PEOPLE[2]), listed(server.lead, eve)["position"]
    other_lead.call("people/invite", position=position, name=PEOPLE[3], email="4omar@example.com")
    return fay, eve, other_lead


def fill_board(lead, fay, eve):
    ids = {key: eve.call("requests/post", wording={"title": title, "need": "Soon."}) for key, title in TITLES.items()}
    for key, price in {"map": 10, "finder": 8, "atlas": 8, "building": 2, "queued": 2, "closed": 8, "abandoned": 2}.items():
        set_price(lead, ids[key], price)
        pledge(fay, ids[key], 5 if key == "map" else 1)
        pledge(eve, ids[key], 1)

    lead.call("queue/start", id=ids["building"])
    lead.call("closing/close", seen=lead.call("requests/one", id=ids["closed"])["brief"], reason="No.")
    lead.call("abandoning/abandon", seen=lead.call("requests/one", id=ids["abandoned"])["abandonment"], reason="No.")
    for key in ["finder", "atlas"]:
        lead.call("merging/merge", seen=pair(lead, ids[key], ids["map"]))
    return ids


class Tour:
    """Measures the page after each step, and gathers the lines that are out of order."""

    def __init__(self, browser):
        self.browser, self.misordered = browser, set()

    def sign_in(self, person):
        cookies = [{"name": it.name, "value": it.value, "url": URL} for it in person.cookies]
        self.browser.send("Storage.setCookies", cookies=cookies)

    def measure(self):
        self.misordered.update(self.browser.run(MISORDERED, DEPARTMENTS + PEOPLE + list(TITLES.values())))

    def visit(self, address):
        self.browser.open(URL + address, BEFORE_EACH_PAGE)
        self.browser.wait_until("at => location.pathname == at && window.isLive && !!document.querySelector('h1')", address)
        self.measure()

    def press(self, label, until):
        self.browser.wait_until(PRESS, label)
        self.browser.wait_until("text => document.body.innerText.includes(text)", until)
        self.measure()


def see_screens(tour, person, addresses):
    tour.sign_in(person)
    for address in ["/", "/requests", "/requests/all", "/queue", "/departments", "/account", *addresses]:
        tour.visit(address)


def ask_lead(tour, lead, pages, head, other_lead):
    tour.sign_in(lead)
    for address, label, shown in [
        ("/requests/all", "Department", DEPARTMENTS[1]),
        ("/queue", "Mark shipped", "This can't be undone."),
        ("/queue", "Put back", "back in the queue?"),
        (pages["queued"], "Abandon request", "will get 1 day back"),
        ("/departments", "Change", "Days for each later quarter"),
        ("/people", f"Change {head.email}", "None: they can only read"),
        ("/people", f"Disable {other_lead.email}", "have been withdrawn"),
        (pages["unpriced"], "Merge into another", TITLES["map"]),
    ]:
        tour.visit(address)
        tour.press(label, shown)
    tour.press(TITLES["map"], "The one to keep")


def ask_head(tour, head, pages, reprice_map):
    tour.sign_in(head)
    tour.visit(pages["closed"])
    tour.press("Withdraw", "You've withdrawn")
    tour.visit("/")
    tour.press("Move 1 day", "won't complete it")
    tour.press("Move 1 day", "You've moved")
    tour.press("Move 1 day", "won't complete it")
    reprice_map()
    tour.press("Move 1 day", "Things have changed")
    tour.visit(pages["map"])
    tour.press("Complete it", "waiting to be moved")
    tour.press("Pledge", "has joined the queue")


def look_around(tour, server):
    fay, eve, other_lead = invite_everyone(server)
    ids = fill_board(other_lead, fay, eve)
    pages = {key: f"/requests/{id}" for key, id in ids.items()}
    events = eve.call("account/me")["standing"]["department"]["id"]
    for person in [other_lead, eve]:
        see_screens(tour, person, [f"/departments/{events}", *pages.values()])

    ask_lead(tour, server.lead, pages, fay, other_lead)
    ask_head(tour, eve, pages, lambda: set_price(server.lead, ids["map"], 11))


def main(server):
    with contextlib.closing(Browser(f"{server.folder}/profile")) as browser:
        tour = Tour(browser)
        look_around(tour, server)

    assert not tour.misordered, "These are drawn out of order:\n" + "\n".join(sorted(tour.misordered))


with running_server() as built:
    main(built)
