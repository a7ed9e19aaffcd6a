#!/usr/bin/env python3
"""Has eight heads pledge at once to the built server, on requests of the largest size.

It checks that no allowance or price is passed, and that a restart changes nothing.
"""
import re
import tempfile
import urllib.error
from concurrent.futures import ThreadPoolExecutor

from built_server import new_head, priced_request, signed_in, start

HEADS, ALLOWANCE, REQUESTS, PRICE = 8, 30, 60, 5


def pledge_to_each(head, requests):
    """Offers a day to each request in turn, and returns how many were taken."""
    standing = head.call("account/me")["standing"]
    offer = {"price": PRICE, "department_id": standing["department"]["id"], "quarter": standing["quarter"]}
    taken = 0
    for request in requests:
        try:
            head.call("pledges/pledge", seen=offer | {"request_id": request}, days=1, must_complete=False)
            taken += 1
        except urllib.error.HTTPError as refusal:
            assert re.search("already fully backed|0 days left", refusal.read().decode()), refusal
    return taken


def check_totals(lead, taken):
    assert [it["pledged"] for it in lead.call("departments/list")] == taken
    queued = [it["card"] for it in lead.call("schedule/current")["waiting"]]
    still_open = lead.call("board/current")["open"]
    assert queued and all(card["pledged"] == PRICE for card in queued)
    assert all(card["pledged"] < PRICE for card in still_open)
    assert sum(card["pledged"] for card in queued + still_open) == sum(taken)
    return [card["id"] for card in queued]


def main(folder):
    server = start(folder)
    try:
        lead = signed_in("lead@example.com")
        heads = [new_head(lead, folder, number, ALLOWANCE) for number in range(HEADS)]
        requests = [priced_request(lead, heads[0], PRICE) for _ in range(REQUESTS)]
        with ThreadPoolExecutor(HEADS) as pool:
            taken = list(pool.map(lambda head: pledge_to_each(head, requests), heads))
        assert max(taken) <= ALLOWANCE, taken
        queue = check_totals(lead, taken)

        # Every head went through the requests in the same order, so they were completed in it.
        assert queue == requests[: len(queue)]

        server.kill()
        server.wait()
        server = start(folder)
        assert check_totals(signed_in("lead@example.com"), taken) == queue
    finally:
        server.kill()
        server.wait()


with tempfile.TemporaryDirectory() as scratch:
    main(scratch)
