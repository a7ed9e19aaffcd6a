#!/usr/bin/env python3
"""Has eight heads pledge at once to the built server, on requests of the largest size.

It checks that no allowance or price is passed, and that a restart changes nothing.
"""
import re
import urllib.error
from concurrent.futures import ThreadPoolExecutor

from built_server import offer, priced_request, running_server

HEADS, ALLOWANCE, REQUESTS, PRICE = 8, 30, 60, 5


def pledge_to_each(head, offers):
    """Pledges a day on each offer in turn, and returns how many were taken."""
    taken = 0
    for seen in offers:
        try:
            head.call("pledges/pledge", seen=seen, days=1, must_complete=False)
            taken += 1
        except urllib.error.HTTPError as refusal:
            assert re.search("already fully backed|0 days left", refusal.read().decode()), refusal
    return taken


def check_totals(lead, taken):
    assert [it["pledged"] for it in lead.call("departments/list")] == taken
    queued = [it["card"] for it in lead.call("schedule/current")["waiting"]]
    still_open = lead.call("board/current")["open"]
    assert queued and all(card["pledged"] == PRICE for card in queued)
    assert all(card["pledged"] < PRICE for card in still_open)
    assert sum(card["pledged"] for card in queued + still_open) == sum(taken)
    return [card["id"] for card in queued]


def main(server):
    heads = [server.new_head(ALLOWANCE) for _ in range(HEADS)]
    requests = [priced_request(server.lead, heads[0], PRICE) for _ in range(REQUESTS)]
    offers = [[offer(head, request, PRICE) for request in requests] for head in heads]
    with ThreadPoolExecutor(HEADS) as pool:
        taken = list(pool.map(pledge_to_each, heads, offers))
    assert max(taken) <= ALLOWANCE, taken
    queue = check_totals(server.lead, taken)

    # Every head went through the requests in the same order, so they were completed in it.
    assert queue == requests[: len(queue)]

    server.kill()
    server.start()
    assert check_totals(server.lead, taken) == queue


with running_server() as built:
    main(built)
