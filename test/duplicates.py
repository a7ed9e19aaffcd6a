#!/usr/bin/env python3
"""Merges a chain of 300 requests on the built server, and moves 999 pledges to the end of it.

That's a day's worth of merges for one person, and the most pledges that a request can have.
"""
import time

from built_server import pair, pledge, priced_request, running_server

DUPLICATES, PRICE, HEADS = 300, 999, 9
slowest = {}


def timed(person, export, **arguments):
    began = time.monotonic()
    result = person.call(export, **arguments)
    slowest[export] = max(slowest.get(export, 0), time.monotonic() - began)
    return result


def main(server):
    lead, heads = server.lead, [server.new_head(PRICE // HEADS) for _ in range(HEADS)]
    pricer, merger = server.new_person("developer"), server.new_person("developer")
    duplicates = [priced_request(pricer, heads[number % HEADS], PRICE) for number in range(DUPLICATES)]
    kept = priced_request(lead, heads[0], PRICE)
    for day in range(PRICE):
        pledge(heads[day % HEADS], duplicates[day % DUPLICATES], 1)

    for duplicate, into in zip(duplicates, duplicates[1:] + [kept]):
        timed(merger, "merging/merge", seen=pair(merger, duplicate, into))

    details = lead.call("requests/one", id=kept)
    assert [it["id"] for it in details["duplicates"]] == duplicates
    assert sum(it["days"] for it in details["waiting"]) == PRICE
    for head in heads:
        assert [card["id"] for card in timed(head, "outlook/mine")["followed"]] == [kept]
        while waiting := timed(head, "requests/one", id=kept)["own_waiting"]:
            # She looks again before her last move, since that may now complete the request.
            for entry in waiting[:-1] or waiting:
                timed(head, "moves/move", seen=entry["move"])

    assert lead.call("requests/one", id=kept)["card"]["position"] == 1
    assert all(it["left"] == 0 for it in lead.call("departments/list"))
    # The other four lines are for posting, pricing, the last merge and joining the queue.
    assert len(timed(lead, "history/of_request", id=kept)) == PRICE + 4
    assert sum(it.get("kept_id") == kept for it in timed(lead, "catalog/all")) == DUPLICATES

    for export, seconds in slowest.items():
        print(f"{export} took up to {seconds * 1000:.0f} ms")


with running_server() as built:
    main(built)
