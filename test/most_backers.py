#!/usr/bin/env python3
"""Takes a request of 999 days through its life on the built server, each day from a different department.

That's the most backers that a request can have. Another is merged into it just before its last
pledge. It's then put back as often as the daily limit allows, and at last abandoned.
"""
from built_server import add_department, listed, offer, pair, priced_request, running_server

PRICE, HEADS = 999, 4
PUT_BACKS = 297  # The lead has also set two prices and made a merge.


def pledge_from_new_department(lead, heads, request, day):
    head = heads[day % HEADS]  # They take turns, so that none reaches the daily limit.
    position = {"role": "head", "department_id": add_department(lead, f"Backer {day}".ljust(40, "🗺"), 1)}
    shown = listed(lead, head)
    lead.call("people/set_position", id=shown["id"], seen=shown["position"], position=position)
    head.call("pledges/pledge", seen=offer(head, request, PRICE), days=1, must_complete=day == PRICE)


def merge_another_into(lead, head, request):
    duplicate = priced_request(lead, head, PRICE)
    lead.call("merging/merge", seen=pair(lead, duplicate, request))


def put_back_all_day(lead, request):
    queue = lead.call("schedule/current")
    for _ in range(PUT_BACKS):
        lead.call("queue/start", id=request)
        lead.call("queue/put_back", id=request)
    assert lead.call("schedule/current") == queue


def abandon(lead, request):
    plan = lead.call("requests/one", id=request)["abandonment"]
    assert [it["days"] for it in plan["paybacks"]] == [1] * PRICE
    lead.call("abandoning/abandon", seen=plan, reason="🗺" * 2000)

    # The departments that the heads began in pledged nothing, and get nothing.
    standings = [(it["allowance"], it["left"]) for it in lead.call("departments/list")]
    assert standings == [(2, 1)] * PRICE + [(0, 0)] * HEADS


def main(server):
    lead, heads = server.lead, [server.new_head(0) for _ in range(HEADS)]
    request = priced_request(lead, heads[0], PRICE)
    for day in range(1, PRICE):
        pledge_from_new_department(lead, heads, request, day)

    merge_another_into(lead, heads[0], request)
    pledge_from_new_department(lead, heads, request, PRICE)
    put_back_all_day(lead, request)
    abandon(lead, request)


with running_server() as built:
    main(built)
