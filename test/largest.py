#!/usr/bin/env python3
"""Abandons a request of 999 days on the built server, each of them from a different department.

Before the last pledge, it merges another request into that one, and after it, puts that one back as
often as the daily limit allows. It also removes a lead who has sent a few hundred invitations.
"""
import tempfile

from built_server import appoint, listed, new_head, pair, priced_request, signed_in, start

PRICE, HEADS, INVITATIONS = 999, 4, 300
PUT_BACKS = 297  # The lead has also set two prices and made a merge.


def put_back_all_day(lead, request):
    queue = lead.call("schedule/current")
    for _ in range(PUT_BACKS):
        lead.call("queue/start", id=request)
        lead.call("queue/put_back", id=request)
    assert lead.call("schedule/current") == queue


def abandon_with_most_backers(lead, heads):
    request = priced_request(lead, heads[0], PRICE)
    quarter = heads[0].call("account/me")["standing"]["quarter"]
    for day in range(PRICE):
        if day == PRICE - 1:
            lead.call("merging/merge", seen=pair(lead, priced_request(lead, heads[0], PRICE), request))

        # The heads take turns, so that none reaches the daily limit.
        number = day % HEADS
        department = lead.call("departments/add", name=f"Backer {day}".ljust(40, "🗺"), usual_days=1)
        appoint(lead, listed(lead, f"head{number}@example.com"), {"role": "head", "department_id": department})
        offer = {"request_id": request, "price": PRICE, "department_id": department, "quarter": quarter}
        heads[number].call("pledges/pledge", seen=offer, days=1, must_complete=day == PRICE - 1)

    put_back_all_day(lead, request)
    plan = lead.call("requests/one", id=request)["abandonment"]
    assert [it["days"] for it in plan["paybacks"]] == [1] * PRICE
    lead.call("abandoning/abandon", seen=plan, reason="🗺" * 2000)
    standings = [(it["allowance"], it["left"]) for it in lead.call("departments/list")]
    assert standings == [(2, 1)] * PRICE + [(0, 0)] * HEADS


def remove_busiest_sender(lead, sender_email):
    appoint(lead, listed(lead, sender_email), {"role": "lead"})
    sender = signed_in(sender_email)
    emails = [f"invitee{number}@example.com" for number in range(INVITATIONS)]
    for email in emails:
        sender.call("people/invite", position={"role": "lead"}, name=email.ljust(100, "🗺"), email=email)

    withdrawn = lead.call("people/set_disabled", id=listed(lead, sender_email)["id"], is_disabled=True)
    assert sorted(it["email"] for it in withdrawn) == sorted(emails)
    assert len(lead.call("people/list")) == 1 + HEADS


def main(folder):
    server = start(folder)
    try:
        lead = signed_in("lead@example.com")
        abandon_with_most_backers(lead, [new_head(lead, folder, number, 0) for number in range(HEADS)])
        remove_busiest_sender(lead, "head0@example.com")
    finally:
        server.kill()
        server.wait()


with tempfile.TemporaryDirectory() as scratch:
    main(scratch)
