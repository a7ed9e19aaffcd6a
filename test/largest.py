#!/usr/bin/env python3
"""Abandons a request of 999 days on the built server, each of them from a different department.

Before the last pledge, it merges another request into that one, and after it, puts that one back as
often as the daily limit allows. It also removes a lead who has sent a few hundred invitations.
"""

from built_server import add_department, listed, offer, pair, priced_request, running_server

PRICE, HEADS, INVITATIONS = 999, 4, 300
PUT_BACKS = 297  # The lead has also set two prices and made a merge.


def appoint(lead, person, position):
    shown = listed(lead, person)
    lead.call("people/set_position", id=shown["id"], seen=shown["position"], position=position)


def put_back_all_day(lead, request):
    queue = lead.call("schedule/current")
    for _ in range(PUT_BACKS):
        lead.call("queue/start", id=request)
        lead.call("queue/put_back", id=request)
    assert lead.call("schedule/current") == queue


def abandon_with_most_backers(lead, heads):
    request = priced_request(lead, heads[0], PRICE)
    for day in range(PRICE):
        if day == PRICE - 1:
            lead.call("merging/merge", seen=pair(lead, priced_request(lead, heads[0], PRICE), request))

        # The heads take turns, so that none reaches the daily limit.
        head = heads[day % HEADS]
        department_id = add_department(lead, f"Backer {day}".ljust(40, "🗺"), 1)
        appoint(lead, head, {"role": "head", "department_id": department_id})
        head.call("pledges/pledge", seen=offer(head, request, PRICE), days=1, must_complete=day == PRICE - 1)

    put_back_all_day(lead, request)
    plan = lead.call("requests/one", id=request)["abandonment"]
    assert [it["days"] for it in plan["paybacks"]] == [1] * PRICE
    lead.call("abandoning/abandon", seen=plan, reason="🗺" * 2000)
    standings = [(it["allowance"], it["left"]) for it in lead.call("departments/list")]
    assert standings == [(2, 1)] * PRICE + [(0, 0)] * HEADS


def remove_busiest_sender(lead, sender):
    appoint(lead, sender, {"role": "lead"})
    emails = [f"invitee{number}@example.com" for number in range(INVITATIONS)]
    for email in emails:
        sender.call("people/invite", position={"role": "lead"}, name=email.ljust(100, "🗺"), email=email)

    withdrawn = lead.call("people/set_disabled", id=listed(lead, sender)["id"], is_disabled=True)
    assert sorted(it["email"] for it in withdrawn) == sorted(emails)
    assert len(lead.call("people/list")) == 1 + HEADS


def main(server):
    heads = [server.new_head(0) for _ in range(HEADS)]
    abandon_with_most_backers(server.lead, heads)
    remove_busiest_sender(server.lead, heads[0])


with running_server() as built:
    main(built)
