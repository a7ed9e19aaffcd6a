#!/usr/bin/env python3
"""Disables a lead who has sent a few hundred invitations on the built server, with the longest names.

It checks that all of those are withdrawn, and that everyone else stays.
"""
from built_server import listed, running_server

INVITATIONS = 300


def main(server):
    lead, sender, head = server.lead, server.new_person("lead"), server.new_head(0)
    emails = [f"invitee{number}@example.com" for number in range(INVITATIONS)]
    for email in emails:
        sender.call("people/invite", position={"role": "lead"}, name=email.ljust(100, "🗺"), email=email)

    withdrawn = lead.call("people/set_disabled", id=listed(lead, sender)["id"], is_disabled=True)
    assert sorted(it["email"] for it in withdrawn) == sorted(emails)
    assert sorted(it["email"] for it in lead.call("people/list")) == sorted(it.email for it in [lead, sender, head])


with running_server() as built:
    main(built)
