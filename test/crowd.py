#!/usr/bin/env python3
"""Has eight heads pledge at once to the built server, on requests of the largest size.

It checks that no allowance or price is passed, and that a restart changes nothing.
"""
import json
import os
import re
import subprocess
import tempfile
import time
import urllib.error
import urllib.request
from concurrent.futures import ThreadPoolExecutor

HEADS, ALLOWANCE, REQUESTS, PRICE = 8, 30, 60, 5
PASSWORD = "a-long-password"
URL = os.environ["URL"].rstrip("/")


class Person:
    def __init__(self):
        self.opener = urllib.request.build_opener(urllib.request.HTTPCookieProcessor())

    def call(self, export, **arguments):
        body = json.dumps(arguments).encode()
        headers = {"Content-Type": "application/json", "Origin": URL}
        request = urllib.request.Request(f"{URL}/_calls/{export}", body, headers)
        with self.opener.open(request, timeout=30) as reply:
            return json.loads(reply.read() or "null")


def wait_for(attempt):
    for _ in range(300):
        try:
            if result := attempt():
                return result
        except OSError:
            pass
        time.sleep(0.1)
    raise TimeoutError


def start(folder):
    settings = {
        "DATA": f"{folder}/data",
        "SMTP": "log",
        "ADMIN_EMAIL": "lead@example.com",
        "ADMIN_PASSWORD": PASSWORD,
    }
    with open(f"{folder}/log", "a") as log:
        return subprocess.Popen([os.environ["PROGRAM"]], env=os.environ | settings, stdout=log, stderr=log)


def signed_in(email):
    wait_for(lambda: urllib.request.urlopen(f"{URL}/healthz").status == 200)
    person = Person()
    person.call("account/sign_in", email=email, password=PASSWORD)
    return person


def new_head(lead, folder, number):
    """With SMTP=log the server prints each invitation, so the code is read from there."""
    email = f"head{number}@example.com"
    department = lead.call("departments/add", name=f"Team {number}", usual_days=ALLOWANCE)
    position = {"role": "head", "department_id": department}
    lead.call("people/invite", position=position, name=f"Head {number}", email=email)
    code = wait_for(lambda: re.findall(r"/reset#([\w.-]+)", open(f"{folder}/log").read())[number:])[0]
    Person().call("reset/set_password", code=code, password=PASSWORD)
    return signed_in(email)


def priced_request(lead, head):
    request = head.call("requests/post", wording={"title": "🗺" * 80, "need": "🗺" * 4000})
    lead.call("pricing/set_price", seen=lead.call("requests/one", id=request)["brief"], price=PRICE)
    return request


def pledge_to_each(head, requests):
    """Offers a day to each request in turn, and returns how many were taken."""
    standing = head.call("account/me")["standing"]
    offer = {"price": PRICE, "department_id": standing["department"]["id"], "quarter": standing["quarter"]}
    taken = 0
    for request in requests:
        try:
            head.call("pledges/pledge", seen=offer | {"request_id": request}, days=1)
            taken += 1
        except urllib.error.HTTPError as refusal:
            assert re.search("already fully backed|0 days left", refusal.read().decode()), refusal
    return taken


def check_totals(lead, taken):
    assert [it["pledged"] for it in lead.call("departments/list")] == taken
    queued = [it["card"] for it in lead.call("schedule/current")["waiting"]]
    still_open = lead.call("board/current")["open"]
    assert queued and all(card["pledged"] == PRICE for card in queued)
    assert all(card["pledged"] < PRICE for card in still_open)
    assert sum(card["pledged"] for card in queued + still_open) == sum(taken)
    return [card["id"] for card in queued]


def main(folder):
    server = start(folder)
    try:
        lead = signed_in("lead@example.com")
        heads = [new_head(lead, folder, number) for number in range(HEADS)]
        requests = [priced_request(lead, heads[0]) for _ in range(REQUESTS)]
        with ThreadPoolExecutor(HEADS) as pool:
            taken = list(pool.map(lambda head: pledge_to_each(head, requests), heads))
        assert max(taken) <= ALLOWANCE, taken
        queue = check_totals(lead, taken)

        # Every head went through the requests in the same order, so they were completed in it.
        assert queue == requests[: len(queue)]

        server.kill()
        server.wait()
        server = start(folder)
        assert check_totals(signed_in("lead@example.com"), taken) == queue
    finally:
        server.kill()
        server.wait()


with tempfile.TemporaryDirectory() as scratch:
    main(scratch)
