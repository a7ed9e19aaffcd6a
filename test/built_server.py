"""Starts the built server, and calls it as the page would. The scripts here share this."""
import http.cookiejar
import json
import os
import re
import subprocess
import time
import urllib.request

PASSWORD = "a-long-password"
URL = os.environ["URL"].rstrip("/")


class Person:
    def __init__(self):
        self.cookies = http.cookiejar.CookieJar()
        self.opener = urllib.request.build_opener(urllib.request.HTTPCookieProcessor(self.cookies))

    def call(self, export, **arguments):
        body = json.dumps(arguments).encode()
        headers = {"Content-Type": "application/json", "Origin": URL}
        request = urllib.request.Request(f"{URL}/_calls/{export}", body, headers)
        with self.opener.open(request, timeout=30) as reply:
            return json.loads(reply.read() or "null")


def wait_for(attempt):
    for _ in range(300):
        try:
            if result := attempt():
                return result
        except OSError:
            pass
        time.sleep(0.1)
    raise TimeoutError


def start(folder, program=os.environ["PROGRAM"]):
    settings = {
        "DATA": f"{folder}/data",
        "SMTP": "log",
        "ADMIN_EMAIL": "lead@example.com",
        "ADMIN_PASSWORD": PASSWORD,
    }
    with open(f"{folder}/log", "a") as log:
        return subprocess.Popen([program], env=os.environ | settings, stdout=log, stderr=log)


def signed_in(email):
    wait_for(lambda: urllib.request.urlopen(f"{URL}/healthz").status == 200)
    person = Person()
    person.call("account/sign_in", email=email, password=PASSWORD)
    return person


def new_head(lead, folder, number, allowance, name=None, department_name=None):
    """With SMTP=log the server prints each invitation, so the code is read from there."""
    email = f"head{number}@example.com"
    department = lead.call("departments/add", name=department_name or f"Team {number}", usual_days=allowance)
    position = {"role": "head", "department_id": department}
    lead.call("people/invite", position=position, name=name or f"Head {number}", email=email)
    code = wait_for(lambda: re.findall(r"/reset#([\w.-]+)", open(f"{folder}/log").read())[number:])[0]
    Person().call("reset/set_password", code=code, password=PASSWORD)
    return signed_in(email)


def post_largest(head):
    return head.call("requests/post", wording={"title": "🗺" * 80, "need": "🗺" * 4000})


def set_price(lead, request, price):
    lead.call("pricing/set_price", seen=lead.call("requests/one", id=request)["brief"], price=price)


def priced_request(lead, head, price):
    request = post_largest(head)
    set_price(lead, request, price)
    return request


def pledge(head, request, days):
    standing, price = head.call("account/me")["standing"], head.call("requests/one", id=request)["card"]["price"]
    offer = {"request_id": request, "price": price, "department_id": standing["department"]["id"], "quarter": standing["quarter"]}
    head.call("pledges/pledge", seen=offer, days=days, must_complete=False)


def appoint(lead, person, position):
    return lead.call("people/set_position", id=person["id"], seen=person["position"], position=position)


def listed(lead, email):
    return next(it for it in lead.call("people/list") if it["email"] == email)


def pair(reader, duplicate, kept):
    """What a developer confirms in merging."""
    shown = {"duplicate": reader.call("requests/one", id=duplicate), "kept": reader.call("requests/one", id=kept)}
    return {side: {"brief": it["brief"], "shares": it["card"]["shares"]} for side, it in shown.items()}
