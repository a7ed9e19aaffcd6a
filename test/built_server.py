"""Runs the built server, and calls it as the page would. The scripts here share this."""
import contextlib
import http.cookiejar
import json
import os
import pathlib
import re
import subprocess
import tempfile
import time
import urllib.request

LEAD_EMAIL, PASSWORD = "lead@example.com", "a-long-password"
PROGRAM, URL = os.environ["PROGRAM"], os.environ["URL"].rstrip("/")


def wait_for(attempt):
    for _ in range(300):
        try:
            if result := attempt():
                return result
        except OSError:
            pass
        time.sleep(0.1)
    raise TimeoutError


class Person:
    """They're a visitor until they sign in."""

    def __init__(self, email=None):
        self.email, self.cookies = email, http.cookiejar.CookieJar()
        self.opener = urllib.request.build_opener(urllib.request.HTTPCookieProcessor(self.cookies))

    def call(self, export, **arguments):
        body = json.dumps(arguments).encode()
        headers = {"Content-Type": "application/json", "Origin": URL}
        request = urllib.request.Request(f"{URL}/_calls/{export}", body, headers)
        with self.opener.open(request, timeout=30) as reply:
            return json.loads(reply.read() or "null")


def signed_in(email):
    person = Person(email)
    person.call("account/sign_in", email=email, password=PASSWORD)
    return person


class Server:
    """Once it has started, `lead` is its first lead, signed in. A script may put its own files in `folder`."""

    def __init__(self, folder):
        self.folder, self.log = folder, pathlib.Path(folder, "log")
        self.process, self.lead, self.people_count = None, None, 0

    def start(self, program=PROGRAM):
        settings = {"DATA": f"{self.folder}/data", "SMTP": "log", "ADMIN_EMAIL": LEAD_EMAIL, "ADMIN_PASSWORD": PASSWORD}
        with self.log.open("a") as log:
            self.process = subprocess.Popen([program], env=os.environ | settings, stdout=log, stderr=log)
        wait_for(lambda: urllib.request.urlopen(f"{URL}/healthz").status == 200)
        self.lead = signed_in(LEAD_EMAIL)

    def stop(self):
        self.process.terminate()
        self.process.wait()

    def kill(self):
        if self.process:
            self.process.kill()
            self.process.wait()

    def mailed_codes(self):
        """With SMTP=log the server prints each invitation, so the codes are read from there."""
        return re.findall(r"/reset#([\w.-]+)", self.log.read_text())

    def new_person(self, role, name=None, department_id=""):
        """Has the first lead invite someone, who accepts and signs in."""
        self.people_count += 1
        email, earlier_count = f"{role}{self.people_count}@example.com", len(self.mailed_codes())
        position = {"role": role, "department_id": department_id}
        self.lead.call("people/invite", position=position, name=name or f"Person {self.people_count}", email=email)
        code = wait_for(lambda: self.mailed_codes()[earlier_count:])[0]
        Person().call("reset/set_password", code=code, password=PASSWORD)
        return signed_in(email)

    def new_head(self, allowance, name=None, department_name=None):
        """Adds a department too."""
        department_id = add_department(self.lead, department_name or f"Team {self.people_count + 1}", allowance)
        return self.new_person("head", name, department_id)


@contextlib.contextmanager
def running_server():
    """Starts it in a new folder. However the script ends, it kills the server and removes that."""
    # Chromium's helpers may still be writing there after it has been closed.
    with tempfile.TemporaryDirectory(ignore_cleanup_errors=True) as folder:
        server = Server(folder)
        try:
            server.start()
            yield server
        finally:
            server.kill()


def add_department(lead, name, allowance):
    return lead.call("departments/add", name=name, usual_days=allowance)


def listed(lead, person):
    return next(it for it in lead.call("people/list") if it["email"] == person.email)


def post_largest(head):
    return head.call("requests/post", wording={"title": "🗺" * 80, "need": "🗺" * 4000})


def set_price(developer, request, price):
    developer.call("pricing/set_price", seen=developer.call("requests/one", id=request)["brief"], price=price)


def priced_request(developer, head, price):
    request = post_largest(head)
    set_price(developer, request, price)
    return request


def offer(head, request, price):
    """What a head goes by in pledging."""
    standing = head.call("account/me")["standing"]
    return {"request_id": request, "price": price, "department_id": standing["department"]["id"], "quarter": standing["quarter"]}


def pledge(head, request, days):
    price = head.call("requests/one", id=request)["card"]["price"]
    head.call("pledges/pledge", seen=offer(head, request, price), days=days, must_complete=False)


def pair(reader, duplicate, kept):
    """What a developer confirms in merging."""
    shown = {"duplicate": reader.call("requests/one", id=duplicate), "kept": reader.call("requests/one", id=kept)}
    return {side: {"brief": it["brief"], "shares": it["card"]["shares"]} for side, it in shown.items()}
