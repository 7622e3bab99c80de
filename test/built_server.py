"""Starts the built server, and calls it as the page would. The scripts beside this import it."""
import contextlib
import http.cookiejar
import json
import os
import re
import subprocess
import time
import urllib.request

URL = os.environ["URL"]
PASSWORD = "a-long-password"


class Person:
    def __init__(self):
        cookies = urllib.request.HTTPCookieProcessor(http.cookiejar.CookieJar())
        self.opener = urllib.request.build_opener(urllib.request.ProxyHandler({}), cookies)

    def call(self, export, **arguments):
        request = urllib.request.Request(
            f"{URL}/_calls/{export}",
            json.dumps(arguments).encode(),
            {"content-type": "application/json", "origin": URL},
        )
        with self.opener.open(request, timeout=60) as reply:
            return json.loads(reply.read() or "null")

    def respond(self, listing_id, amount, note, quantity=1, takes_fewer=False):
        page = self.call("listings/one", id=listing_id)
        shown = {"seen": page["subject"], "shown_photos": page["photo_ids"]}
        want = {"quantity": quantity, "takes_fewer": takes_fewer}
        self.call("responses/send", **shown, want=want, amount=amount, note=note)


def eventually(attempt):
    deadline = time.monotonic() + 60
    while True:
        try:
            return attempt()
        except (OSError, IndexError):
            if time.monotonic() > deadline:
                raise
            time.sleep(0.1)


def signed_in(name):
    person = Person()
    person.call("account/sign_in", email=f"{name}@example.com", password=PASSWORD)
    return person


def mailed_codes():
    with open("server.log") as log:
        return re.findall(r"/reset#([\w-]+)", log.read())


def invited(admin, name, post):
    earlier = len(mailed_codes())
    admin.call("people/invite", invitation={"name": name, "email": f"{name}@example.com", "post": post})
    code = eventually(lambda: mailed_codes()[earlier])
    Person().call("reset/set_password", code=code, password=PASSWORD)
    return signed_in(name)


@contextlib.contextmanager
def running(**more):
    settings = {"ADMIN_EMAIL": "admin@example.com", "ADMIN_PASSWORD": PASSWORD, "SMTP": "log"} | more
    with open("server.log", "w") as output:
        server = subprocess.Popen([os.environ["PROGRAM"]], env=os.environ | settings, stdout=output, stderr=output)
    try:
        yield
    finally:
        server.terminate()
        server.wait()
