#!/usr/bin/env python3
"""Fills the largest class and all three of its lines on the built server, disables a dancer, and cancels it."""
import json
import os
import re
import subprocess
import time
import urllib.request
import uuid
from pathlib import Path

URL = os.environ["URL"].rstrip("/")
LOG = Path("server.log")
PASSWORD = "a-long-password"


class Person:
    def __init__(self):
        self.browser = urllib.request.build_opener(
            urllib.request.ProxyHandler({}), urllib.request.HTTPCookieProcessor()
        )

    def call(self, export, **arguments):
        headers = {"content-type": "application/json", "origin": URL, "idempotency-key": str(uuid.uuid4())}
        request = urllib.request.Request(f"{URL}/_calls/{export}", json.dumps(arguments).encode(), headers)
        with self.browser.open(request, timeout=30) as reply:
            return json.loads(reply.read() or "null")


def wait_for_log(pattern):
    for _ in range(1500):
        if found := re.search(pattern, LOG.read_text(errors="replace"), re.DOTALL):
            return found
        time.sleep(0.02)
    raise SystemExit(f"The server never logged {pattern}:\n{LOG.read_text()[-2000:]}")


def join(number):
    dancer, email = Person(), f"dancer{number}@example.com"
    account = {"name": f"Dancer {number}", "email": email, "password": PASSWORD}
    dancer.call("account/join", **account)
    # With SMTP=log, the server prints its mail.
    code = wait_for_log(rf'{email}": "Your code to join".*?mail: +(\S+)\n')[1]
    dancer.call("account/join", **account, code=code)
    return dancer


def fill_and_cancel():
    teacher = Person()
    teacher.call("account/sign_in", email="admin@example.com", password=PASSWORD)
    details = {
        "title": "Ceilidh", "venue": "Town Hall", "about": "", "day": "9999-01-01", "time": "19:00:00",
        "zone": "UTC", "limits": {"size": 100, "max_imbalance": 0},
    }
    class_id = teacher.call("teaching/post", details=details)
    schedule = teacher.call("class_page/show", id=class_id)["summary"]["schedule"]
    dancers = [join(number) for number in range(250)]

    # Each batch of 50 is followed by how many are then leading, following and waiting.
    batches = [
        ("lead", (0, 0, 50)),
        ("either", (50, 50, 0)),
        ("lead", (50, 50, 50)),
        ("follow", (50, 50, 100)),
        ("either", (50, 50, 150)),
    ]
    for batch, (choice, expected) in enumerate(batches):
        for dancer in dancers[batch * 50:][:50]:
            dancer.call("places/sign_up", id=class_id, seen=schedule, choice=choice)
        began = time.monotonic()
        numbers = teacher.call("class_page/show", id=class_id)["summary"]["numbers"]
        print(f"The class's page took {time.monotonic() - began:.3f} s.")
        assert (numbers["leads"]["dancers"], numbers["follows"]["dancers"], numbers["waiting"]) == expected

    # The first lead's place goes to the first lead in line.
    leaver_id = teacher.call("register/show", id=class_id)["rows"][0]["dancer_id"]
    teacher.call("people/set_disabled", id=leaver_id, is_disabled=True)
    assert dancers[100].call("class_page/show", id=class_id)["summary"]["mine"]["part"] == "lead"
    del dancers[0]

    teacher.call("teaching/cancel", id=class_id, seen=details)
    assert all(dancer.call("updates/list")[0]["news"] == "canceled" for dancer in dancers)


settings = {"ADMIN_EMAIL": "admin@example.com", "ADMIN_PASSWORD": PASSWORD, "SMTP": "log"}
with LOG.open("w") as log:
    server = subprocess.Popen([os.environ["PROGRAM"]], env=os.environ | settings, stdout=log, stderr=log)
try:
    wait_for_log("listening")
    fill_and_cancel()
finally:
    server.terminate()
    server.wait()
