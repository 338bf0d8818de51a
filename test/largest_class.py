#!/usr/bin/env python3
"""Fills the largest class and all three of its lines on the built server, disables a dancer,
switches another's part, and cancels it.

It then does the same with the longest course."""
import json
import os
import re
import subprocess
import time
import urllib.request
import uuid
from pathlib import Path

URL = os.environ["URL"].rstrip("/")
LOG = Path("server.log")
PASSWORD = "a-long-password"


class Person:
    def __init__(self):
        self.browser = urllib.request.build_opener(
            urllib.request.ProxyHandler({}), urllib.request.HTTPCookieProcessor()
        )

    def call(self, export, **arguments):
        headers = {"content-type": "application/json", "origin": URL, "idempotency-key": str(uuid.uuid4())}
        request = urllib.request.Request(f"{URL}/_calls/{export}", json.dumps(arguments).encode(), headers)
        with self.browser.open(request, timeout=30) as reply:
            return json.loads(reply.read() or "null")


def wait_for_log(pattern):
    for _ in range(1500):
        if found := re.search(pattern, LOG.read_text(errors="replace"), re.DOTALL):
            return found
        time.sleep(0.02)
    raise SystemExit(f"The server never logged {pattern}:\n{LOG.read_text()[-2000:]}")


def join(number):
    dancer, email = Person(), f"dancer{number}@example.com"
    account = {"name": f"Dancer {number}", "email": email, "password": PASSWORD}
    dancer.call("account/join", **account)
    # With SMTP=log, the server prints its mail.
    code = wait_for_log(rf'{email}": "Your code to join".*?mail: +(\S+)\n')[1]
    dancer.call("account/join", **account, code=code)
    return dancer


DETAILS = {
    "title": "Ceilidh", "venue": "Town Hall", "about": "", "day": "9999-01-01", "time": "19:00:00",
    "zone": "UTC", "limits": {"size": 100, "max_imbalance": 0},
}

# Each batch of 50 is followed by how many are then leading, following and waiting.
BATCHES = [
    ("lead", (0, 0, 50)),
    ("either", (50, 50, 0)),
    ("lead", (50, 50, 50)),
    ("follow", (50, 50, 100)),
    ("either", (50, 50, 150)),
]


def timed(person, export, **arguments):
    began = time.monotonic()
    reply = person.call(export, **arguments)
    print(f"{export} took {time.monotonic() - began:.3f} s.")
    return reply


def totals(numbers):
    return numbers["leads"]["dancers"], numbers["follows"]["dancers"], numbers["waiting"]


def news_in(update):
    return [line["news"] for line in update["report"]["dated"]]


def check_trade(class_id, dancer, partner):
    assert timed(dancer, "class_page/show", id=class_id)["switch"] == {"to": "follow", "outcome": "trade"}
    timed(dancer, "places/switch_part", id=class_id, to="follow")
    for person, part in (dancer, "follow"), (partner, "lead"):
        summary = person.call("class_page/show", id=class_id)["summary"]
        assert summary["mine"]["part"] == part and totals(summary["numbers"])[:2] == (50, 50)

    # The partner trades back, which removes the update about the first trade.
    told = partner.call("updates/list")[0]
    timed(partner, "places/switch_part", id=class_id, to="follow")
    assert told not in partner.call("updates/list")
    timed(partner, "updates/mark_read", id=told["id"])


def fill_and_cancel(teacher, dancers):
    class_id = teacher.call("teaching/post", details=DETAILS)
    schedule = teacher.call("class_page/show", id=class_id)["summary"]["schedule"]
    for batch, (choice, expected) in enumerate(BATCHES):
        for dancer in dancers[batch * 50:][:50]:
            dancer.call("places/sign_up", id=class_id, seen=schedule, choice=choice)
        assert totals(timed(teacher, "class_page/show", id=class_id)["summary"]["numbers"]) == expected

    # The first lead's place goes to the first lead in line.
    leaver_id = teacher.call("register/show", id=class_id)["rows"][0]["dancer_id"]
    teacher.call("people/set_disabled", id=leaver_id, is_disabled=True)
    assert dancers[100].call("class_page/show", id=class_id)["summary"]["mine"]["part"] == "lead"
    del dancers[0]

    # A lead turns flexible, and trades with the last flexible dancer who is in.
    dancers[0].call("places/change_choice", id=class_id, seen={}, choice="either")
    check_trade(class_id, dancers[0], dancers[98])

    teacher.call("teaching/cancel", id=class_id, seen=DETAILS)
    assert all(news_in(dancer.call("updates/list")[0]) == ["canceled"] for dancer in dancers)


def fill_and_cancel_course(teacher, dancers):
    course_id = teacher.call("course_teaching/post", plan={"first_week": DETAILS, "week_count": 12})

    def shown(person, field):
        weeks = person.call("course_page/show", id=course_id)["weeks"]
        return [[week["summary"]["id"], week["summary"][field]] for week in weeks]

    schedules = shown(teacher, "schedule")
    for batch, (choice, expected) in enumerate(BATCHES):
        for dancer in dancers[batch * 50:][:49]:
            dancer.call("course_places/sign_up", id=course_id, seen=schedules, choice=choice)
        timed(dancers[batch * 50 + 49], "course_places/sign_up", id=course_id, seen=schedules, choice=choice)
        assert [totals(numbers) for _, numbers in shown(teacher, "numbers")] == [expected] * 12

    timed(dancers[-1], "timetable/upcoming")
    timed(dancers[-1], "course_page/show", id=course_id)
    rows = timed(teacher, "course_register/show", id=course_id)["rows"]
    assert len(rows) == 250

    # Each of these gives a lead's place to the next lead in line.
    week_id, standing = shown(dancers[0], "mine")[0]
    timed(dancers[0], "places/withdraw", id=week_id, seen=standing)
    timed(dancers[0], "course_places/come_back", id=week_id, seen=schedules[0][1])
    timed(dancers[0], "course_places/leave", id=course_id, seen=shown(dancers[0], "mine"))
    is_in = [[week_id, True] for week_id, _ in schedules]
    timed(teacher, "course_register/remove", id=course_id, dancer_id=rows[1]["dancer_id"], seen_is_in=is_in)
    timed(teacher, "people/set_disabled", id=rows[2]["dancer_id"], is_disabled=True)
    assert all(mine["part"] == "lead" for dancer in dancers[100:103] for _, mine in shown(dancer, "mine"))
    places_in_line = [[week_id, {}] for week_id, _ in schedules]
    timed(dancers[3], "course_places/change_choice", id=course_id, seen=places_in_line, choice="either")
    offers = timed(dancers[3], "course_page/show", id=course_id)["offers"]
    assert any('Press "Follow instead"' in offer.get("refusal", "") for offer in offers)
    check_trade(schedules[1][0], dancers[3], dancers[99])

    # This fills everyone's updates, each with twelve weeks.
    usual = teacher.call("course_teaching/to_edit", id=course_id)
    for room in range(51):
        call = timed if room in (0, 50) else Person.call
        change = {"was": usual, "now": usual | {"venue": f"Room {room}"}}
        usual = call(teacher, "course_teaching/update", id=course_id, change=change)

    timed(teacher, "course_teaching/cancel", id=course_id, seen=shown(teacher, "details"))
    timed(dancers[3], "updates/list")
    assert timed(dancers[3], "timetable/upcoming")[-1]["course"]["is_mine"]
    for dancer in dancers[3:]:
        updates = dancer.call("updates/list")
        assert len(updates) == 50
        assert news_in(updates[0]) == ["canceled"] * 12


settings = {"ADMIN_EMAIL": "admin@example.com", "ADMIN_PASSWORD": PASSWORD, "SMTP": "log"}
with LOG.open("w") as log:
    server = subprocess.Popen([os.environ["PROGRAM"]], env=os.environ | settings, stdout=log, stderr=log)
try:
    wait_for_log("listening")
    admin = Person()
    admin.call("account/sign_in", email="admin@example.com", password=PASSWORD)
    everyone = [join(number) for number in range(251)]
    fill_and_cancel(admin, everyone[:250])
    fill_and_cancel_course(admin, everyone[1:])
finally:
    server.terminate()
    server.wait()
