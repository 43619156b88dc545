#!/usr/bin/env python3
"""Sends the built server the largest rubric, text and marks that it allows, for a year of
assignments, and reads the results back after killing it."""
import http.cookiejar
import json
import os
import pathlib
import re
import subprocess
import time
import urllib.request
import uuid

PASSWORD = "a-long-password"
LOG = pathlib.Path("server.log")
ASSIGNMENTS = 40


def longest(characters):
    return "🦓" * characters


def wait_for_log(pattern):
    for _ in range(600):
        if found := re.search(pattern, LOG.read_text()):
            return found
        time.sleep(0.1)
    raise TimeoutError(f"the server never logged {pattern}:\n{LOG.read_text()}")


def with_server(steps):
    settings = {
        "ADMIN_EMAIL": "tess@example.com",
        "ADMIN_PASSWORD": PASSWORD,
        "SMTP": "log",
    }
    with LOG.open("w") as log:
        server = subprocess.Popen(
            [os.environ["PROGRAM"]], env=os.environ | settings, stdout=log, stderr=log
        )
    try:
        wait_for_log(r"ready \d+")
        return steps()
    finally:
        server.kill()
        server.wait()


def new_client():
    cookies = urllib.request.HTTPCookieProcessor(http.cookiejar.CookieJar())
    opener = urllib.request.build_opener(cookies, urllib.request.ProxyHandler({}))

    def call(export, **arguments):
        request = urllib.request.Request(
            f"{os.environ['URL'].rstrip('/')}/_calls/{export}",
            json.dumps(arguments).encode(),
            {"content-type": "application/json", "idempotency-key": str(uuid.uuid4())},
        )
        with opener.open(request, timeout=30) as reply:
            return json.loads(reply.read() or "null")

    return call


def signed_in(email):
    client = new_client()
    client("account/sign_in", email=email, password=PASSWORD)
    return client


def sheet(level):
    return {"marks": [{"level": level, "note": longest(1_000)}] * 10}


def teach_a_year():
    tess = signed_in("tess@example.com")
    tess("people/invite", name="Ann", email="ann@example.com", role="student")
    code = wait_for_log(r"/reset#([\w.-]+)")[1]
    new_client()("reset/set_password", code=code, password=PASSWORD)
    ann = signed_in("ann@example.com")

    headings = [{"id": number, "name": longest(40)} for number in range(10)]
    outline = {"levels": [longest(40)] * 6, "qualities": headings}
    qualities = [heading | {"descriptions": [longest(300)] * 6} for heading in headings]
    class_id = tess("classes/start", name=longest(80), rubric=outline | {"qualities": qualities})
    ann("classes/join", code=tess("classes/code_to_join", class_id=class_id))
    ann_id = tess("roster/students", class_id=class_id)[0]["id"]

    assignment = {"title": longest(80), "instructions": longest(5_000), "due": None}
    entry = {"text": longest(50_000), "sheet": sheet(6), "outline": outline}
    feedback = {"was": None, "now": {"sheet": sheet(1), "comment": longest(3_000)}}
    for _ in range(ASSIGNMENTS):
        assignment_id = tess("assignments/add", class_id=class_id, assignment=assignment)
        ids = {"class_id": class_id, "assignment_id": assignment_id}
        ann("work/hand_in", **ids, entry=entry)
        tess("marking/save", **ids, student_id=ann_id, revision=1, feedback=feedback)
        tess("marking/release", **ids, seen=[{"student_id": ann_id, "levels": [1] * 10}])
    return class_id


class_id = with_server(teach_a_year)
history = with_server(lambda: signed_in("ann@example.com")("results/released", class_id=class_id))
outcomes = [outcome for it in history["assignments"] for outcome in it["outcomes"]]
assert [it["gaps"] for it in outcomes] == [[5] * 10] * ASSIGNMENTS
assert [it["grade"] for it in outcomes] == [{"points": 10, "out_of": 60}] * ASSIGNMENTS
