"""What the scripts share: the built server, its clients, and a class with the largest rubric."""
import http.cookiejar
import json
import os
import pathlib
import re
import subprocess
import time
import urllib.request
import uuid

PASSWORD = "a-long-password"
LOG = pathlib.Path("server.log")
ASSIGNMENTS = 40


def longest(characters):
    return "🦓" * characters


def wait_for_log(pattern, after=0):
    for _ in range(600):
        if found := re.search(pattern, LOG.read_text()[after:]):
            return found
        time.sleep(0.1)
    raise TimeoutError(f"the server never logged {pattern}:\n{LOG.read_text()}")


def with_server(steps):
    settings = {
        "ADMIN_EMAIL": "tess@example.com",
        "ADMIN_PASSWORD": PASSWORD,
        "SMTP": "log",
    }
    with LOG.open("w") as log:
        server = subprocess.Popen(
            [os.environ["PROGRAM"]], env=os.environ | settings, stdout=log, stderr=log
        )
    try:
        wait_for_log(r"ready \d+")
        return steps()
    finally:
        server.kill()
        server.wait()


def new_client():
    cookies = urllib.request.HTTPCookieProcessor(http.cookiejar.CookieJar())
    opener = urllib.request.build_opener(cookies, urllib.request.ProxyHandler({}))

    def call(export, **arguments):
        request = urllib.request.Request(
            f"{os.environ['URL'].rstrip('/')}/_calls/{export}",
            json.dumps(arguments, ensure_ascii=False).encode(),
            {"content-type": "application/json", "idempotency-key": str(uuid.uuid4())},
        )
        with opener.open(request, timeout=30) as reply:
            return json.loads(reply.read() or "null")

    return call


def signed_in(email):
    client = new_client()
    client("account/sign_in", email=email, password=PASSWORD)
    return client


def marksheet(levels, note=""):
    return {"marks": [{"level": level, "note": note} for level in levels]}


def largest_marksheet(level):
    return marksheet([level] * 10, note=longest(1_000))


def enroll(teacher, class_id, name):
    email, logged = f"{name.lower()}@example.com", len(LOG.read_text())
    teacher("people/invite", name=name, email=email, role="student")
    code = wait_for_log(r"/reset#([\w.-]+)", after=logged)[1]
    new_client()("reset/set_password", code=code, password=PASSWORD)
    student = signed_in(email)
    student("classes/join", code=teacher("classes/code_to_join", class_id=class_id))
    return student


def start_class():
    """Returns Tess, her student Ann, their class's id, Ann's id and the rubric's outline."""
    tess = signed_in("tess@example.com")
    headings = [{"id": number, "name": longest(40)} for number in range(10)]
    outline = {"levels": [longest(40)] * 6, "qualities": headings}
    qualities = [heading | {"descriptions": [longest(300)] * 6} for heading in headings]
    class_id = tess("classes/start", name=longest(80), rubric=outline | {"qualities": qualities})
    ann = enroll(tess, class_id, "Ann")
    ann_id = tess("roster/students", class_id=class_id)[0]["id"]
    return tess, ann, class_id, ann_id, outline


def megabytes_on_disk():
    folder = os.environ.get("DATA", "data")
    # A file may go while it's being counted, which du reports without stopping.
    report = subprocess.run(["du", "-sk", folder], capture_output=True).stdout
    return int(report.split()[0]) * 1024 // 10**6


def is_saved(client, export, **arguments):
    try:
        client(export, **arguments)
    except urllib.error.HTTPError as refusal:
        assert refusal.code in (400, 429), refusal.read()
        return False
    return True
