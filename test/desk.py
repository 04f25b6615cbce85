"""What the scripts share: starting the built server, and calling it as the page would. This isn't a test."""
import contextlib
import datetime
import json
import os
import pathlib
import re
import subprocess
import time
import urllib.error
import urllib.request
import uuid
from concurrent.futures import ThreadPoolExecutor

PROJECT = pathlib.Path(__file__).resolve().parent.parent
URL = os.environ["URL"]
PASSWORD = "a-long-test-password"
PARTS = 500
EVERY_PART = list(range(1, PARTS + 1))
A_DAY = 200  # One dealer can't send more, so it takes several days to reach these sizes.

# Setting up isn't timed, so it gives way to play.sh, which can fail to clean up after a starved Chromium.
GENTLY = ["nice", "-n", "19"]


def client():
    opener = urllib.request.build_opener(urllib.request.HTTPCookieProcessor())

    def call(export, **arguments):
        headers = {"content-type": "application/json", "origin": URL, "idempotency-key": uuid.uuid4().hex}
        request = urllib.request.Request(f"{URL}/_calls/{export}", json.dumps(arguments).encode(), headers)
        try:
            return json.loads(opener.open(request, timeout=60).read() or "null")
        except urllib.error.HTTPError as refusal:
            raise AssertionError(f"{export}: {refusal.code} {refusal.read()}") from None

    return call


def eventually(attempt):
    for _ in range(300):
        try:
            return attempt()
        except (OSError, IndexError):
            time.sleep(0.1)
    return attempt()


def timed(label, work):
    start = time.monotonic()
    result = work()
    print(f"{label}: {time.monotonic() - start:.3f} s")
    return result


def sign_in(name):
    person = client()
    eventually(lambda: person("account/sign_in", email=f"{name.lower()}@example.com", password=PASSWORD))
    return person


# Gives the admin. On an earlier day, the server is testing/days_ago.stet, and otherwise the built program.
@contextlib.contextmanager
def serving(data, days_ago=0):
    settings = {"ADMIN_EMAIL": "admin@example.com", "ADMIN_PASSWORD": PASSWORD, "SMTP": "log"}
    with open("server.log", "w") as log:
        environment = os.environ | settings | {"DATA": data, "DAYS_AGO": str(days_ago)}
        command = GENTLY + ["./days_ago"] if days_ago else [os.environ["PROGRAM"]]
        server = subprocess.Popen(command, env=environment, stdout=log, stderr=log)
    try:
        yield sign_in("admin")
    finally:
        server.terminate()
        server.wait()


def add_dealer(admin, code):
    def links():
        return re.findall(r"/reset#([\w.-]+)", open("server.log").read())

    dealer, email, earlier = client(), f"{code.lower()}@example.com", len(links())
    admin("dealers/add", code=code, details={"name": code, "town": "Turin", "hourly_rate": 60})
    admin("people/invite", name=code, email=email, role="dealer", employer=code)
    dealer("reset/set_password", code=eventually(lambda: links()[earlier]), password=PASSWORD)
    return sign_in(code)


# Each part is as dear and as slow as it can be, has the longest name, and is behind the ten before it.
def add_largest_parts(admin, machine, first):
    for n in range(first, first + PARTS):
        details = {"number": str(n), "name": "🔧" * 80, "price": 100_000, "minutes": 1440}
        admin("machines/add_part", id=machine, details=details | {"behind": list(range(max(first, n - 10), n))})


def add_largest_machine(admin):
    machine = admin("machines/add", model={"name": "Aurora", "warranty_months": 24})
    add_largest_parts(admin, machine, 1)
    return machine


def settle(admin, claim):
    for decision in ["approve_rest", "settle"]:
        admin(f"assessing/{decision}", seen=admin("claims/one", id=claim)["version"])


def adjust(person, claim, named):
    return person("adjusting/open", claim_id=claim, request={"reason": "🔧" * 300, "named": named})


# Starts a desk with the largest machine, where ROS has sent all that it could on each of some days.
def send_on_earlier_days(data, count, send):
    days, sent = count // A_DAY, []
    with serving(data, days + 1) as admin:
        add_dealer(admin, "ROS")
        machine = add_largest_machine(admin)
    for day in range(days):
        with serving(data, days - day + 1), ThreadPoolExecutor(4) as pool:
            dealer = sign_in("ROS")
            sent += pool.map(lambda n: send(dealer, machine, n), range(day * A_DAY, (day + 1) * A_DAY))
    return machine, sent


def check_after_sending(check, count, send):
    subprocess.run(GENTLY + ["stet", "build", "--dev", "testing/days_ago.stet", "-o", os.path.abspath("days_ago")], cwd=PROJECT, check=True)
    machine, sent = timed("sending on earlier days", lambda: send_on_earlier_days("data", count, send))
    with serving("data") as admin:
        check(admin, machine, sent)


def send_claim(dealer, machine, serial, replaced, day=0, installed_on="2020-01-01"):
    dates = {"installed_on": installed_on, "visited_on": str(datetime.date(2021, 1, 1) + datetime.timedelta(day))}
    visit = {"machine_id": machine, "serial": serial, "customer": "Bar Roma", "fault": "It leaks."}
    return dealer("filing/send", entered=visit | dates | {"replaced": replaced})
