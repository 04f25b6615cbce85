#!/usr/bin/env python3
"""Runs the built server with the longest parts list, and then with a few years of claims."""
import json
import os
import re
import subprocess
import time
import urllib.error
import urllib.request
import uuid

URL = os.environ["URL"]
PASSWORD = "a-long-test-password"
PARTS, CLAIMS, SETTLED = 500, 3000, 500


def client():
    opener = urllib.request.build_opener(urllib.request.HTTPCookieProcessor())

    def call(export, **arguments):
        headers = {"content-type": "application/json", "origin": URL, "idempotency-key": uuid.uuid4().hex}
        request = urllib.request.Request(f"{URL}/_calls/{export}", json.dumps(arguments).encode(), headers)
        try:
            return json.loads(opener.open(request, timeout=60).read() or "null")
        except urllib.error.HTTPError as refusal:
            raise AssertionError(f"{export}: {refusal.code} {refusal.read()}") from None

    return call


def eventually(attempt):
    for _ in range(300):
        try:
            return attempt()
        except (OSError, IndexError):
            time.sleep(0.1)
    return attempt()


def timed(label, work):
    start = time.monotonic()
    result = work()
    print(f"{label}: {time.monotonic() - start:.3f} s")
    return result


def sign_in_both():
    admin, dealer = client(), client()
    eventually(lambda: admin("account/sign_in", email="admin@example.com", password=PASSWORD))
    admin("dealers/add", code="ROS", details={"name": "Rossi", "town": "Turin", "hourly_rate": 60})
    admin("people/invite", name="Ann", email="ann@example.com", role="dealer", employer="ROS")
    code = eventually(lambda: re.findall(r"/reset#([\w.-]+)", open("server.log").read())[0])
    dealer("reset/set_password", code=code, password=PASSWORD)
    dealer("account/sign_in", email="ann@example.com", password=PASSWORD)
    return admin, dealer


def check(admin, dealer):
    first_month = time.strftime("%Y-%m", time.gmtime())

    # Each part is as dear and as slow as it can be, and is behind the ten before it.
    machine = admin("machines/add", model={"name": "Aurora", "warranty_months": 24})
    for n in range(1, PARTS + 1):
        details = {"number": str(n), "name": f"Part {n}", "price": 100_000, "minutes": 1440}
        admin("machines/add_part", id=machine, details=details | {"behind": list(range(max(1, n - 10), n))})

    def send(serial, replaced):
        dates = {"installed_on": "2020-01-01", "visited_on": "2021-01-01"}
        visit = {"machine_id": machine, "serial": serial, "customer": "Bar Roma", "fault": "It leaks."}
        return dealer("filing/send", entered=visit | dates | {"replaced": replaced})

    largest = timed("sending every part", lambda: send("ALL", list(range(1, PARTS + 1))))
    payment = timed("its statement", lambda: dealer("claims/one", id=largest))["statement"]["payment"]
    assert payment["minutes"] == PARTS * 1440 and payment["total"] == PARTS * 101_440

    for n in range(CLAIMS):
        send(f"S{n}", [4, 9, 12])
    page = timed("listing all claims", lambda: admin("claim_list/page", shelf="everything", query={"sort": "-amount"}))
    assert page["total"] == CLAIMS + 1 and page["rows"][0]["id"] == largest

    def settle(claim):
        for decision in ["approve_rest", "settle"]:
            admin(f"assessing/{decision}", seen=admin("claims/one", id=claim)["version"])

    timed("approving and settling every part", lambda: settle(largest))
    for n in range(SETTLED):
        settle(f"ROS-{n + 2:04}")

    # The month may have ended along the way. Each small claim has 3 parts and 12 steps.
    months = {first_month, time.strftime("%Y-%m", time.gmtime())}
    owed = timed("the month's payments", lambda: [dealer("payments/of_month", month=month) for month in months])
    total = sum(payee["total"] for month in owed for payee in month["dealers"])
    assert total == PARTS * 101_440 + SETTLED * (3 * 100_000 + 12 * 1_440)


settings = {"ADMIN_EMAIL": "admin@example.com", "ADMIN_PASSWORD": PASSWORD, "SMTP": "log"}
with open("server.log", "w") as log:
    server = subprocess.Popen([os.environ["PROGRAM"]], env=os.environ | settings, stdout=log, stderr=log)
try:
    check(*sign_in_both())
finally:
    server.terminate()
    server.wait()
