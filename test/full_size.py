#!/usr/bin/env python3
"""Runs the built server with the longest parts list, a few years of claims, and a flood of them."""
import json
import os
import re
import subprocess
import time
import urllib.error
import urllib.request
import uuid

URL = os.environ["URL"]
PASSWORD = "a-long-test-password"
PARTS, CLAIMS, SETTLED = 500, 3000, 500
FLOOD = 1200  # So many of the largest claims don't fit in one request's memory.


def client():
    opener = urllib.request.build_opener(urllib.request.HTTPCookieProcessor())

    def call(export, **arguments):
        headers = {"content-type": "application/json", "origin": URL, "idempotency-key": uuid.uuid4().hex}
        request = urllib.request.Request(f"{URL}/_calls/{export}", json.dumps(arguments).encode(), headers)
        try:
            return json.loads(opener.open(request, timeout=60).read() or "null")
        except urllib.error.HTTPError as refusal:
            raise AssertionError(f"{export}: {refusal.code} {refusal.read()}") from None

    return call


def eventually(attempt):
    for _ in range(300):
        try:
            return attempt()
        except (OSError, IndexError):
            time.sleep(0.1)
    return attempt()


def timed(label, work):
    start = time.monotonic()
    result = work()
    print(f"{label}: {time.monotonic() - start:.3f} s")
    return result


def sign_in_admin():
    admin = client()
    eventually(lambda: admin("account/sign_in", email="admin@example.com", password=PASSWORD))
    return admin


def add_dealer(admin, code):
    def links():
        return re.findall(r"/reset#([\w.-]+)", open("server.log").read())

    dealer, email, earlier = client(), f"{code.lower()}@example.com", len(links())
    admin("dealers/add", code=code, details={"name": code, "town": "Turin", "hourly_rate": 60})
    admin("people/invite", name=code, email=email, role="dealer", employer=code)
    dealer("reset/set_password", code=eventually(lambda: links()[earlier]), password=PASSWORD)
    dealer("account/sign_in", email=email, password=PASSWORD)
    return dealer


# Each part is as dear and as slow as it can be, has the longest name, and is behind the ten before it.
def add_largest_machine(admin):
    machine = admin("machines/add", model={"name": "Aurora", "warranty_months": 24})
    for n in range(1, PARTS + 1):
        details = {"number": str(n), "name": "🔧" * 80, "price": 100_000, "minutes": 1440}
        admin("machines/add_part", id=machine, details=details | {"behind": list(range(max(1, n - 10), n))})
    return machine


def send_claim(dealer, machine, serial, replaced):
    dates = {"installed_on": "2020-01-01", "visited_on": "2021-01-01"}
    visit = {"machine_id": machine, "serial": serial, "customer": "Bar Roma", "fault": "It leaks."}
    return dealer("filing/send", entered=visit | dates | {"replaced": replaced})


def check_years_of_claims(admin):
    first_month = time.strftime("%Y-%m", time.gmtime())
    dealer, machine = add_dealer(admin, "ROS"), add_largest_machine(admin)

    def send(serial, replaced):
        return send_claim(dealer, machine, serial, replaced)

    largest = timed("sending every part", lambda: send("ALL", list(range(1, PARTS + 1))))
    payment = timed("its statement", lambda: dealer("claims/one", id=largest))["statement"]["payment"]
    assert payment["minutes"] == PARTS * 1440 and payment["total"] == PARTS * 101_440

    for n in range(CLAIMS):
        send(f"S{n}", [4, 9, 12])
    page = timed("listing all claims", lambda: admin("claim_list/page", shelf="everything", query={"sort": "-amount"}))
    assert page["total"] == CLAIMS + 1 and page["rows"][0]["id"] == largest

    def settle(claim):
        for decision in ["approve_rest", "settle"]:
            admin(f"assessing/{decision}", seen=admin("claims/one", id=claim)["version"])

    timed("approving and settling every part", lambda: settle(largest))
    for n in range(SETTLED):
        settle(f"ROS-{n + 2:04}")

    # The month may have ended along the way. Each small claim has 3 parts and 12 steps.
    months = {first_month, time.strftime("%Y-%m", time.gmtime())}
    owed = timed("the month's payments", lambda: [dealer("payments/of_month", month=month) for month in months])
    total = sum(payee["total"] for month in owed for payee in month["dealers"])
    assert total == PARTS * 101_440 + SETTLED * (3 * 100_000 + 12 * 1_440)


def check_flood(admin):
    flooder, machine = add_dealer(admin, "ROS"), add_largest_machine(admin)
    for n in range(FLOOD):
        send_claim(flooder, machine, f"S{n}", [PARTS])
    assert admin("claim_list/backlog")["waiting"] == FLOOD


settings = {"ADMIN_EMAIL": "admin@example.com", "ADMIN_PASSWORD": PASSWORD, "SMTP": "log"}
for check in [check_years_of_claims, check_flood]:
    with open("server.log", "w") as log:
        environment = os.environ | settings | {"DATA": check.__name__}
        server = subprocess.Popen([os.environ["PROGRAM"]], env=environment, stdout=log, stderr=log)
    try:
        check(sign_in_admin())
    finally:
        server.terminate()
        server.wait()
