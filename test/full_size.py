#!/usr/bin/env python3
"""Runs the built server with the longest parts list, a few years of claims, and a flood of them."""
import contextlib
import datetime
import json
import os
import pathlib
import re
import subprocess
import time
import urllib.error
import urllib.request
import uuid

PROJECT = pathlib.Path(__file__).resolve().parent.parent
URL = os.environ["URL"]
PASSWORD = "a-long-test-password"
PARTS, CLAIMS, SETTLED = 500, 3000, 500
EVERY_PART = list(range(1, PARTS + 1))
A_DAY = 200  # One dealer can't send more, so it takes several days to reach these sizes.
FLOOD = 1200  # So many of the largest claims don't fit in one request's memory.
EARLIEST = 600  # In a flood, the visit on this day gives an earlier installation date than the rest.
LONGEST_READ = 5  # seconds, which is half of what the server allows a request


def client():
    opener = urllib.request.build_opener(urllib.request.HTTPCookieProcessor())

    def call(export, **arguments):
        headers = {"content-type": "application/json", "origin": URL, "idempotency-key": uuid.uuid4().hex}
        request = urllib.request.Request(f"{URL}/_calls/{export}", json.dumps(arguments).encode(), headers)
        try:
            return json.loads(opener.open(request, timeout=60).read() or "null")
        except urllib.error.HTTPError as refusal:
            raise AssertionError(f"{export}: {refusal.code} {refusal.read()}") from None

    return call


def eventually(attempt):
    for _ in range(300):
        try:
            return attempt()
        except (OSError, IndexError):
            time.sleep(0.1)
    return attempt()


def timed(label, work):
    start = time.monotonic()
    result = work()
    print(f"{label}: {time.monotonic() - start:.3f} s")
    return result


def sign_in(name):
    person = client()
    eventually(lambda: person("account/sign_in", email=f"{name.lower()}@example.com", password=PASSWORD))
    return person


# Gives the admin. On an earlier day, the server is testing/days_ago.stet, and otherwise the built program.
@contextlib.contextmanager
def serving(data, days_ago=0):
    settings = {"ADMIN_EMAIL": "admin@example.com", "ADMIN_PASSWORD": PASSWORD, "SMTP": "log"}
    with open("server.log", "w") as log:
        environment = os.environ | settings | {"DATA": data, "DAYS_AGO": str(days_ago)}
        program = "./days_ago" if days_ago else os.environ["PROGRAM"]
        server = subprocess.Popen([program], env=environment, stdout=log, stderr=log)
    try:
        yield sign_in("admin")
    finally:
        server.terminate()
        server.wait()


def add_dealer(admin, code):
    def links():
        return re.findall(r"/reset#([\w.-]+)", open("server.log").read())

    dealer, email, earlier = client(), f"{code.lower()}@example.com", len(links())
    admin("dealers/add", code=code, details={"name": code, "town": "Turin", "hourly_rate": 60})
    admin("people/invite", name=code, email=email, role="dealer", employer=code)
    dealer("reset/set_password", code=eventually(lambda: links()[earlier]), password=PASSWORD)
    return sign_in(code)


# Each part is as dear and as slow as it can be, has the longest name, and is behind the ten before it.
def add_largest_parts(admin, machine, first):
    for n in range(first, first + PARTS):
        details = {"number": str(n), "name": "🔧" * 80, "price": 100_000, "minutes": 1440}
        admin("machines/add_part", id=machine, details=details | {"behind": list(range(max(first, n - 10), n))})


def add_largest_machine(admin):
    machine = admin("machines/add", model={"name": "Aurora", "warranty_months": 24})
    add_largest_parts(admin, machine, 1)
    return machine


def settle(admin, claim):
    for decision in ["approve_rest", "settle"]:
        admin(f"assessing/{decision}", seen=admin("claims/one", id=claim)["version"])


def adjust(person, claim, named):
    return person("adjusting/open", claim_id=claim, request={"reason": "🔧" * 300, "named": named})


# Starts a desk with the largest machine, where ROS has sent all that it could on each of some days.
def send_on_earlier_days(data, count, send):
    days, sent = count // A_DAY, []
    with serving(data, days + 1) as admin:
        add_dealer(admin, "ROS")
        machine = add_largest_machine(admin)
    for day in range(days):
        with serving(data, days - day + 1):
            dealer = sign_in("ROS")
            sent += [send(dealer, machine, n) for n in range(day * A_DAY, (day + 1) * A_DAY)]
    return machine, sent


def send_claim(dealer, machine, serial, replaced, day=0):
    installed_on = "2018-01-01" if day == EARLIEST else "2020-01-01"
    dates = {"installed_on": installed_on, "visited_on": str(datetime.date(2021, 1, 1) + datetime.timedelta(day))}
    visit = {"machine_id": machine, "serial": serial, "customer": "Bar Roma", "fault": "It leaks."}
    return dealer("filing/send", entered=visit | dates | {"replaced": replaced})


# A request may have about a megabyte, and none of that should cost more than listing the claims.
def check_long_queries(admin):
    texts = ["a" * 900_000] + [gap.join(f"a{n}" for n in range(120_000)) for gap in ", :"]
    for field in ["search", "filter", "sort"]:
        for text in texts:
            start, refusal = time.monotonic(), ""
            try:
                admin("claim_list/page", shelf="everything", query={field: text})
            except AssertionError as failure:
                refusal = str(failure)
            assert time.monotonic() - start < 2, f"a long {field} took {time.monotonic() - start:.1f} s"
            assert "up to 200 characters" in refusal if field == "search" else not refusal, refusal


def check_years_of_claims(admin, machine, small):
    first_month, dealer = time.strftime("%Y-%m", time.gmtime()), sign_in("ROS")

    largest = timed("sending every part", lambda: send_claim(dealer, machine, "ALL", EVERY_PART))
    payment = timed("its statement", lambda: dealer("claims/one", id=largest))["statement"]["payment"]
    assert payment["minutes"] == PARTS * 1440 and payment["total"] == PARTS * 101_440

    for person in [admin, dealer]:
        page = timed("listing all claims", lambda: person("claim_list/page", shelf="everything", query={"sort": "-amount"}))
        assert page["total"] == CLAIMS + 1 and page["rows"][0]["id"] == largest == "ROS-3001"
        assert person("claim_list/backlog")["waiting"] == CLAIMS + 1

    check_long_queries(admin)

    timed("approving and settling every part", lambda: settle(admin, largest))
    for claim in small[:SETTLED]:
        settle(admin, claim)

    # The month may have ended along the way. Each small claim has 3 parts and 12 steps.
    months = {first_month, time.strftime("%Y-%m", time.gmtime())}
    for person in [admin, dealer]:
        owed = timed("the month's payments", lambda: [person("payments/of_month", month=month) for month in months])
        total = sum(payee["total"] for month in owed for payee in month["dealers"])
        assert total == PARTS * 101_440 + SETTLED * (3 * 100_000 + 12 * 1_440)


# Every query that a dealer may call, so that one that's added later has to be listed here too.
def dealers_queries():
    sources = (PROJECT / "src").glob("*.stet")
    pattern = r"^export query (\w+)\(\s*user: User"
    return {f"{path.stem}/{name}" for path in sources for name in re.findall(pattern, path.read_text(), re.M)}


# Whatever one dealer has sent, each person gets every answer, promptly, with the right figures.
def check_flood(admin, machine, flood):
    flooder, bystander = sign_in("ROS"), add_dealer(admin, "BER")
    months = {time.strftime("%Y-%m", time.gmtime())}
    other = [send_claim(bystander, machine, "SAME", EVERY_PART)]

    def read_everything(is_settled):
        months.add(time.strftime("%Y-%m", time.gmtime()))
        asked, slowest = set(), 0
        for person, visible in [(bystander, other), (flooder, flood), (admin, flood + other)]:

            def read(export, **arguments):
                nonlocal slowest
                start = time.monotonic()
                answer = person(export, **arguments)
                slowest = max(slowest, time.monotonic() - start)
                assert slowest < LONGEST_READ, f"{export} took {slowest:.1f} s"
                asked.add(export)
                return answer

            worth = PARTS * 101_440
            open_count, settled_count = (0, len(visible)) if is_settled else (len(visible), 0)
            assert read("claim_list/backlog") == {"waiting": open_count, "in_review": 0, "amount": open_count * worth}
            for shelf, count in [("open", open_count), ("settled", settled_count), ("everything", len(visible))]:
                assert read("claim_list/page", shelf=shelf, query={"sort": "-amount"})["total"] == count
            payees = [payee for month in months for payee in read("payments/of_month", month=month)["dealers"]]
            assert sum(payee["total"] for payee in payees) == settled_count * worth
            assert read("claims/one", id=visible[-1])["statement"]["payment"]["total"] == worth
            assert bool(read("background/of_claim", id=visible[-1])["other_claims"]) == (len(visible) > 1)
            moved = read("on_record/notice", id=visible[-1])
            recorded = read("on_record/of_machine", machine_id=machine, serial="SAME", own_id="")
            if person is bystander:
                assert moved is None and recorded == {"installed_on": "2020-01-01", "claim_id": other[0]}
            else:
                assert recorded == {"installed_on": "2018-01-01", "claim_id": flood[EARLIEST]}
                assert moved == {"on_record": recorded, "warranty_ended_on": "2020-01-01"}
            assert read("on_record/of_machine", machine_id=machine, serial="S" * 900_000, own_id="") is None
            overview = read("adjusting/of_claim", id=visible[-1])
            assert overview["paid_in_all"] == worth if is_settled else overview is None
            if is_settled:
                assert len(read("adjusting/choices", claim_id=visible[-1])["steps"]) == PARTS
            for export in ["machines/parts_list", "machines/parts_to_tick"]:
                read(export, id=machine)
            for export in ["machines/list", "account/my_name", "account/my_employer", "account/is_admin", "account/is_assessor"]:
                read(export)
            if person is not admin:
                read("filing/my_rate")
        unasked = dealers_queries() - asked
        assert unasked == (set() if is_settled else {"adjusting/choices"}), unasked
        print(f"the slowest read of a flood: {slowest:.3f} s")

    read_everything(is_settled=False)
    for claim in flood + other:
        admin("assessing/approve_rest", seen={"id": claim, "number": 1})
        admin("assessing/settle", seen={"id": claim, "number": 1 + PARTS})
    read_everything(is_settled=True)

    for claim in flood[:A_DAY]:
        adjust(admin, claim, EVERY_PART)
    backlog = timed("the figures of a flood of adjustments", lambda: flooder("claim_list/backlog"))
    assert backlog == {"waiting": A_DAY, "in_review": 0, "amount": -A_DAY * PARTS * 101_440}


if __name__ == "__main__":
    subprocess.run(["stet", "build", "--dev", "testing/days_ago.stet", "-o", os.path.abspath("days_ago")], cwd=PROJECT, check=True)
    for check, count, send in [
        (check_years_of_claims, CLAIMS, lambda dealer, machine, n: send_claim(dealer, machine, f"S{n}", [4, 9, 12])),
        (check_flood, FLOOD, lambda dealer, machine, n: send_claim(dealer, machine, "SAME", EVERY_PART, n)),
    ]:
        machine, sent = timed("sending on earlier days", lambda: send_on_earlier_days(check.__name__, count, send))
        with serving(check.__name__) as admin:
            check(admin, machine, sent)
