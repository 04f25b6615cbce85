#!/usr/bin/env python3
"""Runs the built server with the longest parts list and a few years of claims."""
import time

from desk import EVERY_PART, PARTS, check_after_sending, send_claim, settle, sign_in, timed

CLAIMS, SETTLED = 3000, 500


# A request may have about a megabyte, and none of that should cost more than listing the claims.
def check_long_queries(admin):
    texts = ["a" * 900_000] + [gap.join(f"a{n}" for n in range(120_000)) for gap in ", :"]
    for field in ["search", "filter", "sort"]:
        for text in texts:
            start, refusal = time.monotonic(), ""
            try:
                admin("claim_list/page", shelf="everything", query={field: text})
            except AssertionError as failure:
                refusal = str(failure)
            assert time.monotonic() - start < 2, f"a long {field} took {time.monotonic() - start:.1f} s"
            assert "up to 200 characters" in refusal if field == "search" else not refusal, refusal


def check_years_of_claims(admin, machine, small):
    first_month, dealer = time.strftime("%Y-%m", time.gmtime()), sign_in("ROS")

    largest = timed("sending every part", lambda: send_claim(dealer, machine, "ALL", EVERY_PART))
    payment = timed("its statement", lambda: dealer("claims/one", id=largest))["statement"]["payment"]
    assert payment["minutes"] == PARTS * 1440 and payment["total"] == PARTS * 101_440

    for person in [admin, dealer]:
        page = timed("listing all claims", lambda: person("claim_list/page", shelf="everything", query={"sort": "-amount"}))
        assert page["total"] == CLAIMS + 1 and page["rows"][0]["id"] == largest == "ROS-3001"
        assert person("claim_list/backlog")["waiting"] == CLAIMS + 1

    check_long_queries(admin)

    timed("approving and settling every part", lambda: settle(admin, largest))
    for claim in small[:SETTLED]:
        settle(admin, claim)

    # The month may have ended along the way. Each small claim has 3 parts and 12 steps.
    months = {first_month, time.strftime("%Y-%m", time.gmtime())}
    for person in [admin, dealer]:
        owed = timed("the month's payments", lambda: [person("payments/of_month", month=month) for month in months])
        total = sum(payee["total"] for month in owed for payee in month["dealers"])
        assert total == PARTS * 101_440 + SETTLED * (3 * 100_000 + 12 * 1_440)


check_after_sending(check_years_of_claims, CLAIMS, lambda dealer, machine, n: send_claim(dealer, machine, f"S{n}", [4, 9, 12]))
