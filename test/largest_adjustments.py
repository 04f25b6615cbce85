#!/usr/bin/env python3
"""Runs the built server with the largest adjustments that a visit can have, and hundreds of them."""
from desk import EVERY_PART, PARTS, add_dealer, add_largest_machine, add_largest_parts, adjust
from desk import send_claim, serving, settle, timed

MANY = 200


# The maker replaces the whole list before each of the dealer's three adjustments, which adds all of
# the new one. That's the most parts that a visit can have, and an assessor then names them all.
def check_largest_adjustments(admin):
    dealer, machine = add_dealer(admin, "ROS"), add_largest_machine(admin)
    claim = send_claim(dealer, machine, "ALL", EVERY_PART)
    settle(admin, claim)
    for first in range(PARTS + 1, 4 * PARTS, PARTS):
        for part in reversed(admin("machines/parts_list", id=machine)["parts"]):
            admin("machines/remove_part", id=machine, seen=part)
        add_largest_parts(admin, machine, first)
        settle(admin, adjust(dealer, claim, list(range(first, first + PARTS))))

    whole_visit, worth = list(range(1, 4 * PARTS + 1)), 4 * PARTS * 101_440
    largest = timed("naming the most parts", lambda: adjust(admin, claim, whole_visit))
    statement = timed("its statement", lambda: dealer("claims/one", id=largest))["statement"]
    assert statement["payment"]["total"] == -worth and len(statement["steps"]) == 4 * PARTS
    timed("approving and settling them", lambda: settle(admin, largest))
    assert len(timed("its history", lambda: dealer("background/of_claim", id=largest))["history"]) == 4 * PARTS + 2

    # An assessor has no limit, and each of these holds a copy of the whole visit.
    for _ in range(MANY):
        admin("filing/withdraw", seen={"id": adjust(admin, claim, [1]), "number": 1})
    overview = timed("the claim's adjustments", lambda: dealer("adjusting/of_claim", id=claim))
    assert overview["paid_in_all"] == worth and len(overview["adjustments"]) == MANY + 4
    assert len(timed("the form", lambda: admin("adjusting/choices", claim_id=claim))["steps"]) == 4 * PARTS
    assert timed("the list", lambda: dealer("claim_list/page", shelf="everything", query={}))["total"] == MANY + 5
    check_whole_list_added_back(admin, dealer, machine, claim)


# The last list comes back under the same numbers, with new ids, and 20 more visits claim all of it.
def check_whole_list_added_back(admin, dealer, machine, claim):
    listed = admin("machines/parts_list", id=machine)["parts"]
    for part in reversed(listed):
        admin("machines/remove_part", id=machine, seen=part)
    for part in listed:
        admin("machines/add_part", id=machine, details=part["details"] | {"behind": [step + PARTS for step in part["details"]["behind"]]})

    assert len(timed("the form, with a list that's added back", lambda: dealer("adjusting/choices", claim_id=claim))["steps"]) == 4 * PARTS
    for day in range(1, 21):
        send_claim(dealer, machine, "ALL", [part["id"] + PARTS for part in listed], day)
    others = timed("the same serial number", lambda: admin("background/of_claim", id=claim))["other_claims"]
    assert [len(other["same_parts"]) for other in others] == [PARTS] * 20


with serving("data") as admin:
    check_largest_adjustments(admin)
