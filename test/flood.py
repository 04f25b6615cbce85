#!/usr/bin/env python3
"""Runs the built server after one dealer has sent a flood of the largest claims, all for one machine."""
import re
import time
from concurrent.futures import ThreadPoolExecutor

from desk import A_DAY, EVERY_PART, PARTS, PROJECT, add_dealer, adjust, check_after_sending
from desk import send_claim, sign_in, timed

FLOOD = 1200  # So many of the largest claims don't fit in one request's memory.
EARLIEST = 600  # In a flood, the visit on this day gives an earlier installation date than the rest.
LONGEST_READ = 5  # seconds, which is half of what the server allows a request


# Every query that a dealer may call, so that one that's added later has to be listed here too.
def dealers_queries():
    sources = (PROJECT / "src").glob("*.stet")
    pattern = r"^export query (\w+)\(\s*user: User"
    return {f"{path.stem}/{name}" for path in sources for name in re.findall(pattern, path.read_text(), re.M)}


# Whatever one dealer has sent, each person gets every answer, promptly, with the right figures.
def check_flood(admin, machine, flood):
    flooder, bystander = sign_in("ROS"), add_dealer(admin, "BER")
    months = {time.strftime("%Y-%m", time.gmtime())}
    other = [send_claim(bystander, machine, "SAME", EVERY_PART)]

    def read_everything(is_settled):
        months.add(time.strftime("%Y-%m", time.gmtime()))
        asked, slowest = set(), 0
        for person, visible in [(bystander, other), (flooder, flood), (admin, flood + other)]:

            def read(export, **arguments):
                nonlocal slowest
                start = time.monotonic()
                answer = person(export, **arguments)
                slowest = max(slowest, time.monotonic() - start)
                assert slowest < LONGEST_READ, f"{export} took {slowest:.1f} s"
                asked.add(export)
                return answer

            worth = PARTS * 101_440
            open_count, settled_count = (0, len(visible)) if is_settled else (len(visible), 0)
            assert read("claim_list/backlog") == {"waiting": open_count, "in_review": 0, "amount": open_count * worth}
            for shelf, count in [("open", open_count), ("settled", settled_count), ("everything", len(visible))]:
                assert read("claim_list/page", shelf=shelf, query={"sort": "-amount"})["total"] == count
            payees = [payee for month in months for payee in read("payments/of_month", month=month)["dealers"]]
            assert sum(payee["total"] for payee in payees) == settled_count * worth
            assert read("claims/one", id=visible[-1])["statement"]["payment"]["total"] == worth
            assert bool(read("background/of_claim", id=visible[-1])["other_claims"]) == (len(visible) > 1)
            moved = read("on_record/notice", id=visible[-1])
            recorded = read("on_record/of_machine", machine_id=machine, serial="SAME", own_id="")
            if person is bystander:
                assert moved is None and recorded == {"installed_on": "2020-01-01", "claim_id": other[0]}
            else:
                assert recorded == {"installed_on": "2018-01-01", "claim_id": flood[EARLIEST]}
                assert moved == {"on_record": recorded, "warranty_ended_on": "2020-01-01"}
            assert read("on_record/of_machine", machine_id=machine, serial="S" * 900_000, own_id="") is None
            overview = read("adjusting/of_claim", id=visible[-1])
            assert overview["paid_in_all"] == worth if is_settled else overview is None
            if is_settled:
                assert len(read("adjusting/choices", claim_id=visible[-1])["steps"]) == PARTS
            for export in ["machines/parts_list", "machines/parts_to_tick"]:
                read(export, id=machine)
            for export in ["machines/list", "account/my_name", "account/my_employer", "account/is_admin", "account/is_assessor"]:
                read(export)
            if person is not admin:
                read("filing/my_rate")
        unasked = dealers_queries() - asked
        assert unasked == (set() if is_settled else {"adjusting/choices"}), unasked
        print(f"the slowest read of a flood: {slowest:.3f} s")

    def settle(claim):
        admin("assessing/approve_rest", seen={"id": claim, "number": 1})
        admin("assessing/settle", seen={"id": claim, "number": 1 + PARTS})

    read_everything(is_settled=False)
    with ThreadPoolExecutor(4) as pool:
        timed("settling the flood", lambda: list(pool.map(settle, flood + other)))
    read_everything(is_settled=True)

    for claim in flood[:A_DAY]:
        adjust(admin, claim, EVERY_PART)
    backlog = timed("the figures of a flood of adjustments", lambda: flooder("claim_list/backlog"))
    assert backlog == {"waiting": A_DAY, "in_review": 0, "amount": -A_DAY * PARTS * 101_440}


def send_largest(dealer, machine, day):
    return send_claim(dealer, machine, "SAME", EVERY_PART, day, "2018-01-01" if day == EARLIEST else "2020-01-01")


check_after_sending(check_flood, FLOOD, send_largest)
