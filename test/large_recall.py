#!/usr/bin/env python3
"""Runs a recall of 20,000 certificates and 200 customers on the built server, with the longest
reason and note, and kills the server during bulk reviews. Pass a number of certificates to try
more."""
import sys
import time
from concurrent.futures import ThreadPoolExecutor

from serving import MANAGER, Server, job, longest, of_customer

CUSTOMERS = 200
EACH = (int(sys.argv[1]) if len(sys.argv) > 1 else 20_000) // CUSTOMERS
FLAGS = EACH * CUSTOMERS
MOST_SECONDS = 5 * FLAGS / 20_000
LONGEST = longest(2000)
UPHOLD = {"decision": "upheld", "reason": LONGEST, "expect": FLAGS}


def timed(what, token, path, body=None):
    """Returns the reply, and how many seconds it took."""
    began = time.monotonic()
    reply = server.call(token, path, body)
    seconds = time.monotonic() - began
    print(f"{what} took {seconds:.3f} s")
    assert seconds < MOST_SECONDS
    return reply, seconds


def page(what, token, path):
    return timed(f"a page of {what}", token, f"{path}limit=200")[0]["items"]


def counts(**given):
    return {"open": 0, "cleared": 0, "replaced": 0, "acknowledged": 0, "outstanding": 0, **given}


def issue(customer):
    server.call(tom, "/certificates", job(of_customer(customer), [standard]))


def begin_recall():
    failure = server.fail_check(standard)
    assert failure["certificates_flagged"] == FLAGS
    return f"/recalls/{failure['id']}"


with Server() as server:
    tom = server.add_person("Tom", "technician")["token"]
    customers = [server.add_person(f"Customer {n}", "customer") for n in range(CUSTOMERS)]
    standard = server.certified_standard()
    with ThreadPoolExecutor(16) as pool:
        for _ in pool.map(issue, customers * EACH):
            pass

    recall = begin_recall()
    reviewed, review_seconds = timed("the review", MANAGER, f"{recall}/reviews", UPHOLD)
    assert reviewed == {"count": FLAGS}

    first, last = customers[0], customers[-1]
    assert page("recalls", MANAGER, "/recalls?")[0]["counts"] == counts(outstanding=FLAGS)
    assert page("a customer's recalls", last["token"], "/recalls?")[0]["counts"] == counts(outstanding=EACH)
    assert len(page("certificates", MANAGER, f"{recall}/certificates?")) == 200
    assert len(page("a customer's certificates", last["token"], f"{recall}/certificates?")) == min(EACH, 200)
    assert page("no matches", MANAGER, f"{recall}/certificates?status=outstanding&min_uncertainty=4&unit=um&") == []
    affected = page("customers", MANAGER, f"{recall}/customers?")
    assert affected == [{"id": it["id"], "name": it["name"], "counts": counts(outstanding=EACH)} for it in customers]

    path = f"{recall}/acknowledgements"
    timed("the manager's acknowledgement", MANAGER, path, {"subject": first["id"], "note": LONGEST, "expect": EACH})
    for customer in customers[1:]:
        assert server.call(customer["token"], path, {"expect": EACH}) == {"count": EACH}

    # Each kill comes later in its review, and the last is after the reply.
    interrupted = begin_recall()
    for share in [0.25, 0.5, 0.75, 1, None]:
        connection = server.send(MANAGER, f"{interrupted}/reviews", UPHOLD)
        if share is None:
            assert connection.getresponse().status == 201
        else:
            time.sleep(review_seconds * share)
        server.kill_and_restart()
        found = server.call(MANAGER, interrupted)["counts"]
        if found == counts(outstanding=FLAGS):
            interrupted = begin_recall()
        else:
            assert found == counts(open=FLAGS) and share is not None, found

    closed = server.call(MANAGER, recall)
    assert closed["is_closed"] and closed["counts"] == counts(acknowledged=FLAGS)
